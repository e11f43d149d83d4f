import widgets/dialog
import widgets/tabs
import widgets/toasts
import widgets/tooltips
import ./state/carver
import ./state/commands
import ./state/easel
import ./state/studio
import ./views/blocks { Blocks }
import ./views/cloth { Cloth }
import ./views/joins { Joins }
import ./views/printing { PrintingTable }
import ./views/repeats { Repeats }
import ./views/tools { Dyes, History, Tools }

// Undo doesn't outlast the page, so someone's own drawing is only replaced once they've agreed.
claim before studio.start_over(_) {
  studio.has_own_drawing returned false or dialog.confirm returned true
}

table Stage | label: Str {
  drawing   | "Draw"
  blocks    | "Blocks"
  printing  | "Print"
}

var stage = Stage.drawing

fn go_to(next: Stage) {
  easel.abandon()
  @stage = next
}

view Page() {
  <div class="studio light" on.keydown={if @stage == :drawing { commands.press(event) }}>
    <header class="masthead">
      <h1>"Elephants Across the Cotton"</h1>
      <tabs.Tabs
        id="stages"
        aria-label="Stages"
        items={Stage.all}
        selected={@stage}
        on.select={go_to(value)}
      >
        view label(item) { {item.label} }
      </tabs.Tabs>
    </header>
    <main>
      <tabs.Panel id="stages">
        if @stage == :drawing { <DrawingRoom/> } else { <Workshop/> }
      </tabs.Panel>
    </main>
    <dialog.ConfirmDialog/>
    <toasts.ToastList/>
    <tooltips.Tooltips/>
  </div>
}

view DrawingRoom() {
  <div class="drawing-room">
    <aside class="bench">
      <History/>
      <Tools/>
      <Dyes/>
      <Repeats/>
      <Joins/>
    </aside>
    <Cloth/>
  </div>
}

// If another tab changes the design, there's no finished carving for a moment, so the pictures here
// start over.
view Workshop() {
  match carver.finished {
    none => <div class="workshop vacant"><p role="status">"Carving…"</p></div>
    some(carved) if carved.dyes.is_empty() => {
      <div class="workshop vacant">
        <h2>"There's nothing to carve yet"</h2>
        <p>"Each dye that you draw with gets a block of its own."</p>
        <button on.click={go_to(:drawing)}>"Start drawing"</button>
      </div>
    }
    some(carved) if @stage == :blocks => <Blocks carved={carved}/>
    some(carved) => <PrintingTable carved={carved}/>
  }
}
