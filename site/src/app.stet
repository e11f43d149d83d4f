import widgets/tooltips
import ./state/commands
import ./views/cloth { Cloth }
import ./views/joins { Joins }
import ./views/repeats { Repeats }
import ./views/tools { Dyes, History, Tools }

view Page() {
  <div class="studio light" on.keydown={commands.press(event)}>
    <header class="masthead"><h1>"Elephants Across the Cotton"</h1></header>
    <main><DrawingRoom/></main>
    <tooltips.Tooltips/>
  </div>
}

view DrawingRoom() {
  <div class="drawing-room">
    <aside class="bench">
      <History/>
      <Tools/>
      <Dyes/>
      <Repeats/>
      <Joins/>
    </aside>
    <Cloth/>
  </div>
}
