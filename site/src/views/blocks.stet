// A block for each dye.
import browser
import icons { Icon }
import ../paint/blocks { paint_block, paint_proof }
import ../rules/carving { Carving }
import ../rules/pieces { sheet_count }
import ../rules/stroke { Dye }
import ../rules/template { Face, blocks_to_cut, has_back, svg_for }
import ./pack { Pack }

fn download(carved: Carving, dye: Dye, face: Face) {
  name = "{dye.name}-block-{face.name}.svg"
  Files.download(Files.from_bytes(name, "image/svg+xml", svg_for(carved, dye, face)))
}

pub view Blocks(carved: Carving) {
  // A large drawing's pack is slow to draw, so that waits until it's first printed.
  var is_pack_wanted = Window.matches_media("print")

  // The listeners last as long as the task does.
  task listen_for_printing {
    window.on_beforeprint(_ => @is_pack_wanted = true)
    window.match_media("print").on_change(_ => @is_pack_wanted = true)
    await until @is_pack_wanted
  }

  action print_pack() {
    skip if running

    @is_pack_wanted = true
    await next_draw()
    Window.print()
  }

  <div class="workshop">
    <header>
      <hgroup>
        <h2>{blocks_to_cut(carved)}</h2>
        <p>
          "A block is carved in reverse, so that it prints the right way round. "
          "Print a template at 100% to trace it at its real size."
          if has_back(carved.design.repeat) {
            " For the mirrored columns, carve the block's back too, and turn it over."
          }
        </p>
      </hgroup>
      <div class="row">
        <button aria-describedby="sheet-count" on.click={print_pack()}>
          <Icon name={icons.printer}/>"Carver's pack"
        </button>
        <p id="sheet-count">"{sheet_count(carved)} sheets"</p>
      </div>
    </header>
    <ul>
      for dye in carved.dyes { <BlockCard carved={carved} dye={dye}/> }
      <li>
        <canvas
          role="img"
          aria-label="What the blocks print"
          on.mount={paint_proof(element, carved)}
        ></canvas>
        <footer><h3>"As printed"</h3></footer>
      </li>
    </ul>
  </div>
  if @is_pack_wanted { <Pack carved={carved}/> }
}

view BlockCard(carved: Carving, dye: Dye) {
  <li>
    <canvas
      role="img"
      aria-label="{dye.label} block"
      on.mount={paint_block(element, carved, dye)}
    ></canvas>
    <footer>
      <h3>{dye.label}</h3>
      <button
        class="small"
        aria-label="{dye.label} template"
        on.click={download(carved, dye, :front)}
      >
        <Icon name={icons.download}/>"Template"
      </button>
      if has_back(carved.design.repeat) {
        <button class="small" aria-label="{dye.label} back" on.click={download(carved, dye, :back)}>
          <Icon name={icons.download}/>"Back"
        </button>
      }
    </footer>
  </li>
}
