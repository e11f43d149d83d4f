// The controls for how the drawing repeats.
import ../rules/design { largest_cell, smallest_cell }
import ../rules/tiling { Point, Repeat, Tile, Tiling }
import ../state/viewport
import ../state/studio

pub view Repeats() {
  <section>
    <h2>"Repeat"</h2>
    <div class="choices">
      for repeat in Repeat.all {
        <button
          class="plain"
          aria-pressed={studio.current.repeat == repeat}
          on.click={
            studio.set_repeat(repeat)
            viewport.keep_home_in_view()
          }
        >
          <Diagram repeat={repeat}/>
          {repeat.label}
        </button>
      }
    </div>
    <label class="slider">
      "Size"
      <input
        type="range"
        aria-label="Size"
        min={smallest_cell}
        max={largest_cell}
        aria-valuetext="{studio.current.side_in_cm()} cm"
        value={studio.current.cell_size}
        on.input={
          studio.resize(value)
          viewport.keep_home_in_view()
        }
      />
      <span>"{studio.current.side_in_cm()} cm"</span>
    </label>
  </section>
}

const small_elephant = [
  (-9, -2), (-6, -6), (6, -6), (9, -3), (9, 5), (7, 5), (6, -1), (3, 1), (3, 6), (0, 6), (0, 2),
  (-5, 2), (-5, 6), (-9, 6),
]

// The same rule lays out this diagram and the cloth, so they can't disagree.
fn outline_in(repeat: Repeat, tile: Tile) -> Text {
  placed = small_elephant.map(((x, y)) => Tiling { repeat, half: 11 }.place(tile, Point { x, y }))
  placed.map(point => "{point.x},{point.y}").join(" ")
}

view Diagram(repeat: Repeat) {
  <svg class="diagram" viewBox="-11.5 -11.5 44 44" aria-hidden="true">
    for column in 0..2 {
      for row in -1..2 {
        <polygon points={outline_in(repeat, Tile { column, row })} fill="currentColor"/>
      }
    }
  </svg>
}
