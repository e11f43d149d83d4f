// What the search for a boundary found.
import ../rules/carving { Carving }
import ../rules/design { largest_cell }
import ../state/carver
import ../state/viewport

const bands_tip = "The strips of cloth that the joins may wind through"

fn verdict(carved: Carving) -> Text {
  if carved.dyes.is_empty() { return "There's no ink for the joins to avoid yet." }
  if carved.inked_edges.is_empty() { return "Every join misses your drawing." }
  advice = if carved.design.cell_size < largest_cell { " Try a larger size." } else { "" }
  "{carved.inked_edge_mm()} mm of the block's edge cuts through ink.{advice}"
}

pub view Joins() {
  <section>
    <h2>"Block boundary"</h2>
    <div class="row">
      <label>
        <input
          type="checkbox"
          role="switch"
          checked={viewport.shows_joins}
          on.change={viewport.show_joins(checked)}
        />
        "Joins"
      </label>
      <label data-tip={bands_tip}>
        <input
          type="checkbox"
          role="switch"
          data-tip={bands_tip}
          checked={viewport.shows_bands}
          on.change={viewport.show_bands(checked)}
        />
        "Allowed bands"
      </label>
    </div>
    if carver.latest is some(carved) {
      <p role="status" class="verdict" class.cut={not carved.inked_edges.is_empty()}>
        {verdict(carved)}
      </p>
      if carved.design.repeat == :mirrored {
        <small>
          "The sides have to lie on the mirror lines, so only the top and bottom can wind."
        </small>
      }
    }
  </section>
}
