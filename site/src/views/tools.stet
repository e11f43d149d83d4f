// The controls for making strokes.
import icons { Icon }
import widgets/dialog
import ../rules/design { Design }
import ../rules/elephant
import ../rules/stroke { Dye, units_per_mm }
import ../state/studio
import ../state/toolbox { Tool }
import ../state/viewport

table icon_of(tool: Tool) -> icons.Drawing {
  :brush  => icons.brush
  :shape  => icons.lasso
  :dots   => icons.ellipsis
  :eraser => icons.eraser
  :move   => icons.hand
}

pub view Tools() {
  <section aria-label="Tools">
    <div class="choices">
      for tool in Tool.all {
        <button
          class="plain"
          aria-pressed={toolbox.tool == tool}
          data-tip={tool.label}
          data-tip-keys={tool.key.upper_ascii()}
          on.click={toolbox.pick_tool(tool)}
        >
          <Icon name={icon_of(tool)}/>
          {tool.label}
        </button>
      }
    </div>
    <label class="slider">
      "Width"
      <input
        type="range"
        aria-label="Width"
        min="4"
        max="64"
        step="4"
        value={toolbox.width}
        on.input={toolbox.set_width(value)}
      />
      <span>"{toolbox.width / units_per_mm} mm"</span>
    </label>
  </section>
}

pub view Dyes() {
  <section>
    <h2>"Dye " <small>{toolbox.dye.label}</small></h2>
    <div class="dyes">
      for dye in Dye.all {
        <button
          class="plain"
          aria-label={dye.label}
          aria-pressed={toolbox.dye == dye}
          data-tip={if dye == :bare { "Bare cotton carves dye away" } else { dye.label }}
          style.background-color={dye.color}
          on.click={toolbox.pick_dye(dye)}
        ></button>
      }
    </div>
  </section>
}

pub view History() {
  <section class="history" aria-label="History">
    <button disabled={not studio.can_undo} on.click={studio.step_back()}>
      <Icon name={icons.undo_2}/>"Undo"
    </button>
    <button disabled={not studio.can_redo} on.click={studio.step_forward()}>
      <Icon name={icons.redo_2}/>"Redo"
    </button>
    <button disabled={studio.current.strokes.is_empty()} on.click={await clear_cloth()}>
      "Fresh cloth"
    </button>
    <button on.click={await show_sample()}>"Sample elephant"</button>
  </section>
}

fn clear_cloth() {
  if not await may_replace_drawing() { return }
  studio.start_over(Design { ..studio.current, strokes: [] })
}

fn show_sample() {
  if not await may_replace_drawing() { return }
  studio.start_over(elephant.sample())
  viewport.reset()
}

fn may_replace_drawing() -> Bool {
  if not studio.has_own_drawing() { return true }
  await dialog.confirm(
    "Replace your drawing?",
    detail: "Only one drawing is kept. Undo can bring this one back, but not once you've left the page.",
    accept: "Replace it",
    decline: "Keep it",
    is_destructive: true,
  )
}
