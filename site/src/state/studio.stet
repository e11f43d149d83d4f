// The design that's being worked on, which is saved at each change, and its history.
import storage
import extra/undo
import ../rules/design { CellSize, Design }
import ../rules/elephant
import ../rules/stroke { Stroke }
import ../rules/tiling { Repeat }

var history = undo.History<Design>.new(max_steps: 100)

// A run of changes to the repeat's size is one step of the history.
var is_resizing = false

// A design that an earlier version of the page saved is read from here until it's next changed.
live inherited = storage.slot("design", elephant.sample())

// Only this area outlasts a crash of the browser.
live saved =
  storage.slot("design", @inherited.value, area: :unsent, on.outside_change: forget_history())

pub live current = @saved.value
pub live can_undo = @history.can_undo()
pub live can_redo = @history.can_redo()

// Makes a change as one step of the history.
fn commit(take changed: Design) {
  if changed == @current { return }
  @is_resizing = false
  @history.record(@current)
  @saved.set(changed)
}

pub fn draw(take drawn: Stroke) { commit(@current.plus(drawn)) }

pub fn has_own_drawing() -> Bool {
  not @current.strokes.is_empty() and @current.strokes != elephant.sample().strokes
}

pub fn start_over(take fresh: Design) { commit(fresh) }

pub fn erase(doomed: [Stroke]) {
  var changed = copy @current
  changed.erase(doomed)
  commit(changed)
}

pub fn set_repeat(repeat: Repeat) { commit(@current.with_repeat(repeat)) }

pub fn resize(cell_size: CellSize) {
  if cell_size == @current.cell_size { return }
  if not @is_resizing { @history.record(@current) }
  @is_resizing = true
  @saved.set(@current.with_cell_size(cell_size))
}

pub fn step_back() {
  @is_resizing = false
  var shown = copy @current
  if @history.undo(edit shown) { @saved.set(shown) }
}

pub fn step_forward() {
  @is_resizing = false
  var shown = copy @current
  if @history.redo(edit shown) { @saved.set(shown) }
}

// Once another tab has changed the design, Undo would erase its work.
fn forget_history() {
  @is_resizing = false
  @history.clear()
}
