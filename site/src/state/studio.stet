// The design that's being worked on, which is saved at each change, and its history.
import storage
import extra/undo
import ../rules/design { Design }
import ../rules/elephant

var history = undo.History<Design>.new(max_steps: 100)

// Undo would erase another tab's work, so that ends the history.
live saved = storage.slot("design", elephant.sample(), on.outside_change: @history.clear())

pub live current = @saved.value
pub live can_undo = @history.can_undo()
pub live can_redo = @history.can_redo()

// Makes a change as one step of the history.
pub fn commit(take changed: Design) {
  if changed == @current { return }
  @history.record(@current)
  @saved.set(changed)
}

pub fn clear() { commit(Design { ..@current, strokes: [] }) }

pub fn step_back() {
  var shown = copy @current
  if @history.undo(edit shown) { @saved.set(shown) }
}

pub fn step_forward() {
  var shown = copy @current
  if @history.redo(edit shown) { @saved.set(shown) }
}
