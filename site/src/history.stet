// Changes to the open notebook, and Undo and Redo.
import storage
import extra/undo
import widgets/toasts
import ./rules/edits
import ./rules/notebook { Notebook }
import ./rules/problems { Problem }
import ./store

var steps = undo.History<Notebook>.new(max_steps: 100)

pub live can_undo = @steps.can_undo()
pub live can_redo = @steps.can_redo()

live other_tabs = storage.watch(store.key, on.outside_change: notice_other_tabs())

// Another tab's change ends the history, or Undo would erase that tab's work.
fn notice_other_tabs() {
  if store.look_for_other_saves() { @steps.clear() }
}

// Fails with a Problem, and saves nothing, if the change would leave the notebook unusable.
pub fn try_change(make_change: pure fn(edit Notebook) fails Problem) {
  notice_other_tabs()
  before = store.save(saved => edits.apply(edit saved, make_change))
  if before != store.book { @steps.record(before) }
}

// The same for a change that has no form in which to show its problem.
pub fn change(make_change: pure fn(edit Notebook) fails Problem) -> ignorable Bool {
  try_change(make_change) catch problem {
    toasts.show(problem.message(), kind: :error)
    return false
  }

  true
}

pub fn step_back() {
  notice_other_tabs()
  var restored = copy store.book
  if @steps.undo(edit restored) { restore(restored) }
}

pub fn step_forward() {
  notice_other_tabs()
  var restored = copy store.book
  if @steps.redo(edit restored) { restore(restored) }
}

// It replaces only the notebook that this tab shows.
fn restore(restored: Notebook) {
  shown = copy store.book
  store.save(saved => if saved == shown { saved = copy restored })
}
