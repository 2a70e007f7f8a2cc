// The notebook that's open, which is saved in the browser, and what has been worked out from it.
import json
import page { StorageArea }
import router
import storage
import extra/undo
import widgets/toasts
import ./rules/ancestry
import ./rules/edits
import ./rules/example
import ./rules/notebook { Notebook }
import ./rules/problems { Problem }
import ./rules/study { Study }

var history = undo.History<Notebook>.new(max_steps: 100)

// What was stored when this tab last looked. The history is for that text alone.
var last_stored = Storage.get(:unsent, "notebook")

// Earlier versions kept the notebook here. It's only read, and stands in until the next change.
live older_store = storage.slot("notebook", example.thesis(), from_text: read_saved)

// Only `:unsent` outlasts a browser that's killed.
live store = storage.slot("notebook", @older_store.value, from_text: read_saved, area: :unsent)

pub live book = @store.value
pub live findings = Study(@book)
pub live family = @findings.audit.lineage
pub live uses = ancestry.all_uses(@book)
pub live values = ancestry.all_values(@uses)

pub live uncorrected =
  @values.map(it => it.setting).filter(it => not it.is_wrong(@book.corrections))

pub live is_example = example.is_thesis(@book)

pub live is_unreadable =
  @store.is_unreadable or (@store.found is none and @older_store.is_unreadable)

// Each notebook in storage that couldn't be read. If `is_unreadable`, the first is that one.
pub var unreadable_texts = List<Text>()

live other_tabs = storage.watch("notebook", on.outside_change: {
  notice_other_tabs()
  find_unreadable()
})

task follow_unreadable {
  restart on @store.is_unreadable, @older_store.is_unreadable

  find_unreadable()
}

pub live can_undo = @history.can_undo()
pub live can_redo = @history.can_redo()

// After a save that failed, this tab has the only copy of the latest changes.
task guard_unsaved {
  run while @store.has_failed

  await router.ask_before_leaving("Leave without your latest changes?")
}

fn find_unreadable() {
  var found = List<Text?>()
  if @store.is_unreadable { found.push(Storage.get(:unsent, "notebook")) }
  if @older_store.is_unreadable { found.push(Storage.get(:local, "notebook")) }

  // A slot that saves over such a text moves it to "notebook.unread", "notebook.unread.2" and so
  // on.
  for area in [StorageArea.unsent, :local] {
    for key in Storage.keys(area) {
      if key.starts_with("notebook.unread") { found.push(Storage.get(area, key)) }
    }
  }

  @unreadable_texts = Set.of(found.filter_map(text => text)).keys()
}

// Another tab's change ends the history, or Undo would erase that tab's work. The slot doesn't tell
// of one after a failed save, and a frozen tab hears of none, so this looks at the text itself.
fn notice_other_tabs() {
  stored = Storage.get(:unsent, "notebook")
  if stored != @last_stored { @history.clear() }
  @last_stored = stored
}

fn read_saved(text: Str) -> Notebook? {
  claim if result is some(saved) { problems.is_well_formed(saved) }

  var saved = try json.try_decode<Notebook>(text)
  problems.validate(saved) catch _ { return none }
  edits.spell_out_varies(edit saved)
  saved
}

// Fails with a Problem, and saves nothing, if the change would leave the notebook unusable.
pub fn try_change(make_change: pure fn(edit Notebook) fails Problem) {
  notice_other_tabs()
  before = @store.change(saved => edits.apply(edit saved, make_change))
  @last_stored = Storage.get(:unsent, "notebook")
  if before != @book { @history.record(before) }
}

// The same for a change that has no form in which to show its problem.
pub fn change(make_change: pure fn(edit Notebook) fails Problem) -> ignorable Bool {
  try_change(make_change) catch problem {
    toasts.show(problem.message(), kind: :error)
    return false
  }

  true
}

pub fn step_back() {
  notice_other_tabs()
  var restored = copy @book
  if @history.undo(edit restored) { restore(restored) }
}

pub fn step_forward() {
  notice_other_tabs()
  var restored = copy @book
  if @history.redo(edit restored) { restore(restored) }
}

// The slot's `set` would save over a notebook that this tab hasn't taken in, and `change` never
// does.
fn restore(restored: Notebook) {
  shown = copy @book
  @store.change(saved => if saved == shown { saved = copy restored })
  @last_stored = Storage.get(:unsent, "notebook")
}
