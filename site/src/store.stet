// Keeps the open notebook in the browser. Changes come through history.stet, which checks them.
import json
import page { StorageArea }
import router
import storage
import ./rules/edits
import ./rules/example
import ./rules/notebook { Notebook }
import ./rules/problems

pub const key = "notebook"

// Earlier versions kept the notebook here. It's only read, and stands in until the next change.
live older = storage.slot(key, example.thesis(), from_text: read_saved)

// Only `:unsent` outlasts a browser that's killed.
live current = storage.slot(key, @older.value, from_text: read_saved, area: :unsent)

// What was stored when this tab last saved or looked.
var last_seen = stored_text()

pub live book = @current.value

// Whether another notebook is shown in place of the one that's stored.
pub live is_unreadable = @current.is_unreadable or (@current.found is none and @older.is_unreadable)

// Where a notebook is stored that can't be read, with this version's place first.
pub live unreadable_areas = [StorageArea.unsent, :local].filter(area => if area == :unsent {
  @current.is_unreadable
} else {
  @older.is_unreadable
})

// After a save that failed, this tab has the only copy of the latest changes.
task guard_unsaved {
  run while @current.has_failed

  await router.ask_before_leaving("Leave without your latest changes?")
}

fn stored_text() -> Text? { Storage.get(:unsent, key) }

fn read_saved(text: Str) -> Notebook? {
  claim if result is some(saved) { problems.is_well_formed(saved) }

  var saved = try json.try_decode<Notebook>(text)
  problems.validate(saved) catch _ { return none }
  edits.spell_out_varies(edit saved)
  saved
}

// This is the only way to save. Unlike the slot's `set`, its `change` never saves over a notebook
// that this tab hasn't taken in.
pub fn save<R: Owned, E>(make_change: pure fn(edit Notebook) -> R fails E) -> R fails E {
  outcome = @current.change(make_change)
  @last_seen = stored_text()
  outcome
}

// Whether another tab has saved since this one last saved or looked. The slot doesn't tell of that
// after a failed save, and a frozen tab hears nothing, so this compares the text itself.
pub fn look_for_other_saves() -> Bool {
  before = replace(edit @last_seen, stored_text())
  before != @last_seen
}
