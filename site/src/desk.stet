// The notebook that's open, which is saved in the browser, and what has been worked out from it.
import json
import storage
import ./rules/example
import ./rules/notebook { Notebook }
import ./rules/problems
import ./rules/study { Study }

live store = storage.slot("notebook", example.thesis(), from_text: read_saved)

pub live book = @store.value
pub live findings = Study(@book)
pub live family = @findings.audit.lineage

fn read_saved(text: Str) -> Notebook? {
  saved = try json.try_decode<Notebook>(text)
  problems.validate(saved) catch _ { return none }
  saved
}
