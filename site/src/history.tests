import json
import test_tabs { BrowserTab, open_tab }
import ./pages { open_with, record_run, summary }
import ./rules/samples

with test_tabs

fn stored_book(tab: BrowserTab) -> Notebook {
  text = tab.stored(:unsent, "notebook") else panic("the notebook was stored at the start")
  json.decode<Notebook>(text)
}

test "after a failed save, Undo doesn't erase what another tab has stored" {
  (first, second) = (open_tab("/"), open_tab("/"))
  first.set_storage_full(true)
  first.click("Plan for Fig. 3 Star formation")
  expect first.is_visible("Your changes couldn't be saved on this device.")
  first.set_storage_full(false)
  record_run(second, "Theirs", "1")
  expect first.is_disabled("Undo")
  first.press("ctrl+z")
  expect not first.is_checked("Plan for Fig. 3 Star formation")
  for tab in [first, second] {
    tab.reload()
    expect tab.is_visible("Inspect Theirs")
  }
}

test "after a failed save, undoing a later change doesn't erase another tab's work" {
  (first, second) = (open_tab("/"), open_tab("/"))
  first.set_storage_full(true)
  first.click("Plan for Fig. 3 Star formation")
  first.set_storage_full(false)
  record_run(second, "Theirs", "1")
  first.click("Plan for Fig. 4 UV heating")
  for button in ["Undo", "Redo"] {
    first.click(button)
    expect stored_book(first).runs.last()?.name == "Theirs"
  }
}

// A tab that's frozen doesn't hear of a change, so an unheard one stands for that.
type Deed = record | undo | redo | unheard_change
data Turn { deed: Deed, is_first: Bool = true, is_full: Bool = false }

// The first tab has something to undo or redo, the notebook changes elsewhere, and the first goes
// on.
fn turns(is_full: Bool, has_undone: Bool, theirs: Deed, next: Turn) -> List<Turn> {
  var all: List<Turn> = [Turn { deed: :record, is_full }]
  if has_undone { all.push(Turn { deed: :undo, is_full }) }
  all.extend([Turn { deed: theirs, is_first: false }, next])
  all + [Deed.undo, :undo, :redo, :redo].map(deed => Turn { deed })
}

test "no tab erases a run that another has stored, and that run ends its Undo and Redo" {
  set_time_limit(2m)
  (is_full, has_undone) = (each(false, true), each(false, true))
  theirs = each(Deed.record, Deed.unheard_change)
  next = each(Turn { deed: :redo }, Turn { deed: :record }, Turn { deed: :record, is_full: true })
  (first, second) = (open_with(Notebook { runs: [] }), open_tab("/"))
  for number, turn in turns(is_full, has_undone, theirs, next) {
    (tab, other, owner) = if turn.is_first { (first, second, "a") } else { (second, first, "b") }
    before = stored_book(tab)
    tab.set_storage_full(turn.is_full)
    match turn.deed {
      :record => record_run(tab, "{owner}{number}", "1")
      :undo => if tab.is_enabled("Undo") { tab.click("Undo") }
      :redo => if tab.is_enabled("Redo") { tab.click("Redo") }
      :unheard_change => {
        changed = Notebook { runs: before.runs + [samples.run("c{number}", 1)] }
        other.store(:unsent, "notebook", json.encode(changed), is_heard: false)
        continue
      }
    }

    tab.set_storage_full(false)
    after = stored_book(tab)
    expect before.runs.all(it => it.name.starts_with(owner) or after.runs.has(it))
    if after != before {
      expect other.is_disabled("Undo") and other.is_disabled("Redo")
    }
  }
}

test "a failed save can still be undone and redone while no other tab changes the notebook" {
  tab = open_tab("/")
  tab.set_storage_full(true)
  tab.click("Plan for Fig. 4 UV heating")
  tab.hide()
  open_tab("/").click("Trace Fig. 3 Star formation")
  tab.show()
  tab.click("Undo")
  expect summary(tab)[1] == "216 h"
  tab.set_storage_full(false)
  tab.click("Redo")
  tab.reload()
  expect summary(tab)[1] == "144 h"
}

test "the last 100 changes can be undone, and no more" {
  set_time_limit(3m)
  tab = open_tab("/")
  for _ in 0..101 { tab.click("Plan for Fig. 4 UV heating") }
  expect summary(tab)[1] == "144 h"
  for _ in 0..100 {
    expect tab.is_enabled("Undo")
    tab.click("Undo")
  }

  expect tab.is_disabled("Undo") and summary(tab)[1] == "144 h"
  tab.press("ctrl+shift+z")
  expect summary(tab)[1] == "216 h"
}
