import test_tabs { BrowserTab, open_tab }
import ./pages
import ./rules/samples

with test_tabs

fn record_run(tab: BrowserTab, name: Str) {
  tab.click("Record a run")
  tab.type("Run name", name)
  tab.type("Hours it took", "1")
  tab.click("Save run")
}

test "after a failed save, Undo doesn't erase what another tab has stored" {
  (first, second) = (open_tab("/"), open_tab("/"))
  first.set_storage_full(true)
  first.click("Plan for Fig. 3 Star formation")
  expect first.is_visible("Your changes couldn't be saved on this device.")
  first.set_storage_full(false)
  record_run(second, "Theirs")
  expect first.is_disabled("Undo")
  first.press("ctrl+z")
  expect not first.is_checked("Plan for Fig. 3 Star formation")
  for tab in [first, second] {
    tab.reload()
    expect tab.is_visible("Inspect Theirs")
  }
}

// A tab that's frozen doesn't hear of a change, so an unheard one stands for that.
type Deed = record | undo | redo | unheard_change
data Turn { is_first: Bool, deed: Deed, is_full: Bool }
type Turns = List<Turn> where it.size <= 6

fn stored_book(tab: BrowserTab) -> Notebook {
  text = tab.stored(:unsent, "notebook") else panic("the notebook was stored at the start")
  json.decode<Notebook>(text)
}

test "no tab erases a run that another has stored, and that run ends its Undo and Redo" (
  turns: Turns,
) {
  set_time_limit(2m)
  (first, second) = (pages.open_with(Notebook { runs: [] }), open_tab("/"))

  // The first tab has something to undo from the start.
  opening = Turn { is_first: true, deed: :record, is_full: each(false, true) }
  for number, turn in [opening] + turns {
    (tab, other, owner) = if turn.is_first { (first, second, "a") } else { (second, first, "b") }
    before = stored_book(tab)
    tab.set_storage_full(turn.is_full and turn.deed != :unheard_change)
    match turn.deed {
      :record => record_run(tab, "{owner}{number}")
      :undo => if tab.is_enabled("Undo") { tab.click("Undo") }
      :redo => if tab.is_enabled("Redo") { tab.click("Redo") }
      :unheard_change => {
        changed = Notebook { runs: before.runs + [samples.run("c{number}", 1)] }
        tab.store(:unsent, "notebook", json.encode(changed), is_heard: false)
        continue
      }
    }

    tab.set_storage_full(false)
    after = stored_book(tab)
    expect before.runs.all(it => it.name.starts_with(owner) or after.runs.has(it))
    if after != before {
      expect other.is_disabled("Undo") and other.is_disabled("Redo")
    }
  }
}

test "a failed save can still be undone and redone while no other tab changes the notebook" {
  tab = open_tab("/")
  tab.set_storage_full(true)
  tab.click("Plan for Fig. 4 UV heating")
  tab.hide()
  open_tab("/").click("Trace Fig. 3 Star formation")
  tab.show()
  tab.click("Undo")
  expect pages.summary(tab)[1] == "216 h"
  tab.set_storage_full(false)
  tab.click("Redo")
  tab.reload()
  expect pages.summary(tab)[1] == "144 h"
}
