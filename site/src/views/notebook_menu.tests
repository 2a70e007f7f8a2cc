import test_tabs { BrowserTab, TabStorageArea, css, open_tab, role, wait }
import ../pages { correct, open_text, record_run, steps, summary }

with test_tabs

// README.md shows this file.
const handwritten = `
  {
    "runs": [
      { "name": "spin-up", "hours": 72,
        "readings": [{ "name": "albedo", "value": "0.85", "hour": 50 }],
        "states": [{ "name": "year 20", "hour": 48 }, { "name": "year 30", "hour": 72 }] },
      { "name": "control", "hours": 100,
        "resumed_from": { "run": "spin-up", "state": "year 30" } }
    ],
    "figures": [{ "name": "Sea ice", "sources": [{ "run": "control" }] }]
  }
  `

test "the example in README.md gives its stale figure, its restart and its hours" {
  tab = open_tab("/")
  open_text(tab, handwritten)
  tab.click(role(:button, "Correct a setting"))
  expect tab.value(role(:field, "Setting")) == "albedo" and tab.value("Wrong value") == "0.85"
  tab.type("Right value", "0.58")
  tab.click("Apply correction")
  expect summary(tab) == ["1 of 1 figure is stale", "124 h"]
  expect tab.texts(css(".wanted .link")) == ["Sea ice"]
  expect tab.texts(css("#restart dd")) == ["year 20", "of spin-up"]
  expect steps(tab) == ["spin-up", "24 h", "control", "100 h"]
}

test "a notebook that's saved to a file comes back as it was" {
  tab = open_tab("/")
  correct(tab, "softening", "0.1", "0.5")
  stored = tab.stored(:unsent, "notebook")
  tab.click(role(:button, "Notebook"))
  tab.click("Save to a file")
  tab.click("Start your own notebook")
  expect summary(tab) == ["No figures yet"]
  open_text(tab, tab.downloads()[0].text())
  expect summary(tab) == ["4 of 6 figures are stale", "294 h"]
  expect tab.stored(:unsent, "notebook") == stored
}

test "a handwritten file opens, and isn't then replaced without asking" {
  tab = open_tab("/")
  open_text(tab, handwritten)
  correct(tab, "albedo", "0.85", "0.58")
  for (answer, total) in [("Cancel", "124 h"), ("Replace", "216 h")] {
    tab.click(role(:button, "Notebook"))
    tab.click("Open the example")
    tab.click(answer)
    expect tab.texts(css("#total")) == [total]
  }

  tab.click("Undo")
  expect summary(tab) == ["1 of 1 figure is stale", "124 h"]
}

test "a file with a mistake is refused, with the reason" {
  (right, wrong) = each(("resumed_from", "resumed_form"), (`"run": "control"`, `"run": "contrl"`))
  tab = open_tab("/")
  open_text(tab, handwritten.replace(right, wrong))
  expect tab.has_text(
    css(".toast"),
    if wrong == "resumed_form" { wrong } else { "“Sea ice” depends on “contrl”" },
  )
  expect summary(tab) == ["3 of 6 figures are stale", "216 h"]
}

// README.md shows this run.
const linked = `
  { "name": "spin-up again", "hours": 24,
    "resumed_from": { "run": "spin-up", "state": "year 20" },
    "readings": [{ "name": "albedo", "value": "0.58", "hour": 2 }],
    "redoes": "spin-up",
    "end_copy_of": { "run": "spin-up" },
    "states": [{ "name": "year 30", "hour": 24,
                 "copy_of": { "run": "spin-up", "state": "year 30" } }] }
  `

fn with_run(run: Str) -> Text { handwritten.replace(`"runs": [`, "\"runs\": [{run},") }

test "a job script can write a link, anywhere in the list of runs" {
  tab = open_tab("/")
  open_text(tab, with_run(linked))
  correct(tab, "albedo", "0.85", "0.58")
  expect summary(tab) == ["1 of 1 figure is stale", "100 h"]
  expect tab.is_visible("Restart from year 30 of spin-up again and run to the end.")
}

test "a file with a link to what's missing, or a loop of links, is refused" {
  set_time_limit(2m)
  (right, wrong, reason) = each(
    (`"redoes": "spin-up"`, `"redoes": "gone"`, "is linked to “gone”"),
    (`"year 30" } }] }`, `"year 9" } }] }`, "is linked to “spin-up › year 9”"),
    (`"hours": 72,`, `"hours": 72, "redoes": "spin-up again",`, "round in a circle"),
  )
  tab = open_tab("/")
  open_text(tab, with_run(linked).replace(right, wrong))
  expect tab.has_text(css(".toast"), reason)
  expect summary(tab) == ["3 of 6 figures are stale", "216 h"]
}

const exempted = `
  { "name": "bright ice", "hours": 30,
    "resumed_from": { "run": "spin-up", "state": "year 20" },
    "readings": [{ "name": "albedo", "value": "0.85", "is_exempt": true }] }
  `

test "a job script can write an exemption, and a saved file mentions no other" {
  tab = open_tab("/")
  open_text(tab, with_run(exempted))
  correct(tab, "albedo", "0.85", "0.58")
  expect summary(tab) == ["1 of 1 figure is stale", "124 h"]
  tab.click("Inspect bright ice")
  expect tab.is_checked("Right for this run: albedo = 0.85")
  expect tab.texts(css(".panel-header .badge")) == ["Sound"]
  tab.click(role(:button, "Notebook"))
  tab.click("Save to a file")
  expect tab.downloads()[0].text().lines().count(it => it.contains("is_exempt")) == 1
}

test "a damaged save is reported, and kept" {
  tab = open_tab("/")
  damaged = handwritten.replace(`"run": "control"`, `"run": "gone"`)
  tab.store(:unsent, "notebook", damaged)
  tab.reload()
  expect tab.has_text(css(".notice"), "couldn't be read")
  correct(tab, "softening", "0.1", "0.5")
  expect tab.stored(:unsent, "notebook.unread") == damaged
}

test "a notebook from where earlier versions kept it is carried on, and left as it was" {
  tab = open_tab("/")
  tab.store(:local, "notebook", handwritten)
  tab.reload()
  correct(tab, "albedo", "0.85", "0.58")
  tab.reload()
  expect summary(tab) == ["1 of 1 figure is stale", "124 h"]
  expect tab.stored(:local, "notebook") == handwritten
}

test "a damaged save from there is reported too, until the next change" {
  tab = open_tab("/")
  tab.store(:local, "notebook", "damaged")
  tab.reload()
  expect tab.has_text(css(".notice"), "couldn't be read")
  correct(tab, "softening", "0.1", "0.5")
  expect not tab.has_text(css(".notice"), "couldn't be read")
  expect tab.stored(:local, "notebook") == "damaged"
}

test "the example isn't replaced without asking once one of its figures has been edited" {
  tab = open_tab("/")
  tab.click("Trace Fig. 3 Star formation")
  tab.click("Edit")
  tab.type("Value of setting 1", "25")
  tab.click("Save figure")
  open_text(tab, handwritten)
  expect tab.is_visible("Replace this notebook?")
}

const save_unreadable = "Save the unreadable notebook"

test "an unreadable notebook can be saved from the notice, and later from the menu" {
  damaged = `{"runs":[{"name":"A","hours":10,"resumed_from":{"run":"gone"}}]}`
  tab = open_tab("/")
  tab.click(role(:button, "Notebook"))
  expect tab.is_visible("Save to a file") and not tab.is_visible(save_unreadable)
  tab.store(:unsent, "notebook", damaged)
  tab.reload()
  tab.click("Save its text to a file")
  record_run(tab, "B", "1")
  tab.reload()
  tab.click(role(:button, "Notebook"))
  tab.click(save_unreadable)
  expect tab.downloads().map(file => file.text()) == [damaged, damaged]
}

// Takes each offer of an unreadable notebook in the menu, and gives the files' bytes.
fn offered(tab: BrowserTab) -> Set<List<u8>> {
  before = tab.downloads().size
  tab.click(role(:button, "Notebook"))
  for label in tab.texts(css(".notebook-menu button"))
      .filter(it => it.starts_with(save_unreadable)) {
    tab.click(label)
    tab.click(role(:button, "Notebook"))
  }

  tab.press("escape")
  wait(5s)  // A browser takes only so many downloads at once.
  files = tab.downloads()[before..].map(file => file.body)
  expect Set.of(files).size == files.size
  Set.of(files)
}

test "every unreadable text that the browser keeps can be saved unchanged, at any time" {
  set_time_limit(2m)

  // Earlier versions kept their notebook, and any that they couldn't read, in `:local`.
  (area, key) = each(
    (TabStorageArea.unsent, "notebook"),
    (TabStorageArea.local, "notebook"),
    (TabStorageArea.local, "notebook.unread"),
  )
  is_full = each(false, true)
  tab = open_tab("/")
  var kept = Set<List<u8>>()
  for number, text in ["\u{feff} \{\"runs\": [\r\n\tΩ\u{0}\n", "", `{"runs": 3}`] {
    tab.set_storage_full(false)
    if number == 0 { tab.store(area, key, text) } else { tab.store(:unsent, "notebook", text) }
    kept.add(text.bytes)
    if number > 0 or key == "notebook" {
      tab.click("Save its text to a file")
      expect tab.downloads().last()?.body == text.bytes
    }

    expect offered(tab) == kept
    tab.set_storage_full(is_full and number == 2)
    tab.click("Plan for Fig. 4 UV heating")
    expect offered(tab) == kept
  }

  expect offered(open_tab("/")) == kept
}

test "a notebook that can be read isn't offered as unreadable" {
  tab = open_tab("/")
  tab.store(:local, "notebook", handwritten)
  tab.store(:unsent, "notebook.replaced", handwritten)
  correct(tab, "albedo", "0.85", "0.58")
  expect offered(tab).is_empty()
}
