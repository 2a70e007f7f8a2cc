import test_tabs { BrowserTab, css, open_tab, role }
import ../pages { correct, edit_run, mark_step, open_text, same_point, steps, summary }
import ../rules/samples { gas, gas_redo }

with test_tabs

fn total(tab: BrowserTab) -> Text { tab.texts(css("#total")).join("") }

test "marking the first step leaves the rest, and Undo takes it back" {
  tab = open_tab("/")
  expect tab.count(css(".jobs button")) == 1
  mark_step(tab, gas)
  expect summary(tab) == ["3 of 6 figures are stale", "156 h"]
  expect tab.is_visible("Run side by side, they can finish in 84 h (3.5 days).")
  expect tab.texts(css("#kept dd")) == ["326 h", "of 482 h from scratch"]
  expect tab.texts(css("#restart dd")) == ["z4", "of {gas_redo}"]
  expect steps(tab) == ["Fiducial", "84 h", "Strong UV", "72 h"]
  restart = "Restart from z4 of {gas_redo} and run to the end."
  expect tab.texts(css(".instruction")) == [restart, restart]
  expect tab.is_enabled("Mark step as done: Fiducial")
    and tab.is_enabled("Mark step as done: Strong UV")
  expect tab.texts(css(".wanted .hours")) == ["84 h alone", "156 h alone", "60 h alone"]
  expect tab.is_visible("Stale runs that no planned figure needs: Tracer test.")
  tab.press("ctrl+z")
  expect total(tab) == "216 h"
  tab.click("Redo")
  expect total(tab) == "156 h"
}

test "a redo's links outlast a reload, a file and renames" {
  set_time_limit(2m)
  first = open_tab("/")
  mark_step(first, gas)
  first.reload()
  expect total(first) == "156 h"
  first.click(role(:button, "Notebook"))
  first.click("Save to a file")
  tab = open_tab("/", browser: "laptop")
  open_text(tab, first.downloads()[0].text())
  expect total(tab) == "156 h"
  renames: List<(Text, Text, Text)> = [
    (gas, "Name of state 4", "last"),
    (gas_redo, "Name of state 2", "final"),
    (gas, "Run name", "Old"),
    (gas_redo, "Run name", "New"),
  ]
  for (run, field, name) in renames {
    edit_run(tab, run, [(field, name)])
    expect total(tab) == "156 h"
  }

  expect tab.texts(css("#restart dd")) == ["final", "of New"]
}

test "a step that was killed on the way goes on from where it got to" {
  tab = open_tab("/")
  mark_step(tab, gas)
  tab.click("Mark step as done: Fiducial")
  expect tab.texts(css("dialog option"))
    == ["To z2, after 36 h", "To z1, after 60 h", "To the end, after 84 h, as planned"]
  tab.type("How far did it get?", "To z1, after 60 h")
  tab.click("Record the redo")
  expect summary(tab) == ["3 of 6 figures are stale", "96 h"]
  expect steps(tab) == ["Fiducial", "24 h", "Strong UV", "72 h"]
  expect tab.texts(css(".instruction"))[0]
    == "Restart from z1 of Fiducial (redo) and run to the end."
  mark_step(tab, "Fiducial")
  expect total(tab) == "72 h"
  tab.click("Inspect Fiducial (redo 2)")
  expect tab.texts(css(".walk p"))[0] == "24 hours, resumed from z1 of Fiducial (redo)"
  expect tab.is_visible("None are recorded.")
}

test "a redo stands in only while it's sound and matches, in a preview too" {
  set_time_limit(2m)
  tab = open_tab("/")
  mark_step(tab, gas)
  correct(tab, "supernova_energy", "1e51", "2e51")
  expect total(tab) == "216 h" and tab.texts(css("#restart dd")) == ["z6", "of {gas}"]
  expect tab.texts(css(".change code"))[0] == "supernova_energy = 2e51"
  tab.click("Withdraw supernova_energy 1e51 → 2e51")
  expect total(tab) == "156 h"
  tab.click("Withdraw supernova_energy 1e50 → 1e51")
  tab.click(role(:button, "Correct a setting"))
  tab.type(role(:field, "Setting"), "supernova_energy")
  tab.type("Wrong value", "1e50")
  for (right, hours) in [("", 216), ("1e51", 156), ("2e51", 216)] {
    tab.type("Right value", right)
    expect tab.is_visible("3 figures would be stale in all, with {hours} hours to redo.")
  }

  tab.click("Apply correction")
  expect total(tab) == "216 h" and tab.texts(css("#restart dd")) == ["z6", "of {gas}"]
}

test "a redo's hours don't matter, but its values do, and it can be deleted" {
  set_time_limit(2m)
  tab = open_tab("/")
  mark_step(tab, gas)
  slower = [("Hours it took", "66"), ("Hour of state 2", "66")]
  edit_run(tab, gas_redo, slower, stop: same_point)
  expect total(tab) == "156 h"
  edit_run(tab, gas_redo, [("Value of setting 2", "CLOUDY-23")])
  expect total(tab) == "216 h"
  tab.click("Undo")
  expect total(tab) == "156 h"
  tab.click("Inspect {gas_redo}")
  tab.click("Delete")
  expect total(tab) == "216 h"
}

test "a step isn't recorded twice by two tabs, or with values that its form didn't show" {
  (first, second) = (open_tab("/"), open_tab("/"))
  first.click("Mark step as done: {gas}")
  if each(false, true) {
    mark_step(second, gas)
  } else {
    correct(second, "cooling_table", "CLOUDY-17", "CLOUDY-23")
  }

  stored = second.stored(:unsent, "notebook")
  first.click("Record the redo")
  expect first.has_text(css("form .alert"), "check the plan again")
  expect first.stored(:unsent, "notebook") == stored
}
