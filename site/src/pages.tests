// Helpers for the page tests. Each `begin_` leaves its form open, and each `record_` or `edit_`
// saves it and goes back to the plan.
import json
import test_tabs { BrowserTab, css, open_tab, role }
import ./rules/example
import ./rules/notebook { Notebook }
import ./rules/settings { Correction }

// The answers to where a run stops.
pub const same_point = "It stops at the same point"
pub const elsewhere = "It stops somewhere else"

pub fn open_with(book: Notebook) -> BrowserTab {
  tab = open_tab("/")
  tab.store(:unsent, "notebook", json.encode(book))
  tab.reload()
  tab
}

// Opens the example, with these values marked as wrong in place of its own.
pub fn open_correcting(wrong_values: [(Str, Str)]) -> BrowserTab {
  corrections = wrong_values.map(((setting, wrong)) => Correction { setting, wrong, right: "99" })
  open_with(Notebook { ..example.thesis(), corrections })
}

pub fn correct(tab: BrowserTab, setting: Str, wrong: Str, right: Str) {
  tab.click(role(:button, "Correct a setting"))
  tab.type(role(:field, "Setting"), setting)
  tab.type("Wrong value", wrong)
  tab.type("Right value", right)
  tab.click("Apply correction")
}

// Types each text into the field that has that label.
fn fill_in(tab: BrowserTab, fields: [(Str, Str)]) {
  for (label, text) in fields { tab.type(label, text) }
}

pub fn begin_run(tab: BrowserTab, name: Str, hours: Str, from: Str? = none) {
  tab.click("Record a run")
  fill_in(tab, [("Run name", name), ("Hours it took", hours)])
  if from is some(origin) { tab.type("Resumed from", origin) }
}

pub fn begin_edit(tab: BrowserTab, run: Str, fields: [(Str, Str)] = []) {
  tab.click("Inspect {run}")
  tab.click("Edit")
  fill_in(tab, fields)
}

// Opens the run form's box for a parameter file, and puts the text there.
pub fn give_parameters(tab: BrowserTab, text: Str) {
  tab.click("Paste a parameter file")
  tab.type("Parameter file", text)
}

// Saves the run's form, with any answer to where it stops, and goes back to the plan.
pub fn save_run(tab: BrowserTab, stop: Str? = none) {
  if stop is some(answer) { tab.click(answer) }
  tab.click("Save run")
  tab.click("Back to the plan")
}

pub fn record_run(
  tab: BrowserTab,
  name: Str,
  hours: Str,
  from: Str? = none,
  fields: [(Str, Str)] = [],
) {
  begin_run(tab, name, hours, from: from)
  fill_in(tab, fields)
  save_run(tab)
}

pub fn edit_run(tab: BrowserTab, run: Str, fields: [(Str, Str)], stop: Str? = none) {
  begin_edit(tab, run, fields: fields)
  save_run(tab, stop: stop)
}

pub fn edit_by_pasting(tab: BrowserTab, run: Str, text: Str) {
  begin_edit(tab, run)
  give_parameters(tab, text)
  save_run(tab)
}

pub fn begin_figure(tab: BrowserTab, name: Str, sources: [Str]) {
  tab.click("Record a figure")
  for source in sources {
    tab.type(css("input[aria-label='Runs and saved states']"), source)
    tab.click(role(:option, source))
  }

  tab.type("Figure name", name)
}

pub fn record_figure(tab: BrowserTab, name: Str, source: Str) {
  begin_figure(tab, name, [source])
  tab.click("Save figure")
  tab.click("Back to the plan")
}

// The headline, and the plan's total if it has one.
pub fn summary(tab: BrowserTab) -> List<Text> { tab.texts(css(".headline h2, #total")) }

// Each step's run, and then its hours.
pub fn steps(tab: BrowserTab) -> List<Text> { tab.texts(css(".jobs strong, .jobs .hours")) }

// Marks the step as done, to its planned stop unless another is chosen.
pub fn mark_step(tab: BrowserTab, run: Str, stop: Str? = none) {
  tab.click("Mark step as done: {run}")
  if stop is some(option) { tab.type("How far did it get?", option) }
  tab.click("Record the redo")
}

pub fn mark_plan(tab: BrowserTab) {
  tab.click("Mark as done")
  tab.click("Record it")
}

pub fn open_text(tab: BrowserTab, text: Str) {
  tab.add_file("notebook.json", "application/json", text.bytes)
  tab.click(role(:button, "Notebook"))
  tab.type(css("input[type=file]"), "notebook.json")
}
