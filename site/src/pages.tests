// Helpers for the page tests. Each `begin_` leaves its form open, and each `record_` or `edit_`
// saves it and goes back to the plan.
import json
import test_tabs { BrowserTab, css, open_tab, role }
import ./rules/example
import ./rules/notebook { Notebook }
import ./rules/settings { Correction }

pub fn open_with(book: Notebook) -> BrowserTab {
  tab = open_tab("/")
  tab.store(:unsent, "notebook", json.encode(book))
  tab.reload()
  tab
}

// Opens the example, with these values marked as wrong in place of its own.
pub fn open_correcting(wrong_values: [(Str, Str)]) -> BrowserTab {
  corrections = wrong_values.map(((setting, wrong)) => Correction { setting, wrong, right: "99" })
  open_with(Notebook { ..example.thesis(), corrections })
}

pub fn correct(tab: BrowserTab, setting: Str, wrong: Str, right: Str) {
  tab.click(role(:button, "Correct a setting"))
  tab.type(role(:field, "Setting"), setting)
  tab.type("Wrong value", wrong)
  tab.type("Right value", right)
  tab.click("Apply correction")
}

pub fn begin_figure(tab: BrowserTab, name: Str, sources: [Str]) {
  tab.click("Record a figure")
  for source in sources {
    tab.type(css("input[aria-label='Runs and saved states']"), source)
    tab.click(role(:option, source))
  }

  tab.type("Figure name", name)
}

pub fn record_figure(tab: BrowserTab, name: Str, source: Str) {
  begin_figure(tab, name, [source])
  tab.click("Save figure")
  tab.click("Back to the plan")
}

// The headline, and the plan's total if it has one.
pub fn summary(tab: BrowserTab) -> List<Text> { tab.texts(css(".headline h2, #total")) }

// Each step's run, and then its hours.
pub fn steps(tab: BrowserTab) -> List<Text> { tab.texts(css(".jobs strong, .jobs .hours")) }

// Marks the step as done, to its planned stop unless another is chosen.
pub fn mark_step(tab: BrowserTab, run: Str, stop: Str? = none) {
  tab.click("Mark step as done: {run}")
  if stop is some(option) { tab.type("How far did it get?", option) }
  tab.click("Record the redo")
}

pub fn mark_plan(tab: BrowserTab) {
  tab.click("Mark as done")
  tab.click("Record it")
}

pub fn open_text(tab: BrowserTab, text: Str) {
  tab.add_file("notebook.json", "application/json", text.bytes)
  tab.click(role(:button, "Notebook"))
  tab.type(css("input[type=file]"), "notebook.json")
}
