import test_tabs { BrowserTab, css, open_tab, role }
import ../pages {
  begin_edit, begin_figure, edit_run, mark_plan, open_text, open_with, record_figure, record_run,
  steps, summary,
}
import ../rules/samples { gas, plotted, reading, run }
import ../rules/settings { Correction }

with test_tabs

const box = "Right for this run: supernova_energy = 1e50"
const only_exempt = "Only exempt readings in its ancestry have a value that has been corrected."

// Opens the example with a run that read the wrong value, and a figure that's made from it.
fn open_with_weak_feedback() -> BrowserTab {
  tab = open_tab("/")
  record_run(tab, "Weak feedback", "110", from: "z6 of {gas}", fields: [
    ("Name of setting 1", "supernova_energy"),
    ("Value of setting 1", "1e50"),
    ("Hour of setting 1", "12"),
  ])
  record_figure(tab, "Fig. 7", "Weak feedback")
  tab
}

// Leaves the run's panel open.
fn click_box(tab: BrowserTab, name: Str) {
  tab.click("Inspect {name}")
  tab.click(box)
}

fn headline(tab: BrowserTab) -> List<Text> {
  tab.texts(css(".headline h2, #to-redo dd:first-of-type"))
}

fn boxes(tab: BrowserTab) -> List<Text> { tab.texts(css("#exemptions code")) }

fn boxes_of(tab: BrowserTab, name: Str) -> List<Text> {
  tab.click("Inspect {name}")
  found = boxes(tab)
  tab.click("Back to the plan")
  found
}

const stale: List<Text> = ["4 of 7 figures are stale", "326 h"]
const spared: List<Text> = ["3 of 7 figures are stale", "216 h"]

test "the box exempts one reading, and Undo or unchecking takes that back" {
  tab = open_with_weak_feedback()
  expect headline(tab) == stale and tab.count(css(".map .wrong")) == 3
  click_box(tab, "Weak feedback")
  expect headline(tab) == spared and tab.count(css(".map .wrong")) == 2
  expect tab.is_checked(box) and tab.is_focused(box)
  expect tab.texts(css(".panel-header .badge, #reasons")) == ["Sound", only_exempt]
  tab.click("Trace Fig. 7")
  expect tab.texts(css(".panel-header .badge, #reasons p"))
    == ["Sound", "supernova_energy = 1e50 (exempt) was read by Weak feedback.", only_exempt]
  expect tab.texts(css(".walk code"))[0] == "supernova_energy = 1e50 (exempt)"
  expect tab.count(css(".inspector .stale, .near-matches")) == 0
  tab.click("Inspect {gas}")
  expect boxes(tab) == ["supernova_energy = 1e50 (wrong)"] and not tab.is_checked(box)
  for name in ["No feedback", "Strong UV"] {
    tab.click("Inspect {name}")
    expect tab.count(css("#exemptions")) == 0
  }

  tab.click("Undo")
  expect headline(tab) == stale
  tab.click("Redo")
  expect headline(tab) == spared
  click_box(tab, "Weak feedback")
  expect headline(tab) == stale
}

test "an exemption outlasts a reload, a file and edits, but not another value" {
  tab = open_with_weak_feedback()
  click_box(tab, "Weak feedback")
  tab.reload()
  expect headline(tab) == spared
  tab.click(role(:button, "Notebook"))
  tab.click("Save to a file")
  click_box(tab, "Weak feedback")
  open_text(tab, tab.downloads()[0].text())
  tab.click("Replace")
  expect headline(tab) == spared
  for (name, field, text) in [
    ("Weak feedback", "Run name", "Weak"),
    ("Weak", "Hour of setting 1", "20"),
    ("Weak", "Value of setting 1", "1.0e50"),
  ] {
    edit_run(tab, name, [(field, text)])
    expect headline(tab) == spared
  }

  expect boxes_of(tab, "Weak") == ["supernova_energy = 1.0e50 (exempt)"]
  edit_run(tab, "Weak", [("Value of setting 1", "1e49")])
  expect boxes_of(tab, "Weak").is_empty()
  edit_run(tab, "Weak", [("Value of setting 1", "1e50")])
  tab.click("Inspect Weak")
  expect not tab.is_checked(box) and headline(tab) == stale
}

test "the box outlasts its correction, and no later one applies to the reading" {
  tab = open_with_weak_feedback()
  click_box(tab, "Weak feedback")
  tab.click("Withdraw supernova_energy 1e50 → 1e51")
  expect headline(tab) == ["No figure is stale"] and tab.is_checked(box)
  expect tab.is_visible("Nothing in its ancestry read a value that has been corrected.")
  tab.click(role(:tab, "Settings"))
  expect tab.texts(css("tbody tr:nth-child(4) > *"))[..5]
    == ["supernova_energy", "1e50", "{gas}, Fiducial, Weak feedback", "3", "216"]
  tab.click("Mark wrong: supernova_energy = 1e50")
  tab.type("Right value", "2e51")
  expect tab.texts(css(".preview strong"))
    == ["3 figures would be stale in all, with 216 hours to redo."]
  tab.click("Apply correction")
  tab.click(role(:tab, "Map"))
  tab.click("Trace Fig. 7")
  expect headline(tab) == spared and tab.texts(css(".panel-header .badge")) == ["Sound"]
}

test "a figure's own setting is wrong, though its run's is exempt" {
  tab = open_with_weak_feedback()
  click_box(tab, "Weak feedback")
  begin_figure(tab, "Fig. 8", ["Weak feedback"])
  tab.click("Add a setting")
  tab.type("Name of setting 1", "supernova_energy")
  tab.type("Value of setting 1", "1e50")
  tab.click("Save figure")
  expect headline(tab) == ["4 of 8 figures are stale", "216 h"]
  expect tab.texts(css(".panel-header .badge, #reasons p")) == [
    "Stale · ready to plot",
    "supernova_energy = 1e50 (wrong) was read by Fig. 8.",
    "supernova_energy = 1e50 (exempt) was read by Weak feedback.",
    "It only has to be plotted again.",
  ]
}

test "what resumed from an exempt run is sound, unless it read the value itself" {
  tab = open_tab("/")
  click_box(tab, gas)
  tab.click("Back to the plan")
  expect summary(tab) == ["3 of 6 figures are stale", "84 h"] and tab.count(css("#left-stale")) == 0
  expect tab.texts(css("#kept dd")) == ["398 h", "of 482 h from scratch"]
  expect steps(tab) == ["Fiducial", "84 h"]
  expect tab.texts(css(".instruction, .change"))
    == ["Restart from z4 of {gas} and run to the end.", "Use supernova_energy = 1e51"]
  expect tab.texts(css(".wanted .hours")) == ["84 h alone", "84 h alone", "60 h alone"]
  tab.click(role(:tab, "Runs"))
  expect tab.texts(css("tbody .badge"))
    == ["Sound", "Sound", "Sound", "Stale", "Sound", "Sound", "Sound"]
  mark_plan(tab)
  expect summary(tab) == ["No figure is stale"]
  tab.click(role(:tab, "Figures"))
  expect tab.texts(css("tbody tr > :nth-child(4)"))
    == ["", "", "supernova_energy", "supernova_energy", "", "softening"]
}

test "with every reading of the value exempt, nothing is stale or marked" {
  tab = open_tab("/")
  click_box(tab, gas)
  click_box(tab, "Fiducial")
  expect headline(tab) == ["No figure is stale"] and tab.count(css(".map .wrong")) == 0
  tab.click(box)
  expect headline(tab) == ["3 of 6 figures are stale", "84 h"]
    and tab.count(css(".map .wrong")) == 1
}

test "each wrong value has its own box" {
  var book =
    plotted([run("A", 9, saves: [2], reads: [reading("a", "1"), reading("b", "1", hour: 5)])])
  book.corrections = ["a", "b"].map(setting => Correction { setting, wrong: "1", right: "2" })
  tab = open_with(book)
  tab.click("Inspect A")
  tab.click("Right for this run: a = 1")
  expect boxes(tab) == ["a = 1 (exempt)", "b = 1 (wrong)"]
  expect tab.is_visible("It's sound until hour 5, when it first read a wrong value.")
  tab.click("Back to the plan")
  expect steps(tab) == ["A", "7 h"] and tab.texts(css(".change code")) == ["b = 2"]
}

test "a form that was left open doesn't erase an exemption from another tab" {
  (first, second) = (open_tab("/"), open_tab("/"))
  begin_edit(first, gas)
  click_box(second, gas)
  first.click("Save run")
  expect first.has_text(css("form .alert"), "Another tab has changed “{gas}”")
  expect headline(first) == ["3 of 6 figures are stale", "84 h"] and second.is_checked(box)
}
