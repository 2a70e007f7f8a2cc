import test_tabs { BrowserTab, css, open_tab, role }
import ../pages { correct, edit_by_pasting, mark_plan, open_text, summary }
import ../rules/samples { figure_4, figure_5, gas }

with test_tabs

// The example, as the page saved it when a figure named only the settings that it varies.
const by_names: Str = embed "../golden/example_by_names.json"

// What the figure's panel says of its mixtures.
fn mixtures_of(tab: BrowserTab, figure: Str) -> List<Text> {
  tab.click("Trace {figure}")
  lines = tab.texts(css(".mixture strong, .mixture p"))
  tab.click("Back to the plan")
  lines
}

test "a value that's added to a mixture that was meant is flagged" {
  tab = open_tab("/")
  edit_by_pasting(tab, gas, "uv_background = HM05")
  expect mixtures_of(tab, figure_4)[0] == "Mixes 3 values of uv_background"
  expect tab.texts(css("#mixed-figures button")).has(figure_4)
}

type Origin = first_visit | file | stored | stored_earlier

fn open_example(origin: Origin, text: Str = by_names) -> BrowserTab {
  tab = open_tab("/")
  match origin {
    :first_visit => {}
    :file => {
      tab.click("Start your own notebook")
      open_text(tab, text)
    }
    :stored | :stored_earlier => {
      tab.store(if origin == :stored { :unsent } else { :local }, "notebook", text)
      tab.reload()
    }
  }

  tab
}

test "a new value stays flagged until it's meant, wherever the notebook came from" {
  set_time_limit(3m)
  tab = open_example(each(Origin.all))
  expect summary(tab) == ["3 of 6 figures are stale", "216 h"]
  expect tab.texts(css("#mixed-figures button")) == ["Fig. 6 Core density"]
  expect tab.is_visible("Start your own notebook")
  edit_by_pasting(tab, gas, "uv_background = HM05")
  values: List<Text> = ["HM05 in Gas and first stars", "HM12 in Fiducial", "FG20 in Strong UV"]
  flagged =
    ["Mixes 3 values of uv_background"] + values + ["New since you marked it as on purpose: HM05"]
  expect mixtures_of(tab, figure_4) == flagged
  tab.reload()
  expect mixtures_of(tab, figure_4) == flagged
  tab.click(role(:button, "Notebook"))
  tab.click("Save to a file")
  elsewhere = open_tab("/", browser: "laptop")
  open_text(elsewhere, tab.downloads()[0].text())
  expect mixtures_of(elsewhere, figure_4) == flagged
  elsewhere.click("Trace {figure_4}")
  elsewhere.click("uv_background differs on purpose")
  elsewhere.reload()
  expect mixtures_of(elsewhere, figure_4) == ["Compares 3 values of uv_background"] + values
}

test "a name that had no values as it was opened covers none later" {
  set_time_limit(2m)
  text = by_names.replace(`"varies":[]`, `"varies":["uv_background"]`)
  tab = open_example(each(Origin.file, :stored), text: text)
  edit_by_pasting(tab, gas, "uv_background = HM05")
  tab.click("Trace Fig. 2 Gas before stars")
  tab.click("Edit")
  tab.click("Add a setting")
  tab.type("Name of setting 1", "uv_background")
  tab.type("Value of setting 1", "P19")
  tab.press("enter")
  tab.reload()
  expect mixtures_of(tab, "Fig. 2 Gas before stars")[0] == "Mixes 2 values of uv_background"
}

test "what can't be seen in a notebook doesn't flag a mixture that was meant" {
  // A file loses those characters as it's opened, and a stored notebook at its next change.
  (origin, word) = each(
    (Origin.file, `["uv_`),
    (Origin.file, "FG20"),
    (Origin.stored, "uv_"),
    (Origin.stored, "FG20"),
  )
  tab = open_example(origin, text: by_names.replace(word, "{word}\u{200b}"))
  tab.click("Plan for Fig. 3 Star formation")
  expect mixtures_of(tab, figure_4)[0] == "Compares 2 values of uv_background"
}

test "the right values of those that were meant are meant too, all along a chain" {
  tab = open_tab("/")
  mark_plan(tab)
  expected: List<Text> = [
    "Compares 2 values of supernova_energy",
    "0 in No feedback",
    "1e51 in Gas and first stars (redo), Fiducial (redo)",
  ]
  expect mixtures_of(tab, figure_5) == expected
  expect mixtures_of(tab, figure_4)[0] == "Compares 2 values of uv_background"
  correct(tab, "supernova_energy", "1e51", "2e51")
  expect mixtures_of(tab, figure_5) == expected
}
