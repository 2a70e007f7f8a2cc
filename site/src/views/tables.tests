import test_tabs { BrowserTab, css, open_tab, role }
import ../pages { correct, mark_plan, mark_step, summary }
import ../rules/samples { figure_5, gas, gas_redo }

with test_tabs

fn cells(tab: BrowserTab, number: Int) -> List<Text> {
  tab.texts(css("tbody tr > :nth-child({number})"))
}

// The readers, the figures and the hours in that value's row of the settings' table.
fn row_of(tab: BrowserTab, value: Str) -> (Text, Text, Text) {
  row = cells(tab, 2).find(value) else panic("the value has no row")
  (cells(tab, 3)[row], cells(tab, 4)[row], cells(tab, 5)[row])
}

test "the figures' table gives each verdict, and leads to the ancestry" {
  tab = open_tab("/")
  tab.click(role(:tab, "Figures"))
  expect cells(tab, 2) == ["Sound", "Sound", "Stale", "Stale", "Stale", "Sound"]
  expect cells(tab, 3)[4] == "Fiducial › z1, No feedback"
  expect cells(tab, 4) == ["", "", "", "", "", "softening"]
  expect cells(tab, 5) == ["0", "0", "144", "216", "120", "0"]
  tab.click(css("tbody button", text: "Fig. 1 Halo growth"))
  expect tab.texts(css(".walk button")) == ["Dark matter collapse"]
}

test "the runs' table tells what's stale from what has to be redone" {
  tab = open_tab("/")
  tab.click(role(:tab, "Runs"))
  expect cells(tab, 2) == ["Sound", "Sound", "Stale", "Stale", "Stale", "Stale", "Sound"]
  expect cells(tab, 4) == ["96", "78", "120", "84", "72", "40", "110"]
  expect cells(tab, 5) == ["0", "0", "60", "84", "72", "0", "0"]
}

test "the settings' table ranks the values by what rests on each" {
  tab = open_tab("/")
  tab.click(role(:tab, "Settings"))
  expect cells(tab, 2) == ["25", "0.5", "CLOUDY-17", "1e50", "HM12", "0", "0.1", "FG20", "50", "8"]
  expect cells(tab, 4) == ["6", "6", "4", "3", "3", "1", "1", "1", "1", "0"]
  expect cells(tab, 5) == ["560", "560", "386", "216", "194", "110", "78", "72", "0", "0"]
  tab.click("Mark wrong: softening = 0.1")
  expect tab.value("Wrong value") == "0.1" and tab.is_focused("Right value")
}

test "the settings' table names an exempt reader, and leaves it out of what rests on the value" {
  tab = open_tab("/")
  for (name, hours, marks) in [
    ("Gas and first stars", "84", "Wrong, 1 exempt"),
    ("Fiducial", "0", "Exempt"),
  ] {
    tab.click(role(:tab, "Map"))
    tab.click("Inspect {name}")
    tab.click("Right for this run: supernova_energy = 1e50")
    tab.click(role(:tab, "Settings"))
    (readers, _, at_stake) = row_of(tab, "1e50")
    expect (readers, at_stake) == ("Gas and first stars, Fiducial", hours)
    expect tab.texts(css("tbody :is(.badge, .aside)")).join(", ") == marks
  }
}

test "the settings' table counts a run once, though figures come from two redos of it" {
  set_time_limit(2m)
  tab = open_tab("/")
  mark_plan(tab)
  correct(tab, "cooling_table", "CLOUDY-17", "CLOUDY-23")
  tab.click("Plan for Fig. 3 Star formation")
  mark_plan(tab)
  tab.click(role(:tab, "Settings"))
  expect row_of(tab, "1e51") == ("{gas_redo}, Fiducial (redo) and 2 more", "3", "216")
  correct(tab, "supernova_energy", "1e51", "2e51")
  tab.click("Plan for Fig. 3 Star formation")
  expect summary(tab) == ["3 of 6 figures are stale", "216 h"]
}

test "partway through a plan, the wrong value and the right one each have their own figures" {
  tab = open_tab("/")
  mark_step(tab, gas)
  mark_step(tab, "Fiducial", stop: "To z1, after 60 h")
  tab.click("Mark as plotted: {figure_5}")
  tab.click(role(:tab, "Settings"))
  rows = ["1e50", "1e51", "HM12"].map(value => row_of(tab, value))
  expect rows.map(((_, figures, hours)) => (figures, hours))
    == [("2", "216"), ("1", "120"), ("3", "194")]
}
