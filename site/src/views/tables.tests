import test_tabs { BrowserTab, css, open_tab, role }
import ../pages { correct, mark_plan, summary }

with test_tabs

fn cells(tab: BrowserTab, number: Int) -> List<Text> {
  tab.texts(css("tbody tr > :nth-child({number})"))
}

test "the figures' table gives each verdict, and leads to the ancestry" {
  tab = open_tab("/")
  tab.click(role(:tab, "Figures"))
  expect cells(tab, 2) == ["Sound", "Sound", "Stale", "Stale", "Stale", "Sound"]
  expect cells(tab, 3)[4] == "Fiducial › z1, No feedback"
  expect cells(tab, 4) == ["", "", "", "", "", "softening"]
  expect cells(tab, 5) == ["0", "0", "144", "216", "120", "0"]
  tab.click(css("tbody button", text: "Fig. 1 Halo growth"))
  expect tab.texts(css(".walk button")) == ["Dark matter collapse"]
}

test "the runs' table tells what's stale from what has to be redone" {
  tab = open_tab("/")
  tab.click(role(:tab, "Runs"))
  expect cells(tab, 2) == ["Sound", "Sound", "Stale", "Stale", "Stale", "Stale", "Sound"]
  expect cells(tab, 4) == ["96", "78", "120", "84", "72", "40", "110"]
  expect cells(tab, 5) == ["0", "0", "60", "84", "72", "0", "0"]
}

test "the settings' table ranks the values by what rests on each" {
  tab = open_tab("/")
  tab.click(role(:tab, "Settings"))
  expect cells(tab, 2) == ["25", "0.5", "CLOUDY-17", "1e50", "HM12", "0", "0.1", "FG20", "50", "8"]
  expect cells(tab, 4) == ["6", "6", "4", "3", "3", "1", "1", "1", "1", "0"]
  expect cells(tab, 5) == ["560", "560", "386", "216", "194", "110", "78", "72", "0", "0"]
  tab.click("Mark wrong: softening = 0.1")
  expect tab.value("Wrong value") == "0.1" and tab.is_focused("Right value")
}

test "the settings' table names an exempt reader, and leaves it out of what rests on the value" {
  tab = open_tab("/")
  for (name, hours, marks) in [
    ("Gas and first stars", "84", "Wrong, 1 exempt"),
    ("Fiducial", "0", "Exempt"),
  ] {
    tab.click(role(:tab, "Map"))
    tab.click("Inspect {name}")
    tab.click("Right for this run: supernova_energy = 1e50")
    tab.click(role(:tab, "Settings"))
    row = cells(tab, 2).find("1e50") else panic("the value has no row")
    expect (cells(tab, 3)[row], cells(tab, 5)[row]) == ("Gas and first stars, Fiducial", hours)
    expect tab.texts(css("tbody :is(.badge, .aside)")).join(", ") == marks
  }
}

test "the settings' table counts a run once, though figures come from two redos of it" {
  set_time_limit(2m)
  tab = open_tab("/")
  mark_plan(tab)
  correct(tab, "cooling_table", "CLOUDY-17", "CLOUDY-23")
  tab.click("Plan for Fig. 3 Star formation")
  mark_plan(tab)
  tab.click(role(:tab, "Settings"))
  row = cells(tab, 2).find("1e51") else panic("the value has no row")
  expect (cells(tab, 4)[row], cells(tab, 5)[row]) == ("3", "216")
  correct(tab, "supernova_energy", "1e51", "2e51")
  tab.click("Plan for Fig. 3 Star formation")
  expect summary(tab) == ["3 of 6 figures are stale", "216 h"]
}
