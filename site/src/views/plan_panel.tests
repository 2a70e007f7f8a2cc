import test_tabs { css, open_tab }
import ../pages { correct, mark_plan, open_correcting }

with test_tabs

test "the plan lists each run once, with its restart and its hours" {
  tab = open_tab("/")
  waiting = "Wait for step 1 to remake z4 of Gas and first stars, then resume from the new copy and run to the end."
  expect tab.texts(css(".jobs strong")) == ["Gas and first stars", "Fiducial", "Strong UV"]
  expect tab.texts(css(".jobs .hours")) == ["60 h", "84 h", "72 h"]
  expect tab.texts(css(".instruction"))
    == ["Restart from z6 of Gas and first stars and run to the end.", waiting, waiting]
  expect tab.texts(css(".change code")) == ["supernova_energy = 1e51", "supernova_energy = 1e51"]
  expect tab.texts(css(".needed-by"))
    == ["For 3 figures, counted once", "For 3 figures, counted once", "For Fig. 4 UV heating"]
  expect tab.texts(css("#total")) == ["216 h"]
  expect tab.is_visible("Run side by side, they can finish in 144 h (6 days).")
  expect tab.is_visible("Stale runs that no planned figure needs: Tracer test.")
  expect tab.texts(css("#mixed-figures button")) == ["Fig. 6 Core density"]
}

test "a wrong plotting setting costs no runs" {
  tab = open_correcting([("bin_width", "50")])
  expect tab.texts(css(".headline h2")) == ["1 of 6 figures is stale"]
  expect tab.is_visible("No run has to be repeated for the figures that are ticked.")
}

test "leaving figures out drops only the hours that no other figure needs" {
  tab = open_tab("/")
  expect tab.texts(css(".wanted .hours")) == ["144 h alone", "216 h alone", "120 h alone"]
  expect tab.is_visible("These add up to 480 h, but sharing runs saves 264 h.")
  tab.click("Plan for Fig. 3 Star formation")
  expect tab.texts(css("#total")) == ["216 h"]
  tab.click("Plan for Fig. 4 UV heating")
  expect tab.texts(css("#to-redo dd")) == ["120 h", "leaving out 2 figures"]
  expect tab.texts(css(".instruction"))[1].ends_with("and stop after 60 hours.")
  tab.click("Plan for Fig. 5 Feedback on/off")
  expect tab.is_visible("No run has to be repeated for the figures that are ticked.")
  expect tab.texts(css(".headline h2")) == ["3 of 6 figures are stale"]
}

test "a stale redo isn't called unneeded while the run that it's planned as has a step" {
  tab = open_tab("/")
  mark_plan(tab)
  correct(tab, "cooling_table", "CLOUDY-17", "CLOUDY-23")
  expect tab.texts(css("#total, #left-stale"))
    == ["386 h", "Stale runs that no planned figure needs: Tracer test."]
  tab.click("Plan for Fig. 4 UV heating")
  expect tab.texts(css("#total, #left-stale")) == [
    "314 h",
    "Stale runs that no planned figure needs: Strong UV, Tracer test, Strong UV (redo).",
  ]
}
