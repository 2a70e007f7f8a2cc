import test_tabs { css, open_tab }
import ../pages { open_correcting }

with test_tabs

test "the plan lists each run once, with its restart and its hours" {
  tab = open_tab("/")
  waiting = "Wait for step 1 to remake z4 of Gas and first stars, then resume from the new copy and run to the end."
  expect tab.texts(css(".jobs strong")) == ["Gas and first stars", "Fiducial", "Strong UV"]
  expect tab.texts(css(".jobs .hours")) == ["60 h", "84 h", "72 h"]
  expect tab.texts(css(".instruction"))
    == ["Restart from z6 of Gas and first stars and run to the end.", waiting, waiting]
  expect tab.texts(css(".change code")) == ["supernova_energy = 1e51", "supernova_energy = 1e51"]
  expect tab.texts(css(".needed-by"))
    == ["For 3 figures, counted once", "For 3 figures, counted once", "For Fig. 4 UV heating"]
  expect tab.texts(css("#total")) == ["216 h"]
  expect tab.is_visible("Run side by side, they can finish in 144 h (6 days).")
  expect tab.is_visible("Also stale, but not needed for this plan: Tracer test.")
}

test "a wrong plotting setting costs no runs" {
  tab = open_correcting([("bin_width", "50")])
  expect tab.texts(css(".headline h2")) == ["1 of 6 figures is stale"]
  expect tab.is_visible("No run has to be repeated for the figures that are ticked.")
}
