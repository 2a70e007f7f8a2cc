import test_tabs { css, open_tab }
import ../pages { correct, open_correcting, summary }

with test_tabs

test "the checklist has the steps, and says which figures they leave stale" {
  tab = open_tab("/")
  tab.click("Plan for Fig. 4 UV heating")
  tab.click("Copy as a checklist")
  expect tab.copied() == """
    # Redo plan: 144 hours
    Corrected: supernova_energy 1e50 → 1e51

    - [ ] Step 1: Gas and first stars, 60 h. Restart from z6 of Gas and first stars and run to the end. Use supernova_energy = 1e51.
    - [ ] Step 2: Fiducial, 84 h. Wait for step 1 to remake z4 of Gas and first stars, then resume from the new copy and run to the end. Use supernova_energy = 1e51.
    - [ ] Plot Fig. 3 Star formation again.
    - Fig. 4 UV heating is left stale.
    - [ ] Plot Fig. 5 Feedback on/off again.
    """
}

test "once the plan is done, the figures are sound and descend from the new runs" {
  tab = open_tab("/")
  tab.click("Mark as done")
  tab.click("Record it")
  expect summary(tab) == ["No figure is stale"]
  expect tab.is_visible("Stale runs that no planned figure needs: Tracer test.")
  tab.click("Trace Fig. 3 Star formation")
  expect tab.texts(css(".walk button")) == [
    "Fiducial (redo)",
    "Gas and first stars (redo)",
    "Gas and first stars",
    "Dark matter collapse",
  ]
}

test "work that another tab adds during the question isn't marked as done" {
  (first, second) = (open_tab("/"), open_tab("/"))
  first.click("Mark as done")
  correct(second, "softening", "0.1", "0.5")
  first.click("Record it")
  expect summary(first) == ["4 of 6 figures are stale", "294 h"]
}

test "a figure that was only plotted again gets the right value" {
  tab = open_correcting([("bin_width", "50")])
  tab.click("Mark as done")
  tab.click("Record it")
  tab.click("Trace Fig. 3 Star formation")
  expect tab.texts(css("#made-from code")) == ["bin_width = 99"]
}
