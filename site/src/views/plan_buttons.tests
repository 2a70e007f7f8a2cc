import test_tabs { BrowserTab, css, open_tab, role }
import ../pages {
  begin_figure, correct, mark_plan, mark_step, open_correcting, open_text, record_figure, steps,
  summary,
}
import ../rules/samples { figure_3, figure_4, figure_5, gas, gas_redo }

with test_tabs

test "the checklist has the steps, and says which figures they leave stale" {
  tab = open_tab("/")
  tab.click("Plan for Fig. 4 UV heating")
  tab.click("Copy as a checklist")
  expect tab.copied() == """
    # Redo plan: 144 hours
    Corrected: supernova_energy 1e50 → 1e51

    - [ ] Step 1: Gas and first stars, 60 h. Restart from z6 of Gas and first stars and run to the end. Use supernova_energy = 1e51.
    - [ ] Step 2: Fiducial, 84 h. Wait for step 1 to remake z4 of Gas and first stars, then resume from the new copy and run to the end. Use supernova_energy = 1e51.
    - [ ] Plot Fig. 3 Star formation again.
    - Fig. 4 UV heating is left stale.
    - [ ] Plot Fig. 5 Feedback on/off again.
    """
}

test "once the plan is done, the figures are sound and descend from the new runs" {
  tab = open_tab("/")
  mark_plan(tab)
  expect summary(tab) == ["No figure is stale"]
  expect tab.is_visible("Stale runs that no planned figure needs: Tracer test.")
  tab.click("Trace Fig. 3 Star formation")
  expect tab.texts(css(".walk button")) == [
    "Fiducial (redo)",
    "Gas and first stars (redo)",
    "Gas and first stars",
    "Dark matter collapse",
  ]
}

test "work that another tab adds during the question isn't marked as done" {
  (first, second) = (open_tab("/"), open_tab("/"))
  first.click("Mark as done")
  correct(second, "softening", "0.1", "0.5")
  first.click("Record it")
  expect summary(first) == ["4 of 6 figures are stale", "294 h"]
}

test "a figure that was only plotted again gets the right value" {
  tab = open_correcting([("bin_width", "50")])
  mark_plan(tab)
  tab.click("Trace Fig. 3 Star formation")
  expect tab.texts(css("#made-from code")) == ["bin_width = 99"]
}

fn ready(tab: BrowserTab) -> List<Text> { tab.texts(css(".wanted:has(.ready) .link")) }

fn made_from(tab: BrowserTab, figure: Str) -> List<Text> {
  tab.click("Trace {figure}")
  sources = tab.texts(css("#made-from button"))
  tab.click("Back to the plan")
  sources
}

test "a figure stays stale until it's marked as plotted, which only a ready one can be" {
  tab = open_tab("/")
  mark_step(tab, gas)
  expect ready(tab).is_empty()
  mark_step(tab, "Fiducial", stop: "To z1, after 60 h")
  expect ready(tab) == [figure_5] and summary(tab) == ["3 of 6 figures are stale", "96 h"]
  expect made_from(tab, figure_5) == ["Fiducial › z1", "No feedback"]
  tab.click("Mark as plotted: {figure_5}")
  expect summary(tab) == ["2 of 6 figures are stale", "96 h"]
  expect made_from(tab, figure_5) == ["Fiducial (redo) › z1", "No feedback"]
  expect tab.texts(css("#mixed-figures button")) == ["Fig. 6 Core density"]
  mark_step(tab, "Fiducial")
  expect ready(tab) == [figure_3] and summary(tab) == ["2 of 6 figures are stale", "72 h"]
  tab.click("Trace {figure_4}")
  expect not tab.is_visible("Mark as plotted: {figure_4}")
}

test "a figure that's ready says so wherever its verdict shows, and can be plotted while unticked" {
  set_time_limit(2m)
  tab = open_tab("/")
  mark_step(tab, gas)
  mark_step(tab, "Fiducial")
  tab.click("Plan for {figure_5}")
  is_ready = "Stale · ready to plot"
  expect tab.texts(css(".figure-card.stale .note")) == [is_ready, "Stale · 72 h", is_ready]
  expect tab.texts(css(".wanted .hours")) == ["0 h alone", "72 h alone", "0 h alone"]
  tab.click("Copy as a checklist")
  expect (tab.copied() else "").lines()[4..] == [
    "- [ ] Plot {figure_3} again (ready to plot).",
    "- [ ] Plot {figure_4} again.",
    "- {figure_5} is left stale (ready to plot).",
  ]
  tab.click(role(:button, "Correct a setting"))
  tab.type(role(:field, "Setting"), "tracers_per_cell")
  expect tab.is_visible("{figure_3} (ready to plot) · {figure_4} · {figure_5} (ready to plot)")
  tab.click("Cancel")
  tab.click(role(:tab, "Figures"))
  expect tab.texts(css("tbody .stale")) == [is_ready, "Stale", is_ready]
  tab.click(css("tbody button", text: figure_5))
  expect tab.texts(css(".panel-header .badge")) == [is_ready]
  expect tab.is_visible("Use z1 of Fiducial (redo) in place of z1 of Fiducial.")
  tab.click("Mark as plotted: {figure_5}")
  expect tab.texts(css(".panel-header .badge")) == ["Sound"]
}

test "a figure of a state and of its copy can still be edited once it's plotted" {
  tab = open_tab("/")
  mark_step(tab, gas)
  begin_figure(tab, "Both", [gas, gas_redo])
  tab.click("Save figure")
  tab.click("Mark as plotted: Both")
  tab.click("Edit")
  tab.click("Save figure")
  expect tab.texts(css("#made-from button")) == [gas_redo]
}

test "unticked figures stay as they are, and their plan reuses what was redone" {
  set_time_limit(2m)
  tab = open_tab("/")
  for figure in [figure_3, figure_4] { tab.click("Plan for {figure}") }
  expect summary(tab) == ["3 of 6 figures are stale", "120 h"]
  mark_plan(tab)
  expect tab.texts(css(".wanted .link")) == [figure_3, figure_4]
  expect tab.is_disabled("Mark as done")
  expect made_from(tab, figure_3) == ["Fiducial"]
  expect made_from(tab, figure_4) == ["Fiducial", "Strong UV"]
  for figure in [figure_3, figure_4] { tab.click("Plan for {figure}") }
  expect summary(tab) == ["2 of 6 figures are stale", "96 h"]
  record_figure(tab, "Tracers", "Tracer test")
  expect summary(tab) == ["3 of 7 figures are stale", "136 h"]
  expect steps(tab)[4..] == ["Tracer test", "40 h"]
  expect tab.texts(css(".instruction"))[2] == "Restart from z5 of {gas_redo} and run to the end."
}

test "a later correction is planned on the old runs, and not on their redos too" {
  set_time_limit(2m)
  tab = open_tab("/")
  mark_step(tab, gas)
  mark_step(tab, "Fiducial")
  tab.click("Mark as plotted: {figure_3}")
  tab.click(role(:button, "Correct a setting"))
  tab.type(role(:field, "Setting"), "cooling_table")
  tab.type("Right value", "CLOUDY-23")
  expect tab.is_visible("4 figures would be stale in all, with 386 hours to redo.")
  tab.click("Apply correction")
  expect summary(tab) == ["4 of 6 figures are stale", "386 h"]
  expect steps(tab)
    == [gas, "120 h", "Fiducial", "84 h", "Strong UV", "72 h", "No feedback", "110 h"]
  expect tab.texts(css("#restart dd")) == ["z9", "of Dark matter collapse"]
  expect tab.texts(css("#kept dd")) == ["96 h", "of 482 h from scratch"]
  expect tab.texts(css(".wanted .hours"))[1] == "204 h alone"
}

// The example, as the page saved it after marking the plan as done, before runs had links.
const done_without_links: Str = embed "../golden/done_without_links.json"

test "a later plan reuses the redos, unless an earlier version recorded them" {
  set_time_limit(2m)
  is_linked = each(true, false)
  tab = open_tab("/")
  if is_linked { mark_plan(tab) } else { open_text(tab, done_without_links) }

  expect summary(tab) == ["No figure is stale"]
  record_figure(tab, "Tracers", "Tracer test")
  expect summary(tab) == ["1 of 7 figures is stale", if is_linked { "40 h" } else { "70 h" }]
}
