import test_tabs { css, open_tab }
import ../pages { begin_figure, mark_plan, summary }

with test_tabs

test "a new figure adds only the runs that the plan didn't have" {
  tab = open_tab("/")
  begin_figure(tab, "Outflows", ["Fiducial", "Tracer test"])
  tab.click("Save figure")
  expect tab.is_visible("Redoing this figure alone takes 184 hours.")
  tab.click("Back to the plan")
  expect summary(tab) == ["4 of 7 figures are stale", "256 h"]
}

test "a figure needs a source and a name of its own" {
  tab = open_tab("/")
  tab.click("Record a figure")
  tab.type("Figure name", "Fig. 1 Halo growth")
  tab.click("Save figure")
  expect tab.is_visible("There is already a figure called “Fig. 1 Halo growth”.")
  tab.type("Figure name", "New")
  tab.click("Save figure")
  expect tab.is_visible("Choose at least one run or saved state that “New” was made from.")
}

test "dropping a stale source makes a figure sound, and deleting one shrinks the plan" {
  tab = open_tab("/")
  tab.click("Trace Fig. 5 Feedback on/off")
  tab.click("Edit")
  tab.click(css(".chip:first-child .chip-remove"))
  tab.click("Save figure")
  expect tab.texts(css(".panel-header .badge")) == ["Sound"]
  tab.click("Trace Fig. 4 UV heating")
  tab.click("Delete")
  expect summary(tab) == ["1 of 5 figures is stale", "144 h"]
}

test "a mixture can be marked as on purpose, which outlasts an edit" {
  tab = open_tab("/")
  tab.click("Trace Fig. 6 Core density")
  tab.click("softening differs on purpose")
  tab.click("Edit")
  tab.type("Figure name", "Cores")
  tab.click("Add a setting")
  tab.type("Name of setting 1", "box_size")
  tab.type("Value of setting 1", "50")
  tab.click("Save figure")
  expect tab.texts(css(".mixture strong"))
    == ["Mixes 2 values of box_size", "Compares 2 values of softening"]
}

test "a form that was left open doesn't put a figure back on the runs that were redone" {
  (first, second) = (open_tab("/"), open_tab("/"))
  first.click("Trace Fig. 3 Star formation")
  first.click("Edit")
  mark_plan(second)
  first.type("Figure name", "Stars")
  first.click("Save figure")
  expect summary(second) == ["No figure is stale"]
  expect first.has_text(css("form .alert"), "Another tab has changed “Fig. 3 Star formation”")
}

test "a figure that another tab only unticked can still be saved, and stays unticked" {
  (first, second) = (open_tab("/"), open_tab("/"))
  first.click("Trace Fig. 4 UV heating")
  first.click("Edit")
  second.click("Plan for Fig. 4 UV heating")
  first.type("Figure name", "UV")
  first.click("Save figure")
  expect not second.is_checked("Plan for UV")
}
