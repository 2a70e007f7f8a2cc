import test_tabs { css, open_tab, role }
import ./pages { correct, summary }

with test_tabs

test "someone goes from an empty notebook to a plan" {
  tab = open_tab("/")
  tab.click("Start your own notebook")
  expect tab.is_disabled("Record a figure") and tab.is_disabled("Correct a setting")
  tab.click("Record your first run")
  tab.type("Run name", "Spin-up")
  tab.type("Hours it took", "70.5")
  tab.type("Name of setting 1", "albedo")
  tab.type("Value of setting 1", "0.85")
  tab.type("Hour of setting 1", "50")
  tab.type("Name of state 1", "year 20")
  tab.type("Hour of state 1", "48")
  tab.click("Save run")
  tab.click("Record a figure")
  tab.type(css("input[aria-label='Runs and saved states']"), "spin")
  tab.click(role(:option, "Spin-up"))
  tab.type("Figure name", "Sea ice")
  tab.click("Save figure")
  expect summary(tab) == ["No figure is stale"]
  correct(tab, "albedo", "0.85", "0.58")
  tab.reload()
  expect summary(tab) == ["1 of 1 figure is stale", "22.5 h"]
  expect tab.is_visible("Restart from year 20 of Spin-up and run to the end.")
}

test "the palette finds a figure, and the keys go back and undo" {
  tab = open_tab("/")
  tab.press("ctrl+k")
  tab.type(css(".palette input"), "uv heat")
  tab.press("enter")
  expect tab.texts(css(".inspector h2")) == ["Fig. 4 UV heating"]
  tab.press("escape")
  tab.click("Plan for Fig. 4 UV heating")
  expect tab.texts(css("#total")) == ["144 h"]
  tab.press("ctrl+z")
  expect tab.texts(css("#total")) == ["216 h"]
}

test "the page fits a phone, and a long form's problem is in sight" {
  tab = open_tab("/")
  tab.resize(390, 600)
  expect not tab.overflows_horizontally(css("html"))
  tab.click("Record a run")
  tab.press_in("Run name", "enter")
  problem = tab.bounding_box(css("form .alert"))
  expect problem.y + problem.height < 600.0 and not tab.overflows_horizontally(css("dialog"))
}

test "random use breaks nothing" {
  set_time_limit(3m)
  open_tab("/").run_random_steps(150)
}
