import test_tabs { css, open_tab, role }
import ./pages { correct, summary }

with test_tabs

test "someone goes from an empty notebook to a plan" {
  tab = open_tab("/")
  tab.click("Start your own notebook")
  expect tab.is_disabled("Record a figure") and tab.is_disabled("Correct a setting")
  tab.click("Record your first run")
  tab.type("Run name", "Spin-up")
  tab.type("Hours it took", "70.5")
  tab.type("Name of setting 1", "albedo")
  tab.type("Value of setting 1", "0.85")
  tab.type("Hour of setting 1", "50")
  tab.type("Name of state 1", "year 20")
  tab.type("Hour of state 1", "48")
  tab.click("Save run")
  tab.click("Record a figure")
  tab.type(css("input[aria-label='Runs and saved states']"), "spin")
  tab.click(role(:option, "Spin-up"))
  tab.type("Figure name", "Sea ice")
  tab.click("Save figure")
  expect summary(tab) == ["No figure is stale"]
  correct(tab, "albedo", "0.85", "0.58")
  tab.reload()
  expect summary(tab) == ["1 of 1 figure is stale", "22.5 h"]
  expect tab.is_visible("Restart from year 20 of Spin-up and run to the end.")
}
