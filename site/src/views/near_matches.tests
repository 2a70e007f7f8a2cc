import test_tabs { BrowserTab, css, open_tab }
import ../pages { summary }

with test_tabs

fn paste_into_core_zoom(line: Str) -> BrowserTab {
  tab = open_tab("/")
  tab.click("Inspect Core zoom")
  tab.click("Edit")
  tab.click("Paste a parameter file")
  tab.type("Parameter file", line)
  tab.click("Save run")
  tab.click("Back to the plan")
  tab
}

fn warnings(tab: BrowserTab) -> List<Text> { tab.texts(css("main .near-matches p")) }

test "Fortran's spelling of the wrong value is warned of, and changes no verdict" {
  tab = paste_into_core_zoom("SUPERNOVA_ENERGY = 1.0e50_dp")
  expect summary(tab) == ["3 of 6 figures are stale", "216 h"]
  expect warnings(tab) == [
    "SUPERNOVA_ENERGY = 1.0e50_dp, read by Core zoom, looks like the wrong supernova_energy = 1e50.",
  ]
}
