import test_tabs { BrowserTab, css, open_tab }

with test_tabs

const figure_4 = "Fig. 4 UV heating"

fn add_uv_background(tab: BrowserTab, value: Str) {
  tab.click("Inspect Gas and first stars")
  tab.click("Edit")
  tab.click("Paste a parameter file")
  tab.type("Parameter file", "uv_background = {value}")
  tab.click("Save run")
}

// What the figure's panel says of its mixtures.
fn mixtures_of(tab: BrowserTab, figure: Str) -> List<Text> {
  tab.click("Trace {figure}")
  lines = tab.texts(css(".mixture strong, .mixture p"))
  tab.click("Back to the plan")
  lines
}

test "a value that's added after the tick is flagged" {
  tab = open_tab("/")
  add_uv_background(tab, "HM05")
  expect mixtures_of(tab, figure_4)[0] == "Mixes 3 values of uv_background"
  expect tab.texts(css("#mixed-figures button")).has(figure_4)
}
