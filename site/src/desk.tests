import test_tabs { BrowserTab, open_tab }

with test_tabs

fn record_run(tab: BrowserTab, name: Str) {
  tab.click("Record a run")
  tab.type("Run name", name)
  tab.type("Hours it took", "1")
  tab.click("Save run")
}

test "after a failed save, Undo doesn't erase what another tab has stored" {
  (first, second) = (open_tab("/"), open_tab("/"))
  first.set_storage_full(true)
  first.click("Plan for Fig. 3 Star formation")
  expect first.is_visible("Your changes couldn't be saved on this device.")
  first.set_storage_full(false)
  record_run(second, "Theirs")
  expect first.is_disabled("Undo")
  first.press("ctrl+z")
  expect not first.is_checked("Plan for Fig. 3 Star formation")
  for tab in [first, second] {
    tab.reload()
    expect tab.is_visible("Inspect Theirs")
  }
}
