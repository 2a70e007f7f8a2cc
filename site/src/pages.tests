// Helpers for the page tests.
import json
import test_tabs { BrowserTab, open_tab }
import ./rules/example
import ./rules/notebook { Notebook }
import ./rules/settings { Correction }

pub fn open_with(book: Notebook) -> BrowserTab {
  tab = open_tab("/")
  tab.store(:local, "notebook", json.encode(book))
  tab.reload()
  tab
}

// Opens the example, with these values marked as wrong in place of its own.
pub fn open_correcting(wrong_values: [(Str, Str)]) -> BrowserTab {
  corrections = wrong_values.map(((setting, wrong)) => Correction { setting, wrong, right: "99" })
  open_with(Notebook { ..example.thesis(), corrections })
}
