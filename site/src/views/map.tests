import test_tabs { BrowserTab, css, open_tab }
import ../pages { correct, mark_step }
import ../rules/samples { gas }

with test_tabs

fn ends(tab: BrowserTab, run: Str, line: Str) -> (Text?, Text?) {
  target = css("[aria-label='Inspect {run}'] {line}")
  (tab.attribute(target, "x1"), tab.attribute(target, "x2"))
}

test "each card has its figure's verdict" {
  tab = open_tab("/")
  expect tab.texts(css(".figure-card .note")) == [
    "Sound",
    "Sound",
    "Stale · 144 h",
    "Stale · 216 h",
    "Stale · 120 h",
    "Sound · mixed settings",
  ]
}

// The longest line of runs takes 300 hours and 568 pixels. This run begins 96 hours along it, after
// a margin and a bend of 14 pixels each.
test "a track turns stale at the wrong reading, and is redone from the state before that" {
  tab = open_tab("/")
  expect ends(tab, "Gas and first stars", ".lit .bar:not(.stale)") == ("210", "346")
  expect ends(tab, "Gas and first stars", ".lit .bar.stale") == ("346", "437")
  expect ends(tab, "Gas and first stars", ".redo") == ("324", "437")
  expect tab.texts(css(".caption.restart")) == ["restart: z6"]
  expect tab.count(css(".redo")) == 3 and tab.count(css(".wrong")) == 2
  expect tab.count(css(".state.stale")) == 5 and tab.count(css(".branch.stale")) == 3
  expect tab.count(css(".thread")) == 8 and tab.count(css(".thread.stale")) == 4
}

test "choosing a figure lights its ancestry, only as far as the branch" {
  tab = open_tab("/")
  tab.click("Trace Fig. 6 Core density")
  expect tab.texts(css(".track .name:not(.faded)"))
    == ["Dark matter collapse 96 h", "Core zoom 78 h"]
  expect ends(tab, "Dark matter collapse", ".lit .bar") == ("14", "135")
  expect tab.attribute(css(".branch:not(.faded)"), "d") == "M135 36 V396 Q135 408 149 408"
  thread = tab.attribute(css("g:not(.faded) > .thread"), "d") else ""
  expect thread.starts_with("M297 408") and thread.ends_with("690 408")
  tab.press_in("Trace Fig. 6 Core density", "enter")
  expect tab.count(css(".name.faded")) == 0
}

test "a stale stretch is drawn as redone as far as its redo got, while that is sound" {
  tab = open_tab("/")
  expect tab.count(css(".map .redone")) == 0
  mark_step(tab, gas, stop: "To z5, after 30 h")
  (stale_from, _) = ends(tab, gas, ".lit .bar.stale")
  (restart, _) = ends(tab, gas, ".redo")
  expect ends(tab, gas, ".lit .bar.redone") == (stale_from, restart) and stale_from != restart
  expect tab.count(css(".state.redone")) == 1 and tab.count(css(".wrong.redone")) == 1
  mark_step(tab, gas)
  mark_step(tab, "Fiducial")
  expect ends(tab, gas, ".lit .bar.redone") == ends(tab, gas, ".lit .bar.stale")
  expect tab.count(css(".lit .bar.redone")) == 2 and tab.count(css(".branch.redone")) == 1
  correct(tab, "supernova_energy", "1e51", "2e51")
  expect tab.count(css(".map .redone")) == 0
}
