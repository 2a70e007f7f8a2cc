import test_tabs { css, open_tab }
import ../pages { correct, mark_step, open_correcting, open_with }
import ../rules/notebook { Figure, Notebook }
import ../rules/samples { gas, gas_redo, reading, run, saved }
import ../rules/settings { Correction }

with test_tabs

test "walking back from a stale figure shows its whole ancestry" {
  tab = open_tab("/")
  tab.click("Trace Fig. 5 Feedback on/off")
  expect tab.texts(css("#reasons p")) == [
    "supernova_energy = 1e50 (wrong) was read by Gas and first stars, Fiducial.",
    "Redoing this figure alone takes 120 hours.",
  ]
  expect tab.texts(css("#made-from button")) == ["Fiducial › z1", "No feedback"]
  expect tab.texts(css(".walk button"))
    == ["No feedback", "Fiducial", "Gas and first stars", "Dark matter collapse"]
  expect tab.texts(css(".walk .badge")) == ["Sound", "Stale", "Stale", "Sound"]
  expect tab.texts(css(".mixture strong")) == ["Compares 2 values of supernova_energy"]
}

test "a figure from the early part of a stale run is sound, and leaves out the later reading" {
  tab = open_tab("/")
  tab.click("Trace Fig. 2 Gas before stars")
  expect tab.texts(css(".inspector .badge")) == ["Sound", "Sound", "Sound"]
  expect tab.texts(css(".walk p")) == [
    "The first 60 of 120 hours, resumed from z9 of Dark matter collapse",
    "96 hours, from scratch",
  ]
  expect tab.texts(css(".walk code"))
    == ["softening = 0.5", "cooling_table = CLOUDY-17", "box_size = 25", "softening = 0.5"]
}

test "a mixture names each value and who read it" {
  tab = open_tab("/")
  tab.click("Trace Fig. 6 Core density")
  expect tab.texts(css(".mixture strong")) == ["Mixes 2 values of softening"]
  expect tab.texts(css(".mixture p")) == ["0.5 in Dark matter collapse", "0.1 in Core zoom"]
  expect tab.texts(css(".walk .mixed")) == ["softening = 0.1", "softening = 0.5"]
}

test "a run says where it goes stale, and leads on to what used it" {
  tab = open_tab("/")
  tab.click("Inspect Gas and first stars")
  expect tab.is_visible("It's sound until hour 72, when it first read a wrong value.")
  expect tab.texts(css("#states .badge")) == ["Sound", "Sound", "Stale", "Stale"]
  expect tab.texts(css("#used-by button"))
    == ["Fiducial", "Strong UV", "Tracer test", "No feedback", "Fig. 2 Gas before stars"]
  tab.click(css("#used-by button", text: "Strong UV"))
  expect tab.is_visible("It resumed from a stale state.")
  tab.click("Back to the plan")
  expect tab.is_visible("Redo plan")
}

test "a figure of stale initial conditions needs more than plotting again" {
  tab = open_with(Notebook {
    runs: [run("box", 9, saves: [0], reads: [reading("seed", "1")])],
    figures: [Figure { name: "Start", sources: [saved("box", 0)] }],
    corrections: [Correction { setting: "seed", wrong: "1", right: "2" }],
  })

  tab.click("Trace Start")
  expect tab.texts(css(".figure-card .note")) == ["Stale · 0 h"]
  expect tab.texts(css("#reasons p"))[1]
    == "It was made from a stale state at hour 0, which has to be saved again."
}

test "a figure whose own setting is wrong only has to be plotted again" {
  tab = open_correcting([("bin_width", "50")])
  tab.click("Trace Fig. 3 Star formation")
  expect tab.texts(css(".figure-card.stale .note")) == ["Stale · ready to plot"]
  expect tab.texts(css("#reasons p"))[1] == "It only has to be plotted again."
}

test "a redo and its old run name each other, and the redo says which copies don't match" {
  tab = open_tab("/")
  mark_step(tab, gas)
  tab.click("Inspect {gas}")
  expect tab.count(css("#redoes")) == 0
  expect tab.texts(css("#states .aside"))
    == ["at hour 30", "at hour 60", "at hour 90, redone", "at hour 120, redone"]
  tab.click(css("#redos button", text: gas_redo))
  expect tab.texts(css("#redoes button")) == [gas] and tab.count(css(".mismatch, #redos")) == 0
  tab.click("Withdraw supernova_energy 1e50 → 1e51")
  correct(tab, "supernova_energy", "1e50", "2e51")
  tab.click("Inspect {gas_redo}")
  expect tab.texts(css(".panel-header .badge")) == ["Sound"]
  expect tab.texts(css(".mismatch")) == [
    "It doesn't match that run at z5, z4, its end. Other values lie behind it, so it can't stand in there.",
  ]
}
