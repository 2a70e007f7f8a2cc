import test_tabs { BrowserTab, css, open_tab, role }
import ../pages { edit_by_pasting, open_with, summary }
import ../rules/notebook { Figure }
import ../rules/samples { exempt, plotted, reading, run, whole }
import ../rules/settings { Correction, Setting }

with test_tabs

fn warnings(tab: BrowserTab) -> List<Text> { tab.texts(css("main .near-matches p")) }

test "Fortran's spelling of the wrong value is warned of, and changes no verdict" {
  tab = open_tab("/")
  edit_by_pasting(tab, "Core zoom", "SUPERNOVA_ENERGY = 1.0e50_dp")
  expect summary(tab) == ["3 of 6 figures are stale", "216 h"]
  expect warnings(tab) == [
    "SUPERNOVA_ENERGY = 1.0e50_dp, read by Core zoom, looks like the wrong supernova_energy = 1e50",
  ]
}

test "taking the offer corrects a near match too, and Undo brings the warning back" {
  tab = open_tab("/")
  edit_by_pasting(tab, "Core zoom", "SUPERNOVA_ENERGY = 1.0e50_dp")
  tab.click("Correct it too: SUPERNOVA_ENERGY = 1.0e50_dp")
  expect tab.value(role(:field, "Setting")) == "SUPERNOVA_ENERGY"
  expect tab.value("Wrong value") == "1.0e50_dp" and tab.value("Right value") == "1e51"
  tab.click("Apply correction")
  expect summary(tab) == ["4 of 6 figures are stale", "294 h"] and warnings(tab).is_empty()
  expect tab.is_visible("Restart from z12 of Dark matter collapse and run to the end.")
  tab.click("Undo")
  expect summary(tab) == ["3 of 6 figures are stale", "216 h"] and warnings(tab).size == 1
}

test "an offer keeps the spelling that it warned of, and skips a right value that proved wrong" {
  var book = plotted([
    run("A", 1, reads: [reading("DT", "0.1")]),
    run("B", 2, reads: [reading("DT", "1d-1")]),
  ])
  book.corrections = [
    Correction { setting: "dt", wrong: "0.1", right: "0.5" },
    Correction { setting: "dt", wrong: "0.5", right: "0.3" },
  ]
  tab = open_with(book)

  // Nothing has been typed, so Escape needn't ask.
  tab.click("Correct it too: DT = 0.1")
  tab.press("escape")
  tab.click("Correct it too: DT = 1d-1")
  expect tab.value("Wrong value") == "1d-1" and tab.value("Right value") == "0.3"
  tab.click("Apply correction")
  expect summary(tab) == ["2 of 2 figures are stale", "3 h"] and warnings(tab).is_empty()
}

test "the preview warns of what the page then does, which is never the right value" {
  tab = open_with(plotted([
    run("A", 10, reads: [reading("cooling", ".true."), reading("table", "hm12")]),
    run("B", 20, reads: [reading("COOLING", "T")]),
    run("C", 30, reads: [reading("cooling", "F"), reading("table", "HM12")]),
  ]))
  expected: List<Text> = ["COOLING = T, read by B, looks like the wrong cooling = .true."]
  for (name, wrong, right) in [("cooling", ".true.", ".false."), ("table", "hm12", "HM12")] {
    tab.click(role(:button, "Correct a setting"))
    tab.type(role(:field, "Setting"), name)
    tab.type("Wrong value", wrong)
    tab.type("Right value", right)
    expect tab.texts(css("form .near-matches p")) == expected
    expect tab.count(css("form .near-matches button")) == 0
    tab.click("Apply correction")
    expect warnings(tab) == expected and summary(tab) == ["1 of 3 figures is stale", "10 h"]
  }
}

// Each row has the ways in which someone might write one value. Those in an inner list match.
const spellings: List<List<List<Text>>> = [
  [["1e50", "1.0D+50"], ["1e50 erg"], ["1E50\tERG"], ["10d49_dp"], ["1e50_8 erg"], ["1e50 m_p"]],
  [["-1e50"], ["-1e50_dp"]],
  [["1e50erg"], ["1E50ERG"]],
  [[".true."], [".TRUE."], ["true"], ["True"], ["T"], ["t"]],
  [[".false."], ["FALSE"], ["F"]],
  [["T_dp"]],
  [["hm12"], ["HM12"]],
  [["hm12_old"], ["HM12_old"]],
  [["hm12 old"]],
  [["é"]],
  [["É"]],
]

test "whoever read the wrong value, in any spelling, is stale or warned of, and nobody else is" {
  set_time_limit(2m)
  row = each(spellings)
  matching = each(row)
  var book = plotted([run("other", 1, reads: [reading("flux_2", matching[0])])])
  book.corrections = [Correction { setting: "flux", wrong: matching[0], right: "7" }]
  var expected = List<Text>()
  for value in spellings.flat_map(it => it.flat_map(same => same)) {
    for name in ["flux", "Flux"] {
      (in_run, in_figure) = ("run {book.runs.size}", "figure {book.runs.size}")
      book.runs.push(run(in_run, 1, reads: [reading(name, value)]))
      is_wrong = name == "flux" and matching.has(value)
      if not row.any(it => it.has(value)) { continue }
      own: List<Setting> = [Setting { name, value }]
      book.figures.push(Figure { name: in_figure, sources: [whole("other")], settings: own })
      if is_wrong { continue }
      expected.push(
        "{name} = {value.replace("\t", " ")}, read by {in_run}, {in_figure}, looks like the wrong flux = {matching[0].replace("\t", " ")}"
      )
    }
  }

  tab = open_with(book)
  expect warnings(tab) == expected
  expect tab.count(css(".figure-card.stale")) == matching.size
}

test "a unit doesn't hide the wrong value, but the right value and another name aren't warned of" {
  (line, count) = each(
    ("supernova_energy = 1e50 erg", 1),
    ("supernova_energy = 1e51 erg", 0),
    ("supernova_energy_2 = 1e50", 0),
  )
  tab = open_tab("/")
  edit_by_pasting(tab, "Core zoom", line)
  expect warnings(tab).size == count
  expect summary(tab) == ["3 of 6 figures are stale", "216 h"]
}

test "a setting that's near two corrections is warned of once" {
  var book = plotted([run("A", 1, reads: [reading("Dt", "1")])])
  book.corrections = ["dt", "DT"].map(setting => Correction { setting, wrong: "1", right: "2" })
  expect warnings(open_with(book)) == ["Dt = 1, read by A, looks like the wrong dt = 1"]
}

test "an exempt reading isn't warned of, in the preview or afterward, but another reader is" {
  tab = open_with(plotted([
    run("A", 1, reads: [reading("DT", "1")]),
    run("B", 2, reads: [exempt("dt", "1")]),
    run("C", 4, reads: [reading("dt", "1")]),
    run("D", 8, reads: [exempt("dt", "1 s")]),
  ]))
  expected: List<Text> = ["dt = 1, read by C, looks like the wrong DT = 1"]
  tab.click(role(:button, "Correct a setting"))
  tab.type(role(:field, "Setting"), "DT")
  tab.type("Right value", "2")
  expect tab.texts(css("form .near-matches p")) == expected
  tab.click("Apply correction")
  expect warnings(tab) == expected
}
