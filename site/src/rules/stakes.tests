import ./example
import ./notebook { Notebook }
import ./replay
import ./rerun
import ./samples { Name, Sketch, Value, exempt, exempting, reading, redoing, run, sketched, whole }
import ./study { Study }

test "the stakes are what a replay loses to that value alone, in ticked and unticked figures" (
  sketch: Sketch,
  name: Name,
  value: Value,
  exemptions: List<u8>,
) {
  only = Correction { setting: name.name, wrong: value.usual, right: "9" }
  for today in [sketched(sketch), exempting(sketched(sketch), exemptions)] {
    book = Notebook { ..today, corrections: [only] }
    found =
      Stakes(Study(today).audit, book.figures, Setting { name: name.name, value: value.padded })
    expect found.figures == book.figures.count(it => replay.figures(book, [it]).is_stale)
    expect found.hours.units == replay.figures(book, book.figures).lost.size
  }
}

test "a run and its redo count once, and the value that's supposed is one that nothing read" {
  var book = example.thesis()
  book.figures[3].is_skipped = true
  book.figures[4].is_skipped = true
  rerun.record(edit book)
  suspects = [
    ("cooling_table", "CLOUDY-17"), ("supernova_energy", "1e50"), ("supernova_energy", "1e51"),
  ]
  found = suspects.map(((name, value)) => Stakes(Study(book).audit, book.figures, Setting {
    name,
    value,
  }))

  expect found.map(it => (it.figures, it.hours)) == [(4, 386), (2, 216), (1, 144)]
}

test "an exempt run doesn't stand in for a copy that would have to read another value" {
  book = Notebook {
    runs: [
      run("a", 9, reads: [exempt("dt", "1")]),
      redoing("a", run("b", 7, reads: [reading("dt", "1.0")])),
    ],
    figures: ["a", "b"].map(name => Figure { name, sources: [whole(name)] }),
  }

  suspect = Setting { name: "dt", value: "1" }
  expect study.supposing(book, suspect.suspicion()).plan.total == 7
  expect Stakes(Study(book).audit, book.figures, suspect) == Stakes { figures: 1, hours: 7 }
}
