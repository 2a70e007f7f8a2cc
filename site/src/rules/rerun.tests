import ./briefing
import ./edits
import ./example
import ./notebook { Figure }
import ./problems
import ./replay
import ./samples { Sketch, Value, exempt, meaning, reading, redoing, run, saved, sketched, whole }
import ./settings { Correction, Setting }

test "a new run has the corrected value, and counts its hours from the restart" {
  var book = example.thesis()
  record_plan(edit book)
  gas = book.runs[7]
  expect gas.hours == 60 and gas.resumed_from == Source { run: "Gas and first stars", state: "z6" }
  expect gas.readings.map(it => "{it.value} at {hours.plain(it.hour)}")
    == ["0.5 at 0", "CLOUDY-17 at 0", "1e51 at 12"]
  old_end = whole("Gas and first stars")
  expect gas.redoes == old_end.run and gas.end_copy_of == old_end
  expect gas.states == [
    SavedState { name: "z5", hour: 30, copy_of: Source { ..old_end, state: "z5" } },
    SavedState { name: "z4", hour: 60, copy_of: Source { ..old_end, state: "z4" } },
  ]
}

fn tick_stale_figures(edit book: Notebook) {
  for at in 0..book.figures.size {
    if replay.figures(book, [book.figures[at]]).is_stale { book.figures[at].is_skipped = false }
  }
}

test "an unticked figure stays as it is, and each ticked one becomes sound" (sketch: Sketch) {
  var book = sketched(sketch)
  record_plan(edit book)
  for at, was in sketched(sketch).figures {
    if was.is_skipped {
      expect book.figures[at] == was
    } else {
      expect not replay.figures(book, [book.figures[at]]).is_stale
    }
  }
}

test "carrying out a plan takes its total, and leaves no figure stale" (sketch: Sketch) {
  var book = sketched(sketch)
  for next_mistake in ["5", "50"] {
    tick_stale_figures(edit book)
    planned = Study(book).plan
    hours_before = book.runs.sum(run => run.hours.units)
    record_plan(edit book)
    problems.validate(book)
    expect Study(book).stale_count() == 0
    rounded_up = planned.steps.count(step => step.hours() == 0)
    expect book.runs.sum(run => run.hours.units) - hours_before == planned.total.units + rounded_up
    if not Setting { name: "dx", value: next_mistake }.is_wrong(book.corrections) {
      edits.correct(edit book, Correction { setting: "dx", wrong: next_mistake, right: "9" })
    }
  }
}

// Gives a notebook whose plan can be recorded, and the same once it has been.
fn before_and_after(sketch: Sketch) -> (Notebook, Notebook) {
  var before = sketched(sketch)
  tick_stale_figures(edit before)
  var after = before
  record_plan(edit after)
  (before, after)
}

fn put_right(book: Notebook, name: Str, value: Value) -> Value {
  correction = book.corrections.first_where(it => it.setting == name and meaning(it.wrong) == value)
  correction.map(it => put_right(book, name, meaning(it.right))) else value
}

test "the old runs, the corrections and the sound figures stay as they were" (sketch: Sketch) {
  (before, after) = before_and_after(sketch)
  expect after.runs[..before.runs.size] == before.runs
  expect after.corrections == before.corrections
  expect after.figures.size == before.figures.size
  for at, was in before.figures {
    now = after.figures[at]
    if not replay.figures(before, [was]).is_stale { expect now == was }
    expect now == Figure { ..was, sources: now.sources, settings: now.settings }
    expect now.settings.map(it => (it.name, meaning(it.value)))
      == was.settings.map(it => (it.name, put_right(before, it.name, meaning(it.value))))
  }
}

test "a moved figure takes the same moment, after the same readings put right" (sketch: Sketch) {
  (before, after) = before_and_after(sketch)
  for at, figure in before.figures {
    expect after.figures[at].sources.size == figure.sources.size
    for position, was in figure.sources {
      now = after.figures[at].sources[position]
      (old_history, new_history) = (replay.up_to(before, was), replay.up_to(after, now))
      expect now
        == if old_history.is_stale { Source { ..was, run: "{was.run} (redo)" } } else { was }
      expect new_history.worked.size == old_history.worked.size

      var expected = Map<(Text, Value), Int>()
      for (name, value), hundredths in old_history.read {
        _ = expected.get_or_insert((name, put_right(before, name, value)), hundredths)
      }

      expect new_history.read == expected
    }
  }
}

test "a new run takes a name that's free, even if it only remakes a state from hour 0" {
  var book = Notebook {
    runs: [
      run("a", 9, saves: [0], reads: [reading("dt", "1")]),
      run("a (redo)", 1),
      run("a (redo 2)", 1),
    ],
    figures: [Figure { name: "f", sources: [saved("a", 0), whole("a (redo)")] }],
    corrections: [Correction { setting: "dt", wrong: "1", right: "2" }],
  }

  record_plan(edit book)
  expect book.runs[3..]
    == [redoing("a", run("a (redo 3)", 0.01, saves: [0], reads: [reading("dt", "2")]), stop: "h0")]
  expect book.figures[0].sources == [saved("a (redo 3)", 0), whole("a (redo)")]
}

fn offered(book: Notebook) -> List<List<Text>> {
  findings = Study(book)
  findings.plan.steps.map(step => stops(findings.audit, step).map(it => it.source.state else "end"))
}

fn mark(edit book: Notebook, source: Source) {
  record_step(edit book, Study(book).audit.lineage.output_of(source))
}

test "a step can be marked up to a state on its way, unless it waits for another" {
  var book = example.thesis()
  expect offered(book) == [["z5", "end"], [], []]
  mark(edit book, whole("Fiducial"))
  mark(edit book, Source { run: "Gas and first stars", state: "z7" })
  record_plot(edit book, "Fig. 3 Star formation")
  expect book == example.thesis()
  mark(edit book, Source { run: "Gas and first stars", state: "z5" })
  expect offered(book) == [["end"], [], []] and Study(book).plan.total == 186
  mark(edit book, whole("Gas and first stars"))
  expect offered(book) == [["z2", "z1", "end"], ["z2", "end"]]
  expect book.runs[7..].map(it => it.states.map(state => state.name)) == [["z5"], ["z4"]]
  expect book.figures == example.thesis().figures
}

test "a second correction is planned on the old run, from the sound part of its redo" {
  reads = [reading("a", "1", hour: 10), reading("b", "1", hour: 60)]
  var book = Notebook {
    runs: [run("A", 100, saves: [5, 50, 80], reads: reads)],
    figures: ["X", "Y"].map(name => Figure { name, sources: [whole("A")] }),
    corrections: [Correction { setting: "a", wrong: "1", right: "2" }],
  }

  expect Study(book).plan.total == 95
  mark(edit book, whole("A"))
  record_plot(edit book, "X")
  expect Study(book).verdicts.map(it => (it.is_stale, it.is_ready()))
    == [(false, false), (true, true)]
  edits.correct(edit book, Correction { setting: "b", wrong: "1", right: "2" })
  expect Study(book).verdicts.all(it => it.is_stale and not it.is_ready())
  expect briefing.jobs(Study(book)) == [
    briefing.Job {
      run: "A",
      hours: 50,
      instruction: "Restart from h50 of A (redo) and run to the end.",
      changes: ["a = 2", "b = 2"],
      figures: ["X", "Y"],
    },
  ]
  record_plan(edit book)
  expect Study(book).stale_count() == 0
  expect book.figures.all(figure => figure.sources == [whole("A (redo 2)")])
  expect book.runs[2..] == [
    Run {
      name: "A (redo 2)",
      hours: 50,
      resumed_from: saved("A (redo)", 50),
      readings: [reading("a", "2"), reading("b", "2", hour: 10)],
      states: [SavedState { name: "h80", hour: 30, copy_of: saved("A", 80) }],
      redoes: "A",
      end_copy_of: whole("A"),
    },
  ]
}

test "a run that's redone for another reason keeps its exempt value, and the exemption" {
  var book = Notebook {
    runs: [
      run("A", 100, saves: [50], reads: [exempt("a", "1", hour: 10), reading("b", "1", hour: 60)]),
    ],
    figures: [Figure { name: "X", sources: [whole("A")] }],
    corrections: ["a", "b"].map(setting => Correction { setting, wrong: "1", right: "2" }),
  }

  expect briefing.jobs(Study(book)).map(it => (it.hours, it.changes)) == [(50, ["b = 2"])]
  record_plan(edit book)
  expect book.runs[1].readings == [exempt("a", "1"), reading("b", "2", hour: 10)]
  expect Study(book).stale_count() == 0
}
