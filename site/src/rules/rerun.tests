import ./edits
import ./example
import ./notebook { Figure }
import ./problems
import ./replay
import ./samples { Sketch, Value, meaning, reading, run, saved, sketched, whole }
import ./settings { Correction, Setting }

test "a new run has the corrected value, and counts its hours from the restart" {
  var book = example.thesis()
  record(edit book)
  gas = book.runs[7]
  expect gas.hours == 60 and gas.resumed_from == Source { run: "Gas and first stars", state: "z6" }
  expect gas.readings.map(it => "{it.value} at {hours.plain(it.hour)}")
    == ["0.5 at 0", "CLOUDY-17 at 0", "1e51 at 12"]
  expect gas.states == [SavedState { name: "z5", hour: 30 }, SavedState { name: "z4", hour: 60 }]
}

fn tick_stale_figures(edit book: Notebook) {
  for at in 0..book.figures.size {
    if replay.figures(book, [book.figures[at]]).is_stale { book.figures[at].is_skipped = false }
  }
}

test "nothing is recorded while a stale figure is unticked" (sketch: Sketch) {
  var book = sketched(sketch)
  is_left_out = book.figures.any(it => it.is_skipped and replay.figures(book, [it]).is_stale)
  expect can_record(Study(book)) == not is_left_out
  record(edit book)
  if is_left_out { expect book == sketched(sketch) }
}

test "carrying out a plan takes its total, and leaves no figure stale" (sketch: Sketch) {
  var book = sketched(sketch)
  for next_mistake in ["5", "50"] {
    tick_stale_figures(edit book)
    planned = Study(book).plan
    hours_before = book.runs.sum(run => run.hours.units)
    record(edit book)
    problems.validate(book)
    expect Study(book).stale_count() == 0
    rounded_up = planned.steps.count(step => step.hours() == 0)
    expect book.runs.sum(run => run.hours.units) - hours_before == planned.total.units + rounded_up
    if not Setting { name: "dx", value: next_mistake }.is_wrong(book.corrections) {
      edits.correct(edit book, Correction { setting: "dx", wrong: next_mistake, right: "9" })
    }
  }
}

// Gives a notebook whose plan can be recorded, and the same once it has been.
fn before_and_after(sketch: Sketch) -> (Notebook, Notebook) {
  var before = sketched(sketch)
  tick_stale_figures(edit before)
  var after = before
  record(edit after)
  (before, after)
}

fn put_right(book: Notebook, name: Str, value: Value) -> Value {
  correction = book.corrections.first_where(it => it.setting == name and meaning(it.wrong) == value)
  correction.map(it => put_right(book, name, meaning(it.right))) else value
}

test "the old runs, the corrections and the sound figures stay as they were" (sketch: Sketch) {
  (before, after) = before_and_after(sketch)
  expect after.runs[..before.runs.size] == before.runs
  expect after.corrections == before.corrections
  expect after.figures.size == before.figures.size
  for at, was in before.figures {
    now = after.figures[at]
    if not replay.figures(before, [was]).is_stale { expect now == was }
    expect now == Figure { ..was, sources: now.sources, settings: now.settings }
    expect now.settings.map(it => (it.name, meaning(it.value)))
      == was.settings.map(it => (it.name, put_right(before, it.name, meaning(it.value))))
  }
}

test "a moved figure takes the same moment, after the same readings put right" (sketch: Sketch) {
  (before, after) = before_and_after(sketch)
  for at, figure in before.figures {
    expect after.figures[at].sources.size == figure.sources.size
    for position, was in figure.sources {
      now = after.figures[at].sources[position]
      (old_history, new_history) = (replay.up_to(before, was), replay.up_to(after, now))
      expect now
        == if old_history.is_stale { Source { ..was, run: "{was.run} (redo)" } } else { was }
      expect new_history.worked.size == old_history.worked.size

      var expected = Map<(Text, Value), Int>()
      for (name, value), hundredths in old_history.read {
        _ = expected.get_or_insert((name, put_right(before, name, value)), hundredths)
      }

      expect new_history.read == expected
    }
  }
}

test "a new run takes a name that's free, even if it only remakes a state from hour 0" {
  var book = Notebook {
    runs: [
      run("a", 9, saves: [0], reads: [reading("dt", "1")]),
      run("a (redo)", 1),
      run("a (redo 2)", 1),
    ],
    figures: [Figure { name: "f", sources: [saved("a", 0), whole("a (redo)")] }],
    corrections: [Correction { setting: "dt", wrong: "1", right: "2" }],
  }

  record(edit book)
  expect book.runs[3..] == [run("a (redo 3)", 0.01, saves: [0], reads: [reading("dt", "2")])]
  expect book.figures[0].sources == [saved("a (redo 3)", 0), whole("a (redo)")]
}
