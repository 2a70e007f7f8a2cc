import ./edits
import ./example
import ./problems
import ./replay
import ./samples { Sketch, sketched }
import ./settings { Correction, Setting }

test "a new run has the corrected value, and counts its hours from the restart" {
  var book = example.thesis()
  record(edit book)
  gas = book.runs[7]
  expect gas.hours == 60 and gas.resumed_from == Source { run: "Gas and first stars", state: "z6" }
  expect gas.readings.map(it => "{it.value} at {hours.plain(it.hour)}")
    == ["0.5 at 0", "CLOUDY-17 at 0", "1e51 at 12"]
  expect gas.states == [SavedState { name: "z5", hour: 30 }, SavedState { name: "z4", hour: 60 }]
}

fn tick_stale_figures(edit book: Notebook) {
  for at in 0..book.figures.size {
    if replay.figures(book, [book.figures[at]]).is_stale { book.figures[at].is_skipped = false }
  }
}

test "nothing is recorded while a stale figure is unticked" (sketch: Sketch) {
  var book = sketched(sketch)
  is_left_out = book.figures.any(it => it.is_skipped and replay.figures(book, [it]).is_stale)
  expect can_record(Study(book)) == not is_left_out
  record(edit book)
  if is_left_out { expect book == sketched(sketch) }
}

test "carrying out a plan takes its total, and leaves no figure stale" (sketch: Sketch) {
  var book = sketched(sketch)
  for next_mistake in ["5", "50"] {
    tick_stale_figures(edit book)
    planned = Study(book).plan
    hours_before = book.runs.sum(run => run.hours.units)
    record(edit book)
    problems.validate(book)
    expect Study(book).stale_count() == 0
    rounded_up = planned.steps.count(step => step.hours() == 0)
    expect book.runs.sum(run => run.hours.units) - hours_before == planned.total.units + rounded_up
    if not Setting { name: "dx", value: next_mistake }.is_wrong(book.corrections) {
      edits.correct(edit book, Correction { setting: "dx", wrong: next_mistake, right: "9" })
    }
  }
}
