import ./example
import ./problems
import ./samples { Few, RunSketch, sketched }
import ./settings { Correction }

test "a new run has the corrected value, and counts its hours from the restart" {
  var book = example.thesis()
  record(edit book)
  gas = book.runs[7]
  expect gas.hours == 60 and gas.resumed_from == Source { run: "Gas and first stars", state: "z6" }
  expect gas.readings.map(it => "{it.value} at {hours.plain(it.hour)}")
    == ["0.5 at 0", "CLOUDY-17 at 0", "1e51 at 12"]
  expect gas.states == [SavedState { name: "z5", hour: 30 }, SavedState { name: "z4", hour: 60 }]
}

test "carrying out a plan takes its total, and leaves no figure stale" (
  runs: List<RunSketch>,
  figures: List<List<(u8, Few)>>,
) {
  var book = sketched(runs, figures)
  for next_mistake in ["2", "3"] {
    planned = Study(book).plan
    hours_before = book.runs.sum(run => run.hours.units)
    record(edit book)
    problems.validate(book)
    expect Study(book).stale_count() == 0
    rounded_up = planned.steps.count(step => step.hours() == 0)
    expect book.runs.sum(run => run.hours.units) - hours_before == planned.total.units + rounded_up
    book.corrections.push(Correction { setting: "dx", wrong: next_mistake, right: "9" })
  }
}
