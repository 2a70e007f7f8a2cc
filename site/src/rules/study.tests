import ./example
import ./notebook { Run, Source }
import ./problems
import ./samples { Few, RunSketch, sketched }

test "the example, worked out by hand" {
  study = Study(example.thesis())
  expect study.verdicts.map(it => it.is_stale) == [false, false, true, true, true, false]
  expect study.verdicts.map(it => it.is_mixed()) == [false, false, false, false, false, true]
  expect study.verdicts.map(it => it.hours) == [0, 0, 60 + 84, 60 + 84 + 72, 60 + 60, 0]
  expect study.plan.total == 60 + 84 + 72
  expect study.hours_one_by_one() == 480
  expect study.hours_from_scratch() == 96 + 120 + 84 + 72 + 110
}

// The model replays a source's history hour by hour, from the first run to the last. It returns
// whether the source is stale, and each hour of each run since the last place it could restart.
fn replay(book: Notebook, source: Source) -> (Bool, List<(Text, Int)>) {
  run = book.runs.first_where(it => it.name == source.run) else panic("no such run")
  last = run.states.first_where(it => it.name == source.state)?.hour else run.hours
  var is_stale = false, lost = List<(Text, Int)>()
  if run.resumed_from is some(parent) { (is_stale, lost) = replay(book, parent) }
  for hour in 0..=last.units / 100 {
    if hour > 0 { lost.push((run.name, hour)) }
    if reads_wrong_value(run, hour) { is_stale = true }
    if not is_stale and run.states.any(it => it.hour.units == hour * 100) { lost.clear() }
  }

  (is_stale, if is_stale { lost } else { [] })
}

fn reads_wrong_value(run: Run, hour: Int) -> Bool {
  run.readings.any(it => it.hour.units == hour * 100 and "{it.name}={it.value}" is "dt=0" | "dx=5")
}

test "a study agrees with an hour-by-hour replay" (
  runs: List<RunSketch>,
  figures: List<List<(u8, Few)>>,
) {
  book = sketched(runs, figures)
  problems.validate(book)
  study = Study(book)
  var all_lost = Set<(Text, Int)>()
  for verdict in study.verdicts {
    replays = verdict.figure.sources.map(source => replay(book, source))
    lost = Set.of(replays.flat_map(it => it.1))
    expect verdict.is_stale == replays.any(it => it.0)
    expect verdict.hours.units == lost.size * 100
    for hour in lost { all_lost.add(hour) }
  }

  expect study.plan.total.units == all_lost.size * 100
}
