import ./example
import ./problems
import ./replay
import ./samples { Name, Sketch, Value, exempting, sketched }
import ./settings { Setting }

test "the example, worked out by hand" {
  study = Study(example.thesis())
  expect study.verdicts.map(it => it.is_stale) == [false, false, true, true, true, false]
  expect study.verdicts.map(it => it.is_mixed()) == [false, false, false, false, false, true]
  expect study.verdicts.map(it => it.hours) == [0, 0, 60 + 84, 60 + 84 + 72, 60 + 60, 0]
  expect study.plan.total == 60 + 84 + 72
  expect study.hours_one_by_one() == 480
  expect study.hours_from_scratch() == 96 + 120 + 84 + 72 + 110
}

fn expect_replayed(study: Study, book: Notebook) {
  expect study.verdicts.map(it => it.figure) == book.figures
  for verdict in study.verdicts {
    alone = replay.figures(book, [verdict.figure])
    expect verdict.is_stale == alone.is_stale
    expect verdict.has_sound_versions == alone.stale_runs.is_empty()
    expect verdict.hours.units == alone.lost.size
    expect Set.of(verdict.mixtures.map(it => it.name)) == alone.mixed()
  }

  stale = book.figures.filter(it => replay.figures(book, [it]).is_stale)
  ticked = stale.filter(it => not it.is_skipped)
  together = replay.figures(book, ticked)
  expect study.stale_count() == stale.size and study.planned_count() == ticked.size
  expect study.plan.total.units == together.lost.size
  expect study.hours_from_scratch().units == together.worked.size
  expect study.hours_one_by_one().units == ticked.sum(it => replay.figures(book, [it]).lost.size)
}

test "a study agrees with a replay" (sketch: Sketch) {
  book = sketched(sketch)
  problems.validate(book)
  expect_replayed(Study(book), book)
}

test "a preview adds its value to those that are wrong already" (
  sketch: Sketch,
  name: Name,
  value: Value,
) {
  var book = sketched(sketch)
  preview = supposing(book, Setting { name: name.name, value: value.padded }.suspicion())
  book.corrections.push(Correction { setting: name.name, wrong: value.usual, right: "9" })
  expect_replayed(preview, book)
}

test "an exempt reading makes nothing stale, in a study or a preview, but counts in a mixture" (
  sketch: Sketch,
  exemptions: List<u8>,
  name: Name,
  value: Value,
) {
  var book = exempting(sketched(sketch), exemptions)
  expect_replayed(Study(book), book)
  preview = supposing(book, Setting { name: name.name, value: value.padded }.suspicion())
  book.corrections.push(Correction { setting: name.name, wrong: value.usual, right: "9" })
  expect_replayed(preview, book)
}
