// The plan, and marking it, after generated histories. They're compared with the slow models.
import ./briefing
import ./edits
import ./histories { History, change, lived, mark }
import ./notebook { Figure, Notebook, Source }
import ./redo_model
import ./replay
import ./rerun
import ./samples { Few, Sketch, plotted, reading, run }
import ./settings { Correction }
import ./study { Study }

test "verdicts, restarts and hours agree with the model" (sketch: Sketch, history: History) {
  set_time_limit(2m)
  book = lived(sketch, history)
  (findings, versions) = (Study(book), redo_model.sound_versions(book))
  family = findings.audit.lineage
  for source in book.runs.flat_map(it => it.outputs()) {
    expect findings.audit.sound_version(family.output_of(source))?.source == versions.get(source)
  }

  jobs = briefing.jobs(findings)
  for verdict in findings.verdicts {
    alone = redo_model.plan(book, versions, [verdict.figure])
    expect verdict.is_stale == replay.figures(book, [verdict.figure]).is_stale
    expect verdict.has_sound_versions == verdict.figure.sources.all(it => versions.has(it))
    expect verdict.hours.units == alone.values().sum(it => it.until - it.from)
    for job in jobs {
      expect job.figures.has(verdict.figure.name) == (verdict.is_planned() and alone.has(job.run))
    }
  }

  planned = findings.verdicts.filter(it => it.is_planned()).map(it => it.figure)
  steps = redo_model.plan(book, versions, planned)
  expect Set.of(jobs.map(it => it.run)) == Set.of(steps.keys())
  expect jobs.all(it => it.figures.size > 0)
  for step in findings.plan.steps {
    work = steps[family.runs[step.run].name]
    expect (step.from.units, step.until.units) == (work.from, work.until)
    match step.start {
      :scratch => expect work.starts.is_empty()
      :saved(source, _) => expect work.starts.has(source) and not work.waits
      :remade(source, _) => expect work.starts == [source] and work.waits
    }
  }

  expect findings.hours_from_scratch().units == redo_model.from_scratch(book, planned)
  expect findings.plan.total <= findings.hours_from_scratch()
  expect briefing.hours_side_by_side(findings.plan) <= findings.plan.total
  lost_ends = book.runs.map(it => Source { run: it.name }).filter(it => not versions.has(it))
  left =
    lost_ends.filter(it => not steps.has(it.run) and not steps.has(redo_model.oldest(book, it).run))
  expect Set.of(briefing.left_stale(findings)) == Set.of(left.map(it => it.run))
}

fn staleness(book: Notebook) -> List<Bool> {
  book.figures.map(it => replay.figures(book, [it]).is_stale)
}

test "marking a step changes no verdict, and all that its redo saves is sound and matches" (
  sketch: Sketch,
  history: History,
  step: Few,
  stop: Few,
) {
  set_time_limit(2m)
  before = lived(sketch, history)
  var after = copy before
  mark(edit after, step, stop)
  expect after.figures == before.figures and staleness(after) == staleness(before)
  expect Study(after).plan.total <= Study(before).plan.total
  (had, has) = (redo_model.sound_versions(before), redo_model.sound_versions(after))
  for redo in after.runs[before.runs.size..] {
    for original in redo.originals() {
      expect not had.has(original) and has.get(original)?.run == redo.name
    }
  }
}

test "plotting makes a ready figure sound, and changes nothing else" (
  sketch: Sketch,
  history: History,
  choice: u8,
) {
  set_time_limit(2m)
  before = lived(sketch, history)
  at = choice % before.figures.size
  var after = copy before
  rerun.record_plot(edit after, before.figures[at].name)
  versions = redo_model.sound_versions(before)
  if before.figures[at].sources.all(it => versions.has(it)) {
    expect not staleness(after)[at]
    expect after.figures[at].sources == before.figures[at].sources.map(it => versions[it])
    (after.figures[at].sources, after.figures[at].settings) =
      (before.figures[at].sources, before.figures[at].settings)
  }

  expect after == before
}

fn expect_same_as_in_turn(book: Notebook) {
  var at_once = copy book, in_turn = copy book
  rerun.record_plan(edit at_once)
  while Study(in_turn).plan.steps.size > 0 { mark(edit in_turn, 0, 0) }
  for figure in book.figures {
    if not figure.is_skipped { rerun.record_plot(edit in_turn, figure.name) }
  }

  expect at_once == in_turn
  expect Study(at_once).planned_count() == 0
}

test "marking the whole plan equals marking each step, and then each ticked figure" (
  sketch: Sketch,
  history: History,
) {
  set_time_limit(2m)
  expect_same_as_in_turn(lived(sketch, history))
}

test "that holds too when one step shortens another, as a run's does its stale redo's" {
  var book = plotted([run("a", 10, saves: [4], reads: [reading("dt", "0.5")])])
  book.corrections = [Correction { setting: "dt", wrong: "0.5", right: "5" }]
  mark(edit book, 0, 0)
  change(edit book, 1, :add_state(3))
  book.figures.push(Figure {
    name: "added",
    sources: [Source { run: "a (redo)", state: "added 3" }],
  })

  edits.correct(edit book, Correction { setting: "dt", wrong: "5", right: "50" })
  expect Study(book).plan.total == 10 + 6
  expect_same_as_in_turn(book)
  rerun.record_plan(edit book)
  expect book.runs[2..].map(it => it.hours) == [10, 2]
}
