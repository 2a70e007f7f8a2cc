// Notebooks with a generated history of redos, corrections and edits, compared with the slow model.
import ./ancestry
import ./briefing
import ./drafts { Row, RunDraft }
import ./edits { Stop }
import ./notebook { Figure, Notebook, Run, Source }
import ./redo_model
import ./replay
import ./rerun
import ./samples {
  Few, Mistake, Pick, Sketch, Written, pick, pick_reading, plotted, reading, run, sketched, spelled,
}
import ./settings { Correction, Setting }
import ./stakes { Stakes }
import ./study { Study }
import ./hours

type Edit =
  | set_value(Few, Written)
  | lengthen(Stop)
  | move_state(Few, Few)
  | add_state(Few)
  | remove_state(Few)
  | resume_from(Pick)

type Event =
  | mark(step: Few, stop: Few)
  | mark_all
  | plot(Few)
  | correct(Mistake)
  | withdraw(Few)
  | change(run: Few, Edit)
  | delete(run: Few)
  | add_figure(Pick)
  | toggle_exempt(u8)

// Each event follows the marking of a step, or most histories would have no redo.
type History = List<(Few, Few, Event)> where it.size <= 6

fn mark(edit book: Notebook, step: Int, stop: Int) {
  findings = Study(book)
  offers = findings.plan.steps.map(it => rerun.stops(findings.audit, it)).filter(it => it.size > 0)
  if offers.is_empty() { return }
  stops = offers[step % offers.size].reversed()
  rerun.record_step(edit book, stops[stop % stops.size])
}

fn change(edit book: Notebook, position: Int, how: Edit) {
  shown = copy book.runs[position]
  var draft = RunDraft.of(shown), stop: Stop? = none
  match how {
    :set_value(at, value) => if at % 2 < draft.readings.size {
      draft.readings[at % 2].value = spelled(value)
    }
    :lengthen(answer) => (draft.hours, stop) = (hours.plain(shown.hours + 0.1), answer)
    :move_state(at, to) => if at < draft.states.size {
      draft.states[at].hour = fifths(shown.hours, to)
    }
    :add_state(at) => draft.states.push(Row { name: "added {at}", hour: fifths(shown.hours, at) })
    :remove_state(at) => if draft.states.size > 0 { draft.states.remove(at % draft.states.size) }
    :resume_from(choice) => draft.resumed_from = pick(book.runs, choice)
  }

  edits.save_run(edit book, shown, draft.to_run(), draft.state_names(), stop: stop)
}

fn fifths(length: hours.Hours, count: Int) -> Text {
  hours.plain(hours.Hours.units(length.units * count / 5))
}

fn toggle_exempt(edit book: Notebook, choice: Int) {
  (at, read) = pick_reading(book.runs, choice) else return
  (name, shown) = (copy book.runs[at].name, copy book.runs[at].readings[read])
  edits.set_exempt(edit book, name, shown.setting(), not shown.is_exempt)
}

// Runs are counted from the last, which is where the redos are.
fn undergo(edit book: Notebook, event: Event) {
  last = book.runs.size - 1
  match event {
    :mark(step, stop) => mark(edit book, step, stop)
    :mark_all => rerun.record(edit book)
    :plot(at) => rerun.record_plot(edit book, copy book.figures[at % book.figures.size].name)
    :correct(it) => edits.correct(edit book, Correction {
      setting: it.name.name,
      wrong: spelled(it.wrong),
      right: spelled(it.right),
    })
    :withdraw(at) => if at < book.corrections.size { book.corrections.remove(at) }
    :change(at, how) => change(edit book, last - at % book.runs.size, how)
    :delete(at) => edits.delete_run(edit book, copy book.runs[last - at % book.runs.size].name)
    :add_figure(choice) => book.figures.push(Figure {
      name: "added {book.figures.size}",
      sources: [pick(book.runs.reversed(), choice)],
    })
    :toggle_exempt(choice) => toggle_exempt(edit book, choice)
  }
}

// The page refuses some edits and corrections, but never the marking of a step or a figure.
fn lived(sketch: Sketch, history: History) -> Notebook {
  var book = sketched(sketch)
  book.figures.extend(plotted(book.runs).figures)
  for (step, stop, event) in history {
    for next in [Event.mark(step, stop), event] {
      _ = edits.apply(edit book, it => undergo(edit it, next)) catch _ {
        expect next is :correct(_) | :change(_, _) | :delete(_)
        continue
      }
    }
  }

  book
}

test "verdicts, restarts and hours agree with the model" (sketch: Sketch, history: History) {
  set_time_limit(2m)
  book = lived(sketch, history)
  (findings, versions) = (Study(book), redo_model.sound_versions(book))
  family = findings.audit.lineage
  for source in book.runs.flat_map(it => it.outputs()) {
    expect findings.audit.sound_version(family.output_of(source))?.source == versions.get(source)
  }

  jobs = briefing.jobs(findings)
  for verdict in findings.verdicts {
    alone = redo_model.plan(book, versions, [verdict.figure])
    expect verdict.is_stale == replay.figures(book, [verdict.figure]).is_stale
    expect verdict.has_sound_versions == verdict.figure.sources.all(it => versions.has(it))
    expect verdict.hours.units == alone.values().sum(it => it.until - it.from)
    for job in jobs {
      expect job.figures.has(verdict.figure.name) == (verdict.is_planned() and alone.has(job.run))
    }
  }

  planned = findings.verdicts.filter(it => it.is_planned()).map(it => it.figure)
  steps = redo_model.plan(book, versions, planned)
  expect Set.of(jobs.map(it => it.run)) == Set.of(steps.keys())
  expect jobs.all(it => it.figures.size > 0)
  for step in findings.plan.steps {
    work = steps[family.runs[step.run].name]
    expect (step.from.units, step.until.units) == (work.from, work.until)
    match step.start {
      :scratch => expect work.starts.is_empty()
      :saved(source, _) => expect work.starts.has(source) and not work.waits
      :remade(source, _) => expect work.starts == [source] and work.waits
    }
  }

  expect findings.hours_from_scratch().units == redo_model.from_scratch(book, planned)
  expect findings.plan.total <= findings.hours_from_scratch()
  expect briefing.hours_side_by_side(findings.plan) <= findings.plan.total
  lost_ends = book.runs.map(it => Source { run: it.name }).filter(it => not versions.has(it))
  left =
    lost_ends.filter(it => not steps.has(it.run) and not steps.has(redo_model.oldest(book, it).run))
  expect Set.of(briefing.left_stale(findings)) == Set.of(left.map(it => it.run))
}

fn staleness(book: Notebook) -> List<Bool> {
  book.figures.map(it => replay.figures(book, [it]).is_stale)
}

test "marking a step changes no verdict, and all that its redo saves is sound and matches" (
  sketch: Sketch,
  history: History,
  step: Few,
  stop: Few,
) {
  set_time_limit(2m)
  before = lived(sketch, history)
  var after = copy before
  mark(edit after, step, stop)
  expect after.figures == before.figures and staleness(after) == staleness(before)
  expect Study(after).plan.total <= Study(before).plan.total
  (had, has) = (redo_model.sound_versions(before), redo_model.sound_versions(after))
  for redo in after.runs[before.runs.size..] {
    for original in redo.originals() {
      expect not had.has(original) and has.get(original)?.run == redo.name
    }
  }
}

test "plotting makes a ready figure sound, and changes nothing else" (
  sketch: Sketch,
  history: History,
  choice: u8,
) {
  set_time_limit(2m)
  before = lived(sketch, history)
  at = choice % before.figures.size
  var after = copy before
  rerun.record_plot(edit after, before.figures[at].name)
  versions = redo_model.sound_versions(before)
  if before.figures[at].sources.all(it => versions.has(it)) {
    expect not staleness(after)[at]
    expect after.figures[at].sources == before.figures[at].sources.map(it => versions[it])
    (after.figures[at].sources, after.figures[at].settings) =
      (before.figures[at].sources, before.figures[at].settings)
  }

  expect after == before
}

// Each copy, with what it's a copy of.
fn links(book: Notebook) -> List<(Source, Source)> {
  var found = List<(Source, Source)>()
  for record in book.runs {
    for at, link in [record.end_copy_of] + record.states.map(it => it.copy_of) {
      if link is some(original) { found.push((record.outputs()[at], original)) }
    }
  }

  found
}

test "a link to or from a run's end outlasts new hours only if she says that it may" (
  sketch: Sketch,
  history: History,
  choice: Few,
  is_longer: Bool,
  answer: Stop?,
) {
  set_time_limit(2m)
  before = lived(sketch, history)
  shown = before.runs.reversed()[choice % before.runs.size]
  end = Source { run: shown.name }
  others = links(before).filter(it => it.0 != end and it.1 != end)
  is_asked = is_longer and others != links(before)
  changed = Run { ..shown, hours: if is_longer { shown.hours + 0.1 } else { shown.hours } }
  var after = copy before
  names = RunDraft.of(shown).state_names()
  _ = edits.apply(
    edit after,
    it => edits.save_run(edit it, shown, changed, names, stop: answer),
  ) catch _ {
    expect is_asked and answer is none
    return
  }

  expect not (is_asked and answer is none)
  expect links(after) == if is_asked and answer == :elsewhere { others } else { links(before) }
  expect after.runs.map(it => it.redoes) == before.runs.map(it => it.redoes)

  // No other run's work is taken for that end, and the end isn't taken for another run's.
  if is_longer and answer != :same_point {
    audit = Study(after).audit
    for source in after.runs.flat_map(it => it.outputs()) {
      version = audit.sound_version(audit.lineage.output_of(source))?.source else continue
      if source == end or version == end { expect version == source }
    }
  }
}

fn builds_on(book: Notebook, source: Source, name: Str, hour: hours.Hour) -> Bool {
  record = book.runs.filter(it => it.name == source.run)[0]
  until = record.states.first_where(it => it.name == source.state)?.hour else record.hours
  if record.name == name { return hour <= until }
  record.resumed_from is some(parent) and builds_on(book, parent, name, hour)
}

test "a box changes only the verdicts that build on its reading, and going back leaves no trace" (
  sketch: Sketch,
  history: History,
  choice: u8,
) {
  set_time_limit(2m)
  before = lived(sketch, history)
  (at, read) = pick_reading(before.runs, choice) else return
  (name, hour) = (before.runs[at].name, before.runs[at].readings[read].hour)
  var after = copy before
  _ = edits.apply(edit after, it => toggle_exempt(edit it, choice))
  expect after.runs[at].readings[read].is_exempt != before.runs[at].readings[read].is_exempt
  (was, now) = (Study(before).verdicts, Study(after).verdicts)
  for i, figure in before.figures {
    expect now[i].mixtures == was[i].mixtures
    if not figure.sources.any(it => builds_on(before, it, name, hour)) {
      expect now[i].is_stale == was[i].is_stale
    }
  }

  _ = edits.apply(edit after, it => toggle_exempt(edit it, choice))
  expect after == before
}

test "with no correction, what rests on a value is what its preview says, whatever is exempt" (
  sketch: Sketch,
  history: History,
  exemptions: List<u8>,
) {
  set_time_limit(2m)

  // The corrections are written into the runs, so that the redos still match without them.
  before = put_right(lived(sketch, history))
  book = samples.exempting(plotted(before.runs), exemptions)
  today = Study(book).audit
  for usage in ancestry.all_values(ancestry.all_uses(book)) {
    preview = study.supposing(book, usage.setting.suspicion())
    expect Stakes(today, book.figures, usage.setting)
      == Stakes { figures: preview.stale_count(), hours: preview.plan.total }
  }
}

// The notebook as it would be if every run had read the right values from the start.
fn put_right(take book: Notebook) -> Notebook {
  for edit record in book.runs {
    for edit it in record.readings { it.value = it.corrected(book.corrections).value }
  }

  Notebook { ..book, corrections: [] }
}

test "what rests on a value takes the hours of one plan, whichever redos it comes from" (
  sketch: Sketch,
  history: History,
  picks: List<Pick>,
) {
  set_time_limit(2m)
  var book = lived(sketch, history)
  sources = book.runs.filter(it => it.redoes is not none).map(it => Source { run: it.name })
    + picks.map(it => pick(book.runs.reversed(), it))
  book.figures = List.filled_by(sources.size, at => Figure { name: "{at}", sources: [sources[at]] })
  today = Study(book).audit
  for usage in ancestry.all_values(ancestry.all_uses(book)) {
    (suspect, right) = (usage.setting, usage.setting.corrected(book.corrections))
    alone = Notebook { ..book, corrections: [suspect.suspicion()] }
    resting = book.figures.filter(it => replay.figures(alone, [it]).is_stale)
    once = study.supposing(put_right(Notebook { ..book, figures: resting }), right.suspicion())
    found = Stakes(today, book.figures, suspect)
    expect found.figures == resting.size and found.hours <= once.plan.total

    // That plan also redoes what rests on another value which is put right to the same one.
    read = replay.figures(book, resting).read.keys()
    alike =
      read.map(((name, value)) => Setting { name, value: value.usual }.corrected(book.corrections))
    if alike.count(it => right.suspicion().applies_to(it)) <= 1 {
      expect found.hours == once.plan.total
    }
  }
}

fn expect_same_as_in_turn(book: Notebook) {
  var at_once = copy book, in_turn = copy book
  rerun.record(edit at_once)
  while Study(in_turn).plan.steps.size > 0 { mark(edit in_turn, 0, 0) }
  for figure in book.figures {
    if not figure.is_skipped { rerun.record_plot(edit in_turn, figure.name) }
  }

  expect at_once == in_turn
  expect Study(at_once).planned_count() == 0
}

test "marking the whole plan equals marking each step, and then each ticked figure" (
  sketch: Sketch,
  history: History,
) {
  set_time_limit(2m)
  expect_same_as_in_turn(lived(sketch, history))
}

test "that holds too when one step shortens another, as a run's does its stale redo's" {
  var book = plotted([run("a", 10, saves: [4], reads: [reading("dt", "0.5")])])
  book.corrections = [Correction { setting: "dt", wrong: "0.5", right: "5" }]
  mark(edit book, 0, 0)
  change(edit book, 1, :add_state(3))
  book.figures.push(Figure {
    name: "added",
    sources: [Source { run: "a (redo)", state: "added 3" }],
  })

  edits.correct(edit book, Correction { setting: "dt", wrong: "5", right: "50" })
  expect Study(book).plan.total == 10 + 6
  expect_same_as_in_turn(book)
  rerun.record(edit book)
  expect book.runs[2..].map(it => it.hours) == [10, 2]
}
