import ./drafts { RunDraft }
import ./example
import ./form_rows { Row }
import ./histories { History, lived, toggle_exempt }
import ./replay
import ./rerun
import ./samples {
  Few, Name, Sketch, exempt, meaning, pick_reading, reading, redoing, run, sketched, whole,
}
import ./study { Study }

fn answers(book: Notebook) -> List<(Bool, Int)> {
  Study(book).verdicts.map(it => (it.is_stale, it.hours.units))
}

test "renaming a run, and swapping its states' names, changes no verdict" (
  sketch: Sketch,
  choice: u8,
) {
  var book = sketched(sketch)
  original = copy book.runs[choice % book.runs.size]
  var renamed = Run { ..original, name: "renamed" }, state_names = Map<Text, Text>()
  for at, state in original.states {
    renamed.states[at].name = original.states[(at + 1) % original.states.size].name
    state_names[state.name] = renamed.states[at].name
  }

  _ = apply(edit book, it => save_run(edit it, original, renamed, state_names))
  expect answers(book) == answers(sketched(sketch))
}

type StateEdit = keep | remove | retype | rename(Few)

// The hour of its run that each link in the notebook points to.
fn linked_hours(book: Notebook) -> List<Int> {
  links = book.runs.filter_map(it => it.resumed_from) + book.figures.flat_map(it => it.sources)
  Lineage(book.runs).locate_all(links).map(point => point.hour.units)
}

test "no edit of a run's states moves what was made from them to another hour" (
  sketch: Sketch,
  choice: u8,
  state_edits: List<StateEdit>,
) {
  var book = sketched(sketch)
  original = copy book.runs[choice % book.runs.size]
  var draft = RunDraft { ..RunDraft.of(original), states: [] }
  var is_any_removed = false
  for at, row in RunDraft.of(original).states {
    match state_edits.get(at) else :keep {
      :keep => draft.states.push(row)
      :remove => is_any_removed = true
      :retype => draft.states.push(Row { name: row.name, hour: row.hour })
      :rename(other) =>
        draft.states.push(Row { ..row, name: original.states[other % original.states.size].name })
    }
  }

  (run, state_names) = (draft.to_run(), draft.state_names())
  _ = apply(edit book, it => save_run(edit it, original, run, state_names)) catch _ {
    expect is_any_removed or Set.of(run.states.map(it => it.name)).size < run.states.size
    return
  }

  expect linked_hours(book) == linked_hours(sketched(sketch))
}

// The redo was stopped at h6.
fn with_redo() -> Notebook {
  Notebook {
    runs: [run("a", 9, saves: [3, 6]), redoing("a", run("b", 6, saves: [3, 6]), stop: "h6")],
  }
}

// The run that the redo redoes, and then what its end and each of its states is a copy of.
fn links_after(position: Int, change: fn(edit RunDraft), stop: Stop? = none) -> List<Text> {
  var book = with_redo()
  original = copy book.runs[position]
  var draft = RunDraft.of(original)
  change(edit draft)
  (changed, state_names) = (draft.to_run(), draft.state_names())
  _ = apply(edit book, it => save_run(edit it, original, changed, state_names, stop: stop))
  redo = book.runs[1]
  copies = [redo.end_copy_of] + redo.states.map(it => it.copy_of)
  [redo.redoes else "-"] + copies.map(it => it?.label() else "-")
}

test "links follow a renamed run or state, on either side" {
  expect links_after(0, it => it.name = "c") == ["c", "c › h6", "c › h3", "c › h6"]
  expect links_after(0, it => (it.states[0].name, it.states[1].name) = ("h6", "h3"))
    == ["a", "a › h3", "a › h6", "a › h3"]
  expect links_after(
    1,
    it => (it.name, it.hours, it.states[1].name) = ("c", "8", "last"),
    stop: :same_point,
  ) == ["a", "a › h6", "a › h3", "a › h6"]
}

test "removing a state ends its links, and no other state takes them over" {
  expect links_after(0, it => it.states.truncate(1)) == ["a", "-", "a › h3", "-"]
  expect links_after(0, it => it.states = [Row { ..it.states[0], name: "h6" }])
    == ["a", "-", "a › h6", "-"]
  expect links_after(1, it => it.states[1] = Row { name: "h6", hour: "6" })
    == ["a", "a › h6", "a › h3", "-"]
}

test "a state that a file gives as a copy of the end is asked about, and ends with that" {
  (shown, longer) = (run("a", 9), run("a", 12))
  redo = Run { ..run("b", 9, saves: [9]), redoes: "a" }
  var book = Notebook { runs: [shown, redo] }
  book.runs[1].states[0].copy_of = whole("a")
  expect save_run(edit book, shown, longer, Map()) fails Problem.unknown_stop("a")
  save_run(edit book, shown, longer, Map(), stop: :elsewhere)
  expect book.runs == [longer, redo]
}

// Each copy, with what it's a copy of.
fn links(book: Notebook) -> List<(Source, Source)> {
  var found = List<(Source, Source)>()
  for record in book.runs {
    for at, link in [record.end_copy_of] + record.states.map(it => it.copy_of) {
      if link is some(original) { found.push((record.outputs()[at], original)) }
    }
  }

  found
}

test "a link to or from a run's end outlasts new hours only if she says that it may" (
  sketch: Sketch,
  history: History,
  choice: Few,
  is_longer: Bool,
  answer: Stop?,
) {
  set_time_limit(2m)
  before = lived(sketch, history)
  shown = before.runs.reversed()[choice % before.runs.size]
  end = Source { run: shown.name }
  others = links(before).filter(it => it.0 != end and it.1 != end)
  is_asked = is_longer and others != links(before)
  changed = Run { ..shown, hours: if is_longer { shown.hours + 0.1 } else { shown.hours } }
  var after = copy before
  names = RunDraft.of(shown).state_names()
  _ = apply(edit after, it => save_run(edit it, shown, changed, names, stop: answer)) catch _ {
    expect is_asked and answer is none
    return
  }

  expect not (is_asked and answer is none)
  expect links(after) == if is_asked and answer == :elsewhere { others } else { links(before) }
  expect after.runs.map(it => it.redoes) == before.runs.map(it => it.redoes)

  // No other run's work is taken for that end, and the end isn't taken for another run's.
  if is_longer and answer != :same_point {
    audit = Study(after).audit
    for source in after.runs.flat_map(it => it.outputs()) {
      version = audit.sound_version(audit.lineage.output_of(source))?.source else continue
      if source == end or version == end { expect version == source }
    }
  }
}

test "deleting a run ends the links to it" {
  var book = with_redo()
  _ = apply(edit book, it => delete_run(edit it, "a"))
  expect book.runs == [run("b", 6, saves: [3, 6])]
}

test "a right value that turns out wrong is replaced, in that setting alone" {
  var book = example.thesis()
  correct(edit book, Correction { setting: "wind_energy", wrong: "0", right: "1e51" })
  correct(edit book, Correction { setting: "supernova_energy", wrong: "0", right: "3" })
  correct(edit book, Correction { setting: "supernova_energy", wrong: "10e50", right: "2e51" })
  withdraw(edit book, Correction { setting: "supernova_energy", wrong: "0", right: "3" })
  problems.validate(book)
  wrong = book.corrections.map(it => Setting { name: it.setting, value: it.wrong })
  expect wrong.map(it => "{it.label()} → {it.corrected(book.corrections).value}") == [
    "supernova_energy = 1e50 → 2e51",
    "wind_energy = 0 → 1e51",
    "supernova_energy = 10e50 → 2e51",
  ]
}

type Step = read(source: Few, value: Few) | mean(Bool) | mend(Few, Few) | unmend(Few) | redo

fn number(value: Str) -> Int {
  value.cut('.').0.to_int() else panic("each value is a whole number")
}

// Adds the right value of each correction that names one of the values, until that adds nothing.
fn with_right_values(values: Set<Int>, corrections: [Correction]) -> Set<Int> {
  var more = copy values
  for it in corrections {
    if values.has(number(it.wrong)) { more.add(number(it.right)) }
  }

  if more.size == values.size { more } else { with_right_values(more, corrections) }
}

test "a mixture is on purpose exactly while each value is one that she meant, or its correction" (
  steps: List<Step>,
) {
  var book = Notebook {
    runs: [0, 1, 2].map(at => run("run {at}", 1, reads: [reading("dt", "{at % 2}")])),
    figures: [Figure { name: "f", sources: [0, 1, 2].map(at => whole("run {at}")) }],
  }

  var meant = Set<Int>()
  for step in [Step.mean(true)] + steps {
    sources =
      book.figures[0].sources.filter_map(it => book.runs.find_where(run => run.name == it.run))
    match step {
      :read(source, value) => book.runs[sources[source % 3]].readings[0].value = "{value}.0"
      :mean(is_on) => for mixture in Study(book).verdicts[0].mixtures {
        set_meant(edit book, "f", mixture, is_on)
        meant.clear()
        if is_on {
          meant.extend(sources.map(at => number(book.runs[at].readings[0].value)))
        }
      }
      :mend(wrong, right) => {
        correction = Correction { setting: "dt", wrong: "{wrong}", right: "{right}.00" }
        _ = apply(edit book, it => correct(edit it, correction)) catch _ { continue }
      }
      :unmend(at) => if at < book.corrections.size { book.corrections.remove(at) }
      :redo => rerun.record_plan(edit book)
    }

    read = book.runs.filter(it => book.figures[0].sources.has(whole(it.name)))
    values = Set.of(read.map(it => number(it.readings[0].value)))
    is_meant = with_right_values(meant, book.corrections).has_all(values)
    expect Study(book).verdicts[0].is_mixed() == (values.size > 1 and not is_meant)
  }
}

test "a notebook that names only the settings which vary opens with the answers that it had" (
  sketch: Sketch,
  varying: List<List<Name>>,
) {
  var book = sketched(sketch)
  for at in 0..min(varying.size, book.figures.size) {
    book.figures[at].varies = varying[at].map(it => Text(it.name))
  }

  var opened = copy book
  spell_out_varies(edit opened)
  expect answers(opened) == answers(book)
  for at, verdict in Study(opened).verdicts {
    was = book.figures[at]
    read = replay.figures(book, [was]).read.keys()
    expect Set.of(verdict.figure.meant.map(it => (it.name, meaning(it.value))))
      == Set.of(read.filter(it => was.varies.has(it.0)))
    for mixture in verdict.mixtures {
      expect mixture.is_meant == was.varies.has(mixture.name) and mixture.new_values.is_empty()
    }
  }
}

// The settings that are exempt once the form has been saved. Only dt = 0.5 was before.
fn exempt_after(change: fn(edit RunDraft) fails Problem) -> List<Text> {
  original = run("a", 9, reads: [exempt("dt", "0.5"), reading("dx", "0.5")])
  var book = Notebook { runs: [original] }, draft = RunDraft.of(original)
  change(edit draft)
  draft.take_pasted()
  (changed, state_names) = (draft.to_run(), draft.state_names())
  _ = apply(edit book, it => save_run(edit it, original, changed, state_names))
  book.runs[0].readings.filter(it => it.is_exempt).map(it => it.setting().label())
}

test "an exemption lasts while its setting is saved with that name and a value that matches" {
  expect exempt_after(it => (it.name, it.hours, it.readings[0].hour) = ("b", "8", "2"))
    == ["dt = 0.5"]
  expect exempt_after(it => it.readings[0].value = " 5e-1") == ["dt = 5e-1"]
  expect exempt_after(it => it.readings[0].value = "0.5\u{200b}") == ["dt = 0.5"]
  expect exempt_after(it => it.readings[0].name = "dt\u{200b} ") == ["dt = 0.5"]
  expect exempt_after(it => it.box.set_text("dx = 1\ndt = 0.50")) == ["dt = 0.50"]
  expect exempt_after(it => it.readings[0] = Row { name: "dt", value: "0.5" }) == ["dt = 0.5"]
}

test "an exemption ends with another name or value, and passes to no other setting" {
  expect exempt_after(it => it.readings[0].name = "DT").is_empty()
  expect exempt_after(it => it.readings[0].value = "0.5 s").is_empty()
  expect exempt_after(it => it.box.set_text("dt = 5")).is_empty()
  expect exempt_after(it => it.readings.remove(0)).is_empty()
}

test "checking a box doesn't exempt a value that another tab has saved since" {
  var book = Notebook { runs: [run("a", 9, reads: [reading("dt", "5")])] }
  set_exempt(edit book, "a", Setting { name: "dt", value: "0.5" }, true)
  expect book.runs[0].readings == [reading("dt", "5")]
}

fn builds_on(book: Notebook, source: Source, name: Str, hour: Hour) -> Bool {
  record = book.runs.filter(it => it.name == source.run)[0]
  until = record.states.first_where(it => it.name == source.state)?.hour else record.hours
  if record.name == name { return hour <= until }
  record.resumed_from is some(parent) and builds_on(book, parent, name, hour)
}

test "a box changes only the verdicts that build on its reading, and going back leaves no trace" (
  sketch: Sketch,
  history: History,
  choice: u8,
) {
  set_time_limit(2m)
  before = lived(sketch, history)
  (at, read) = pick_reading(before.runs, choice) else return
  (name, hour) = (before.runs[at].name, before.runs[at].readings[read].hour)
  var after = copy before
  _ = apply(edit after, it => toggle_exempt(edit it, choice))
  expect after.runs[at].readings[read].is_exempt != before.runs[at].readings[read].is_exempt
  (was, now) = (Study(before).verdicts, Study(after).verdicts)
  for i, figure in before.figures {
    expect now[i].mixtures == was[i].mixtures
    if not figure.sources.any(it => builds_on(before, it, name, hour)) {
      expect now[i].is_stale == was[i].is_stale
    }
  }

  _ = apply(edit after, it => toggle_exempt(edit it, choice))
  expect after == before
}
