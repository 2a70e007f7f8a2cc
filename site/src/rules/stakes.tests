import ./ancestry
import ./drafts { RunDraft }
import ./edits
import ./example
import ./histories { History, lived }
import ./notebook { Notebook }
import ./replay
import ./rerun
import ./samples {
  Name, Pick, Sketch, Value, exempt, exempting, gas_redo, pick, plotted, reading, redoing, run,
  sketched, whole,
}
import ./study { Study }

test "the stakes are what a replay loses to that value alone, in ticked and unticked figures" (
  sketch: Sketch,
  name: Name,
  value: Value,
  exemptions: List<u8>,
) {
  only = Correction { setting: name.name, wrong: value.usual, right: "9" }
  for today in [sketched(sketch), exempting(sketched(sketch), exemptions)] {
    book = Notebook { ..today, corrections: [only] }
    found =
      Stakes(Study(today).audit, book.figures, Setting { name: name.name, value: value.padded })
    expect found.figures == book.figures.count(it => replay.figures(book, [it]).is_stale)
    expect found.hours.units == replay.figures(book, book.figures).lost.size
  }
}

test "a run and its redo count once, and the value that's supposed is one that nothing read" {
  var book = example.thesis()
  book.figures[3].is_skipped = true
  book.figures[4].is_skipped = true
  rerun.record_plan(edit book)
  suspects = [
    ("cooling_table", "CLOUDY-17"), ("supernova_energy", "1e50"), ("supernova_energy", "1e51"),
  ]
  found = suspects.map(((name, value)) => Stakes(Study(book).audit, book.figures, Setting {
    name,
    value,
  }))

  expect found.map(it => (it.figures, it.hours)) == [(4, 386), (2, 216), (1, 144)]
}

test "an exempt run doesn't stand in for a copy that would have to read another value" {
  book = Notebook {
    runs: [
      run("a", 9, reads: [exempt("dt", "1")]),
      redoing("a", run("b", 7, reads: [reading("dt", "1.0")])),
    ],
    figures: ["a", "b"].map(name => Figure { name, sources: [whole(name)] }),
  }

  suspect = Setting { name: "dt", value: "1" }
  expect study.supposing(book, suspect.suspicion()).plan.total == 7
  expect Stakes(Study(book).audit, book.figures, suspect) == Stakes { figures: 1, hours: 7 }
}

fn energy_stakes(book: Notebook, value: Str) -> (Int, Hours) {
  found = Stakes(Study(book).audit, book.figures, Setting { name: "supernova_energy", value })
  (found.figures, found.hours)
}

fn redone_thesis() -> Notebook {
  var book = example.thesis()
  rerun.record_plan(edit book)
  book
}

test "a slower redo counts at the old run's speed, as it does in a plan" {
  var book = redone_thesis()
  shown = book.runs.first_where(it => it.name == gas_redo) else panic("Gas has been redone")
  var draft = RunDraft.of(shown)
  (draft.hours, draft.states[1].hour) = ("90", "90")
  edits.save_run(edit book, copy shown, draft.to_run(), draft.state_names(), stop: :same_point)
  expect energy_stakes(book, "1e51") == (3, 216)
}

test "two redos count once, also when one stopped early, or their value has been corrected since" {
  var book = example.thesis()
  (book.figures[2].is_skipped, book.figures[3].is_skipped) = (true, true)
  rerun.record_plan(edit book)
  edits.correct(edit book, Correction { setting: "cooling_table", wrong: "CLOUDY-17", right: "23" })
  (book.figures[2].is_skipped, book.figures[4].is_skipped) = (false, true)
  rerun.record_plan(edit book)
  expect energy_stakes(book, "1e51") == (2, 60 + 84)
  edits.correct(edit book, Correction { setting: "supernova_energy", wrong: "1e51", right: "2e51" })
  expect energy_stakes(book, "1e51") == (2, 60 + 84)
}

test "what rests only on the wrong value, or only on the right one, isn't in the other's row" {
  var book = redone_thesis()
  book.figures[3].sources[1] = whole("Strong UV")
  expect energy_stakes(book, "1e51") == (3, 60 + 84)

  book = redone_thesis()
  origin = Source { run: gas_redo, state: "z4" }
  book.runs.push(run("slip", 10, from: origin, reads: [reading("supernova_energy", "1e50")]))
  book.figures.push(Figure { name: "slip", sources: [whole("slip")] })
  expect energy_stakes(book, "1e50") == (1, 10)
}

test "with no correction, what rests on a value is what its preview says, whatever is exempt" (
  sketch: Sketch,
  history: History,
  exemptions: List<u8>,
) {
  set_time_limit(2m)

  // The corrections are written into the runs, so that the redos still match without them.
  before = put_right(lived(sketch, history))
  book = exempting(plotted(before.runs), exemptions)
  today = Study(book).audit
  for readership in ancestry.all_values(ancestry.all_uses(book)) {
    preview = study.supposing(book, readership.setting.suspicion())
    expect Stakes(today, book.figures, readership.setting)
      == Stakes { figures: preview.stale_count(), hours: preview.plan.total }
  }
}

// The notebook as it would be if every run had read the right values from the start.
fn put_right(take book: Notebook) -> Notebook {
  for edit record in book.runs {
    for edit it in record.readings { it.value = it.corrected(book.corrections).value }
  }

  Notebook { ..book, corrections: [] }
}

test "what rests on a value takes the hours of one plan, whichever redos it comes from" (
  sketch: Sketch,
  history: History,
  picks: List<Pick>,
) {
  set_time_limit(2m)
  var book = lived(sketch, history)
  sources = book.runs.filter(it => it.redoes is not none).map(it => Source { run: it.name })
    + picks.map(it => pick(book.runs.reversed(), it))
  book.figures = List.filled_by(sources.size, at => Figure { name: "{at}", sources: [sources[at]] })
  today = Study(book).audit
  for readership in ancestry.all_values(ancestry.all_uses(book)) {
    (suspect, right) = (readership.setting, readership.setting.corrected(book.corrections))
    alone = Notebook { ..book, corrections: [suspect.suspicion()] }
    resting = book.figures.filter(it => replay.figures(alone, [it]).is_stale)
    once = study.supposing(put_right(Notebook { ..book, figures: resting }), right.suspicion())
    found = Stakes(today, book.figures, suspect)
    expect found.figures == resting.size and found.hours <= once.plan.total

    // That plan also redoes what rests on another value which is put right to the same one.
    read = replay.figures(book, resting).read.keys()
    alike =
      read.map(((name, value)) => Setting { name, value: value.usual }.corrected(book.corrections))
    if alike.count(it => right.suspicion().applies_to(it)) <= 1 {
      expect found.hours == once.plan.total
    }
  }
}

test "the copies that match are a preview's, whether or not they're worked out again" (
  sketch: Sketch,
  history: History,
  exemptions: List<u8>,
) {
  set_time_limit(2m)
  book = exempting(lived(sketch, history), exemptions)
  today = Study(book).audit
  for readership in ancestry.all_values(ancestry.all_uses(book)) {
    preview = study.supposing(book, readership.setting.corrected(book.corrections).suspicion())
    expect matching_copies(today, readership.setting) == preview.audit.oldest
  }
}
