import ./drafts { Row, RunDraft }
import ./example
import ./lineage { Lineage }
import ./samples { Few, Sketch, sketched }
import ./settings { Setting }
import ./study { Study }

fn answers(book: Notebook) -> List<(Bool, Int)> {
  Study(book).verdicts.map(it => (it.is_stale, it.hours.units))
}

test "renaming a run, and swapping its states' names, changes no verdict" (
  sketch: Sketch,
  choice: u8,
) {
  var book = sketched(sketch)
  original = copy book.runs[choice % book.runs.size]
  var renamed = Run { ..original, name: "renamed" }, state_names = Map<Text, Text>()
  for at, state in original.states {
    renamed.states[at].name = original.states[(at + 1) % original.states.size].name
    state_names[state.name] = renamed.states[at].name
  }

  _ = apply(edit book, it => save_run(edit it, original, renamed, state_names))
  expect answers(book) == answers(sketched(sketch))
}

type StateEdit = keep | remove | retype | rename(Few)

// The hour of its run that each link in the notebook points to.
fn linked_hours(book: Notebook) -> List<Int> {
  links = book.runs.filter_map(it => it.resumed_from) + book.figures.flat_map(it => it.sources)
  Lineage(book.runs).locate_all(links).map(point => point.hour.units)
}

test "no edit of a run's states moves what was made from them to another hour" (
  sketch: Sketch,
  choice: u8,
  state_edits: List<StateEdit>,
) {
  var book = sketched(sketch)
  original = copy book.runs[choice % book.runs.size]
  var draft = RunDraft { ..RunDraft.of(original), states: [] }
  var is_any_removed = false
  for at, row in RunDraft.of(original).states {
    match state_edits.get(at) else :keep {
      :keep => draft.states.push(row)
      :remove => is_any_removed = true
      :retype => draft.states.push(Row { name: row.name, hour: row.hour })
      :rename(other) =>
        draft.states.push(Row { ..row, name: original.states[other % original.states.size].name })
    }
  }

  (run, state_names) = (draft.to_run(), draft.state_names())
  _ = apply(edit book, it => save_run(edit it, original, run, state_names)) catch _ {
    expect is_any_removed or Set.of(run.states.map(it => it.name)).size < run.states.size
    return
  }

  expect linked_hours(book) == linked_hours(sketched(sketch))
}

test "a right value that turns out wrong is replaced, in that setting alone" {
  var book = example.thesis()
  correct(edit book, Correction { setting: "wind_energy", wrong: "0", right: "1e51" })
  correct(edit book, Correction { setting: "supernova_energy", wrong: "0", right: "3" })
  correct(edit book, Correction { setting: "supernova_energy", wrong: "10e50", right: "2e51" })
  withdraw(edit book, Correction { setting: "supernova_energy", wrong: "0", right: "3" })
  problems.validate(book)
  wrong = book.corrections.map(it => Setting { name: it.setting, value: it.wrong })
  expect wrong.map(it => "{it.label()} → {it.corrected(book.corrections).value}") == [
    "supernova_energy = 1e50 → 2e51",
    "wind_energy = 0 → 1e51",
    "supernova_energy = 10e50 → 2e51",
  ]
}
