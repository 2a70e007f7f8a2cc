import ./example
import ./samples { Sketch, sketched }
import ./study { Study }

fn answers(book: Notebook) -> List<(Bool, Int)> {
  Study(book).verdicts.map(it => (it.is_stale, it.hours.units))
}

test "renaming a run, and swapping its states' names, changes no verdict" (
  sketch: Sketch,
  choice: u8,
) {
  var book = sketched(sketch)
  original = copy book.runs[choice % book.runs.size]
  var renamed = Run { ..original, name: "renamed" }, state_names = Map<Text, Text>()
  for at, state in original.states {
    renamed.states[at].name = original.states[(at + 1) % original.states.size].name
    state_names[state.name] = renamed.states[at].name
  }

  _ = apply(edit book, it => save_run(edit it, original, renamed, state_names))
  expect answers(book) == answers(sketched(sketch))
}

test "a right value that turns out wrong is replaced, in that setting alone" {
  var book = example.thesis()
  correct(edit book, Correction { setting: "wind_energy", wrong: "0", right: "1e51" })
  correct(edit book, Correction { setting: "supernova_energy", wrong: "0", right: "3" })
  correct(edit book, Correction { setting: "supernova_energy", wrong: "10e50", right: "2e51" })
  withdraw(edit book, Correction { setting: "supernova_energy", wrong: "0", right: "3" })
  expect book.corrections.map(it => it.label())
    == ["supernova_energy 1e50 → 2e51", "wind_energy 0 → 1e51", "supernova_energy 10e50 → 2e51"]
}
