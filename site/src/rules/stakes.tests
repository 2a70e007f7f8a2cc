import ./notebook { Notebook }
import ./replay
import ./samples { Name, Sketch, Value, sketched }
import ./settings { Correction }

test "the stakes are what a replay loses to that value alone, in ticked and unticked figures" (
  sketch: Sketch,
  name: Name,
  value: Value,
) {
  only = Correction { setting: name.name, wrong: value.usual, right: "9" }
  book = Notebook { ..sketched(sketch), corrections: [only] }
  found = Stakes(Lineage(book.runs), book.figures, Setting { name: name.name, value: value.padded })
  expect found.figures == book.figures.count(it => replay.figures(book, [it]).is_stale)
  expect found.hours.units == replay.figures(book, book.figures).lost.size
}
