import ./samples { Few }

test "it's still the example only while every run and figure is recorded as it was" (
  at: Few,
  other: Few,
  is_skipped: Bool,
) {
  var book = Notebook { ..thesis(), corrections: [] }
  (book.figures[at].is_skipped, book.figures[at].meant) = (is_skipped, [])
  expect is_thesis(book)

  (tried, run, figure) = (copy book, copy book.runs[other], copy book.figures[other])
  match each(0..7) {
    0 => book.runs[at].hours = run.hours
    1 => book.runs[at].resumed_from = run.resumed_from
    2 => book.runs[at].readings = run.readings
    3 => book.runs[at].states = run.states
    4 => book.figures[at].name = figure.name
    5 => book.figures[at].sources = figure.sources
    else => book.figures[at].settings = figure.settings
  }

  expect is_thesis(book) == (book == tried)
}

test "it's still the example with a reading made exempt" {
  var book = thesis()
  book.runs[2].readings[2].is_exempt = true
  expect is_thesis(book)
}
