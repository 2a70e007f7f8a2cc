import ./drafts { RunDraft }
import ./samples { Few, reading, run }

table Name | plain: Str  | spaced: Str {
  energy   | "sn_energy" | "sn energy"
  step     | "time_step" | "time step"
  size     | "box_size"  | "box size"
}

// Each but the first gets a line handed back.
type Flaw = fine | comment | spaced_name | no_value | no_name | nonsense

data Line { name: Name, value: Few, flaw: Flaw }

// A path, whose last slash only a namelist takes away.
fn Line.meant(self) -> Setting { Setting { name: @name.plain, value: "runs/{@value}" } }

fn Line.written(self) -> Text {
  match @flaw {
    :fine => @meant().label()
    :comment => "{@meant().label()}#guess"
    :spaced_name => "{@name.spaced} = {@meant().value}"
    :no_value => @name.plain
    :no_name => "= {@meant().value}"
    :nonsense => "?"
  }
}

fn rows(draft: RunDraft) -> List<(Text, Text)> {
  filled(draft.readings).map(it => (it.name, it.value)).sorted()
}

fn meant(lines: [Line]) -> Set<(Text, Text)> {
  Set.of(lines.map(it => (it.meant().name, it.meant().value)))
}

fn with_energy() -> RunDraft {
  RunDraft.of(run("a", 9, reads: [reading("sn_energy", "old")]))
}

fn take_all(edit draft: RunDraft, lines: [Text]) -> Bool {
  draft.box.set_text(lines.join("\n"))
  draft.take_pasted() catch _ { return false }
  true
}

// Pastes the lines, and mends those that are handed back, one at a time.
fn paste_and_mend(edit draft: RunDraft, lines: [Line], order: [Few]) {
  var left = lines.filter(it => it.flaw != :fine)
  expect take_all(edit draft, lines.map(it => it.written())) == left.is_empty()
  for turn in 0..left.size {
    at = (order.get(turn) else 0) % left.size
    left[at].flaw = :fine
    expect take_all(edit draft, left.map(it => it.written())) == (left.size == 1)
    left.remove(at)
  }
}

test "each line of a paste is in a row, however it's mended, and in any order" (
  lines: List<Line>,
  order: List<Few>,
) {
  var draft = with_energy()
  paste_and_mend(edit draft, lines, order)
  expect Set.of(rows(draft).filter(it => it.1 != "old")) == meant(lines)

  // The row that was there is updated, unless the paste repeats its name, which is refused anyway.
  count = lines.count(it => it.name == :energy)
  if count < 2 { expect rows(draft).has(("sn_energy", "old")) == (count == 0) }
}

test "a paste updates the rows of one that's finished" (first: List<Line>, second: Line) {
  var draft = RunDraft.blank()
  others = first.filter(it => it.name != second.name)
  paste_and_mend(edit draft, others + [Line { ..second, value: (second.value + 1) % 6 }], [])
  paste_and_mend(edit draft, [second], [])
  expect Set.of(rows(draft)) == meant(others + [second])
}

test "a mended line is in a namelist if the line that was handed back was" (line: Line) {
  if line.flaw is not :comment | :spaced_name { return }
  (before, value) = each(("&io", line.meant().value), ("&io\n/", "{line.meant().value}/"))
  var draft = RunDraft.blank()
  expect not take_all(edit draft, [before, "{line.written()}/"])
  expect not take_all(edit draft, [copy draft.box.text])
  expect take_all(edit draft, ["{line.meant().label()}/"])
  expect rows(draft) == [(line.name.plain, value)]
}

test "a file that's put right and given again doesn't repeat its other rows" {
  var draft = RunDraft.blank()
  expect not take_all(edit draft, ["a = 1", "b = 2#guess"])
  expect take_all(edit draft, ["a = 1", "b = 2"])
  expect rows(draft) == [("a", "1"), ("b", "2")]
}

test "a mended line doesn't overwrite a row that was typed since its paste" {
  var draft = RunDraft.blank()
  expect not take_all(edit draft, ["b = 2#guess"])
  draft.readings[0] = Row { name: "b", value: "1" }
  expect take_all(edit draft, ["b = 2"])
  expect rows(draft) == [("b", "1"), ("b", "2")]
}

test "a value that's mended in twice doesn't overwrite another" {
  var draft = RunDraft.blank()
  expect not take_all(edit draft, ["b = 1", "b", "= 2"])
  expect not take_all(edit draft, ["b = 2", "= 2"])
  expect take_all(edit draft, ["b = 2"])
  expect Set.of(rows(draft)) == Set.of([("b", "1"), ("b", "2")])
}
