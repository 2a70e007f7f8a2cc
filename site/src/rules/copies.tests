import ./notebook { Reading, Run }
import ./samples { exempt, reading, redoing, run, saved }

fn correction(wrong: Str, right: Str) -> Correction { Correction { setting: "dt", wrong, right } }

// "b" resumed from "a", and first read dt at hour 5.
fn old_runs() -> List<Run> {
  reads = [reading("dx", "7"), reading("dt", "1", hour: 5)]
  [
    run("a", 9, saves: [2, 4], reads: [reading("seed", "3")]),
    run("b", 9, from: saved("a", 4), saves: [3, 6], reads: reads),
  ]
}

fn redo(reads: List<Reading>, from: Source? = saved("a", 4)) -> Run {
  redoing("b", run("c", 9, from: from, saves: [3, 6], reads: reads))
}

fn matching(added: [Run], corrections: [Correction] = [correction("1", "2")]) -> List<Text> {
  oldest_versions(Lineage(old_runs() + added), corrections)
    .map((newer, older) => "{newer.source.label()} = {older.source.label()}")
}

const all: List<Text> = ["c = b", "c › h3 = b › h3", "c › h6 = b › h6"]

test "a copy matches while the same values lie behind it, once both are corrected" {
  put_right = redo([reading("dx", "7.0"), reading("dt", "2", hour: 5)])
  expect matching([put_right]) == all
  expect matching([put_right], corrections: [correction("1", "2"), correction("2", "3")]) == all
  expect matching([put_right], corrections: [correction("1", "3")]) == ["c › h3 = b › h3"]
  expect matching([put_right], corrections: []) == ["c › h3 = b › h3"]
}

test "a value that's missing, added or read before a state spoils the match" {
  expect matching([redo([reading("dt", "2", hour: 5)])]).is_empty()
  expect matching([redo([reading("dx", "7"), reading("dt", "2"), reading("new", "1", hour: 7)])])
    == ["c › h6 = b › h6"]
}

test "values are compared run for run" {
  reads = [reading("dx", "7"), reading("dt", "2", hour: 5)]
  expect matching([redo(reads + [reading("seed", "3")], from: none)]).is_empty()
  twin = run("twin", 9, saves: [4], reads: [reading("seed", "3")])
  expect matching([twin, redo(reads, from: saved("twin", 4))]).is_empty()
  expect matching([redoing("a", twin), redo(reads, from: saved("twin", 4))])[2..] == all
}

test "what was read before a restart counts, and durations don't" {
  resumed = run("c", 50, from: saved("b", 3), saves: [6], reads: [reading("dt", "2", hour: 1)])
  expect matching([redoing("b", resumed)]) == ["c = b", "c › h6 = b › h6"]
}

test "a copy of a copy is a version of the first, unless the one between doesn't match" {
  reads = [reading("dx", "7"), reading("dt", "2", hour: 5)]
  again = redoing("c", run("d", 9, from: saved("a", 4), reads: reads), stop: "h6")
  expect matching([redo(reads), again]) == all + ["d = b › h6"]
  expect matching([redo(reads), again], corrections: []) == ["c › h3 = b › h3", "d = c › h6"]
}

test "an exempt value is compared as it was read" {
  expect matching([redo([reading("dx", "7"), exempt("dt", "1", hour: 5)])]) == ["c › h3 = b › h3"]
  kept = redo([reading("dx", "7"), exempt("dt", "2", hour: 5)])
  expect matching([kept]) == all
  expect matching([kept], corrections: [correction("1", "2"), correction("2", "3")])
    == ["c › h3 = b › h3"]
}
