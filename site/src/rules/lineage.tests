import ./samples { run, saved, whole }

test "a run may be recorded before its parent" {
  lineage = Lineage([run("child", 5, from: saved("parent", 4)), run("parent", 9, saves: [4])])
  expect lineage.runs.map(it => it.name) == ["parent", "child"]
  expect lineage.origins == [none, Point { run: 0, hour: 4 }]
}

test "a redo may be recorded before the run that it redoes" {
  lineage = Lineage([Run { ..run("again", 9), redoes: "first" }, run("first", 9)])
  expect lineage.runs.map(it => it.name) == ["first", "again"]
  expect lineage.redoes == [none, 0]
}

test "a missing state or a loop is refused" {
  expect Lineage([run("a", 9), run("b", 5, from: saved("a", 4))]) fails Orphan { run: "b" }
  expect Lineage([run("a", 9, from: saved("a", 4), saves: [4])]) fails Orphan { run: "a" }
  a = run("a", 9, from: saved("b", 4), saves: [4])
  b = run("b", 9, from: saved("a", 4), saves: [4])
  expect Lineage([a, b]) fails Orphan { .. }
}

test "ancestry stops where a run branched off, and leaves out its siblings" {
  lineage = Lineage([
    run("trunk", 30, saves: [10, 20]),
    run("early", 5, from: saved("trunk", 10)),
    run("late", 7, from: saved("trunk", 20)),
  ])
  expect lineage.reach(lineage.locate_all([whole("early")])) == [10, 5, none]
  expect lineage.reach(lineage.locate_all([whole("late"), whole("early")])) == [20, 5, 7]
  expect lineage.reach([]) == [none, none, none]
}
