import ./notebook { Run, Source }
import ./samples { reading, redoing, run, saved, whole }
import ./settings { Setting }

fn audit() -> Audit {
  lineage = Lineage([
    run("trunk", 30, saves: [10, 20], reads: [reading("dx", "1"), reading("dt", "1.0", hour: 20)]),
    run("before", 5, from: saved("trunk", 10), reads: [reading("dt", "3")]),
    run("tied", 7, from: saved("trunk", 20), saves: [2]),
    run("grandchild", 7, from: saved("tied", 2)),
  ])
  Audit(lineage, [Correction { setting: "dt", wrong: "1", right: "2" }])
}

test "staleness begins at the wrong reading, and passes only to what came after it" {
  expect audit().stale_from == [20, none, 0, 0]
  expect not audit().is_stale(Point { run: 0, hour: 19.99 })
  expect audit().is_stale(Point { run: 0, hour: 20 })
}

test "a figure is stale if any source is, or if it read the wrong value itself" {
  sound = Figure { name: "f", sources: [whole("before"), saved("trunk", 10)] }
  expect not audit().is_figure_stale(sound)
  expect audit().is_figure_stale(Figure { ..sound, sources: [whole("before"), whole("tied")] })
  expect audit().is_figure_stale(Figure { ..sound, settings: [Setting { name: "dt", value: "1" }] })
}

fn attempt(name: Str, dt: Str, saves: [Hour] = [5, 9]) -> Run {
  run(name, 9, saves: saves, reads: [reading("dt", dt, hour: 1)])
}

// Here dt was corrected from 1 to 2, and then to 3.
fn version_of(source: Source, runs: [Run]) -> Source? {
  corrections =
    [("1", "2"), ("2", "3")].map(((wrong, right)) => Correction { setting: "dt", wrong, right })
  checked = Audit(Lineage(runs), corrections)
  checked.sound_version(checked.lineage.output_of(source))?.source
}

test "a copy stands in only if it's sound, matches and is linked" {
  expect version_of(whole("a"), [attempt("a", "1"), redoing("a", attempt("b", "3"))]) == whole("b")
  for other in [
    redoing("a", attempt("b", "2")), redoing("a", attempt("b", "4")), attempt("b", "3"),
  ] {
    expect version_of(whole("a"), [attempt("a", "1"), other]) is none
  }
}

test "the newest sound version is used, for a stale copy too, but a sound state stands for itself" {
  runs = [
    attempt("a", "1"),
    redoing("a", attempt("b", "3")),
    redoing("a", attempt("c", "3", saves: [5])),
    redoing("a", attempt("d", "2")),
  ]
  expect version_of(saved("a", 5), runs) == saved("c", 5)
  expect version_of(saved("d", 5), runs) == saved("c", 5)
  expect version_of(saved("d", 9), runs) == saved("b", 9)
  expect version_of(saved("b", 5), runs) == saved("b", 5)
  expect version_of(whole("b"), [attempt("a", "3"), redoing("a", attempt("b", "1"))]) == whole("a")
}

test "a redo's end stands in for the point where it stopped, unless it saved that state" {
  old_run = attempt("a", "1")
  expect version_of(saved("a", 5), [old_run, redoing("a", attempt("b", "3"), stop: "h5")])
    == saved("b", 5)
  bare = attempt("b", "3", saves: [])
  expect version_of(saved("a", 5), [old_run, redoing("a", bare, stop: "h5")]) == whole("b")
  expect version_of(whole("a"), [old_run, redoing("a", bare, stop: "h5")]) is none
  expect version_of(saved("a", 9), [old_run, redoing("a", bare)]) == whole("b")
  expect version_of(saved("a", 5), [old_run, redoing("a", bare)]) is none
}
