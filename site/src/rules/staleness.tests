import ./samples { reading, run, saved, whole }
import ./settings { Setting }

fn audit() -> Audit {
  lineage = Lineage([
    run("trunk", 30, saves: [10, 20], reads: [reading("dx", "1"), reading("dt", "1.0", hour: 20)]),
    run("before", 5, from: saved("trunk", 10), reads: [reading("dt", "3")]),
    run("tied", 7, from: saved("trunk", 20), saves: [2]),
    run("grandchild", 7, from: saved("tied", 2)),
  ])
  Audit(lineage, [Correction { setting: "dt", wrong: "1", right: "2" }])
}

test "staleness begins at the wrong reading, and passes only to what came after it" {
  expect audit().stale_from == [20, none, 0, 0]
  expect not audit().is_stale(Point { run: 0, hour: 19.99 })
  expect audit().is_stale(Point { run: 0, hour: 20 })
}

test "a figure is stale if any source is, or if it read the wrong value itself" {
  sound = Figure { name: "f", sources: [whole("before"), saved("trunk", 10)] }
  expect not audit().is_figure_stale(sound)
  expect audit().is_figure_stale(Figure { ..sound, sources: [whole("before"), whole("tied")] })
  expect audit().is_figure_stale(Figure { ..sound, settings: [Setting { name: "dt", value: "1" }] })
}
