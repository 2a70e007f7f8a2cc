import ./lineage { Lineage }
import ./samples { reading, run, saved, whole }
import ./settings { Correction }

fn plan_for(setting: Str, sources: [Source]) -> Plan {
  reads = [reading("first", "1"), reading("middle", "1", hour: 25), reading("tied", "1", hour: 20)]
  lineage = Lineage([
    run("trunk", 50, saves: [20, 40, 10, 30], reads: reads),
    run("left", 7, from: saved("trunk", 30), saves: [3], reads: [reading("own", "1")]),
    run("right", 100, from: saved("trunk", 40)),
  ])
  Plan(
    Audit(lineage, [Correction { setting, wrong: "1", right: "2" }]),
    lineage.locate_all(sources),
  )
}

test "a shared run is counted once, as far as it's needed" {
  expect plan_for("middle", [whole("left")]).total == 10 + 7
  expect plan_for("middle", [whole("right")]).total == 20 + 100
  expect plan_for("middle", [whole("left"), whole("right"), whole("left")]).total == 20 + 7 + 100
}

test "the restart is the latest sound state, in whatever order the states were listed" {
  steps = plan_for("middle", [whole("left")]).steps
  expect steps[0].start is :saved(source, _) and source == saved("trunk", 20)
  expect steps[1].start is :remade(source, _) and source == saved("trunk", 30)
}

test "a state that was saved in the hour of the wrong reading isn't trusted" {
  expect plan_for("tied", [whole("trunk")]).steps.map(step => step.from) == [10]
}

test "a run with no sound state restarts from its parent's, or else from scratch" {
  expect plan_for("own", [whole("left")]).steps is [step]
    and step.start is :saved(source, _)
    and source == saved("trunk", 30)
  expect plan_for("first", [whole("trunk")]).steps
    == [Step { run: 0, start: :scratch, from: 0, until: 50 }]
}

test "sound targets need nothing, even if their run goes stale later" {
  expect plan_for("middle", [saved("trunk", 20)]).steps.is_empty()
  expect plan_for("middle", []).total == 0
}
