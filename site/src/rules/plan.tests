import ./lineage { Lineage }
import ./notebook { Run }
import ./samples { reading, redoing, run, saved, whole }
import ./settings { Correction }

fn plan_for(setting: Str, sources: [Source]) -> Plan {
  reads = [reading("first", "1"), reading("middle", "1", hour: 25), reading("tied", "1", hour: 20)]
  lineage = Lineage([
    run("trunk", 50, saves: [20, 40, 10, 30], reads: reads),
    run("left", 7, from: saved("trunk", 30), saves: [3], reads: [reading("own", "1")]),
    run("right", 100, from: saved("trunk", 40)),
  ])
  Plan.for_figures(Audit(lineage, [Correction { setting, wrong: "1", right: "2" }]), [
    Figure { name: "f", sources },
  ])
}

test "a shared run is counted once, as far as it's needed" {
  expect plan_for("middle", [whole("left")]).total == 10 + 7
  expect plan_for("middle", [whole("right")]).total == 20 + 100
  expect plan_for("middle", [whole("left"), whole("right"), whole("left")]).total == 20 + 7 + 100
}

test "the restart is the latest sound state, in whatever order the states were listed" {
  steps = plan_for("middle", [whole("left")]).steps
  expect steps[0].start is :saved(source, _) and source == saved("trunk", 20)
  expect steps[1].start is :remade(source, _) and source == saved("trunk", 30)
}

test "a state that was saved in the hour of the wrong reading isn't trusted" {
  expect plan_for("tied", [whole("trunk")]).steps.map(step => step.from) == [10]
}

test "a run with no sound state restarts from its parent's, or else from scratch" {
  expect plan_for("own", [whole("left")]).steps is [step]
    and step.start is :saved(source, _)
    and source == saved("trunk", 30)
  expect plan_for("first", [whole("trunk")]).steps
    == [Step { run: 0, start: :scratch, from: 0, until: 50 }]
}

test "sound targets need nothing, even if their run goes stale later" {
  expect plan_for("middle", [saved("trunk", 20)]).steps.is_empty()
  expect plan_for("middle", []).total == 0
}

// The trunk read dt = 1 at hour 5, which was corrected to 2, and then to 3.
fn steps_after(added: [Run], sources: [Source]) -> List<Text> {
  trunk = run("trunk", 50, saves: [10, 20, 30, 40], reads: [reading("dt", "1", hour: 5)])
  lineage = Lineage([trunk, run("branch", 7, from: saved("trunk", 30))] + added)
  corrections =
    [("1", "2"), ("2", "3")].map(((wrong, right)) => Correction { setting: "dt", wrong, right })
  steps = Plan.for_figures(Audit(lineage, corrections), [Figure { name: "f", sources }]).steps
  steps.map(step => {
    start = match step.start {
      :scratch => "scratch"
      :saved(source, _) => source.label()
      :remade(source, _) => "a new {source.label()}"
    }

    "{lineage.runs[step.run].name}: {hours.short(step.hours())} from {start}"
  })
}

fn redo(dt: Str, saves: [Hour], stop: Text?) -> Run {
  redoing("trunk", run("redo", 45, saves: saves, reads: [reading("dt", dt, hour: 5)]), stop: stop)
}

test "a step restarts from a sound version, and takes the old run's hours from there" {
  expect steps_after([redo("3", [10, 20], "h20")], [whole("branch")])
    == ["trunk: 10 h from redo › h20", "branch: 7 h from a new trunk › h30"]
  expect steps_after([redo("3", [30], "h30")], [whole("branch"), saved("trunk", 30)])
    == ["branch: 7 h from redo › h30"]
}

test "a step restarts no later than the first point that it must remake" {
  expect steps_after([redo("3", [10, 30], "h30")], [saved("trunk", 20), whole("trunk")])
    == ["trunk: 40 h from redo › h10"]
}

test "a run and its stale redo aren't both done again" {
  twig = run("twig", 2, from: saved("redo", 20))
  expect steps_after([redo("2", [20, 30], "h30"), twig], [whole("twig"), whole("redo")])
    == ["trunk: 30 h from scratch", "twig: 2 h from a new trunk › h20"]
}
