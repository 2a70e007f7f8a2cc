import ./notebook { Figure, Notebook }
import ./replay
import ./samples { Sketch, reading, run, saved, sketched, whole }
import ./settings { Correction }

// There's one figure for each branch, and none for the end of the trunk.
fn study_correcting(names: [Str]) -> Study {
  reads = [reading("middle", "1", hour: 15), reading("last", "1", hour: 45)]
  Study(Notebook {
    runs: [
      run("trunk", 50, saves: [10, 20, 40], reads: reads),
      run("early", 3, from: saved("trunk", 10), reads: [reading("own", "1")]),
      run("long", 100, from: saved("trunk", 20)),
      run("late", 7, from: saved("trunk", 40)),
    ],
    figures: ["early", "long", "late"].map(name => Figure { name, sources: [whole(name)] }),
    corrections: names.map(setting => Correction { setting, wrong: "1", right: "2" }),
  })
}

test "a branch can begin as soon as its state is remade, before its parent has finished" {
  expect hours_side_by_side(study_correcting(["middle"]).plan) == 10 + 100
}

test "a step names only the values that it will get far enough to read" {
  expect jobs(study_correcting(["middle", "last"]))[0].changes == ["middle = 2"]
}

test "a step isn't for a figure that takes only the sound part of its run" {
  expect jobs(study_correcting(["middle", "own"]))[0].figures == ["long", "late"]
}

test "a state that two steps restart from is listed once" {
  expect restarts(study_correcting(["middle", "own"]).plan) == [saved("trunk", 10)]
}

test "the jobs, the restarts and the time side by side agree with a replay" (sketch: Sketch) {
  book = sketched(sketch)
  findings = Study(book)
  ticked = book.figures.filter(it => not it.is_skipped)
  together = replay.figures(book, ticked)
  expect Set.of(jobs(findings).map(job => job.run)) == together.stale_runs
  for job in jobs(findings) {
    waiting = ticked.filter(it => replay.figures(book, [it]).stale_runs.has(job.run))
    expect job.figures == waiting.map(it => it.name)
    expect job.hours.units == together.lost.count(moment => book.runs[moment.0].name == job.run)
  }

  expect restarts(findings.plan).all(source => not replay.up_to(book, source).is_stale)

  longest = ticked.flat_map(it => it.sources).map(it => replay.up_to(book, it).lost.size).max()
  expect hours_side_by_side(findings.plan).units == (longest else 0)

  stale = book.runs.map(it => it.name).filter(name => replay.up_to(book, whole(name)).is_stale)
  expect left_stale(findings).sorted()
    == stale.filter(name => not together.stale_runs.has(name)).sorted()
}
