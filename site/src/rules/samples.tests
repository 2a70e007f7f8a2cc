// Short ways to write records, for the other tests.
import ./hours { Hour }
import ./notebook { Figure, Notebook, Reading, Run, SavedState, Source }
import ./settings { Correction }

// Each saved state is named for its hour, as in "h10".
pub fn run(
  name: Str,
  length: Hour,
  from: Source? = none,
  saves: [Hour] = [],
  reads: List<Reading> = [],
) -> Run {
  states = saves.map(hour => SavedState { name: "h{hours.plain(hour)}", hour })
  Run { name, hours: length, resumed_from: from, readings: reads, states }
}

pub fn reading(name: Str, value: Str, hour: Hour = 0) -> Reading { Reading { name, value, hour } }

pub fn whole(name: Str) -> Source { Source { run: name } }

pub fn saved(name: Str, hour: Int) -> Source { Source { run: name, state: "h{hour}" } }

// The numbers are few, so that ties and shared runs are common.
pub type Few = Int where 0 <= it <= 5
pub data RunSketch { parent: (u8, Few)?, saves: Set<Few>, dt: (Few, Few)?, dx: (Few, Few)? }

// Builds a valid notebook from generated values. Its runs are listed children first.
pub fn sketched(run_sketches: [RunSketch], figure_sketches: [List<(u8, Few)>]) -> Notebook {
  var runs: List<Run> = [run("root", 5, saves: [2, 4], reads: [reading("dt", "0", hour: 3)])]
  for sketch in run_sketches {
    var reads = List<Reading>()
    if sketch.dt is some((value, at)) { reads.push(reading("dt", "{value}", hour: hour_of(at))) }
    if sketch.dx is some((value, at)) { reads.push(reading("dx", "{value}", hour: hour_of(at))) }
    var saves = List<Hour>()
    for at in sketch.saves { saves.push(hour_of(at)) }
    from = sketch.parent.map(choice => pick(runs, choice))
    runs.push(run("run {runs.size}", 5, from: from, saves: saves, reads: reads))
  }

  var figures = List<Figure>()
  for number, choices in figure_sketches {
    if choices.is_empty() { continue }
    figures.push(Figure { name: "figure {number}", sources: choices.map(it => pick(runs, it)) })
  }

  corrections: List<Correction> = [
    Correction { setting: "dt", wrong: "0", right: "1" },
    Correction { setting: "dx", wrong: "5", right: "9" },
  ]
  Notebook { runs: runs.reversed(), figures, corrections }
}

fn hour_of(count: Few) -> Hour { hours.Hours.units(count * 100) }

fn pick(runs: [Run], choice: (u8, Few)) -> Source {
  outputs = runs[choice.0 % runs.size].outputs()
  outputs[choice.1 % outputs.size]
}
