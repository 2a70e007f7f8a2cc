// Short ways to write records, for the other tests.
import ./hours { Hour }
import ./notebook { Figure, Notebook, Reading, Run, SavedState, Source }
import ./settings { Correction, Setting }

// Names from the example.
pub const gas = "Gas and first stars"
pub const gas_redo = "Gas and first stars (redo)"
pub const figure_3 = "Fig. 3 Star formation"
pub const figure_4 = "Fig. 4 UV heating"
pub const figure_5 = "Fig. 5 Feedback on/off"

// Each saved state is named for its hour, as in "h10".
pub fn run(
  name: Str,
  length: Hour,
  from: Source? = none,
  saves: [Hour] = [],
  reads: List<Reading> = [],
) -> Run {
  states = saves.map(hour => SavedState { name: "h{hours.plain(hour)}", hour })
  Run { name, hours: length, resumed_from: from, readings: reads, states }
}

pub fn reading(name: Str, value: Str, hour: Hour = 0) -> Reading { Reading { name, value, hour } }

pub fn exempt(name: Str, value: Str, hour: Hour = 0) -> Reading {
  Reading { name, value, hour, is_exempt: true }
}

pub fn whole(name: Str) -> Source { Source { run: name } }

pub fn saved(name: Str, hour: Int) -> Source { Source { run: name, state: "h{hour}" } }

// Links `redo` to the run called `name`. Its states are copies of those with the same names, and
// its end is a copy of `stop`, or else of the end.
pub fn redoing(name: Str, redo: Run, stop: Text? = none) -> Run {
  Run {
    ..redo,
    redoes: name,
    end_copy_of: Source { run: name, state: stop },
    states: redo.states.map(it => SavedState {
      ..it,
      copy_of: Source { run: name, state: it.name },
    }),
  }
}

// A notebook with one figure for each run.
pub fn plotted(runs: List<Run>) -> Notebook {
  figures = runs.map(it => Figure { name: "Plot of {it.name}", sources: [whole(it.name)] })
  Notebook { runs, figures }
}

// The choices are few, so that ties, shared runs and shared values are common.
pub type Few = Int where 0 <= it <= 5
pub type Name = dt | dx
pub type Spelling = usual | padded | scientific

pub table Value | usual: Str | padded: Str | scientific: Str {
  half          | "0.5"      | "0.50"      | "5e-1"
  five          | "5"        | "05.0"      | "0.5D1"
  fifty         | "50"       | "+50."      | "5E+1"
}

// A run's hours are multiples of its unit.
pub table Unit | hundredths: Int {
  quarter      | 25
  odd          | 7
  least        | 1
}

pub data Written { value: Value, spelling: Spelling }
pub data Pick { run: u8, output: Few }

pub data RunSketch {
  parent: Pick?,
  unit: Unit,
  length: Few,
  saves: List<Few>,
  dt: (Written, Few)?,
  dx: (Written, Few)?,
  rank: Few,
}

pub data FigureSketch { first: Pick, others: List<Pick>, own: (Name, Written)?, is_skipped: Bool }
pub data Mistake { name: Name, wrong: Written, right: Written }
pub data Sketch { runs: List<RunSketch>, figures: List<FigureSketch>, mistakes: List<Mistake> }

// Builds a valid notebook from generated values. A run may be listed before its parent.
pub fn sketched(sketch: Sketch) -> Notebook {
  var runs: List<Run> = [
    run("root", 1.5, saves: [0.4, 1], reads: [reading("dt", "0.5", hour: 0.75)]),
  ]
  for run_sketch in sketch.runs { runs.push(sketched_run(run_sketch, runs)) }

  var figures = List<Figure>()
  for number, figure in sketch.figures {
    var own = List<Setting>()
    if figure.own is some((name, value)) {
      own.push(Setting { name: name.name, value: spelled(value) })
    }

    figures.push(Figure {
      name: "figure {number}",
      sources: [pick(runs, figure.first)] + figure.others.map(it => pick(runs, it)),
      settings: own,
      is_skipped: figure.is_skipped,
    })
  }

  var listed: List<Run> = [runs[0]]
  for at, run_sketch in sketch.runs {
    listed.insert(min(run_sketch.rank, listed.size), runs[at + 1])
  }

  Notebook { runs: listed, figures, corrections: sketched_corrections(sketch.mistakes) }
}

// Makes each of the chosen readings exempt.
pub fn exempting(take book: Notebook, choices: [u8]) -> Notebook {
  for choice in choices {
    (at, read) = pick_reading(book.runs, choice) else continue
    book.runs[at].readings[read].is_exempt = true
  }

  book
}

// Gives the positions of a run and of one of its readings.
pub fn pick_reading(runs: [Run], choice: Int) -> (Int, Int)? {
  var all = List<(Int, Int)>()
  for at, record in runs {
    for read in 0..record.readings.size { all.push((at, read)) }
  }

  if all.is_empty() { none } else { all[choice % all.size] }
}

fn sketched_run(sketch: RunSketch, earlier: [Run]) -> Run {
  var readings = List<Reading>()
  for (name, read) in [("dt", sketch.dt), ("dx", sketch.dx)] {
    (value, at) = read else continue
    readings.push(reading(name, spelled(value), hour: sketch.hour(at)))
  }

  // Two states may have the same hour, and two runs may use one name for different hours.
  var states = List<SavedState>()
  for number, at in sketch.saves {
    states.push(SavedState { name: "s{number}", hour: sketch.hour(at) })
  }

  Run {
    name: "run {earlier.size}",
    hours: sketch.hour(sketch.length + 1),
    resumed_from: sketch.parent.map(choice => pick(earlier, choice)),
    readings,
    states,
  }
}

// Counts units from the run's start, and goes round again if that passes its end.
fn RunSketch.hour(self, count: Int) -> Hour {
  hours.Hours.units(count % (@length + 2) * @unit.hundredths)
}

// The root's value is always wrong. A mistake that would contradict an earlier one is left out.
fn sketched_corrections(mistakes: [Mistake]) -> List<Correction> {
  var kept: List<Correction> = [Correction { setting: "dt", wrong: "5e-1", right: "5" }]
  for mistake in mistakes {
    (wrong, right) = (mistake.wrong.value, mistake.right.value)
    contradicts = kept.any(
      it => it.setting == mistake.name.name
        and (meaning(it.wrong) == wrong or meaning(it.wrong) == right)
    )
    if wrong == right or contradicts { continue }
    kept.push(Correction {
      setting: mistake.name.name,
      wrong: spelled(mistake.wrong),
      right: spelled(mistake.right),
    })
  }

  kept
}

pub fn spelled(written: Written) -> Text {
  match written.spelling {
    :usual => written.value.usual
    :padded => written.value.padded
    :scientific => written.value.scientific
  }
}

// Looks a spelling up, so that a model needn't rely on the code that matches them.
pub fn meaning(text: Str) -> Value {
  Value.all.first_where(it => [it.usual, it.padded, it.scientific].has(text))
    else panic("no sketch has this value")
}

pub fn pick(runs: [Run], choice: Pick) -> Source {
  outputs = runs[choice.run % runs.size].outputs()
  outputs[choice.output % outputs.size]
}
