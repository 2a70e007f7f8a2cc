// The notebook that a first visit shows: a thesis on dwarf galaxies, in which each supernova was
// given a tenth of the energy that it should have had.
import ./hours { Hour }
import ./notebook { Figure, Notebook, Reading, Run, SavedState, Source }
import ./settings { Correction, Setting }

pub fn thesis() -> Notebook {
  Notebook {
    runs: runs(),
    figures: figures(),
    corrections: [Correction { setting: "supernova_energy", wrong: "1e50", right: "1e51" }],
  }
}

// It's still the example after someone has tried some corrections and boxes on it.
pub fn is_thesis(notebook: Notebook) -> Bool {
  notebook.runs.map(without_exemptions) == runs()
    and notebook.figures.map(without_choices) == figures().map(without_choices)
}

fn without_exemptions(run: Run) -> Run {
  Run { ..run, readings: run.readings.map(it => Reading { ..it, is_exempt: false }) }
}

// Forgets which values are meant, and whether the figure is in the plan.
fn without_choices(figure: Figure) -> Figure { Figure { ..figure, meant: [], is_skipped: false } }

fn runs() -> List<Run> {
  [
    Run {
      name: "Dark matter collapse",
      hours: 96,
      readings: [reading("box_size", "25"), reading("softening", "0.5")],
      states: [state("z20", 32), state("z12", 64), state("z9", 96)],
    },
    Run {
      name: "Core zoom",
      hours: 78,
      resumed_from: Source { run: "Dark matter collapse", state: "z12" },
      readings: [reading("softening", "0.1")],
    },
    Run {
      name: "Gas and first stars",
      hours: 120,
      resumed_from: Source { run: "Dark matter collapse", state: "z9" },
      readings: [
        reading("softening", "0.5"),
        reading("cooling_table", "CLOUDY-17"),
        reading("supernova_energy", "1e50", hour: 72),
      ],
      states: [state("z7", 30), state("z6", 60), state("z5", 90), state("z4", 120)],
    },
    Run {
      name: "Fiducial",
      hours: 84,
      resumed_from: Source { run: "Gas and first stars", state: "z4" },
      readings: [reading("supernova_energy", "1e50"), reading("uv_background", "HM12")],
      states: [state("z2", 36), state("z1", 60)],
    },
    Run {
      name: "Strong UV",
      hours: 72,
      resumed_from: Source { run: "Gas and first stars", state: "z4" },
      readings: [reading("uv_background", "FG20")],
      states: [state("z2", 36)],
    },
    Run {
      name: "Tracer test",
      hours: 40,
      resumed_from: Source { run: "Gas and first stars", state: "z5" },
      readings: [reading("tracers_per_cell", "8")],
    },
    Run {
      name: "No feedback",
      hours: 110,
      resumed_from: Source { run: "Gas and first stars", state: "z6" },
      readings: [reading("supernova_energy", "0", hour: 12), reading("uv_background", "HM12")],
      states: [state("z4", 50)],
    },
  ]
}

fn figures() -> List<Figure> {
  [
    Figure { name: "Fig. 1 Halo growth", sources: [Source { run: "Dark matter collapse" }] },
    Figure {
      name: "Fig. 2 Gas before stars",
      sources: [Source { run: "Gas and first stars", state: "z6" }],
    },
    Figure {
      name: "Fig. 3 Star formation",
      sources: [Source { run: "Fiducial" }],
      settings: [Setting { name: "bin_width", value: "50" }],
    },
    Figure {
      name: "Fig. 4 UV heating",
      sources: [Source { run: "Fiducial" }, Source { run: "Strong UV" }],
      meant: values_of("uv_background", ["HM12", "FG20"]),
    },
    Figure {
      name: "Fig. 5 Feedback on/off",
      sources: [Source { run: "Fiducial", state: "z1" }, Source { run: "No feedback" }],
      meant: values_of("supernova_energy", ["1e50", "0"]),
    },
    Figure { name: "Fig. 6 Core density", sources: [Source { run: "Core zoom" }] },
  ]
}

fn reading(name: Str, value: Str, hour: Hour = 0) -> Reading { Reading { name, value, hour } }

fn state(name: Str, hour: Hour) -> SavedState { SavedState { name, hour } }

fn values_of(name: Str, values: [Str]) -> List<Setting> {
  values.map(value => Setting { name, value })
}
