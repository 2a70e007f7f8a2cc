// Writes a finished plan into the notebook. Each step becomes a new run, and the figures move to
// those. The old runs stay, still stale, so that nobody resumes from them by mistake.
import ./hours { Hour }
import ./lineage { Point, has_unique_names, names, saves_in_time }
import ./notebook { Figure, Notebook, Reading, Run, SavedState, Source }
import ./plan { Plan, Step, is_plan_for }
import ./problems { is_well_formed, is_well_formed_run }
import ./staleness { Audit }
import ./study { Study }

part proofs/rerun

// A run can't take no time, though a step that only remakes a state from hour 0 does.
const shortest_run: Hour = 0.01

// A figure that was left out would stay on the old runs, and a later plan for it would then count
// hours that had already been redone.
pub fn can_record(study: Study) -> Bool {
  claim result
    == every verdict in study.verdicts { not (verdict.is_stale and verdict.figure.is_skipped) }

  study.planned_count() == study.stale_count()
}

pub fn record(edit notebook: Notebook) {
  spec was = old notebook

  // Nothing that was recorded is lost, and no new run takes a name that's in use.
  claim was.runs.is_prefix_of(notebook.runs) and notebook.corrections == was.corrections
  claim notebook.figures.size == was.figures.size
  claim every i, figure in was.figures { keeps_choices(notebook.figures[i], figure) }
  claim if has_unique_names(was.runs) { has_unique_names(notebook.runs) }

  // A sound figure isn't touched.
  claim if Study(was) returns findings {
    every i, figure in was.figures {
      findings.verdicts[i].is_stale or notebook.figures[i] == figure
    }
  }

  claim if is_well_formed(was) and Study(was) returns findings {
    if can_record(findings) { is_carried_out(notebook, was, findings) } else { notebook == was }
  }

  findings = Study(notebook)
  if not can_record(findings) { return }
  audit = findings.audit
  new_names = add_runs(edit notebook.runs, audit, findings.plan)
  notebook.figures = findings.verdicts.map(it => if it.is_stale {
    made_again(audit, it.figure, new_names)
  } else {
    it.figure
  })

  proof if is_well_formed(was) { renaming_carries_out(notebook, was, findings, new_names) }
}

// Gives the new name of each run that was redone.
fn add_runs(edit runs: List<Run>, audit: Audit, done: Plan) -> Map<Text, Text> {
  spec count = (old runs).size

  proved require done.steps.all(step => step.run < audit.lineage.runs.size)
  claim (old runs).is_prefix_of(runs)
  claim if has_unique_names(old runs) { has_unique_names(runs) }
  claim if has_unique_names(audit.lineage.runs) {
    are_redone(runs[count..], audit, done.steps, result)
  }

  var new_names = Map<Text, Text>()
  for at, step in done.steps {
    invariant if has_unique_names(audit.lineage.runs) {
      every later in at..done.steps.size {
        not new_names.has(audit.lineage.runs[done.steps[later].run].name)
      }
    }

    invariant if has_unique_names(audit.lineage.runs) {
      are_redone(runs[count..], audit, done.steps[..at], new_names)
    }

    old_name = audit.lineage.runs[step.run].name
    new_names[old_name] = free_name(runs, old_name)
    runs.push(redone(audit, step, new_names))
  }

  new_names
}

fn made_again(audit: Audit, figure: Figure, new_names: Map<Text, Text>) -> Figure {
  claim keeps_choices(result, figure) and is_renamed(result, figure, audit, new_names)

  Figure {
    ..figure,
    sources: figure.sources.map(source => moved(audit, source, new_names)),
    settings: figure.settings.map(setting => setting.corrected(audit.corrections)),
  }
}

fn free_name(runs: [Run], old_name: Str) -> Text {
  claim every run in runs { run.name != result }

  var name = "{old_name} (redo)", number = 1
  while runs.any(run => run.name == name) {
    number += 1
    name = "{old_name} (redo {number})"
  }

  name
}

fn redone(audit: Audit, step: Step, new_names: Map<Text, Text>) -> Run {
  claim is_redone(result, audit, step, new_names)

  run = audit.lineage.runs[step.run]
  read = run.readings.filter(it => it.hour <= step.until)
  remade = run.states.filter(
    it => it.hour <= step.until and audit.is_stale(Point { run: step.run, hour: it.hour })
  )
  Run {
    name: new_names[run.name],
    hours: max(shortest_run, since_restart(step, step.until)),
    resumed_from: match step.start {
      :scratch => none
      :saved(source, _) | :remade(source, _) => moved(audit, source, new_names)
    },
    readings: read.map(it => Reading {
      name: it.name,
      value: it.setting().corrected(audit.corrections).value,
      hour: since_restart(step, it.hour),
    }),
    states: remade.map(it => SavedState { name: it.name, hour: since_restart(step, it.hour) }),
  }
}

// A setting that was first read before the restart is read again as the new run begins.
fn since_restart(step: Step, hour: Hour) -> Hour { max(0, hour - step.from) }

fn moved(audit: Audit, source: Source, new_names: Map<Text, Text>) -> Source {
  claim is_moved(result, source, audit, new_names)

  is_stale = audit.lineage.locate(source) is some(point) and audit.is_stale(point)
  if is_stale { Source { ..source, run: new_names[source.run] } } else { source }
}
