// Writes a finished plan into the notebook. Each step becomes a new run, and the figures move to
// those. The old runs stay, still stale, so that nobody resumes from them by mistake.
import ./hours { Hour }
import ./lineage { Point }
import ./notebook { Notebook, Reading, Run, SavedState, Source }
import ./plan { Step }
import ./staleness { Audit }
import ./study { Study }

// A run can't take no time, though a step that only remakes a state from hour 0 does.
const shortest_run: Hour = 0.01

// A figure that was left out would stay on the old runs, and a later plan for it would then count
// hours that had already been redone.
pub fn can_record(study: Study) -> Bool { study.planned_count() == study.stale_count() }

pub fn record(edit notebook: Notebook) {
  findings = Study(notebook)
  if not can_record(findings) { return }
  audit = findings.audit
  var new_names = Map<Text, Text>()
  for step in findings.plan.steps {
    old_name = audit.lineage.runs[step.run].name
    new_names[old_name] = free_name(notebook, old_name)
    notebook.runs.push(redone(audit, step, new_names))
  }

  for edit figure in notebook.figures {
    figure.sources = figure.sources.map(source => moved(audit, source, new_names))
    figure.settings = figure.settings.map(setting => setting.corrected(audit.corrections))
  }
}

fn free_name(notebook: Notebook, old_name: Str) -> Text {
  var name = "{old_name} (redo)", number = 1
  while notebook.runs.any(run => run.name == name) {
    number += 1
    name = "{old_name} (redo {number})"
  }

  name
}

fn redone(audit: Audit, step: Step, new_names: Map<Text, Text>) -> Run {
  run = audit.lineage.runs[step.run]
  read = run.readings.filter(it => it.hour <= step.until)
  remade = run.states.filter(
    it => it.hour <= step.until and audit.is_stale(Point { run: step.run, hour: it.hour })
  )
  Run {
    name: new_names[run.name],
    hours: max(shortest_run, since_restart(step, step.until)),
    resumed_from: match step.start {
      :scratch => none
      :saved(source, _) | :remade(source, _) => moved(audit, source, new_names)
    },
    readings: read.map(it => Reading {
      name: it.name,
      value: it.setting().corrected(audit.corrections).value,
      hour: since_restart(step, it.hour),
    }),
    states: remade.map(it => SavedState { name: it.name, hour: since_restart(step, it.hour) }),
  }
}

// A setting that was first read before the restart is read again as the new run begins.
fn since_restart(step: Step, hour: Hour) -> Hour { max(0, hour - step.from) }

fn moved(audit: Audit, source: Source, new_names: Map<Text, Text>) -> Source {
  is_stale = audit.lineage.locate(source) is some(point) and audit.is_stale(point)
  if is_stale { Source { ..source, run: new_names[source.run] } } else { source }
}
