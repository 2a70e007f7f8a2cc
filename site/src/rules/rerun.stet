// Writes finished work into the notebook. A step becomes a new run, a redo, and a figure that's
// plotted again moves to sound versions. The old runs stay, still stale, so that nobody resumes
// from them by mistake.
import ./copies
import ./hours { Hour }
import ./lineage { Output, Point, has_unique_names, is_output }
import ./notebook { Figure, Notebook, Reading, Run, SavedState, Source }
import ./plan { Step }
import ./problems { is_well_formed_run }
import ./settings { lead_forward }
import ./staleness { Audit, is_lost, is_sound_output, stands_in, used_wrong_value }
import ./study { Study }

part proofs/rerun

// A run can't take no time, though a step that only remakes a state from hour 0 does.
const shortest_run: Hour = 0.01

// The states that a step saves: those that it passes, unless they've been remade already.
fn remade_states(audit: Audit, step: Step) -> List<SavedState> {
  claim step.run < audit.lineage.runs.size
  claim every state: SavedState {
    result.has(state)
      == (audit.lineage.runs[step.run].states.has(state) and is_remade(state, audit, step))
  }

  audit.lineage.runs[step.run].states.filter(
    it => step.from <= it.hour <= step.until
      and not audit.has_sound_version(audit.lineage.state_output(step.run, it))
  )
}

fn planned_stop(audit: Audit, step: Step) -> Output {
  end = audit.lineage.end_output(step.run)
  if step.until == end.point.hour { return end }
  state = remade_states(audit, step).first_where(it => it.hour == step.until)
    else panic("a step stops at a state that it remakes, or at its run's end")
  audit.lineage.state_output(step.run, state)
}

// How far a step may have got, in order, ending with its planned stop. One that waits hasn't begun.
pub fn stops(audit: Audit, step: Step) -> List<Output> {
  claim result.is_empty() == (step.start is :remade(_, _))
  claim every stop in result { stop.point.run == step.run }

  if step.start is :remade(_, _) { return [] }
  early = remade_states(audit, step).filter(it => it.hour < step.until).sorted_by(it => it.hour)
  early.map(it => audit.lineage.state_output(step.run, it)) + [planned_stop(audit, step)]
}

// Records a step as done up to `stop`. Nothing changes unless that's one of the plan's `stops`.
pub fn record_step(edit notebook: Notebook, stop: Output) {
  spec was = old notebook

  // No figure moves, and nothing that was recorded is lost.
  claim notebook == Notebook { ..was, runs: notebook.runs } and was.runs.is_prefix_of(notebook.runs)
  claim if has_unique_names(was.runs) { has_unique_names(notebook.runs) }
  claim if has_unique_names(was.runs) and Study(was) returns findings {
    if findings.plan.step_of(stop.point.run) is some(step)
        and stops(findings.audit, step).has(stop) {
      are_redos_of(notebook.runs[was.runs.size..], findings.audit, [
        Step { ..step, until: stop.point.hour },
      ])
    } else {
      notebook == was
    }
  }

  findings = Study(notebook)
  step = findings.plan.step_of(stop.point.run) else return
  if not stops(findings.audit, step).has(stop) { return }
  add_runs(edit notebook.runs, findings.audit, [Step { ..step, until: stop.point.hour }])
}

// Records that a figure was plotted again. Nothing changes unless it's ready to plot.
pub fn record_plot(edit notebook: Notebook, name: Str) {
  spec was = old notebook

  claim notebook == Notebook { ..was, figures: notebook.figures }
  claim notebook.figures.size == was.figures.size
  claim if Study(was) returns findings {
    every i, figure in was.figures {
      if figure.name == name and findings.verdicts[i].is_ready() {
        is_made_again(notebook.figures[i], figure, findings.audit)
      } else {
        notebook.figures[i] == figure
      }
    }
  }

  findings = Study(notebook)
  notebook.figures = findings.verdicts.map(it => if it.figure.name == name and it.is_ready() {
    made_again(findings.audit, it.figure)
  } else {
    it.figure
  })
}

// Marks the whole plan as done: each step in turn, and then each stale figure that's ticked.
pub fn record_plan(edit notebook: Notebook) {
  spec was = old notebook

  // Nothing that was recorded is lost, and no new run takes a name that's in use.
  claim was.runs.is_prefix_of(notebook.runs) and notebook.corrections == was.corrections
  claim notebook.figures.size == was.figures.size
  claim if has_unique_names(was.runs) { has_unique_names(notebook.runs) }

  // The steps are recorded as planned. Any that may be shortened on the way are planned again.
  claim if Study(was) returns before and count_unaffected(before) returns count {
    begins_with_redos(notebook.runs[was.runs.size..], before, count)
  }

  // A figure that's sound or unticked isn't touched, and the others are made from the new runs.
  claim if Study(was) returns before
      and Study(Notebook { ..was, runs: notebook.runs }) returns after {
    after.plan.steps.is_empty() and every i, figure in was.figures {
      if before.verdicts[i].is_planned() {
        is_made_again(notebook.figures[i], figure, after.audit)
      } else {
        notebook.figures[i] == figure
      }
    }
  }

  var findings = Study(notebook)
  spec first = findings
  verdicts = copy findings.verdicts
  while not findings.plan.steps.is_empty() {
    invariant if Study(Notebook { ..was, runs: notebook.runs }) returns latest {
      identical(findings, latest)
    }

    // Each round only adds runs.
    invariant was.runs.is_prefix_of(notebook.runs)
    invariant if count_unaffected(first) returns recorded {
      (notebook.runs == was.runs and identical(findings, first))
        or begins_with_redos(notebook.runs[was.runs.size..], first, recorded)
    }

    count = findings.plan.steps.size
    add_runs(edit notebook.runs, findings.audit, findings.plan.steps[..count_unaffected(findings)])
    findings = Study(notebook)
    if findings.plan.steps.size >= count { panic("a step that's recorded leaves the plan") }
  }

  notebook.figures = verdicts.map(it => if it.is_planned() {
    made_again(findings.audit, it.figure)
  } else {
    it.figure
  })
}

// How many steps can be recorded before planning again. Recording one changes no other, except
// that if a run and its redo both have a step, the first one's copies may shorten the second.
fn count_unaffected(findings: Study) -> Size {
  claim result <= findings.plan.steps.size
  claim if findings.plan.steps.all(step => findings.audit.lineage.redoes[step.run] is none) {
    result == findings.plan.steps.size
  }

  runs = findings.plan.steps.map(step => copies.first_attempt(findings.audit.lineage, step.run))
  for at, run in runs {
    if runs[at + 1..].has(run) { return at + 1 }
  }

  runs.size
}

fn add_runs(edit runs: List<Run>, audit: Audit, done: [Step]) {
  spec count = (old runs).size

  proved require done.all(step => step.run < audit.lineage.runs.size)
  claim (old runs).is_prefix_of(runs)
  claim if has_unique_names(old runs) { has_unique_names(runs) }
  claim are_redos_of(runs[count..], audit, done)

  var new_names = Map<Size, Text>()
  for at, step in done {
    invariant every run, name in new_names {
      any earlier in 0..at {
        done[earlier].run == run and runs[count + earlier].name == name
      }
    }

    origin: Source? = match step.start {
      :scratch => none
      :saved(source, _) => source
      :remade(source, point) => Source { ..source, run: new_names[point.run] }
    }

    name = free_name(runs, audit.lineage.runs[step.run].name)
    runs.push(redo_for(audit, step, name, origin))
    new_names[step.run] = name
  }
}

fn made_again(audit: Audit, figure: Figure) -> Figure {
  claim is_made_again(result, figure, audit)

  versions = figure.sources.map(
    source => audit.sound_version(audit.lineage.output_of(source))
      else panic("a figure is plotted only when it's ready")
  )
  prove every i, source in figure.sources {
    audit.lineage.locate(source) is some(point)
      and stands_in(audit, versions[i], Output { source, point })
  }

  Figure {
    ..figure,
    sources: versions.map(version => version.source),
    settings: figure.settings.map(setting => setting.corrected(audit.corrections)),
  }
}

fn free_name(runs: [Run], old_name: Str) -> Text {
  claim every run in runs { run.name != result }

  var name = "{old_name} (redo)", number = 1
  while runs.any(run => run.name == name) {
    number += 1
    name = "{old_name} (redo {number})"
  }

  name
}

fn redo_for(audit: Audit, step: Step, name: Str, resumed_from: Source?) -> Run {
  claim result.name == name
    and result.resumed_from == resumed_from
    and retraces(result, audit, step)

  run = audit.lineage.runs[step.run]
  read = run.readings.filter(it => it.hour <= step.until)
  Run {
    name,
    hours: max(shortest_run, since_restart(step, step.until)),
    resumed_from,
    readings: read.map(it => Reading {
      name: it.name,
      value: it.corrected(audit.corrections).value,
      hour: since_restart(step, it.hour),
      is_exempt: it.is_exempt,
    }),
    states: remade_states(audit, step).map(it => SavedState {
      name: it.name,
      hour: since_restart(step, it.hour),
      copy_of: Source { run: run.name, state: it.name },
    }),
    redoes: run.name,
    end_copy_of: planned_stop(audit, step).source,
  }
}

// A setting that was first read before the restart is read again as the new run begins.
fn since_restart(step: Step, hour: Hour) -> Hour { max(0, hour - step.from) }
