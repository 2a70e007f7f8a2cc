// What it means for a plan to have been written into the notebook, and why `record` does that.
part of rerun

// There's one new run for each step, and each stale figure is made again from those.
spec fn is_carried_out(now: Notebook, was: Notebook, findings: Study) -> Bool {
  steps = findings.plan.steps
  if now.runs.size != was.runs.size + steps.size { return false }
  added = now.runs[was.runs.size..]
  now.figures.size == findings.verdicts.size
    and (every at, step in steps {
      retraces(added[at], findings.audit, step)
        and resumes_as_planned(added[at], step, findings, added)
    })
    and every i, verdict in findings.verdicts {
      if verdict.is_stale {
        is_made_again(now.figures[i], verdict.figure, findings, added)
      }
    }
}

spec fn keeps_choices(now: Figure, was: Figure) -> Bool {
  now.name == was.name
    and now.meant == was.meant
    and now.varies == was.varies
    and now.is_skipped == was.is_skipped
}

// The new run takes its step's hours. On the way it reads what the old one did, put right, and
// saves each stale state again. It records no other state, which a later plan could restart from.
spec fn retraces(redo: Run, audit: Audit, step: Step) -> Bool {
  opaque
  run = audit.lineage.runs.get(step.run) else return false
  read = run.readings.filter(it => it.hour <= step.until)
  redo.hours.units == max(1, step.until.units - step.from.units)
    and redo.readings.size == read.size
    and (every i, reading in read {
      redo.readings[i].setting() == reading.setting().corrected(audit.corrections)
        and is_same_hour(redo.readings[i].hour, reading.hour, step)
    })
    and (every again in redo.states {
      any state in run.states {
        again.name == state.name
          and state.hour <= step.until
          and audit.is_stale(Point { run: step.run, hour: state.hour })
          and is_same_hour(again.hour, state.hour, step)
      }
    })
    and every state in run.states {
      if state.hour <= step.until and audit.is_stale(Point { run: step.run, hour: state.hour }) {
        any again in redo.states {
          again.name == state.name and is_same_hour(again.hour, state.hour, step)
        }
      }
    }
}

spec fn is_same_hour(now: Hour, was: Hour, step: Step) -> Bool {
  step.from.units + now.units == max(step.from.units, was.units)
}

spec fn resumes_as_planned(redo: Run, step: Step, findings: Study, added: [Run]) -> Bool {
  match step.start {
    :scratch => redo.resumed_from is none
    :saved(source, _) => redo.resumed_from == source
    :remade(source, _) =>
      redo.resumed_from is some(now) and takes_same_moment(now, source, findings, added)
  }
}

spec fn is_made_again(now: Figure, was: Figure, findings: Study, added: [Run]) -> Bool {
  opaque
  has_settings_put_right(now, was, findings.audit)
    and now.sources.size == was.sources.size
    and every i, source in was.sources {
      takes_same_moment(now.sources[i], source, findings, added)
    }
}

spec fn has_settings_put_right(now: Figure, was: Figure, audit: Audit) -> Bool {
  now.settings.size == was.settings.size
    and every i, setting in was.settings { now.settings[i] == setting.corrected(audit.corrections) }
}

// A sound source stays. A stale one moves to the run that redid its own, and takes the same moment,
// counted from the restart.
spec fn takes_same_moment(now: Source, was: Source, findings: Study, added: [Run]) -> Bool {
  point = findings.audit.lineage.locate(was) else return false
  if not findings.audit.is_stale(point) { return now == was }
  now.state == was.state and any at, step in findings.plan.steps {
    step.run == point.run
      and step.from <= point.hour
      and names(added, now, Point { run: at, hour: point.hour - step.from })
  }
}

// The rest is proof. The code only swaps old names for new ones, which these definitions describe.

spec fn is_moved(now: Source, was: Source, audit: Audit, new_names: Map<Text, Text>) -> Bool {
  if audit.lineage.locate(was) is some(point) and audit.is_stale(point) {
    now.state == was.state and new_names.get(was.run) == now.run
  } else {
    now == was
  }
}

spec fn is_renamed(now: Figure, was: Figure, audit: Audit, new_names: Map<Text, Text>) -> Bool {
  has_settings_put_right(now, was, audit)
    and now.sources.size == was.sources.size
    and every i, source in was.sources { is_moved(now.sources[i], source, audit, new_names) }
}

spec fn is_redone(redo: Run, audit: Audit, step: Step, new_names: Map<Text, Text>) -> Bool {
  run = audit.lineage.runs.get(step.run) else return false
  retraces(redo, audit, step) and new_names.get(run.name) == redo.name and match step.start {
    :scratch => redo.resumed_from is none
    :saved(source, _) | :remade(source, _) =>
      redo.resumed_from is some(now) and is_moved(now, source, audit, new_names)
  }
}

spec fn are_redone(added: [Run], audit: Audit, steps: [Step], new_names: Map<Text, Text>) -> Bool {
  added.size == steps.size
    and every at, step in steps { is_redone(added[at], audit, step, new_names) }
}

spec fn has_well_formed_runs(audit: Audit) -> Bool {
  has_unique_names(audit.lineage.runs) and audit.lineage.runs.all(run => is_well_formed_run(run))
}

proof fn renaming_carries_out(
  now: Notebook,
  was: Notebook,
  findings: Study,
  new_names: Map<Text, Text>,
) {
  spec audit = findings.audit
  spec ticked = was.figures.filter(it => not it.is_skipped)
  spec added = now.runs[was.runs.size..]

  require has_well_formed_runs(audit) and is_plan_for(findings.plan, audit, ticked)
  require was.runs.size <= now.runs.size
    and are_redone(added, audit, findings.plan.steps, new_names)
  require now.figures.size == findings.verdicts.size
  require every i, verdict in findings.verdicts {
    if verdict.is_stale {
      ticked.has(verdict.figure)
        and audit.lineage.has_all(verdict.figure.sources)
        and is_renamed(now.figures[i], verdict.figure, audit, new_names)
    }
  }

  claim is_carried_out(now, was, findings)

  prove every at, step in findings.plan.steps {
    resumes_as_planned(added[at], step, findings, added)
  } by {
    origin_follows(at, findings, ticked, added, new_names)
  }

  prove every i, verdict in findings.verdicts {
    if verdict.is_stale {
      is_made_again(now.figures[i], verdict.figure, findings, added)
    }
  } by {
    prove every k, source in verdict.figure.sources {
      takes_same_moment(now.figures[i].sources[k], source, findings, added)
    } by {
      source_follows(now.figures[i].sources[k], source, findings, ticked, added, new_names)
    }
  }
}

proof fn origin_follows(
  at: Int,
  findings: Study,
  ticked: [Figure],
  added: [Run],
  new_names: Map<Text, Text>,
) {
  spec audit = findings.audit
  spec step = findings.plan.steps[at]

  require has_well_formed_runs(audit) and is_plan_for(findings.plan, audit, ticked)
  require are_redone(added, audit, findings.plan.steps, new_names) and 0 <= at < added.size

  claim resumes_as_planned(added[at], step, findings, added)

  prove plan.is_step_for(step, findings.plan.steps, audit, ticked)
  prove is_redone(added[at], audit, step, new_names)
  if step.start is :saved(source, point) { prove audit.lineage.locate(source) == point }
  if step.start is :remade(source, point) and added[at].resumed_from is some(now) {
    prove audit.lineage.locate(source) == point
    prove plan.is_behind(audit, ticked, point.run, point.hour)
    source_follows(now, source, findings, ticked, added, new_names)
  }
}

// A stale moment that's needed lies within a step, whose new run saves it again.
proof fn source_follows(
  now: Source,
  was: Source,
  findings: Study,
  ticked: [Figure],
  added: [Run],
  new_names: Map<Text, Text>,
) {
  spec audit = findings.audit
  spec steps = findings.plan.steps

  require has_well_formed_runs(audit) and is_plan_for(findings.plan, audit, ticked)
  require are_redone(added, audit, steps, new_names) and is_moved(now, was, audit, new_names)
  require audit.lineage.locate(was) is some(point)
    and plan.is_behind(audit, ticked, point.run, point.hour)

  claim takes_same_moment(now, was, findings, added)

  prove saves_in_time(audit.lineage)
  if audit.lineage.locate(was) is some(point) and audit.is_stale(point) {
    prove any step in steps {
      step.run == point.run and step.from <= point.hour <= step.until
    }

    if steps.find_where(it => it.run == point.run and it.from <= point.hour <= it.until)
        is some(at) {
      prove plan.is_step_for(steps[at], steps, audit, ticked)
      prove steps[at].until <= audit.lineage.runs[point.run].hours
      prove retraces(added[at], audit, steps[at])
      unfold retraces(added[at], audit, steps[at])
      prove names(added, now, Point { run: at, hour: point.hour - steps[at].from })
    }
  }
}
