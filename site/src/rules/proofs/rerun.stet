// What it means for a step or a figure to have been written into the notebook.
part of rerun

// The first of the new runs are those of the steps that can be recorded before planning again.
spec fn begins_with_redos(added: [Run], findings: Study, count: Int) -> Bool {
  opaque
  0 <= count <= added.size
    and count <= findings.plan.steps.size
    and are_redos_of(added[..count], findings.audit, findings.plan.steps[..count])
}

// There's one new run for each step.
spec fn are_redos_of(added: [Run], audit: Audit, steps: [Step]) -> Bool {
  added.size == steps.size and every at, step in steps {
    retraces(added[at], audit, step) and resumes_as_planned(added[at], step, steps, added)
  }
}

// The new run takes its step's hours. On the way it reads what the old one did, put right, and
// saves a copy of each state that has no sound version. It records no other state, which a later
// plan could restart from. Its end is a copy of the point where it stops. An exempt reading stays
// as it is, and exempt, or the redo would be stale at once.
spec fn retraces(redo: Run, audit: Audit, step: Step) -> Bool {
  opaque
  run = audit.lineage.runs.get(step.run) else return false
  read = run.readings.filter(it => it.hour <= step.until)
  redo.redoes == run.name
    and redo.end_copy_of is some(stop)
    and is_output(audit.lineage, Output {
      source: stop,
      point: Point { run: step.run, hour: step.until },
    })
    and redo.hours.units == max(1, step.until.units - step.from.units)
    and redo.readings.size == read.size
    and (every i, reading in read {
      redo.readings[i].setting() == reading.corrected(audit.corrections)
        and redo.readings[i].is_exempt == reading.is_exempt
        and is_same_hour(redo.readings[i].hour, reading.hour, step)
    })
    and (every again in redo.states {
      any state in run.states {
        is_remade(state, audit, step) and is_copy(again, state, run, step)
      }
    })
    and every state in run.states {
      if is_remade(state, audit, step) {
        any again in redo.states { is_copy(again, state, run, step) }
      }
    }
}

spec fn is_remade(state: SavedState, audit: Audit, step: Step) -> Bool {
  step.from <= state.hour <= step.until
    and is_lost(audit, audit.lineage.state_output(step.run, state))
}

spec fn is_copy(again: SavedState, state: SavedState, run: Run, step: Step) -> Bool {
  again.name == state.name
    and again.copy_of == Source { run: run.name, state: state.name }
    and is_same_hour(again.hour, state.hour, step)
}

spec fn is_same_hour(now: Hour, was: Hour, step: Step) -> Bool {
  step.from.units + now.units == max(step.from.units, was.units)
}

// A step that waited takes the state of the same name from the redo that it waited for.
spec fn resumes_as_planned(redo: Run, step: Step, steps: [Step], added: [Run]) -> Bool {
  match step.start {
    :scratch => redo.resumed_from is none
    :saved(source, _) => redo.resumed_from == source
    :remade(source, point) => any at, awaited in steps {
      awaited.run == point.run and redo.resumed_from == Source { ..source, run: added[at].name }
    }
  }
}

// Each source moves to its sound version, which is itself if it was sound. The figure's own
// settings are put right, and nothing else about it changes.
spec fn is_made_again(now: Figure, was: Figure, audit: Audit) -> Bool {
  opaque
  now == Figure { ..was, sources: now.sources, settings: now.settings }
    and now.settings.size == was.settings.size
    and (every i, setting in was.settings {
      now.settings[i] == setting.corrected(audit.corrections)
    })
    and now.sources.size == was.sources.size
    and every i, source in was.sources {
      audit.lineage.locate(source) is some(point) and any version: Output {
        stands_in(audit, version, Output { source, point }) and now.sources[i] == version.source
      }
    }
}

// Marking a figure as plotted makes it sound.
pub proof fn what_is_made_again_is_sound(now: Figure, was: Figure, audit: Audit) {
  require is_made_again(now, was, audit) and lead_forward(audit.corrections)
  require has_unique_names(audit.lineage.runs)
    and audit.lineage.runs.all(run => is_well_formed_run(run))
  claim now.settings.size == was.settings.size and every i, setting in was.settings {
    if setting.corrected(audit.corrections) returns right {
      now.settings[i] == right and not right.is_wrong(audit.corrections)
    }
  }

  claim every source in now.sources {
    audit.lineage.locate(source) is some(point)
      and not used_wrong_value(audit.lineage, audit.corrections, point)
  }

  prove every version: Output {
    every output: Output {
      if stands_in(audit, version, output) {
        is_sound_output(audit, version) and audit.lineage.locate(version.source) == version.point
      }
    }
  }
}
