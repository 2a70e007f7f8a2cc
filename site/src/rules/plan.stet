// What has to be run again, from where, and for how long.
import ./hours { Hour, Hours }
import ./lineage { Point, builds_on, names, saves_in_time }
import ./notebook { Figure, SavedState, Source }
import ./staleness { Audit, figure_used_wrong_value, used_wrong_value }

part proofs/plan

pub type Start =
  | scratch
  | saved(Source, Point)   // This state is on disk now.
  | remade(Source, Point)  // The copy on disk is stale, and an earlier step writes a new one.

// The stretch of one run that has to be redone.
pub data Step { key run: Size, start: Start, from: Hour, until: Hour }

pub fn Step.hours(self) -> Hours { @until - @from }

pub type Plan { pub readonly steps: List<Step>, pub readonly total: Hours }
  // No run has two steps, so none adds its hours twice.
  claim every later in 0..@steps.size {
    every earlier in 0..later { @steps[earlier].run < @steps[later].run }
  }
  claim @total.units == @steps.sum(step => step.until.units - step.from.units)

spec fn is_stale(audit: Audit, run: Size, hour: Hour) -> Bool {
  used_wrong_value(audit.lineage, audit.corrections, Point { run, hour })
}

spec fn is_needed(audit: Audit, targets: [Point], run: Size, hour: Hour) -> Bool {
  any target in targets { builds_on(audit.lineage, target, run, hour) }
}

spec fn is_redone(steps: [Step], run: Size, hour: Hour) -> Bool {
  any step in steps { step.run == run and step.from <= hour <= step.until }
}

// A step restarts from a recorded state that's sound, or from scratch if its run began that way, or
// else waits for the stale state that its run resumed from to be made again.
spec fn starts_soundly(audit: Audit, step: Step) -> Bool {
  origin = audit.lineage.origins.get(step.run) else return false
  match step.start {
    :scratch => origin is none and step.from == 0
    :remade(source, point) => names(audit.lineage.runs, source, point)
      and origin == point
      and step.from == 0
      and is_stale(audit, point.run, point.hour)
    :saved(source, point) => {
      is_its_own = point == Point { run: step.run, hour: step.from }
      names(audit.lineage.runs, source, point)
        and not is_stale(audit, point.run, point.hour)
        and (is_its_own or (origin == point and step.from == 0))
    }
  }
}

// No sound work is thrown away: every state that the run saved after the restart is stale.
spec fn starts_latest(audit: Audit, step: Step) -> Bool {
  run = audit.lineage.runs.get(step.run) else return false
  every state in run.states {
    state.hour <= step.from or is_stale(audit, step.run, state.hour)
  }
}

// Plans the work that makes all of the targets sound.
pub fn Plan.new(audit: Audit, targets: [Point]) -> Plan {
  proved require targets.all(target => target.run < audit.lineage.runs.size)
  claim never panics
  claim every step in result.steps { starts_soundly(audit, step) and starts_latest(audit, step) }

  // Every stale moment that a target builds on is redone.
  claim every run in 0..audit.lineage.runs.size {
    every hour: Hour {
      if is_needed(audit, targets, run, hour) and is_stale(audit, run, hour) {
        is_redone(result.steps, run, hour)
      }
    }
  }

  // No step goes on past the last such moment, or takes hours off the total.
  claim every step in result.steps {
    is_needed(audit, targets, step.run, step.until)
      and is_stale(audit, step.run, step.until)
      and step.from <= step.until
  }

  // No step waits in vain. Its origin is stale and needed, so by the claims above, an earlier step
  // redoes that.
  claim every step in result.steps {
    if step.start is :remade(_, origin) {
      origin.run < step.run and is_needed(audit, targets, origin.run, origin.hour)
    }
  }

  var steps = List<Step>()
  for run, last_needed in audit.lineage.reach(targets) {
    until = last_needed else continue
    if audit.is_stale(Point { run, hour: until }) { steps.push(step_for(audit, run, until)) }
  }

  // Whatever needs a run needs the state that it resumed from too.
  prove every step in steps {
    if audit.lineage.origins[step.run] is some(origin) {
      is_needed(audit, targets, origin.run, origin.hour)
    }
  }

  Plan { steps, total: Hours.units(steps.sum(step => step.hours().units)) }
}

pub spec fn is_behind(audit: Audit, figures: [Figure], run: Size, hour: Hour) -> Bool {
  any figure in figures {
    any source in figure.sources {
      audit.lineage.locate(source) is some(point) and builds_on(audit.lineage, point, run, hour)
    }
  }
}

// The step goes from its run's latest sound state to a stale moment that's behind the figures.
pub spec fn is_step_for(step: Step, audit: Audit, figures: [Figure]) -> Bool {
  starts_soundly(audit, step)
    and starts_latest(audit, step)
    and step.from <= step.until
    and is_behind(audit, figures, step.run, step.until)
    and is_stale(audit, step.run, step.until)
}

spec fn misses_nothing(plan: Plan, audit: Audit, figures: [Figure]) -> Bool {
  every run in 0..audit.lineage.runs.size {
    every hour: Hour {
      if is_behind(audit, figures, run, hour) and is_stale(audit, run, hour) {
        is_redone(plan.steps, run, hour)
      }
    }
  }
}

pub spec fn is_plan_for(plan: Plan, audit: Audit, figures: [Figure]) -> Bool {
  misses_nothing(plan, audit, figures)
    and every step in plan.steps { is_step_for(step, audit, figures) }
}

pub fn Plan.for_figures(audit: Audit, figures: [Figure]) -> Plan {
  proved require figures.all(figure => audit.lineage.has_all(figure.sources))
  claim never panics
  claim is_plan_for(result, audit, figures)

  targets = audit.lineage.locate_all(figures.flat_map(figure => figure.sources))
  plan = Plan(audit, targets)
  proof sources_stand_for_figures(plan, audit, targets, figures)
  plan
}

fn step_for(audit: Audit, run: Size, until: Hour) -> Step {
  proved require run < audit.lineage.runs.size
  claim never panics
  claim result.run == run and result.until == until
  claim starts_soundly(audit, result) and starts_latest(audit, result)
  claim every hour: Hour {
    if is_stale(audit, run, hour) { result.from <= hour }
  }

  record = audit.lineage.runs[run]
  if latest_sound_state(audit, run) is some(state) {
    source = Source { run: record.name, state: state.name }
    return Step {
      run,
      start: :saved(source, Point { run, hour: state.hour }),
      from: state.hour,
      until,
    }
  }

  start: Start = match (record.resumed_from, audit.lineage.origins[run]) {
    (some(source), some(origin)) if audit.is_stale(origin) => :remade(source, origin)
    (some(source), some(origin)) => :saved(source, origin)
    else => :scratch
  }

  Step { run, start, from: 0, until }
}

fn latest_sound_state(audit: Audit, run: Size) -> SavedState? {
  states = audit.lineage.runs[run].states
  sound = states.filter(state => not audit.is_stale(Point { run, hour: state.hour }))
  sound.max_by(state => state.hour)
}

pub fn Plan.step_of(self, run: Size) -> Step? { @steps.first_where(step => step.run == run) }
