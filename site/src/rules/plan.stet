// What has to be run again, from where, and for how long.
import ./hours { Hour, Hours }
import ./lineage { Output, Point, builds_on, is_output }
import ./notebook { Figure, Source }
import ./staleness {
  Audit, figure_used_wrong_value, is_lost, is_sound_output, stands_in, used_wrong_value,
}

part proofs/plan

pub type Start =
  | scratch
  | saved(Source, Point)   // This state is on disk now.
  | remade(Source, Point)  // It has no sound version, and an earlier step writes one.

// The stretch of one run that has to be redone.
pub data Step { key run: Size, start: Start, from: Hour, until: Hour }

pub fn Step.hours(self) -> Hours { @until - @from }

pub type Plan { pub readonly steps: List<Step>, pub readonly total: Hours }
  // No run has two steps, so none adds its hours twice.
  claim every later in 0..@steps.size {
    every earlier in 0..later { @steps[earlier].run < @steps[later].run }
  }
  claim @total.units == @steps.sum(step => step.until.units - step.from.units)

spec fn is_stale(audit: Audit, run: Size, hour: Hour) -> Bool {
  used_wrong_value(audit.lineage, audit.corrections, Point { run, hour })
}

// The source has no sound version, and its oldest version is at that point.
spec fn calls_for(source: Source, audit: Audit, point: Point) -> Bool {
  opaque
  audit.lineage.locate(source) is some(at)
    and is_lost(audit, Output { source, point: at })
    and audit.oldest_version(Output { source, point: at }).point == point
}

spec fn asks_for(figure: Figure, audit: Audit, point: Point) -> Bool {
  any source in figure.sources { calls_for(source, audit, point) }
}

// A point has to be remade if a figure asks for it, or a step waits for it.
pub spec fn must_remake(steps: [Step], audit: Audit, figures: [Figure], point: Point) -> Bool {
  (any figure in figures { asks_for(figure, audit, point) })
    or any step in steps { step.start is :remade(_, awaited) and awaited == point }
}

spec fn is_in_a_step(steps: [Step], run: Size, hour: Hour) -> Bool {
  any step in steps { step.run == run and step.from <= hour <= step.until }
}

// A step restarts from the sound version of one of its run's states, or else from where the run
// began. That's scratch, or the sound version of what it resumed from. If that has none, the step
// waits for its oldest version to be made again.
spec fn starts_soundly(audit: Audit, step: Step) -> Bool {
  opaque
  run = audit.lineage.runs.get(step.run) else return false
  origin = audit.lineage.origin_output(step.run)
  match step.start {
    :scratch => origin is none and step.from == 0
    :remade(source, point) => step.from == 0
      and point.run < step.run
      and origin is some(began)
      and is_lost(audit, began)
      and audit.oldest_version(began) == Output { source, point }
    :saved(source, point) => {
      version = Output { source, point }
      is_its_own = any state in run.states {
        state.hour == step.from
          and stands_in(audit, version, audit.lineage.state_output(step.run, state))
      }

      is_sound_output(audit, version)
        and (is_its_own
          or (step.from == 0 and origin is some(began) and stands_in(audit, version, began)))
    }
  }
}

// No sound work is thrown away: the step passes no state that has a sound version, until it's past
// `first`.
spec fn starts_latest(audit: Audit, step: Step, first: Hour) -> Bool {
  opaque
  run = audit.lineage.runs.get(step.run) else return false
  step.from <= first and every state in run.states {
    if state.hour <= first and not is_lost(audit, audit.lineage.state_output(step.run, state)) {
      state.hour <= step.from and step.start is :saved(_, _)
    }
  }
}

// The step goes from the latest place that it can, before a point that has to be remade, and ends
// at such a point.
pub spec fn is_step_for(step: Step, steps: [Step], audit: Audit, figures: [Figure]) -> Bool {
  starts_soundly(audit, step)
    and step.from <= step.until
    and must_remake(steps, audit, figures, Point { run: step.run, hour: step.until })
    and any first: Hour {
      must_remake(steps, audit, figures, Point { run: step.run, hour: first })
        and starts_latest(audit, step, first)
    }
}

// Every point that has to be remade is within a step, so no step waits in vain either.
spec fn misses_nothing(steps: [Step], audit: Audit, figures: [Figure]) -> Bool {
  every point: Point {
    if must_remake(steps, audit, figures, point) { is_in_a_step(steps, point.run, point.hour) }
  }
}

pub spec fn is_plan_for(plan: Plan, audit: Audit, figures: [Figure]) -> Bool {
  misses_nothing(plan.steps, audit, figures)
    and every step in plan.steps { is_step_for(step, plan.steps, audit, figures) }
}

// Plans the work that gives each of the figures' sources a sound version.
pub fn Plan.for_figures(audit: Audit, figures: [Figure]) -> Plan {
  proved require figures.all(figure => audit.lineage.has_all(figure.sources))
  claim never panics
  claim terminates
  claim is_plan_for(result, audit, figures)

  // A run comes after all that it can wait for, so by its turn, all that's wanted of it is known.
  var wanted = hours_asked_for(audit, figures)
  var steps = List<Step>()
  for run in reverse 0..audit.lineage.runs.size {
    invariant wanted.size == audit.lineage.runs.size and steps.size <= wanted.size - run
    invariant every point: Point {
      (point.run < wanted.size and wanted[point.run].has(point.hour))
        == must_remake(steps, audit, figures, point)
    }

    invariant every step in steps { step.run >= run and is_step_for(step, steps, audit, figures) }
    invariant every later in 0..steps.size {
      every earlier in 0..later { steps[earlier].run < steps[later].run }
    }

    invariant every point: Point {
      if point.run >= run and must_remake(steps, audit, figures, point) {
        is_in_a_step(steps, point.run, point.hour)
      }
    }

    (some(first), some(last)) = (wanted[run].min(), wanted[run].max()) else continue
    step = step_for(audit, run, first, last)
    if step.start is :remade(_, point) { wanted[point.run].push(point.hour) }
    spec before = steps
    steps.insert(0, step)
    proof a_step_adds_what_it_waits_for(steps[0], before, steps, audit, figures)
    prove must_remake(steps, audit, figures, Point { run, hour: first })
    prove must_remake(steps, audit, figures, Point { run, hour: last })
    prove starts_soundly(audit, steps[0]) and starts_latest(audit, steps[0], first)
    prove is_step_for(steps[0], steps, audit, figures)
    prove every other in before { is_step_for(other, steps, audit, figures) }
  }

  Plan { steps, total: Hours.units(steps.sum(step => step.hours().units)) }
}

// For each run, gives the hours of it that the figures ask for.
fn hours_asked_for(audit: Audit, figures: [Figure]) -> List<List<Hour>> {
  proved require figures.all(figure => audit.lineage.has_all(figure.sources))
  claim never panics
  claim result.size == audit.lineage.runs.size
  claim every point: Point {
    (point.run < result.size and result[point.run].has(point.hour))
      == any figure in figures { asks_for(figure, audit, point) }
  }

  var asked = List.filled(audit.lineage.runs.size, List<Hour>())
  for done, figure in figures {
    invariant asked.size == audit.lineage.runs.size
    invariant every point: Point {
      (point.run < asked.size and asked[point.run].has(point.hour))
        == any other in figures[..done] { asks_for(other, audit, point) }
    }

    for at, source in figure.sources {
      invariant asked.size == audit.lineage.runs.size
      invariant every point: Point {
        (point.run < asked.size and asked[point.run].has(point.hour))
          == ((any other in figures[..done] { asks_for(other, audit, point) })
            or any earlier in figure.sources[..at] { calls_for(earlier, audit, point) })
      }

      output = audit.lineage.output_of(source)
      prove every point: Point {
        calls_for(source, audit, point)
          == (is_lost(audit, output) and audit.oldest_version(output).point == point)
      }

      if audit.has_sound_version(output) { continue }
      point = audit.oldest_version(output).point
      asked[point.run].push(point.hour)
    }
  }

  asked
}

fn step_for(audit: Audit, run: Size, first: Hour, until: Hour) -> Step {
  proved require run < audit.lineage.runs.size
  claim never panics
  claim result.run == run and result.until == until and result.from <= first
  claim if result.start is :remade(_, point) { point.run < run }
  claim starts_soundly(audit, result) and starts_latest(audit, result, first)

  if latest_restart(audit, run, first) is some((from, version)) {
    return Step { run, start: :saved(version.source, version.point), from, until }
  }

  origin = audit.lineage.origin_output(run)
    else return Step { run, start: :scratch, from: 0, until }
  if audit.sound_version(origin) is some(version) {
    return Step { run, start: :saved(version.source, version.point), from: 0, until }
  }

  awaited = audit.oldest_version(origin)
  Step { run, start: :remade(awaited.source, awaited.point), from: 0, until }
}

// Gives the hour of the run's latest state, up to `limit`, that has a sound version, and that
// version.
fn latest_restart(audit: Audit, run: Size, limit: Hour) -> (Hour, Output)? {
  proved require run < audit.lineage.runs.size
  claim never panics
  claim if result is some((from, version)) {
    from <= limit and any state in audit.lineage.runs[run].states {
      state.hour == from and stands_in(audit, version, audit.lineage.state_output(run, state))
    }
  }

  claim every state in audit.lineage.runs[run].states {
    if state.hour <= limit and not is_lost(audit, audit.lineage.state_output(run, state)) {
      result is some((from, _)) and state.hour <= from
    }
  }

  early = audit.lineage.runs[run].states.filter(state => state.hour <= limit)
  usable = early.filter(state => audit.has_sound_version(audit.lineage.state_output(run, state)))
  latest = try usable.max_by(state => state.hour)
  (latest.hour, try audit.sound_version(audit.lineage.state_output(run, latest)))
}

pub fn Plan.step_of(self, run: Size) -> Step? { @steps.first_where(step => step.run == run) }

pub spec fn is_behind(audit: Audit, figures: [Figure], run: Size, hour: Hour) -> Bool {
  any figure in figures {
    any source in figure.sources {
      audit.lineage.locate(source) is some(point) and builds_on(audit.lineage, point, run, hour)
    }
  }
}
