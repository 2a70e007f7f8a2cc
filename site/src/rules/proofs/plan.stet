// Lemmas about what it means to be the plan for some figures.
part of plan

// Nothing stale is behind a sound figure, so it makes no difference to a plan.
pub proof fn sound_figures_add_nothing(plan: Plan, audit: Audit, stale: [Figure], all: [Figure]) {
  require is_plan_for(plan, audit, stale)
  require every figure in stale { all.has(figure) }
  require every figure in all {
    if figure_used_wrong_value(audit, figure) { stale.has(figure) }
  }

  claim is_plan_for(plan, audit, all)

  prove every output: Output {
    if is_output(audit.lineage, output) and is_lost(audit, output) {
      is_stale(audit, output.point.run, output.point.hour)
    }
  } by {
    staleness.what_is_lost_is_stale(audit, output)
  }

  prove every point: Point {
    must_remake(plan.steps, audit, all, point) == must_remake(plan.steps, audit, stale, point)
  }
}

proof fn a_step_adds_what_it_waits_for(
  step: Step,
  before: [Step],
  after: [Step],
  audit: Audit,
  figures: [Figure],
) {
  require after == [step] + before
  claim every point: Point {
    must_remake(after, audit, figures, point)
      == (must_remake(before, audit, figures, point)
        or (step.start is :remade(_, awaited) and awaited == point))
  }
}

// No step ends at, or waits for, a state that has a sound version. None restarts from a stale one.
pub proof fn no_step_repeats_a_redo(step: Step, steps: [Step], audit: Audit, figures: [Figure]) {
  require every other in steps { is_step_for(other, steps, audit, figures) }
  require is_step_for(step, steps, audit, figures)
  claim any stop: Output {
    is_output(audit.lineage, stop)
      and stop.point == Point { run: step.run, hour: step.until }
      and is_lost(audit, stop)
  }

  claim if step.start is :remade(source, point) { is_lost(audit, Output { source, point }) }

  claim if step.start is :saved(_, point) { not is_stale(audit, point.run, point.hour) }

  what_is_remade_is_lost(steps, audit, figures, Point { run: step.run, hour: step.until })
  if step.start is :remade(_, _) { what_is_awaited_is_lost(step, audit) }
}

proof fn what_is_awaited_is_lost(step: Step, audit: Audit) {
  require starts_soundly(audit, step)
  claim if step.start is :remade(source, point) {
    is_output(audit.lineage, Output { source, point }) and is_lost(audit, Output { source, point })
  }

  // A step waits only for the oldest version of an origin that's lost.
  unfold starts_soundly(audit, step)
}

proof fn what_is_remade_is_lost(steps: [Step], audit: Audit, figures: [Figure], point: Point) {
  require every step in steps { starts_soundly(audit, step) }
  require must_remake(steps, audit, figures, point)
  claim any stop: Output {
    is_output(audit.lineage, stop) and stop.point == point and is_lost(audit, stop)
  }

  prove every output: Output {
    if is_output(audit.lineage, output) and is_lost(audit, output) {
      is_output(audit.lineage, audit.oldest_version(output))
        and is_lost(audit, audit.oldest_version(output))
    }
  }
}

// With no copy that matches, as in a notebook with no links, every stale moment that's behind the
// figures is in a step, and no step goes on past the last of those.
pub proof fn with_no_copies_the_stale_is_planned(plan: Plan, audit: Audit, figures: [Figure]) {
  require is_plan_for(plan, audit, figures) and audit.oldest.is_empty()
  claim every run in 0..audit.lineage.runs.size {
    every hour: Hour {
      if is_behind(audit, figures, run, hour) and is_stale(audit, run, hour) {
        is_in_a_step(plan.steps, run, hour)
      }
    }
  }

  claim every step in plan.steps {
    is_behind(audit, figures, step.run, step.until) and is_stale(audit, step.run, step.until)
  }

  prove every run in 0..audit.lineage.runs.size {
    every hour: Hour {
      if is_behind(audit, figures, run, hour) and is_stale(audit, run, hour) {
        is_in_a_step(plan.steps, run, hour)
      }
    }
  } by {
    prove every figure in figures {
      every source in figure.sources {
        if audit.lineage.locate(source) is some(point)
            and builds_on(audit.lineage, point, run, hour) {
          is_in_a_step(plan.steps, run, hour)
        }
      }
    } by {
      if audit.lineage.locate(source) is some(point) {
        staleness.with_no_copies_the_stale_is_lost(audit, Output { source, point })
        stale_ancestry_is_planned(plan, audit, figures, point, run, hour)
      }
    }
  }

  prove every step in plan.steps {
    is_behind(audit, figures, step.run, step.until) and is_stale(audit, step.run, step.until)
  } by {
    only_stale_ancestry_is_remade(plan, audit, figures, Point { run: step.run, hour: step.until })
  }
}

proof fn stale_ancestry_is_planned(
  plan: Plan,
  audit: Audit,
  figures: [Figure],
  point: Point,
  run: Size,
  hour: Hour,
) {
  require is_plan_for(plan, audit, figures) and audit.oldest.is_empty()
  require must_remake(plan.steps, audit, figures, point)
  require builds_on(audit.lineage, point, run, hour) and is_stale(audit, run, hour)
  claim is_in_a_step(plan.steps, run, hour)
  decreases point.run

  if plan.steps.first_where(it => it.run == point.run and point.hour <= it.until) is some(step) {
    with_no_copies_a_start_is_its_own(step, audit)
    if step.start is :saved(_, from) { prove not builds_on(audit.lineage, from, run, hour) }
    if run != point.run and step.start is :remade(_, origin) {
      stale_ancestry_is_planned(plan, audit, figures, origin, run, hour)
    }
  }
}

proof fn with_no_copies_a_start_is_its_own(step: Step, audit: Audit) {
  require starts_soundly(audit, step) and audit.oldest.is_empty()
  claim step.run < audit.lineage.runs.size and match step.start {
    :scratch => step.from == 0 and audit.lineage.origins[step.run] is none
    :remade(_, point) => step.from == 0 and audit.lineage.origins[step.run] == point
    :saved(_, point) => not is_stale(audit, point.run, point.hour)
      and (point == Point { run: step.run, hour: step.from }
        or (step.from == 0 and audit.lineage.origins[step.run] == point))
  }

  unfold starts_soundly(audit, step)
}

proof fn only_stale_ancestry_is_remade(plan: Plan, audit: Audit, figures: [Figure], point: Point) {
  require is_plan_for(plan, audit, figures) and audit.oldest.is_empty()
  require must_remake(plan.steps, audit, figures, point)
  claim is_behind(audit, figures, point.run, point.hour) and is_stale(audit, point.run, point.hour)
  decreases audit.lineage.runs.size - point.run

  what_is_remade_is_lost(plan.steps, audit, figures, point)

  if plan.steps.first_where(it => it.start is :remade(_, awaited) and awaited == point)
      is some(step) {
    with_no_copies_a_start_is_its_own(step, audit)
    only_stale_ancestry_is_remade(plan, audit, figures, Point { run: step.run, hour: step.until })
  }
}

// `is_plan_for` leaves no room to pad a total or to trim it.
pub proof fn figures_decide_the_total(one: Plan, other: Plan, audit: Audit, figures: [Figure]) {
  require is_plan_for(one, audit, figures) and is_plan_for(other, audit, figures)
  claim one.total == other.total

  plans_agree(one, other, audit, figures, 0)

  same_members_sorted(stretches(one), stretches(other), (a, b) => a.0 < b.0)
}

spec fn stretches(plan: Plan) -> List<(Int, Int, Int)> {
  plan.steps.map(step => (Int(step.run), step.from.units, step.until.units))
}

spec fn has_twin(step: Step, steps: [Step]) -> Bool {
  any twin in steps {
    twin.run == step.run
      and twin.from == step.from
      and twin.until == step.until
      and if step.start is :remade(_, _) { twin.start == step.start }
  }
}

spec fn have_twins(steps: [Step], others: [Step], run: Int) -> Bool {
  every step in steps { step.run < run or has_twin(step, others) }
}

// What a run has to remake is decided by the steps of later runs, so this works back from the last.
proof fn plans_agree(one: Plan, other: Plan, audit: Audit, figures: [Figure], run: Int) {
  require is_plan_for(one, audit, figures) and is_plan_for(other, audit, figures)
  require 0 <= run <= audit.lineage.runs.size
  claim have_twins(one.steps, other.steps, run) and have_twins(other.steps, one.steps, run)
  decreases audit.lineage.runs.size - run

  if run < audit.lineage.runs.size {
    plans_agree(one, other, audit, figures, run + 1)
    prove every step in one.steps {
      if step.run == run { has_twin(step, other.steps) }
    } by {
      has_the_same_step(step, one, other, audit, figures)
    }

    // The same holds the other way round.
    prove every step in other.steps {
      if step.run == run { has_twin(step, one.steps) }
    } by {
      // The two plans swap places.
      has_the_same_step(step, other, one, audit, figures)
    }
  }
}

proof fn has_the_same_step(step: Step, one: Plan, other: Plan, audit: Audit, figures: [Figure]) {
  require one.steps.has(step)
    and is_plan_for(one, audit, figures)
    and is_plan_for(other, audit, figures)
  require have_twins(one.steps, other.steps, step.run + 1)
    and have_twins(other.steps, one.steps, step.run + 1)
  claim has_twin(step, other.steps)

  prove every hour: Hour {
    must_remake(one.steps, audit, figures, Point { run: step.run, hour })
      == must_remake(other.steps, audit, figures, Point { run: step.run, hour })
  }

  prove is_step_for(step, one.steps, audit, figures)
  prove is_in_a_step(other.steps, step.run, step.until)

  if other.steps.first_where(it => it.run == step.run and step.until <= it.until) is some(twin) {
    prove is_step_for(twin, other.steps, audit, figures)
    prove is_in_a_step(one.steps, twin.run, twin.until)
    prove twin.until == step.until
    prove every hour: Hour {
      if must_remake(one.steps, audit, figures, Point { run: step.run, hour }) {
        step.from <= hour and twin.from <= hour
      }
    }

    unfold starts_soundly(audit, step)
    unfold starts_soundly(audit, twin)
    prove every version: Output {
      every output: Output {
        if stands_in(audit, version, output) { not is_lost(audit, output) }
      }
    }

    prove twin.from == step.from
    prove if step.start is :remade(_, _) { twin.start == step.start }
  }
}
