// Lemmas about what it means to be the plan for some figures.
part of plan

proof fn sources_stand_for_figures(plan: Plan, audit: Audit, targets: [Point], figures: [Figure]) {
  spec sources = figures.flat_map(figure => figure.sources)

  require targets.size == sources.size
  require every i, source in sources { audit.lineage.locate(source) == targets[i] }
  require every run in 0..audit.lineage.runs.size {
    every hour: Hour {
      if is_needed(audit, targets, run, hour) and audit.is_stale(Point { run, hour }) {
        is_redone(plan.steps, run, hour)
      }
    }
  }

  require every step in plan.steps {
    starts_soundly(audit, step)
      and starts_latest(audit, step)
      and step.from <= step.until
      and is_needed(audit, targets, step.run, step.until)
      and is_stale(audit, step.run, step.until)
  }

  claim is_plan_for(plan, audit, figures)

  // The targets need just what's behind the figures.
  prove every run: Size {
    every hour: Hour {
      is_needed(audit, targets, run, hour) == is_behind(audit, figures, run, hour)
    }
  }
}

// Nothing stale is behind a sound figure, so it makes no difference to a plan.
pub proof fn sound_figures_add_nothing(plan: Plan, audit: Audit, stale: [Figure], all: [Figure]) {
  require is_plan_for(plan, audit, stale)
  require every figure in stale { all.has(figure) }
  require every figure in all {
    if figure_used_wrong_value(audit, figure) { stale.has(figure) }
  }

  claim is_plan_for(plan, audit, all)
}

// `is_plan_for` leaves no room to pad a total or to trim it.
pub proof fn figures_decide_the_total(one: Plan, other: Plan, audit: Audit, figures: [Figure]) {
  require is_plan_for(one, audit, figures) and is_plan_for(other, audit, figures)
  require saves_in_time(audit.lineage)
  claim one.total == other.total

  prove every step in one.steps {
    stretches(other).has((step.run, step.from.units, step.until.units))
  } by {
    has_the_same_step(step, one, other, audit, figures)
  }

  prove every step in other.steps {
    stretches(one).has((step.run, step.from.units, step.until.units))
  } by {
    has_the_same_step(step, other, one, audit, figures)
  }

  same_members_sorted(stretches(one), stretches(other), (a, b) => a.0 < b.0)
}

spec fn stretches(plan: Plan) -> List<(Int, Int, Int)> {
  plan.steps.map(step => (Int(step.run), step.from.units, step.until.units))
}

proof fn has_the_same_step(step: Step, one: Plan, other: Plan, audit: Audit, figures: [Figure]) {
  require one.steps.has(step)
    and is_plan_for(one, audit, figures)
    and is_plan_for(other, audit, figures)
  require saves_in_time(audit.lineage)
  claim any twin in other.steps {
    twin.run == step.run and twin.from == step.from and twin.until == step.until
  }

  prove is_step_for(step, audit, figures)
  prove step.until <= audit.lineage.runs[step.run].hours
  prove is_redone(other.steps, step.run, step.until)

  if other.steps.first_where(it => it.run == step.run and step.until <= it.until) is some(twin) {
    prove is_step_for(twin, audit, figures)
    prove is_redone(one.steps, twin.run, twin.until)
    prove twin.until == step.until
    prove twin.from == step.from
  }
}
