// Lemmas about what it means to be the plan for some figures.
part of plan

// Nothing stale is behind a sound figure, so it makes no difference to a plan.
pub proof fn sound_figures_add_nothing(plan: Plan, audit: Audit, stale: [Figure], all: [Figure]) {
  require is_plan_for(plan, audit, stale)
  require every figure in stale { all.has(figure) }
  require every figure in all {
    if figure_used_wrong_value(audit, figure) { stale.has(figure) }
  }

  claim is_plan_for(plan, audit, all)
}

// `is_plan_for` leaves no room to pad a total or to trim it.
pub proof fn figures_decide_the_total(one: Plan, other: Plan, audit: Audit, figures: [Figure]) {
  require is_plan_for(one, audit, figures) and is_plan_for(other, audit, figures)
  claim one.total == other.total
}
