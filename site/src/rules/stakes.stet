// How much rests on each value: what it would cost if that value, and no other, were wrong.
import ./copies { are_oldest_versions }
import ./hours { Hours }
import ./notebook { Figure, Run }
import ./plan { Plan, is_plan_for, sound_figures_add_nothing }
import ./settings { Correction, Setting }
import ./staleness { Audit, figure_used_wrong_value }

pub data Stakes { figures: Int, hours: Hours }

// Unticked figures count too, since they rest on the value all the same.
spec fn are_lost(stakes: Stakes, audit: Audit, figures: [Figure]) -> Bool {
  stakes.figures == figures.count(figure => audit.is_figure_stale(figure)) and any redo: Plan {
    is_plan_for(redo, audit, figures) and stakes.hours == redo.total
  }
}

pub fn Stakes.new(today: Audit, figures: [Figure], suspect: Setting) -> Stakes {
  require figures.all(figure => today.lineage.has_all(figure.sources))
  claim never panics
  claim terminates
  claim if suspecting(today, suspect) returns supposed { are_lost(result, supposed, figures) }

  lost(suspecting(today, suspect), figures)
}

fn lost(audit: Audit, figures: [Figure]) -> Stakes {
  proved require figures.all(figure => audit.lineage.has_all(figure.sources))
  claim never panics
  claim are_lost(result, audit, figures)

  stale = figures.filter(figure => audit.is_figure_stale(figure))
  redo = Plan.for_figures(audit, stale)
  stakes = Stakes { figures: stale.size, hours: redo.total }
  prove are_lost(stakes, audit, figures) by {
    sound_figures_add_nothing(redo, audit, stale, figures)
  }

  stakes
}

// Only the suspect is taken to be wrong, but today's corrections still decide which copies match,
// or a run and its redo would both be counted.
fn suspecting(today: Audit, suspect: Setting) -> Audit {
  claim never panics
  claim terminates
  claim result.lineage == today.lineage and result.corrections == [suspect.suspicion()]
  claim if may_change_matches(today, suspect) {
    are_oldest_versions(result.oldest, today.lineage, [suspect.suspicion()] + today.corrections)
  } else {
    identical(result.oldest, today.oldest)
  }

  // The suspicion goes first, so that no correction leads the suspect to a value that was read.
  oldest = if may_change_matches(today, suspect) {
    copies.oldest_versions(today.lineage, [suspect.suspicion()] + today.corrections)
  } else {
    today.oldest
  }

  Audit.with_versions(today.lineage, [suspect.suspicion()], oldest)
}

// If no correction names the suspect, and it's exempt in a redo just when it is in the old run, it
// changes alike on both sides of each link. Then the same copies match as they do today.
fn may_change_matches(today: Audit, suspect: Setting) -> Bool {
  claim never panics
  claim terminates

  suspicion = suspect.suspicion()
  if today.corrections.any(it => it.applies_to(suspect) or suspicion.applies_to(it.outcome())) {
    return true
  }

  runs = today.lineage.runs
  for run, redone in today.lineage.redone {
    earlier = redone else continue
    if is_exempt_from(runs[run], suspicion) != is_exempt_from(runs[earlier], suspicion) {
      return true
    }
  }

  false
}

fn is_exempt_from(run: Run, correction: Correction) -> Bool {
  run.readings.any(it => it.is_exempt and correction.applies_to(it.setting()))
}
