// How much rests on each value: what it would cost if that value, and no other, were wrong.
import ./hours { Hours }
import ./lineage { Lineage }
import ./notebook { Figure }
import ./plan { Plan, is_plan_for, sound_figures_add_nothing }
import ./settings { Setting }
import ./staleness { Audit }

pub data Stakes { figures: Int, hours: Hours }

// Unticked figures count too, since they rest on the value all the same.
spec fn are_lost(stakes: Stakes, audit: Audit, figures: [Figure]) -> Bool {
  stakes.figures == figures.count(figure => audit.is_figure_stale(figure)) and any redo: Plan {
    is_plan_for(redo, audit, figures) and stakes.hours == redo.total
  }
}

pub fn Stakes.new(lineage: Lineage, figures: [Figure], suspect: Setting) -> Stakes {
  require figures.all(figure => lineage.has_all(figure.sources))
  claim never panics
  claim terminates
  claim any supposed: Audit {
    supposed.lineage == lineage
      and supposed.corrections == [suspect.suspicion()]
      and are_lost(result, supposed, figures)
  }

  audit = Audit(lineage, [suspect.suspicion()])
  stale = figures.filter(figure => audit.is_figure_stale(figure))
  redo = Plan.for_figures(audit, stale)
  stakes = Stakes { figures: stale.size, hours: redo.total }
  prove are_lost(stakes, audit, figures) by {
    sound_figures_add_nothing(redo, audit, stale, figures)
  }

  stakes
}
