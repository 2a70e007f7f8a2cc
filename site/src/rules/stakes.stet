// How much rests on each value: what it would cost if that value, and no other, were wrong.
import ./hours { Hours }
import ./lineage { Lineage }
import ./notebook { Figure }
import ./plan { Plan }
import ./settings { Setting }
import ./staleness { Audit }

pub data Stakes { figures: Int, hours: Hours }

pub fn Stakes.new(lineage: Lineage, figures: [Figure], suspect: Setting) -> Stakes {
  audit = Audit(lineage, [suspect.suspicion()])
  stale = figures.filter(figure => audit.is_figure_stale(figure))
  targets = lineage.locate_all(stale.flat_map(figure => figure.sources))
  Stakes { figures: stale.size, hours: Plan(audit, targets).total }
}
