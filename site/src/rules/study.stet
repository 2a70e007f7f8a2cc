// Everything that the page works out from a notebook.
import ./ancestry { Mixture }
import ./hours { Hours }
import ./lineage { Lineage, Point }
import ./notebook { Figure, Notebook }
import ./plan { Plan }
import ./settings { Correction, Setting }
import ./staleness { Audit }

// `hours` is what it would take to redo this figure alone.
pub data Verdict { figure: Figure, is_stale: Bool, hours: Hours, mixtures: List<Mixture> }

pub data Study { audit: Audit, verdicts: List<Verdict>, plan: Plan }

// The notebook has to have passed `problems.validate`.
pub fn Study.new(notebook: Notebook) -> Study {
  family = Lineage(notebook.runs) catch _ { panic("a notebook is checked before it's used") }
  audit = Audit(family, notebook.corrections)
  verdicts = notebook.figures.map(figure => judge(audit, figure))
  Study { plan: Plan(audit, targets(audit, verdicts)), audit, verdicts }
}

pub fn supposing_wrong(notebook: Notebook, wrong: Setting) -> Study {
  Study(Notebook { ..notebook, corrections: notebook.corrections + [wrong.suspicion()] })
}

fn judge(audit: Audit, figure: Figure) -> Verdict {
  Verdict {
    figure,
    is_stale: audit.is_figure_stale(figure),
    hours: Plan(audit, audit.lineage.locate_all(figure.sources)).total,
    mixtures: ancestry.mixtures(audit.lineage, figure),
  }
}

fn targets(audit: Audit, verdicts: [Verdict]) -> List<Point> {
  planned = verdicts.filter(it => it.is_planned())
  audit.lineage.locate_all(planned.flat_map(it => it.figure.sources))
}

pub fn Verdict.is_planned(self) -> Bool { @is_stale and not @figure.is_skipped }

pub fn Verdict.is_mixed(self) -> Bool { @mixtures.any(mixture => not mixture.is_intended) }

pub fn Study.stale_count(self) -> Int { @verdicts.count(it => it.is_stale) }

pub fn Study.planned_count(self) -> Int { @verdicts.count(it => it.is_planned()) }

// What the planned figures would cost if no earlier work were kept.
pub fn Study.hours_from_scratch(self) -> Hours {
  reach = @audit.lineage.reach(targets(@audit, @verdicts))
  Hours.units(reach.sum(last => last?.units else 0))
}

// What they would cost if each figure were redone without regard to the others.
pub fn Study.hours_one_by_one(self) -> Hours {
  Hours.units(@verdicts.filter(it => it.is_planned()).sum(it => it.hours.units))
}
