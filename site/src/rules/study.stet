// Everything that the page works out from a notebook.
import ./ancestry { Mixture }
import ./copies { are_oldest_versions }
import ./hours { Hour, Hours }
import ./lineage { Lineage, Output }
import ./notebook { Figure, Notebook }
import ./plan { Plan, is_plan_for, sound_figures_add_nothing }
import ./settings { Correction }
import ./staleness { Audit, figure_used_wrong_value, is_lost }

// `hours` is what it would take to redo this figure alone.
pub data Verdict {
  figure: Figure,
  is_stale: Bool,
  has_sound_versions: Bool,
  hours: Hours,
  mixtures: List<Mixture>,
}

pub data Study { audit: Audit, verdicts: List<Verdict>, plan: Plan }

spec fn is_verdict_on(verdict: Verdict, audit: Audit, figure: Figure) -> Bool {
  verdict.figure == figure
    and verdict.is_stale == figure_used_wrong_value(audit, figure)
    // Plotting again is enough exactly when each source has a sound version.
    and verdict.has_sound_versions == every source in figure.sources {
      audit.lineage.locate(source) is some(point) and not is_lost(audit, Output { source, point })
    }
    and any alone: Plan {
      is_plan_for(alone, audit, [figure]) and verdict.hours == alone.total
    }
}

// The notebook has to have passed `problems.validate`.
pub fn Study.new(notebook: Notebook) -> Study {
  // What's judged is the notebook's own runs, corrections and figures.
  claim is_permutation(result.audit.lineage.runs, notebook.runs)
  claim result.audit.corrections == notebook.corrections
  claim are_oldest_versions(result.audit.oldest, result.audit.lineage, notebook.corrections)
  claim notebook.figures.all(figure => result.audit.lineage.has_all(figure.sources))
  claim result.verdicts.size == notebook.figures.size
  claim every i, figure in notebook.figures {
    is_verdict_on(result.verdicts[i], result.audit, figure)
  }

  claim every verdict in result.verdicts {
    verdict.mixtures
      == ancestry.mixtures(result.audit.lineage, verdict.figure, notebook.corrections)
  }

  // The plan is for all of the ticked figures, and for no others.
  claim is_plan_for(result.plan, result.audit, notebook.figures.filter(it => not it.is_skipped))

  family = Lineage(notebook.runs) catch _ { was_not_checked() }
  if not notebook.figures.all(figure => family.has_all(figure.sources)) { was_not_checked() }
  audit = Audit(family, notebook.corrections)
  verdicts = notebook.figures.map(figure => judge(audit, figure))
  planned = planned_figures(verdicts)
  together = Plan.for_figures(audit, planned)
  proof sound_figures_add_nothing(
    together,
    audit,
    planned,
    notebook.figures.filter(it => not it.is_skipped),
  )
  Study { plan: together, audit, verdicts }
}

fn was_not_checked() -> never { panic("a notebook is checked before it's used") }

pub fn supposing(notebook: Notebook, correction: Correction) -> Study {
  claim result.audit.corrections == notebook.corrections + [correction]
  claim are_oldest_versions(result.audit.oldest, result.audit.lineage, result.audit.corrections)
  claim is_permutation(result.audit.lineage.runs, notebook.runs)
  claim result.verdicts.size == notebook.figures.size
  claim every i, figure in notebook.figures {
    is_verdict_on(result.verdicts[i], result.audit, figure)
  }

  claim is_plan_for(result.plan, result.audit, notebook.figures.filter(it => not it.is_skipped))

  Study(Notebook { ..notebook, corrections: notebook.corrections + [correction] })
}

fn judge(audit: Audit, figure: Figure) -> Verdict {
  proved require audit.lineage.has_all(figure.sources)
  claim never panics
  claim is_verdict_on(result, audit, figure)
  claim result.mixtures == ancestry.mixtures(audit.lineage, figure, audit.corrections)

  prove every source in figure.sources {
    audit.lineage.locate(source) is some(point)
      and audit.has_sound_version(audit.lineage.output_of(source))
        == not is_lost(audit, Output { source, point })
  }

  Verdict {
    figure,
    is_stale: audit.is_figure_stale(figure),
    has_sound_versions: figure.sources.all(
      it => audit.has_sound_version(audit.lineage.output_of(it))
    ),
    hours: Plan.for_figures(audit, [figure]).total,
    mixtures: ancestry.mixtures(audit.lineage, figure, audit.corrections),
  }
}

fn planned_figures(verdicts: [Verdict]) -> List<Figure> {
  verdicts.filter(it => it.is_planned()).map(it => it.figure)
}

pub fn Verdict.is_planned(self) -> Bool { @is_stale and not @figure.is_skipped }

pub fn Verdict.is_ready(self) -> Bool { @is_stale and @has_sound_versions }

pub fn Verdict.is_mixed(self) -> Bool { @mixtures.any(mixture => not mixture.is_meant) }

pub fn Study.stale_count(self) -> Int { @verdicts.count(it => it.is_stale) }

pub fn Study.planned_count(self) -> Int { @verdicts.count(it => it.is_planned()) }

pub fn Study.left_out_count(self) -> Int { @stale_count() - @planned_count() }

// What the planned figures would cost if no earlier work were kept. As in a plan, whatever is
// needed counts as its oldest version.
pub fn Study.hours_from_scratch(self) -> Hours {
  family = @audit.lineage
  var reach = List<Hour>.filled(family.runs.size, 0), is_reached = Set<Size>()
  for source in planned_figures(@verdicts).flat_map(figure => figure.sources) {
    var next: Output? = family.output_of(source)
    while next is some(output) {
      point = @audit.oldest_version(output).point
      reach[point.run] = max(reach[point.run], point.hour)
      next = if is_reached.add(point.run) { family.origin_output(point.run) } else { none }
    }
  }

  Hours.units(reach.sum(last => last.units))
}

// What they would cost if each figure were redone without regard to the others.
pub fn Study.hours_one_by_one(self) -> Hours {
  Hours.units(@verdicts.filter(it => it.is_planned()).sum(it => it.hours.units))
}
