// The Settings tab's numbers: the figures that rest on one value, the suspect, and the hours that
// it would take to redo them if it were wrong. A run and its redos count once, at the old run's
// speed, so what the old run read in the suspect's place is taken to be wrong too.
import ./copies { are_oldest_versions, counts_as, lead_to_older }
import ./hours { Hour, Hours }
import ./lineage { Lineage, Output, Point, builds_on }
import ./notebook { Figure, Run, Source }
import ./plan { Plan, is_plan_for }
import ./settings { Correction, Setting, chain_from }
import ./staleness { Audit, are_stale_copies, used_wrong_value }

part proofs/stakes
part replaced_values

pub data Stakes { figures: Int, hours: Hours }

// `today` is judged by the notebook's own corrections, and `supposed` by the suspicions alone.
pub fn Stakes.new(today: Audit, figures: [Figure], suspect: Setting) -> Stakes {
  require figures.all(figure => today.lineage.has_all(figure.sources))
  claim never panics
  claim terminates

  // Unticked figures count too, since they rest on the value all the same.
  claim result.figures == figures.count(figure => figure_rests_on(today.lineage, figure, suspect))

  // The hours are those of one plan, for just the sources that rest on the value.
  claim any parts: List<Figure> {
    any supposed: Audit {
      are_resting_parts(parts, today.lineage, figures, suspect)
        and is_supposition(supposed, today, parts, suspect)
        and any redo: Plan {
          is_plan_for(redo, supposed, parts) and result.hours == redo.total
        }
    }
  }

  var supposed = Audit.without_copies(today.lineage, [suspect.suspicion()])
  prove suspects_only(supposed, suspect)
  parts = resting_parts(supposed, figures, suspect)
  matching = matching_copies(today, suspect)
  others = values_in_its_place(supposed, today.corrections, matching, parts, suspect)
  supposed.add_corrections(others.map(it => it.suspicion()))
  prove every it: Correction {
    supposed.corrections.has(it)
      == (it == suspect.suspicion() or any other: Setting {
        it == other.suspicion()
          and is_in_its_place(other, today.lineage, today.corrections, matching, parts, suspect)
      })
  }

  supposed.join_stale_copies(matching)
  prove is_supposition(supposed, today, parts, suspect)
  redo = Plan.for_figures(supposed, parts)
  Stakes { figures: parts.size, hours: redo.total }
}

// The figures that rest on the suspect, each with just those of its sources that do.
fn resting_parts(supposed: Audit, figures: [Figure], suspect: Setting) -> List<Figure> {
  proved require figures.all(figure => supposed.lineage.has_all(figure.sources))
  proved require suspects_only(supposed, suspect)
  claim never panics
  claim terminates
  claim result.all(figure => supposed.lineage.has_all(figure.sources))
  claim result.size == figures.count(figure => figure_rests_on(supposed.lineage, figure, suspect))
  claim are_resting_parts(result, supposed.lineage, figures, suspect)

  var parts = List<Figure>()
  for done, figure in figures {
    invariant parts.size
      == figures[..done].count(it => figure_rests_on(supposed.lineage, it, suspect))
    invariant are_resting_parts(parts, supposed.lineage, figures[..done], suspect)

    sources = figure.sources.filter(it => supposed.is_stale(supposed.lineage.output_of(it).point))
    prove every source: Source {
      sources.has(source)
        == (figure.sources.has(source) and source_rests_on(supposed.lineage, source, suspect))
    }

    if not sources.is_empty() or figure.settings.any(it => suspect.is_same_as(it)) {
      parts.push(Figure { name: figure.name, sources })
    }
  }

  parts
}

// Gives the oldest version of each copy that would match in a preview of correcting the suspect.
fn matching_copies(today: Audit, suspect: Setting) -> Map<Output, Output> {
  claim never panics
  claim terminates
  claim lead_to_older(today.lineage, result) and are_matching_copies(result, today, suspect)

  right = suspect.corrected(today.corrections)

  // This is only for speed. A value that's exempt in a redo just when it is in the old run changes
  // alike on both sides of each link, so the same copies match as today. stakes.tests checks that.
  if not is_exempt_on_one_side(today.lineage, right) { return today.oldest }
  corrections: List<Correction> = today.corrections + [right.suspicion()]
  copies.oldest_versions(today.lineage, corrections)
}

fn is_exempt_on_one_side(family: Lineage, setting: Setting) -> Bool {
  claim never panics
  claim terminates
  claim result == exemptions_differ(family, setting)

  for run, old_run in family.redoes {
    earlier = old_run else continue
    if is_exempt_in(family.runs[run], setting) != is_exempt_in(family.runs[earlier], setting) {
      return true
    }
  }

  false
}

fn is_exempt_in(run: Run, setting: Setting) -> Bool {
  run.readings.any(it => it.is_exempt and setting.is_same_as(it.setting()))
}
