// How much rests on each value: what it would cost if that value, and no other, were wrong.
import ./copies { are_oldest_versions }
import ./hours { Hour, Hours }
import ./lineage { Output, Point }
import ./notebook { Figure, Run, Source }
import ./plan { Plan, is_plan_for, sound_figures_add_nothing }
import ./settings { Correction, Setting }
import ./staleness { Audit, figure_used_wrong_value, used_wrong_value }

pub data Stakes { figures: Int, hours: Hours }

// Unticked figures count too, since they rest on the value all the same.
spec fn are_lost(stakes: Stakes, audit: Audit, figures: [Figure]) -> Bool {
  stakes.figures == figures.count(figure => audit.is_figure_stale(figure)) and any redo: Plan {
    is_plan_for(redo, audit, figures) and stakes.hours == redo.total
  }
}

pub fn Stakes.new(today: Audit, figures: [Figure], suspect: Setting) -> Stakes {
  require figures.all(figure => today.lineage.has_all(figure.sources))
  claim never panics
  claim terminates
  claim if suspecting(today, suspect) returns alone {
    if may_be_replaced(alone, today.corrections, suspect) {
      result.figures == figures.count(figure => alone.is_figure_stale(figure))
        and if resting(alone, figures) returns parts
            and with_originals(alone, today.corrections, parts, suspect) returns supposed {
              any redo: Plan {
                is_plan_for(redo, supposed, parts) and result.hours == redo.total
              }
            }
    } else {
      are_lost(result, alone, figures)
    }
  }

  alone = suspecting(today, suspect)
  if not may_be_replaced(alone, today.corrections, suspect) { return lost(alone, figures) }
  parts = resting(alone, figures)
  redo = Plan.for_figures(with_originals(alone, today.corrections, parts, suspect), parts)
  Stakes { figures: figures.count(figure => alone.is_figure_stale(figure)), hours: redo.total }
}

fn lost(audit: Audit, figures: [Figure]) -> Stakes {
  proved require figures.all(figure => audit.lineage.has_all(figure.sources))
  claim never panics
  claim are_lost(result, audit, figures)

  stale = figures.filter(figure => audit.is_figure_stale(figure))
  redo = Plan.for_figures(audit, stale)
  stakes = Stakes { figures: stale.size, hours: redo.total }
  prove are_lost(stakes, audit, figures) by {
    sound_figures_add_nothing(redo, audit, stale, figures)
  }

  stakes
}

// Only the suspect is taken to be wrong, but today's corrections still decide which copies match,
// or a run and its redos would each be counted.
fn suspecting(today: Audit, suspect: Setting) -> Audit {
  spec last = suspect.corrected(today.corrections).suspicion()
  claim never panics
  claim terminates
  claim result.lineage == today.lineage and result.corrections == [suspect.suspicion()]
  claim if may_change_matches(today, last) {
    are_oldest_versions(result.oldest, today.lineage, today.corrections + [last])
  } else {
    identical(result.oldest, today.oldest)
  }

  suspicion = suspect.corrected(today.corrections).suspicion()
  oldest = if may_change_matches(today, suspicion) {
    copies.oldest_versions(today.lineage, today.corrections + [suspicion])
  } else {
    today.oldest
  }

  Audit.with_versions(today.lineage, [suspect.suspicion()], oldest)
}

// If a value is exempt in a redo just when it is in the old run, it changes alike on both sides of
// each link. Then the same copies match as they do today.
fn may_change_matches(today: Audit, suspicion: Correction) -> Bool {
  claim never panics
  claim terminates

  runs = today.lineage.runs
  for run, redone in today.lineage.redone {
    earlier = redone else continue
    if is_exempt_from(runs[run], suspicion) != is_exempt_from(runs[earlier], suspicion) {
      return true
    }
  }

  false
}

fn is_exempt_from(run: Run, correction: Correction) -> Bool {
  run.readings.any(it => it.is_exempt and correction.applies_to(it.setting()))
}

// Where a correction names the suspect, a copy may match though only one side read that value.
fn may_be_replaced(alone: Audit, corrections: [Correction], suspect: Setting) -> Bool {
  claim never panics
  claim terminates
  claim if alone.oldest.is_empty() or corrections.is_empty() { not result }

  not alone.oldest.is_empty()
    and corrections.any(
      it => it.applies_to(suspect) or suspect.suspicion().applies_to(it.outcome())
    )
}

// The figures, with only their stale sources.
fn resting(audit: Audit, figures: [Figure]) -> List<Figure> {
  proved require figures.all(figure => audit.lineage.has_all(figure.sources))
  claim never panics
  claim terminates
  claim result.all(figure => audit.lineage.has_all(figure.sources))
  claim result.size == figures.size and every i, figure in figures {
    every source: Source {
      result[i].sources.has(source)
        == (figure.sources.has(source)
          and audit.lineage.locate(source) is some(point)
          and used_wrong_value(audit.lineage, audit.corrections, point))
    }
  }

  figures.map(figure => Figure {
    ..figure,
    sources: figure.sources.filter(it => audit.is_stale(audit.lineage.output_of(it).point)),
  })
}

// A stale copy is planned as its oldest version, so what that read in the suspect's place has to be
// wrong too. No version that read another value stands in for one that read the suspect.
fn with_originals(
  alone: Audit,
  corrections: [Correction],
  figures: [Figure],
  suspect: Setting,
) -> Audit {
  proved require figures.all(figure => alone.lineage.has_all(figure.sources))
  claim never panics
  claim terminates
  claim result.lineage == alone.lineage and alone.corrections.is_prefix_of(result.corrections)

  // The versions of a stale state are planned as one, and none of them is sound.
  claim every newer: Output {
    result.oldest.get(newer)
      == if alone.oldest.get(newer) is some(first)
          and used_wrong_value(result.lineage, result.corrections, newer.point)
          and used_wrong_value(result.lineage, result.corrections, first.point) {
            some(first)
          } else {
            none
          }
  }

  wrong = alone.corrections + replaced(alone, corrections, figures, suspect)
  wider = Audit.with_versions(alone.lineage, wrong, Map())
  var oldest = copy alone.oldest
  oldest.retain((newer, first) => wider.is_stale(newer.point) and wider.is_stale(first.point))
  Audit.with_versions(alone.lineage, wrong, oldest)
}

// Suspects each value that lies behind a stale copy's oldest version, in the suspect's place.
fn replaced(
  alone: Audit,
  corrections: [Correction],
  figures: [Figure],
  suspect: Setting,
) -> List<Correction> {
  proved require figures.all(figure => alone.lineage.has_all(figure.sources))
  claim never panics
  claim terminates

  family = alone.lineage
  var readers = Set<Size>(), originals = List<Point>(), found = Set<Correction>()
  for run, last in family.reach(family.locate_all(figures.flat_map(it => it.sources))) {
    if read_by(family.runs[run], last).any(it => it.is_wrong(alone.corrections)) {
      readers.add(copies.first_attempt(family, run))
    }
  }

  for newer, first in alone.oldest {
    if alone.is_stale(newer.point) { originals.push(first.point) }
  }

  right = suspect.corrected(corrections).suspicion()
  for run, last in family.reach(originals) {
    if not readers.has(copies.first_attempt(family, run)) { continue }
    for it in read_by(family.runs[run], last) {
      if right.applies_to(it.corrected(corrections)) { found.add(it.suspicion()) }
    }
  }

  found.keys()
}

// What the run had read by that hour, apart from what's exempt.
fn read_by(run: Run, last: Hour?) -> List<Setting> {
  hour = last else return []
  run.readings.filter(it => it.hour <= hour and not it.is_exempt).map(it => it.setting())
}
