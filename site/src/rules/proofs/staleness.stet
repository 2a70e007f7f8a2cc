// What follows from the definitions of staleness and of versions.
part of staleness

// A copy stands in for a state only if it's sound and matches.
pub proof fn stand_ins_are_sound_and_match(
  audit: Audit,
  corrections: [Correction],
  version: Output,
  output: Output,
) {
  require are_oldest_versions(audit.oldest, audit.lineage, corrections)
    and stands_in(audit, version, output)
  claim not used_wrong_value(audit.lineage, audit.corrections, version.point)
  claim matches(audit.lineage, corrections, version.point, output.point)

  (first, shared) = (audit.oldest_version(output), audit.oldest_version(version))
  copies.matching_carries_over(audit.lineage, corrections, output.point, first.point, shared.point)
  copies.matching_carries_over(
    audit.lineage, corrections, version.point, shared.point, output.point,
  )
}

pub proof fn what_is_lost_is_stale(audit: Audit, output: Output) {
  spec first = audit.oldest_version(output)

  require is_output(audit.lineage, output) and is_lost(audit, output)

  claim used_wrong_value(audit.lineage, audit.corrections, output.point)
  claim is_output(audit.lineage, first) and is_lost(audit, first)
}

pub proof fn with_no_copies_the_stale_is_lost(audit: Audit, output: Output) {
  require is_output(audit.lineage, output) and audit.oldest.is_empty()
  claim is_lost(audit, output) == used_wrong_value(audit.lineage, audit.corrections, output.point)
  claim every version: Output {
    if stands_in(audit, version, output) { version == output }
  }
}

pub proof fn staleness_has_two_causes(lineage: Lineage, corrections: [Correction], point: Point) {
  require point.run < lineage.runs.size

  spec read_it = any reading in lineage.runs[point.run].readings {
    reading.is_wrong(corrections) and reading.hour <= point.hour
  }

  spec inherited =
    lineage.origins[point.run] is some(origin) and used_wrong_value(lineage, corrections, origin)
  claim used_wrong_value(lineage, corrections, point) == (read_it or inherited)
}

// Recording more runs, as marking a step does, makes no state, end or figure sound or stale.
pub proof fn more_runs_change_no_verdict(
  before: Lineage,
  after: Lineage,
  corrections: [Correction],
  source: Source,
  was: Point,
  now: Point,
) {
  require has_unique_names(after.runs)
    and before.runs.all(run => after.runs.has(run) and run.states.all_distinct(it => it.name))
  require names(before.runs, source, was) and names(after.runs, source, now)
  claim used_wrong_value(before, corrections, was) == used_wrong_value(after, corrections, now)
  decreases was.run

  // The run read the same values in both, so that leaves what it resumed from.
  staleness_has_two_causes(before, corrections, was)
  staleness_has_two_causes(after, corrections, now)
  if before.runs[was.run].resumed_from is some(parent)
      and before.origins[was.run] is some(one)
      and after.origins[now.run] is some(other) {
    more_runs_change_no_verdict(before, after, corrections, parent, one, other)
  }
}
