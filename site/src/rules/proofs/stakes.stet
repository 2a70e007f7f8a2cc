// The rule for the Settings tab's numbers, which the claims of stakes.stet are written in.
part of stakes

// A point rests on a value if it would be stale were that value, and no other, wrong.
spec fn rests_on(lineage: Lineage, point: Point, suspect: Setting) -> Bool {
  opaque
  any run in 0..lineage.runs.size {
    any reading in lineage.runs[run].readings {
      reading.is_wrong([suspect.suspicion()]) and builds_on(lineage, point, run, reading.hour)
    }
  }
}

spec fn source_rests_on(lineage: Lineage, source: Source, suspect: Setting) -> Bool {
  lineage.locate(source) is some(point) and rests_on(lineage, point, suspect)
}

spec fn figure_rests_on(lineage: Lineage, figure: Figure, suspect: Setting) -> Bool {
  figure.settings.any(it => suspect.is_same_as(it))
    or any source in figure.sources { source_rests_on(lineage, source, suspect) }
}

// Between them, the parts have each of the figures' sources that rests on the suspect, and no
// other.
spec fn are_resting_parts(
  parts: [Figure],
  lineage: Lineage,
  figures: [Figure],
  suspect: Setting,
) -> Bool {
  every source: Source {
    parts.any(it => it.sources.has(source))
      == (figures.any(it => it.sources.has(source)) and source_rests_on(lineage, source, suspect))
  }
}

// What the hours are worked out from. The runs are today's. The suspect is wrong, and so is each
// value in its place, but no other. A matching copy is a version of its original if both are then
// stale, so they're planned as one, and neither stands in for the other.
spec fn is_supposition(supposed: Audit, today: Audit, parts: [Figure], suspect: Setting) -> Bool {
  supposed.lineage == today.lineage and any matching: Map<Output, Output> {
    are_matching_copies(matching, today, suspect)
      and are_stale_copies(supposed.oldest, matching, supposed.lineage, supposed.corrections)
      and every it: Correction {
        supposed.corrections.has(it)
          == (it == suspect.suspicion() or any other: Setting {
            it == other.suspicion()
              and is_in_its_place(other, today.lineage, today.corrections, matching, parts, suspect)
          })
      }
  }
}

// Today's corrections decide which copies match. If a redo and its old run differ in whether the
// suspect's right value is exempt, a correction of that value is added to them.
spec fn are_matching_copies(matching: Map<Output, Output>, today: Audit, suspect: Setting) -> Bool {
  right = suspect.corrected(today.corrections)
  if exemptions_differ(today.lineage, right) {
    any corrections: List<Correction> {
      corrections == today.corrections + [right.suspicion()]
        and are_oldest_versions(matching, today.lineage, corrections)
    }
  } else {
    identical(matching, today.oldest)
  }
}

spec fn exemptions_differ(lineage: Lineage, setting: Setting) -> Bool {
  opaque
  any run in 0..lineage.runs.size {
    lineage.redoes[run] is some(earlier)
      and has_exempt(lineage.runs[run], setting) != has_exempt(lineage.runs[earlier], setting)
  }
}

spec fn has_exempt(run: Run, setting: Setting) -> Bool {
  any reading in run.readings { reading.is_exempt and setting.is_same_as(reading.setting()) }
}

// It's another value, which the corrections put right to the same one as the suspect.
spec fn is_in_its_place(
  other: Setting,
  lineage: Lineage,
  corrections: [Correction],
  matching: Map<Output, Output>,
  parts: [Figure],
  suspect: Setting,
) -> Bool {
  not suspect.is_same_as(other)
    and chain_from(suspect, corrections).last() is some(right)
    and chain_from(other, corrections).last() is some(its_right)
    and right.is_same_as(its_right)
    and is_behind_an_original(other, lineage, matching, parts, suspect)
}

// It lies behind the original of a copy that rests on the suspect, in a run that counts as one
// which read the suspect for these parts.
spec fn is_behind_an_original(
  other: Setting,
  lineage: Lineage,
  matching: Map<Output, Output>,
  parts: [Figure],
  suspect: Setting,
) -> Bool {
  opaque
  any run in 0..lineage.runs.size {
    is_read_for(parts, lineage, counts_as(lineage, run), suspect)
      and any reading in lineage.runs[run].readings {
        reading.setting() == other and not reading.is_exempt and any newer, first in matching {
          rests_on(lineage, newer.point, suspect)
            and builds_on(lineage, first.point, run, reading.hour)
        }
      }
  }
}

// The parts build on a reading of the suspect, by a run that counts as `first`.
spec fn is_read_for(parts: [Figure], lineage: Lineage, first: Int, suspect: Setting) -> Bool {
  opaque
  any run in 0..lineage.runs.size {
    counts_as(lineage, run) == first and any reading in lineage.runs[run].readings {
      not reading.is_exempt
        and suspect.is_same_as(reading.setting())
        and is_behind(lineage, parts, run, reading.hour)
    }
  }
}

spec fn is_behind(lineage: Lineage, parts: [Figure], run: Size, hour: Hour) -> Bool {
  any figure in parts {
    any source in figure.sources {
      lineage.locate(source) is some(point) and builds_on(lineage, point, run, hour)
    }
  }
}

// In this audit, what's stale is just what rests on the suspect.
spec fn suspects_only(audit: Audit, suspect: Setting) -> Bool {
  every point: Point {
    used_wrong_value(audit.lineage, audit.corrections, point)
      == rests_on(audit.lineage, point, suspect)
  }
}
