// Finds what an old run read where its redo read the suspect. A stale copy is planned as its oldest
// version, so that value has to be wrong too, or the old run would stand in for its own redo.
part of stakes

fn values_in_its_place(
  supposed: Audit,
  corrections: [Correction],
  matching: Map<Output, Output>,
  parts: [Figure],
  suspect: Setting,
) -> List<Setting> {
  proved require parts.all(figure => supposed.lineage.has_all(figure.sources))
  proved require suspects_only(supposed, suspect) and lead_to_older(supposed.lineage, matching)
  claim never panics
  claim terminates
  claim every other: Setting {
    result.has(other)
      == is_in_its_place(other, supposed.lineage, corrections, matching, parts, suspect)
  }

  right = suspect.corrected(corrections)

  // This is only for speed, as the claim shows. It takes a copy and a correction to swap a value.
  if matching.is_empty() or not corrections.any(it => is_from_or_to(it, suspect)) { return [] }

  family = supposed.lineage
  readers = readers_of(family, parts, suspect)
  read = read_behind(family, resting_originals(supposed, matching, suspect), readers)
  prove every it: Setting {
    read.has(it) == is_behind_an_original(it, family, matching, parts, suspect)
  }

  others =
    read.filter(it => right.is_same_as(it.corrected(corrections)) and not suspect.is_same_as(it))
  prove every it: Setting {
    others.has(it) == is_in_its_place(it, family, corrections, matching, parts, suspect)
  }

  Set.of(others).keys()
}

fn is_from_or_to(correction: Correction, setting: Setting) -> Bool {
  correction.applies_to(setting) or setting.is_same_as(correction.outcome())
}

// The runs that read the suspect for these parts, each as the run that it counts as.
fn readers_of(family: Lineage, parts: [Figure], suspect: Setting) -> Set<Size> {
  proved require parts.all(figure => family.has_all(figure.sources))
  claim never panics
  claim terminates
  claim every first: Size {
    result.has(first) == is_read_for(parts, family, first, suspect)
  }

  reach = family.reach(family.locate_all(parts.flat_map(it => it.sources)))
  prove every run in 0..reach.size {
    every hour: Hour {
      (reach[run] is some(last) and hour <= last) == is_behind(family, parts, run, hour)
    }
  }

  var readers = Set<Size>()
  for run, last in reach {
    invariant every first: Size {
      readers.has(first) == any done in 0..run {
        counts_as(family, done) == first and any reading in family.runs[done].readings {
          not reading.is_exempt
            and suspect.is_same_as(reading.setting())
            and is_behind(family, parts, done, reading.hour)
        }
      }
    }

    if read_by(family.runs[run], last).any(it => suspect.is_same_as(it)) {
      readers.add(copies.first_attempt(family, run))
    }
  }

  readers
}

fn resting_originals(audit: Audit, matching: Map<Output, Output>, suspect: Setting) -> List<Point> {
  proved require suspects_only(audit, suspect) and lead_to_older(audit.lineage, matching)
  claim every point: Point {
    result.has(point) == any newer, first in matching {
      first.point == point and rests_on(audit.lineage, newer.point, suspect)
    }
  }

  resting = matching.filter((newer, _) => audit.is_stale(newer.point))
  prove every newer, first in matching {
    if rests_on(audit.lineage, newer.point, suspect) {
      resting.get(newer) == first and resting.values().has(first)
    }
  }

  resting.values().map(first => first.point)
}

// What lies behind the points, in the runs that count as one of `firsts`.
fn read_behind(family: Lineage, points: [Point], firsts: Set<Size>) -> List<Setting> {
  proved require points.all(point => point.run < family.runs.size)
  claim never panics
  claim terminates
  claim every setting: Setting {
    result.has(setting) == any run in 0..family.runs.size {
      firsts.has(counts_as(family, run)) and any reading in family.runs[run].readings {
        reading.setting() == setting
          and not reading.is_exempt
          and any point in points { builds_on(family, point, run, reading.hour) }
      }
    }
  }

  var found = List<Setting>()
  for run, last in family.reach(points) {
    if firsts.has(copies.first_attempt(family, run)) {
      found.append(read_by(family.runs[run], last))
    }
  }

  found
}

// What the run had read by that hour, apart from what's exempt.
fn read_by(run: Run, last: Hour?) -> List<Setting> {
  claim every setting: Setting {
    result.has(setting) == any it in run.readings {
      it.setting() == setting and not it.is_exempt and last is some(until) and it.hour <= until
    }
  }

  hour = last else return []
  run.readings.filter(it => it.hour <= hour and not it.is_exempt).map(it => it.setting())
}
