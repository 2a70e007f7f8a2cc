// Which results the corrections invalidate, and which of those have a sound version.
import ./copies { are_oldest_versions, lead_to_older, matches }
import ./hours { Hour }
import ./lineage { Lineage, Output, Point, builds_on, has_unique_names, is_output, names }
import ./notebook { Figure, Reading, Source }
import ./settings { Correction }

part proofs/staleness

// The rule: a point is stale if, and only if, it builds on a moment when a wrong value was read.
// A state that was saved in the very hour of that reading may have come after it, so it counts.
// An exempt reading is never wrong.
pub spec fn used_wrong_value(lineage: Lineage, corrections: [Correction], point: Point) -> Bool {
  any run in 0..lineage.runs.size {
    any reading in lineage.runs[run].readings {
      reading.is_wrong(corrections) and builds_on(lineage, point, run, reading.hour)
    }
  }
}

pub proof fn staleness_is_inherited(
  lineage: Lineage,
  corrections: [Correction],
  point: Point,
  run: Size,
  hour: Hour,
) {
  about builds_on(lineage, point, run, hour), used_wrong_value(lineage, corrections, point)
  claim if builds_on(lineage, point, run, hour)
      and used_wrong_value(lineage, corrections, Point { run, hour }) {
    used_wrong_value(lineage, corrections, point)
  }

  decreases point.run

  if point.run < lineage.runs.size and lineage.origins[point.run] is some(origin) {
    staleness_is_inherited(lineage, corrections, origin, run, hour)
  }
}

// The same rule for a figure, whose plotting script may have read a wrong value too.
pub spec fn figure_used_wrong_value(audit: Audit, figure: Figure) -> Bool {
  figure.settings.any(setting => setting.is_wrong(audit.corrections))
    or any source in figure.sources {
      audit.lineage.locate(source) is some(point)
        and used_wrong_value(audit.lineage, audit.corrections, point)
    }
}

spec fn has_begun(start: Hour?, hour: Hour) -> Bool { start is some(first) and first <= hour }

// Whether `start` is the hour that divides a run's sound part from its stale part.
spec fn divides(lineage: Lineage, corrections: [Correction], run: Size, start: Hour?) -> Bool {
  every hour: Hour {
    has_begun(start, hour) == used_wrong_value(lineage, corrections, Point { run, hour })
  }
}

// A lineage that has been checked against some corrections. `stale_from` has the hour at which each
// run goes stale, or none if it's sound to its end. `oldest` has the oldest version of each copy
// that matches, and `newest_sound` leads from there to the newest of those copies that's sound.
pub type Audit {
  pub readonly lineage: Lineage,
  pub readonly corrections: List<Correction>,
  pub readonly stale_from: List<Hour?>,
  pub readonly oldest: Map<Output, Output>,
  newest_sound: Map<Output, Output>,
}
  claim @stale_from.size == @lineage.runs.size
  claim every run in 0..@stale_from.size { divides(@lineage, @corrections, run, @stale_from[run]) }
  claim lead_to_older(@lineage, @oldest)
  claim are_newest_sound(@newest_sound, @oldest, @stale_from)

pub fn Audit.new(take lineage: Lineage, take corrections: List<Correction>) -> Audit {
  claim never panics
  claim result.lineage == lineage and result.corrections == corrections
  claim are_oldest_versions(result.oldest, lineage, corrections)

  oldest = copies.oldest_versions(lineage, corrections)
  stale_from = stale_hours(lineage, corrections)
  newest_sound = newest_sound_copies(oldest, stale_from)
  Audit { lineage, corrections, stale_from, oldest, newest_sound }
}

// An audit for asking "what if?", in which no copy is a version of anything yet.
pub fn Audit.without_copies(take lineage: Lineage, take corrections: List<Correction>) -> Audit {
  claim never panics
  claim terminates
  claim result.lineage == lineage and result.corrections == corrections and result.oldest.is_empty()

  stale_from = stale_hours(lineage, corrections)
  Audit { lineage, corrections, stale_from, oldest: Map(), newest_sound: Map() }
}

pub fn Audit.add_corrections(edit self, added: [Correction]) {
  proved require @oldest.is_empty()
  claim never panics
  claim terminates
  claim @lineage == old @lineage and @corrections == old @corrections + added and @oldest.is_empty()

  if added.is_empty() { return }
  @corrections.extend(added)
  @stale_from = stale_hours(@lineage, @corrections)
}

// `joined` has just those of the matching copies that are stale, and whose oldest versions are too.
pub spec fn are_stale_copies(
  joined: Map<Output, Output>,
  matching: Map<Output, Output>,
  lineage: Lineage,
  corrections: [Correction],
) -> Bool {
  every newer: Output {
    joined.get(newer)
      == if matching.get(newer) is some(first)
          and used_wrong_value(lineage, corrections, newer.point)
          and used_wrong_value(lineage, corrections, first.point) {
            some(first)
          } else {
            none
          }
  }
}

pub fn Audit.join_stale_copies(edit self, take matching: Map<Output, Output>) {
  proved require @oldest.is_empty() and lead_to_older(@lineage, matching)
  claim never panics
  claim terminates
  claim @lineage == old @lineage and @corrections == old @corrections
  claim are_stale_copies(@oldest, matching, @lineage, @corrections)

  var joined = matching
  joined.retain((newer, first) => @is_stale(newer.point) and @is_stale(first.point))
  @oldest = joined
}

fn stale_hours(lineage: Lineage, corrections: [Correction]) -> List<Hour?> {
  claim never panics
  claim terminates
  claim result.size == lineage.runs.size
  claim every run in 0..result.size { divides(lineage, corrections, run, result[run]) }

  var stale_from = List<Hour?>()
  for run in 0..lineage.runs.size {
    invariant stale_from.size == run
    invariant every done in 0..run { divides(lineage, corrections, done, stale_from[done]) }

    inherits = lineage.origins[run] is some(origin)
      and stale_from[origin.run] is some(first)
      and first <= origin.hour
    stale_from.push(
      if inherits { 0 } else { first_wrong_hour(lineage.runs[run].readings, corrections) }
    )
  }

  stale_from
}

spec fn is_sound_in(stale_from: [Hour?], point: Point) -> Bool {
  point.run < stale_from.size and not has_begun(stale_from[point.run], point.hour)
}

spec fn are_newest_sound(
  newest: Map<Output, Output>,
  oldest: Map<Output, Output>,
  stale_from: [Hour?],
) -> Bool {
  (every first, version in newest {
    oldest.get(version) == first and is_sound_in(stale_from, version.point)
  })
    and every version, first in oldest {
      if is_sound_in(stale_from, version.point) {
        newest.get(first) is some(chosen) and version.point.run <= chosen.point.run
      }
    }
}

// A redo's end is listed before its states, so a saved state is preferred to the end beside it.
fn newest_sound_copies(oldest: Map<Output, Output>, stale_from: [Hour?]) -> Map<Output, Output> {
  proved require every version, _ in oldest { version.point.run < stale_from.size }
  claim never panics
  claim are_newest_sound(result, oldest, stale_from)

  var newest = Map<Output, Output>()
  for version, first in oldest {
    if stale_from[version.point.run] is some(hour) and hour <= version.point.hour { continue }
    if newest.get(first) is some(other) and other.point.run > version.point.run { continue }
    newest[first] = version
  }

  newest
}

fn first_wrong_hour(readings: [Reading], corrections: [Correction]) -> Hour? {
  claim every hour: Hour {
    has_begun(result, hour)
      == any reading in readings { reading.is_wrong(corrections) and reading.hour <= hour }
  }

  readings.filter(it => it.is_wrong(corrections)).map(it => it.hour).min()
}

pub fn Audit.is_stale(self, point: Point) -> Bool {
  claim result == used_wrong_value(@lineage, @corrections, point)

  @stale_from[point.run] is some(first) and first <= point.hour
}

pub fn Audit.is_figure_stale(self, figure: Figure) -> Bool {
  proved require @lineage.has_all(figure.sources)
  claim never panics
  claim terminates
  spec used_itself = any setting in figure.settings { setting.is_wrong(@corrections) }
  spec ancestor_used = any point in @lineage.locate_all(figure.sources) {
    used_wrong_value(@lineage, @corrections, point)
  }

  claim result == (used_itself or ancestor_used)
  claim result == figure_used_wrong_value(self, figure)

  // No figure is condemned while nothing has been corrected.
  claim if @corrections.is_empty() { not result }

  sources = @lineage.locate_all(figure.sources)
  figure.settings.any(it => it.is_wrong(@corrections)) or sources.any(point => @is_stale(point))
}

pub fn Audit.oldest_version(self, output: Output) -> Output { @oldest.get(output) else output }

// The two are versions of one state. A state that was saved as its run ended is at the point where
// a redo of the whole run stops, so any version of that end will do for it too.
pub spec fn is_version_of(audit: Audit, version: Output, output: Output) -> Bool {
  (one, other) = (audit.oldest_version(version), audit.oldest_version(output))
  run = audit.lineage.runs.get(other.point.run) else return false
  end = Output { source: Source { run: run.name }, point: other.point }
  one == other or (other.point.hour == run.hours and one == audit.oldest_version(end))
}

// By Audit's claim, `stale_from` tells exactly which points `used_wrong_value`.
pub spec fn is_sound_output(audit: Audit, output: Output) -> Bool {
  is_output(audit.lineage, output) and is_sound_in(audit.stale_from, output.point)
}

// No version of it is sound, itself included.
pub spec fn is_lost(audit: Audit, output: Output) -> Bool {
  opaque
  every version: Output {
    not (is_sound_output(audit, version) and is_version_of(audit, version, output))
  }
}

// A sound output stands for itself, and a stale one's newest sound version stands in for it.
pub spec fn stands_in(audit: Audit, version: Output, output: Output) -> Bool {
  opaque

  claim if result {
    is_sound_output(audit, version) and not is_lost(audit, output)
  }

  is_sound_output(audit, version)
    and is_version_of(audit, version, output)
    and if is_sound_output(audit, output) {
      version == output
    } else {
      every other: Output {
        if is_sound_output(audit, other)
            and audit.oldest_version(other) == audit.oldest_version(output) {
          other.point.run <= version.point.run
        }
      }
    }
}

pub fn Audit.sound_version(self, output: Output) -> Output? {
  require output.point.run < @lineage.runs.size
  claim never panics
  claim terminates
  claim if is_output(@lineage, output) { (result is none) == is_lost(self, output) }
  claim if is_output(@lineage, output) and result is some(version) {
    stands_in(self, version, output)
  }

  if not @is_stale(output.point) { return output }
  first = @oldest_version(output)
  if @newest_sound_version(first) is some(version) { return version }
  if first.point != @lineage.end_of(first.point.run) { return none }
  @newest_sound_version(@oldest_version(@lineage.end_output(first.point.run)))
}

fn Audit.newest_sound_version(self, first: Output) -> Output? {
  proved require first.point.run < @lineage.runs.size
  claim never panics
  claim if is_output(@lineage, first) and not @oldest.has(first) {
    (if result is some(version) {
      is_sound_output(self, version) and @oldest_version(version) == first
    })
      and every other: Output {
        if is_sound_output(self, other) and @oldest_version(other) == first {
          result is some(version) and other.point.run <= version.point.run
        }
      }
  }

  if @newest_sound.get(first) is some(version) { return version }
  if @is_stale(first.point) { none } else { first }
}

pub fn Audit.has_sound_version(self, output: Output) -> Bool {
  require output.point.run < @lineage.runs.size
  claim never panics
  claim terminates
  claim if is_output(@lineage, output) { result == not is_lost(self, output) }

  @sound_version(output) is not none
}
