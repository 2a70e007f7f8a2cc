// Which of a redo's copies match what they're copies of, and so are versions of it.
import ./ancestry { key_of }
import ./lineage { Lineage, Output, Point, builds_on, is_output }
import ./notebook { Source }
import ./settings { Correction }

// `newer` is a state or the end of a redo, and is recorded as a copy of `older`.
pub data Link { newer: Output, older: Output }

// A redo counts as the run that it redoes, which may be a redo too.
spec fn counts_as(lineage: Lineage, run: Int) -> Int {
  decreases run

  some(some(earlier)) = lineage.redone.get(run) else return run
  counts_as(lineage, earlier)
}

pub fn first_attempt(lineage: Lineage, run: Size) -> Size {
  proved require run < lineage.runs.size
  claim never panics
  claim terminates
  claim result == counts_as(lineage, run)

  var first = run
  while lineage.redone[first] is some(earlier) {
    invariant first <= run and counts_as(lineage, first) == counts_as(lineage, run)
    decreases first

    first = earlier
  }

  first
}

// The run had read this value by that point, once the corrections are applied.
spec fn has_read(
  lineage: Lineage,
  corrections: [Correction],
  point: Point,
  value: (Text, Text),
) -> Bool {
  run = lineage.runs.get(point.run) else return false
  any reading in run.readings {
    reading.hour <= point.hour and key_of(reading.setting().corrected(corrections)) == value
  }
}

spec fn lies_behind(
  lineage: Lineage,
  corrections: [Correction],
  point: Point,
  first: Size,
  value: (Text, Text),
) -> Bool {
  any earlier: Point {
    builds_on(lineage, point, earlier.run, earlier.hour)
      and counts_as(lineage, earlier.run) == first
      and has_read(lineage, corrections, earlier, value)
  }
}

// The rule: the same values lie behind both points, run for run, once the corrections are applied.
pub spec fn matches(lineage: Lineage, corrections: [Correction], a: Point, b: Point) -> Bool {
  every first: Size {
    every value: (Text, Text) {
      lies_behind(lineage, corrections, a, first, value)
        == lies_behind(lineage, corrections, b, first, value)
    }
  }
}

// The end comes first, and then the states.
pub fn links_of(lineage: Lineage, run: Size) -> List<Link> {
  proved require run < lineage.runs.size

  record = lineage.runs[run]
  earlier = lineage.redone[run] else return []
  var links = List<Link>()
  if output_of(lineage, earlier, record.end_copy_of) is some(older) {
    links.push(Link { newer: lineage.end_output(run), older })
  }

  for state in record.states {
    older = output_of(lineage, earlier, state.copy_of) else continue
    links.push(Link { newer: lineage.state_output(run, state), older })
  }

  links
}

fn output_of(lineage: Lineage, run: Size, link: Source?) -> Output? {
  name = (try link).state else return lineage.end_output(run)
  lineage.state_output(run, try lineage.runs[run].states.first_where(it => it.name == name))
}

// Each of the copies is given a version in an earlier run, which isn't a matching copy itself.
pub spec fn lead_to_older(lineage: Lineage, oldest: Map<Output, Output>) -> Bool {
  every newer, first in oldest {
    is_output(lineage, newer)
      and is_output(lineage, first)
      and first.point.run < newer.point.run
      and not oldest.has(first)
  }
}

// `oldest` has the copies that match, and no others. Each has the oldest version of what it's a copy
// of, and matches that too.
pub spec fn are_oldest_versions(
  oldest: Map<Output, Output>,
  lineage: Lineage,
  corrections: [Correction],
) -> Bool {
  opaque
  (every link: Link {
    if is_link(lineage, link) and matches(lineage, corrections, link.newer.point, link.older.point) {
      oldest.has(link.newer)
    }
  }) and every newer, first in oldest {
    matches(lineage, corrections, newer.point, first.point) and any older: Output {
      is_link(lineage, Link { newer, older })
        and matches(lineage, corrections, newer.point, older.point)
        and first == (oldest.get(older) else older)
    }
  }
}

spec fn is_link(lineage: Lineage, link: Link) -> Bool {
  link.newer.point.run < lineage.runs.size and links_of(lineage, link.newer.point.run).has(link)
}

pub fn oldest_versions(lineage: Lineage, corrections: [Correction]) -> Map<Output, Output> {
  claim never panics
  claim terminates
  claim lead_to_older(lineage, result) and are_oldest_versions(result, lineage, corrections)

  var oldest = Map<Output, Output>(), compared = Compared()
  for run in 0..lineage.runs.size {
    for link in links_of(lineage, run) {
      if is_match(lineage, corrections, link.newer.point, link.older.point, edit compared) {
        oldest[link.newer] = oldest.get(link.older) else link.older
      }
    }
  }

  oldest
}

// Whether two stretches read the same values. Copies share most of their ancestry, so this saves
// going through all of its settings again for each.
type Compared = Map<(List<Point>, List<Point>), Bool>

fn is_match(
  lineage: Lineage,
  corrections: [Correction],
  a: Point,
  b: Point,
  edit compared: Compared,
) -> Bool {
  claim result == matches(lineage, corrections, a, b)

  (behind_a, behind_b) = (stretches(lineage, a), stretches(lineage, b))
  for first in 0..lineage.runs.size {
    one = behind_a[first]
    other = behind_b[first]
    if one == other { continue }
    is_same = compared.get_or_insert_by(
      (copy one, copy other),
      () => values(lineage, corrections, one) == values(lineage, corrections, other),
    )
    if not is_same { return false }
  }

  true
}

// For each run, gives how far the point's ancestry goes into the runs that count as that one.
fn stretches(lineage: Lineage, point: Point) -> List<List<Point>> {
  var found = List.filled(lineage.runs.size, List<Point>())
  for run, last in lineage.reach([point]) {
    if last is some(hour) { found[first_attempt(lineage, run)].push(Point { run, hour }) }
  }

  found
}

fn values(lineage: Lineage, corrections: [Correction], stretch: [Point]) -> Set<(Text, Text)> {
  var found = Set<(Text, Text)>()
  for point in stretch {
    for reading in lineage.runs[point.run].readings {
      if reading.hour <= point.hour { found.add(key_of(reading.setting().corrected(corrections))) }
    }
  }

  found
}
