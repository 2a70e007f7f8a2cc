// Which of a redo's copies match what they're copies of, and so are versions of it.
import ./ancestry { key_of }
import ./lineage { Lineage, Output, Point, builds_on, is_output }
import ./notebook { Source }
import ./settings { Correction }

part proofs/copies

// `newer` is a state or the end of a redo, and is recorded as a copy of `older`.
pub data Link { newer: Output, older: Output }

// A redo counts as the run that it redoes, which may be a redo too.
pub spec fn counts_as(lineage: Lineage, run: Int) -> Int {
  claim if run >= 0 { 0 <= result <= run }
  decreases run

  some(some(earlier)) = lineage.redoes.get(run) else return run
  counts_as(lineage, earlier)
}

pub fn first_attempt(lineage: Lineage, run: Size) -> Size {
  require run < lineage.runs.size
  claim never panics
  claim terminates
  claim result == counts_as(lineage, run)

  var first = run
  while lineage.redoes[first] is some(earlier) {
    decreases first

    first = earlier
  }

  first
}

// The run had read this value by that point, once the corrections are applied.
spec fn has_read(
  lineage: Lineage,
  corrections: [Correction],
  point: Point,
  value: (Text, Text),
) -> Bool {
  run = lineage.runs.get(point.run) else return false
  any reading in run.readings {
    reading.hour <= point.hour and key_of(reading.corrected(corrections)) == value
  }
}

spec fn lies_behind(
  lineage: Lineage,
  corrections: [Correction],
  point: Point,
  first: Int,
  value: (Text, Text),
) -> Bool {
  any earlier: Point {
    builds_on(lineage, point, earlier.run, earlier.hour)
      and counts_as(lineage, earlier.run) == first
      and has_read(lineage, corrections, earlier, value)
  }
}

// The rule: the same values lie behind both points, run for run, once the corrections are applied.
pub spec fn matches(lineage: Lineage, corrections: [Correction], a: Point, b: Point) -> Bool {
  opaque
  every first in 0..lineage.runs.size {
    every value: (Text, Text) {
      lies_behind(lineage, corrections, a, first, value)
        == lies_behind(lineage, corrections, b, first, value)
    }
  }
}

// What the link names in that run, if it has such a thing.
fn target_of(lineage: Lineage, run: Size, link: Source?) -> Output? {
  proved require run < lineage.runs.size
  claim never panics
  claim if result is some(output) {
    is_output(lineage, output)
      and output.point.run == run
      and link is some(source)
      and output.source.state == source.state
  }

  name = (try link).state else return lineage.end_output(run)
  lineage.state_output(run, try lineage.runs[run].states.first_where(it => it.name == name))
}

spec fn is_link(lineage: Lineage, link: Link) -> Bool {
  claim if result {
    is_output(lineage, link.newer)
      and is_output(lineage, link.older)
      and link.older.point.run < link.newer.point.run
  }

  run = link.newer.point.run
  some(some(earlier)) = lineage.redoes.get(run) else return false
  (link.newer == lineage.end_output(run)
      and target_of(lineage, earlier, lineage.runs[run].end_copy_of) == link.older)
    or any state in lineage.runs[run].states {
      link.newer == lineage.state_output(run, state)
        and target_of(lineage, earlier, state.copy_of) == link.older
    }
}

// The end comes first, and then the states.
pub fn links_of(lineage: Lineage, run: Size) -> List<Link> {
  require run < lineage.runs.size
  claim never panics
  claim every link in result { link.newer.point.run == run and is_link(lineage, link) }
  claim every link: Link {
    if link.newer.point.run == run and is_link(lineage, link) { result.has(link) }
  }

  record = lineage.runs[run]
  earlier = lineage.redoes[run] else return []
  var links = List<Link>()
  if target_of(lineage, earlier, record.end_copy_of) is some(older) {
    links.push(Link { newer: lineage.end_output(run), older })
  }

  for at, state in record.states {
    invariant every done in record.states[..at] {
      if target_of(lineage, earlier, done.copy_of) is some(older) {
        links.has(Link { newer: lineage.state_output(run, done), older })
      }
    }

    older = target_of(lineage, earlier, state.copy_of) else continue
    links.push(Link { newer: lineage.state_output(run, state), older })
  }

  links
}

// Each of the copies is given a version in an earlier run, which isn't a matching copy itself.
pub spec fn lead_to_older(lineage: Lineage, oldest: Map<Output, Output>) -> Bool {
  every newer, first in oldest {
    is_output(lineage, newer)
      and is_output(lineage, first)
      and first.point.run < newer.point.run
      and not oldest.has(first)
  }
}

// Each of the copies has a link that matches, and is given the oldest version of what that leads
// to, which it matches too.
spec fn follow_matching_links(
  oldest: Map<Output, Output>,
  lineage: Lineage,
  corrections: [Correction],
) -> Bool {
  every newer, first in oldest {
    matches(lineage, corrections, newer.point, first.point) and any older: Output {
      is_link(lineage, Link { newer, older })
        and matches(lineage, corrections, newer.point, older.point)
        and first == (oldest.get(older) else older)
    }
  }
}

// No copy that matches is left out, in the first `count` runs.
spec fn has_matching_links(
  oldest: Map<Output, Output>,
  lineage: Lineage,
  corrections: [Correction],
  count: Int,
) -> Bool {
  every link: Link {
    if link.newer.point.run < count
        and is_link(lineage, link)
        and matches(lineage, corrections, link.newer.point, link.older.point) {
      oldest.has(link.newer)
    }
  }
}

pub spec fn are_oldest_versions(
  oldest: Map<Output, Output>,
  lineage: Lineage,
  corrections: [Correction],
) -> Bool {
  opaque
  follow_matching_links(oldest, lineage, corrections)
    and has_matching_links(oldest, lineage, corrections, lineage.runs.size)
}

pub fn oldest_versions(lineage: Lineage, corrections: [Correction]) -> Map<Output, Output> {
  claim never panics
  claim terminates
  claim lead_to_older(lineage, result) and are_oldest_versions(result, lineage, corrections)

  var oldest = Map<Output, Output>(), compared = Compared()
  for run in 0..lineage.runs.size {
    invariant are_right(compared, lineage, corrections)
    invariant lead_to_older(lineage, oldest) and follow_matching_links(oldest, lineage, corrections)
    invariant every newer, _ in oldest { newer.point.run < run }
    invariant has_matching_links(oldest, lineage, corrections, run)

    links = links_of(lineage, run)
    for at, link in links {
      invariant are_right(compared, lineage, corrections)
      invariant lead_to_older(lineage, oldest)
      invariant follow_matching_links(oldest, lineage, corrections)
      invariant every newer, _ in oldest { newer.point.run <= run }
      invariant has_matching_links(oldest, lineage, corrections, run)
      invariant every done in links[..at] {
        if matches(lineage, corrections, done.newer.point, done.older.point) {
          oldest.has(done.newer)
        }
      }

      if is_match(lineage, corrections, link.newer.point, link.older.point, edit compared) {
        first = oldest.get(link.older) else link.older
        proof matching_carries_over(
          lineage, corrections, link.newer.point, link.older.point, first.point,
        )
        oldest[link.newer] = first
      }
    }
  }

  oldest
}

// Whether two stretches read the same values. Copies share most of their ancestry, so this saves
// going through all of its settings again for each.
type Compared = Map<(List<Point>, List<Point>), Bool>

fn is_match(
  lineage: Lineage,
  corrections: [Correction],
  a: Point,
  b: Point,
  edit compared: Compared,
) -> Bool {
  proved require a.run < lineage.runs.size and b.run < lineage.runs.size
  proved require are_right(compared, lineage, corrections)
  claim never panics
  claim terminates
  claim are_right(compared, lineage, corrections)
  claim result == matches(lineage, corrections, a, b)

  (behind_a, behind_b) = (stretches(lineage, a), stretches(lineage, b))
  proof stretches_decide_a_match(lineage, corrections, a, b, behind_a, behind_b)
  for first in 0..lineage.runs.size {
    invariant every done in 0..first {
      read_the_same(lineage, corrections, behind_a[done], behind_b[done])
    }

    if not have_same_values(lineage, corrections, behind_a[first], behind_b[first], edit compared) {
      return false
    }
  }

  true
}

fn have_same_values(
  lineage: Lineage,
  corrections: [Correction],
  one: [Point],
  other: [Point],
  edit compared: Compared,
) -> Bool {
  proved require one.all(it => it.run < lineage.runs.size)
    and other.all(it => it.run < lineage.runs.size)
  proved require are_right(compared, lineage, corrections)
  claim never panics
  claim terminates
  claim are_right(compared, lineage, corrections)
  claim result == read_the_same(lineage, corrections, one, other)

  if one == other { return true }
  pair: (List<Point>, List<Point>) = (copy one, copy other)
  if compared.get(pair) is some(known) { return known }
  (ours, theirs) = (values(lineage, corrections, one), values(lineage, corrections, other))
  is_same = ours.has_all(theirs) and theirs.has_all(ours)
  prove is_same == read_the_same(lineage, corrections, one, other)
  compared[pair] = is_same
  is_same
}

// For each run, gives how far the point's ancestry goes into the runs that count as that one.
fn stretches(lineage: Lineage, point: Point) -> List<List<Point>> {
  proved require point.run < lineage.runs.size
  claim never panics
  claim terminates
  claim are_stretches(result, lineage, point)

  var found = List.filled(lineage.runs.size, List<Point>())
  reach = lineage.reach([point])
  for run, last in reach {
    invariant every first, stretch in found {
      every end in stretch {
        end.run < run and reach[end.run] == end.hour and counts_as(lineage, end.run) == first
      }
    }

    invariant every done in 0..run {
      if reach[done] is some(hour) {
        found[counts_as(lineage, done)].has(Point { run: done, hour })
      }
    }

    if last is some(hour) { found[first_attempt(lineage, run)].push(Point { run, hour }) }
  }

  found
}

fn values(lineage: Lineage, corrections: [Correction], stretch: [Point]) -> Set<(Text, Text)> {
  proved require stretch.all(it => it.run < lineage.runs.size)
  claim never panics
  claim terminates
  claim every value: (Text, Text) {
    result.has(value) == is_read_in(lineage, corrections, stretch, value)
  }

  var found = Set<(Text, Text)>()
  for point in stretch {
    for reading in lineage.runs[point.run].readings {
      if reading.hour <= point.hour { found.add(key_of(reading.corrected(corrections))) }
    }
  }

  found
}
