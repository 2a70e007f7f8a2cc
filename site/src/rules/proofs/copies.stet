// What the proof of `oldest_versions` needs along the way.
part of copies

spec fn is_read_in(
  lineage: Lineage,
  corrections: [Correction],
  stretch: [Point],
  value: (Text, Text),
) -> Bool {
  any point in stretch { has_read(lineage, corrections, point, value) }
}

spec fn read_the_same(
  lineage: Lineage,
  corrections: [Correction],
  one: [Point],
  other: [Point],
) -> Bool {
  opaque
  every value: (Text, Text) {
    is_read_in(lineage, corrections, one, value) == is_read_in(lineage, corrections, other, value)
  }
}

spec fn are_right(compared: Compared, lineage: Lineage, corrections: [Correction]) -> Bool {
  every pair, is_same in compared {
    is_same == read_the_same(lineage, corrections, pair.0, pair.1)
  }
}

spec fn are_stretches(found: [List<Point>], lineage: Lineage, point: Point) -> Bool {
  found.size == lineage.runs.size
    and (every first, stretch in found {
      every end in stretch {
        builds_on(lineage, point, end.run, end.hour) and counts_as(lineage, end.run) == first
      }
    })
    and every earlier: Point {
      if builds_on(lineage, point, earlier.run, earlier.hour) {
        any end in found[counts_as(lineage, earlier.run)] {
          end.run == earlier.run and earlier.hour <= end.hour
        }
      }
    }
}

pub proof fn matching_carries_over(
  lineage: Lineage,
  corrections: [Correction],
  a: Point,
  b: Point,
  c: Point,
) {
  claim matches(lineage, corrections, a, a)
  claim if matches(lineage, corrections, a, b) {
    matches(lineage, corrections, b, a)
      and matches(lineage, corrections, a, c) == matches(lineage, corrections, b, c)
  }
}

proof fn stretches_decide_a_match(
  lineage: Lineage,
  corrections: [Correction],
  a: Point,
  b: Point,
  behind_a: [List<Point>],
  behind_b: [List<Point>],
) {
  require are_stretches(behind_a, lineage, a) and are_stretches(behind_b, lineage, b)
  claim matches(lineage, corrections, a, b) == every first in 0..lineage.runs.size {
    read_the_same(lineage, corrections, behind_a[first], behind_b[first])
  }

  stretches_have_the_values(lineage, corrections, a, behind_a)
  stretches_have_the_values(lineage, corrections, b, behind_b)
}

proof fn stretches_have_the_values(
  lineage: Lineage,
  corrections: [Correction],
  point: Point,
  found: [List<Point>],
) {
  require are_stretches(found, lineage, point)
  claim every first in 0..lineage.runs.size {
    every value: (Text, Text) {
      lies_behind(lineage, corrections, point, first, value)
        == is_read_in(lineage, corrections, found[first], value)
    }
  }
}
