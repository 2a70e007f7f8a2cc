// Where things go on the map. Each run is a track on a row of its own, as long as its hours, and
// the figures are cards down the right.
import ./hours { Hours }
import ./lineage { Lineage, Point }
import ./notebook { Figure }

pub const width = 900
pub const card_left = 690
pub const card_width = 206
pub const card_height = 46
pub const tracks_right = 610

const margin = 14
const first_row = 36
const row_height = 62
const card_spacing = 54

pub data Spot { x: Int, y: Int }

pub type Chart {
  starts: List<Spot>,
  pixels_per_hour: F64,
  pub readonly card_middles: List<Int> = [],
}

pub fn Chart.new(lineage: Lineage, figures: [Figure]) -> Chart {
  offsets = offsets_of(lineage)

  // A branch is set in a little, to leave room for the bend that joins it to its parent.
  indent = min(14.0, 200.0 / F64(1 + (offsets.map(it => it.depth).max() else 0)))
  var pixels_per_hour = F64.infinity()
  for run, offset in offsets {
    room = F64(tracks_right - margin) - indent * F64(offset.depth)
    pixels_per_hour = min(pixels_per_hour, room / as_float(offset.hours + lineage.runs[run].hours))
  }

  var starts = List.filled(offsets.size, Spot { x: 0, y: 0 })
  for row, run in top_to_bottom(lineage) {
    x = indent * F64(offsets[run].depth) + pixels_per_hour * as_float(offsets[run].hours)
    starts[run] = Spot { x: margin + to_pixel(x), y: first_row + row * row_height }
  }

  wishes = figures.map(figure => {
    points = lineage.locate_all(figure.sources)
    points.sum(point => starts[point.run].y) / points.size
  })

  Chart { card_middles: spread(wishes, last_row(starts.size)), starts, pixels_per_hour }
}

// The hours and the runs that lead up to a run's start.
data Offset { hours: Hours = 0, depth: Int = 0 }

fn offsets_of(lineage: Lineage) -> List<Offset> {
  var offsets = List<Offset>()
  for origin in lineage.origins {
    offsets.push(match origin {
      some(point) => Offset {
        hours: offsets[point.run].hours + point.hour,
        depth: offsets[point.run].depth + 1,
      }
      none => Offset {}
    })
  }

  offsets
}

// Each run is followed by its branches, latest first, so that no branch crosses a track.
fn top_to_bottom(lineage: Lineage) -> List<Int> {
  var branches = List.filled(lineage.runs.size, List<Int>())
  var stack = List<Int>()
  for run, origin in reverse lineage.origins {
    if origin is some(point) { branches[point.run].push(run) } else { stack.push(run) }
  }

  var order = List<Int>()
  while stack.pop() is some(run) {
    order.push(run)
    stack.extend(branches[run].sorted_by(branch => lineage.origins[branch]?.hour else 0))
  }

  order
}

// Puts each card near the height that it wishes for, clear of the others, and if there's room, no
// lower than `bottom`.
fn spread(wishes: [Int], bottom: Int) -> List<Int> {
  var middles: List<Int> = copy wishes
  var highest = first_row
  for rank, card in List.filled_by(wishes.size, i => i).sorted_by(i => wishes[i]) {
    lowest = bottom - (wishes.size - 1 - rank) * card_spacing
    middles[card] = max(highest, min(wishes[card], lowest))
    highest = middles[card] + card_spacing
  }

  middles
}

fn last_row(run_count: Int) -> Int { first_row + (run_count - 1) * row_height }

fn as_float(length: Hours) -> F64 { F64(length.units) / 100.0 }

fn to_pixel(x: F64) -> Int { x.round().to_int_clamped(0, width) }

pub fn Chart.height(self) -> Int {
  max(last_row(@starts.size), @card_middles.max() else 0) + first_row
}

pub fn Chart.spot(self, point: Point) -> Spot {
  start = @starts[point.run]
  Spot { x: start.x + to_pixel(@pixels_per_hour * as_float(point.hour)), y: start.y }
}

// The words under a saved state, which end at `right`.
pub data Caption { text: Text, right: Int, is_restart: Bool }

pub fn Caption.new(name: Str, x: Int, is_restart: Bool) -> Caption {
  text = "{if is_restart { "restart: " } else { "" }}{shorten(name, 18)}"
  Caption { right: max(x - 6, text_width(text)), text, is_restart }
}

// Drops each caption that would run into another. A restart's has the first claim to its place.
pub fn without_overlaps(captions: [Caption]) -> List<Caption> {
  var kept = List<Caption>()
  for caption in captions.sorted_by(it => not it.is_restart) {
    if kept.all(it => ends_before(it, caption) or ends_before(caption, it)) { kept.push(caption) }
  }

  kept
}

fn ends_before(a: Caption, b: Caption) -> Bool { a.right < b.right - text_width(b.text) }

// SVG doesn't wrap or clip text, so this is a generous guess at how much room it takes.
pub fn text_width(text: Str) -> Int { text.char_count() * 7 }

// Cuts from the middle, since similar names often differ only at their ends.
pub fn shorten(text: Str, most: Int) -> Text {
  count = text.char_count()
  if count <= most { return text }
  tail = most / 3
  var short = "", position = 0
  for letter in text.chars {
    if position == most - tail - 1 { short.add("…") }
    if position < most - tail - 1 or position >= count - tail { short.push_char(letter) }
    position += 1
  }

  short
}
