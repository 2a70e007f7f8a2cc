import ./samples { Sketch, run, saved, sketched }

test "tracks share one scale, and the longest line of runs fills the width" {
  family = Lineage([run("trunk", 100, saves: [82]), run("branch", 500, from: saved("trunk", 82))])
  chart = Chart(family, [])
  expect chart.spot(Point { run: 0, hour: 82 }) == Spot { x: 96, y: 36 }
  expect chart.spot(Point { run: 1, hour: 0 }) == Spot { x: 110, y: 98 }
  expect chart.spot(family.end_of(1)).x == tracks_right
}

test "nothing overlaps or leaves the map" (sketch: Sketch) {
  book = sketched(sketch)
  family = Lineage(book.runs)
  chart = Chart(family, book.figures)
  ends = List.filled_by(family.runs.size, position => chart.spot(family.end_of(position)))
  expect ends.all(end => end.x <= tracks_right + 1 and end.y < chart.height())
  expect Set.of(ends.map(end => end.y)).size == ends.size
  var bottom = 0
  for middle in chart.card_middles.sorted() {
    expect middle - card_height / 2 > bottom
    bottom = middle + card_height / 2
  }

  expect bottom < chart.height()
}

test "crowded captions give way to the restart's" {
  captions = [Caption("a", 190, false), Caption("b", 200, true), Caption("c", 230, false)]
  expect without_overlaps(captions).map(it => it.text) == ["restart: b", "c"]
}

expect shorten("snapshot_0042", 9) == "snaps…042" and shorten("Ω₀ = 0.31", 9) == "Ω₀ = 0.31"
