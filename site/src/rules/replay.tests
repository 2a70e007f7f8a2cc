// A slow, plain model for the other tests, which shares none of the rules' code. It replays a
// result's history a hundredth of an hour at a time, from the first run to the last.
import ./notebook { Figure, Notebook, Source }
import ./samples { Value, meaning }

// A hundredth of an hour is named by its run's position and its own number.
pub data Replay {
  is_stale: Bool = false,
  stale_runs: Set<Text> = Set(),
  worked: Set<(Int, Int)> = Set(),
  lost: Set<(Int, Int)> = Set(),          // This is the work since the last place to restart from.
  read: Map<(Text, Value), Int> = Map(),  // This is how much work came before each first reading.
}

pub fn figures(book: Notebook, chosen: [Figure]) -> Replay {
  var all = Replay {}
  for figure in chosen {
    for setting in figure.settings { all.note(book, setting.name, setting.value) }
    for source in figure.sources {
      one = up_to(book, source)
      for moment in one.worked { all.worked.add(moment) }
      for value, after in one.read { all.read[value] = after }
      for moment in one.lost { all.lost.add(moment) }
      for name in one.stale_runs { all.stale_runs.add(name) }
      if one.is_stale { all.is_stale = true }
    }
  }

  all
}

pub fn up_to(book: Notebook, source: Source) -> Replay {
  position = book.runs.find_where(it => it.name == source.run) else panic("no such run")
  run = book.runs[position]
  last = match source.state {
    some(name) => run.states.first_where(it => it.name == name)?.hour else panic("no such state")
    none => run.hours
  }

  var so_far = if run.resumed_from is some(parent) { up_to(book, parent) } else { Replay {} }
  for now in 0..=last.units {
    if now > 0 {
      so_far.worked.add((position, now))
      so_far.lost.add((position, now))
    }

    for reading in run.readings {
      if reading.hour.units == now {
        so_far.note(book, reading.name, reading.value, is_exempt: reading.is_exempt)
      }
    }

    is_on_disk = now == run.hours.units or run.states.any(it => it.hour.units == now)
    if is_on_disk and not so_far.is_stale { so_far.lost.clear() }
  }

  if so_far.is_stale { so_far.stale_runs.add(run.name) }
  so_far
}

fn Replay.note(edit self, book: Notebook, name: Str, value: Str, is_exempt: Bool = false) {
  _ = @read.get_or_insert((name, meaning(value)), @worked.size)
  if is_exempt { return }
  if book.corrections.any(it => it.setting == name and meaning(it.wrong) == meaning(value)) {
    @is_stale = true
  }
}

// The settings of which two values were read.
pub fn Replay.mixed(self) -> Set<Text> {
  var seen = Set<Text>(), again = Set<Text>()
  for (name, _) in @read.keys() {
    if seen.has(name) { again.add(name) }
    seen.add(name)
  }

  again
}
