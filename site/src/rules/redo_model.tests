// A slow, plain model of copies, versions and the plan, written from README.md's rules. It works on
// names alone, and shares none of the rules' code.
import ./notebook { Figure, Notebook, Run, Source }
import ./replay
import ./samples { Value, meaning }

fn find(book: Notebook, name: Str) -> Run {
  book.runs.first_where(it => it.name == name) else panic("no such run")
}

// In hundredths of an hour.
fn time_of(book: Notebook, source: Source) -> Int {
  run = find(book, source.run)
  name = source.state else return run.hours.units
  run.states.first_where(it => it.name == name)?.hour.units else panic("no such state")
}

fn counts_as(book: Notebook, name: Str) -> Text {
  if find(book, name).redoes is some(earlier) { counts_as(book, earlier) } else { name }
}

fn put_right(book: Notebook, name: Str, value: Value) -> Value {
  correction = book.corrections.first_where(it => it.setting == name and meaning(it.wrong) == value)
  correction.map(it => put_right(book, name, meaning(it.right))) else value
}

fn behind(book: Notebook, source: Source) -> Set<(Text, Text, Value)> {
  run = find(book, source.run)
  var values = if run.resumed_from is some(parent) { behind(book, parent) } else { Set() }
  for it in run.readings.filter(it => it.hour.units <= time_of(book, source)) {
    value = if it.is_exempt {
      meaning(it.value)
    } else {
      put_right(book, it.name, meaning(it.value))
    }

    values.add((counts_as(book, run.name), it.name, value))
  }

  values
}

pub fn oldest(book: Notebook, source: Source) -> Source {
  run = find(book, source.run)
  link = match source.state {
    some(name) => run.states.filter(it => it.name == name)[0].copy_of
    none => run.end_copy_of
  }

  original = link else return source
  if behind(book, source) == behind(book, original) { oldest(book, original) } else { source }
}

// How many times the list of runs has to be gone through, to take this one after all that it needs.
fn round_of(book: Notebook, name: Str) -> Int {
  run = find(book, name)
  above = book.runs[..(book.runs.find(run) else panic("no such run"))].map(it => it.name)
  needed = [run.resumed_from?.run, run.redoes].filter_map(it => it)
  needed.map(it => round_of(book, it) + if above.has(it) { 0 } else { 1 }).max() else 0
}

// Gives each state or end the sound version to use for it, if it has one.
pub fn sound_versions(book: Notebook) -> Map<Source, Source> {
  all = book.runs.sorted_by(it => round_of(book, it.name)).flat_map(it => it.outputs())
  sound = all.filter(it => not replay.up_to(book, it).is_stale)
  newest = Map.of(sound, it => (oldest(book, it), it))
  var found = Map.of(sound, it => (it, it))
  for source in all.filter(it => not sound.has(it)) {
    first = oldest(book, source)
    end = Source { run: first.run }
    if newest.get(first) is some(version) {
      found[source] = version
    } else if time_of(book, first) == time_of(book, end)
        and newest.get(oldest(book, end)) is some(version) {
      found[source] = version
    }
  }

  found
}

// `starts` has the states that would do as the restart, or else the one that the step waits for.
pub data Work { from: Int, until: Int, starts: List<Source>, waits: Bool = false }

pub fn plan(book: Notebook, versions: Map<Source, Source>, figures: [Figure]) -> Map<Text, Work> {
  sources = figures.flat_map(it => it.sources)
  var needed = Set.of(sources.filter(it => not versions.has(it)).map(it => oldest(book, it)))
  loop {
    steps = Map.of(needed.keys(), it => (it.run, work(book, versions, it.run, needed.keys())))
    count = needed.size
    for _, step in steps {
      if step.waits { needed.extend(step.starts) }
    }

    if needed.size == count { return steps }
  }
}

fn work(book: Notebook, versions: Map<Source, Source>, name: Str, needed: [Source]) -> Work {
  run = find(book, name)
  times = needed.filter(it => it.run == name).map(it => time_of(book, it)).sorted()
  until = times[times.size - 1]
  for from in reverse 0..=times[0] {
    saved = run.states.filter(it => it.hour.units == from)
    starts = saved.filter_map(it => versions.get(Source { run: name, state: it.name }))
    if not starts.is_empty() { return Work { from, until, starts } }
  }

  origin = run.resumed_from else return Work { from: 0, until, starts: [] }
  if versions.get(origin) is some(version) { return Work { from: 0, until, starts: [version] } }
  Work { from: 0, until, starts: [oldest(book, origin)], waits: true }
}

// The hundredths of an hour that the figures would take with nothing kept.
pub fn from_scratch(book: Notebook, figures: [Figure]) -> Int {
  plan(book, Map(), figures).values().sum(it => it.until - it.from)
}
