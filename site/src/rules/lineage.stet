// The family tree of the runs, and what it means for one result to be built on another.
import ./hours { Hour }
import ./notebook { Run, SavedState, Source, most_records }

// A moment in one run, which is given by its position in the lineage.
pub data Point { run: Size, hour: Hour }

// A saved state, or a run's end. Its point alone wouldn't do, since several can share an hour.
pub data Output { source: Source, point: Point }

// `origins` has the point that each run resumed from, and `redoes` has the old run of each redo.
pub type Lineage {
  pub readonly runs: List<Run>,
  pub readonly origins: List<Point?>,
  pub readonly redoes: List<Size?>,
}
  claim @origins.size == @runs.size <= most_records and @redoes.size == @runs.size
  // A redo comes after the run that its record names, so no links go round in a loop.
  claim every run in 0..@runs.size {
    match @redoes[run] {
      some(earlier) => earlier < run and @runs[run].redoes == @runs[earlier].name
      none => @runs[run].redoes is none
    }
  }
  // A run comes after the one that it resumed from, so no run is its own ancestor.
  claim every run in 0..@runs.size {
    if @origins[run] is some(origin) { origin.run < run }
  }
  // Each origin is the state that the run's record names.
  claim every run in 0..@runs.size {
    match @runs[run].resumed_from {
      some(source) => @origins[run] is some(origin) and names(@runs, source, origin)
      none => @origins[run] is none
    }
  }

pub spec fn names(runs: [Run], source: Source, point: Point) -> Bool {
  run = runs.get(point.run) else return false
  if run.name != source.run { return false }
  name = source.state else return point.hour == run.hours
  any state in run.states { state.name == name and state.hour == point.hour }
}

pub spec fn is_output(lineage: Lineage, output: Output) -> Bool {
  names(lineage.runs, output.source, output.point)
}

pub spec fn has_unique_names(runs: [Run]) -> Bool { runs.all_distinct(run => run.name) }

pub spec fn provides(run: Run, source: Source) -> Bool {
  run.name == source.run
    and (source.state is none or any state in run.states { state.name == source.state })
}

pub spec fn is_recorded(runs: [Run], source: Source) -> Bool {
  any run in runs { provides(run, source) }
}

// Walking back from the run, through at most `limit` runs that were resumed from or redone, always
// ends at a start from scratch.
spec fn leads_back(runs: [Run], run: Run, limit: Int) -> Bool {
  decreases limit

  (if run.resumed_from is some(source) {
    limit > 0 and any parent in runs {
      provides(parent, source) and leads_back(runs, parent, limit - 1)
    }
  })
    and if run.redoes is some(name) {
      limit > 0 and any earlier in runs {
        earlier.name == name and leads_back(runs, earlier, limit - 1)
      }
    }
}

// No run depends on something that's missing, or on itself.
pub spec fn all_lead_back(runs: [Run]) -> Bool {
  every run in runs { leads_back(runs, run, runs.size) }
}

// This run resumed from or redoes something that isn't recorded, or that comes after the run
// itself.
pub data Orphan { run: Text }

// Keeps the runs in their order, except that each one waits for its parent and the run it redoes.
pub fn Lineage.new(runs: [Run]) -> Lineage {
  require runs.size <= most_records
  claim if succeeds { is_permutation(result.runs, runs) }
  claim if has_unique_names(runs) { succeeds == all_lead_back(runs) }
  claim never panics
  claim terminates

  var lineage = Lineage { runs: [], origins: [], redoes: [] }
  var waiting: List<Run> = copy runs
  while waiting.first() is some(first) {
    invariant is_permutation(lineage.runs + waiting, runs)
    decreases waiting.size

    var still_waiting = List<Run>()
    for at, run in waiting {
      invariant is_permutation(lineage.runs + still_waiting + waiting[at..], runs)
      invariant still_waiting.size <= at
      invariant if has_unique_names(runs) and still_waiting.size == at {
        are_stuck(lineage.runs, still_waiting)
      }

      if not lineage.add(run) { still_waiting.push(run) }
    }

    if still_waiting.size == waiting.size {
      prove if has_unique_names(runs) { not leads_back(runs, still_waiting[0], runs.size) } by {
        stuck_runs_never_lead_back(runs, lineage.runs, still_waiting, runs.size)
      }

      fail Orphan { run: first.name }
    }

    waiting = still_waiting
  }

  proof linked_runs_lead_back(runs, lineage, runs.size)
  lineage
}

// None of the waiting runs could be linked next.
spec fn are_stuck(linked: [Run], waiting: [Run]) -> Bool {
  every run in waiting {
    (run.resumed_from is some(source) and not is_recorded(linked, source))
      or (run.redoes is some(name) and linked.all(other => other.name != name))
  }
}

proof fn stuck_runs_never_lead_back(runs: [Run], linked: [Run], waiting: [Run], limit: Int) {
  require is_permutation(linked + waiting, runs) and are_stuck(linked, waiting)
  claim every run in waiting { not leads_back(runs, run, limit) }
  decreases limit

  if limit > 0 { stuck_runs_never_lead_back(runs, linked, waiting, limit - 1) }
}

proof fn linked_runs_lead_back(runs: [Run], lineage: Lineage, count: Int) {
  require is_permutation(lineage.runs, runs) and 0 <= count <= runs.size
  claim every at in 0..count { leads_back(runs, lineage.runs[at], count) }
  decreases count

  if count > 0 { linked_runs_lead_back(runs, lineage, count - 1) }
}

// Returns false if the run's parent, or the run that it redoes, hasn't been added yet.
fn Lineage.add(edit self, run: Run) -> Bool {
  proved require @runs.size < most_records
  claim @runs == if result { old @runs + [run] } else { old @runs }
  claim if has_unique_names(old @runs) and not result { are_stuck(@runs, [run]) }

  var origin: Point? = none
  if run.resumed_from is some(source) { origin = some(@locate(source) else return false) }
  var earlier: Size? = none
  if run.redoes is some(name) { earlier = some(@position_of(name) else return false) }
  @runs.push(run)
  @origins.push(origin)
  @redoes.push(earlier)
  true
}

pub fn Lineage.position_of(self, name: Str) -> Size? { @runs.find_where(run => run.name == name) }

pub fn Lineage.end_of(self, run: Size) -> Point { Point { run, hour: @runs[run].hours } }

pub fn Lineage.end_output(self, run: Size) -> Output {
  Output { source: Source { run: @runs[run].name }, point: @end_of(run) }
}

pub fn Lineage.state_output(self, run: Size, state: SavedState) -> Output {
  claim if @runs[run].states.has(state) { is_output(self, result) }

  Output {
    source: Source { run: @runs[run].name, state: state.name },
    point: Point { run, hour: state.hour },
  }
}

// What the run resumed from.
pub fn Lineage.origin_output(self, run: Size) -> Output? {
  claim if result is some(origin) { is_output(self, origin) and origin.point.run < run }

  Output { source: try @runs[run].resumed_from, point: try @origins[run] }
}

pub fn Lineage.locate(self, source: Source) -> Point? {
  claim never panics
  claim terminates
  claim if result is some(point) { names(@runs, source, point) }
  claim if has_unique_names(@runs) { (result is not none) == is_recorded(@runs, source) }

  run = try @position_of(source.run)
  name = source.state else return @end_of(run)
  state = try @runs[run].states.first_where(it => it.name == name)
  Point { run, hour: state.hour }
}

pub fn Lineage.has_all(self, sources: [Source]) -> Bool {
  sources.all(source => @locate(source) is not none)
}

pub fn Lineage.locate_all(self, sources: [Source]) -> List<Point> {
  claim result.size == sources.size
  claim every i in 0..sources.size { names(@runs, sources[i], result[i]) }
  claim every i in 0..sources.size { @locate(sources[i]) == result[i] }

  sources.map(
    source => @locate(source) else panic("a notebook's sources are checked as it's saved")
  )
}

pub fn Lineage.output_of(self, source: Source) -> Output {
  claim result.source == source and @locate(source) == result.point and is_output(self, result)

  point = @locate(source) else panic("a notebook's sources are checked as it's saved")
  Output { source, point }
}

// This is the definition of ancestry that the claims use. A point builds on itself, on every
// earlier moment of its run, and on all that the state which that run resumed from builds on.
pub spec fn builds_on(lineage: Lineage, point: Point, run: Int, hour: Hour) -> Bool {
  claim if result { 0 <= run <= point.run < lineage.runs.size }
  decreases point.run

  if point.run >= lineage.runs.size { return false }
  if point.run == run { return hour <= point.hour }
  origin = lineage.origins[point.run] else return false
  builds_on(lineage, origin, run, hour)
}

pub proof fn builds_on_origin(lineage: Lineage, point: Point, run: Size, hour: Hour) {
  about builds_on(lineage, point, run, hour), lineage.origins[run]
  claim if builds_on(lineage, point, run, hour) and lineage.origins[run] is some(origin) {
    builds_on(lineage, point, origin.run, origin.hour)
  }

  decreases point.run

  if point.run < lineage.runs.size and lineage.origins[point.run] is some(parent) {
    builds_on_origin(lineage, parent, run, hour)
  }
}

// No state is saved after its run has ended, as `problems.validate` makes sure.
pub spec fn saves_in_time(lineage: Lineage) -> Bool {
  every run in lineage.runs { run.states.all(state => state.hour <= run.hours) }
}

pub proof fn builds_within_runs(lineage: Lineage, point: Point, run: Size, hour: Hour) {
  about builds_on(lineage, point, run, hour), saves_in_time(lineage)
  claim if saves_in_time(lineage)
      and builds_on(lineage, point, run, hour)
      and point.hour <= lineage.runs[point.run].hours {
    hour <= lineage.runs[run].hours
  }

  decreases point.run

  if point.run < lineage.runs.size and lineage.origins[point.run] is some(parent) {
    builds_within_runs(lineage, parent, run, hour)
  }
}

spec fn covers(reach: Hour?, hour: Hour) -> Bool { reach is some(last) and hour <= last }

// For each run, gives the last hour that any of the points builds on, or none if none of them does.
pub fn Lineage.reach(self, points: [Point]) -> List<Hour?> {
  require points.all(point => point.run < @runs.size)
  claim never panics
  claim result.size == @runs.size
  claim every run in 0..@runs.size {
    every hour: Hour {
      covers(result[run], hour) == any point in points { builds_on(self, point, run, hour) }
    }
  }

  var reach = List<Hour?>.filled(@runs.size, none)
  for point in points { @extend_reach(edit reach, point) }
  reach
}

fn Lineage.extend_reach(self, edit reach: List<Hour?>, point: Point) {
  require reach.size == @runs.size and point.run < @runs.size
  claim never panics
  claim reach.size == @runs.size
  claim every run in 0..@runs.size {
    every hour: Hour {
      covers(reach[run], hour)
        == (covers((old reach)[run], hour) or builds_on(self, point, run, hour))
    }
  }

  var next: Point? = point
  while next is some(here) {
    invariant every run in 0..@runs.size {
      every hour: Hour {
        (covers(reach[run], hour) or (next is some(rest) and builds_on(self, rest, run, hour)))
          == (covers((old reach)[run], hour) or builds_on(self, point, run, hour))
      }
    }

    decreases if next is some(rest) { rest.run + 1 } else { 0 }

    reach[here.run] = max(here.hour, reach[here.run] else 0)
    next = @origins[here.run]
  }
}
