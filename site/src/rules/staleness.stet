// Which results the corrections invalidate.
import ./hours { Hour }
import ./lineage { Lineage, Point, builds_on }
import ./notebook { Figure, Reading }
import ./settings { Correction }

// The rule: a point is stale if, and only if, it builds on a moment when a wrong value was read.
// A state that was saved in the very hour of that reading may have come after it, so it counts.
pub spec fn used_wrong_value(lineage: Lineage, corrections: [Correction], point: Point) -> Bool {
  any run in 0..lineage.runs.size {
    any reading in lineage.runs[run].readings {
      reading.setting().is_wrong(corrections) and builds_on(lineage, point, run, reading.hour)
    }
  }
}

pub proof fn staleness_is_inherited(
  lineage: Lineage,
  corrections: [Correction],
  point: Point,
  run: Size,
  hour: Hour,
) {
  about builds_on(lineage, point, run, hour), used_wrong_value(lineage, corrections, point)
  claim if builds_on(lineage, point, run, hour)
      and used_wrong_value(lineage, corrections, Point { run, hour }) {
    used_wrong_value(lineage, corrections, point)
  }

  decreases point.run

  if point.run < lineage.runs.size and lineage.origins[point.run] is some(origin) {
    staleness_is_inherited(lineage, corrections, origin, run, hour)
  }
}

// The same rule for a figure, whose plotting script may have read a wrong value too.
pub spec fn figure_used_wrong_value(audit: Audit, figure: Figure) -> Bool {
  figure.settings.any(setting => setting.is_wrong(audit.corrections))
    or any source in figure.sources {
      audit.lineage.locate(source) is some(point)
        and used_wrong_value(audit.lineage, audit.corrections, point)
    }
}

spec fn has_begun(start: Hour?, hour: Hour) -> Bool { start is some(first) and first <= hour }

// Whether `start` is the hour that divides a run's sound part from its stale part.
spec fn divides(lineage: Lineage, corrections: [Correction], run: Size, start: Hour?) -> Bool {
  every hour: Hour {
    has_begun(start, hour) == used_wrong_value(lineage, corrections, Point { run, hour })
  }
}

// A lineage that has been checked against some corrections. `stale_from` has the hour at which each
// run goes stale, or none if it's sound to its end.
pub type Audit {
  pub readonly lineage: Lineage,
  pub readonly corrections: List<Correction>,
  pub readonly stale_from: List<Hour?>,
}
  claim @stale_from.size == @lineage.runs.size
  claim every run in 0..@stale_from.size { divides(@lineage, @corrections, run, @stale_from[run]) }

pub fn Audit.new(take lineage: Lineage, take corrections: List<Correction>) -> Audit {
  claim never panics
  claim result.lineage == lineage and result.corrections == corrections

  var stale_from = List<Hour?>()
  for run in 0..lineage.runs.size {
    invariant stale_from.size == run
    invariant every done in 0..run { divides(lineage, corrections, done, stale_from[done]) }

    inherits = lineage.origins[run] is some(origin)
      and stale_from[origin.run] is some(first)
      and first <= origin.hour
    stale_from.push(
      if inherits { 0 } else { first_wrong_hour(lineage.runs[run].readings, corrections) }
    )
  }

  Audit { lineage, corrections, stale_from }
}

fn first_wrong_hour(readings: [Reading], corrections: [Correction]) -> Hour? {
  claim every hour: Hour {
    has_begun(result, hour) == any reading in readings {
      reading.setting().is_wrong(corrections) and reading.hour <= hour
    }
  }

  readings.filter(it => it.setting().is_wrong(corrections)).map(it => it.hour).min()
}

pub fn Audit.is_stale(self, point: Point) -> Bool {
  claim result == used_wrong_value(@lineage, @corrections, point)

  @stale_from[point.run] is some(first) and first <= point.hour
}

pub fn Audit.is_figure_stale(self, figure: Figure) -> Bool {
  proved require @lineage.has_all(figure.sources)
  claim never panics
  spec used_itself = any setting in figure.settings { setting.is_wrong(@corrections) }
  spec ancestor_used = any point in @lineage.locate_all(figure.sources) {
    used_wrong_value(@lineage, @corrections, point)
  }

  claim result == (used_itself or ancestor_used)
  claim result == figure_used_wrong_value(self, figure)

  // No figure is condemned while nothing has been corrected.
  claim if @corrections.is_empty() { not result }

  sources = @lineage.locate_all(figure.sources)
  figure.settings.any(it => it.is_wrong(@corrections)) or sources.any(point => @is_stale(point))
}
