// What checking "Right for this run" leaves alone. As in answers.stet, the functions here make the
// page's calls in a row, and nothing calls them.
import ../edits { differ_in_exemption }
import ../lineage { Lineage, Point, builds_on, names }
import ../notebook { Figure, Notebook, Run, Source }
import ../problems { is_well_formed }
import ../settings { Correction, Setting }
import ../staleness { used_wrong_value }
import ../study { Study }

// The notebook is just as it was, so every answer is too.
pub fn check_and_uncheck(notebook: Notebook, name: Str, setting: Setting) -> Notebook {
  proved require every run in notebook.runs {
    every it in run.readings {
      if run.name == name and it.setting() == setting { not it.is_exempt }
    }
  }

  claim result == notebook

  var changed = copy notebook
  edits.set_exempt(edit changed, name, setting, true)
  edits.set_exempt(edit changed, name, setting, false)
  changed
}

spec fn builds_on_reading(lineage: Lineage, point: Point, name: Str, setting: Setting) -> Bool {
  any run in 0..lineage.runs.size {
    lineage.runs[run].name == name and any reading in lineage.runs[run].readings {
      reading.setting() == setting and builds_on(lineage, point, run, reading.hour)
    }
  }
}

spec fn is_apart(lineage: Lineage, figure: Figure, name: Str, setting: Setting) -> Bool {
  every source in figure.sources {
    if lineage.locate(source) is some(point) {
      not builds_on_reading(lineage, point, name, setting)
    }
  }
}

// Gives the studies from before and after the box is checked or unchecked.
pub fn study_both_ways(
  notebook: Notebook,
  name: Str,
  setting: Setting,
  is_exempt: Bool,
) -> (Study, Study) {
  proved require is_well_formed(notebook)
  claim every i, figure in notebook.figures {
    if is_apart(result.0.audit.lineage, figure, name, setting) {
      result.0.verdicts[i].is_stale == result.1.verdicts[i].is_stale
    }
  }

  var changed = copy notebook
  edits.set_exempt(edit changed, name, setting, is_exempt)
  (before, after) = (Study(notebook), Study(changed))
  prove differ_in_one_box(before.audit.lineage.runs, after.audit.lineage.runs, name, setting)
  prove every figure in notebook.figures {
    every source in figure.sources {
      before.audit.lineage.locate(source) is some(was)
        and after.audit.lineage.locate(source) is some(now)
        and (builds_on_reading(before.audit.lineage, was, name, setting)
          or used_wrong_value(before.audit.lineage, notebook.corrections, was)
            == used_wrong_value(after.audit.lineage, notebook.corrections, now))
    }
  } by {
    if before.audit.lineage.locate(source) is some(was)
        and after.audit.lineage.locate(source) is some(now) {
      other_points_keep_their_verdicts(
        before.audit.lineage, after.audit.lineage, notebook.corrections, name, setting, source, was,
        now,
      )
    }
  }

  (before, after)
}

// The runs of each name are the same in both, apart from that box.
spec fn differ_in_one_box(before: [Run], after: [Run], name: Str, setting: Setting) -> Bool {
  every was in before {
    was.states.all_distinct(it => it.name) and every now in after {
      if now.name == was.name {
        now == was or (was.name == name and differ_in_exemption(now, was, setting))
      }
    }
  }
}

// The same holds of each saved state and each run's end.
pub proof fn other_points_keep_their_verdicts(
  before: Lineage,
  after: Lineage,
  corrections: [Correction],
  name: Str,
  setting: Setting,
  source: Source,
  was: Point,
  now: Point,
) {
  require differ_in_one_box(before.runs, after.runs, name, setting)
  require names(before.runs, source, was) and names(after.runs, source, now)
  claim builds_on_reading(before, was, name, setting)
    or used_wrong_value(before, corrections, was) == used_wrong_value(after, corrections, now)
  decreases was.run

  staleness.staleness_has_two_causes(before, corrections, was)
  staleness.staleness_has_two_causes(after, corrections, now)
  if before.runs[was.run].resumed_from is some(parent)
      and before.origins[was.run] is some(one)
      and after.origins[now.run] is some(other) {
    other_points_keep_their_verdicts(before, after, corrections, name, setting, parent, one, other)
  }
}

// With no exemption, the values alone decide what's stale, and what a match or a redo takes each
// reading to be. The restarts and the hours follow from those.
pub proof fn with_no_exemption_the_values_decide(
  lineage: Lineage,
  corrections: [Correction],
  point: Point,
) {
  require lineage.runs.all(run => run.readings.all(it => not it.is_exempt))
  claim used_wrong_value(lineage, corrections, point) == any run in 0..lineage.runs.size {
    any reading in lineage.runs[run].readings {
      reading.setting().is_wrong(corrections) and builds_on(lineage, point, run, reading.hour)
    }
  }

  claim every run in lineage.runs {
    every it in run.readings {
      it.corrected(corrections) == it.setting().corrected(corrections)
    }
  }
}
