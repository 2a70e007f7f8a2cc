// Changes to a notebook. Each is made through `apply`, which checks the result before keeping it.
import ./ancestry { Mixture }
import ./hours { Hour }
import ./lineage { Lineage }
import ./notebook { Figure, Notebook, Reading, Run, SavedState, Source }
import ./problems { Problem, is_well_formed }
import ./settings { Correction, Setting }
import ./visible { as_seen }

// Gives back the earlier notebook, for Undo. If the change has a Problem, it fails with that.
pub fn apply(
  edit notebook: Notebook,
  make_change: pure fn(edit Notebook) fails Problem,
) -> Notebook {
  claim if succeeds { is_well_formed(notebook) and result == old notebook }
  claim if succeeds { notebook.figures.all(figure => figure.varies.is_empty()) }
  claim if fails { notebook == old notebook }

  var changed = copy notebook
  make_change(edit changed)
  keep_settings_as_seen(edit changed)
  problems.validate(changed)
  spell_out_varies(edit changed)
  replace(edit notebook, changed)
}

// A setting that looks like the wrong one has to match it, however it came into the notebook.
fn keep_settings_as_seen(edit notebook: Notebook) {
  for edit run in notebook.runs {
    for edit it in run.readings { (it.name, it.value) = (as_seen(it.name), as_seen(it.value)) }
  }

  for edit figure in notebook.figures {
    for edit it in figure.settings { (it.name, it.value) = (as_seen(it.name), as_seen(it.value)) }
    for edit it in figure.meant { (it.name, it.value) = (as_seen(it.name), as_seen(it.value)) }
    for edit name in figure.varies { name = as_seen(name) }
  }

  for edit it in notebook.corrections {
    (it.setting, it.wrong, it.right) = (as_seen(it.setting), as_seen(it.wrong), as_seen(it.right))
  }
}

// A name in `varies` means the values that the figure has as the notebook is opened. Those take
// the name's place, so that it can't come to cover others.
pub fn spell_out_varies(edit notebook: Notebook) {
  proved require is_well_formed(notebook)
  claim is_well_formed(notebook)
  claim notebook == Notebook { ..old notebook, figures: notebook.figures }
  claim notebook.figures.size == (old notebook).figures.size
  claim every i, was in (old notebook).figures {
    notebook.figures[i] == Figure { ..was, meant: notebook.figures[i].meant, varies: [] }
  }

  if notebook.figures.all(figure => figure.varies.is_empty()) { return }
  family = Lineage(notebook.runs) catch _ { panic("a well-formed notebook has a lineage") }
  notebook.figures = notebook.figures.map(figure => Figure {
    ..figure,
    meant: figure.meant + named_values(family, figure),
    varies: [],
  })
}

fn named_values(family: Lineage, figure: Figure) -> List<Setting> {
  names = figure.varies.filter(name => not figure.meant.any(it => it.name == name))
  named = ancestry.uses_in(family, figure).filter(use => names.has(use.setting.name))
  ancestry.by_value(named).map(readership => readership.setting)
}

pub fn correct(edit notebook: Notebook, correction: Correction) {
  // The earlier corrections stay as she gave them, so withdrawing this one leaves no trace of it.
  claim notebook
    == Notebook { ..old notebook, corrections: (old notebook).corrections + [correction] }

  notebook.corrections.push(correction)
}

pub fn withdraw(edit notebook: Notebook, correction: Correction) {
  spec others = (old notebook).corrections.filter(it => it != correction)
  claim notebook == Notebook { ..old notebook, corrections: others }

  notebook.corrections.retain(other => other != correction)
}

// The two differ at most in what they call other runs and their states.
spec fn is_same_record(now: Run, was: Run) -> Bool {
  now.name == was.name
    and now.hours == was.hours
    and now.readings == was.readings
    and now.states.size == was.states.size
    and every i, state in was.states {
      now.states[i] == SavedState { ..state, copy_of: now.states[i].copy_of }
    }
}

// New hours may be the time that a job really took, or they may move its end. Only she knows which.
pub table Stop | label: Str {
  same_point   | "It stops at the same point"
  elsewhere    | "It stops somewhere else"
}

fn is_end(link: Source?) -> Bool { link is some(source) and source.state is none }

// Whether saving `shown` with these hours needs a Stop: they're new, and its end is a copy or has
// one.
pub fn needs_stop(runs: [Run], shown: Run, new_hours: Hour) -> Bool {
  has_copy = runs.any(
    it => it.redoes == shown.name
      and (is_end(it.end_copy_of) or it.states.any(state => is_end(state.copy_of)))
  )
  new_hours != shown.hours and (shown.end_copy_of is not none or has_copy)
}

// What was a copy of the old run's end still is, unless that end has moved, and nothing else is.
spec fn has_end_links(now: Run, was: Run, has_moved: Bool) -> Bool {
  is_end(now.end_copy_of) == (is_end(was.end_copy_of) and not has_moved)
    and now.states.size == was.states.size
    and every i, state in was.states {
      is_end(now.states[i].copy_of) == (is_end(state.copy_of) and not has_moved)
    }
}

// Replaces `original`, which is the run as its form showed it, or adds one if there's none.
// Whatever referred to the run or its states follows them to their new names.
pub fn save_run(
  edit notebook: Notebook,
  original: Run?,
  run: Run,
  state_names: Map<Text, Text>,
  stop: Stop? = none,
) {
  // A link to or from the run's end outlasts new hours only if she has said that it may.
  spec has_moved = original is some(seen) and run.hours != seen.hours and stop != :same_point
  claim if succeeds and original is some(seen) {
    every i, was in (old notebook).runs {
      if was != seen and was.redoes == seen.name { has_end_links(notebook.runs[i], was, has_moved) }
    }
  }

  // Nothing that's recorded of a run is overwritten unless she saw it in the form.
  claim if succeeds {
    every i, was in (old notebook).runs {
      was == original
        or notebook.runs[i] == Run { ..was, resumed_from: notebook.runs[i].resumed_from }
        or (original is some(seen)
          and was.redoes == seen.name
          and is_same_record(notebook.runs[i], was))
    }
  }

  // A new run changes no other record.
  claim if original is none {
    notebook == Notebook { ..old notebook, runs: (old notebook).runs + [run] }
  }

  spec end_link = if has_moved { none } else { run.end_copy_of }
  claim if succeeds {
    any saved in notebook.runs {
      saved == Run { ..run, resumed_from: saved.resumed_from, end_copy_of: end_link }
    }
  }

  shown = original else return notebook.runs.push(run)
  position = notebook.runs.find(shown) else fail Problem.changed_elsewhere(shown.name)
  revision = Revision {
    old_name: shown.name,
    new_name: run.name,
    state_names,
    has_moved: has_end_moved(notebook.runs, shown, run.hours, stop),
  }

  notebook.runs = notebook.runs.map(it => revision.relinked(it))
  notebook.runs[position] = if revision.has_moved { Run { ..run, end_copy_of: none } } else { run }
  revision.move_sources(edit notebook)
}

// New hours move a run's end, unless she says that they don't. Where a link depends on it, she has
// to say.
fn has_end_moved(runs: [Run], shown: Run, new_hours: Hour, stop: Stop?) -> Bool {
  if stop is none and needs_stop(runs, shown, new_hours) { fail Problem.unknown_stop(shown.name) }
  new_hours != shown.hours and stop != :same_point
}

// What an edit of one run means for the records that refer to it. `state_names` leads from a
// state's old name to its new one, and leaves out those that were removed. `has_moved` is about its
// end.
data Revision { old_name: Text, new_name: Text, state_names: Map<Text, Text>, has_moved: Bool }

// If `redo` redoes the revised run, its links follow that run and its states to their new names.
fn Revision.relinked(self, redo: Run) -> Run {
  claim is_same_record(result, redo) and result.resumed_from == redo.resumed_from
  claim if redo.redoes != @old_name { result == redo }

  if redo.redoes != @old_name { return redo }
  Run {
    ..redo,
    redoes: @new_name,
    end_copy_of: @new_link(redo.end_copy_of),
    states: redo.states.map(state => SavedState { ..state, copy_of: @new_link(state.copy_of) }),
  }
}

// A link ends if its state was removed, or if it's to an end that has moved.
fn Revision.new_link(self, link: Source?) -> Source? {
  state = (try link).state else return if @has_moved { none } else { Source { run: @new_name } }
  Source { run: @new_name, state: try @state_names.get(state) }
}

// What other runs resumed from, and what figures were made from, follow the new names too.
fn Revision.move_sources(self, edit notebook: Notebook) {
  for edit run in notebook.runs {
    if edit run.resumed_from is some(source) { @move_source(edit source, run.name) }
  }

  for edit figure in notebook.figures {
    for edit source in figure.sources { @move_source(edit source, figure.name) }
  }
}

// A state that was removed may be typed in again, but another state can't stand in for it.
fn Revision.move_source(self, edit source: Source, user: Str) {
  if source.run != @old_name { return }
  source.run = @new_name
  state = source.state else return
  if @state_names.get(state) is some(name) {
    source.state = name
  } else if @state_names.values().has(state) {
    fail Problem.replaced_state(user, state)
  }
}

// Its redos stay, as runs with no links.
pub fn delete_run(edit notebook: Notebook, name: Str) {
  others = notebook.runs.filter(run => run.name != name)
  notebook.runs = others.map(run => if run.redoes == name { unlinked(run) } else { run })
}

fn unlinked(redo: Run) -> Run {
  claim is_same_record(result, redo) and result.resumed_from == redo.resumed_from
  claim result.redoes is none and result.originals().is_empty()

  states = redo.states.map(state => SavedState { ..state, copy_of: none })
  Run { ..redo, redoes: none, end_copy_of: none, states }
}

// The two differ at most in whether their reading of `setting` is exempt.
pub spec fn differ_in_exemption(now: Run, was: Run, setting: Setting) -> Bool {
  now == Run { ..was, readings: now.readings }
    and now.readings.size == was.readings.size
    and every i, reading in was.readings {
      now.readings[i] == reading
        or (reading.setting() == setting
          and now.readings[i] == Reading { ..reading, is_exempt: not reading.is_exempt })
    }
}

// The box is for the value that she saw, and not for one that another tab has saved since.
pub fn set_exempt(edit notebook: Notebook, name: Str, setting: Setting, is_exempt: Bool) {
  claim notebook == Notebook { ..old notebook, runs: notebook.runs }
  claim notebook.runs.size == (old notebook).runs.size
  claim every i, was in (old notebook).runs {
    if was.name == name {
      differ_in_exemption(notebook.runs[i], was, setting)
        and every it in notebook.runs[i].readings {
          if it.setting() == setting { it.is_exempt == is_exempt }
        }
    } else {
      notebook.runs[i] == was
    }
  }

  for edit run in notebook.runs {
    if run.name != name { continue }
    for edit reading in run.readings {
      if reading.setting() == setting { reading.is_exempt = is_exempt }
    }
  }
}

// A figure that's replaced keeps the choices that aren't on its form.
pub fn save_figure(edit notebook: Notebook, original: Figure?, figure: Figure) {
  // Nothing that's recorded of a figure is overwritten unless she saw it in the form.
  claim every i, was in (old notebook).figures {
    notebook.figures[i] == was
      or (original is some(seen)
        and was
          == Figure { ..seen, meant: was.meant, varies: was.varies, is_skipped: was.is_skipped })
  }

  claim if succeeds {
    any saved in notebook.figures {
      saved == Figure {
        ..figure,
        meant: saved.meant,
        varies: saved.varies,
        is_skipped: saved.is_skipped,
      }
    }
  }

  shown = original else return notebook.figures.push(figure)
  position = notebook.figures.find_where(
    it => it.name == shown.name and it.sources == shown.sources and it.settings == shown.settings
  ) else fail Problem.changed_elsewhere(shown.name)
  edit kept = notebook.figures[position]
  (kept.name, kept.sources, kept.settings) = (figure.name, figure.sources, figure.settings)
}

pub fn delete_figure(edit notebook: Notebook, name: Str) {
  notebook.figures.retain(figure => figure.name != name)
}

pub fn set_skipped(edit notebook: Notebook, name: Str, is_skipped: Bool) {
  claim notebook == Notebook { ..old notebook, figures: notebook.figures }
  claim notebook.figures.size == (old notebook).figures.size
  claim every i, was in (old notebook).figures {
    notebook.figures[i] == if was.name == name { Figure { ..was, is_skipped } } else { was }
  }

  for edit figure in notebook.figures {
    if figure.name == name { figure.is_skipped = is_skipped }
  }
}

// She means just the values that she saw in `mixture`, whatever another tab has added since.
pub fn set_meant(edit notebook: Notebook, name: Str, mixture: Mixture, is_meant: Bool) {
  claim notebook == Notebook { ..old notebook, figures: notebook.figures }
  claim notebook.figures.size == (old notebook).figures.size
  claim every i, was in (old notebook).figures {
    notebook.figures[i] == Figure { ..was, meant: notebook.figures[i].meant }
      and (was.name == name or notebook.figures[i] == was)
  }

  // Nothing comes to be meant but the values that she saw, which replace that setting's others.
  claim every i, was in (old notebook).figures {
    every value in notebook.figures[i].meant {
      (was.meant.has(value) and (was.name != name or value.name != mixture.name))
        or (is_meant and mixture.values.any(readership => readership.setting == value))
    }
  }

  for edit figure in notebook.figures {
    if figure.name != name { continue }
    figure.meant.retain(other => other.name != mixture.name)
    if is_meant {
      figure.meant.append(mixture.values.map(readership => readership.setting))
    }
  }
}
