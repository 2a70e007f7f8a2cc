// What makes a notebook unusable. Every edit and every opened file is checked here.
import ./hours { Hour }
import ./lineage { Lineage, all_lead_back, has_unique_names, is_recorded }
import ./notebook { Figure, Notebook, Run, Source, most_records }
import ./settings { Correction, Setting, is_same_value, lead_forward }

pub type Problem =
  | unnamed(kind: Text)
  | padded(name: Text)
  | repeated(kind: Text, name: Text)
  | no_hours(run: Text)
  | unreadable_hours(typed: Text)
  | unreadable_line(line: Text)
  | no_value(setting: Text)
  | past_the_end(name: Text, run: Text, length: Hour)
  | no_sources(figure: Text)
  | missing_source(user: Text, source: Source)
  | replaced_state(user: Text, state: Text)
  | missing_original(redo: Text, source: Source)
  | stray_copy(run: Text, source: Source)
  | circular(run: Text)
  | no_change(setting: Text)
  | already_wrong(setting: Text, value: Text)
  | changed_elsewhere(name: Text)
  | unknown_stop(run: Text)

pub fn Problem.message(self) -> Text {
  match self {
    :unnamed(kind) => "Every {kind} needs a name."
    :padded(name) => "The name “{name}” begins or ends with a space."
    :repeated(kind, name) => "There is already a {kind} called “{name}”."
    :no_hours(run) => "“{run}” has to take more than 0 hours."
    :unreadable_hours(typed) if typed.is_blank() => "Say how many hours the run took."
    :unreadable_hours(typed) => "“{typed}” isn't a number of hours. Write one such as 72 or 1.25, up to a million and with at most two decimals."
    :unreadable_line(line) =>
      "“{line}” isn't one name and one value. Mend or remove that line, or put its value in quotes."
    :no_value(setting) => "“{setting}” needs a value."
    :past_the_end(name, run, length) =>
      "“{name}” comes after the end of “{run}”, which took {hours.long(length)}."
    :no_sources(figure) => "Choose at least one run or saved state that “{figure}” was made from."
    :missing_source(user, source) =>
      "“{user}” depends on “{source.label()}”, so that has to be in the notebook."
    :replaced_state(user, state) =>
      "“{user}” depends on the “{state}” that you removed, so another state can't take that name."
    :missing_original(redo, source) =>
      "“{redo}” is linked to “{source.label()}”, which isn't in the notebook."
    :stray_copy(run, source) =>
      "“{run}” has a copy of “{source.label()}”, but doesn't redo that run."
    :circular(run) => "Walking back from “{run}” would go round in a circle."
    :no_change(setting) => "That is the same value of “{setting}”."
    :already_wrong(setting, value) =>
      "{setting} = {value} is already marked as wrong. Withdraw that correction first."
    :changed_elsewhere(name) =>
      "Another tab has changed “{name}” since you opened this form. Cancel, and edit it again."
    :unknown_stop(run) => "The hours of “{run}” have changed. Choose, just below them, whether it stops at the same point or somewhere else."
  }
}

pub spec fn is_name(name: Str) -> Bool { not name.is_blank() and name.trim() == name }

pub spec fn is_well_formed_run(run: Run) -> Bool {
  run.hours > 0
    and run.readings.all_distinct(it => it.name)
    and run.states.all_distinct(it => it.name)
    and run.readings.all(
      it => is_name(it.name) and not it.value.is_blank() and it.hour <= run.hours
    )
    and run.states.all(it => is_name(it.name) and it.hour <= run.hours)
}

// A redo has copies only of what the run that it redoes has, and any other run has none.
pub spec fn has_well_formed_links(run: Run, runs: [Run]) -> Bool {
  opaque
  (if run.redoes is some(name) { is_recorded(runs, Source { run: name }) })
    and every source in run.originals() { run.redoes == source.run and is_recorded(runs, source) }
}

pub spec fn is_well_formed_figure(figure: Figure, runs: [Run]) -> Bool {
  not figure.sources.is_empty()
    and figure.sources.all(source => is_recorded(runs, source))
    and are_well_formed_settings(figure.settings)
}

spec fn are_well_formed_settings(read: [Setting]) -> Bool {
  read.all_distinct(it => it.name) and read.all(it => is_name(it.name) and not it.value.is_blank())
}

// No value is corrected twice, and none is corrected to a value that was already marked as wrong.
pub spec fn are_consistent(corrections: [Correction]) -> Bool {
  lead_forward(corrections) and every i, one in corrections {
    is_name(one.setting)
      and not one.wrong.is_blank()
      and not one.right.is_blank()
      and every j in 0..i {
        corrections[j].setting != one.setting or not is_same_value(corrections[j].wrong, one.wrong)
      }
  }
}

pub spec fn is_well_formed(notebook: Notebook) -> Bool {
  has_unique_names(notebook.runs)
    and all_lead_back(notebook.runs)
    and notebook.runs.all(it => is_name(it.name) and is_well_formed_run(it))
    and notebook.runs.all(it => has_well_formed_links(it, notebook.runs))
    and notebook.figures.all_distinct(it => it.name)
    and notebook.figures.all(it => is_name(it.name) and is_well_formed_figure(it, notebook.runs))
    and are_consistent(notebook.corrections)
}

pub fn validate(notebook: Notebook) {
  claim succeeds == is_well_formed(notebook)
  claim if succeeds { notebook.runs.size <= most_records }
  claim never panics
  claim terminates

  check_names("run", notebook.runs.map(run => run.name))
  check_names("figure", notebook.figures.map(figure => figure.name))
  for run in notebook.runs { check_run(run, notebook.runs) }
  check_all_links(notebook.runs)
  for figure in notebook.figures { check_figure(figure, notebook.runs) }
  check_corrections(notebook.corrections)
  _ = Lineage(notebook.runs) catch orphan { fail Problem.circular(orphan.run) }
}

fn check_names(kind: Str, names: [Text]) {
  claim succeeds == (names.all_distinct(name => name) and names.all(name => is_name(name)))
  claim if succeeds { names.size <= most_records }

  var seen = Set<Text>()
  for at, name in names {
    invariant seen.size == at
    invariant every other: Text { seen.has(other) == names[..at].has(other) }

    if name.is_blank() { fail Problem.unnamed(kind) }
    if name.trim() != name { fail Problem.padded(name) }
    if seen.has(name) { fail Problem.repeated(kind, name) }
    seen.add(name)
  }
}

fn check_settings(read: [Setting]) {
  claim succeeds == are_well_formed_settings(read)

  check_names("setting", read.map(setting => setting.name))
  for setting in read {
    if setting.value.is_blank() { fail Problem.no_value(setting.name) }
  }
}

fn check_run(run: Run, runs: [Run]) {
  spec has_origin = if run.resumed_from is some(source) { is_recorded(runs, source) } else { true }
  claim succeeds == (is_well_formed_run(run) and has_origin)

  if run.hours == 0 { fail Problem.no_hours(run.name) }
  check_settings(run.readings.map(reading => reading.setting()))
  check_names("saved state", run.states.map(state => state.name))
  moments = run.readings.map(it => (it.name, it.hour)) + run.states.map(it => (it.name, it.hour))
  for (name, hour) in moments {
    if hour > run.hours { fail Problem.past_the_end(name, run.name, run.hours) }
  }

  if run.resumed_from is some(source) { check_source(run.name, source, runs) }
}

fn check_all_links(runs: [Run]) {
  claim succeeds == runs.all(it => has_well_formed_links(it, runs))

  for run in runs { check_links(run, runs) }
}

fn check_links(run: Run, runs: [Run]) {
  claim succeeds == has_well_formed_links(run, runs)

  if run.redoes is some(name) and not is_found(Source { run: name }, runs) {
    fail Problem.missing_original(run.name, Source { run: name })
  }

  for source in run.originals() {
    if not is_found(source, runs) { fail Problem.missing_original(run.name, source) }
    if run.redoes != source.run { fail Problem.stray_copy(run.name, source) }
  }
}

fn check_figure(figure: Figure, runs: [Run]) {
  claim succeeds == is_well_formed_figure(figure, runs)

  if figure.sources.is_empty() { fail Problem.no_sources(figure.name) }
  for source in figure.sources { check_source(figure.name, source, runs) }
  check_settings(figure.settings)
}

fn check_source(user: Str, source: Source, runs: [Run]) {
  claim succeeds == is_recorded(runs, source)

  if not is_found(source, runs) { fail Problem.missing_source(user, source) }
}

fn is_found(source: Source, runs: [Run]) -> Bool {
  claim result == is_recorded(runs, source)

  runs.any(run => run.name == source.run and run.outputs().has(source))
}

fn check_corrections(corrections: [Correction]) {
  claim succeeds == are_consistent(corrections)

  for position, correction in corrections {
    wrong = Setting { name: correction.setting, value: correction.wrong }
    right = correction.outcome()
    check_settings([wrong])
    check_settings([right])
    if is_same_value(wrong.value, right.value) { fail Problem.no_change(wrong.name) }
    earlier = corrections[..position]
    if wrong.is_wrong(earlier) { fail Problem.already_wrong(wrong.name, wrong.value) }
    if right.is_wrong(earlier) { fail Problem.already_wrong(right.name, right.value) }
  }
}
