// Records as they're being typed, when any field may be blank or unreadable.
import ./hours { Hour }
import ./notebook { Figure, Reading, Run, SavedState, Source }
import ./parameters { Unread }
import ./problems { Problem }
import ./settings { Setting, is_same_value }
import ./visible { as_seen }

// One line of a form, for a setting or a saved state. `original` is its name before this edit.
pub data Row {
  key id: Int = 0,
  original: Text? = none,
  name: Text = "",
  value: Text = "",
  hour: Text = "",
  copy_of: Source? = none,
}

// A paste isn't finished while any of its lines is handed back.
pub data Paste {
  earlier: List<Setting>,  // The rows from before it that it hasn't updated yet.
  unread: List<Unread> = [],
  newer: List<Setting> = [],  // What has been pasted into the box since.
}

// A mended line may change only a row from before its paste, but a newer paste may change any.
// One that has the name of a line that was handed back may be that line, mended elsewhere.
fn Paste.may_update(self, row: Row, setting: Setting) -> Bool {
  if @earlier.has(row.setting()) { return true }
  if @unread.any(line => line.mentions(setting.name)) { return false }
  @newer.has(setting) or row.setting() == setting
}

// The form doesn't show a redo's links, or which settings are exempt, but carries them through.
pub data RunDraft {
  name: Text = "",
  hours: Text = "",
  resumed_from: Source? = none,
  readings: List<Row> = [],
  states: List<Row> = [],
  pasted: Text = "",
  unfinished: Paste? = none,
  redoes: Text? = none,
  end_copy_of: Source? = none,
  exempt: List<Setting> = [],
}

pub data FigureDraft { name: Text = "", sources: List<Source> = [], settings: List<Row> = [] }

pub fn add_row(edit rows: List<Row>, row: Row) {
  rows.push(Row { ..row, id: 1 + (rows.last()?.id else 0) })
}

fn filled(rows: [Row]) -> List<Row> {
  rows.filter(row => not "{row.name}{row.value}{row.hour}".is_blank())
}

pub fn RunDraft.blank() -> RunDraft { RunDraft { readings: [Row {}], states: [Row {}] } }

pub fn RunDraft.of(run: Run) -> RunDraft {
  var draft = RunDraft {
    name: run.name,
    hours: hours.plain(run.hours),
    resumed_from: run.resumed_from,
    redoes: run.redoes,
    end_copy_of: run.end_copy_of,
    exempt: run.readings.filter(it => it.is_exempt).map(it => it.setting()),
  }

  for reading in run.readings {
    add_row(edit draft.readings, Row {
      name: reading.name,
      value: reading.value,
      hour: hours.plain(reading.hour),
    })
  }

  for state in run.states {
    add_row(edit draft.states, Row {
      original: state.name,
      name: state.name,
      hour: hours.plain(state.hour),
      copy_of: state.copy_of,
    })
  }

  draft
}

// Notes text that comes into the box all at once, since that's a new paste, and typing isn't.
pub fn RunDraft.note_paste(edit self, text: Str) {
  if edit @unfinished is some(paste) { paste.newer.append(parameters.parse(text).found) }
}

// Turns the pasted text into rows, and fails if any of it is left over. A setting that had a row
// before the paste takes the new value, and keeps its hour.
pub fn RunDraft.take_pasted(edit self) {
  paste = @unfinished.take() else Paste { earlier: @readings.map(row => row.setting()) }
  parsed = parameters.parse(@pasted, mending: paste.unread)
  if not parsed.found.is_empty() { @readings = filled(@readings) }
  typed = @readings.map(row => Text(row.name.trim()))
  for setting in parsed.found {
    is_pasted_once = parsed.found.count(other => other.name == setting.name) == 1
    if is_pasted_once
        and typed.find(setting.name) is some(position)
        and paste.may_update(@readings[position], setting) {
      @readings[position].value = setting.value
    } else {
      add_row(edit @readings, Row { name: setting.name, value: setting.value })
    }
  }

  @pasted = parsed.unread.map(line => line.text).join("\n")
  first = parsed.unread.first() else return
  @unfinished = Paste {
    earlier: paste.earlier.filter(it => parsed.found.all(other => other.name != it.name)),
    unread: parsed.unread,
  }

  fail Problem.unreadable_line(first.text)
}

// A blank hour gets the cautious meaning: a setting was read at the start, and a state was saved
// at the end.
pub fn RunDraft.to_run(self) -> Run {
  length = hours.parse(@hours) else fail Problem.unreadable_hours(@hours)
  readings = filled(@readings).map(row => Reading {
    name: row.name.trim(),
    value: row.value.trim(),
    hour: row.hour_or(0),
    is_exempt: @exempt.any(setting => row.has(setting)),
  })

  states = filled(@states).map(row => SavedState {
    name: row.name.trim(),
    hour: row.hour_or(length),
    copy_of: row.copy_of,
  })

  Run {
    name: @name.trim(),
    hours: length,
    resumed_from: @resumed_from,
    readings,
    states,
    redoes: @redoes,
    end_copy_of: @end_copy_of,
  }
}

fn Row.setting(self) -> Setting { Setting { name: @name.trim(), value: @value.trim() } }

// Saving drops the characters that can't be seen, so they make no difference here.
fn Row.has(self, setting: Setting) -> Bool {
  as_seen(@name) == as_seen(setting.name) and is_same_value(as_seen(@value), as_seen(setting.value))
}

fn Row.hour_or(self, default: Hour) -> Hour {
  if @hour.is_blank() { return default }
  hours.parse(@hour) else fail Problem.unreadable_hours(@hour)
}

// Maps each saved state's old name to its new one.
pub fn RunDraft.state_names(self) -> Map<Text, Text> {
  var renamed = Map<Text, Text>()
  for row in filled(@states) {
    if row.original is some(original) { renamed[original] = row.name.trim() }
  }

  renamed
}

pub fn FigureDraft.of(figure: Figure) -> FigureDraft {
  // Plotting again may have moved two sources to one version, which the form can only list once.
  var draft = FigureDraft { name: figure.name, sources: Set.of(figure.sources).keys() }
  for setting in figure.settings {
    add_row(edit draft.settings, Row { name: setting.name, value: setting.value })
  }

  draft
}

pub fn FigureDraft.to_figure(self) -> Figure {
  read = filled(@settings).map(row => row.setting())
  Figure { name: @name.trim(), sources: @sources, settings: read }
}
