// Records as they're being typed, when any field may be blank or unreadable.
import ./form_rows { Row, add_row, filled }
import ./hours
import ./notebook { Figure, Reading, Run, SavedState, Source }
import ./pastes { PasteBox }
import ./problems { Problem }
import ./settings { Setting }

// The form doesn't show a redo's links, or which settings are exempt, but carries them through.
pub data RunDraft {
  name: Text = "",
  hours: Text = "",
  resumed_from: Source? = none,
  readings: List<Row> = [],
  states: List<Row> = [],
  box: PasteBox = PasteBox(),
  redoes: Text? = none,
  end_copy_of: Source? = none,
  exempt: List<Setting> = [],
}

pub data FigureDraft { name: Text = "", sources: List<Source> = [], settings: List<Row> = [] }

pub fn RunDraft.blank() -> RunDraft { RunDraft { readings: [Row {}], states: [Row {}] } }

pub fn RunDraft.of(run: Run) -> RunDraft {
  var draft = RunDraft {
    name: run.name,
    hours: hours.plain(run.hours),
    resumed_from: run.resumed_from,
    redoes: run.redoes,
    end_copy_of: run.end_copy_of,
    exempt: run.readings.filter(it => it.is_exempt).map(it => it.setting()),
  }

  for reading in run.readings {
    add_row(edit draft.readings, Row {
      name: reading.name,
      value: reading.value,
      hour: hours.plain(reading.hour),
    })
  }

  for state in run.states {
    add_row(edit draft.states, Row {
      original: state.name,
      name: state.name,
      hour: hours.plain(state.hour),
      copy_of: state.copy_of,
    })
  }

  draft
}

pub fn RunDraft.take_pasted(edit self) { @box.move_into(edit @readings) }

// A blank hour gets the cautious meaning: a setting was read at the start, and a state was saved
// at the end.
pub fn RunDraft.to_run(self) -> Run {
  length = hours.parse(@hours) else fail Problem.unreadable_hours(@hours)
  readings = filled(@readings).map(row => Reading {
    name: row.name.trim(),
    value: row.value.trim(),
    hour: row.hour_or(0),
    is_exempt: @exempt.any(setting => row.has(setting)),
  })

  states = filled(@states).map(row => SavedState {
    name: row.name.trim(),
    hour: row.hour_or(length),
    copy_of: row.copy_of,
  })

  Run {
    name: @name.trim(),
    hours: length,
    resumed_from: @resumed_from,
    readings,
    states,
    redoes: @redoes,
    end_copy_of: @end_copy_of,
  }
}

// Maps each saved state's old name to its new one.
pub fn RunDraft.state_names(self) -> Map<Text, Text> {
  var renamed = Map<Text, Text>()
  for row in filled(@states) {
    if row.original is some(original) { renamed[original] = row.name.trim() }
  }

  renamed
}

pub fn FigureDraft.of(figure: Figure) -> FigureDraft {
  // Plotting again may have moved two sources to one version, which the form can only list once.
  var draft = FigureDraft { name: figure.name, sources: Set.of(figure.sources).keys() }
  for setting in figure.settings {
    add_row(edit draft.settings, Row { name: setting.name, value: setting.value })
  }

  draft
}

pub fn FigureDraft.to_figure(self) -> Figure {
  read = filled(@settings).map(row => row.setting())
  Figure { name: @name.trim(), sources: @sources, settings: read }
}
