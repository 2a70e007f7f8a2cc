// The notebook as tables, which can be searched and sorted.
import fields { Fields }
import extra/data_table { DataTable, column }
import ../desk
import ../editor
import ../rules/ancestry { Readership }
import ../rules/hours { Hours }
import ../rules/notebook { Source }
import ../rules/settings { Setting, is_same_value }
import ../rules/stakes { Stakes }
import ../rules/study { Verdict }
import ../store
import ./parts { FigureLink, SourceLink, Status }

data FigureRow is Fields {
  name: Text,
  is_stale: Bool,
  is_ready: Bool,
  sources: Text,
  mixes: Text,
  hours: Hours,
}

fn figure_row(verdict: Verdict) -> FigureRow {
  FigureRow {
    name: verdict.figure.name,
    is_stale: verdict.is_stale,
    is_ready: verdict.is_ready(),
    sources: verdict.figure.sources.map(source => source.label()).join(", "),
    mixes: verdict.mixtures.filter(it => not it.is_meant).map(it => it.name).join(", "),
    hours: verdict.hours,
  }
}

pub view FigureTable() {
  live columns = [
    column("name", "Figure"),
    column("is_stale", "Status", searchable: false),
    column("sources", "Made from"),
    column("mixes", "Mixed settings"),
    column("hours", "Hours alone", numeric: true),
  ]
  live table = data_table.table(desk.findings.verdicts.map(figure_row), row => row.name, @columns)

  <DataTable table={@table} label="Figures" empty="No figures are recorded yet.">
    view cell(row, field) {
      match field {
        "name" => <FigureLink name={row.name}/>
        "is_stale" => <Status is_stale={row.is_stale} is_ready={row.is_ready}/>
        "hours" => "{hours.plain(row.hours)}"
        else => "{@table.cell_text(row, field)}"
      }
    }
  </DataTable>
}

data RunRow is Fields { name: Text, is_stale: Bool, origin: Text, hours: Hours, to_redo: Hours }

fn run_row(position: Size) -> RunRow {
  run = desk.family.runs[position]
  RunRow {
    name: run.name,
    is_stale: desk.findings.audit.stale_from[position] is not none,
    origin: run.resumed_from?.label() else "Scratch",
    hours: run.hours,
    to_redo: desk.findings.plan.step_of(position)?.hours() else 0,
  }
}

pub view RunTable() {
  live columns = [
    column("name", "Run"),
    column("is_stale", "Status", searchable: false),
    column("origin", "Started from"),
    column("hours", "Hours", numeric: true),
    column("to_redo", "To redo", numeric: true),
  ]
  live rows = List.filled_by(desk.family.runs.size, position => run_row(position))
  live table = data_table.table(@rows, row => row.name, @columns)

  <DataTable table={@table} label="Runs">
    view cell(row, field) {
      match field {
        "name" => <SourceLink source={Source { run: row.name }}/>
        "is_stale" => <Status is_stale={row.is_stale}/>
        "hours" => "{hours.plain(row.hours)}"
        "to_redo" => "{hours.plain(row.to_redo)}"
        else => "{@table.cell_text(row, field)}"
      }
    }
  </DataTable>
}

data ValueRow is Fields { name: Text, value: Text, readers: Text, figures: Int, hours: Hours }

fn value_row(readership: Readership) -> ValueRow {
  at_stake = Stakes(desk.findings.audit, store.book.figures, readership.setting)
  others = readership.readers.size - 2
  ValueRow {
    name: readership.setting.name,
    value: readership.setting.value,
    readers: if others > 1 {
      "{readership.readers[..2].join(", ")} and {others} more"
    } else {
      readership.readers.join(", ")
    },
    figures: at_stake.figures,
    hours: at_stake.hours,
  }
}

pub view SettingTable() {
  live columns = [
    column("name", "Setting"),
    column("value", "Value"),
    column("readers", "Read by"),
    column("figures", "Figures", numeric: true),
    column("hours", "Hours", numeric: true),
    data_table.actions_column("Correction", width: 124),
  ]
  live rows = desk.values.map(readership => value_row(readership))
  live table =
    data_table.table(@rows, row => "{row.name}\n{row.value}", @columns, default_sort: "-hours")

  <p class="muted">
    "What rests on each value: the figures and the hours that you would lose if it alone were wrong."
  </p>
  <DataTable table={@table} label="Settings" empty="No settings are recorded yet.">
    view cell(row, field) {
      match field {
        "hours" => "{hours.plain(row.hours)}"
        "actions" => <CorrectButton setting={Setting { name: row.name, value: row.value }}/>
        else => "{@table.cell_text(row, field)}"
      }
    }
  </DataTable>
}

view CorrectButton(setting: Setting) {
  if setting.is_wrong(store.book.corrections) {
    <WrongOrExempt setting={setting}/>
  } else {
    <button
      class="small"
      aria-label="Mark wrong: {setting.label()}"
      on.click={editor.open(:correction(setting, ""))}
    >
      "Mark wrong…"
    </button>
  }
}

view WrongOrExempt(setting: Setting) {
  used = desk.uses.filter(
    it => it.setting.name == setting.name and is_same_value(it.setting.value, setting.value)
  )
  exempt = used.count(it => it.is_exempt)

  if exempt == used.size {
    <span class="badge">"Exempt"</span>
  } else {
    <span class="badge danger">"Wrong"</span>
    if exempt > 0 { <div class="aside">"{exempt} exempt"</div> }
  }
}
