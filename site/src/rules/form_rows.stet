// The lines of a form, as they're being typed.
import ./hours { Hour }
import ./notebook { Source }
import ./problems { Problem }
import ./settings { Setting, is_same_value }
import ./visible { as_seen }

// One line of a form, for a setting or a saved state. `original` is its name before this edit.
pub data Row {
  key id: Int = 0,
  original: Text? = none,
  name: Text = "",
  value: Text = "",
  hour: Text = "",
  copy_of: Source? = none,
}

pub fn add_row(edit rows: List<Row>, row: Row) {
  rows.push(Row { ..row, id: 1 + (rows.last()?.id else 0) })
}

pub fn filled(rows: [Row]) -> List<Row> {
  rows.filter(row => not "{row.name}{row.value}{row.hour}".is_blank())
}

pub fn Row.setting(self) -> Setting { Setting { name: @name.trim(), value: @value.trim() } }

// Saving drops the characters that can't be seen, so they make no difference here.
pub fn Row.has(self, setting: Setting) -> Bool {
  as_seen(@name) == as_seen(setting.name) and is_same_value(as_seen(@value), as_seen(setting.value))
}

pub fn Row.hour_or(self, default: Hour) -> Hour {
  if @hour.is_blank() { return default }
  hours.parse(@hour) else fail Problem.unreadable_hours(@hour)
}
