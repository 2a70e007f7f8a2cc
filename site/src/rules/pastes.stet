// The run form's box for a parameter file, and when a line in it may overwrite a row.
import ./form_rows { Row, add_row, filled }
import ./parameters { Unread }
import ./problems { Problem }
import ./settings { Setting }

pub type PasteBox { pub readonly text: Text = "", unfinished: Paste? = none }

pub fn PasteBox.new() -> PasteBox { PasteBox {} }

// A paste isn't finished while any of its lines is handed back.
data Paste {
  older_rows: List<Setting>,  // The rows from before it that it hasn't named yet.
  handed_back: List<Unread> = [],
  pasted_since: List<Setting> = [],  // The settings of any newer paste into the box.
}

// Gives the position of the row that `setting` overwrites, or none if it gets a row of its own. If
// that repeats a name, the save is refused, so she sees both. `found` is all that the box held.
fn Paste.row_to_overwrite(self, rows: [Row], setting: Setting, found: [Setting]) -> Size? {
  // Nothing says which of two lines with one name is right.
  if found.count(it => it.name == setting.name) > 1 { return none }
  position = try rows.find_where(row => row.name.trim() == setting.name)
  shown = rows[position].setting()

  // Any line updates a row from before its paste.
  if @older_rows.has(shown) { return position }

  // A line with the name of one that was handed back is that line mended, even if it was pasted.
  // It updates no other row, since that may hold another line of its paste.
  if @handed_back.any(line => line.mentions(setting.name)) { return none }

  // A newer paste updates any row, and a line that only repeats its row can do no harm.
  if @pasted_since.has(setting) or shown == setting { position } else { none }
}

// Text that comes into the box all at once is a newer paste, while typing is mending.
pub fn PasteBox.note_paste(edit self, text: Str) {
  if edit @unfinished is some(paste) { paste.pasted_since.append(parameters.parse(text).found) }
}

// Text that's dropped into the empty box, or put there by a phone's keyboard, has no paste event.
pub fn PasteBox.set_text(edit self, text: Str) {
  if @text.is_blank() { @note_paste(text) }
  @text = text
}

// Moves the box's settings into the rows, and fails if any line is left over. A row that's
// overwritten keeps its hour.
pub fn PasteBox.move_into(edit self, edit rows: List<Row>) {
  paste = @unfinished.take() else Paste { older_rows: rows.map(row => row.setting()) }
  parsed = parameters.parse(@text, mending: paste.handed_back)
  if not parsed.found.is_empty() { rows = filled(rows) }
  count_before = rows.size
  for setting in parsed.found {
    if paste.row_to_overwrite(rows[..count_before], setting, parsed.found) is some(position) {
      rows[position].value = setting.value
    } else {
      add_row(edit rows, Row { name: setting.name, value: setting.value })
    }
  }

  @text = parsed.unread.map(line => line.text).join("\n")
  first = parsed.unread.first() else return
  @unfinished = Paste {
    older_rows: paste.older_rows.filter(row => parsed.found.all(it => it.name != row.name)),
    handed_back: parsed.unread,
  }

  fail Problem.unreadable_line(first.text)
}
