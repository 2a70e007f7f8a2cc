// Reads the settings from a pasted parameter file, such as an INI file, a Fortran namelist or flat
// YAML, which has one on each line.
import unicode
import ./settings { Setting }
import ./visible { as_seen }

// A line that's in doubt is handed back, since a setting that's dropped or misread could hide a
// stale figure.
pub data Parsed { found: List<Setting> = [], unread: List<Text> = [] }

const separators = ascii_set("=: \t")
const spaces = ascii_set(" \t")
const comment_marks: List<Text> = ["#", "!", "%", ";", "//", "/*"]

pub fn parse(text: Str) -> Parsed {
  var parsed = Parsed {}
  for whole_line in text.lines() {
    seen = as_seen(whole_line)
    comment_start = without_comment(seen).size
    line = seen[..comment_start].trim()
    if is_framing(line) { continue }
    if may_be_setting(seen[comment_start..]) {
      parsed.unread.push(seen)
    } else if parse_line(line) is some(setting) {
      parsed.found.push(setting)
    } else {
      parsed.unread.push(line)
    }
  }

  parsed
}

// A blank line, a section's heading, or the start or the end of a namelist.
fn is_framing(line: Str) -> Bool {
  line is "" | "/"
    or (line.starts_with("[") and line.find(']') == line.size - 1 and not line.has('='))
    or (line.starts_with("&") and line.bytes.find_in(separators) is none)
}

// A comment's mark has to be outside quotes and follow a gap, so that 50% is kept whole.
fn without_comment(line: Str) -> Str {
  var open_quote: u8? = none
  for at, byte in line.bytes {
    previous = if at == 0 { ' ' } else { line[at - 1] }
    follows_gap = previous.is_space() or previous is ',' | ';'
    if open_quote is not none {
      if open_quote == byte { open_quote = none }
    } else if byte is '"' | '\'' and (follows_gap or separators.has(previous)) {
      open_quote = byte
    } else if follows_gap and comment_marks.any(mark => line.bytes[at..].starts_with(mark)) {
      return line[..at]
    }
  }

  line
}

// A semicolon begins a comment in some files, and separates two settings in others.
fn may_be_setting(comment: Str) -> Bool {
  rest = comment.strip_prefix(";") else return false
  (name, value) = rest.cut('=')
  value is not none and name.words().list().size == 1
}

fn parse_line(line: Str) -> Setting? {
  name_end = try line.bytes.find_in(separators)
  value_start = line.bytes.skip(name_end, separators)
  name = inside_quotes(line[..name_end]) else line[..name_end]
  if not is_name(name) { return none }

  written = without_terminator(line[value_start..])
  if inside_quotes(written) is some(value) {
    return if value.is_blank() { none } else { Setting { name, value } }
  }

  // In `time step 4`, nothing says where the name ends.
  is_ambiguous =
    line[name_end..value_start].is_blank() and written.bytes.find_in(spaces) is not none
  if written.is_empty() or is_ambiguous or may_hold_more(written) { return none }
  Setting { name, value: written }
}

// This rules out the rest of a list, such as `3, 4`.
fn is_name(word: Str) -> Bool {
  for first in word.chars {
    return (unicode.is_letter(first) or first == '_') and not word.ends_with(",")
  }

  false
}

fn without_terminator(value: Str) -> Str {
  inside = (value.strip_suffix(" /") else value).trim()
  (inside.strip_suffix(",") else inside.strip_suffix(";") else inside).trim()
}

// Whether a comment or another setting might be mixed into a value that has no quotes.
fn may_hold_more(value: Str) -> Bool {
  rest = (value.strip_suffix("%") else value).replace("://", "")
  rest.has('=') or rest.contains(": ") or comment_marks.any(mark => rest.contains(mark))
}

fn inside_quotes(text: Str) -> Str? {
  for quote in ["\"", "'"] {
    inside = text.strip_prefix(quote)?.strip_suffix(quote) else continue
    if not inside.contains(quote) { return inside }
  }

  none
}
