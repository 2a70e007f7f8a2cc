// Reads the settings from a pasted parameter file, such as an INI file, a Fortran namelist or flat
// YAML, which has one on each line.
import unicode
import ./settings { Setting }
import ./visible { as_seen }

// A line that's in doubt is handed back, since a setting that's dropped or misread could hide a
// stale figure. `closing` has those of them that closed a namelist which an earlier line opened.
pub data Parsed { found: List<Setting> = [], unread: List<Text> = [], closing: List<Text> = [] }

const separators = ascii_set("=: \t")
const spaces = ascii_set(" \t")
const comment_marks: List<Text> = ["#", "!", "%", ";", "//", "/*"]

// A line that's been mended from one in `closing` is still read as its namelist's last.
pub fn parse(text: Str, closing: [Text] = []) -> Parsed {
  var parsed = Parsed {}, is_in_namelist = false
  for whole_line in text.lines() {
    seen = as_seen(whole_line)
    (line, is_joined) = without_comment(seen)
    name = line[..(line.bytes.find_in(separators) else line.size)]
    was_open = is_in_namelist or closing.any(it => mentions(it, name))
    if line.starts_with("&") { is_in_namelist = true }
    close = if was_open or is_in_namelist { find_close(line) } else { none }
    if close is not none { is_in_namelist = false }

    entry = if close is some(at) { without_comma(line[..at]) } else { line }
    is_in_doubt = is_joined or (close is some(at) and not is_close(line[at..]))
    if not is_in_doubt and is_framing(entry) { continue }
    if not is_in_doubt and parse_line(entry) is some(setting) {
      parsed.found.push(setting)
    } else {
      parsed.unread.push(line)
      if was_open and close is not none { parsed.closing.push(line) }
    }
  }

  parsed
}

// Whether the line has that name in it, apart from case and punctuation, which mending may change.
pub fn mentions(line: Str, name: Str) -> Bool { in_words(line).contains(in_words(name)) }

fn in_words(text: Str) -> Text {
  var spaced = ""
  for letter in text.lower_ascii().chars {
    spaced.push_char(if unicode.is_letter(letter) or letter.is_digit() { letter } else { ' ' })
  }

  " {spaced.words().list().join(" ")} "
}

// A blank line, a section's heading, or the start or the end of a namelist.
fn is_framing(line: Str) -> Bool {
  line is "" | "/"
    or (line.starts_with("[") and line.find(']') == line.size - 1 and not line.has('='))
    or (line.starts_with("&") and line.bytes.find_in(separators) is none)
}

// If the comment may be a second setting, this gives the whole line, and true.
fn without_comment(line: Str) -> (Str, Bool) {
  start = find_unquoted(line, at => begins_comment(line, at)) else line.size
  before = line[..start].trim()
  if not is_framing(before) and may_be_setting(line[start..]) { return (line, true) }
  (before, false)
}

fn find_unquoted(line: Str, is_wanted: fn(Size) -> Bool) -> Size? {
  var open_quote: u8? = none
  for at, byte in line.bytes {
    if open_quote is not none {
      if open_quote == byte { open_quote = none }
    } else if byte is '"' | '\'' and (follows_gap(line, at) or separators.has(line[at - 1])) {
      open_quote = byte
    } else if is_wanted(at) {
      return at
    }
  }

  none
}

fn follows_gap(line: Str, at: Size) -> Bool {
  at == 0 or line[at - 1].is_space() or line[at - 1] is ',' | ';'
}

fn starts_with_mark(text: [u8]) -> Bool { comment_marks.any(mark => text.starts_with(mark)) }

// A comment's mark has to follow a gap, so that 50% is kept whole.
fn begins_comment(line: Str, at: Size) -> Bool {
  follows_gap(line, at) and starts_with_mark(line.bytes[at..])
}

fn is_close(text: [u8]) -> Bool { text == "/" or text.equals_no_case_ascii("&end") }

// A close ends its line, unless a remark follows it, as in `a = 1/!erg` or `a = 1/ in erg`. The
// slashes in `runs/a` and `1 / 3` are part of a value.
fn find_close(line: Str) -> Size? {
  find_unquoted(line, at => {
    if is_close(line.bytes[at..]) { return true }
    rest = line.bytes[at..].strip_prefix("/") else return false
    starts_with_mark(rest) or (rest[0].is_space() and at > 0 and not line[at - 1].is_space())
  })
}

fn without_comma(text: Str) -> Str { (text.trim().strip_suffix(",") else text).trim() }

// A semicolon begins a comment in some files, and separates two settings in others.
fn may_be_setting(comment: Str) -> Bool {
  rest = comment.strip_prefix(";") else return false
  (name, value) = rest.cut('=')
  value is not none and name.words().list().size == 1
}

fn parse_line(line: Str) -> Setting? {
  name_end = try line.bytes.find_in(separators)
  value_start = line.bytes.skip(name_end, separators)
  name = inside_quotes(line[..name_end]) else line[..name_end]
  if not is_name(name) { return none }

  written = without_terminator(line[value_start..])
  if inside_quotes(written) is some(value) {
    return if value.is_blank() { none } else { Setting { name, value } }
  }

  // In `time step 4`, nothing says where the name ends.
  is_ambiguous =
    line[name_end..value_start].is_blank() and written.bytes.find_in(spaces) is not none
  if written.is_empty() or is_ambiguous or may_hold_more(written) { return none }
  if may_end_in_close(written) { return none }
  Setting { name, value: written }
}

// This rules out the rest of a list, such as `3, 4`.
fn is_name(word: Str) -> Bool {
  for first in word.chars {
    return (unicode.is_letter(first) or first == '_') and not word.ends_with(",")
  }

  false
}

fn without_terminator(value: Str) -> Str {
  inside = (value.strip_suffix(" /") else value).trim()
  (inside.strip_suffix(",") else inside.strip_suffix(";") else inside).trim()
}

// Whether a comment or another setting might be mixed into a value that has no quotes.
fn may_hold_more(value: Str) -> Bool {
  rest = (value.strip_suffix("%") else value).replace("://", "")
  rest.has('=') or rest.contains(": ") or comment_marks.any(mark => rest.contains(mark))
}

// The last line of a namelist may be pasted without its first. A path has another slash.
fn may_end_in_close(value: Str) -> Bool {
  rest = value.strip_suffix("/") else return false
  not rest.has('/') or inside_quotes(without_comma(rest)) is not none
}

fn inside_quotes(text: Str) -> Str? {
  for quote in ["\"", "'"] {
    inside = text.strip_prefix(quote)?.strip_suffix(quote) else continue
    if not inside.contains(quote) { return inside }
  }

  none
}
