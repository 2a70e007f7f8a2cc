// Reads the settings from a pasted parameter file, such as an INI file, a Fortran namelist or flat
// YAML, which has one on each line.
import unicode
import ./punctuation { Close, find_close, inside_quotes, separators }
import ./settings { Setting }
import ./visible { as_seen }

const spaces = ascii_set(" \t")

// A line that's in doubt is handed back, since a setting that's dropped or misread could hide a
// stale figure. It comes without the lines above it, so it remembers if it closed their namelist.
pub type Unread { pub readonly text: Text, closes_namelist: Bool = false }

pub data Parsed { found: List<Setting> = [], unread: List<Unread> = [] }

// `mending` has the lines that were handed back, if the text takes their place.
pub fn parse(text: Str, mending: [Unread] = []) -> Parsed {
  var parsed = Parsed {}, is_in_namelist = false
  for written in text.lines() {
    seen = as_seen(written)
    line = Line(seen)

    // Whether it's in a namelist that an earlier line opened, in this text or in the one it mends.
    was_open = is_in_namelist or mending.any(it => it.closes_namelist and it.mentions(line.name()))
    close = if was_open or line.opens_namelist() { find_close(line.text) } else { none }
    is_in_namelist = (is_in_namelist or line.opens_namelist()) and close is none
    match line.meaning(close) {
      :nothing => {}
      :setting(setting) => parsed.found.push(setting)
      :in_doubt => parsed.unread.push(Unread {
        text: line.text,
        closes_namelist: was_open and close is not none,
      })
    }
  }

  parsed
}

// Whether the line has that name in it, apart from case and punctuation, which mending may change.
pub fn Unread.mentions(self, name: Str) -> Bool { in_words(@text).contains(in_words(name)) }

fn in_words(text: Str) -> Text {
  var spaced = ""
  for letter in text.lower_ascii().chars {
    spaced.push_char(if unicode.is_letter(letter) or letter.is_digit() { letter } else { ' ' })
  }

  " {spaced.words().list().join(" ")} "
}

// A line without its comment, unless that may be a second setting.
data Line { text: Str, may_have_second: Bool }

fn Line.new(whole: Str) -> Line {
  (before, comment) = punctuation.cut_comment(whole)
  may_have_second = not is_framing(before) and may_be_setting(comment)
  Line { text: if may_have_second { whole } else { before }, may_have_second }
}

// A semicolon begins a comment in some files, and separates two settings in others.
fn may_be_setting(comment: Str) -> Bool {
  rest = comment.strip_prefix(";") else return false
  (name, value) = rest.cut('=')
  value is not none and name.words().list().size == 1
}

fn Line.name(self) -> Str { @text[..(@text.bytes.find_in(separators) else @text.size)] }

fn Line.opens_namelist(self) -> Bool { @text.starts_with("&") }

type Meaning = nothing | setting(Setting) | in_doubt

fn Line.meaning(self, close: Close?) -> Meaning {
  if @may_have_second or close?.has_remark == true { return :in_doubt }
  entry = close?.before else @text
  if is_framing(entry) { return :nothing }
  :setting(parse_setting(entry) else return :in_doubt)
}

// A blank line, a section's heading, or the start or the end of a namelist.
fn is_framing(line: Str) -> Bool {
  line.is_empty()
    or (line.starts_with("[") and line.find(']') == line.size - 1 and not line.has('='))
    or (line.starts_with("&") and line.bytes.find_in(separators) is none)
    or punctuation.is_close(line)
}

fn parse_setting(entry: Str) -> Setting? {
  name_end = try entry.bytes.find_in(separators)
  value_start = entry.bytes.skip(name_end, separators)
  name = inside_quotes(entry[..name_end]) else entry[..name_end]
  if not is_name(name) { return none }

  written = try punctuation.without_ending(entry[value_start..])
  if inside_quotes(written) is some(value) {
    return if value.is_blank() { none } else { Setting { name, value } }
  }

  // In `time step 4`, nothing says where the name ends.
  is_ambiguous =
    entry[name_end..value_start].is_blank() and written.bytes.find_in(spaces) is not none
  if written.is_empty() or is_ambiguous or may_hold_more(written) { return none }
  Setting { name, value: written }
}

// This rules out the rest of a list, such as `3, 4`.
fn is_name(word: Str) -> Bool {
  for first in word.chars {
    return (unicode.is_letter(first) or first == '_') and not word.ends_with(",")
  }

  false
}

// Whether a comment or another setting might be mixed into a value that has no quotes.
fn may_hold_more(value: Str) -> Bool {
  rest = (value.strip_suffix("%") else value).replace("://", "")
  rest.has('=') or rest.contains(": ") or punctuation.has_comment_mark(rest)
}
