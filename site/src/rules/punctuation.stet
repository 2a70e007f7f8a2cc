// The marks in a line of a parameter file that are no part of a name or a value: its quotes, its
// comment, a namelist's close, and a last comma.

pub const separators = ascii_set("=: \t")
const comment_marks: List<Text> = ["#", "!", "%", ";", "//", "/*"]

pub fn inside_quotes(text: Str) -> Str? {
  for quote in ["\"", "'"] {
    inside = text.strip_prefix(quote)?.strip_suffix(quote) else continue
    if not inside.contains(quote) { return inside }
  }

  none
}

fn find_unquoted(line: Str, is_wanted: fn(Size) -> Bool) -> Size? {
  var open_quote: u8? = none
  for at, byte in line.bytes {
    if open_quote is not none {
      if open_quote == byte { open_quote = none }
    } else if byte is '"' | '\'' and (follows_gap(line, at) or separators.has(line[at - 1])) {
      open_quote = byte
    } else if is_wanted(at) {
      return at
    }
  }

  none
}

fn follows_gap(line: Str, at: Size) -> Bool {
  at == 0 or line[at - 1].is_space() or line[at - 1] is ',' | ';'
}

// Gives what comes before the comment, and the comment. Its mark has to follow a gap, so that 50%
// is kept whole.
pub fn cut_comment(line: Str) -> (Str, Str) {
  start = find_unquoted(line, at => follows_gap(line, at) and starts_with_mark(line.bytes[at..]))
    else line.size
  (line[..start].trim(), line[start..])
}

fn starts_with_mark(text: [u8]) -> Bool { comment_marks.any(mark => text.starts_with(mark)) }

pub fn has_comment_mark(text: Str) -> Bool { comment_marks.any(mark => text.contains(mark)) }

pub fn is_close(text: [u8]) -> Bool { text == "/" or text.equals_no_case_ascii("&end") }

// A namelist's last line, cut at its close. A remark may follow that, as in `a = 1/ in erg`.
pub data Close { before: Str, has_remark: Bool }

// This is for a line in a namelist. The slashes in `runs/a` and `1 / 3` are part of a value.
pub fn find_close(line: Str) -> Close? {
  start = try find_unquoted(line, at => {
    if is_close(line.bytes[at..]) { return true }
    rest = line.bytes[at..].strip_prefix("/") else return false
    starts_with_mark(rest) or (rest[0].is_space() and at > 0 and not line[at - 1].is_space())
  })

  Close { before: without_comma(line[..start]), has_remark: not is_close(line.bytes[start..]) }
}

// This is for any value, since a namelist's last line may be pasted without its first. It drops a
// slash that follows a space, and then a last comma or semicolon. A slash that touches the value is
// in doubt, which gives none, unless the value is a path, with another slash.
pub fn without_ending(value: Str) -> Str? {
  unclosed = (value.strip_suffix(" /") else value).trim()
  bare = unclosed.strip_suffix(";")?.trim() else without_comma(unclosed)
  rest = bare.strip_suffix("/") else return bare
  is_path = rest.has('/') and inside_quotes(without_comma(rest)) is none
  if is_path { bare } else { none }
}

fn without_comma(text: Str) -> Str { (text.trim().strip_suffix(",") else text).trim() }
