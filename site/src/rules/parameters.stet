// Reads the settings from a pasted parameter file, such as an INI file, a Fortran namelist or flat
// YAML, which has one on each line.
import ./settings { Setting }

// A line that can't be read is handed back, since a dropped setting could hide a stale figure.
pub data Parsed { found: List<Setting> = [], unread: List<Text> = [] }

const separators = ascii_set("=: \t")

pub fn parse(text: Str) -> Parsed {
  var parsed = Parsed {}
  for whole_line in text.lines() {
    line = without_comment(whole_line).trim()
    is_framing = line is "" | "/" or line.starts_with("[") or line.starts_with("&")
    if is_framing and not line.has('=') { continue }
    if parse_line(line) is some(setting) {
      parsed.found.push(setting)
    } else {
      parsed.unread.push(line)
    }
  }

  parsed
}

// A comment's mark has to follow a space, so that a value such as 50% is kept whole.
fn without_comment(line: Str) -> Str {
  for at, byte in line.bytes {
    if byte is '#' | '!' | '%' | ';' and (at == 0 or line[at - 1].is_space()) { return line[..at] }
  }

  line
}

fn parse_line(line: Str) -> Setting? {
  name_end = try line.bytes.find_in(separators)
  rest = line[line.bytes.skip(name_end, separators)..]
  value = unquoted((rest.strip_suffix(",") else rest.strip_suffix(";") else rest).trim())
  if name_end == 0 or value.is_blank() or value.has('=') { return none }
  Setting { name: line[..name_end], value }
}

fn unquoted(value: Str) -> Str {
  for quote in ["\"", "'"] {
    if value.strip_prefix(quote)?.strip_suffix(quote) is some(inside) { return inside }
  }

  value
}
