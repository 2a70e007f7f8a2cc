// Text that's copied from a web page or a paper often brings characters that can't be seen.
import unicode

// Drops those, makes each space that isn't ASCII a plain one, and trims the ends.
pub fn as_seen(text: Str) -> Text {
  if text.bytes.all(byte => byte < 0x80) { return text.trim() }
  var seen = ""
  for letter in text.chars {
    if letter.is_space() and Int(letter) >= 0x80 {
      seen.add(" ")
    } else if not unicode.is_default_ignorable(letter) {
      seen.push_char(letter)
    }
  }

  seen.trim()
}

expect as_seen("\u{feff}5\u{a0}µm\u{200b}\u{2009}") == "5 µm" and as_seen(" a\tb ") == "a\tb"
