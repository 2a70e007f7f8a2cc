// Settings, their values, and corrections to them.

pub data Setting { name: Text, value: Text }

// A correction names the wrong value, so a run that gave the setting another value is left alone.
pub data Correction { setting: Text, wrong: Text, right: Text }

pub fn Setting.label(self) -> Text { "{@name} = {@value}" }

pub fn Correction.label(self) -> Text { "{@setting} {@wrong} → {@right}" }

pub fn Correction.applies_to(self, setting: Setting) -> Bool {
  @setting == setting.name and is_same_value(@wrong, setting.value)
}

pub fn Setting.is_wrong(self, corrections: [Correction]) -> Bool {
  // Correcting one setting never makes another one wrong.
  claim if result {
    any correction in corrections { correction.setting == @name }
  }

  claim every correction in corrections {
    if correction.setting == @name and correction.wrong == @value { result }
  }

  corrections.any(correction => correction.applies_to(self))
}

pub fn Setting.corrected(self, corrections: [Correction]) -> Setting {
  correction = corrections.first_where(it => it.applies_to(self)) else return self
  Setting { name: @name, value: correction.right }
}

// A correction for asking "what if?". What's stale doesn't depend on the right value.
pub fn Setting.suspicion(self) -> Correction {
  Correction { setting: @name, wrong: @value, right: "" }
}

pub fn is_same_value(a: Str, b: Str) -> Bool { a == b or value_key(a) == value_key(b) }

// Gives every spelling of a number the same key, so that 1e-4 matches 0.00010. It works on the
// digits, since floats would confuse two long random seeds.
pub fn value_key(value: Str) -> Text { number_key(value.trim()) else value.trim() }

fn number_key(value: Str) -> Text? {
  // Fortran writes its exponents with a d.
  spelled = value.lower_ascii().replace("d", "e")
  (mantissa, power) = spelled.cut('e')
  exponent = try i32.of(try (power else "0").to_int())
  unsigned = mantissa.strip_prefix("-") else mantissa.strip_prefix("+") else mantissa
  (whole, after_point) = unsigned.cut('.')
  digits = "{whole}{after_point else ""}"
  if digits.is_empty() or not digits.bytes.all(digit => digit.is_digit()) { return none }

  first = digits.bytes.find_where(digit => digit != '0') else return "0"
  last = try digits.bytes.find_last_where(digit => digit != '0')
  sign = if mantissa.starts_with("-") { "-" } else { "" }
  "{sign}0.{digits[first..=last]}e{Int(exponent) + whole.size - first}"
}
