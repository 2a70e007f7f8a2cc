// Settings, their values, and corrections to them.

pub data Setting { name: Text, value: Text }

// A correction names the wrong value, so a run that gave the setting another value is left alone.
pub data Correction { setting: Text, wrong: Text, right: Text }

pub fn Setting.label(self) -> Text { "{@name} = {@value}" }

pub fn Correction.label(self) -> Text { "{@setting} {@wrong} → {@right}" }

pub fn Correction.outcome(self) -> Setting { Setting { name: @setting, value: @right } }

pub fn Correction.applies_to(self, setting: Setting) -> Bool {
  @setting == setting.name and is_same_value(@wrong, setting.value)
}

pub fn Setting.is_same_as(self, other: Setting) -> Bool {
  claim result == @suspicion().applies_to(other)

  @name == other.name and is_same_value(@value, other.value)
}

pub fn Setting.is_wrong(self, corrections: [Correction]) -> Bool {
  claim never panics
  claim terminates

  // Correcting one setting never makes another one wrong.
  claim if result {
    any correction in corrections { correction.setting == @name }
  }

  claim every correction in corrections {
    if correction.setting == @name and correction.wrong == @value { result }
  }

  // The rest of a sweep survives: a value is wrong only if a correction names it, in some spelling.
  claim result == any correction in corrections {
    correction.setting == @name and is_same_value(correction.wrong, @value)
  }

  corrections.any(correction => correction.applies_to(self))
}

// No value is corrected to one that was already known to be wrong, so none goes round in a circle.
pub spec fn lead_forward(corrections: [Correction]) -> Bool {
  every i, one in corrections {
    every j in 0..=i {
      corrections[j].setting != one.setting or not is_same_value(corrections[j].wrong, one.right)
    }
  }
}

spec fn is_first_for(setting: Setting, corrections: [Correction], at: Int) -> Bool {
  corrections[at].applies_to(setting)
    and every j in 0..at { not corrections[j].applies_to(setting) }
}

// Its right value has turned out to be wrong too.
spec fn is_superseded(correction: Correction, corrections: [Correction]) -> Bool {
  any other in corrections { other.applies_to(correction.outcome()) }
}

// The setting, then the right value of the correction that names it, then that of the later one
// which names this in turn, and so on. A correction of any other value has no part in it.
pub spec fn chain_from(setting: Setting, corrections: [Correction]) -> [Setting] {
  claim result.first() == setting
  claim result.last() == setting or any it in corrections { result.last() == it.outcome() }
  decreases corrections.size

  next = corrections.first() else return [setting]
  if not next.applies_to(setting) { return chain_from(setting, corrections[1..]) }
  [setting] + chain_from(next.outcome(), corrections[1..])
}

// Applies the corrections in turn, so a later one can put an earlier one's value right.
pub fn Setting.corrected(self, corrections: [Correction]) -> Setting {
  claim never panics
  claim terminates
  claim result.name == @name
  claim if not @is_wrong(corrections) { result == self }

  // The value to use is the one at the end of its own chain, however long that is.
  claim result == chain_from(self, corrections).last()

  // The first correction that names the value decides, unless it has been superseded.
  claim every i, correction in corrections {
    if is_first_for(self, corrections, i) and not is_superseded(correction, corrections) {
      result.value == correction.right
    }
  }

  // She's never told to use a value that she didn't give, or one that she has marked as wrong.
  claim result == self or any correction in corrections { result == correction.outcome() }
  claim if lead_forward(corrections) { not result.is_wrong(corrections) }

  var setting = copy self
  for at, correction in corrections {
    invariant chain_from(setting, corrections[at..]).last() == chain_from(self, corrections).last()
    invariant setting == self or any j in 0..at { corrections[j].applies_to(self) }

    invariant if lead_forward(corrections) {
      every j in 0..at { not corrections[j].applies_to(setting) }
    }

    if correction.applies_to(setting) { setting.value = correction.right }
  }

  setting
}

// The setting, and each right value that it's given on the way to the one to use.
pub fn Setting.with_right_values(self, corrections: [Correction]) -> List<Setting> {
  claim never panics
  claim terminates
  claim result == chain_from(self, corrections)

  var earlier = List<Setting>(), latest = copy self
  for correction in corrections {
    if correction.applies_to(latest) { earlier.push(replace(edit latest, correction.outcome())) }
  }

  earlier + [latest]
}

// A correction for asking "what if?". Its right value is one that nothing read, as none is blank.
pub fn Setting.suspicion(self) -> Correction {
  claim result.setting == @name and result.wrong == @value

  Correction { setting: @name, wrong: @value, right: "" }
}

pub fn is_same_value(a: Str, b: Str) -> Bool { a == b or value_key(a) == value_key(b) }

// Gives every spelling of a number the same key, so that 1e-4 matches 0.00010. It works on the
// digits, since floats would confuse two long random seeds.
pub fn value_key(value: Str) -> Text { number_key(value.trim()) else value.trim() }

pub fn is_number(value: Str) -> Bool { number_key(value) is not none }

fn number_key(value: Str) -> Text? {
  claim never panics
  claim terminates

  // Fortran writes its exponents with a d.
  spelled = value.lower_ascii().replace("d", "e")
  (mantissa, power) = spelled.cut('e')
  exponent = try i32.of(try (power else "0").to_int())
  unsigned = mantissa.strip_prefix("-") else mantissa.strip_prefix("+") else mantissa
  (whole, after_point) = unsigned.cut('.')
  digits = "{whole}{after_point else ""}"
  if digits.is_empty() or not digits.bytes.all(digit => digit.is_digit()) { return none }

  first = digits.bytes.find_where(digit => digit != '0') else return "0"
  last = try digits.bytes.find_last_where(digit => digit != '0')
  sign = if mantissa.starts_with("-") { "-" } else { "" }
  "{sign}0.{digits[first..=last]}e{Int(exponent) + whole.size - first}"
}

// The rest of this file shows that the values which a sweep usually has are never confused.

// A count or a seed, with no leading zero.
spec fn is_whole_number(value: [u8]) -> Bool {
  value.size > 0 and value[0] != '0' and every byte in value { byte.is_digit() }
}

pub proof fn whole_numbers_differ(a: Str, b: Str) {
  require is_whole_number(a) and is_whole_number(b)
  claim is_same_value(a, b) == (a == b)

  key_of_whole_number(a)
  key_of_whole_number(b)
}

proof fn key_of_whole_number(value: Str) {
  require is_whole_number(value)
  claim value.bytes.find_last_where(digit => digit != '0') is some(last)
    and value_key(value) == "0." + value.bytes[..=last] + "e" + signed_decimal(value.size)

  prove value.trim() == value
}

// A number between 0 and 1 with no spare zeros, such as 0.025.
spec fn is_fraction(value: [u8]) -> Bool {
  value.size > 2
    and value[0] == '0'
    and value[1] == '.'
    and value[value.size - 1] != '0'
    and every at in 2..value.size { value[at].is_digit() }
}

pub proof fn fractions_differ(a: Str, b: Str) {
  require is_fraction(a) and is_fraction(b)
  claim is_same_value(a, b) == (a == b)

  prove a.trim() == a and b.trim() == b
}

// A word, such as HM12 or v1.10, matches nothing but itself.
pub proof fn words_differ(word: Str, other: Str) {
  require word.size > 0 and word[0] is 'a'..='z' | 'A'..='Z'
  claim is_same_value(word, other) == (word.trim() == other.trim())
}
