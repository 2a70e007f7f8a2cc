expect is_same_value("1e-4", each("0.0001", "0.00010", "1.0E-4", "+.1e-3", "1d-4", "100e-6"))
expect is_same_value("0", each("0.0", "-0", "0e5"))
expect not is_same_value("1e-4", each("1e4", "-1e-4", "0.001", "1e-4 m", ""))
expect not is_same_value("18446744073709551614", "18446744073709551615")
expect is_same_value("HM12", "HM12") and not is_same_value("HM12", "hm12")
expect not is_same_value("e", "d") and not is_same_value(".", "0")

test "two whole numbers match only if they're equal, however they're spelled" (a: i16, b: i16) {
  expect is_same_value("{a}", "{b}00e-2") == (a == b)
  expect is_same_value("{a}.0", "{a}0e-1")
}

test "a correction changes one value of one setting" {
  corrections = [Correction { setting: "dt", wrong: "0.1", right: "0.01" }]
  expect Setting { name: "dt", value: "1e-1" }.corrected(corrections).value == "0.01"
  expect Setting { name: "dt", value: "0.2" }.corrected(corrections).value == "0.2"
  expect Setting { name: "dx", value: "0.1" }.corrected(corrections).value == "0.1"
}

// Each spelling of up to two digits, with its value in thousandths.
fn spellings() -> List<(Text, Int)> {
  var found = List<(Text, Int)>()
  for (sign, factor) in [("", 1), ("+", 1), ("-", -1)] {
    for digits in [0, 1, 2, 10, 12, 21] {
      (tens, ones) = (digits / 10, digits % 10)
      mantissas: List<(Text, Int)> = [
        (".{tens}{ones}", 1),
        ("{tens}.{ones}0", 10),
        ("{digits}", 100),
        ("0{digits}.", 100),
      ]
      for (mantissa, hundredths) in mantissas {
        for (power, tenths) in [("", 10), ("e0", 10), ("E-1", 1), ("d+01", 100)] {
          found.push(("{sign}{mantissa}{power}", factor * digits * hundredths * tenths))
        }
      }
    }
  }

  found
}

test "two spellings share a key exactly when they have one value" {
  var values = Map<Text, Int>(), keys = Map<Int, Text>()
  for (spelling, value) in spellings() {
    expect values.get_or_insert(value_key(spelling), value) == value
    expect keys.get_or_insert(value, value_key(spelling)) == value_key(" {spelling} ")
  }
}

test "the rest of a sweep survives" {
  corrections = [Correction { setting: "dt", wrong: "0.1", right: "0.01" }]
  sweep = ["0.01", "0.1", "1e-1", "0.11", "-0.1", "1", "auto"]
  expect sweep.filter(value => Setting { name: "dt", value }.is_wrong(corrections))
    == ["0.1", "1e-1"]
}
