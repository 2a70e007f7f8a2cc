expect is_same_value("1e-4", each("0.0001", "0.00010", "1.0E-4", "+.1e-3", "1d-4", "100e-6"))
expect is_same_value("0", each("0.0", "-0", "0e5"))
expect not is_same_value("1e-4", each("1e4", "-1e-4", "0.001", "1e-4 m", ""))
expect not is_same_value("18446744073709551614", "18446744073709551615")
expect is_same_value("HM12", "HM12") and not is_same_value("HM12", "hm12")
expect not is_same_value("e", "d") and not is_same_value(".", "0")

test "two whole numbers match only if they're equal, however they're spelled" (a: i16, b: i16) {
  expect is_same_value("{a}", "{b}00e-2") == (a == b)
  expect is_same_value("{a}.0", "{a}0e-1")
}

test "a correction changes one value of one setting" {
  corrections = [Correction { setting: "dt", wrong: "0.1", right: "0.01" }]
  expect Setting { name: "dt", value: "1e-1" }.corrected(corrections).value == "0.01"
  expect Setting { name: "dt", value: "0.2" }.corrected(corrections).value == "0.2"
  expect Setting { name: "dx", value: "0.1" }.corrected(corrections).value == "0.1"
}
