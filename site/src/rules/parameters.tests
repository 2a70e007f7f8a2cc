test "the usual ways to write a setting are all read" {
  text = each(
    "dt=-0.5",
    "dt: -0.5 # seconds",
    "dt\t-0.5  % step",
    "&run\r\n dt = '-0.5', ! s\r\n/",
    "[run]\n\ndt = -0.5;",
  )
  expect parse(text) == Parsed { found: [Setting { name: "dt", value: "-0.5" }] }
}

test "a line that isn't one setting is handed back" {
  line = each("verbose", "= 3", "dt =", "nx = 4, ny = 8", "time step = 4", "&run dt=1 /")
  expect parse(line) == Parsed { unread: [line] }
}

expect parse("humidity = 50%").found[0].value == "50%"

test "any text gives only named settings" (text: Text) {
  expect parse(text).found.all(setting => not setting.name.is_empty())
}
