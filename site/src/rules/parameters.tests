test "the usual ways to write a setting are all read" {
  text = each(
    "dt=-0.5",
    "dt: -0.5 # seconds",
    "dt\t-0.5  % step",
    "&run\r\n dt = '-0.5', ! s\r\n/",
    "[run]\n\ndt = -0.5;",
  )
  expect parse(text) == Parsed { found: [Setting { name: "dt", value: "-0.5" }] }
}

test "a line that isn't one setting is handed back" {
  line = each("verbose", "= 3", "dt =", "nx = 4, ny = 8", "time step = 4", "&run dt=1 /")
  expect parse(line) == Parsed { unread: [Unread { text: line }] }
}

expect parse("humidity = 50%").found[0].value == "50%"

test "any text gives only named settings" (text: Text) {
  expect parse(text).found.all(setting => not setting.name.is_empty())
}

// The parts of a line, in the styles that simulations' parameter files use.
table Name | written: Str  | meant: Str {
  plain    | "dt"          | "dt"
  member   | "grid%n(1,2)" | "grid%n(1,2)"
  greek    | "Ω_m"         | "Ω_m"
  quoted   | `"dt"`        | "dt"
}

table Value | written: Str     | meant: Str {
  number    | "-1e-4"          | "-1e-4"
  percent   | "50%"            | "50%"
  address   | "s3://runs/a"    | "s3://runs/a"
  marks     | `"run #1; a=b!"` | "run #1; a=b!"
  owned     | `"Bo's"`         | "Bo's"
  quoted    | "'0.5'"          | "0.5"
}

table Separator | written: Str {
  equals        | "="
  spaced        | " = "
  colon         | ": "
  tab           | "\t"
}

table Ending | written: Str {
  bare       | ""
  comma      | ","
  semicolon  | ";"
  slash      | " /"
}

table Mark  | written: Str {
  hash      | "#"
  bang      | "!"
  percent   | "%"
  semicolon | ";"
  slashes   | "//"
}

data Parts { name: Name, separator: Separator, value: Value, ending: Ending }

fn Parts.written(self) -> Text {
  "{@name.written}{@separator.written}{@value.written}{@ending.written}"
}

fn Parts.meant(self) -> Setting { Setting { name: @name.meant, value: @value.meant } }

test "a setting is read as it was meant, with or without a comment" (line: Parts, mark: Mark) {
  comment = each("", " {mark.written} it's a step", "\t{mark.written}was dt = 2")
  expect parse("{line.written()}{comment}") == Parsed { found: [line.meant()] }
}

test "a comment with no space before it never becomes part of a value" (line: Parts, mark: Mark) {
  parsed = parse("{line.written()}{mark.written}{each("step", " a step")}")
  expect parsed == Parsed { found: [line.meant()] }
    or (parsed.found.is_empty() and parsed.unread.size == 1)
}

test "two settings on a line are handed back" (first: Parts, second: Parts) {
  // In `a = 1 b 2`, nothing marks b as a name.
  if first.separator != :tab and second.separator == :tab { return }
  text = "{first.written()} {second.written()}"
  expect parse(text) == Parsed { unread: [Unread { text }] }
}

test "a line is handed back whole if a semicolon may join two settings" (
  first: Parts,
  second: Parts,
) {
  if second.separator is :colon | :tab { return }
  joint = each(" ; ", " ;", "\t;\t", ",; ", ";; ")

  // In `a = 1,;; b = 2`, the comment's semicolon is followed by another, and not by a word.
  if joint == ";; " and first.ending is :comma | :semicolon { return }
  text = "{first.written()}{joint}{second.written()}{each("", " # a note", " ; c = 3")}"
  expect parse(text) == Parsed { unread: [Unread { text }] }
}

test "any other comment stays a comment" (line: Parts) {
  comment =
    each("; was seed = 2", "; random seed", "; seed", ";", "; = 2", "# seed = 2", "! a ; b = 2")
  expect parse("{line.written()} {comment}") == Parsed { found: [line.meant()] }
}

test "a setting that's commented out is skipped" (line: Parts) {
  expect parse("{each("", "  ", "[run] ", "&run ")}; {line.written()}") == Parsed {}
}

expect parse(`note = "a ; b = 2"`)
  == Parsed { found: [Setting { name: "note", value: "a ; b = 2" }] }

test "a setting after a heading isn't dropped" (line: Parts) {
  text = "{each("[run]", "&run")} {line.written()}"
  expect parse(text) == Parsed { unread: [Unread { text }] }
}

test "a list is kept whole, and its second line isn't taken for a setting" {
  (list, rest) = each(("1, 2", "3, 4"), ("1 2", "3 4"), ("'a', 'b'", "'c', 'd'"), ("a, b", "c, d"))
  expect parse("levels = {list},\n  {rest}")
    == Parsed { found: [Setting { name: "levels", value: list }], unread: [Unread { text: rest }] }
}

table Closing | written: Str {
  touching    | "/"
  comma       | ",/"
  spaced      | " , /"
  tabbed      | "\t/"
  own_line    | "\n/"
  own_comma   | "\n,/"
  word        | "\n&END"
  last_word   | " &end"
}

// A namelist if it has a close, and otherwise lines that stand outside any.
data Group { lines: List<Parts>, close: Closing?, has_comments: Bool }

// Each setting is written on its own line, and the close follows the last.
fn Group.written(self) -> Text {
  comment = if @has_comments { " ! in erg/" } else { "" }
  close = @close else return @lines.map(it => "{it.written()}{comment}\n").join("")
  body = @lines.map(it => Parts { ..it, ending: :bare }.written()).join(",{comment}\n ")
  "&group{comment}\n {body}{close.written}{comment}\n"
}

test "a file of namelists and other lines is read as it was meant, however each is closed" (
  groups: List<Group>,
) {
  text = groups.map(it => it.written()).join("")
  expect parse(text) == Parsed { found: groups.flat_map(it => it.lines).map(it => it.meant()) }
}

test "outside a namelist, a path is kept whole, and a slash that may be a close is handed back" (
  groups: List<Group>,
  line: Parts,
) {
  before = groups.map(it => it.written()).join("")
  found = parse(before).found
  (path, doubtful) = each(("runs/a/", "1e50/"), ("/a/", "1e50,/"), ("s3://a/", "'runs/a'/"))
  start = "{line.name.written}{line.separator.written}"
  expect parse("{before}{start}{path}{line.ending.written}")
    == Parsed { found: found + [Setting { name: line.name.meant, value: path }] }
  expect parse("{before}{start}{doubtful}")
    == Parsed { found, unread: [Unread { text: "{start}{doubtful}" }] }
}

test "a line that's handed back still opens or closes its namelist" {
  (lines, value) = each(
    ("&io a = 1", "runs/b"),
    ("&io\nverbose", "runs/b"),
    ("&io a = 1/", "runs/b/"),
    ("&io\na = 1, b = 2/", "runs/b/"),
    ("&io\na = 1 ; b = 2/", "runs/b/"),
    ("&io\na = 1/!erg", "runs/b/"),
    ("&io\na = 1/ the end", "runs/b/"),
  )
  parsed = parse("{lines}\nlog = runs/b/")
  expect parsed.found == [Setting { name: "log", value }]
  expect parsed.unread.map(it => it.text) == [lines.strip_prefix("&io\n") else lines]
}

test "any other slash in a namelist is part of its value, and doesn't close it" {
  (written, value) =
    each(("'runs/'", "runs/"), (`"a/ b"`, "a/ b"), ("runs/a", "runs/a"), ("1 / 3", "1 / 3"))
  expect parse("&io\na = {written}\nb = 2/").found.map(it => it.value) == [value, "2"]
}
