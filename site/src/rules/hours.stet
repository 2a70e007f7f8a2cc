// Hours of computing time. A moment in a run is named by the hours since that run began.

pub type Hours = Decimal(2)

// A million hours is over a century, so the limit only keeps totals from overflowing.
pub type Hour = Hours where 0 <= it <= 1_000_000, "must be from 0 to 1,000,000"

// Writes hours with no trailing zeros, as a person would type them.
pub fn plain(hours: Hours) -> Text {
  text = hours.text()
  text.strip_suffix(".00") else text.strip_suffix("0") else text
}

pub fn short(hours: Hours) -> Text { "{plain(hours)} h" }

pub fn long(hours: Hours) -> Text {
  if hours == 1 { "1 hour" } else { "{plain(hours)} hours" }
}

// Rounds to the nearest tenth of a day.
pub fn in_days(hours: Hours) -> Text {
  if hours < 24 { return "under a day" }
  tenths = (hours.units + 120) / 240
  if tenths % 10 == 0 {
    (tenths / 10).with_noun("day", "days")
  } else {
    "{tenths / 10}.{tenths % 10} days"
  }
}

pub fn parse(text: Str) -> Hour? { Hour.of(try Hours.read(text.trim())) }

expect plain(0) == "0" and plain(120) == "120" and plain(2.5) == "2.5" and plain(0.25) == "0.25"
expect long(1) == "1 hour" and long(10) == "10 hours"
expect in_days(24) == "1 day" and in_days(216) == "9 days" and in_days(35) == "1.5 days"
expect in_days(0.5) == "under a day"
expect parse(" 7.5 ") == 7.5
expect parse("-1") is none and parse("") is none and parse("two") is none
