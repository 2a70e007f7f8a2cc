import test_tabs { css, open_tab, role }
import ../pages { correct, open_with, summary }
import ../rules/example
import ../rules/samples { plotted, reading, run }

with test_tabs

const withdraw = "Withdraw supernova_energy 1e50 → 1e51"

test "the preview says what applying a correction then does" {
  tab = open_tab("/")
  tab.click(withdraw)
  expect summary(tab) == ["No figure is stale"]
  tab.click(role(:button, "Correct a setting"))
  tab.type("Setting", "uv_background")
  expect tab.is_visible("3 figures would be stale in all, with 194 hours to redo.")
  tab.type("Wrong value", "FG20")
  expect tab.texts(css(".preview > *"))
    == ["1 figure would be stale in all, with 72 hours to redo.", "Fig. 4 UV heating"]
  tab.type("Right value", "P19")
  tab.press("enter")
  tab.reload()
  expect summary(tab) == ["1 of 6 figures is stale", "72 h"]
}

test "the preview says when its hours leave a stale figure out" {
  tab = open_tab("/")
  tab.click("Plan for Fig. 4 UV heating")
  tab.click(withdraw)
  tab.click(role(:button, "Correct a setting"))
  tab.type("Setting", "uv_background")
  tab.type("Wrong value", "FG20")
  expect tab.texts(css(".preview strong"))
    == ["1 figure would be stale in all, with 0 hours to redo, leaving out 1 unticked figure."]
}

test "wherever hours stand beside a count of stale figures, they cover all or say that they don't" {
  set_time_limit(2m)
  var book = example.thesis()
  for at in [2, 3, 5] { book.figures[at].is_skipped = each(false, true) }
  left_out_now = book.figures[2..=3].count(it => it.is_skipped)
  left_out_then = book.figures.count(it => it.is_skipped)
  tab = open_with(book)
  tab.click(role(:button, "Correct a setting"))
  tab.type("Setting", "softening")
  tab.type("Wrong value", "0.1")
  places = [
    (".headline", left_out_now),
    (".preview strong", left_out_then),
    (".preview > :last-child", left_out_now),
  ]
  for (place, left_out) in places {
    words = if left_out == 0 { "leaving out" } else { "leaving out {left_out} " }
    expect tab.has_text(css(place), words) == (left_out > 0)
  }
}

test "a correction that's blank or changes nothing is refused, and leaves nothing behind" {
  tab = open_tab("/")
  correct(tab, "softening", "0.5", "")
  expect tab.is_visible("“softening” needs a value.")
  expect tab.is_visible("Without this correction: 3 stale, and 216 hours.")
  tab.type("Right value", "5e-1")
  tab.click("Apply correction")
  expect tab.is_visible("That is the same value of “softening”.")
  tab.click("Cancel")
  expect summary(tab) == ["3 of 6 figures are stale", "216 h"] and tab.is_disabled("Undo")
}

test "corrections add up, and can be undone and redone" {
  tab = open_tab("/")
  correct(tab, "softening", "0.1", "0.5")
  expect summary(tab) == ["4 of 6 figures are stale", "294 h"]
  tab.click("Undo")
  expect summary(tab) == ["3 of 6 figures are stale", "216 h"]
  tab.click("Redo")
  expect summary(tab) == ["4 of 6 figures are stale", "294 h"]
}

test "when a right value proves wrong too, the plan uses the latest" {
  tab = open_tab("/")
  tab.click(withdraw)
  correct(tab, "softening", "0.1", "0.5")
  correct(tab, "softening", "0.5", "0.3")
  expect tab.texts(css(".corrections code")) == ["softening 0.1 → 0.5", "softening 0.5 → 0.3"]
  expect tab.texts(css(".change code")) == ["softening = 0.3", "softening = 0.3", "softening = 0.3"]
}

test "a chain of corrections ends at its own right value, and not at the setting's last" {
  tab = open_with(plotted([
    run("P", 10, reads: [reading("dt", "0.1")]),
    run("Q", 20, reads: [reading("dt", "0.5")]),
    run("R", 30, reads: [reading("dt", "2")]),
  ]))
  correct(tab, "dt", "0.1", "0.5")
  correct(tab, "dt", "0.5", "0.3")
  correct(tab, "dt", "2", "7")
  expect tab.texts(css(".jobs strong")) == ["P", "Q", "R"]
  expect tab.texts(css(".change code")) == ["dt = 0.3", "dt = 0.3", "dt = 7"]
}

test "a withdrawn correction's value leaves the plan" {
  tab = open_tab("/")
  tab.click(withdraw)
  correct(tab, "softening", "0.1", "0.5")
  correct(tab, "softening", "0.5", "0.3")
  tab.click("Withdraw softening 0.5 → 0.3")
  expect tab.texts(css(".change code")) == ["softening = 0.5"]
}

test "correcting a value back to one that's wrong says which correction is in the way" {
  tab = open_tab("/")
  correct(tab, "softening", "0.1", "0.5")
  correct(tab, "softening", "0.5", "0.1")
  expect tab.texts(css("form .alert"))
    == ["softening = 0.1 is already marked as wrong. Withdraw that correction first."]
}

test "two tabs keep each other's changes, and Undo can't erase the other's" {
  (first, second) = (open_tab("/"), open_tab("/"))
  second.click(role(:button, "Correct a setting"))
  second.type("Right value", "10")
  correct(first, "softening", "0.1", "0.5")
  second.click("Apply correction")
  for tab in [first, second] { expect tab.count(css(".corrections li")) == 3 }
  expect first.is_disabled("Undo") and second.is_enabled("Undo")
}
