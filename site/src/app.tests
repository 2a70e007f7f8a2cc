import json
import test_tabs { css, open_tab, role }
import ./pages { begin_edit, correct, give_parameters, open_text, summary }
import ./rules/example
import ./rules/notebook { Notebook }

with test_tabs

test "someone goes from an empty notebook to a plan" {
  tab = open_tab("/")
  tab.click("Start your own notebook")
  expect tab.is_disabled("Record a figure") and tab.is_disabled("Correct a setting")
  tab.click("Record your first run")
  tab.type("Run name", "Spin-up")
  tab.type("Hours it took", "70.5")
  tab.type("Name of setting 1", "albedo")
  tab.type("Value of setting 1", "0.85")
  tab.type("Hour of setting 1", "50")
  tab.type("Name of state 1", "year 20")
  tab.type("Hour of state 1", "48")
  tab.click("Save run")
  tab.click("Record a figure")
  tab.type(css("input[aria-label='Runs and saved states']"), "spin")
  tab.click(role(:option, "Spin-up"))
  tab.type("Figure name", "Sea ice")
  tab.click("Save figure")
  expect summary(tab) == ["No figure is stale"]
  correct(tab, "albedo", "0.85", "0.58")
  tab.reload()
  expect summary(tab) == ["1 of 1 figure is stale", "22.5 h"]
  expect tab.is_visible("Restart from year 20 of Spin-up and run to the end.")
}

type Entrance = run_form | pasted | figure_form | file

test "however a wrong value is entered, what can't be seen round it doesn't hide it" {
  set_time_limit(2m)
  unseen = each("\u{a0}", "\u{200b}", "\u{feff}\u{2009}")
  (name, value) = ("{unseen}supernova_energy{unseen}", "{unseen}1e50{unseen}")
  tab = open_tab("/")
  match each(Entrance.all) {
    :run_form => {
      begin_edit(tab, "Core zoom")
      tab.type("Name of setting 1", name)
      tab.type("Value of setting 1", value)
      tab.press("enter")
    }
    :pasted => {
      begin_edit(tab, "Core zoom")
      give_parameters(tab, "{name}={value}")
      tab.click("Save run")
    }
    :figure_form => {
      tab.click("Trace Fig. 6 Core density")
      tab.click("Edit")
      tab.click("Add a setting")
      tab.type("Name of setting 1", name)
      tab.type("Value of setting 1", value)
      tab.press("enter")
    }
    :file => {
      var book = example.thesis()
      (book.runs[1].readings[0].name, book.runs[1].readings[0].value) = (name, value)
      book.corrections[0].wrong.add(unseen)
      open_text(tab, json.encode(book))
    }
  }

  expect tab.texts(css(".headline h2")) == ["4 of 6 figures are stale"]
}

type Work = run | figure | correction | change_with_no_room

test "the page asks before leaving exactly while there's work that isn't stored" {
  set_time_limit(2m)
  (work, is_stored) = (each(Work.all), each(false, true))
  tab = open_tab("/")
  match work {
    :run | :figure => {
      tab.click(if work == :run { "Inspect Core zoom" } else { "Trace Fig. 6 Core density" })
      tab.click("Edit")
      tab.type(if work == :run { "Run name" } else { "Figure name" }, "Core")
      if is_stored { tab.press("enter") }
    }
    :correction => {
      tab.click(role(:button, "Correct a setting"))
      tab.type("Right value", "7")
      if is_stored { tab.press("enter") }
    }
    :change_with_no_room => {
      tab.set_storage_full(true)
      tab.click("Plan for Fig. 3 Star formation")
      tab.set_storage_full(false)
      if is_stored { tab.click("Plan for Fig. 4 UV heating") }
    }
  }

  tab.reload()
  expect tab.browser_messages().has("Leave site?") == not is_stored
}

// A test can't kill its browser, so this only checks where the change is put.
test "a change is stored where it outlasts a crash" {
  tab = open_tab("/")
  tab.click("Plan for Fig. 4 UV heating")
  saved = json.decode<Notebook>(tab.stored(:unsent, "notebook") else `{"runs": []}`)
  expect saved.figures.filter(it => it.is_skipped).map(it => it.name) == ["Fig. 4 UV heating"]
}

test "the palette finds a figure, and the keys go back and undo" {
  tab = open_tab("/")
  tab.press("ctrl+k")
  tab.type(css(".palette input"), "uv heat")
  tab.press("enter")
  expect tab.texts(css(".inspector h2")) == ["Fig. 4 UV heating"]
  tab.press("escape")
  tab.click("Plan for Fig. 4 UV heating")
  expect tab.texts(css("#total")) == ["144 h"]
  tab.press("ctrl+z")
  expect tab.texts(css("#total")) == ["216 h"]
}

test "a key opens each form, but an empty notebook has only a run's" {
  set_time_limit(2m)
  (key, title) = each(("c", "Correct a setting"), ("r", "Record a run"), ("f", "Record a figure"))
  tab = open_tab("/")
  tab.press(key)
  expect tab.texts(css("dialog h2")) == [title]
  tab.click("Cancel")
  tab.click("Start your own notebook")
  tab.press(key)
  expected: List<Text> = if key == "r" { [title] } else { [] }
  expect tab.texts(css("dialog h2")) == expected
}

test "the page fits a phone, and a long form's problem is in sight" {
  tab = open_tab("/")
  tab.resize(390, 600)
  expect not tab.overflows_horizontally(css("html"))
  tab.click("Record a run")
  tab.press_in("Run name", "enter")
  problem = tab.bounding_box(css("form .alert"))
  expect problem.y + problem.height < 600.0 and not tab.overflows_horizontally(css("dialog"))
}

test "random use breaks nothing" {
  set_time_limit(3m)
  open_tab("/").run_random_steps(150)
}
