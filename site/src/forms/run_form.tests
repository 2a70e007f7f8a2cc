import test_tabs { BrowserTab, css, open_tab, role }
import ../pages {
  begin_edit, begin_run, edit_run, elsewhere, give_parameters, mark_step, record_figure, same_point,
  save_run, steps, summary,
}
import ../rules/samples { gas, gas_redo }

with test_tabs

fn setting_rows(tab: BrowserTab) -> List<Text> {
  List.filled_by(
    tab.count(css("input[aria-label^='Value of setting']")),
    at => "{tab.value("Name of setting {at + 1}")} = {tab.value("Value of setting {at + 1}")}",
  )
}

test "a new run is judged by where it resumed and when it read the wrong value" {
  tab = open_tab("/")
  begin_run(tab, " Dust ", "30.5", from: "z7 of {gas}")
  tab.type("Name of setting 1", "nova")
  tab.click(role(:option, "supernova_energy"))
  tab.type("Value of setting 1", "1.0E+50")
  tab.type("Hour of setting 1", "12")
  tab.type("Name of state 1", "final")
  tab.click("Add a saved state")
  expect tab.is_focused("Name of state 2")
  tab.type("Name of state 2", "early")
  tab.type("Hour of state 2", "11.5")
  tab.click("Save run")
  expect tab.texts(css("#states .line > span"))
    == ["early at hour 11.5", "Sound", "final at hour 30.5", "Stale"]
  expect tab.texts(css(".walk button")) == ["Dust", "Gas and first stars", "Dark matter collapse"]
}

test "moving the wrong reading moves the restart, and renamed records keep their links" {
  tab = open_tab("/")
  begin_edit(tab, gas)
  tab.type("Run name", "Gas")
  tab.type("Hour of setting 3", "91")
  tab.type("Name of state 2", "z5")
  tab.type("Name of state 3", "z6")
  save_run(tab)
  expect summary(tab) == ["3 of 6 figures are stale", "186 h"]
  expect tab.texts(css("#restart dd")) == ["z6", "of Gas"]
  tab.click("Trace Fig. 2 Gas before stars")
  expect tab.texts(css("#made-from button")) == ["Gas › z5"]
  tab.click("Inspect Tracer test")
  expect tab.is_visible("40 hours, resumed from z6 of Gas")
}

test "a mistake is explained, and the form keeps what was typed" {
  tab = open_tab("/")
  begin_edit(tab, gas)
  tab.type("Hours it took", "5 days")
  tab.click("Save run")
  expect tab.has_text(css("form .alert"), "“5 days” isn't a number of hours")
  tab.type("Hours it took", "120")
  tab.type("Resumed from", "z1 of Fiducial")
  tab.click("Save run")
  expect tab.has_text(css("form .alert"), "would go round in a circle")
  tab.click("Remove state 4")
  tab.click("Save run")
  expect tab.has_text(css("form .alert"), "“Fiducial” depends on “Gas and first stars › z4”")
  tab.click("Cancel")
  expect tab.is_disabled("Undo")
}

test "Escape asks before it throws a half-filled form away" {
  tab = open_tab("/")
  tab.click("Record a run")
  tab.type("Run name", "Dust")
  tab.press("escape")
  tab.click("Keep editing")
  expect tab.value("Run name") == "Dust"
  tab.press("escape")
  tab.click("Discard")
  tab.click("Record a run")
  expect tab.value("Run name") == ""
}

test "a run can be deleted only if nothing depends on it" {
  tab = open_tab("/")
  tab.click("Inspect Strong UV")
  tab.click("Delete")
  expect tab.has_text(css(".toast"), "“Fig. 4 UV heating” depends on “Strong UV”")
  tab.click("Inspect Tracer test")
  tab.click("Delete")
  expect tab.count(css(".track")) == 6 and tab.is_visible("Redo plan")
  tab.click("Undo")
  expect tab.count(css(".track")) == 7
}

test "pasted settings become rows, and none is lost by saving too soon" {
  tab = open_tab("/")
  begin_edit(tab, "Dark matter collapse")
  give_parameters(tab, "box_size = 50\nseed 42\nperiodic")
  tab.click("Add these settings")
  expect tab.value("Value of setting 3") == "42" and tab.value("Parameter file") == "periodic"
  tab.click("Save run")
  expect tab.has_text(css("form .alert"), "“periodic” isn't one name and one value")
  tab.type("Parameter file", "periodic: yes")
  tab.click("Save run")
  expect tab.texts(css(".walk code"))
    == ["box_size = 50", "softening = 0.5", "seed = 42", "periodic = yes"]
}

test "a comment in a pasted file doesn't hide a wrong value" {
  line = each("supernova_energy = 1e50,! erg", "supernova_energy 1e50; // erg")
  tab = open_tab("/")
  begin_edit(tab, "Core zoom")
  give_parameters(tab, line)
  tab.click("Save run")
  expect tab.texts(css(".panel-header .badge")) == ["Stale"]
}

test "a space that can't be seen doesn't hide a wrong value" {
  tab = open_tab("/")
  begin_edit(tab, "No feedback")
  tab.type("Value of setting 1", "1e50\u{a0}")
  tab.click("Save run")
  expect tab.texts(css(".panel-header .badge")) == ["Stale"]
}

test "a form that was left open doesn't erase what another tab recorded" {
  (first, second) = (open_tab("/"), open_tab("/"))
  for tab in [first, second] { begin_edit(tab, "Core zoom") }

  second.type("Name of setting 1", "supernova_energy")
  second.type("Value of setting 1", "1e50")
  second.click("Save run")
  first.type("Hours it took", "79")
  first.click("Save run")
  expect summary(second) == ["4 of 6 figures are stale"]
  expect first.has_text(css("form .alert"), "Another tab has changed “Core zoom”")
  expect first.value("Hours it took") == "79"
}

test "what came from a removed state doesn't pass to another that takes its name" {
  tab = open_tab("/")
  begin_edit(tab, gas)
  tab.type("Name of state 1", "z4")
  tab.click("Remove state 4")
  tab.click("Save run")
  expect tab.has_text(css("form .alert"), "“Fiducial” depends on the “z4” that you removed")
  tab.click("Cancel")
  tab.click("Back to the plan")
  expect summary(tab) == ["3 of 6 figures are stale", "216 h"]
}

test "a reload asks before it throws a half-filled form away" {
  tab = open_tab("/")
  tab.click("Record a run")
  tab.type("Run name", "Dust")
  tab.reload()
  expect tab.browser_messages() == ["Leave site?"]
}

test "a setting after a semicolon doesn't vanish" {
  line = "seed = 1 ; supernova_energy = 1e50"
  tab = open_tab("/")
  tab.click("Record a run")
  give_parameters(tab, line)
  tab.click("Add these settings")
  expect tab.value("Parameter file") == line and tab.value("Name of setting 1") == ""
  expect tab.has_text(css("form .alert"), "“{line}” isn't one name and one value")
}

test "a namelist's closing slash doesn't hide a wrong value" {
  tab = open_tab("/")
  begin_run(tab, "Dust", "110", from: "z6 of {gas}")
  give_parameters(tab, "&feedback\nsupernova_energy={each("1e50/", "1e50,/")}")
  tab.click("Save run")
  expect tab.texts(css(".walk code"))[0] == "supernova_energy = 1e50 (wrong)"
  record_figure(tab, "Fig. 7", "Dust")
  expect summary(tab) == ["4 of 7 figures are stale", "326 h"]
}

test "after a namelist's close, a path is kept whole, and a lone slash is handed back" {
  tab = open_tab("/")
  begin_run(tab, "Dust", "110", from: "z6 of {gas}")
  give_parameters(tab, "&io\nout='runs/a'/\nlog = runs/b/\nsupernova_energy = 1e50/")
  for _ in 0..2 {
    tab.click("Save run")
    expect setting_rows(tab) == ["out = runs/a", "log = runs/b/"]
    expect tab.value("Parameter file") == "supernova_energy = 1e50/"
    expect tab.has_text(css("form .alert"), "“supernova_energy = 1e50/” isn't one name and one")
  }
}

test "a redo's end doesn't stand in for hours that were added to the old run" {
  tab = open_tab("/")
  mark_step(tab, gas)
  begin_edit(tab, gas, fields: [("Hours it took", "200")])
  tab.click("Add a saved state")
  tab.type("Name of state 5", "z2")
  tab.type("Hour of state 5", "200")
  tab.click("Save run")
  expect tab.is_visible("Edit this run") and tab.has_text(css("form .alert"), "same point")
  expect not tab.is_checked(same_point) and not tab.is_checked(elsewhere)
  save_run(tab, stop: elsewhere)
  record_figure(tab, "Fig. 7", "{gas} › z2")
  expect summary(tab) == ["4 of 7 figures are stale", "236 h"]
  expect steps(tab) == [gas, "80 h", "Fiducial", "84 h", "Strong UV", "72 h"]
  restart = "Restart from z4 of {gas_redo} and run to the end."
  expect tab.texts(css(".instruction")) == [restart, restart, restart]
}

test "the plan doesn't restart from the end of a redo that was killed" {
  tab = open_tab("/")
  mark_step(tab, gas)
  begin_edit(tab, gas_redo, fields: [("Hours it took", "35")])
  tab.click("Remove state 2")
  save_run(tab, stop: elsewhere)
  expect summary(tab) == ["3 of 6 figures are stale", "186 h"]
  expect steps(tab) == [gas, "30 h", "Fiducial", "84 h", "Strong UV", "72 h"]
  waits = "Wait for step 1 to remake z4 of {gas}, then resume from the new copy and run to the end."
  expect tab.texts(css(".instruction"))
    == ["Restart from z5 of {gas_redo} and run to the end.", waits, waits]
  tab.click("Undo")
  expect summary(tab) == ["3 of 6 figures are stale", "156 h"]
}

test "a redo that took longer stands in for the old run only if it stops at the same point" {
  tab = open_tab("/")
  mark_step(tab, gas)
  mark_step(tab, "Fiducial")
  begin_edit(tab, "Fiducial (redo)", fields: [("Hours it took", "90")])
  if each(false, true) {
    save_run(tab, stop: same_point)
    expect summary(tab) == ["3 of 6 figures are stale", "72 h"]
    expect tab.is_enabled("Mark as plotted: Fig. 3 Star formation")
  } else {
    save_run(tab, stop: elsewhere)
    expect summary(tab) == ["3 of 6 figures are stale", "96 h"]
    expect steps(tab) == ["Fiducial", "24 h", "Strong UV", "72 h"]
    expect tab.texts(css(".instruction"))[0]
      == "Restart from z1 of Fiducial (redo) and run to the end."
  }
}

test "the question goes away once the hours are as they were, and its answer no longer counts" {
  tab = open_tab("/")
  mark_step(tab, gas)
  mark_step(tab, "Fiducial")
  begin_edit(tab, "Fiducial (redo)", fields: [("Hours it took", "90")])
  tab.click(elsewhere)
  tab.type("Hours it took", "84")
  expect not tab.is_visible(same_point) and not tab.is_visible(elsewhere)
  save_run(tab)
  expect summary(tab) == ["3 of 6 figures are stale", "72 h"]
}

test "a state's link follows its new name, in the same save that ends the links to the end" {
  tab = open_tab("/")
  mark_step(tab, gas)
  fields = [("Run name", "Old gas"), ("Name of state 4", "last"), ("Hours it took", "200")]
  edit_run(tab, gas, fields, stop: elsewhere)
  expect summary(tab) == ["3 of 6 figures are stale", "156 h"]
  record_figure(tab, "Fig. 7", "Old gas")
  expect summary(tab) == ["4 of 7 figures are stale", "236 h"]
  expect steps(tab) == ["Old gas", "80 h", "Fiducial", "84 h", "Strong UV", "72 h"]
  restart = "Restart from z4 of {gas_redo} and run to the end."
  expect tab.texts(css(".instruction")) == [restart, restart, restart]
}

test "the question comes too if another tab marks the step while the form is open" {
  (first, second) = (open_tab("/"), open_tab("/"))
  begin_edit(first, gas, fields: [("Hours it took", "200")])
  mark_step(second, gas)
  first.click("Save run")
  expect first.has_text(css("form .alert"), "same point") and first.is_visible(elsewhere)
}

test "no other edit asks where a run stops" {
  set_time_limit(2m)
  (run, field, text) = each(
    ("Fiducial (redo)", "Run name", "Second try"),
    ("Fiducial (redo)", "Hours it took", "84.0"),
    ("Core zoom", "Hours it took", "90"),
  )
  tab = open_tab("/")
  mark_step(tab, gas)
  mark_step(tab, "Fiducial")
  begin_edit(tab, run, fields: [(field, text)])
  expect not tab.is_visible(same_point) and not tab.is_visible(elsewhere)
  save_run(tab)
  expect summary(tab) == ["3 of 6 figures are stale", "72 h"]
}

test "mending a pasted line doesn't overwrite another line of that paste" {
  tab = open_tab("/")
  begin_run(tab, "Dust", "110", from: "z6 of {gas}")
  give_parameters(tab, "[stars]\nsupernova_energy = 1e50\n[pop3]\nsupernova_energy = 1e52#guess")
  tab.click("Save run")
  expect tab.value("Parameter file") == "supernova_energy = 1e52#guess"
  tab.type("Parameter file", "supernova_energy = 1e52")
  tab.click("Save run")
  expect tab.texts(css("form .alert")) == ["There is already a setting called “supernova_energy”."]
  expect setting_rows(tab) == ["supernova_energy = 1e50", "supernova_energy = 1e52"]
}

test "a new paste updates the row that was there before it" {
  tab = open_tab("/")
  begin_edit(tab, "Fiducial")
  give_parameters(tab, "supernova_energy = 1e51")
  tab.click("Save run")
  tab.click("Edit")
  expect setting_rows(tab) == ["supernova_energy = 1e51", "uv_background = HM12"]
}

test "a new paste updates the rows even while a line is handed back, unless it names that line" {
  (pasted, expected) = each(
    ("seed = 2\ndt = 3", "seed = 2, dt = 3, sn_energy = 1e50"),
    ("sn_energy = 1e52", "seed = 1, dt = 1, sn_energy = 1e50, sn_energy = 1e52"),
  )
  tab = open_tab("/")
  begin_run(tab, "Dust", "110", from: "z6 of {gas}")
  give_parameters(tab, "seed = 1\ndt = 1\nsn_energy = 1e50\nSN energy = 1e52")
  tab.click("Add these settings")
  tab.type("Parameter file", "")
  tab.paste("Parameter file", pasted)
  tab.click("Add these settings")
  expect setting_rows(tab).join(", ") == expected
}

fn hand_back_a_guess(tab: BrowserTab) {
  begin_run(tab, "Dust", "110")
  give_parameters(tab, "dt = 1\nseed = 2#guess")
  tab.click("Save run")
  expect tab.value("Parameter file") == "seed = 2#guess"
}

test "a line that's typed while another is handed back doesn't overwrite a row of that paste" {
  tab = open_tab("/")
  hand_back_a_guess(tab)
  tab.type("Parameter file", "seed = 2\ndt = 3")
  tab.click("Save run")
  expect tab.texts(css("form .alert")) == ["There is already a setting called “dt”."]
  expect setting_rows(tab) == ["dt = 1", "seed = 2", "dt = 3"]
}

test "adding an empty box finishes the paste, so what's typed next updates its rows" {
  tab = open_tab("/")
  hand_back_a_guess(tab)
  tab.type("Parameter file", "")
  tab.click("Add these settings")
  tab.type("Parameter file", "dt = 3")
  tab.click("Save run")
  tab.click("Edit")
  expect setting_rows(tab) == ["dt = 3"]
}

test "a namelist's last line still closes it once it's mended" {
  tab = open_tab("/")
  begin_run(tab, "Dust", "110", from: "z6 of {gas}")
  give_parameters(tab, "&io\nout = 'a'\n/\n&feedback\nsupernova_energy = 1e50/ in erg")
  tab.click("Save run")
  expect tab.value("Parameter file") == "supernova_energy = 1e50/ in erg"
  tab.type("Parameter file", "supernova_energy = 1e50/")
  save_run(tab)
  record_figure(tab, "Fig. 7", "Dust")
  expect summary(tab) == ["4 of 7 figures are stale", "326 h"]
  begin_edit(tab, "Dust")
  expect setting_rows(tab) == ["out = a", "supernova_energy = 1e50"]
}
