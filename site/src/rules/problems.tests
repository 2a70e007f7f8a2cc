import ./example
import ./samples { reading, whole }

fn problem_after(change: fn(edit Notebook)) -> Text {
  var changed = example.thesis()
  change(edit changed)
  validate(changed) catch problem { return problem.message() }
  ""
}

expect problem_after(_ => {}) == ""

test "a run's mistakes are named" {
  expect problem_after(it => it.runs[5].name = " ") == "Every run needs a name."
  expect problem_after(it => it.runs[5].name = "Fiducial")
    == "There is already a run called “Fiducial”."
  expect problem_after(it => it.runs[5].hours = 0) == "“Tracer test” has to take more than 0 hours."
  expect problem_after(it => it.runs[3].hours = 59)
    == "“z1” comes after the end of “Fiducial”, which took 59 hours."
  expect problem_after(it => it.runs[3].readings.push(reading("dt", "1", hour: 85)))
    == "“dt” comes after the end of “Fiducial”, which took 84 hours."
  expect problem_after(it => it.runs[0].readings[0].value = "") == "“box_size” needs a value."
  expect problem_after(it => it.runs[0].readings[0].name = "dt ")
    == "The name “dt ” begins or ends with a space."
}

test "nothing may dangle or loop" {
  expect problem_after(it => it.runs[0].states.truncate(2))
    == "“Gas and first stars” depends on “Dark matter collapse › z9”, so that has to be in the notebook."
  expect problem_after(it => it.figures[0].sources = [whole("Lost")])
    == "“Fig. 1 Halo growth” depends on “Lost”, so that has to be in the notebook."
  expect problem_after(it => it.runs[0].resumed_from = whole("Fiducial"))
    == "Walking back from “Dark matter collapse” would go round in a circle."
}

test "a link has to lead to something, in the run that's redone" {
  expect problem_after(it => it.runs[4].redoes = "Fiducial") == ""
  expect problem_after(it => it.runs[4].redoes = "Lost")
    == "“Strong UV” is linked to “Lost”, which isn't in the notebook."
  expect problem_after(it => {
    it.runs[4].redoes = "Fiducial"
    it.runs[4].states[0].copy_of = Source { run: "Fiducial", state: "z0" }
  }) == "“Strong UV” is linked to “Fiducial › z0”, which isn't in the notebook."

  for redoes in [none, some(Text("Tracer test"))] {
    expect problem_after(it => {
      it.runs[4].redoes = redoes
      it.runs[4].end_copy_of = whole("Fiducial")
    }) == "“Strong UV” has a copy of “Fiducial”, but doesn't redo that run."
  }
}

test "links can't loop, alone or through a state that was resumed from" {
  circle = "Walking back from “Fiducial” would go round in a circle."
  expect problem_after(it => it.runs[3].redoes = "Fiducial") == circle
  expect problem_after(it => {
    it.runs[3].redoes = "Strong UV"
    it.runs[4].redoes = "Fiducial"
  }) == circle

  expect problem_after(it => {
    it.runs[3].resumed_from = whole("Strong UV")
    it.runs[4].redoes = "Fiducial"
  }) == circle
}

test "corrections can't contradict each other" {
  expect problem_after(it => it.corrections[0].right = "10e49")
    == "That is the same value of “supernova_energy”."
  again = Correction { setting: "supernova_energy", wrong: "1E50", right: "7" }
  back = Correction { setting: "supernova_energy", wrong: "0", right: "1E50" }
  for other in [again, back] {
    expect problem_after(it => it.corrections.push(other))
      == "supernova_energy = 1E50 is already marked as wrong. Withdraw that correction first."
  }
}

test "a repeated name says what kind of record has it" {
  expect problem_after(it => it.runs[0].states[1].name = "z20")
    == "There is already a saved state called “z20”."
  expect problem_after(it => it.runs[0].readings[1].name = "box_size")
    == "There is already a setting called “box_size”."
  expect problem_after(it => it.figures[1].name = "Fig. 1 Halo growth")
    == "There is already a figure called “Fig. 1 Halo growth”."
}

test "a figure's mistakes are named" {
  expect problem_after(it => it.figures[0].sources.clear())
    == "Choose at least one run or saved state that “Fig. 1 Halo growth” was made from."
  expect problem_after(it => it.figures[2].settings[0].value = " ") == "“bin_width” needs a value."
}
