// The figure or the run that's being looked at, and its ancestry.
import ./desk
import ./rules/hours { Hour }
import ./rules/study { Verdict }

pub type Choice = figure(Text) | run(Text)

// This is a name, so it finds nothing once its record has been removed, here or in another tab.
var choice: Choice? = none

pub live figure: Verdict? = match @choice {
  some(:figure(name)) => desk.findings.verdicts.first_where(it => it.figure.name == name)
  else => none
}

pub live run: Size? = match @choice {
  some(:run(name)) => desk.family.position_of(name)
  else => none
}

// How far into each run the selection's ancestry goes. It's none if nothing is selected.
pub live reach: List<Hour?>? = match (@figure, @run) {
  (some(verdict), _) => desk.family.reach(desk.family.locate_all(verdict.figure.sources))
  (_, some(position)) => desk.family.reach([desk.family.end_of(position)])
  else => none
}

pub fn choose(chosen: Choice) {
  @choice = chosen
  Window.scroll("inspector", 0, 0)

  // On a narrow screen, the details are below the map and out of sight.
  if Window.matches_media("(max-width: 62rem)") { Window.scroll_to("inspector") }
}

pub fn clear() { @choice = none }

pub fn toggle(chosen: Choice) {
  if @choice == chosen { clear() } else { choose(chosen) }
}
