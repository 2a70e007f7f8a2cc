// The panel beside the map, which shows the selection, or else the plan.
import ../selection
import ./figure_panel { FigurePanel }
import ./plan_panel { PlanPanel }
import ./run_panel { RunPanel }

pub view Inspector() {
  <aside id="inspector" class="inspector" aria-label="Details" tabindex="-1">
    match (selection.figure, selection.run) {
      (some(verdict), _) => <FigurePanel verdict={verdict}/>
      (_, some(run)) => <RunPanel run={run}/>
      else => <PlanPanel/>
    }
  </aside>
}
