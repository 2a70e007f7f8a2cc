// Marks a step of the plan as done, as far as it got.
import widgets/toasts
import ../desk
import ../editor
import ../history
import ../rules/hours
import ../rules/lineage { Output }
import ../rules/plan { Step }
import ../rules/rerun
import ../store
import ./frame { FormDialog }

pub view StepForm(step: Step) {
  var seen = store.book
  var stops = rerun.stops(desk.findings.audit, step)
  var chosen = @stops.size - 1
  var problem: Text? = none

  fn save() {
    if store.book != @seen {
      @problem =
        "The notebook has changed since you opened this form. Cancel, and check the plan again."
      return
    }

    stop = copy @stops[@chosen]
    history.try_change(book => rerun.record_step(edit book, stop))
    editor.close()
    toasts.show("Recorded a redo of “{stop.source.run}”. Undo takes it back.")
  }

  <FormDialog
    title="Mark this step as done"
    submit="Record the redo"
    problem={@problem}
    has_changes={false}
    on.submit={save() catch refusal { @problem = refusal.message() }}
  >
    <label>
      "How far did it get?"
      <select value={edit @chosen}>
        for i, stop in @stops key i { <option value={i}>{describe(stop, step)}</option> }
      </select>
    </label>
    <p class="aside">
      "This records one new run, a redo of {@stops[@chosen].source.run}, with the right values. No figure moves until you mark it as plotted."
    </p>
  </FormDialog>
}

fn describe(stop: Output, step: Step) -> Text {
  where_to =
    "To {stop.source.state else "the end"}, after {hours.short(stop.point.hour - step.from)}"
  if stop.point.hour == step.until { "{where_to}, as planned" } else { where_to }
}
