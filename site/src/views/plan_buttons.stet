// Taking the plan away, and coming back when it's done.
import icons { Icon }
import widgets/dialog
import widgets/toasts
import ../desk
import ../history
import ../rules/briefing
import ../rules/rerun
import ../store

pub view PlanButtons() {
  <section>
    <div class="row">
      <button on.click={copy_plan()}><Icon name={icons.copy_icon}/>"Copy as a checklist"</button>
      <button disabled={desk.findings.planned_count() == 0} on.click={record_as_done()}>
        <Icon name={icons.check_check}/>"Mark as done"
      </button>
    </div>
  </section>
}

// This is only drawn for a figure that's ready to plot.
pub view PlottedButton(figure: Str) {
  <button class="small mark" aria-label="Mark as plotted: {figure}" on.click={record_plot(figure)}>
    <Icon name={icons.check}/>"Mark as plotted"
  </button>
}

fn record_plot(figure: Str) { history.change(book => rerun.record_plot(edit book, figure)) }

action copy_plan() {
  skip if running

  if await Clipboard.write(briefing.checklist(desk.findings)) {
    toasts.show("Copied the plan.", kind: :success)
  } else {
    toasts.show("This browser wouldn't copy it.", kind: :error)
  }
}

action record_as_done() {
  skip if running

  seen = copy store.book
  new_runs = desk.findings.plan.steps.size.with_noun("new run", "new runs")
  detail = "This records {new_runs}, and that each ticked figure was made again with the right values. The old runs stay in the notebook."
  if not await dialog.confirm("Have you redone all of this?", detail: detail, accept: "Record it") {
    return
  }

  if store.book == seen {
    history.change(book => rerun.record_plan(edit book))
  } else {
    toasts.show("Another tab changed the notebook, so check the plan again.", kind: :warning)
  }
}
