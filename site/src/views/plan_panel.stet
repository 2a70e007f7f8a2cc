// The steps of the redo, in an order in which they can be run.
import icons { Icon }
import ../desk
import ../editor
import ../history
import ../rules/briefing { Job }
import ../rules/edits
import ../rules/hours
import ../rules/plan { Step }
import ./parts { FigureLink }
import ./plan_buttons { PlanButtons, PlottedButton }

pub view PlanPanel() {
  live jobs = briefing.jobs(desk.findings)
  live left_stale = briefing.left_stale(desk.findings)

  <header><h2>"Redo plan"</h2></header>
  if desk.findings.stale_count() == 0 {
    <p class="muted">
      "There is nothing to redo. When a correction makes a figure stale, the runs to repeat are listed here."
    </p>
  } else if @jobs.is_empty() {
    <p class="muted">"No run has to be repeated for the figures that are ticked."</p>
  } else {
    <ol class="jobs">
      for i, job in @jobs { <JobRow job={job} step={desk.findings.plan.steps[i]}/> }
    </ol>
    <Total/>
  }
  if desk.findings.stale_count() > 0 {
    <StaleFigures/>
    <PlanButtons/>
  }
  if not @left_stale.is_empty() {
    <p class="aside" id="left-stale">
      "Stale runs that no planned figure needs: {@left_stale.join(", ")}."
    </p>
  }
  <MixedFigures/>
}

view MixedFigures() {
  mixed = desk.findings.verdicts.filter(it => it.is_mixed()).map(it => it.figure.name)

  if mixed.is_empty() { return }
  <section id="mixed-figures">
    <h3>"Figures that mix settings"</h3>
    <div class="tags">
      for name in mixed { <FigureLink name={name}/> }
    </div>
  </section>
}

view JobRow(job: Job, step: Step) {
  <li>
    <div class="line">
      <strong>{job.run}</strong><span class="hours">{hours.short(job.hours)}</span>
    </div>
    <p class="instruction">{job.instruction}</p>
    for change in job.changes { <p class="change">"Use " <code>{change}</code></p> }
    <p class="aside needed-by">
      if job.figures is [only] {
        "For {only}"
      } else {
        "For {job.figures.size} figures, counted once"
      }
    </p>
    if step.start is not :remade(_, _) {
      <button
        class="small mark"
        aria-label="Mark step as done: {job.run}"
        on.click={editor.open(:step(step))}
      >
        <Icon name={icons.check}/>"Mark step as done…"
      </button>
    }
  </li>
}

view Total() {
  live total = desk.findings.plan.total
  live side_by_side = briefing.hours_side_by_side(desk.findings.plan)

  <div class="total">
    <div class="line">
      <strong>"Total"</strong><strong id="total">{hours.short(@total)}</strong>
    </div>
    if @side_by_side < @total {
      <p class="aside" id="side-by-side">
        "Run side by side, they can finish in {hours.short(@side_by_side)} ({hours.in_days(@side_by_side)})."
      </p>
    }
  </div>
}

view StaleFigures() {
  live one_by_one = desk.findings.hours_one_by_one()
  live shared = @one_by_one - desk.findings.plan.total

  <section id="stale-figures">
    <h3>"Figures to make again"</h3>
    for verdict in desk.findings.verdicts key verdict.figure.name {
      if not verdict.is_stale { continue }
      name = verdict.figure.name
      <div class="wanted">
        <input
          type="checkbox"
          aria-label="Plan for {name}"
          checked={verdict.is_planned()}
          on.change={set_planned(name, checked)}
        />
        <FigureLink name={name}/>
        <span class="aside hours">"{hours.short(verdict.hours)} alone"</span>
        if verdict.is_ready() {
          <div class="line ready">
            <span class="aside">"Ready to plot"</span><PlottedButton figure={name}/>
          </div>
        }
      </div>
    }
    if @shared > 0 {
      <p class="aside">
        "These add up to {hours.short(@one_by_one)}, but sharing runs saves {hours.short(@shared)}."
      </p>
    }
  </section>
}

fn set_planned(figure: Str, is_planned: Bool) {
  history.change(book => edits.set_skipped(edit book, figure, not is_planned))
}
