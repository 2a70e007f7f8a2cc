// The answer, at the top of the page: what's stale, where to restart, and what it will cost.
import icons { Icon }
import ../desk
import ../history
import ../rules/briefing
import ../rules/edits
import ../rules/hours
import ../rules/near_matches
import ../rules/settings { Correction }
import ../store
import ./warnings { NearMatches }

pub view Headline() {
  live stale = desk.findings.stale_count()
  live total = store.book.figures.size

  <section class="headline" aria-label="Summary">
    <div>
      <h2>
        if @total == 0 {
          "No figures yet"
        } else if @stale == 0 {
          "No figure is stale"
        } else {
          <em>"{@stale} of {@total.with_noun("figure", "figures")}"</em>
          if @stale == 1 { " is stale" } else { " are stale" }
        }
      </h2>
      if store.book.corrections.is_empty() {
        <p class="muted">
          "Found a wrong setting? Correct it, and see what it really invalidates."
        </p>
      } else {
        <ul class="corrections" aria-label="Corrections">
          for correction in store.book.corrections key correction.label() {
            <Chip correction={correction}/>
          }
        </ul>
      }
    </div>
    if not desk.findings.plan.steps.is_empty() { <Costs/> }
    <NearMatches found={near_matches.find(desk.uses, store.book.corrections)} has_offers={true}/>
  </section>
}

view Chip(correction: Correction) {
  <li>
    <code>
      "{correction.setting} " <del>{correction.wrong}</del> " → " <ins>{correction.right}</ins>
    </code>
    <button
      class="ghost icon small"
      aria-label="Withdraw {correction.label()}"
      data-tip="Withdraw this correction"
      on.click={withdraw(correction)}
    >
      <Icon name={icons.x}/>
    </button>
  </li>
}

fn withdraw(correction: Correction) {
  history.change(book => edits.withdraw(edit book, correction))
}

view Costs() {
  live total = desk.findings.plan.total
  live from_scratch = desk.findings.hours_from_scratch()
  live restarts = briefing.restarts(desk.findings.plan)
  live skipped = desk.findings.left_out_count()

  <dl class="costs">
    <div id="restart">
      <dt>
        if @restarts.size > 1 { "Latest sound states" } else { "Latest sound state" }
      </dt>
      match @restarts {
        [] => { <dd>"None"</dd> <dd>"start from scratch"</dd> }
        [only] => {
          <dd>{only.state else "The end"}</dd> <dd>"of {only.run}"</dd>
        }
        else => {
          <dd>"{@restarts.size} states"</dd> <dd>"listed in the plan"</dd>
        }
      }
    </div>
    <div id="to-redo">
      <dt>"To redo"</dt>
      <dd>{hours.short(@total)}</dd>
      <dd>
        if @skipped > 0 {
          "leaving out {@skipped.with_noun("figure", "figures")}"
        } else {
          "{hours.in_days(@total)} of computing"
        }
      </dd>
    </div>
    <div id="kept">
      <dt>"Work you keep"</dt>
      <dd>{hours.short(@from_scratch - @total)}</dd>
      <dd>"of {hours.short(@from_scratch)} from scratch"</dd>
    </div>
  </dl>
}
