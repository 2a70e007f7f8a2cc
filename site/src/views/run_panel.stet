// One run: where it goes stale, its wrong values, its links, the states that it saved, and what was
// made from it.
import widgets/toasts
import ../desk
import ../editor
import ../history
import ../rules/ancestry
import ../rules/briefing
import ../rules/edits
import ../rules/hours
import ../rules/lineage { Point }
import ../rules/notebook { Source }
import ../rules/settings { Setting }
import ../store
import ./parts { FigureLink, PanelHeader, RecordButtons, SettingTag, SourceLink, Status, why_sound }
import ./walk { WalkBack }

pub view RunPanel(run: Size) {
  record = desk.family.runs[run]
  audit = desk.findings.audit

  <PanelHeader title={record.name} is_stale={audit.stale_from[run] is not none}>
    <RecordButtons on.revise={editor.open(:run(record))} on.delete={delete(record.name)}/>
  </PanelHeader>
  <p id="reasons">{explain(run)}</p>
  <Exemptions run={run}/>
  <Original run={run}/>
  <Redos name={record.name}/>
  <section id="states">
    <h3>"Saved states"</h3>
    if record.states.is_empty() { <p class="aside">"None are recorded."</p> }
    for state in record.states.sorted_by(it => it.hour) key state.name {
      <div class="line">
        <span>
          {state.name} <span class="aside">
            " at hour {hours.plain(state.hour)}"
            if briefing.is_redone(audit, desk.family.state_output(run, state)) { ", redone" }
          </span>
        </span>
        <Status is_stale={audit.is_stale(Point { run, hour: state.hour })}/>
      </div>
    }
  </section>
  <Dependents name={record.name}/>
  <WalkBack/>
}

fn delete(name: Str) {
  if history.change(book => edits.delete_run(edit book, name)) {
    toasts.show("Deleted “{name}”. Undo brings it back.")
  }
}

fn explain(run: Size) -> Text {
  audit = desk.findings.audit
  first = audit.stale_from[run]
    else return why_sound(ancestry.uses_behind(desk.family, [desk.family.end_of(run)]))
  if desk.family.origins[run] is some(origin) and audit.is_stale(origin) {
    return "It resumed from a stale state."
  }

  if first == 0 { return "It read a wrong value from the start." }
  "It's sound until hour {hours.plain(first)}, when it first read a wrong value."
}

view Exemptions(run: Size) {
  record = desk.family.runs[run]
  offered = record.readings.filter(it => it.is_exempt or it.is_wrong(store.book.corrections))

  if offered.is_empty() { return }
  <section id="exemptions">
    <h3>"Read on purpose?"</h3>
    for reading in offered key reading.name {
      <div class="exemption">
        <SettingTag setting={reading.setting()} is_exempt={reading.is_exempt}/>
        <label>
          <input
            type="checkbox"
            aria-label="Right for this run: {reading.setting().label()}"
            checked={reading.is_exempt}
            on.change={set_exempt(record.name, reading.setting(), checked)}
          />
          "Right for this run"
        </label>
      </div>
    }
  </section>
}

fn set_exempt(run: Str, setting: Setting, is_exempt: Bool) {
  history.change(book => edits.set_exempt(edit book, run, setting, is_exempt))
}

view Original(run: Size) {
  name = desk.family.runs[run].redoes else return
  mismatches = briefing.mismatches(desk.findings.audit, run)

  <section id="redoes">
    <h3>"Redo of"</h3>
    <div class="tags"><SourceLink source={Source { run: name }}/></div>
    if not mismatches.is_empty() {
      <p class="mismatch">
        "It doesn't match that run at {mismatches.join(", ")}. Other values lie behind it, so it can't stand in there."
      </p>
    }
  </section>
}

view Redos(name: Str) {
  redos = store.book.runs.filter(run => run.redoes == name)

  if redos.is_empty() { return }
  <section id="redos">
    <h3>"Redone by"</h3>
    <div class="tags">
      for run in redos key run.name { <SourceLink source={Source { run: run.name }}/> }
    </div>
  </section>
}

view Dependents(name: Str) {
  runs = store.book.runs.filter(run => run.resumed_from?.run == name)
  figures = store.book.figures.filter(figure => figure.sources.any(source => source.run == name))

  <section id="used-by">
    <h3>"Used by"</h3>
    if runs.is_empty() and figures.is_empty() { <p class="aside">"Nothing uses it yet."</p> }
    <div class="tags">
      for run in runs key run.name { <SourceLink source={Source { run: run.name }}/> }
      for figure in figures key figure.name { <FigureLink name={figure.name}/> }
    </div>
  </section>
}
