// One run on the map.
import ../desk
import ../rules/briefing
import ../rules/chart { Caption, Chart }
import ../rules/hours { Hour }
import ../rules/lineage { Point }
import ../rules/notebook { SavedState, Source }
import ../selection
import ../store

// The last hour of a run that's drawn at full strength.
fn lit_until(run: Size) -> Hour? {
  if selection.reach is some(reach) { reach[run] } else { desk.family.runs[run].hours }
}

fn is_lit(run: Size, hour: Hour) -> Bool { lit_until(run) is some(last) and hour <= last }

fn is_in_redone_stretch(run: Size, hour: Hour) -> Bool {
  briefing.redone_until(desk.findings.audit, run) is some(last) and hour <= last
}

// The bend that joins a run to the state that it resumed from.
pub view Branch(layout: Chart, run: Size) {
  origin = desk.family.origins[run] else return
  (from, to) = (layout.spot(origin), layout.spot(Point { run, hour: 0 }))

  <path
    class="branch"
    class.stale={desk.findings.audit.is_stale(origin)}
    class.redone={desk.findings.audit.is_stale(origin) and is_in_redone_stretch(run, 0)}
    class.faded={not is_lit(run, 0)}
    d="M{from.x} {from.y} V{to.y - 12} Q{from.x} {to.y} {to.x} {to.y}"
  />
}

pub view Track(layout: Chart, run: Size) {
  live record = desk.family.runs[run]
  live start = layout.spot(Point { run, hour: 0 })
  live name = chart.shorten(@record.name, 36)
  live length = hours.short(@record.hours)
  live label_width = chart.text_width("{@name}   {@length}")
  live label_left = min(@start.x, chart.tracks_right + 20 - @label_width)
  live right = max(x_of(layout, run, @record.hours), @label_left + @label_width)

  <g
    class="track"
    transform="translate(0 {@start.y})"
    role="button"
    tabindex="0"
    aria-label="Inspect {@record.name}"
    aria-pressed={selection.run == run}
    on.click={selection.toggle(:run(@record.name))}
    on.keydown.enter={selection.toggle(:run(@record.name))}
    on.keydown.space.prevent={selection.toggle(:run(@record.name))}
  >
    <rect
      class="target"
      x={@label_left - 10}
      y="-31"
      width={@right - @label_left + 22}
      height="57"
      rx="7"
    />
    <text class="name" class.faded={not is_lit(run, 0)} x={@label_left} y="-15">
      {@name}<tspan dx="4">" {@length}"</tspan>
    </text>
    <Bars layout={layout} run={run}/>
    <States layout={layout} run={run}/>
    <WrongReadings layout={layout} run={run}/>
  </g>
}

fn x_of(layout: Chart, run: Size, hour: Hour) -> Int { layout.spot(Point { run, hour }).x }

view Bars(layout: Chart, run: Size) {
  if desk.findings.plan.step_of(run) is some(step) {
    <line
      class="redo"
      class.faded={selection.reach is not none}
      x1={x_of(layout, run, step.from)}
      x2={x_of(layout, run, step.until)}
    />
  }
  <g class="faded"><Bar layout={layout} run={run} until={desk.family.runs[run].hours}/></g>
  if lit_until(run) is some(until) {
    <g class="lit"><Bar layout={layout} run={run} until={until}/></g>
  }
}

view Bar(layout: Chart, run: Size, until: Hour) {
  stale_from = desk.findings.audit.stale_from[run]

  if stale_from != 0 {
    <line
      class="bar"
      x1={x_of(layout, run, 0)}
      x2={x_of(layout, run, min(until, stale_from else until))}
    />
  }
  if stale_from is some(first) and first <= until {
    <line class="bar stale" x1={x_of(layout, run, first)} x2={x_of(layout, run, until)}/>
    if briefing.redone_until(desk.findings.audit, run) is some(last) {
      <line
        class="bar redone"
        x1={x_of(layout, run, first)}
        x2={x_of(layout, run, min(last, until))}
      />
    }
  }
}

view States(layout: Chart, run: Size) {
  live record = desk.family.runs[run]
  live restarts = briefing.restarts(desk.findings.plan)
  live captions = @record.states.map(
    state => Caption(state.name, x_of(layout, run, state.hour), is_restart(state))
  )

  fn is_restart(state: SavedState) -> Bool {
    @restarts.has(Source { run: @record.name, state: state.name })
  }

  for state in @record.states key state.name {
    <g
      class="state"
      class.stale={desk.findings.audit.is_stale(Point { run, hour: state.hour })}
      class.redone={briefing.is_redone(desk.findings.audit, desk.family.state_output(run, state))}
      class.faded={not is_lit(run, state.hour)}
      transform="translate({x_of(layout, run, state.hour)})"
      data-tip="{state.name}, saved at hour {hours.plain(state.hour)}"
    >
      if is_restart(state) { <circle class="restart" r="11"/> }
      <path d="M0 -6.5 L6.5 0 L0 6.5 L-6.5 0 Z"/>
    </g>
  }
  for i, caption in chart.without_overlaps(@captions) key i {
    <text
      class="caption"
      class.restart={caption.is_restart}
      class.faded={not is_lit(run, 0)}
      x={caption.right}
      y="21"
    >
      {caption.text}
    </text>
  }
}

view WrongReadings(layout: Chart, run: Size) {
  for reading in desk.family.runs[run].readings key reading.name {
    if not reading.is_wrong(store.book.corrections) { continue }
    <g
      class="wrong"
      class.redone={is_in_redone_stretch(run, reading.hour)}
      class.faded={not is_lit(run, reading.hour)}
      transform="translate({x_of(layout, run, reading.hour)})"
      data-tip="Read {reading.setting().label()} at hour {hours.plain(reading.hour)}"
    >
      <circle r="8.5"/>
      <text y="4">"!"</text>
    </g>
  }
}
