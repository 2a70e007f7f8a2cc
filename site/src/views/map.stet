// The map of runs and figures. Choosing one of them fades all that isn't in its ancestry.
import extra/zoomable { Zoomable }
import ../desk
import ../rules/chart { Chart, Spot }
import ../rules/hours
import ../rules/study { Verdict }
import ../selection
import ../store
import ./track { Branch, Track }

pub view RunMap() {
  live layout = Chart(desk.family, store.book.figures)

  <Zoomable label="Map of runs and figures" class="map-frame">
    <svg class="map" viewBox="0 0 {chart.width} {@layout.height()}">
      for i, verdict in desk.findings.verdicts key verdict.figure.name {
        <g class.faded={not is_lit(verdict)}>
          for j, point in desk.family.locate_all(verdict.figure.sources) key j {
            <path
              class="thread"
              class.stale={desk.findings.audit.is_stale(point)}
              d={thread(
                @layout.spot(point),
                @layout.card_middles[i],
                point == desk.family.end_of(point.run),
              )}
            />
          }
        </g>
      }
      for run, record in desk.family.runs key record.name { <Branch layout={@layout} run={run}/> }
      for run, record in desk.family.runs key record.name { <Track layout={@layout} run={run}/> }
      for i, verdict in desk.findings.verdicts key verdict.figure.name {
        <FigureCard verdict={verdict} middle={@layout.card_middles[i]}/>
      }
    </svg>
  </Zoomable>
  <Legend/>
}

fn is_lit(verdict: Verdict) -> Bool {
  if selection.figure is some(chosen) { return chosen.figure.name == verdict.figure.name }
  run = selection.run else return true
  verdict.figure.sources.any(source => source.run == desk.family.runs[run].name)
}

// The line from a source to its figure. From the middle of a run, it dips to pass under the track.
fn thread(from: Spot, to_y: Int, is_from_end: Bool) -> Text {
  y = if is_from_end { from.y } else { from.y + 27 }
  bend = (chart.tracks_right + chart.card_left) / 2
  straight = "M{from.x} {from.y} Q{from.x} {y} {from.x + 12} {y} H{chart.tracks_right + 12}"
  "{straight} C{bend + 10} {y} {bend} {to_y} {chart.card_left} {to_y}"
}

view FigureCard(verdict: Verdict, middle: Int) {
  live name = verdict.figure.name

  <g
    class="figure-card"
    class.stale={verdict.is_stale}
    class.faded={not is_lit(verdict)}
    transform="translate({chart.card_left} {middle - chart.card_height / 2})"
    role="button"
    tabindex="0"
    aria-label="Trace {@name}"
    aria-pressed={selection.figure?.figure.name == @name}
    on.click={selection.toggle(:figure(@name))}
    on.keydown.enter={selection.toggle(:figure(@name))}
    on.keydown.space.prevent={selection.toggle(:figure(@name))}
  >
    <rect width={chart.card_width} height={chart.card_height} rx="7"/>
    <text class="name" x="12" y="19">{chart.shorten(@name, 25)}</text>
    <text class="note" x="12" y="36">
      if not verdict.is_stale {
        "Sound"
      } else if verdict.is_ready() {
        "Stale · ready to plot"
      } else {
        "Stale · {hours.short(verdict.hours)}"
      }
      if verdict.is_mixed() {
        <tspan>" · {if verdict.is_ready() { "mixed" } else { "mixed settings" }}"</tspan>
      }
    </text>
  </g>
}

view Legend() {
  <ul class="legend" aria-label="Legend">
    <li><i class="key-sound"></i>"Sound"</li>
    <li><i class="key-stale"></i>"Stale"</li>
    <li><i class="key-redone"></i>"Redone"</li>
    <li><i class="key-redo"></i>"To redo"</li>
    <li><i class="key-state"></i>"Saved state"</li>
    <li><i class="key-wrong">"!"</i>"Wrong value read"</li>
  </ul>
}
