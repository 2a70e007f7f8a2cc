// The walk back from the selection, through every run in its ancestry.
import ../desk
import ../rules/hours { Hour }
import ../rules/lineage { Point }
import ../rules/notebook { Source }
import ../selection
import ./parts { SettingTag, SourceLink, Status }

// `mixed` has the names of the settings to mark as disagreeing.
pub view WalkBack(mixed: [Text] = []) {
  reach = selection.reach else return

  <section>
    <h3>"Walking back"</h3>
    <ol class="walk">
      for run in List.filled_by(reach.size, i => i).reversed() key desk.family.runs[run].name {
        if reach[run] is some(until) { <Ancestor run={run} until={until} mixed={mixed}/> }
      }
    </ol>
  </section>
}

view Ancestor(run: Size, until: Hour, mixed: [Text]) {
  record = desk.family.runs[run]
  is_stale = desk.findings.audit.is_stale(Point { run, hour: until })

  <li class.stale={is_stale}>
    <div class="line">
      <SourceLink source={Source { run: record.name }}/><Status is_stale={is_stale}/>
    </div>
    <p class="aside">
      if until < record.hours { "The first {hours.plain(until)} of " }
      "{hours.long(record.hours)}, "
      if record.resumed_from is some(source) {
        "resumed from {source.phrase()}"
      } else {
        "from scratch"
      }
    </p>
    <div class="tags">
      for reading in record.readings key reading.name {
        if reading.hour <= until {
          <SettingTag
            setting={reading.setting()}
            is_exempt={reading.is_exempt}
            is_mixed={mixed.has(reading.name)}
          />
        }
      }
    </div>
  </li>
}
