// Marks a value as wrong, and shows what that will cost before it's applied.
import ../desk
import ../editor
import ../history
import ../rules/briefing
import ../rules/edits
import ../rules/hours
import ../rules/near_matches
import ../rules/settings { Correction, Setting, is_same_value }
import ../rules/study { Study }
import ../rules/visible { as_seen }
import ../selection
import ../store
import ../views/warnings { NearMatches }
import ./frame { FormDialog }

fn values_of(name: Str) -> List<Text> {
  desk.uncorrected.filter(it => it.name == name).map(it => it.value)
}

pub view CorrectionForm(initial: Setting?, suggested: Str) {
  var name: Text = initial?.name else desk.uncorrected.first()?.name else ""
  var wrong: Text = initial?.value else desk.uncorrected.first()?.value else ""
  var right: Text = suggested
  var problem: Text? = none
  live entered = Correction { setting: @name, wrong: @wrong, right: as_seen(@right) }

  // The chosen value keeps its spelling, which needn't be the first that the notebook has.
  live choices = values_of(@name).map(it => if is_same_value(it, @wrong) { @wrong } else { it })

  fn apply() {
    correction = copy @entered
    history.try_change(book => edits.correct(edit book, correction)) catch refusal {
      @problem = refusal.message()
      return
    }

    editor.close()
    selection.clear()
  }

  <FormDialog
    title="Correct a setting"
    submit="Apply correction"
    problem={@problem}
    has_changes={not @right.is_blank() and @right != suggested}
    on.submit={apply()}
  >
    <label>
      "Setting"
      <select value={edit @name} on.change={@wrong = values_of(@name).first() else ""}>
        for option in Set.of(desk.uncorrected.map(it => it.name)) {
          <option value={option}>{option}</option>
        }
      </select>
    </label>
    <div class="pair">
      <label>
        "Wrong value"
        <select value={edit @wrong}>
          for option in @choices { <option value={option}>{option}</option> }
        </select>
      </label>
      <label>"Right value" <input autofocus={initial is not none} value={edit @right}/></label>
    </div>
    <Preview correction={@entered}/>
    <NearMatches found={near_matches.find(desk.uses, store.book.corrections + [@entered])}/>
  </FormDialog>
}

// A plan's hours are only for the ticked figures, and a figure stays unticked while it's sound.
fn left_out(findings: Study) -> Text {
  count = findings.left_out_count()
  if count == 0 { return "" }
  ", leaving out {count.with_noun("unticked figure", "unticked figures")}"
}

view Preview(correction: Correction) {
  // The right value only decides which copies match, so with no redo, typing it changes nothing.
  live has_redos = store.book.runs.any(run => run.redoes is not none)
  live tried = if @has_redos { correction } else { Correction { ..correction, right: "" } }
  live supposed = study.supposing(store.book, @tried)
  live stale = @supposed.verdicts
    .filter(it => it.is_stale)
    .map(it => "{it.figure.name}{briefing.readiness(it)}")

  <div class="preview" role="status">
    <strong>
      "{@stale.size.with_noun("figure", "figures")} would be stale in all, with {hours.long(@supposed.plan.total)} to redo{left_out(@supposed)}."
    </strong>
    <p class="aside">{@stale.join(" · ")}</p>
    if desk.findings.stale_count() > 0 {
      <p class="aside">
        "Without this correction: {desk.findings.stale_count()} stale, and {hours.long(desk.findings.plan.total)}{left_out(desk.findings)}."
      </p>
    }
  </div>
}
