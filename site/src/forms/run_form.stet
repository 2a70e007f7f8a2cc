// Records a new run, or edits one.
import ../editor
import ../history
import ../rules/drafts { RunDraft }
import ../rules/edits { Stop }
import ../rules/hours
import ../rules/notebook { Run, Source }
import ../selection
import ../store
import ./frame { FormDialog }
import ./rows { SettingRows, StateRows }

pub view RunForm(original: Run?) {
  live untouched = original.map(run => RunDraft.of(run)) else RunDraft.blank()
  var draft = @untouched
  var stop: Stop? = none
  var problem: Text? = none

  live needs_stop = original is some(shown)
    and hours.parse(@draft.hours) is some(length)
    and edits.needs_stop(store.book.runs, shown, length)

  fn take_pasted() {
    @problem = none
    @draft.take_pasted() catch refusal { @problem = refusal.message() }
  }

  fn save() {
    @draft.take_pasted()
    (run, state_names) = (@draft.to_run(), @draft.state_names())
    (shown, answer) = (copy original, copy @stop)
    history.try_change(book => edits.save_run(edit book, shown, run, state_names, stop: answer))
    editor.close()
    selection.choose(:run(run.name))
  }

  <FormDialog
    title={if original is none { "Record a run" } else { "Edit this run" }}
    submit="Save run"
    problem={@problem}
    has_changes={@draft != @untouched}
    on.submit={save() catch refusal { @problem = refusal.message() }}
  >
    <div class="pair">
      <label>"Run name" <input value={edit @draft.name}/></label>
      <label>"Hours it took" <input inputmode="decimal" value={edit @draft.hours}/></label>
    </div>
    if @needs_stop { <StopQuestion stop={edit @stop}/> }
    <label>
      "Resumed from"
      <select
        value={@draft.resumed_from?.id() else ""}
        on.change={@draft.resumed_from = Source.from_id(value)}
      >
        <option value="">"Nothing: it started from scratch"</option>
        for run in store.book.runs key run.name {
          if run.name == original?.name { continue }
          for source in run.outputs() key source.id() {
            <option value={source.id()}>{source.phrase()}</option>
          }
        }
      </select>
    </label>
    <fieldset>
      <legend>"Settings it read"</legend>
      <SettingRows rows={edit @draft.readings} has_hours={true}/>
      <details>
        <summary>"Paste a parameter file"</summary>
        <textarea
          aria-label="Parameter file"
          placeholder="dt = 0.01"
          spellcheck="false"
          value={@draft.box.text}
          on.input={@draft.box.set_text(value)}
          on.paste={@draft.box.note_paste(event.text)}
        ></textarea>
        <button type="button" class="small" on.click={take_pasted()}>"Add these settings"</button>
      </details>
    </fieldset>
    <fieldset>
      <legend>"States it saved"</legend>
      <StateRows rows={edit @draft.states}/>
    </fieldset>
  </FormDialog>
}

view StopQuestion(edit stop: Stop?) {
  <fieldset>
    <legend>"With these hours, where does it stop?"</legend>
    for choice in Stop.all {
      <label>
        <input type="radio" name="stop" checked={@stop == choice} on.change={@stop = choice}/>
        {choice.label}
      </label>
    }
    <p class="aside">
      "A redo's end stands in for the point that it redoes. If this run now stops somewhere else, the links to and from its end are removed, and those between saved states stay."
    </p>
  </fieldset>
}
