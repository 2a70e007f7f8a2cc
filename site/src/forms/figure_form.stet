// Records a new figure, or edits one.
import text_search
import widgets/combobox { Option }
import ../editor
import ../history
import ../rules/drafts { FigureDraft }
import ../rules/edits
import ../rules/notebook { Figure, Source }
import ../selection
import ../store
import ./frame { FormDialog }
import ./rows { SettingRows }

fn option_for(source: Source) -> Option { Option { value: source.id(), label: source.label() } }

pub view FigureForm(original: Figure?) {
  live untouched = original.map(figure => FigureDraft.of(figure)) else FigureDraft {}
  var draft = @untouched
  var search = ""
  var problem: Text? = none
  live outputs = store.book.runs.flat_map(run => run.outputs()).map(option_for)

  fn save() {
    figure = @draft.to_figure()
    shown = copy original
    history.try_change(book => edits.save_figure(edit book, shown, figure))
    editor.close()
    selection.choose(:figure(figure.name))
  }

  <FormDialog
    title={if original is none { "Record a figure" } else { "Edit this figure" }}
    submit="Save figure"
    problem={@problem}
    has_changes={@draft != @untouched}
    on.submit={save() catch refusal { @problem = refusal.message() }}
  >
    <label>"Figure name" <input value={edit @draft.name}/></label>
    <fieldset>
      <legend>"Made from"</legend>
      <combobox.MultiSelect
        aria-label="Runs and saved states"
        placeholder="Find a run or a saved state"
        chosen={@draft.sources.map(option_for)}
        options={@outputs.filter(option => text_search.contains(option.label, @search))}
        on.search={@search = value}
        on.change={@draft.sources = value.filter_map(option => Source.from_id(option.value))}
      />
      <p class="aside">
        "If the figure uses only the first part of a run, choose the state where that part ends."
      </p>
    </fieldset>
    <fieldset>
      <legend>"Settings that the plotting script read"</legend>
      <SettingRows rows={edit @draft.settings} has_hours={false}/>
    </fieldset>
  </FormDialog>
}
