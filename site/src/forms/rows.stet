// The lines of settings and of saved states in a form.
import icons { Icon }
import text_search
import widgets/combobox
import ../desk
import ../rules/form_rows { Row }

live known_names = Set.of(desk.values.map(readership => readership.setting.name))

// Offering the names that are in use keeps one setting from being recorded under two spellings.
fn suggestions(typed: Str) -> List<Text> {
  var found = List<Text>()
  for name in @known_names {
    if name != typed and text_search.contains(name, typed) { found.push(name) }
  }

  found
}

pub view SettingRows(edit rows: List<Row>, has_hours: Bool) {
  var added: Int? = none

  fn add() {
    form_rows.add_row(edit @rows, Row {})
    @added = @rows.last()?.id
  }

  fn set_name(id: Int, name: Str) {
    for edit row in @rows {
      if row.id == id { row.name = name }
    }
  }

  if not @rows.is_empty() {
    <div class="entry aside" aria-hidden="true">
      <span>"Name"</span>
      <span>"Value"</span>
      if has_hours { <span class="hour">"First read at hour"</span> }
    </div>
  }
  for i, row in @rows {
    <div class="entry">
      <combobox.Combobox
        aria-label="Name of setting {i + 1}"
        autofocus={@added == row.id}
        text={row.name}
        options={suggestions(row.name)}
        no_options=""
        on.input={set_name(row.id, value)}
        on.pick={set_name(row.id, value)}
      >
        view row(name) { {name} }
      </combobox.Combobox>
      <input aria-label="Value of setting {i + 1}" value={edit @rows[i].value}/>
      if has_hours {
        <input
          class="hour"
          aria-label="Hour of setting {i + 1}"
          inputmode="decimal"
          placeholder="0"
          value={edit @rows[i].hour}
        />
      }
      <RemoveButton label="Remove setting {i + 1}" on.remove={@rows.retain(it => it.id != row.id)}/>
    </div>
  }
  <button type="button" class="small add" on.click={add()}>
    <Icon name={icons.plus}/>"Add a setting"
  </button>
}

pub view StateRows(edit rows: List<Row>) {
  var added: Int? = none

  fn add() {
    form_rows.add_row(edit @rows, Row {})
    @added = @rows.last()?.id
  }

  if not @rows.is_empty() {
    <div class="entry aside" aria-hidden="true">
      <span>"Name"</span><span class="hour">"Saved at hour"</span>
    </div>
  }
  for i, row in @rows {
    <div class="entry">
      <input
        aria-label="Name of state {i + 1}"
        autofocus={@added == row.id}
        value={edit @rows[i].name}
      />
      <input
        class="hour"
        aria-label="Hour of state {i + 1}"
        inputmode="decimal"
        placeholder="the end"
        value={edit @rows[i].hour}
      />
      <RemoveButton label="Remove state {i + 1}" on.remove={@rows.retain(it => it.id != row.id)}/>
    </div>
  }
  <button type="button" class="small add" on.click={add()}>
    <Icon name={icons.plus}/>"Add a saved state"
  </button>
}

view RemoveButton(label: Str, on.remove) {
  <button type="button" class="ghost icon" aria-label={label} on.click={on.remove()}>
    <Icon name={icons.x}/>
  </button>
}
