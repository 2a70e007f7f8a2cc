// Saving the whole notebook to a file, and putting another in its place.
import browser
import icons { Icon }
import json
import uploads
import widgets/dialog
import widgets/menus
import widgets/toasts
import ../desk
import ../history
import ../rules/example
import ../rules/notebook { Notebook }
import ../rules/problems
import ../selection
import ../store
import ../unreadable

pub view NotebookMenu() {
  <menus.Popover class="ghost" popup_label="Notebook" popup_class="notebook-menu">
    view label() { "Notebook" <Icon name={icons.chevron_down}/> }
    <button class="ghost" on.click={download()}>
      <Icon name={icons.download}/>"Save to a file"
    </button>
    for i, text in unreadable.texts key i {
      <button class="ghost" on.click={download_unreadable(text)}>
        <Icon name={icons.life_buoy}/>"Save the unreadable notebook"
        if unreadable.texts.size > 1 { " {i + 1}" }
      </button>
    }
    <uploads.FileButton
      class="ghost"
      accept=".json"
      multiple={false}
      on.files={for file in value { open_file(file) }}
    >
      <Icon name={icons.folder_open}/>"Open a file"
    </uploads.FileButton>
    <button class="ghost" on.click={start_empty()}>
      <Icon name={icons.file}/>"Start an empty notebook"
    </button>
    <button class="ghost" on.click={switch_to(example.thesis())}>
      <Icon name={icons.telescope}/>"Open the example"
    </button>
  </menus.Popover>
}

fn download() {
  menus.close_popover()
  Files.download(File([json.pretty(json.encode(store.book))], "notebook.json"))
}

pub fn download_unreadable(text: Str) {
  menus.close_popover()
  Files.download(File([text], "unreadable-notebook.json"))
}

action open_file(file: File) {
  queue if running

  menus.close_popover()
  text = await Files.read_text(file) else return refuse("It couldn't be read as text.")

  // A strict reading catches a misspelled field, which could otherwise hide a dependency.
  opened = json.decode_strict<Notebook>(text) catch error { return refuse("{error}") }
  problems.validate(opened) catch problem { return refuse(problem.message()) }
  switch_to(opened)
}

fn refuse(reason: Str) {
  toasts.show("That file wasn't opened. {reason}", kind: :error, duration: 0s)
}

pub fn start_empty() { switch_to(Notebook { runs: [] }) }

action switch_to(other: Notebook) {
  skip if running

  menus.close_popover()
  has_own_work = not store.book.runs.is_empty() and not desk.is_example
  detail = "Undo can bring it back until you leave this page. To keep it, save it to a file first."
  if has_own_work
      and not await dialog.confirm(
        "Replace this notebook?",
        detail: detail,
        accept: "Replace",
        is_destructive: true,
      ) {
    return
  }

  history.change(book => book = copy other)
  selection.clear()
}
