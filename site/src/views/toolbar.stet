// The buttons along the top of the page.
import icons { Icon }
import ../desk
import ../editor
import ../forms/correction_form
import ./notebook_menu { NotebookMenu }

pub view Toolbar() {
  <div class="row toolbar">
    <button
      class="ghost icon"
      aria-label="Undo"
      data-tip="Undo"
      disabled={not desk.can_undo}
      on.click={desk.step_back()}
    >
      <Icon name={icons.undo_2}/>
    </button>
    <button
      class="ghost icon"
      aria-label="Redo"
      data-tip="Redo"
      disabled={not desk.can_redo}
      on.click={desk.step_forward()}
    >
      <Icon name={icons.redo_2}/>
    </button>
    <NotebookMenu/>
    <button aria-label="Record a run" on.click={editor.open(:run(none))}>
      <Icon name={icons.plus}/>"Run"
    </button>
    <button
      aria-label="Record a figure"
      disabled={desk.book.runs.is_empty()}
      on.click={editor.open(:figure(none))}
    >
      <Icon name={icons.plus}/>"Figure"
    </button>
    <button
      class="primary"
      disabled={correction_form.candidates.is_empty()}
      on.click={editor.open(:correction(none))}
    >
      "Correct a setting"
    </button>
  </div>
}
