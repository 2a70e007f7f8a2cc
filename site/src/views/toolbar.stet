// The buttons along the top of the page.
import icons { Icon }
import ../commands { Action }
import ./notebook_menu { NotebookMenu }

pub view Toolbar() {
  <div class="row toolbar">
    <div class="row">
      <Button does={:step_back} class="ghost icon" aria-label="Undo" data-tip="Undo">
        <Icon name={icons.undo_2}/>
      </Button>
      <Button does={:step_forward} class="ghost icon" aria-label="Redo" data-tip="Redo">
        <Icon name={icons.redo_2}/>
      </Button>
      <Button does={:search} class="ghost icon" aria-label="Find" data-tip="Find a figure or a run">
        <Icon name={icons.search}/>
      </Button>
      <NotebookMenu/>
    </div>
    <div class="row">
      <Button does={:open(:run(none))} aria-label="Record a run">
        <Icon name={icons.plus}/>"Run"
      </Button>
      <Button does={:open(:figure(none))} aria-label="Record a figure">
        <Icon name={icons.plus}/>"Figure"
      </Button>
      <Button does={:open(:correction(none, ""))} class="primary">"Correct a setting"</Button>
    </div>
  </div>
}

view Button(does: Action, children: view(), ...button) {
  <button disabled={not commands.can_run(does)} on.click={commands.run(does)} ...>
    children()
  </button>
}
