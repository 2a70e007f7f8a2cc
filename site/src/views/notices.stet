// What the page says when the notebook isn't yet the reader's own.
import icons { Icon }
import ../desk
import ../editor
import ../store
import ../unreadable
import ./notebook_menu

pub view Notice() {
  if store.is_unreadable {
    <p class="alert danger notice" role="alert">
      "The saved notebook couldn't be read, so another is shown in its place. Its text will be kept in this browser's storage, and the Notebook menu will go on offering it. "
      if unreadable.texts.first() is some(text) {
        <button class="link" on.click={notebook_menu.download_unreadable(text)}>
          "Save its text to a file"
        </button>
      }
    </p>
  } else if desk.is_example {
    <p class="notice muted">
      "This is an example: a thesis on dwarf galaxies, whose runs take days each. "
      <button class="link" on.click={notebook_menu.start_empty()}>"Start your own notebook"</button>
    </p>
  }
}

pub view Welcome() {
  <section class="welcome">
    <Icon name={icons.git_branch}/>
    <h2>"Begin with a run"</h2>
    <ol>
      <li>"Record each run, with the settings it read and the states it saved."</li>
      <li>"Record each figure, and what it was made from."</li>
      <li>"When a setting turns out to be wrong, correct it to see what must be redone."</li>
    </ol>
    <button class="primary" on.click={editor.open(:run(none))}>"Record your first run"</button>
  </section>
}
