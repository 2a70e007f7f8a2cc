// The dialog round each form.
import widgets/dialog
import ../editor

// A stray Escape or click outside can't throw away a form that `has_changes`.
pub view FormDialog(
  title: Str,
  submit: Str,
  problem: Text?,
  has_changes: Bool = false,
  on.submit,
  children: view(),
) {
  action dismiss() {
    skip if running

    if has_changes
        and not await dialog.confirm(
          "Discard what you've entered?",
          accept: "Discard",
          decline: "Keep editing",
        ) {
      return
    }

    editor.close()
  }

  <dialog.Dialog class="editor" aria-label={title} on.close={dismiss()}>
    <form autocomplete="off" on.submit={on.submit()}>
      <h2>{title}</h2>
      children()
      <footer>
        if problem is some(message) { <p class="alert danger" role="alert">{message}</p> }
        <button type="button" on.click={editor.close()}>"Cancel"</button>
        <button class="primary">{submit}</button>
      </footer>
    </form>
  </dialog.Dialog>
}
