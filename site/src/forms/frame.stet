// The dialog round each form.
import router
import widgets/dialog
import ../editor

// A stray Escape, click outside or reload can't throw away a form that `has_changes`.
pub view FormDialog(
  title: Str,
  submit: Str,
  problem: Text?,
  has_changes: Bool,
  on.submit,
  children: view(),
) {
  task guard_changes {
    run while has_changes

    await router.ask_before_leaving("Discard what you've entered?")
  }

  action dismiss() {
    skip if running

    if has_changes
        and not await dialog.confirm(
          "Discard what you've entered?",
          accept: "Discard",
          decline: "Keep editing",
        ) {
      return
    }

    editor.close()
  }

  <dialog.Dialog class="editor" aria-label={title} on.close={dismiss()}>
    <form autocomplete="off" on.submit={on.submit()}>
      <h2>{title}</h2>
      children()
      <footer>
        if problem is some(message) { <p class="alert danger" role="alert">{message}</p> }
        <button type="button" on.click={editor.close()}>"Cancel"</button>
        <button class="primary">{submit}</button>
      </footer>
    </form>
  </dialog.Dialog>
}
