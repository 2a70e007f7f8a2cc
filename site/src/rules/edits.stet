// Changes to a notebook. The caller validates the result before keeping it.
import ./notebook { Notebook }
import ./settings { Correction, Setting }

// If an earlier correction's right value turns out to be wrong too, it takes the new one.
pub fn correct(edit notebook: Notebook, correction: Correction) {
  for edit earlier in notebook.corrections {
    if correction.applies_to(Setting { name: earlier.setting, value: earlier.right }) {
      earlier.right = correction.right
    }
  }

  notebook.corrections.push(correction)
}

pub fn withdraw(edit notebook: Notebook, correction: Correction) {
  notebook.corrections.retain(other => other != correction)
}
