// Changes to a notebook. The caller validates the result before keeping it.
import ./notebook { Notebook, Run, Source }
import ./settings { Correction, Setting }

// If an earlier correction's right value turns out to be wrong too, it takes the new one.
pub fn correct(edit notebook: Notebook, correction: Correction) {
  for edit earlier in notebook.corrections {
    if correction.applies_to(Setting { name: earlier.setting, value: earlier.right }) {
      earlier.right = correction.right
    }
  }

  notebook.corrections.push(correction)
}

pub fn withdraw(edit notebook: Notebook, correction: Correction) {
  notebook.corrections.retain(other => other != correction)
}

// Replaces the run that's called `old_name`, or adds one if there's none. Whatever referred to the
// run or its states follows them to their new names.
pub fn save_run(edit notebook: Notebook, old_name: Str?, run: Run, state_names: Map<Text, Text>) {
  position = notebook.runs.find_where(it => it.name == old_name) else return notebook.runs.push(run)
  notebook.runs[position] = run
  for edit other in notebook.runs {
    if edit other.resumed_from is some(source) and source.run == old_name {
      rename(edit source, run.name, state_names)
    }
  }

  for edit figure in notebook.figures {
    for edit source in figure.sources {
      if source.run == old_name { rename(edit source, run.name, state_names) }
    }
  }
}

fn rename(edit source: Source, run_name: Str, state_names: Map<Text, Text>) {
  source.run = run_name
  if source.state is some(state) and state_names.get(state) is some(name) { source.state = name }
}

pub fn delete_run(edit notebook: Notebook, name: Str) {
  notebook.runs.retain(run => run.name != name)
}
