// What the keyboard and the search palette can do.
import widgets/shortcuts { Command }
import ./desk
import ./editor { Form }
import ./history
import ./selection { Choice }
import ./store

pub type Action = search | step_back | step_forward | show_plan | open(Form) | choose(Choice)

pub var is_searching = false

pub live available: List<Command<Action>> = general() + records()

fn general() -> List<Command<Action>> {
  all: List<Command<Action>> = [
    Command { id: :open(:correction(none, "")), label: "Correct a setting", keys: "c" },
    Command { id: :open(:run(none)), label: "Record a run", keys: "r" },
    Command { id: :open(:figure(none)), label: "Record a figure", keys: "f" },
    Command { id: :show_plan, label: "Back to the plan", keys: "escape" },
    Command { id: :step_back, label: "Undo", keys: "mod+z" },
    Command { id: :step_forward, label: "Redo", keys: "mod+shift+z" },
    Command { id: :search, label: "Search", keys: "mod+k" },
  ]
  all.filter(command => can_run(command.id))
}

pub fn can_run(wanted: Action) -> Bool {
  match wanted {
    :open(:correction(_, _)) => not desk.uncorrected.is_empty()
    :open(:figure(_)) => not store.book.runs.is_empty()
    :show_plan => selection.reach is not none
    :step_back => history.can_undo
    :step_forward => history.can_redo
    else => true
  }
}

fn records() -> List<Command<Action>> {
  figures = store.book.figures.map(it => Command {
    id: Action.choose(:figure(it.name)),
    label: "Figure: {it.name}",
  })

  runs =
    store.book.runs.map(it => Command { id: Action.choose(:run(it.name)), label: "Run: {it.name}" })
  figures + runs
}

pub fn run(wanted: Action) {
  match wanted {
    :search => @is_searching = true
    :step_back => history.step_back()
    :step_forward => history.step_forward()
    :show_plan => selection.clear()
    :open(form) => editor.open(form)
    :choose(choice) => selection.choose(choice)
  }
}

pub fn stop_searching() { @is_searching = false }
