// Generates notebooks with a history of redos, corrections and edits, for the other tests.
import ./drafts { RunDraft }
import ./edits { Stop }
import ./form_rows { Row }
import ./hours
import ./notebook { Figure, Notebook }
import ./rerun
import ./samples {
  Few, Mistake, Pick, Sketch, Written, pick, pick_reading, plotted, sketched, spelled,
}
import ./settings { Correction }
import ./study { Study }

pub type Edit =
  | set_value(Few, Written)
  | lengthen(Stop)
  | move_state(Few, Few)
  | add_state(Few)
  | remove_state(Few)
  | resume_from(Pick)

pub type Event =
  | mark(step: Few, stop: Few)
  | mark_all
  | plot(Few)
  | correct(Mistake)
  | withdraw(Few)
  | change(run: Few, Edit)
  | delete(run: Few)
  | add_figure(Pick)
  | toggle_exempt(u8)

// Each event follows the marking of a step, or most histories would have no redo.
pub type History = List<(Few, Few, Event)> where it.size <= 6

pub fn mark(edit book: Notebook, step: Int, stop: Int) {
  findings = Study(book)
  offers = findings.plan.steps.map(it => rerun.stops(findings.audit, it)).filter(it => it.size > 0)
  if offers.is_empty() { return }
  stops = offers[step % offers.size].reversed()
  rerun.record_step(edit book, stops[stop % stops.size])
}

pub fn change(edit book: Notebook, position: Int, how: Edit) {
  shown = copy book.runs[position]
  var draft = RunDraft.of(shown), stop: Stop? = none
  match how {
    :set_value(at, value) => if at % 2 < draft.readings.size {
      draft.readings[at % 2].value = spelled(value)
    }
    :lengthen(answer) => (draft.hours, stop) = (hours.plain(shown.hours + 0.1), answer)
    :move_state(at, to) => if at < draft.states.size {
      draft.states[at].hour = fifths(shown.hours, to)
    }
    :add_state(at) => draft.states.push(Row { name: "added {at}", hour: fifths(shown.hours, at) })
    :remove_state(at) => if draft.states.size > 0 { draft.states.remove(at % draft.states.size) }
    :resume_from(choice) => draft.resumed_from = pick(book.runs, choice)
  }

  edits.save_run(edit book, shown, draft.to_run(), draft.state_names(), stop: stop)
}

fn fifths(length: hours.Hours, count: Int) -> Text {
  hours.plain(hours.Hours.units(length.units * count / 5))
}

pub fn toggle_exempt(edit book: Notebook, choice: Int) {
  (at, read) = pick_reading(book.runs, choice) else return
  (name, shown) = (copy book.runs[at].name, copy book.runs[at].readings[read])
  edits.set_exempt(edit book, name, shown.setting(), not shown.is_exempt)
}

// Runs are counted from the last, which is where the redos are.
fn undergo(edit book: Notebook, event: Event) {
  last = book.runs.size - 1
  match event {
    :mark(step, stop) => mark(edit book, step, stop)
    :mark_all => rerun.record_plan(edit book)
    :plot(at) => rerun.record_plot(edit book, copy book.figures[at % book.figures.size].name)
    :correct(it) => edits.correct(edit book, Correction {
      setting: it.name.name,
      wrong: spelled(it.wrong),
      right: spelled(it.right),
    })
    :withdraw(at) => if at < book.corrections.size { book.corrections.remove(at) }
    :change(at, how) => change(edit book, last - at % book.runs.size, how)
    :delete(at) => edits.delete_run(edit book, copy book.runs[last - at % book.runs.size].name)
    :add_figure(choice) => book.figures.push(Figure {
      name: "added {book.figures.size}",
      sources: [pick(book.runs.reversed(), choice)],
    })
    :toggle_exempt(choice) => toggle_exempt(edit book, choice)
  }
}

// The page refuses some edits and corrections, but never the marking of a step or a figure.
pub fn lived(sketch: Sketch, history: History) -> Notebook {
  var book = sketched(sketch)
  book.figures.extend(plotted(book.runs).figures)
  for (step, stop, event) in history {
    for next in [Event.mark(step, stop), event] {
      _ = edits.apply(edit book, it => undergo(edit it, next)) catch _ {
        expect next is :correct(_) | :change(_, _) | :delete(_)
        continue
      }
    }
  }

  book
}
