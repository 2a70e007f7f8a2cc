// A plan, put into the words and numbers that someone needs to carry it out.
import ./copies
import ./hours { Hour, Hours }
import ./lineage { Output }
import ./notebook { Source }
import ./plan { Plan, Step }
import ./staleness { Audit }
import ./study { Study, Verdict }

pub data Job {
  key run: Text,
  hours: Hours,
  instruction: Text,
  changes: List<Text>,
  figures: List<Text>,
}

pub fn jobs(study: Study) -> List<Job> {
  require study.verdicts.all(it => study.audit.lineage.has_all(it.figure.sources))

  var found = study.plan.steps.map(step => job_for(study, step))
  for verdict in study.verdicts {
    if not verdict.is_planned() { continue }
    needed = Set.of(Plan.for_figures(study.audit, [verdict.figure]).steps.map(step => step.run))
    for position, step in study.plan.steps {
      if needed.has(step.run) { found[position].figures.push(verdict.figure.name) }
    }
  }

  found
}

fn job_for(study: Study, step: Step) -> Job {
  run = study.audit.lineage.runs[step.run]
  corrections = study.audit.corrections
  wrong = run.readings.filter(it => it.hour <= step.until and it.is_wrong(corrections))
  changes = wrong.map(it => it.corrected(corrections).label())
  beginning = match step.start {
    :scratch => "Start from scratch"
    :saved(source, _) => "Restart from {source.phrase()}"
    :remade(source, point) => "Wait for step {step_number(study.plan, point.run)} to remake {source.phrase()}, then resume from the new copy"
  }

  ending = if step.until == run.hours {
    "run to the end"
  } else {
    "stop after {hours.long(step.hours())}"
  }

  Job {
    run: run.name,
    hours: step.hours(),
    instruction: "{beginning} and {ending}.",
    changes,
    figures: [],
  }
}

fn step_number(plan: Plan, run: Size) -> Int {
  1 + (plan.steps.find_where(step => step.run == run) else panic("a stale origin is redone first"))
}

// The sound states that work can restart from today.
pub fn restarts(plan: Plan) -> List<Source> {
  claim every source: Source {
    result.has(source)
      == any step in plan.steps { step.start is :saved(from, _) and from == source }
  }

  var found = List<Source>()
  for step in plan.steps {
    if step.start is :saved(source, _) and not found.has(source) { found.push(source) }
  }

  found
}

// How long the plan takes if each step begins the moment that its starting state exists.
pub fn hours_side_by_side(plan: Plan) -> Hours {
  // For each run, this is what to add to one of its own hours to get the time on the wall clock.
  var offsets = Map<Size, Hours>()
  var finish: Hours = 0
  for step in plan.steps {
    begins: Hours = if step.start is :remade(_, point) {
      offsets[point.run] + point.hour
    } else {
      0
    }

    offsets[step.run] = begins - step.from
    finish = max(finish, begins + step.hours())
  }

  finish
}

// The runs that are stale and haven't been redone to the end, but that no planned figure needs.
// A redo's end is planned as its oldest version, so the step for it may be an earlier run's.
pub fn left_stale(study: Study) -> List<Text> {
  var found = List<Text>()
  for position, run in study.audit.lineage.runs {
    end = study.audit.lineage.end_output(position)
    oldest = study.audit.oldest_version(end).point.run
    has_step = study.plan.steps.any(step => step.run == position or step.run == oldest)
    if not has_step and not study.audit.has_sound_version(end) { found.push(run.name) }
  }

  found
}

pub fn readiness(verdict: Verdict) -> Str {
  if verdict.is_ready() { " (ready to plot)" } else { "" }
}

// The last hour of the run at which a state, or its end, has been redone.
pub fn redone_until(audit: Audit, run: Size) -> Hour? {
  family = audit.lineage
  outputs =
    family.runs[run].states.map(it => family.state_output(run, it)) + [family.end_output(run)]
  outputs.filter(it => is_redone(audit, it)).map(it => it.point.hour).max()
}

// It's stale, but a sound version stands in for it.
pub fn is_redone(audit: Audit, output: Output) -> Bool {
  audit.is_stale(output.point) and audit.has_sound_version(output)
}

// The run's states, and its end, that are copies but don't match.
pub fn mismatches(audit: Audit, run: Size) -> List<Text> {
  found = copies.links_of(audit.lineage, run).filter(link => not audit.oldest.has(link.newer))
  in_order = found.map(link => link.newer.source.state).sorted_by(state => state is none)
  in_order.map(state => state else "its end")
}

// The plan in Markdown, for a lab book or a message to a supervisor.
pub fn checklist(study: Study) -> Text {
  var lines: List<Text> = ["# Redo plan: {hours.long(study.plan.total)}"]
  for correction in study.audit.corrections { lines.push("Corrected: {correction.label()}") }
  lines.push("")
  for position, job in jobs(study) {
    changes = job.changes.map(change => " Use {change}.").join("")
    lines.push(
      "- [ ] Step {position + 1}: {job.run}, {hours.short(job.hours)}. {job.instruction}{changes}"
    )
  }

  for verdict in study.verdicts.filter(it => it.is_stale) {
    (name, ready) = (verdict.figure.name, readiness(verdict))
    lines.push(
      if verdict.is_planned() {
        "- [ ] Plot {name} again{ready}."
      } else {
        "- {name} is left stale{ready}."
      }
    )
  }

  lines.join("\n")
}
