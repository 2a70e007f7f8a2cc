// The settings that went into a figure, and where they disagree.
import ./lineage { Lineage, Point, builds_on }
import ./notebook { Figure, Notebook }
import ./settings { Setting, is_same_value, value_key }

// `reader` is the name of the run or the figure that read the setting.
pub data Use { setting: Setting, reader: Text }

// All the readers of one value.
pub data Usage { setting: Setting, readers: List<Text> }

pub data Mixture { key name: Text, values: List<Usage>, is_intended: Bool }

// Leaves out whatever a run read only after the state that was taken from it.
fn uses_behind(lineage: Lineage, points: [Point]) -> List<Use> {
  proved require points.all(point => point.run < lineage.runs.size)
  claim never panics
  claim every use: Use {
    result.has(use) == any run in 0..lineage.runs.size {
      any reading in lineage.runs[run].readings {
        use == Use { setting: reading.setting(), reader: lineage.runs[run].name }
          and any point in points { builds_on(lineage, point, run, reading.hour) }
      }
    }
  }

  var found = List<Use>()
  for position, reach in lineage.reach(points) {
    last = reach else continue
    run = lineage.runs[position]
    for reading in run.readings {
      if reading.hour <= last {
        found.push(Use { setting: reading.setting(), reader: run.name })
      }
    }
  }

  found
}

pub fn uses_in(lineage: Lineage, figure: Figure) -> List<Use> {
  claim every use: Use {
    result.has(use)
      == ((use.reader == figure.name and figure.settings.has(use.setting))
        or uses_behind(lineage, lineage.locate_all(figure.sources)).has(use))
  }

  own = figure.settings.map(setting => Use { setting, reader: figure.name })
  uses_behind(lineage, lineage.locate_all(figure.sources)) + own
}

spec fn has_two_values(used: [Use], name: Str) -> Bool {
  any a in used {
    any b in used {
      a.setting.name == name
        and b.setting.name == name
        and not is_same_value(a.setting.value, b.setting.value)
    }
  }
}

fn is_mixed(used: [Use], name: Str) -> Bool {
  claim result == has_two_values(used, name)

  first = used.first_where(use => use.setting.name == name) else return false
  used.any(
    use => use.setting.name == name and not is_same_value(first.setting.value, use.setting.value)
  )
}

pub fn mixtures(lineage: Lineage, figure: Figure) -> List<Mixture> {
  proved require lineage.has_all(figure.sources)
  claim never panics
  claim terminates
  claim every name: Text {
    result.any(mixture => mixture.name == name) == has_two_values(uses_in(lineage, figure), name)
  }

  claim every mixture in result { mixture.is_intended == figure.varies.has(mixture.name) }

  used = uses_in(lineage, figure)
  var found = List<Mixture>()
  for name in Set.of(used.map(use => use.setting.name)) {
    if not is_mixed(used, name) { continue }
    values = by_value(used.filter(use => use.setting.name == name))
    found.push(Mixture { name, values, is_intended: figure.varies.has(name) })
  }

  found
}

// Each value keeps the first spelling that it was given.
pub fn by_value(used: [Use]) -> List<Usage> {
  var groups = Map<(Text, Text), Usage>()
  for use in used {
    group = (use.setting.name, value_key(use.setting.value))
    groups.get_or_insert(group, Usage { setting: use.setting, readers: [] }).readers
      .push(use.reader)
  }

  groups.values()
}

pub fn all_uses(notebook: Notebook) -> List<Use> {
  claim every use: Use {
    result.has(use)
      == (notebook.figures.any(it => it.name == use.reader and it.settings.has(use.setting))
        or notebook.runs.any(
          run => run.name == use.reader and run.readings.any(it => it.setting() == use.setting)
        ))
  }

  by_runs = notebook.runs.flat_map(run => run.readings.map(reading => Use {
    setting: reading.setting(),
    reader: run.name,
  }))

  by_figures = notebook.figures.flat_map(figure => figure.settings.map(setting => Use {
    setting,
    reader: figure.name,
  }))

  by_runs + by_figures
}

// In order of their settings' names.
pub fn all_values(used: [Use]) -> List<Usage> {
  by_value(used).sorted_by(usage => usage.setting.name)
}
