// The settings that went into a figure, and where they disagree.
import ./lineage { Lineage, Point, builds_on }
import ./notebook { Figure, Notebook, Reading }
import ./settings { Correction, Setting, chain_from, is_same_value, value_key }

// `reader` is the name of the run or the figure that read the setting.
pub data Use { setting: Setting, reader: Text, is_exempt: Bool = false }

// All the readers of one value.
pub data Readership { setting: Setting, readers: List<Text> }

// A mixture is meant if it's on purpose. `new_values` are those that she didn't mean, if she meant
// any value of that setting.
pub data Mixture {
  key name: Text,
  values: List<Readership>,
  is_meant: Bool,
  new_values: List<Text>,
}

fn use_of(reading: Reading, reader: Str) -> Use {
  Use { setting: reading.setting(), reader, is_exempt: reading.is_exempt }
}

// Leaves out whatever a run read only after the state that was taken from it.
pub fn uses_behind(lineage: Lineage, points: [Point]) -> List<Use> {
  proved require points.all(point => point.run < lineage.runs.size)
  claim never panics
  claim every use: Use {
    result.has(use) == any run in 0..lineage.runs.size {
      any reading in lineage.runs[run].readings {
        use == use_of(reading, lineage.runs[run].name)
          and any point in points { builds_on(lineage, point, run, reading.hour) }
      }
    }
  }

  var found = List<Use>()
  for position, reach in lineage.reach(points) {
    last = reach else continue
    run = lineage.runs[position]
    for reading in run.readings {
      if reading.hour <= last { found.push(use_of(reading, run.name)) }
    }
  }

  found
}

pub fn uses_in(lineage: Lineage, figure: Figure) -> List<Use> {
  claim every use: Use {
    result.has(use)
      == ((use.reader == figure.name and not use.is_exempt and figure.settings.has(use.setting))
        or uses_behind(lineage, lineage.locate_all(figure.sources)).has(use))
  }

  own = figure.settings.map(setting => Use { setting, reader: figure.name })
  uses_behind(lineage, lineage.locate_all(figure.sources)) + own
}

spec fn has_two_values(used: [Use], name: Str) -> Bool {
  any a in used {
    any b in used {
      a.setting.name == name
        and b.setting.name == name
        and not is_same_value(a.setting.value, b.setting.value)
    }
  }
}

fn is_mixed(used: [Use], name: Str) -> Bool {
  claim result == has_two_values(used, name)

  first = used.first_where(use => use.setting.name == name) else return false
  used.any(
    use => use.setting.name == name and not is_same_value(first.setting.value, use.setting.value)
  )
}

// She means the values that she marked, in any spelling that matches, and their corrections.
spec fn is_meant_value(setting: Setting, figure: Figure, corrections: [Correction]) -> Bool {
  any marked in figure.meant {
    any covered in chain_from(marked, corrections) {
      covered.name == setting.name and is_same_value(covered.value, setting.value)
    }
  }
}

fn meant_keys(figure: Figure, corrections: [Correction]) -> Set<(Text, Text)> {
  claim every setting: Setting {
    if key_of(setting) returns value {
      result.has(value) == is_meant_value(setting, figure, corrections)
    }
  }

  Set.of(figure.meant.flat_map(it => it.with_right_values(corrections)).map(key_of))
}

pub fn key_of(setting: Setting) -> (Text, Text) {
  claim never panics
  claim terminates

  (setting.name, value_key(setting.value))
}

pub fn mixtures(lineage: Lineage, figure: Figure, corrections: [Correction]) -> List<Mixture> {
  proved require lineage.has_all(figure.sources)
  claim never panics
  claim terminates
  claim every name: Text {
    result.any(mixture => mixture.name == name) == has_two_values(uses_in(lineage, figure), name)
  }

  // One value that she didn't mean is enough to flag a mixture.
  claim every mixture in result {
    mixture.is_meant == every use in uses_in(lineage, figure) {
      if use.setting.name == mixture.name { is_meant_value(use.setting, figure, corrections) }
    }
  }

  used = uses_in(lineage, figure)
  meant = meant_keys(figure, corrections)
  var found = List<Mixture>()
  for name in Set.of(used.map(use => use.setting.name)) {
    if not is_mixed(used, name) { continue }
    own = used.filter(use => use.setting.name == name)
    values = by_value(own)
    is_any_meant = figure.meant.any(it => it.name == name)
    added = values.filter(it => is_any_meant and not meant.has(key_of(it.setting)))
    found.push(Mixture {
      name,
      values,
      is_meant: own.all(use => meant.has(key_of(use.setting))),
      new_values: added.map(it => it.setting.value),
    })
  }

  found
}

// Each value keeps the first spelling that it was given.
pub fn by_value(used: [Use]) -> List<Readership> {
  var groups = Map<(Text, Text), Readership>()
  for use in used {
    groups.get_or_insert(key_of(use.setting), Readership {
      setting: use.setting,
      readers: [],
    }).readers.push(use.reader)
  }

  groups.values()
}

pub fn all_uses(notebook: Notebook) -> List<Use> {
  claim every use: Use {
    result.has(use)
      == ((not use.is_exempt
          and notebook.figures.any(it => it.name == use.reader and it.settings.has(use.setting)))
        or notebook.runs.any(
          run => run.name == use.reader
            and run.readings.any(
              it => it.setting() == use.setting and it.is_exempt == use.is_exempt
            )
        ))
  }

  by_runs = notebook.runs.flat_map(run => run.readings.map(reading => use_of(reading, run.name)))
  by_figures = notebook.figures.flat_map(figure => figure.settings.map(setting => Use {
    setting,
    reader: figure.name,
  }))

  by_runs + by_figures
}

// In order of their settings' names.
pub fn all_values(used: [Use]) -> List<Readership> {
  by_value(used).sorted_by(readership => readership.setting.name)
}
