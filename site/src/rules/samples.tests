// Short ways to write records, for the other tests.
import ./hours { Hour }
import ./notebook { Reading, Run, SavedState, Source }

// Each saved state is named for its hour, as in "h10".
pub fn run(
  name: Str,
  length: Hour,
  from: Source? = none,
  saves: [Hour] = [],
  reads: List<Reading> = [],
) -> Run {
  states = saves.map(hour => SavedState { name: "h{hours.plain(hour)}", hour })
  Run { name, hours: length, resumed_from: from, readings: reads, states }
}

pub fn reading(name: Str, value: Str, hour: Hour = 0) -> Reading { Reading { name, value, hour } }

pub fn whole(name: Str) -> Source { Source { run: name } }

pub fn saved(name: Str, hour: Int) -> Source { Source { run: name, state: "h{hour}" } }
