// What a researcher writes down. Records refer to each other by name, so that the saved file is
// easy to read, and a job script can write one.
import json { Json }
import ./hours { Hour }
import ./settings { Correction, Setting, chain_from }

// A Set holds no more names than this. Only proofs use it, to show that no total overflows.
pub const most_records = 0xffff_ffff

pub data Notebook {
  runs: List<Run>,
  figures: List<Figure> = [],
  corrections: List<Correction> = [],
}

pub Notebook is Json

// A redo has links: `redoes` names the old run, and each `copy_of` is a state or the end of that.
pub data Run {
  name: Text,
  hours: Hour,
  resumed_from: Source? = none,
  readings: List<Reading> = [],
  states: List<SavedState> = [],
  redoes: Text? = none,
  end_copy_of: Source? = none,
}

// `hour` is when the run first read the setting. Nothing that it saved earlier depends on it.
// An exempt reading is right for its run, whatever the corrections say of that value.
pub data Reading { name: Text, value: Text, hour: Hour = 0, is_exempt: Bool = false }

// So a notebook with no exemption takes no more room, and an earlier version can open its file.
Reading is Json { omits_defaults = true }

pub data SavedState { name: Text, hour: Hour, copy_of: Source? = none }

pub data Figure {
  name: Text,
  sources: List<Source>,
  settings: List<Setting> = [],  // These are read by the plotting script itself.
  meant: List<Setting> = [],     // The figure mixes these values on purpose.
  varies: List<Text> = [],       // A file may name just the settings. See `edits.spell_out_varies`.
  is_skipped: Bool = false,      // The plan leaves it out, even if it's stale.
}

// One saved state of a run, or the whole run if `state` is none.
pub data Source { run: Text, state: Text? = none }
Source is Json

pub fn Reading.setting(self) -> Setting {
  claim result.name == @name and result.value == @value

  Setting { name: @name, value: @value }
}

pub fn Reading.is_wrong(self, corrections: [Correction]) -> Bool {
  claim never panics
  claim terminates
  claim result == (not @is_exempt and any it in corrections { it.applies_to(@setting()) })

  not @is_exempt and @setting().is_wrong(corrections)
}

// What a redo should read in its place.
pub fn Reading.corrected(self, corrections: [Correction]) -> Setting {
  claim never panics
  claim terminates
  claim if not @is_wrong(corrections) { result == @setting() }
  claim if not @is_exempt { result == chain_from(@setting(), corrections).last() }

  if @is_exempt { @setting() } else { @setting().corrected(corrections) }
}

pub fn Source.label(self) -> Text {
  if @state is some(state) { "{@run} › {state}" } else { @run }
}

// The same, for the middle of a sentence.
pub fn Source.phrase(self) -> Text { "{@state else "the end"} of {@run}" }

// Stands for a source in a list of options. A label wouldn't do, since a name can contain anything.
pub fn Source.id(self) -> Text { json.encode(self) }

pub fn Source.from_id(id: Str) -> Source? { json.try_decode<Source>(id) }

// All that a figure or another run can take from this one.
pub fn Run.outputs(self) -> List<Source> {
  claim result == [Source { run: @name }] + @states.map(it => Source { run: @name, state: it.name })

  var outputs: List<Source> = [Source { run: @name }]
  for state in @states { outputs.push(Source { run: @name, state: state.name }) }
  outputs
}

// What its end and its states are copies of.
pub fn Run.originals(self) -> List<Source> {
  claim every source: Source {
    result.has(source) == (@end_copy_of == source or @states.any(it => it.copy_of == source))
  }

  var originals = @states.filter_map(state => state.copy_of)
  if @end_copy_of is some(source) { originals.push(source) }
  originals
}
