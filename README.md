# Which Figures Are Stale

Each run of your simulation takes days, and you've just found a wrong setting. This page follows each figure back through the runs behind it, and tells you which results are really invalid, which saved state to restart from, and how many hours it will take. It has no server, and keeps your notebook in your browser.

It's written in Stet, whose pages are experimental. This one has been tried only in Chromium.

    stet run --watch    # serves it at http://127.0.0.1:8080, and needs Node 22.15 or later
    stet prove          # proves the claims
    stet test           # runs the tests
    stet release        # writes the site to site/dist

## Using it

The first visit shows an example thesis. Play with that, or choose **Start your own notebook**.

1. **Record each run:** its hours, the state that it resumed from, the states that it saved, and the settings that it read, which you can paste from a parameter file. If a setting only came into play partway through, give that hour, and the states saved before it will survive a correction.
2. **Record each figure,** with the runs or saved states that it was made from.
3. **Correct a setting.** The map turns red from where the wrong value was first read, and the plan lists what to redo. Untick a figure to see what you'd save by dropping it. If a setting may be the wrong value in another spelling, the preview and then the headline warn of it, and the headline offers to correct it too. If a run read the wrong value on purpose, check **Right for this run** in its panel.
4. **Choose a figure** to walk back through its ancestry, and to see any setting that has more than one value there. If that's the point of the figure, mark it as on purpose. A value that comes in later is flagged as new, until you tick it again.
5. **Mark each step as done** as you run it, to its planned stop or to a state that it saved on the way. That records a redo, and the plan shrinks. A step that waits for another can't be marked yet.
6. **Mark a figure as plotted** once it's ready to plot. Its stale sources move to their sound versions, and its own settings are corrected. Marking the whole plan as done marks each step, and then each ticked figure.

In a paste:

- A line that's in doubt is handed back, and a value in quotes is read whole.
- Whatever follows a space and `#`, `!`, `%`, `;`, `//` or `/*` is a comment, except that a line such as `a = 1 ; b = 2`, where that `;` is followed by one word and `=`, is handed back.
- From a line such as `&feedback` to the namelist's close, a `/` or `&end` that ends a line outside quotes is that close. It's no part of the value, nor is a comma before it. `1e50/ in erg` closes it too, but is handed back.
- Outside a namelist, `1e50/` is handed back, since its only slash is its last character. `runs/a/` is kept whole, and `1e50 /` is read as `1e50`.
- A new paste updates the rows that were there before it. A line that you mend belongs to the paste that it came from, so if that names a setting twice, both rows show, and the save is refused. While a line is handed back, whatever you type in the box counts as mending, and so does a pasted line that has its name.

The Settings tab ranks every value by the hours that rest on it. Ctrl+K finds a run or a figure, and lists the other keys. The last 100 changes can be undone, until the page is reloaded or another tab changes the notebook, which holds after a failed save too. The browser asks before you leave a half-filled form, or a change that it had no room to store. The example is replaced without asking unless you've edited its runs or figures, which checking a box doesn't count as.

If the stored notebook can't be read, a notice offers its text as a file, unchanged. So does the Notebook menu, for each such text that the browser still keeps.

The Notebook menu saves and opens a JSON file, which is your only backup. A job script can write one too, with each value in quotes, and at most two decimals in its hours:

```json
{
  "runs": [
    { "name": "spin-up", "hours": 72,
      "readings": [{ "name": "albedo", "value": "0.85", "hour": 50 }],
      "states": [{ "name": "year 20", "hour": 48 }, { "name": "year 30", "hour": 72 }] },
    { "name": "control", "hours": 100,
      "resumed_from": { "run": "spin-up", "state": "year 30" } }
  ],
  "figures": [{ "name": "Sea ice", "sources": [{ "run": "control" }] }]
}
```

To record a redo, a script adds a run with links. `redoes` names the old run, each state's `copy_of` names the old state, and `end_copy_of` names the point where it stopped. That's the old run's end here, and a job that was killed gives a `"state"` too.

```json
{ "name": "spin-up again", "hours": 24,
  "resumed_from": { "run": "spin-up", "state": "year 20" },
  "readings": [{ "name": "albedo", "value": "0.58", "hour": 2 }],
  "redoes": "spin-up",
  "end_copy_of": { "run": "spin-up" },
  "states": [{ "name": "year 30", "hour": 24,
               "copy_of": { "run": "spin-up", "state": "year 30" } }] }
```

To exempt a reading, a script adds `"is_exempt": true` to it, whether or not that value has been corrected yet:

```json
{ "name": "bright ice", "hours": 30,
  "resumed_from": { "run": "spin-up", "state": "year 20" },
  "readings": [{ "name": "albedo", "value": "0.85", "is_exempt": true }] }
```

A saved file leaves out a reading's `is_exempt` if it's false, and its `hour` if that's 0.

A figure's `"meant": [{ "name": "albedo", "value": "0.85" }, …]` lists the values that it mixes on purpose. `"varies": ["albedo"]`, which earlier versions wrote, means the values that the figure has when the notebook is opened, unless `meant` lists some for that setting.

## The rules

1. A result becomes stale only if it or an ancestor used the changed setting.
2. A restart is never proposed from a stale saved state.
3. A run needed by several figures adds its hours exactly once, wherever hours are shown.
4. A warning never changes a verdict, a restart or an hour. Only a correction that you apply does.
5. A mixture is shown as on purpose only if every value in it is one that you meant, or its correction.
6. A notebook that an earlier version could open still opens, with the same verdicts, mixtures and hours.
7. A copy stands in for a state only if it's sound and matches.
8. No step ends at, or waits for, a state that has a sound version.
9. Marking a step makes no figure sound or stale. Marking a figure as plotted makes it sound, and changes nothing else.
10. An exemption never changes the verdict on a result that doesn't build on that reading.
11. Checking "Right for this run" and then unchecking it leaves every answer as it was.
12. A notebook with no exemption has the verdicts, restarts and hours that it had before there were any.
13. Each setting in a paste is recorded as it was written, or is put in front of you. Mending one line never loses another. Limits, below, has the lines that are taken for comments.
14. No tab erases work that another tab has stored, unless you ask for that.

A reading whose box is checked is *exempt*. No correction applies to it, today's or a later one, so it makes nothing stale, the plan doesn't change it, and it gets no near-match warning. Other runs that read the value, and a figure's own settings, are judged as before. It still counts in a mixture. The Settings tab names its reader, but that tab's figures and hours, like a preview's, leave it exempt. The box stays when its correction is withdrawn. An exemption outlasts edits of the run, until that setting is saved under another name, or with a value that doesn't match.

Each state that a redo saves is a *copy* of the old one, and its end is a copy of the point where it stopped. A copy *matches* while the same values lie behind it as behind the old state, run for run, once today's corrections are applied to both, apart from exempt readings. For this, a redo counts as the run that it redoes, and durations and state names play no part. A state and its matching copies, and theirs, are *versions* of one state.

When you change the hours of a run whose end is a copy or has one, the form asks where it stops, and won't save until you choose. **It stops at the same point** keeps every link. **It stops somewhere else** ends each link to or from that run's end, and keeps the rest. No other edit asks. The page trusts your answer, as it trusts a file's links: it can't tell how far a run really got.

A stale state or end that has a sound version needs no work, and restarts and figures use the newest such version. Otherwise it's planned as its oldest version, so a run and its stale redo aren't both done again. A stale figure is *ready to plot* when each of its sources has a sound version. A preview uses the right value that you've typed. Without one, it and the Settings tab suppose a value that nothing read.

The brief leaves these questions open, and the page answers them as follows.

- **What if a state was saved in the very hour that the wrong value was first read?** It's stale, since it may have come second.
- **Is every reader of a corrected setting stale?** No, only those that read the wrong value, so the rest of a parameter sweep survives.
- **When are two values the same?** Numbers match however they're spelled, so `1e-4` is `0.0001`. Other values, and all names, must match exactly, but characters that can't be seen are dropped from a setting as it's saved.
- **What if a right value turns out to be wrong too?** Correct that as well. The plan applies both corrections in turn, and withdrawing one leaves the other as it was. The offer to correct a near match fills in the latest right value, which is the one that the plan uses.
- **Which settings are incompatible?** Two values of one setting in one figure's ancestry. The page knows no physics, so it can't tell that two different settings clash.
- **What does "on purpose" cover?** The values that the figure showed when you last ticked it, in any spelling that matches, and each right value that the corrections give for those, all along a chain. Withdraw a correction, and its right value is no longer covered.
- **How much of a run is redone?** From its latest state that has a sound version, no later than the first point that it must remake, to the last such point, at the speed that the old run had. A stale run that no ticked figure needs adds no hours, and is listed unless its end has a sound version, or the oldest version of its end is in a run that has a step.
- **Which copies count in the Settings tab?** A row counts the figures and the sources that rest on its value. Today's corrections still decide which copies match, and each of those sources is planned as its oldest version, so a run and all its matching redos count once, at the old run's speed. For the hours, what the old run read in that value's place is taken to be wrong too, and no version stands in for another.
- **Which version is the newest?** The one whose run comes last in the Runs tab. That's the order of recording, except that a run comes after those that it resumed from or redoes. Within a run, a saved state is preferred to the end. A state that's sound itself is never swapped for a copy.
- **What if a state was saved as its run ended?** It's at the point where a redo of the whole run stops, so that redo's end stands in for it if it has no sound copy of its own.
- **What if a run with an exempt reading is redone for another reason?** The redo reads the same value, and is exempt too. It has its own box from then on.
- **Does an exemption affect which copies match?** Yes, since that value is compared uncorrected. A redo that put it right stops matching, so it no longer stands in for the old run. Rule 10 is about being sound or stale: a stale figure's hours, and whether it's ready to plot, follow the copies that match.
- **What can a run resume from?** One saved state of another run, or that run's end. A run has one value for each setting, so record a change of value as a resumed run.

A change is refused if it would leave a record depending on something that's missing, or on itself. So is a form whose record another tab has changed since it was opened. A redo's links follow a renamed run or state. They never prevent a deletion, which just ends them. A file is refused if it has a link to something that's missing, or a loop of links, or a copy from a run that it doesn't redo. A run that resumes from its own redo counts as a loop.

Earlier versions stored the notebook under another key. That copy is read until the next change, and is never erased, so it goes on using some of the browser's 5 MB. So does a copy of a stored notebook that had `varies`, which the first change sets aside if there's room. An earlier version can't open a file that has links or exemptions, and drops them from its stored notebook. One that wrote `varies` can't open any file from this one, and drops the "on purpose" ticks too.

## Limits

- **A run that you record by hand has no links,** whatever its name, and nor has one that an earlier version of this page recorded. So a plan doesn't reuse it. To link it, save the notebook to a file, and add the links there.
- **A match is judged by the recorded values alone.** A redo that's edited to resume from another state still matches, if the same values lie behind that.
- **A run's end is taken to be on disk.** If a run resumed from another's end, the plan may restart from there, though no such state was recorded.
- **`1.10` matches `1.1`,** so correcting one version condemns the other, and a figure that mixes them isn't flagged. Write `v1.10`.
- **A pasted `a = 1 b 2` is one value,** since nothing marks b as a name. `#define a 1`, and the second half of `a = 1 ; b: 2`, are dropped as comments.
- **Some spellings of a wrong `1e50` are sound, with no warning:** `1e50f`, `1e50erg`, `1.0+50`, `1.0000000000000001e+50`, and a file's value that keeps its quotes or a comma. So is a `1e50/` that an earlier version recorded.
- **A near match is only warned of,** and any other spelling gets no warning. A run's or a figure's setting is a near match of a correction if it isn't wrong or exempt, its value isn't that correction's right value, and it would be wrong under that correction once these are ignored on both sides:
  - the case of the letters A to Z, in names and values;
  - whatever follows a leading number from a space, a tab or `_` on, as in `1e50 erg` and `1e50_dp`;
  - the difference between `.true.`, `true` and `T`, and between `.false.`, `false` and `F`.
- **The copied checklist leaves out near matches.**
- **Two redos are joined only through the run that they redo.** Delete that run, or withdraw the correction that made them match it, and they count as separate runs. The plan may then ask for work that one of them has done, and it and the Settings tab count both.
- **A step runs through a sound state if an earlier one that's needed is missing,** so it can take longer than its figures would one by one.
- **An exemption on a redo isn't passed on** if a later plan goes back to the old run.
- **"On purpose" covers the correction of an exempt value,** so a figure that mixes the two isn't flagged.
- **If another tab saves after one of this tab's saves has failed, this tab stops saving,** even once there's room, and doesn't show the other's work. It gives no new notice. Save its notebook to a file, and reload.
- **A notebook from an early version may hold unseen characters,** which its next change drops. That can alter a verdict, even if the change is only to check a box, against rules 10 and 11.
- **Some large notebooks freeze the page.** The Settings tab took over two minutes on a sweep of 500 runs of 6 settings, and as long again for each change. Marking a plan of 200 steps as done, on runs and their redos, took 82 s. With redos of 40 runs of 100 states and 200 settings, each key typed in "Right value" took 2 s.

REVIEWS.md has the inputs for most of these. Its other findings have been fixed.

## What's proved

The claims are in site/src/rules, and the longer proofs are in its proofs/ folder. They hold for every notebook, as long as memory and time don't run out. The first two items say that there's an answer. The rest say that if there's an answer, it's right.

The items share three gaps, which are only tested:

- **Getting your records in.** The proofs begin with the notebook as it's recorded. A form, a file or a pasted line that's misread can still make a stale figure look sound.
- **Keeping a change.** Each edit, exemption and marking is proved by itself. The page then drops unseen characters, checks the result and stores it. It isn't proved that this keeps your change and alters nothing else, or that Undo and a second tab lose nothing.
- **Showing the answers.** No claim covers what the page draws or says, including which settings a step tells you to change.

These are proved:

- **A well-formed notebook is accepted, and no other** (problems.stet). `is_well_formed` spells that out: names are unique, hours lie within their runs, nothing depends on or is linked to itself or what's missing, and no corrections contradict each other.
- **It gets its answers** (proofs/answers.stet). Checking a notebook always ends without a panic. If it passes, so does opening it, and working out its verdicts, mixtures and plan, a correction's preview, and what rests on a value.
- **Wrong values** (settings.stet). A value is wrong exactly when a correction names its setting and that value, in some spelling. So the rest of a sweep survives. Two different whole numbers such as `250`, or two different fractions below 1 such as `0.025`, never match, and a word matches only itself. The value to use in place of a wrong one is the last in its chain of corrections, and isn't marked as wrong.
- **Near matches** (near_matches.stet, ancestry.stet). Each setting of a run or a figure that's near a wrong value is listed once, as it's spelled, with all who read it and aren't exempt. Nothing else is listed, and never a value that's wrong already. Near matches play no part in the verdicts, restarts and hours. Which spellings are near is only tested.
- **Staleness** (staleness.stet, study.stet). Each figure gets one verdict, from the notebook's own runs and corrections. A figure, or a moment in a run, is stale exactly when it or something that it builds on read a wrong value, in a reading that isn't exempt. A verdict says that plotting again is enough exactly when each source has a sound version. A preview follows the same rules, with its correction added.
- **Exemptions** (notebook.stet, edits.stet, proofs/exemptions.stet). An exempt reading is never wrong, and correcting it leaves it as it is. Checking or unchecking a box changes that one reading's exemption, and nothing else. A state, an end or a figure that doesn't build on the reading stays sound or stale as it was. Checking and then unchecking gives back the same notebook. With no exemption, the values and the corrections alone decide what's stale, what matches, and what a redo reads.
- **Copies and versions** (copies.stet, staleness.stet). A linked copy is a version of its original exactly when the same corrected values lie behind both, run for run. If a stale state or end has a sound version, one is found, and what stands in for it is sound and matches. A match compares only values, so the link is trusted to say that the redo got as far as its original. The newest sound copy is chosen, but that the runs are kept in their order of recording is only tested.
- **Restarts** (plan.stet, briefing.stet). What the plan restarts from is sound, and is a recorded state or a run's end. A step takes its run's latest state that has a sound version, no later than the first point to remake, and restarts from that version. With no such state, it begins where the run began. If what the run resumed from has no sound version either, the step waits for an earlier one to remake it. The headline is given just the states that steps restart from.
- **Hours** (plan.stet, study.stet, stakes.stet). No run has two steps, and the total is the sum of the steps. A run and a redo that doesn't match it may have a step each. Whatever a ticked figure or a step needs is remade, as its oldest version, unless it has a sound version. Each step ends at such a point, so none ends at or waits for a state that has a sound version. Only one total fits these rules. With no copy that matches, the steps cover every stale moment behind the ticked figures, and none goes on past the last of those. A figure's hours alone follow the same rules. So do the Settings tab's, for the sources that rest on the row's value. Finding what an old run read in that value's place is only tested, and so is that a run and its redos count once there.
- **Ancestry** (lineage.stet). No run is lost in linking, or is its own ancestor. The walk back reaches all that a result builds on, and nothing else.
- **Mixtures** (ancestry.stet). A setting is reported exactly when it has two values among a figure's own settings and the readings that it builds on. It's on purpose exactly when each of those matches a ticked value, or one on that value's chain of corrections.
- **Marking a step** (rerun.stet). Nothing changes unless the step waits for no other and the stop is one that's offered. Otherwise one run is added, under a new name, and nothing else changes. It resumes as planned, takes the hours to that stop (at least 0.01), reads the corrected values, keeps each exempt one and its exemption, saves a linked copy of just the states on its way that have no sound version, and links its end to the stop. Adding a run makes no state or end sound or stale, and so no figure.
- **Marking a figure as plotted** (rerun.stet). Nothing changes unless it's ready. Otherwise each source moves to what stands in for it, its own settings are corrected, and nothing else changes. None of those sources is stale, and none of those settings is wrong.
- **Marking a plan as done** (rerun.stet). The old runs, the corrections, and the sound and unticked figures stay as they were. If no step is for a redo, each adds a run as above. Each ticked stale figure is then plotted as above.
- **Edits** (edits.stet, and app.stet and desk.stet in site/src). A change that goes through `edits.apply` leaves a well-formed notebook, or else changes nothing. Ticking a figure, or adding or withdrawing a correction, changes nothing else. Marking a mixture as on purpose adds no values but those that the mixture lists. Turning `varies` into `meant` changes nothing else, and no change leaves a `varies` behind. Saving a run records its name, hours, settings and states. In other runs, it can change only what they resumed from, and its redos' links. If its hours change, each link to or from its end is kept if you say that it stops at the same point, and otherwise none is. Saving a figure records it, and overwrites no figure but the one that its form showed. No handler saves except by `desk.try_change`, Undo or Redo, and a whole plan is recorded only after a yes in a dialog.

## What's checked as it runs

- Each edit, opened file and stored notebook is checked before it's used. No type carries that fact to the views, so a study checks again that the sources can be found, and panics if they can't.
- The notebook that results from marking a step, a figure or a plan is checked like any edit. That it always passes is only tested.
- Marking a whole plan checks that each round of steps leaves fewer, and that each ticked figure is then ready, and panics if not.

## What's only tested

- Matching any other spellings, such as `1e-4` with `0.0001`, and keeping apart other numbers, such as `1.5` and `-1.5`. The claims above rely on that.
- Which spellings are near a wrong value, and the right value that's offered for one.
- Which values a `varies` turns into, and so that an old notebook keeps its ticks. Which values a mixture lists, and which of them it calls new.
- That marking ends without a panic, which stops are offered, and that a new redo's copies are sound and match. That marking a whole plan equals marking each step and then each ticked figure, also when a run and its redo both have a step.
- That saving a run keeps what it resumed from, and that saving a form leaves the rest of the notebook alone.
- That sources and a redo's links follow a renamed run or state, and never pass to another state, and that a deletion ends a link. When the form asks where a run stops, and that the answer leaves the other links alone. That a form is accepted when no other tab is in the way.
- That an exemption outlasts a reload, a file and an edit of its run, and when it ends.
- That a notebook from an earlier version gets the answers that it had (rules 6 and 12).
- Which copies count as one run in the Settings tab. After generated histories, each row is compared with the plan for a notebook whose runs read the right values from the start.
- That a namelist's close stays out of its value, and that mending a pasted line loses no other, on generated files and pastes.
- That no tab erases another's work, with full storage and with changes that a tab doesn't hear of. Two saves within a few milliseconds of each other aren't covered, since a browser has no lock on this storage.
- Dropping unseen characters, and asking before work is lost. That a change outlasts a killed browser was tried by hand.
- The other numbers and lists: the headline's counts, the work that's kept or shared, the time side by side, the figures that each step is for, the runs left stale, the stretches that look settled, and who read each value of a mixture or in the Settings tab.
- What the other edits do, which problem a refusal names, reading files and pasted settings, and getting an unreadable notebook out.
- That the page passes the right values to the rules, including that `desk.try_change` goes through `edits.apply`.
- All that the page draws and says, and that drawing it doesn't panic. Page tests read it back, and compare it with answers worked out by hand.

The verdicts, the hours and a recorded plan are also compared with a slow replay (replay.tests), which shares none of the rules' code. Its generated notebooks have unticked figures, figures with their own settings, runs of many lengths, fractions of an hour, ties, chains of corrections, and three spellings of each value, and the verdicts and hours are tried with exemptions too. A second model (redo_model.tests) does the same for versions and the plan, after generated histories of marks, corrections, exemptions, edits and deletions.

One trial by hand, with 200 runs and 60 figures, and another with 100 runs of 200 settings each, took about a second to load, and about half a second at most for each action that was timed, apart from 0.5 to 1.7 seconds to mark the whole plan as done. The map is crowded at that size, and small on a phone, where the tables are easier to read.

## The code

In site/src, rules/ has the plain functions, with no vars or views. desk.stet, selection.stet, editor.stet and commands.stet hold the state, and views/ and forms/ draw it.

It uses Stet's look, data_table, zoomable, undo, uploads and icons, and the widgets for dialogs, toasts, tabs, menus, tooltips, shortcuts and comboboxes. Three parts that might have fitted were left out:

- **tree_view:** a figure's sources often share ancestors, which a tree would repeat, and the walk back should show each run once.
- **panes:** they fill a parent of fixed height, while these two panels scroll with the page, and stack on a phone.
- **code_view:** pasted parameters become rows at once, so they don't need an editor.
