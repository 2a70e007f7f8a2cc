# Which Figures Are Stale

Each run of your simulation takes days, and you've just found a wrong setting. This page follows each figure back through the runs behind it. It tells you which figures are stale, which saved state to restart from, and how many hours the work will take. It has no server, and keeps your notebook in your browser.

## Getting started

You need Stet, and Node 22.15 or later. Run this in the project's folder, and open http://127.0.0.1:8080.

    stet run --watch

The first visit shows an example thesis to play with. For a smaller example, save this as `notebook.json`. A spin-up run first read its albedo at hour 50, and a control run carried on from its last state.

```json
{
  "runs": [
    { "name": "spin-up", "hours": 72,
      "readings": [{ "name": "albedo", "value": "0.85", "hour": 50 }],
      "states": [{ "name": "year 20", "hour": 48 }, { "name": "year 30", "hour": 72 }] },
    { "name": "control", "hours": 100,
      "resumed_from": { "run": "spin-up", "state": "year 30" } }
  ],
  "figures": [{ "name": "Sea ice", "sources": [{ "run": "control" }] }]
}
```

1. Choose **Notebook**, then **Open a file**, and pick that file.
2. Choose **Correct a setting**. The form already shows albedo and 0.85. Type `0.58` as the right value, and choose **Apply correction**.

The page now says that **Sea ice is stale**, that you can restart from **year 20 of spin-up**, and that this takes **124 h**. Year 20 was saved before the wrong value was read, so you redo only the last 24 hours of spin-up, and then the 100 hours of control.

For your own work, start an empty notebook from the same menu.

1. **Record each run,** with its hours, the state that it resumed from, the states that it saved and the settings that it read. You can paste those from a parameter file.
2. **Record each figure,** with the runs or states that it was made from. Choose a figure at any time to walk back through its ancestry, and to see any setting that has two values there.
3. **Correct a setting,** and the plan lists the steps to redo. Untick a figure to see what you'd save by dropping it.
4. **Mark each step as done** as you run it, and then **mark each figure as plotted**.

The Settings tab ranks every value by the hours that rest on it. Ctrl+K finds a run or a figure, and lists the other keys. **Save to a file** makes your only backup.

## What's proved, and what's only tested

A result is *stale* if a wrong value lies behind it, and *sound* otherwise. A *redo* is a run that repeats an old one, and its states can stand in for the old ones.

These are proved for every notebook, as long as memory and time don't run out:

- **Every well-formed notebook gets its answers,** and any other is refused. An edit leaves the notebook well formed, or else changes nothing.
- **A figure or a state is stale exactly when it or an ancestor read a wrong value,** unless you said that the value was right for that run. The walk back finds every ancestor, and nothing else.
- **A value is wrong exactly when a correction names it.** Two different whole numbers such as `250`, fractions below 1 such as `0.025`, or words are never confused. The value that replaces a wrong one is never marked as wrong itself.
- **The plan never restarts from a stale state,** and each step restarts from the latest state that will do.
- **The plan remakes all that the ticked figures need, and counts each run once.** No step ends at, or waits for, work that's been redone. Only one total fits these rules, and a preview and a figure's own hours follow them too.
- **A redo's state stands in for an old one only if it's sound and the same values lie behind both.** If there is such a state, it's found.
- **The Settings tab counts just the figures that rest on a value,** and its hours are those of one plan for their sources, by the rule below.
- **Every mixture of values in a figure is reported,** and is called on purpose only if you meant each value. Each setting that looks like a wrong value is listed once, unless it's right for its run.
- **"Right for this run" makes nothing sound or stale that doesn't build on that reading,** and unchecking it gives back the same notebook.
- **Marking a step adds one run, as planned, and makes nothing sound or stale.** Marking a ready figure as plotted makes it sound, and changes nothing else. A whole plan is marked only after you confirm it, and loses no record.
- **Saving a figure overwrites no other figure, and saving a run overwrites no other run,** apart from what they resumed from and its redos' links. A link to or from its end outlasts new hours only if you say so. Ticking a figure, or adding or withdrawing a correction, changes nothing else.

These are only tested:

- **Getting your records in is only tested.** The proofs begin with the notebook as it's recorded, so a form, a file or a pasted line that's misread could make a stale figure look sound.
- **So is keeping your changes.** That covers storage, Undo, a second tab, older notebooks, dropping unseen characters, following a rename, deleting a record, when a form asks where a run stops, and that a form leaves the rest of the notebook alone.
- **So is all that the page draws and says,** including the values that a step tells you to use, the values that a mixture lists, and every number but the verdicts and hours above. That the page hands the right values to the proved rules is only tested too.
- **So is comparing other spellings,** such as `1e-4` with `0.0001`, or `1.5` with `-1.5`, and deciding which ones look alike. The proofs rely on that.
- **So are some facts about redos.** Tests show that the right stops are offered, that a new redo matches its old run, that the newest is the last recorded, and that marking a whole plan equals marking its parts. They also show that the Settings tab joins the same redos as a preview, and so counts a run once.

Marking isn't proved to succeed. Its result is checked on every call, as is each edit, opened file and stored notebook. The verdicts and hours are also compared, on generated notebooks, with two slow models that share none of the rules' code.

## The rules and the limits

### Wrong values

- A correction names one value of one setting, so the rest of a parameter sweep survives. If a right value proves wrong too, correct that as well. The plan applies both in turn, and withdrawing one leaves the other.
- A state that was saved before a wrong value was first read is sound. One from that very hour is stale, since it may have come second.
- Numbers match however they're spelled. Other values, and all names, must match exactly, once the characters that can't be seen are dropped from a setting as it's saved.
- A *near match* is warned of, in the preview and the headline, but changes no answer until you correct it too. That offer fills in the latest right value. A setting is a near match if it isn't wrong, exempt or the correction's right value, but would be wrong with these ignored on both sides:
  - the case of the letters A to Z, in names and values;
  - whatever follows a leading number from a space, a tab or `_` on, as in `1e50 erg` and `1e50_dp`;
  - the difference between `.true.`, `true` and `T`, or `.false.`, `false` and `F`.

These are the limits:

- `1.10` matches `1.1`, so correcting one version condemns the other, and a figure that mixes them isn't flagged. Write `v1.10`.
- Any other spelling of a wrong `1e50` is sound, with no warning. That includes `1e50f`, `1e50erg`, `1.0+50`, `1.0000000000000001e+50`, a file's value that keeps its quotes or a comma, and a `1e50/` that an earlier version recorded.
- The copied checklist leaves out near matches.

### Values that you chose on purpose

- Checking **Right for this run** makes one reading *exempt*. No correction applies to it, now or later, though it still counts in a mixture and is named in the Settings tab. Other runs, and a figure's own settings, are judged without regard to it.
- An exemption outlasts its correction, and any edit that keeps the setting's name and a matching value. A redo reads the same value, and is exempt too, with its own box.
- A *mixture* is two values of one setting in a figure's ancestry. Marking it as on purpose covers the values that it showed then, and each right value that today's corrections give for them. Any other value is flagged as new.

These are the limits:

- The page knows no physics, so it can't tell that two different settings clash.
- An exemption on a redo isn't passed on if a later plan goes back to the old run.
- "On purpose" covers the correction of an exempt value, so a figure that mixes the two isn't flagged.

### The plan

- A run is redone from its latest sound state, or one that has a stand-in, no later than the first point that's needed. It goes on to the last such point, at the old run's speed. Wherever hours are shown, a run adds them once.
- A stale run that no ticked figure needs adds no hours. It's listed, unless its end has been redone or is planned as a run that has a step.
- You can mark a step up to its planned stop, or to a state that it saved on the way, unless it waits for another step. That records a redo, of at least 0.01 hours, with the right values.
- A stale figure is *ready to plot* when each source is sound or has a stand-in. Marking it moves its sources to those, and corrects its own settings. Marking the whole plan marks each step, and then each ticked figure.
- A preview uses the right value that you've typed, or else one that nothing read.

These are the limits:

- A run's end is taken to be on disk, so the plan may restart from one that another run resumed from, though no such state was recorded.
- A step runs through a sound state if an earlier one that's needed is missing, so it can take longer than its figures would one by one.

### Redos

- Each state that a redo saves is linked to the old one as its *copy*, and its end is a copy of the point where it stopped. A copy *matches* while the same values lie behind both, run for run, with today's corrections applied to all but exempt readings. A redo counts as the run that it redoes, and durations and state names play no part.
- A state, its matching copies and theirs are *versions* of one state. The newest sound version stands in for a stale one. With no sound version, it's planned as its oldest, so a run and its stale redo aren't both done again.
- The newest version is the one whose run comes last in the Runs tab. That's the order of recording, except that a run follows those that it resumed from or redoes. A saved state is preferred to its run's end, but a redo's end can stand in for a state that was saved as the old run ended.
- If you change the hours of a run whose end is a copy or has one, you have to say where it stops. **It stops at the same point** keeps every link, and **It stops somewhere else** ends just those to or from that end.
- A row of the Settings tab plans only the sources that rest on its value, whether or not their figures are ticked. Today's corrections decide which copies match. What an old run read in that value's place is taken to be wrong too, so a run and its matching redos count once, and none stands in for another.

These are the limits:

- The page trusts each link, and your answer to where a run stops. It compares only recorded values, so a redo that's edited to resume from another state still matches if the same values lie behind that.
- A run that you record by hand has no links, whatever its name, and nor has one that an earlier version recorded. A plan doesn't reuse it until you add the links in a file.
- Two redos are joined only through the run that they redo. If you delete that run, or withdraw the correction that made them match it, the plan may ask for work that one has done, and it and the Settings tab count both.

### Editing and pasting

- A run resumes from one state or the end of another run, and has one value for each setting. Record a change of value as a resumed run.
- A change is refused if it would repeat a name, put an hour past its run's end, contradict a correction, or leave a record depending on itself or on something that's missing. Sources and links follow a renamed run or state. A link never prevents a deletion, which just ends it.
- Each pasted setting is recorded as it was written, or is handed back for you to mend. A value in quotes is read whole.
- Whatever follows a space and `#`, `!`, `%`, `;`, `//` or `/*` is a comment, but a line such as `a = 1 ; b = 2` is handed back.
- In a namelist, from a line such as `&feedback` on, a `/` or `&end` that ends a line outside quotes is the close. It's no part of the value, nor is a comma before it. `1e50/ in erg` closes it too, but is handed back.
- Outside a namelist, `1e50/` is handed back, `1e50 /` is read as `1e50`, and a path such as `runs/a/` is kept whole.
- A paste updates the rows that were there before it, but never overwrites its own lines. If it names a setting twice, both rows show, and the save is refused. While a line is handed back, whatever you type in the box belongs to that paste, and so does a pasted line that has its name.

One limit is that a pasted `a = 1 b 2` is one value, since nothing marks b as a name. Another is that `#define a 1`, and the second half of `a = 1 ; b: 2`, are dropped as comments.

### Storage, Undo and other tabs

- The last 100 changes can be undone, until the page is reloaded or another tab changes the notebook.
- No tab erases work that another has stored, unless you ask for that. A form is refused if another tab has changed its record.
- The page asks before you leave a half-filled form or a change that it had no room to store. It also asks before it replaces a notebook, except for an empty one, or the example with no run or figure edited. Checking a box isn't such an edit.
- If the stored notebook can't be read, a notice offers its text as a file, unchanged. The Notebook menu offers each such text that the browser still keeps.
- A notebook that an earlier version could open still opens, with the same verdicts, mixtures and hours.

These are the limits:

- If another tab saves after one of this tab's saves has failed, this tab stops saving and doesn't show the other's work, with no new notice. Save its notebook to a file, and reload.
- If two tabs save within a few milliseconds, one change may be lost.
- The browser has about 5 MB of room. A notebook under an earlier version's key is read until the next change, and never erased, so it uses some of that. So does the copy that's set aside, if there's room, when a notebook that has `varies` first changes.
- An earlier version can't open a file that has links or exemptions, and drops them from its stored notebook. One that wrote `varies` can't open any file from this one, and forgets which mixtures are on purpose.
- A notebook from an early version may hold unseen characters, which its next change drops. That can alter a verdict, even if you only check a box.

### Files

A job script can write a notebook's file, with each value in quotes, and at most two decimals in its hours. To record a redo, it adds a run with links. `redoes` names the old run, `copy_of` names each old state, and `end_copy_of` names where the redo stopped. A job that was killed gives a `"state"` there too.

```json
{ "name": "spin-up again", "hours": 24,
  "resumed_from": { "run": "spin-up", "state": "year 20" },
  "readings": [{ "name": "albedo", "value": "0.58", "hour": 2 }],
  "redoes": "spin-up",
  "end_copy_of": { "run": "spin-up" },
  "states": [{ "name": "year 30", "hour": 24,
               "copy_of": { "run": "spin-up", "state": "year 30" } }] }
```

- A file is refused if a link leads to something that's missing, or to a run that the redo doesn't redo, or round in a loop. A run that resumes from its own redo counts as a loop.
- A reading with `"is_exempt": true` is exempt, whether or not its value has been corrected yet. A saved file leaves that out if it's false, and a reading's `hour` if it's 0.
- A figure's `"meant": [{ "name": "albedo", "value": "0.85" }, …]` lists the values that it mixes on purpose. The older `"varies": ["albedo"]` means the values that the figure has as it's opened, unless `meant` lists some for that setting.

### Size and browsers

In Chromium, a notebook of 200 runs and 60 figures loads in about a second, and most actions take about half a second. These are the limits:

- Some large notebooks freeze the page. On a sweep of 500 runs of 6 settings, the Settings tab took nearly two minutes, and as long again for each change. Marking a plan of 200 steps, on runs and their redos, took 82 s. With redos of 40 runs of 100 states and 200 settings, each key typed in "Right value" took 2 s.
- The map is crowded with hundreds of runs, and small on a phone, where the tables are easier to read.
- Stet's pages are experimental, and this one has been tried only in Chromium.

## The code

    stet prove      # proves the claims
    stet test       # runs the tests
    stet release    # writes the site to site/dist

In site/src, rules/ has the plain functions and their claims, with the longer definitions and proofs in rules/proofs/. store.stet keeps the notebook, history.stet changes it, and desk.stet holds what's worked out from it. views/ and forms/ draw the page. The page tests share pages.tests, and the slow models are rules/replay.tests and rules/redo_model.tests.

The page uses Stet's look, data_table, zoomable, undo, uploads and icons, and the widgets for dialogs, toasts, tabs, menus, tooltips, shortcuts and comboboxes. It leaves out three parts that might have fitted:

- tree_view would repeat the ancestors that a figure's sources share, and the walk back should show each run once.
- panes fill a parent of fixed height, while these two panels scroll with the page, and stack on a phone.
- code_view isn't needed, since pasted parameters become rows at once.
