# Reviews

## 2027-01-08, of eb0468a

I read the code, and drove the released page in Chromium. I tried exemptions with redos and later corrections, pasted parameter files, odd and damaged notebook files, odd names, double clicks, keys in an open form, replacing a notebook and getting it back, two tabs, full storage, and large notebooks. I also compared the page with a model of my own on 330 random notebooks with arbitrary links and exemptions, before and after marking the plan as done. Every verdict, figure's hours and total agreed.

"Gas" is Gas and first stars, and each case begins from the example unless it gives its own notebook.

### Bugs, worst first

**1. A pasted namelist's closing slash becomes part of the value, and a stale figure is called sound.**

- *Input:* Record a run of 110 h from z6 of Gas, paste this as its parameter file, and save. Then record Fig. 7 from its end.

      &feedback
       supernova_energy=1e50/

- *Right answer:* Fig. 7 is stale, and 4 of 7 figures take 326 h, as they do with a space before the slash. Fortran needs no space there. Handing the line back would do too, as README.md promises for a line that's in doubt.
- *What it did:* It saved the value `1e50/`, with no warning or near match. It says 3 of 7 and 216 h, and of Fig. 7, "Nothing in its ancestry read a value that has been corrected." `1e50,/` does the same.

**2. After a save that failed, Undo erases another tab's saved work.**

- *Input:* Open a notebook that fills over half of the browser's storage. Mine had 200 runs of 400 settings (3.2 MB), all stale, and one figure made from them all. Open a second tab. In the first, mark the plan as done, which says "Your changes couldn't be saved on this device". In the second, record a run called New, which is saved. Press Undo in the first.
- *Right answer:* New is kept. README.md says that changes can be undone only until another tab changes the notebook.
- *What it did:* Undo was still offered, and New vanished from both tabs and from storage. No warning was given, and the second tab's Undo was disabled. With the example and storage that's otherwise full, the same steps took back another tab's withdrawal of a correction.

**3. The Settings tab counts a run twice if figures are made from two of its redos.**

- *Input:* Mark the plan as done. Correct cooling_table from `CLOUDY-17` to `CLOUDY-23`, untick Fig. 3, and mark the plan as done again. Look at the Settings tab's row for `supernova_energy = 1e51`.
- *Right answer:* 3 figures and 216 h, which is 60 h of Gas, 84 h of Fiducial and 72 h of Strong UV. SPEC.md counts a run once, and README.md says that in this tab "today's corrections still decide which copies match, so a run and its redo count once". Correcting `1e51` to `2e51` and ticking Fig. 3 does give 216 h.
- *What it did:* It says 3 figures and 360 h, which has Gas and Fiducial twice.
- *A smaller case:* Mark the plan as done, and edit Gas (redo) to take 90 h, with z4 at hour 90. That row says 246 h, and the preview of correcting it says 216 h.

**4. Marking a plan as done can freeze the page for over a minute.**

- *Input:* A file with a chain of 100 runs, each resumed from the end of the last. Each has 24 states and 200 settings, among them `sn = 1e50`, which is corrected to `1e51`. Two figures are made from the last run, and one is unticked. Mark the plan as done. Then keep both chains: tick the other figure, and withdraw the correction. Correct another setting that every run read, and mark that plan as done.
- *Right answer:* Some seconds. The first plan's 100 steps took 3.5 s, and Redo brings back the second's result in 3.6 s.
- *What it did:* The second plan's 200 steps took 82 s. They took 18 s with 3 states in each run, and a chain of 50 runs with 24 states took 20 s. The answers were right.

### For the owner to decide

These follow README.md's rules or limits, but could hurt someone. I saw each of them.

- **A redo's end stands in for work that it never did.** Mark Gas's step. Edit Gas to take 200 h, with a new state z2 at its end, and record a figure from z2. It "only has to be plotted again", from the end of Gas (redo), which stopped at z4. Or edit Gas (redo) to take 35 h and remove its z4, as if the job had been killed: the plan stays at 156 h, and restarts from that end.
- **A redo still matches if it resumed from the wrong state.** Mark Gas's step, and edit the redo to resume from z7. The plan restarts from its z4, with no warning.
- **An exemption on a redo isn't passed on if the plan goes back to the old run.** Mark the plan as done, correct `FG20`, check the box of Strong UV (redo), and withdraw that correction. Correct cooling_table, and mark the plan as done. Fig. 4 now comes from Strong UV (redo 2), which isn't exempt, so correcting `FG20` again would make it stale.
- **"On purpose" covers the correction of an exempt value.** In the ticket's case 5, Fig. 5 ends up comparing `1e50`, `0` and `1e51` on purpose, though its Fiducial line now changes value partway, which Figs. 3 and 4 are flagged for.
- **Some pasted lines leave a run sound with no warning:** `supernova_energy = 1e50f` and `a = 1 supernova_energy 1e50` are each one unmatched value, and `#define supernova_energy 1e50` and the second half of `a = 1 ; supernova_energy: 1e50` are dropped as comments.
- **Versions `1.1` and `1.10` are one value,** so a figure that mixes them isn't flagged, and correcting one redoes both.
- **A redo that's recorded by hand saves no hours.** The plan still asks for all 216 h.
- **Redos with many states slow the page.** With 40 runs of 100 states and 200 settings, once the plan is marked as done, loading or applying a correction takes 2.6 s, and each key typed in "Right value" takes 2 s.

## 2027-01-08, a second review, of a3bf709

The code is as it was for the review above, so its four bugs stand, and I looked elsewhere. I read the code, and drove the released page in Chromium. I tried mending a pasted line, going on working after a failed save, parameter sweeps in the Settings tab, an earlier version's stored notebook, and tidying up after a redo.

These showed nothing wrong: a tab that was frozen or came back by the Back button, a killed browser, a 3 MB unreadable notebook, files in other encodings or with repeated or misspelled fields, odd hours, removing and adding a form's rows, and forms with 600 settings or 10,000 sources to choose from. After 14,400 random clicks and entries across two tabs, nothing had panicked, and the headline agreed between the tabs and with a reload after each 600. Those didn't check the answers against a model.

Each case begins from the example unless it gives its own notebook.

### Bugs, worst first

**1. Mending a pasted line overwrites another line of the same paste, and a stale figure is called sound.**

- *Input:* Record a run of 110 h from z6 of Gas, paste this as its parameter file, and save.

      [stars]
      supernova_energy = 1e50
      [pop3]
      supernova_energy = 1e52#guess

  The last line is handed back. Delete `#guess`, as the message asks, and save again. Then record Fig. 7 from the run's end.
- *Right answer:* The save is refused with "There is already a setting called “supernova_energy”", as it is when the file is pasted without `#guess`. The run read `1e50`, and she never took that out.
- *What it did:* It saved the run with `1e52` alone, and closed the form with no warning. It says 3 of 7 and 216 h, and of Fig. 7, "Nothing in its ancestry read a value that has been corrected."

**2. If another tab saves after one save has failed, the first tab stops saving, and doesn't say so.**

- *Input:* Open two tabs. In the first, open a file that's too large to store. Mine had 400 runs of 400 settings (6.2 MB). Dismiss "Your changes couldn't be saved on this device". In the second tab, record a run. In the first, start an empty notebook, record a run called Mine, and reload.
- *Right answer:* Mine is stored, as it is if the second tab does nothing, since there's now room. Or else the page says that it isn't saving, and that another tab has changed the notebook.
- *What it did:* It showed Mine with no notice, but never stored it, and never showed the second tab's run. The only sign was the browser's question on leaving, and after that Mine was gone. The same happened with the example, when storage was full for one change and was then freed: neither of the next two runs was stored. Unlike bug 2 above, this needs no Undo.

**3. The Settings tab freezes the page for minutes on a parameter sweep.**

- *Input:* A file with one spin-up run that read a corrected value, and 500 runs resumed from it. Each has its own values of 6 settings, and 10 figures are each made from all 500. Choose the Settings tab, and then untick a figure.
- *Right answer:* Some seconds. The file opens in 2 s, with all its verdicts and its plan, and a tick changes nothing in that tab.
- *What it did:* The tab took 128 s to appear, and the tick took another 153 s. With 200 runs of 20 settings (187 KB), they took 22 s and 21 s. README.md gives half a second an action for another notebook of 200 runs.

**4. In an early version's stored notebook, checking and unchecking a box changes another run's verdict.** This needs a notebook that was stored before 6c08e2e, and hasn't been changed since.

- *Input:* Store this under the earlier key, `notebook`, in localStorage. B's value ends in a zero-width space. Load the page, check A's box, and uncheck it.

      {"runs": [{"name": "A", "hours": 10, "readings": [{"name": "sn", "value": "1e50"}]},
                {"name": "B", "hours": 20, "readings": [{"name": "sn", "value": "1e50\u200b"}]}],
       "figures": [{"name": "FA", "sources": [{"run": "A"}]}, {"name": "FB", "sources": [{"run": "B"}]}],
       "corrections": [{"setting": "sn", "wrong": "1e50", "right": "1e51"}]}

- *Right answer:* FB's verdict is the same throughout, and the hours end as they began, by README.md's rules 10 and 11.
- *What it did:* It began with FB sound, no warning, and 10 h. Checking A's box made FB stale, and unchecking it left 2 of 2 and 30 h.

### For the owner to decide

These follow README.md's rules or limits, but could hurt someone. I saw each of them.

- **Deleting an old run can bring back work that's done.** Mark the plan as done, correct cooling_table to `CLOUDY-23`, untick Fig. 3, mark the plan as done, and tick Fig. 3, which is ready to plot. Delete Fiducial, which nothing uses. With no warning, the plan asks for 84 h to repeat what Fiducial (redo 2) has done.
- **A step runs through a sound state if an earlier one is missing.** Record Fig. 7 from z2 of Fiducial. Mark Gas's step, and Fiducial's as far as z1. Remove z2 from Fiducial (redo), as if to free the disk, and untick Fig. 4. The plan asks for 84 h, though the figures take 36 h and 24 h alone.
- **The copied checklist leaves out near matches.** With No feedback's value as `1e50 erg`, the headline warns of it, but the plan that goes to a supervisor doesn't.
- **Some spellings of the wrong value are sound, with no warning:** `1.0000000000000001e+50`, as a script prints `1e50` to 17 digits, Fortran's `1.0+50`, and `1e50erg`. So are `"1e50"` and `1e50,` when a file's value keeps those quotes or that comma.
