# Reviews

## 2027-01-08, of eb0468a

I read the code, and drove the released page in Chromium. I tried exemptions with redos and later corrections, pasted parameter files, odd and damaged notebook files, odd names, double clicks, keys in an open form, replacing a notebook and getting it back, two tabs, full storage, and large notebooks. I also compared the page with a model of my own on 330 random notebooks with arbitrary links and exemptions, before and after marking the plan as done. Every verdict, figure's hours and total agreed.

"Gas" is Gas and first stars, and each case begins from the example unless it gives its own notebook.

### Bugs, worst first

**1. A pasted namelist's closing slash becomes part of the value, and a stale figure is called sound.**

- *Input:* Record a run of 110 h from z6 of Gas, paste this as its parameter file, and save. Then record Fig. 7 from its end.

      &feedback
       supernova_energy=1e50/

- *Right answer:* Fig. 7 is stale, and 4 of 7 figures take 326 h, as they do with a space before the slash. Fortran needs no space there. Handing the line back would do too, as README.md promises for a line that's in doubt.
- *What it did:* It saved the value `1e50/`, with no warning or near match. It says 3 of 7 and 216 h, and of Fig. 7, "Nothing in its ancestry read a value that has been corrected." `1e50,/` does the same.

**2. After a save that failed, Undo erases another tab's saved work.**

- *Input:* Open a notebook that fills over half of the browser's storage. Mine had 200 runs of 400 settings (3.2 MB), all stale, and one figure made from them all. Open a second tab. In the first, mark the plan as done, which says "Your changes couldn't be saved on this device". In the second, record a run called New, which is saved. Press Undo in the first.
- *Right answer:* New is kept. README.md says that changes can be undone only until another tab changes the notebook.
- *What it did:* Undo was still offered, and New vanished from both tabs and from storage. No warning was given, and the second tab's Undo was disabled. With the example and storage that's otherwise full, the same steps took back another tab's withdrawal of a correction.

**3. The Settings tab counts a run twice if figures are made from two of its redos.**

- *Input:* Mark the plan as done. Correct cooling_table from `CLOUDY-17` to `CLOUDY-23`, untick Fig. 3, and mark the plan as done again. Look at the Settings tab's row for `supernova_energy = 1e51`.
- *Right answer:* 3 figures and 216 h, which is 60 h of Gas, 84 h of Fiducial and 72 h of Strong UV. SPEC.md counts a run once, and README.md says that in this tab "today's corrections still decide which copies match, so a run and its redo count once". Correcting `1e51` to `2e51` and ticking Fig. 3 does give 216 h.
- *What it did:* It says 3 figures and 360 h, which has Gas and Fiducial twice.
- *A smaller case:* Mark the plan as done, and edit Gas (redo) to take 90 h, with z4 at hour 90. That row says 246 h, and the preview of correcting it says 216 h.

**4. Marking a plan as done can freeze the page for over a minute.**

- *Input:* A file with a chain of 100 runs, each resumed from the end of the last. Each has 24 states and 200 settings, among them `sn = 1e50`, which is corrected to `1e51`. Two figures are made from the last run, and one is unticked. Mark the plan as done. Then keep both chains: tick the other figure, and withdraw the correction. Correct another setting that every run read, and mark that plan as done.
- *Right answer:* Some seconds. The first plan's 100 steps took 3.5 s, and Redo brings back the second's result in 3.6 s.
- *What it did:* The second plan's 200 steps took 82 s. They took 18 s with 3 states in each run, and a chain of 50 runs with 24 states took 20 s. The answers were right.

### For the owner to decide

These follow README.md's rules or limits, but could hurt someone. I saw each of them.

- **A redo's end stands in for work that it never did.** Mark Gas's step. Edit Gas to take 200 h, with a new state z2 at its end, and record a figure from z2. It "only has to be plotted again", from the end of Gas (redo), which stopped at z4. Or edit Gas (redo) to take 35 h and remove its z4, as if the job had been killed: the plan stays at 156 h, and restarts from that end.
- **A redo still matches if it resumed from the wrong state.** Mark Gas's step, and edit the redo to resume from z7. The plan restarts from its z4, with no warning.
- **An exemption on a redo isn't passed on if the plan goes back to the old run.** Mark the plan as done, correct `FG20`, check the box of Strong UV (redo), and withdraw that correction. Correct cooling_table, and mark the plan as done. Fig. 4 now comes from Strong UV (redo 2), which isn't exempt, so correcting `FG20` again would make it stale.
- **"On purpose" covers the correction of an exempt value.** In the ticket's case 5, Fig. 5 ends up comparing `1e50`, `0` and `1e51` on purpose, though its Fiducial line now changes value partway, which Figs. 3 and 4 are flagged for.
- **Some pasted lines leave a run sound with no warning:** `supernova_energy = 1e50f` and `a = 1 supernova_energy 1e50` are each one unmatched value, and `#define supernova_energy 1e50` and the second half of `a = 1 ; supernova_energy: 1e50` are dropped as comments.
- **Versions `1.1` and `1.10` are one value,** so a figure that mixes them isn't flagged, and correcting one redoes both.
- **A redo that's recorded by hand saves no hours.** The plan still asks for all 216 h.
- **Redos with many states slow the page.** With 40 runs of 100 states and 200 settings, once the plan is marked as done, loading or applying a correction takes 2.6 s, and each key typed in "Right value" takes 2 s.
