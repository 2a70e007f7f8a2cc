// The page checks a notebook in one place, and uses it in others. These functions make the same
// calls in a row, to prove that a well-formed notebook gets its answers. Nothing calls them.
import ../edits
import ../lineage { Lineage }
import ../notebook { Notebook }
import ../problems { is_well_formed }
import ../settings { Correction, Setting }
import ../stakes { Stakes }
import ../study { Study }

pub fn check_and_open(take notebook: Notebook) -> Notebook {
  claim succeeds == is_well_formed(notebook)
  claim never panics
  claim terminates

  problems.validate(notebook)
  proof sources_can_be_found(notebook)
  var opened = notebook
  edits.spell_out_varies(edit opened)
  opened
}

pub fn check_and_study(notebook: Notebook) -> Study {
  claim succeeds == is_well_formed(notebook)
  claim never panics
  claim terminates

  problems.validate(notebook)
  proof sources_can_be_found(notebook)
  Study(notebook)
}

pub fn check_and_preview(notebook: Notebook, correction: Correction) -> Study {
  claim succeeds == is_well_formed(notebook)
  claim never panics
  claim terminates

  problems.validate(notebook)
  proof sources_can_be_found(notebook)
  study.supposing(notebook, correction)
}

pub fn check_and_weigh(notebook: Notebook, suspect: Setting) -> Stakes {
  claim succeeds == is_well_formed(notebook)
  claim never panics
  claim terminates

  Stakes(check_and_study(notebook).audit, notebook.figures, suspect)
}

proof fn sources_can_be_found(notebook: Notebook) {
  require is_well_formed(notebook)
  claim every family: Lineage {
    if is_permutation(family.runs, notebook.runs) {
      notebook.figures.all(figure => family.has_all(figure.sources))
    }
  }
}
