// Which form is open.
import ./rules/notebook { Figure, Run }
import ./rules/plan { Step }
import ./rules/settings { Setting }

pub type Form = correction(wrong: Setting?, right: Text) | run(Run?) | figure(Figure?) | step(Step)

pub var current: Form? = none

pub fn open(form: Form) { @current = form }

pub fn close() { @current = none }
