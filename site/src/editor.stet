// Which form is open.
import ./rules/settings { Setting }

pub type Form = correction(Setting?)

pub var current: Form? = none

pub fn open(form: Form) { @current = form }

pub fn close() { @current = none }
