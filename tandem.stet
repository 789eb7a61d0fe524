// Finds stretches where an unknown unit repeats back to back, with errors.

pub module
