// Finds stretches where an unknown unit repeats back to back, with errors.

pub module

import ./src/region

pub type Region<T> = region.Region<T>
pub type UnitCopy<T> = region.UnitCopy<T>
pub type Edit<T> = region.Edit<T>
pub type Change<T> = region.Change<T>
