// What a search reports: a region, its copies and their edits.

// What an edit takes off a score. It's small enough that a repeat with a fifth of its items wrong
// still gains, and large enough that unrelated items lose, even with only four kinds of item.
pub const edit_cost = 3

// An insertion goes before the unit's item, and the other two replace or remove that item.
pub type Change<T> = substitute(T) | insert(T) | delete

// One way in which a copy departs from the unit. `offset` is an index into the unit, and `position`
// is an index into the input. For a deletion, that's where the missing item would have been.
pub data Edit<T> { offset: Size, position: Size, change: Change<T> }

// The input's items in `start..end`, which stand for the first `covers` items of the unit.
pub data UnitCopy<T> { start: Size, end: Size, covers: Size, edits: List<Edit<T>> }

// The input's items in `start..end`, as copies of `unit`. Only the last copy can be partial.
pub data Region<T> { start: Size, end: Size, unit: List<T>, copies: List<UnitCopy<T>> }

pub fn Region.size(self) -> Int { @end - @start }

pub fn Region.period(self) -> Size { @unit.size }

pub fn Region.full_copies(self) -> Size { @copies.count(piece => piece.covers == @unit.size) }

// Returns the last copy, if the region ends before that copy is complete.
pub fn Region.partial_copy(self) -> read UnitCopy<T>? {
  last = try @copies.last()
  if last.covers < @unit.size { last } else { none }
}

// The number of copies, with a partial one as a fraction.
pub fn Region.copy_count(self) -> F64 { F64(@copies.sum(piece => piece.covers)) / F64(@unit.size) }

pub fn Region.edit_count(self) -> Int { @copies.sum(piece => piece.edits.size) }

// How much the repeat explains: the region's size, less the unit's size, less 3 for each edit.
pub fn Region.score(self) -> Int { @size() - @unit.size - edit_cost * @edit_count() }

// Applies the edits to the repeated unit, which gives the input's items in `start..end`.
pub fn Region.rebuild<T: Copy>(self) -> List<T> {
  var items = List<T>()
  for piece in @copies { items.append(piece.rebuild(@unit)) }
  items
}

// Applies this copy's edits to its region's unit, which gives the input's items in `start..end`.
pub fn UnitCopy.rebuild<T: Copy>(self, unit: [T]) -> List<T> {
  var items = List<T>(), used: Size = 0
  for step in @edits {
    items.extend(unit[used..step.offset])
    match step.change {
      :substitute(item) | :insert(item) => items.push(item)
      :delete => {}
    }

    used = if step.change is :insert(_) { step.offset } else { step.offset + 1 }
  }

  items.extend(unit[used..@covers])
  items
}
