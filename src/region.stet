// What a search reports: a region, its copies and their edits.

// What an edit takes off a score. It's small enough that a repeat with a fifth of its items wrong
// still gains, and large enough that unrelated items lose, even with only four kinds of item.
pub const edit_cost = 3

// No region covers more of its unit's items than this, or has more edits. A list has at most 2^48
// items, and this leaves room to add and multiply without overflow.
pub const max_total = 1 << 50

// An insertion goes before the unit's item, and the other two replace or remove that item.
pub type Change<T> = substitute(T) | insert(T) | delete

// The item that the copy has here, which is none for a deletion.
pub fn Change.item<T: Copy>(self) -> T? {
  match self {
    :substitute(item) | :insert(item) => item
    :delete => none
  }
}

// One way in which a copy departs from the unit. `offset` is an index into the unit, and `position`
// is an index into the input. For a deletion, that's where the missing item would have been.
pub data Edit<T> { offset: Size, position: Size, change: Change<T> }

// The input's items in `start..end`, which stand for the first `covers` items of the unit.
pub data UnitCopy<T> { start: Size, end: Size, covers: Size, edits: List<Edit<T>> }

// The input's items in `start..end`, as copies of `unit`. Only the last copy can be partial.
pub data Region<T> { start: Size, end: Size, unit: List<T>, copies: List<UnitCopy<T>> }

pub fn Region.size(self) -> Int { @end - @start }

pub fn Region.period(self) -> Size { @unit.size }

pub fn Region.full_copies(self) -> Size { @copies.count(piece => piece.covers == @unit.size) }

// Returns the last copy, if the region ends before that copy is complete.
pub fn Region.partial_copy(self) -> read UnitCopy<T>? {
  last = try @copies.last()
  if last.covers < @unit.size { last } else { none }
}

// How many items the repeated unit has before it's edited.
pub inline fn Region.covered(self) -> Int { @copies.sum(piece => piece.covers) }

// The number of copies, with a partial one as a fraction.
pub fn Region.copy_count(self) -> F64 { F64(@covered()) / F64(@unit.size) }

pub inline fn Region.edit_count(self) -> Int { @copies.sum(piece => piece.edits.size) }

// How much the repeat explains: the region's size, less the unit's size, less 3 for each edit.
pub inline fn Region.score(self) -> Int { @size() - @unit.size - edit_cost * @edit_count() }

// Applies the edits to the repeated unit, which gives the input's items in `start..end`.
pub fn Region.rebuild<T: Equal + Copy>(self) -> List<T> {
  claim result == joined(@unit, @copies)

  var items = List<T>()
  for piece in @copies { items.append(piece.rebuild(@unit)) }

  items
}

// Applies this copy's edits to its region's unit, which gives the input's items in `start..end`.
pub fn UnitCopy.rebuild<T: Equal + Copy>(self, unit: [T]) -> List<T> {
  claim edits_fit(@edits, @covers) and @covers <= unit.size
  claim result == applied(unit, @edits, @covers)

  var items = List<T>(), used: Size = 0
  for index, step in @edits {
    invariant edits_fit(@edits[..index], used)
    invariant every n in used..=unit.size {
      items + unit[used..n] == applied(unit, @edits[..index], n)
    }

    items.extend(unit[used..step.offset])
    if step.change.item() is some(item) { items.push(item) }
    used = if step.change is :insert(_) { step.offset } else { step.offset + 1 }
  }

  items.extend(unit[used..@covers])
  items
}

// The claims are written in terms of these definitions, which are never compiled.

// Whether the copies follow each other from the region's start to its end, all but the last are
// full, and each one's edits turn the unit into the items where it stands.
pub spec fn Region.describes<T: Equal + Copy>(self, items: [T]) -> Bool {
  @start <= @end <= items.size
    and tiles(@copies, @start, @end)
    and (every piece in @copies { piece.describes(@unit, items) })
    and every i in 0..@copies.size - 1 { @copies[i].covers == @unit.size }
}

// The regions' scores, added up.
pub spec fn score_of<T>(regions: [Region<T>]) -> Int { regions.sum(region => region.exact_score()) }

pub spec fn Region.exact_score(self) -> Int {
  @end - @start - @unit.size - 3 * @copies.sum(piece => piece.edits.size)
}

pub spec fn are_in_order<T>(regions: [Region<T>]) -> Bool {
  every j in 0..regions.size {
    every i in 0..j { regions[i].end <= regions[j].start }
  }
}

// Whether the region is true to the items, and has a unit that isn't itself an exact repeat.
pub spec fn Region.is_sound<T: Equal + Copy>(self, items: [T]) -> Bool {
  @describes(items)
    and @is_in_bounds()
    and every size in 1..@unit.size { not is_power(@unit, size) }
}

// What the search relies on to index and count safely: each part lies inside what holds it, and no
// total is anywhere near overflowing.
pub spec fn Region.is_in_bounds(self) -> Bool {
  0 < @unit.size
    and @start <= @end <= max_total / 4
    and @copies.sum(piece => piece.end - piece.start) == @end - @start
    and @copies.sum(piece => piece.covers) <= max_total
    and @copies.sum(piece => piece.edits.size) <= max_total
    and every piece in @copies {
      @start <= piece.start and piece.is_in_bounds(@unit.size, @end)
    }
}

pub spec fn UnitCopy.is_in_bounds(self, period: Int, end: Int) -> Bool {
  @start <= @end <= end and @covers <= period and every step in @edits {
    @start <= step.position < end and step.offset < period and offset_after(step) <= @covers
  }
}

// Whether the region's first and last items match the unit, with no edit at them or beyond them.
pub spec fn Region.ends_match<T: Equal + Copy>(self, items: [T]) -> Bool {
  [first, .., last] = @copies else return false
  @start < @end <= items.size
    and 0 < last.covers <= @unit.size
    and items[@start] == @unit[0]
    and items[@end - 1] == @unit[last.covers - 1]
    and (every step in first.edits { step.offset > 0 })
    and every step in last.edits { offset_after(step) < last.covers }
}

pub spec fn UnitCopy.describes<T: Equal + Copy>(self, unit: [T], items: [T]) -> Bool {
  @start <= @end <= items.size
    and @covers <= unit.size
    and edits_fit(@edits, @covers)
    and applied(unit, @edits, @covers) == items[@start..@end]
    and are_placed(unit, @edits, @start)
    and every step in @edits { step.is_true_to(unit, items) }
}

// Whether each edit's position comes right after the items that the copy has before that edit.
pub spec fn are_placed<T: Copy>(unit: [T], edits: [Edit<T>], start: Int) -> Bool {
  every i in 0..edits.size {
    edits[i].position == start + applied(unit, edits[..i], edits[i].offset).size
  }
}

// Whether the input has the edit's item at its position, and a substitution really changes one.
pub spec fn Edit.is_true_to<T: Equal + Copy>(self, unit: [T], items: [T]) -> Bool {
  @offset < unit.size and @position < items.size and match @change {
    :substitute(item) => items[@position] == item and item != unit[@offset]
    :insert(item) => items[@position] == item
    :delete => true
  }
}

pub spec fn tiles<T: Copy>(copies: [UnitCopy<T>], start: Int, end: Int) -> Bool {
  last = copies.last() else return start == end
  last.end == end and tiles(copies[..copies.size - 1], start, last.start)
}

// Whether the edits are in order, and stay within the unit's first `size` items.
pub spec fn edits_fit<T: Copy>(edits: [Edit<T>], size: Int) -> Bool {
  last = edits.last() else return size >= 0
  offset_after(last) <= size and edits_fit(edits[..edits.size - 1], last.offset)
}

// What the edits make of the unit's first `size` items.
pub spec fn applied<T: Copy>(unit: [T], edits: [Edit<T>], size: Int) -> [T] {
  if not (0 <= size <= unit.size) { return [] }
  last = edits.last() else return unit[..size]
  if offset_after(last) > size { return [] }
  before = applied(unit, edits[..edits.size - 1], last.offset)
  match last.change {
    :substitute(item) => before + [item] + unit[last.offset + 1..size]
    :insert(item) => before + [item] + unit[last.offset..size]
    :delete => before + unit[last.offset + 1..size]
  }
}

pub spec fn offset_after<T>(step: Edit<T>) -> Int {
  if step.change is :insert(_) { step.offset } else { step.offset + 1 }
}

pub spec fn joined<T: Copy>(unit: [T], copies: [UnitCopy<T>]) -> [T] {
  last = copies.last() else return []
  joined(unit, copies[..copies.size - 1]) + applied(unit, last.edits, last.covers)
}

// Whether the unit is two or more whole copies of its first `size` items.
pub spec fn is_power<T: Equal>(unit: [T], size: Int) -> Bool {
  0 < size < unit.size and unit.size % size == 0 and unit[size..] == unit[..unit.size - size]
}
