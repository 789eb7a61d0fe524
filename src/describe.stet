// Turns an alignment into a region. An alignment only says where its gaps are, and the edits are
// read off the input here, so a poor alignment can cost extra edits but can't give wrong ones.
import ./region { Edit, Region, UnitCopy, applied, are_placed, edits_fit, is_power, tiles }

// A place where the input has an extra item, or lacks one of the unit's.
pub data Gap { position: Size, kind: GapKind }
pub type GapKind = inserted | deleted

// The items in `start..end`, lined up with a unit from its first item on. The gaps are in order.
pub data Alignment { start: Size, end: Size, gaps: List<Gap> }

pub fn describe<T: Equal + Copy>(items: [T], unit: [T], alignment: Alignment) -> Region<T> {
  claim never panics
  require unit.size > 0, alignment.start <= alignment.end <= items.size
  claim result.is_sound(items)
  claim result.start == alignment.start and result.end == alignment.end

  root = unit[..root_size(unit)]
  var copies = List<UnitCopy<T>>(), position = alignment.start, next_gap: Size = 0
  while position < alignment.end {
    invariant copies.sum(piece => piece.covers) <= position - alignment.start + next_gap
    invariant copies.sum(piece => piece.edits.size) <= position - alignment.start + next_gap

    piece = read_copy(items[..alignment.end], position, root, alignment.gaps, edit next_gap)
    position = piece.end
    copies.push(piece)
  }

  Region { start: alignment.start, end: alignment.end, unit: copy root, copies }
}

// Reads one copy from `start`, until the unit or the items run out.
fn read_copy<T: Equal + Copy>(
  items: [T],
  start: Size,
  unit: [T],
  gaps: [Gap],
  edit next_gap: Size,
) -> UnitCopy<T> {
  require start <= items.size
  claim result.start == start and result.describes(unit, items)
  claim result.covers == unit.size or result.end == items.size
  claim result.is_in_bounds(unit.size, items.size) and next_gap <= max(old next_gap, gaps.size)
  claim max(result.covers, result.edits.size) <= result.end - start + next_gap - old next_gap

  var edits = List<Edit<T>>(), position = start, offset: Size = 0
  while offset < unit.size and position < items.size {
    // The edits so far turn the unit so far into the items so far.
    invariant applied(unit, edits, offset) == items[start..position]
    invariant UnitCopy { start, end: position, covers: offset, edits }.is_in_bounds(
      unit.size, items.size,
    )

    if gaps.get(next_gap) is some(gap) and gap.position == position {
      next_gap += 1
      match gap.kind {
        :inserted => {
          edits.push(Edit { offset, position, change: :insert(items[position]) })
          position += 1
        }
        :deleted => {
          edits.push(Edit { offset, position, change: :delete })
          offset += 1
        }
      }
    } else {
      if items[position] != unit[offset] {
        edits.push(Edit { offset, position, change: :substitute(items[position]) })
      }

      position += 1
      offset += 1
    }
  }

  UnitCopy { start, end: position, covers: offset, edits }
}

// The size of the shortest unit that this one is whole copies of, such as 2 for "ababab".
pub fn root_size<T: Equal>(unit: [T]) -> Size {
  claim result <= unit.size and (result > 0) == (unit.size > 0)
  claim every size in 1..result { not is_power(unit[..result], size) }

  var size = unit.size
  while shorter_period(unit[..size]) is some(shorter) { size = shorter }
  size
}

pub fn shorter_period<T: Equal>(unit: [T]) -> Size? {
  claim if result is some(size) { is_power(unit, size) }
  claim if result is none {
    every size in 1..unit.size { not is_power(unit, size) }
  }

  for size in 1..unit.size {
    if unit.size % size == 0 and unit[size..] == unit[..unit.size - size] { return size }
  }

  none
}
