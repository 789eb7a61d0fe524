// This file is only here for its proofs, and the package's users can't import it.
import ./src/describe { Alignment, describe }
import ./src/region { UnitCopy, joined, tiles }

pub fn rebuild_alignment(items: [u8], unit: [u8], alignment: Alignment) -> List<u8> {
  claim result == items[alignment.start..alignment.end]

  described = describe(items, unit, alignment)
  proof copies_join(items, described.unit, described.copies, described.start, described.end)
  described.rebuild()
}

// If each copy gives its own items, then together they give the region's.
proof fn copies_join<T: Equal + Copy>(
  items: [T],
  unit: [T],
  copies: [UnitCopy<T>],
  start: Int,
  end: Int,
) {
  require 0 <= start and end <= items.size and tiles(copies, start, end)
  require every piece in copies { piece.describes(unit, items) }
  claim start <= end and joined(unit, copies) == items[start..end]

  if copies.last() is some(last) {
    copies_join(items, unit, copies[..copies.size - 1], start, last.start)
  }
}
