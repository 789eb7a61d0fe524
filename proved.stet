// This file is only here for its proofs, and the package's users can't import it.
import ./tandem { Options, Region }
import ./src/region { UnitCopy, joined, score_of, tiles }

// The first three rules in NOTES.md, as a caller meets them.
pub fn rebuild_found(
  items: [u8],
  options: Options,
  units: [List<u8>],
  index: Size,
) -> (Region<u8>, List<u8>)? {
  claim if result is some((region, rebuilt)) {
    rebuilt == items[region.start..region.end]
      and region.full_copies() >= 2
      and region.edit_count() * 100 <= options.max_error_percent * rebuilt.size
  }

  regions = tandem.find(items, options, units)
  region = try regions.get(index)
  proof copies_join(items, region.unit, region.copies, region.start, region.end)
  (region, region.rebuild())
}

// Rule 18: with a minimum of two copies, splitting never lowers the total score.
pub proof fn splitting_never_lowers_the_total(items: [u8], options: Options) {
  require options.min_copies == 2
  claim if tandem.find(items, Options { ..options, split_compounds: false }) returns whole {
    if tandem.find(items, Options { ..options, split_compounds: true }) returns split {
      score_of(split) >= score_of(whole)
    }
  }
}

// Rule 23: each region that's found without a list is still there with one, and ends no earlier.
pub proof fn a_list_loses_no_region(items: [u8], options: Options, units: [List<u8>]) {
  claim if tandem.find(items, options) returns before {
    if tandem.find(items, options, units) returns after {
      every region in before {
        any next in after {
          region.start <= next.start < region.end and next.end >= region.end
        }
      }
    }
  }
}

// A generic function is only proved for the types that something calls it with.
pub fn find_in_chars(items: [Char], options: Options, units: [List<Char>]) -> List<Region<Char>> {
  tandem.find(items, options, units)
}

pub fn find_in_lines(items: [Str], options: Options, units: [List<Str>]) -> List<Region<Str>> {
  tandem.find(items, options, units)
}

pub fn find_in_numbers(items: [Int], options: Options, units: [List<Int>]) -> List<Region<Int>> {
  tandem.find(items, options, units)
}

// If each copy gives its own items, then together they give the region's.
proof fn copies_join<T: Equal + Copy>(
  items: [T],
  unit: [T],
  copies: [UnitCopy<T>],
  start: Int,
  end: Int,
) {
  require 0 <= start and end <= items.size and tiles(copies, start, end)
  require every piece in copies { piece.describes(unit, items) }
  claim start <= end and joined(unit, copies) == items[start..end]

  if copies.last() is some(last) {
    copies_join(items, unit, copies[..copies.size - 1], start, last.start)
  }
}
