// The last check of a region. The search is a heuristic, so it only proposes, and this decides.
import ./cuts { has_better_cut, is_barely_interrupted }
import ./options { Options }
import ./region { Region }
import ./vote { correction, edited_copies }

// Whether the region meets the options, has a match at each end, and can't plainly be improved.
pub fn passes<T: Key + Copy>(items: [T], region: Region<T>, options: Options) -> Bool {
  require region.end <= items.size
  proved require region.is_sound(items)
  claim never panics
  claim if result { is_finished(items, region, options) }

  holds_up(items, region, options) and not has_better_cut(region, options)
}

// The same, apart from how far it reaches, which a respelled region doesn't choose.
pub fn holds_up<T: Key + Copy>(items: [T], region: Region<T>, options: Options) -> Bool {
  require region.end <= items.size
  proved require region.is_sound(items)
  claim never panics
  claim if result { is_reportable(items, region, options) }

  options.accepts(region)
    and has_matching_ends(items, region)
    and correction(region, options.max_period) is none
}

inline fn has_matching_ends<T: Equal>(items: [T], region: Region<T>) -> Bool {
  [first, .., last] = region.copies else return false
  last.covers > 0
    and items[region.start] == region.unit[0]
    and items[region.end - 1] == region.unit[last.covers - 1]
    and first.edits.all(step => step.offset > 0)
    and last.edits.all(step => step.offset + Int(step.change is not :insert(_)) < last.covers)
}

// All that the claims say of one region.
pub spec fn is_finished<T: Key + Copy>(items: [T], region: Region<T>, options: Options) -> Bool {
  is_reportable(items, region, options) and is_best_uncut(region, options)
}

// What they still say once it may have been respelled.
pub spec fn is_reportable<T: Key + Copy>(items: [T], region: Region<T>, options: Options) -> Bool {
  region.is_sound(items)
    and options.are_met_by(region)
    and region.ends_match(items)
    and is_upheld(region, options.max_period)
}

// These two only say that the region passed a check. That the checks are right is tested.
pub spec fn is_upheld<T: Key + Copy>(region: Region<T>, max_period: Size?) -> Bool {
  opaque
  region.is_in_bounds() and correction(region, max_period) is none
}

pub spec fn is_best_uncut<T>(region: Region<T>, options: Options) -> Bool {
  opaque
  region.is_in_bounds() and not has_better_cut(region, options)
}

pub proof fn is_beyond_improvement<T: Key + Copy>(region: Region<T>, options: Options) {
  require region.is_in_bounds() and is_barely_interrupted(region)
  require region.full_copies() >= 2 and edited_copies(region) <= 1
  claim is_upheld(region, options.max_period) and is_best_uncut(region, options)
}
