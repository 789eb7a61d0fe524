// The last check of a region. The search is a heuristic, so it only proposes, and this decides.
import ./cuts { has_better_cut }
import ./options { Options }
import ./region { Region }
import ./vote { correction }

// Whether the region meets the options, has a match at each end, and can't plainly be improved.
pub fn passes<T: Key + Copy>(items: [T], region: Region<T>, options: Options) -> Bool {
  require region.end <= items.size
  claim if result and region.is_sound(items) { is_finished(items, region, options) }

  options.accepts(region)
    and has_matching_ends(items, region)
    and correction(region, options.max_period) is none
    and not has_better_cut(region, options)
}

fn has_matching_ends<T: Equal>(items: [T], region: Region<T>) -> Bool {
  [first, .., last] = region.copies else return false
  last.covers > 0
    and items[region.start] == region.unit[0]
    and items[region.end - 1] == region.unit[last.covers - 1]
    and first.edits.all(step => step.offset > 0)
    and last.edits.all(step => step.offset + Int(step.change is not :insert(_)) < last.covers)
}

// All that the claims say of one region.
pub spec fn is_finished<T: Key + Copy>(items: [T], region: Region<T>, options: Options) -> Bool {
  region.is_sound(items)
    and options.are_met_by(region)
    and region.ends_match(items)
    and correction(region, options.max_period) is none
    and not has_better_cut(region, options)
}
