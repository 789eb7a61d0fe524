// What a caller asks of a search.
import ./region { Region }

// A region with a third of its items wrong can't have a positive score, so the range ends there.
pub type ErrorPercent = Int where 0 <= it <= 33
pub type CopyCount = Int where it >= 2
pub type Score = Size where it >= 1

// Two copies with this many items between them are always found. More may hide them.
pub const max_between = 3

pub data Options {
  // The most edits that a region may have, as a percentage of its size.
  max_error_percent: ErrorPercent = 20,
  // The lowest score to report. Raise it when there are few kinds of item, as in letters or genes,
  // since short repeats then turn up by chance.
  min_score: Score = 1,
  // The fewest full copies that a region may have.
  min_copies: CopyCount = 2,
  // The longest unit to report, or none for any size.
  max_period: Size? = none,
  // Whether to split a region where its unit changes, and put each border where it scores best.
  split_compounds: Bool = false,
}

// The minimum number of copies only decides what's reported, so a search mostly goes without it.
pub inline fn Options.any_repeat(self) -> Options { Options { ..self, min_copies: 2 } }

// `find` decides what's split, and the rest of the search only needs the other options.
pub inline fn Options.unsplit(self) -> Options { Options { ..self, split_compounds: false } }

pub inline fn Options.allows_edits(self, edits: Int, size: Int) -> Bool {
  edits * 100 <= size * @max_error_percent
}

// The most items that are sure to be crossed between two copies of a unit of this size.
pub fn Options.most_between(self, period: Size) -> Size {
  if @min_copies > 2 or @max_error_percent == 0 { return 0 }
  min(max_between, max(period - 1, 0) / 2)
}

pub fn Options.accepts<T>(self, region: Region<T>) -> Bool {
  proved require region.is_in_bounds()
  claim result == @are_met_by(region)

  region.full_copies() >= @min_copies
    and @allows_edits(region.edit_count(), region.size())
    and region.score() >= @min_score
    and region.period() <= (@max_period else region.period())
}

// What the options promise, for the claims. It calls nothing that the search does.
pub spec fn Options.are_met_by<T>(self, region: Region<T>) -> Bool {
  size = region.end - region.start
  edits = region.copies.sum(piece => piece.edits.size)
  region.copies.count(piece => piece.covers == region.unit.size) >= @min_copies
    and 100 * edits <= @max_error_percent * size
    and size - region.unit.size - 3 * edits >= @min_score
    and if @max_period is some(longest) { region.unit.size <= longest } else { true }
}
