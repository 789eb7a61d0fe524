// Puts the border between two regions where their total score is highest.
//
// Each unit is followed from its region's far end into the other region. That says what the region
// would score at each place where it could stop, and only the best pair of those is aligned.
import ./align { Direction, Progress, Span, progress_of, strides }
import ./fit { rotated, tolerant }
import ./options { Options }
import ./piece { Piece }
import ./region { Region, max_total }

// Regions that are further apart than this have no border.
pub const max_apart = 3

// A border can break a rule that its numbers don't show, and then the next best is tried.
const max_tries = 8

// Returns the two with a better border, if they have one. Unless the caller `wants_earliest`, a
// border doesn't move just to be earlier.
pub fn better_border<T: Key + Copy>(
  items: [T],
  left: Piece<T>,
  right: Piece<T>,
  options: Options,
  wants_earliest: Bool,
) -> (Piece<T>, Piece<T>)? {
  proved require left.is_valid(items, options) and right.is_valid(items, options)
  proved require left.region.end <= right.region.start
  claim never panics
  claim if result is some((a, b)) { a.is_valid(items, options) and b.is_valid(items, options) }

  both = Span { start: left.region.start, end: right.region.end }
  var ends = stops(items, both, left, :forward, options)
  var starts = stops(items, both, right, :backward, options)
  periods = (left.region.period(), right.region.period())
  present = standing(left.region, right.region, options)
  for _ in 0..max_tries {
    invariant are_stops(ends, both.size()) and are_stops(starts, both.size())

    (end, start, merit) = try best_stops(ends, starts, periods, options)
    if end.size == left.region.size() and start.size == right.region.size() { return none }
    if not wants_earliest and merit == present.0 { return none }
    ahead = end.covered - left.region.covered()
    first = left.moved(items, Span { ..both, end: both.start + end.size }, ahead, options)
    second = right.moved(items, Span { ..both, start: both.end - start.size }, 0, options)
    if first is some(a) and second is some(b) {
      if standing(a.region, b.region, options) > present { return (a, b) }
    }

    // If one of them broke a rule, the other's place may still be right.
    if end.size != left.region.size() and (first is none or second is not none) {
      ends[end.size] = none
    }

    if start.size != right.region.size() and (second is none or first is not none) {
      starts[start.size] = none
    }
  }

  none
}

// The highest total wins, then having the minimum of copies, and then the most full copies.
data Merit { score: Int = 0, enough: Int = 0, copies: Int = 0 }

Merit is Ordered

inline fn merit_of(stretch: Progress, period: Size, options: Options) -> Merit {
  copies = stretch.covered / period
  Merit { score: stretch.gain() - period, enough: Int(copies >= options.min_copies), copies }
}

inline fn Merit.plus(self, other: Merit) -> Merit {
  Merit {
    score: @score + other.score,
    enough: @enough + other.enough,
    copies: @copies + other.copies,
  }
}

// Of two borders with the same merit, the earlier is better.
inline fn standing<T>(left: Region<T>, right: Region<T>, options: Options) -> (Merit, Int, Int) {
  first = merit_of(progress_of(left.copies), left.period(), options)
  (
    first.plus(merit_of(progress_of(right.copies), right.period(), options)),
    -left.end,
    -right.start,
  )
}

// For each size, the stretch that the piece would be if it stopped there, if that's allowed.
fn stops<T: Equal + Copy>(
  items: [T],
  both: Span,
  piece: Piece<T>,
  direction: Direction,
  options: Options,
) -> List<Progress?> {
  require both.end <= items.size
  proved require piece.region.is_in_bounds() and piece.is_in(both)
  claim are_stops(result, both.size())

  region = piece.region
  unit = rotated(region.unit, if direction is :forward { 0 } else { region.covered() })
  room = piece.within_fence(both)
  var found = List<Progress?>.filled(both.size() + 1, none)
  for stride in strides(
    items[room.start..room.end],
    unit,
    direction,
    tolerant(options, region.size()),
  ) {
    invariant are_stops(found, both.size())

    for back in 0..stride.matched {
      invariant are_stops(found, both.size())

      stop = stride.end.less(Progress { size: back, covered: back })
      if found[stop.size] is none and piece.allows(stop, options) { found[stop.size] = stop }
    }
  }

  found[region.size()] = progress_of(region.copies)
  found
}

spec fn are_stops(slots: [Progress?], size: Int) -> Bool {
  slots.size == size + 1 and every slot in slots {
    if slot is some(stop) { stop.size <= size and stop.is_under(2 * max_total) }
  }
}

// The earliest pair of stops that has the most merit, of those that don't overlap.
fn best_stops(
  ends: [Progress?],
  starts: [Progress?],
  periods: (Size, Size),
  options: Options,
) -> (Progress, Progress, Merit)? {
  require periods.0 > 0, periods.1 > 0, ends.size == starts.size
  claim if result is some((end, start, _)) { ends.has(end) and starts.has(start) }

  var best: (Progress, Progress, Merit)? = none, best_end: Progress? = none
  for size, slot in ends {
    invariant if best_end is some(end) { ends.has(end) }

    if slot is some(end) {
      if best_end is not some(other)
          or merit_of(end, periods.0, options) > merit_of(other, periods.0, options) {
        best_end = end
      }
    }

    end = best_end else continue
    start = starts[starts.size - 1 - size] else continue
    total = merit_of(end, periods.0, options).plus(merit_of(start, periods.1, options))
    if best is not some(other) or total > other.2 { best = (end, start, total) }
  }

  best
}
