// Puts the border between two regions where their total score is highest.
//
// Each unit is followed from its region's far end into the other region. That says what the region
// would score at each place where it could stop, and only the best pair of those is aligned.
import ./align { Direction, Progress, Span, progress_of, strides }
import ./fit { rotated, tolerant, unchanged }
import ./options { Options }
import ./piece { Piece }
import ./region { Region }

// Regions that are further apart than this have no border.
pub const max_apart = 3

// A border can break a rule that its numbers don't show, and then the next best is tried.
const max_tries = 8

// Returns the two with a better border, if they have one. Unless the caller `wants_earliest`, a
// border doesn't move just to be earlier.
pub fn better_border<T: Key + Copy>(
  items: [T],
  left: Piece<T>,
  right: Piece<T>,
  options: Options,
  wants_earliest: Bool,
) -> (Piece<T>, Piece<T>)? {
  both = Span { start: left.region.start, end: right.region.end }
  var ends = stops(items, both, left, :forward, options)
  var starts = stops(items, both, right, :backward, options)
  periods = (left.region.period(), right.region.period())
  present = joint_worth(progress_of(left.region.copies), progress_of(right.region.copies), periods)
  for _ in 0..max_tries {
    (end, start) = try best_stops(ends, starts, periods)
    if end.size == left.region.size() and start.size == right.region.size() { return none }
    if not wants_earliest and joint_worth(end, start, periods) == present { return none }
    ahead = end.covered - left.region.covered()
    first = left.moved(items, Span { ..both, end: both.start + end.size }, ahead, options)
    second = right.moved(items, Span { ..both, start: both.end - start.size }, 0, options)
    if first is some(a) and second is some(b) {
      if merit(a.region, b.region) > merit(left.region, right.region) { return (a, b) }
    }

    // If one of them broke a rule, the other's place may still be right.
    if end.size != left.region.size() and (first is none or second is not none) {
      ends[end.size] = none
    }

    if start.size != right.region.size() and (second is none or first is not none) {
      starts[start.size] = none
    }
  }

  none
}

// The highest total wins, then the most full copies, and then the earliest border.
inline fn merit<T>(left: Region<T>, right: Region<T>) -> (Int, Int, Int, Int) {
  (left.score() + right.score(), left.full_copies() + right.full_copies(), -left.end, -right.start)
}

// For each size, the stretch that the piece would be if it stopped there, if that's allowed.
fn stops<T: Equal + Copy>(
  items: [T],
  both: Span,
  piece: Piece<T>,
  direction: Direction,
  options: Options,
) -> List<Progress?> {
  region = piece.region
  unit = rotated(region.unit, if direction is :forward { 0 } else { region.covered() })
  room = piece.within_fence(both)
  var found = List<Progress?>.filled(both.size() + 1, none)
  for stride in strides(
    items[room.start..room.end],
    unit,
    direction,
    tolerant(options, region.size()),
  ) {
    for back in 0..stride.matched {
      stop = stride.end.less(Progress { size: back, covered: back })
      if found[stop.size] is none and piece.allows(stop, options) { found[stop.size] = stop }
    }
  }

  found[region.size()] = progress_of(region.copies)
  found
}

// The pair of stops that has the most merit, of those that don't overlap.
fn best_stops(
  ends: [Progress?],
  starts: [Progress?],
  periods: (Size, Size),
) -> (Progress, Progress)? {
  var best: (Progress, Progress)? = none, most = (0, 0), best_end: Progress? = none
  for size, slot in ends {
    if slot is some(end) {
      if best_end is not some(other) or worth(end, periods.0) > worth(other, periods.0) {
        best_end = end
      }
    }

    end = best_end else continue
    start = starts[starts.size - 1 - size] else continue
    total = joint_worth(end, start, periods)
    if best is none or total > most {
      best = (end, start)
      most = total
    }
  }

  best
}

// A stretch's gain and its full copies.
inline fn worth(stretch: Progress, period: Size) -> (Int, Int) {
  (stretch.gain(), stretch.covered / period)
}

inline fn joint_worth(left: Progress, right: Progress, periods: (Size, Size)) -> (Int, Int) {
  (first, second) = (worth(left, periods.0), worth(right, periods.1))
  (first.0 + second.0, first.1 + second.1)
}
