// Decides between a period and its multiple.
import ./align { Limits }
import ./fit { fit, patience_for, span_of, unchanged }
import ./options { Options }
import ./region { Region, edit_cost, max_total }
import ./vote { Guess, max_votes, runners_up, vote }

// How many pieces of a longer unit are tried as the shorter one, and as many of its region.
const max_pieces = 8

// How many of the best units that aren't good enough are then changed an item at a time.
const max_near_misses = 3

// The score that a longer period has to exceed to replace this region. A long unit can be fitted to
// some of the noise, so it has to pay for its size and then save a quarter of the edits too.
pub inline fn score_to_beat<T>(region: Region<T>) -> Int {
  region.score() + edit_cost * region.edit_count() / 4
}

// Looks for a unit of this size that explains every item of the region about as well as its own.
// That can hold even if the unit's best stretch doesn't, since that has fewer edits to be saved.
pub fn shorter_reading<T: Key + Copy>(
  items: [T],
  region: Region<T>,
  period: Size,
  options: Options,
) -> Guess<T>? {
  require period > 0, region.period() % period == 0, region.start < region.end
  proved require region.is_sound(items)
  claim never panics
  claim if result is some(guess) { guess.is_for(region) }

  // A shorter unit differs from nearly every copy that has no edits.
  allowed = most_edits(region, period, options)
  if region.full_copies() - region.edit_count() - 1 > allowed or allowed < 0 { return none }

  nearly = allowed + 2 * allowed.isqrt() + 2
  voted = read_whole(items, region, vote(region, period).unit, nearly)
  if voted.edits <= allowed { return voted.guess }
  if voted.edits > 2 * nearly { return none }

  // Voting can get stuck on a poor unit, so it starts again from others.
  var readings: List<Reading<T>> = [voted]
  for piece in pieces(items, region, period) {
    invariant every reading in readings { reading.guess.is_for(region) }

    next = read_whole(items, region, piece, nearly)
    if next.edits <= allowed { return next.guess }
    readings.push_unique(next)
  }

  // An item that loses its vote can still save edits, once the copies are lined up with it.
  readings.retain(reading => reading.edits <= nearly)
  readings.sort_by_int(reading => reading.edits)
  for reading in readings.first_items(max_near_misses) {
    var best = reading
    for _ in 0..max_votes {
      invariant best.guess.is_for(region)

      best = nearby_reading(items, region, best, nearly) else break
      if best.edits <= allowed { return best.guess }
    }
  }

  none
}

// Units of this size, cut from all along the region's unit and its items.
fn pieces<T: Key + Copy>(items: [T], region: Region<T>, period: Size) -> List<List<T>> {
  require 0 < period <= region.period()
  proved require region.is_sound(items)
  claim every piece in result { piece.size == period }

  var units = List<List<T>>()
  for source in [region.unit + region.unit[..period], copy items[region.start..region.end]] {
    if source.size < period { continue }
    for index in 0..max_pieces {
      start = index * (source.size - period) / max_pieces
      units.push_unique(copy source[start..start + period])
    }
  }

  units
}

// A better reading, from a unit that differs from this one's in one item.
fn nearby_reading<T: Key + Copy>(
  items: [T],
  region: Region<T>,
  reading: Reading<T>,
  max_edits: Size,
) -> Reading<T>? {
  require region.start < region.end, max_edits <= max_total
  proved require region.is_sound(items) and reading.guess.is_for(region)
  claim if result is some(next) { next.guess.is_for(region) }

  fitted = fit(items, span_of(region), reading.guess, whole_limits(region, max_edits))
  for unit in runners_up(fitted) {
    next = read_whole(items, region, unit, max_edits)
    if next.edits < reading.edits { return next }
  }

  none
}

// The most edits with which this period would meet the options over all of the region's items, and
// the region's score wouldn't beat it.
inline fn most_edits<T>(region: Region<T>, period: Size, options: Options) -> Int {
  to_stand = 4 * (edit_cost * region.edit_count() + region.period() - period) / (3 * edit_cost)
  within_limit = region.size() * options.max_error_percent / 100
  with_score = (region.size() - period - options.min_score).floor_div(edit_cost)
  min(to_stand, min(within_limit, with_score))
}

// A unit, and how many edits make all of a region's items from it.
data Reading<T> { guess: Guess<T>, edits: Int }

// Improves the unit by voting, as long as that saves edits and doesn't lengthen it. An alignment
// gives up once it's on course for more than `max_edits`.
fn read_whole<T: Key + Copy>(
  items: [T],
  region: Region<T>,
  unit: [T],
  max_edits: Size,
) -> Reading<T> {
  require unit.size > 0, region.start < region.end, max_edits <= max_total
  proved require region.is_sound(items)
  claim result.guess.is_for(region)

  limits = whole_limits(region, max_edits)
  var guess = Guess { unit: copy unit, anchor: region.end }
  var best = Reading { guess, edits: region.size() }
  for _ in 0..max_votes {
    invariant guess.is_for(region) and best.guess.is_for(region)

    fitted = fit(items, span_of(region), guess, limits)
    edits = fitted.edit_count() + region.size() - fitted.size()
    if edits >= best.edits or fitted.period() > unit.size { break }
    best = Reading { guess: unchanged(fitted), edits }
    guess = vote(fitted, fitted.period())
    if guess == best.guess { break }
  }

  best
}

inline fn whole_limits<T>(region: Region<T>, max_edits: Size) -> Limits {
  Limits {
    options: Options { max_error_percent: min((100 * max_edits).ceil_div(region.size()), 33) },
    patience: patience_for(region.size()),
    reach: :whole,
  }
}
