// Decides between a period and its multiple.
import ./align { Limits }
import ./fit { fit, patience_for, rotated, span_of, unchanged }
import ./options { Options }
import ./region { Region, edit_cost, max_total }
import ./vote { Guess, max_votes, vote }

// How many pieces of a longer unit are tried as the shorter one.
const max_pieces = 8

// The score that a longer period has to exceed to replace this region. A long unit can be fitted to
// some of the noise, so it has to pay for its size and then save a quarter of the edits too.
pub inline fn score_to_beat<T>(region: Region<T>) -> Int {
  region.score() + edit_cost * region.edit_count() / 4
}

// Looks for a unit of this size that explains every item of the region about as well as its own.
// That can hold even if the unit's best stretch doesn't, since that has fewer edits to be saved.
pub fn shorter_reading<T: Key + Copy>(
  items: [T],
  region: Region<T>,
  period: Size,
  options: Options,
) -> Guess<T>? {
  require period > 0, region.period() % period == 0, region.start < region.end
  proved require region.is_sound(items)
  claim never panics
  claim if result is some(guess) { guess.is_for(region) }

  // A shorter unit differs from nearly every copy that has no edits.
  allowed = most_edits(region, period, options)
  if region.full_copies() - region.edit_count() - 1 > allowed or allowed < 0 { return none }

  // Voting can get stuck on a unit that's nearly good enough, and then it starts again from others.
  nearly = allowed + 2 * allowed.isqrt() + 2
  voted = read_whole(items, region, vote(region, period).unit, nearly)
  if voted.edits <= allowed { return voted.guess }
  if voted.edits > nearly { return none }
  var tried = List<List<T>>()
  for index in 0..max_pieces {
    piece = copy rotated(region.unit, index * region.period() / max_pieces)[..period]
    if tried.has(piece) { continue }
    reading = read_whole(items, region, piece, nearly)
    if reading.edits <= allowed { return reading.guess }
    tried.push(piece)
  }

  none
}

// The most edits with which this period would meet the options over all of the region's items, and
// the region's score wouldn't beat it.
inline fn most_edits<T>(region: Region<T>, period: Size, options: Options) -> Int {
  to_stand = 4 * (edit_cost * region.edit_count() + region.period() - period) / (3 * edit_cost)
  within_limit = region.size() * options.max_error_percent / 100
  with_score = (region.size() - period - options.min_score).floor_div(edit_cost)
  min(to_stand, min(within_limit, with_score))
}

// A unit, and how many edits make all of a region's items from it.
data Reading<T> { guess: Guess<T>, edits: Int }

// Improves the unit by voting, as long as that saves edits and doesn't lengthen it. An alignment
// gives up once it's on course for more than `max_edits`.
fn read_whole<T: Key + Copy>(
  items: [T],
  region: Region<T>,
  unit: [T],
  max_edits: Size,
) -> Reading<T> {
  require unit.size > 0, region.start < region.end, max_edits <= max_total
  proved require region.is_sound(items)
  claim result.guess.is_for(region)

  limits = Limits {
    options: Options { max_error_percent: min((100 * max_edits).ceil_div(region.size()), 33) },
    patience: patience_for(region.size()),
    reach: :whole,
  }

  var guess = Guess { unit: copy unit, anchor: region.end }
  var best = Reading { guess, edits: region.size() }
  for _ in 0..max_votes {
    invariant guess.is_for(region) and best.guess.is_for(region)

    fitted = fit(items, span_of(region), guess, limits)
    edits = fitted.edit_count() + region.size() - fitted.size()
    if edits >= best.edits or fitted.period() > unit.size { break }
    best = Reading { guess: unchanged(fitted), edits }
    guess = vote(fitted, fitted.period())
    if guess == best.guess { break }
  }

  best
}
