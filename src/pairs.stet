// Reads a seed as two copies with other items between them.
//
// The seed's period is then longer than the unit, and as a unit it would have less than two copies.
// So the seed's two sides are lined up with each other, and what they don't reach lies between.
import ./align { Direction, Limits, Span, extend, nth }
import ./fit { fit, lies_in, patience_for }
import ./options { Options, max_between }
import ./region { Region, edit_cost }
import ./seeds { Seed }
import ./vote { Guess }

// Returns the two copies as a region, unless they meet or are too far apart to have the score.
pub fn as_pair<T: Key + Copy>(
  items: [T],
  window: Span,
  seed: Seed,
  options: Options,
) -> Region<T>? {
  require seed.is_in(window), window.end <= items.size
  claim never panics
  claim if result is some(region) { lies_in(items, region, window) }

  if seed.size() >= seed.period { return none }
  (before, after) = (items[window.start..seed.start - seed.period], items[seed.end..window.end])
  unmatched = items[seed.end - seed.period..seed.start]

  // No path has this score, so none goes on just to complete a copy.
  loose = Options { max_error_percent: 33, min_score: items.size + 1 }
  limits = Limits { options: loose, patience: patience_for(seed.size()), reach: :gainful }
  ahead = extend(after.first_items(2 * seed.period), unmatched, :forward, limits).progress
  if ahead.covered >= unmatched.size { return none }
  rest = unmatched[ahead.covered..]
  back = extend(before.last_items(2 * seed.period), rest, :backward, limits).progress
  if back.covered >= rest.size { return none }

  between = rest[..rest.size - back.covered]
  size = back.covered + seed.size() + ahead.size
  if between.size > 2 * patience_for(size) + max_between { return none }

  // The copies mustn't meet. If they would, only the better end goes on.
  room = (options.max_period else items.size) - size
  var last = closing(between[..between.size - 1], after[ahead.size..], room, :forward)
  var first = closing(between[1..], before[..before.size - back.size], room, :backward)
  if first.between + last.between >= between.size {
    if first.gain > last.gain { last = Closing {} } else { first = Closing {} }
  }

  // The first copy's items that the second lacks needn't be in the unit, so they cost one less.
  edits = back.edits + ahead.edits
  score = size - (edit_cost - 1) * (between.size + edits) + last.gain + first.gain
  if score < options.min_score { return none }

  start = seed.start - seed.period - back.size - first.outside
  end = seed.end + ahead.size + last.outside
  one = items[start..seed.end - seed.period + ahead.covered + last.between]
  other = items[seed.start - back.covered - first.between..end]
  guess = Guess { unit: if one.size < other.size { copy one } else { copy other }, anchor: end }
  fit(items, window, guess, Limits { options, patience: patience_for(size) })
}

// If two copies have a unit that's just too long, returns one that leaves its end between them.
pub fn clipped<T: Copy>(region: Region<T>, options: Options) -> Guess<T>? {
  proved require region.is_in_bounds()
  claim if result is some(guess) { guess.is_for(region) }

  longest = try options.max_period
  is_just_over = 0 < region.period() - longest <= options.most_between(longest)
  if not is_just_over or region.full_copies() != 2 { return none }
  Guess { unit: copy region.unit[..longest], anchor: region.start }
}

// How many of the items between the copies join one of them, how many outside join the other, and
// what that adds to the score.
data Closing { between: Size = 0, outside: Size = 0, gain: Int = 0 }

// An error near a copy's end stops an extension, but each item that's left between the copies is an
// edit too. So an error there is free unless it takes in an extra item, and each match saves an
// edit. The unit has `room` for this many more items.
fn closing<T: Equal>(between: [T], outside: [T], room: Int, direction: Direction) -> Closing {
  claim result.between <= between.size and result.outside <= outside.size
  claim 0 <= result.gain <= edit_cost * outside.size

  // For each count of the items between, the gain from lining those up with the ones taken so far.
  var gains = List.filled(between.size + 1, 0), best = Closing {}
  for taken in 0..min(outside.size, edit_cost * between.size) {
    invariant every gain in gains { gain.abs() <= edit_cost * taken }

    var diagonal = gains[0]
    gains[0] -= edit_cost - 1
    for index in 0..between.size {
      invariant every gain in gains { gain.abs() <= edit_cost * (taken + 1) }
      invariant every i in index + 1..gains.size { gains[i].abs() <= edit_cost * taken }
      invariant diagonal.abs() <= edit_cost * taken

      is_match = nth(between, index, direction) == nth(outside, taken, direction)
      paired = diagonal + if is_match { edit_cost } else { 0 }
      diagonal = gains[index + 1]
      gains[index + 1] = max(paired, max(gains[index], diagonal - (edit_cost - 1)))
      if gains[index + 1] > best.gain and min(index, taken) < room {
        best = Closing { between: index + 1, outside: taken + 1, gain: gains[index + 1] }
      }
    }
  }

  best
}
