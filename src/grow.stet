// Grows a seed into a region, by aligning and voting in turn.
import ./align { Direction, Limits, Progress, Reach, Span, extend, progress_of }
import ./cuts { has_better_cut }
import ./finish { is_finished, passes }
import ./fit { fit, lies_in, patience_for, realign, refit, rotated, span_of, tolerant, unchanged }
import ./multiples { score_to_beat, shorter_reading }
import ./options { Options }
import ./pairs { as_pair, clipped }
import ./region { Region, max_total }
import ./seeds { Seed }
import ./vote { Guess, correction, max_votes, shortened, vote }

// Unrelated items seldom reach even half of this score.
const beyond_chance = 32

// A seed is clear if it matches for a whole period, though a short unit has to match for the first
// of these sizes, and a long one only for the second.
const clear_match = 8
const clear_match_in_long_unit = 24

// The outcome of a quick look around a seed. `passed` is the stretch that matched the items a
// period before it.
pub data Probe { is_promising: Bool, passed: Span }

// Most seeds are chance matches. This rejects them in time that doesn't depend on the period.
pub fn probe<T: Equal>(items: [T], window: Span, seed: Seed, options: Options) -> Probe {
  require seed.is_in(window), window.end <= items.size
  claim window.holds(result.passed)

  Seed { period, start, end } = seed
  loose = loosened(options)
  near = surroundings(window, seed, loose)
  limits = Limits { options: loose, patience: patience_for(seed.size()) }
  exact = Progress { size: period + seed.size(), covered: period + seed.size() }
  first = start - period
  back = extend(items[near.start..first], items[first..start], :backward, limits, exact).progress
  both = extend(items[end..near.end], items[end - period..end], :forward, limits, back).progress

  // The seed's own copy has errors too, so a real repeat can fall well short until it's voted on.
  Probe {
    is_promising: 2 * both.covered >= 3 * period and 2 * (both.gain() - period) >= loose.min_score,
    passed: Span { start: start - (back.size - exact.size), end: end + both.size - back.size },
  }
}

// Returns the best region that the seed leads to, which the options may or may not accept.
pub fn grow<T: Key + Copy>(items: [T], window: Span, seed: Seed, options: Options) -> Region<T> {
  require seed.is_in(window), window.end <= items.size
  claim lies_in(items, result, window)

  guess = first_guess(items, seed)
  patience = patience_for(seed.size())
  is_enough = seed.size() >= options.min_score and seed.size() >= seed.period
  first = if is_enough {
    fit(items, window, guess, Limits { options, patience })
  } else {
    loose = loosened(options)
    rough =
      fit(items, surroundings(window, seed, loose), guess, Limits { options: loose, patience })
    refit(items, window, rough, vote(rough, rough.period()), options)
  }

  refine(items, window, first, options)
}

// Whether a clear seed's region has strayed into a similar neighbor. Aligning can go back through
// the neighbor and find too many errors to return, and voting can end up with the neighbor's unit.
pub fn has_strayed<T>(region: Region<T>, seed: Seed, options: Options) -> Bool {
  is_clear = seed.size() >= seed.period.clamp(clear_match, clear_match_in_long_unit)
  is_elsewhere = region.end <= seed.start - seed.period or region.start >= seed.end
  is_too_long = region.period() > (options.max_period else region.period())
  is_clear and (is_elsewhere or is_too_long)
}

// Grows a seed in a way that can't stray as far: it never goes back from the seed, and takes no
// loose first look.
pub fn grow_onward<T: Key + Copy>(
  items: [T],
  window: Span,
  seed: Seed,
  options: Options,
) -> Region<T> {
  require seed.is_in(window), window.end <= items.size
  claim lies_in(items, result, window)

  onward = Span { ..window, start: seed.start - seed.period }
  limits = Limits { options, patience: patience_for(seed.size()) }
  refine(items, onward, fit(items, onward, first_guess(items, seed), limits), options)
}

// Grows a seed as two copies with other items between them, if it can be read that way.
pub fn grow_pair<T: Key + Copy>(
  items: [T],
  window: Span,
  seed: Seed,
  options: Options,
) -> Region<T>? {
  require seed.is_in(window), window.end <= items.size
  claim if result is some(region) { lies_in(items, region, window) }

  refine(items, window, try as_pair(items, window, seed, options), options)
}

inline fn first_guess<T: Copy>(items: [T], seed: Seed) -> Guess<T> {
  Guess { unit: copy items[seed.end - seed.period..seed.end], anchor: seed.end }
}

// Improves a first alignment, by voting on its unit and by trying shorter periods.
fn refine<T: Key + Copy>(
  items: [T],
  window: Span,
  take first: Region<T>,
  options: Options,
) -> Region<T> {
  proved require lies_in(items, first, window)
  claim lies_in(items, result, window)

  var best = settle(items, window, first, options)
  if (shortened(best, options.max_period) else clipped(best, options)) is some(guess) {
    next = settle(items, window, refit(items, window, best, guess, options), options)
    if is_better(next, best, options) and can_stand_for(next, best) { best = next }
  }

  var shorter = with_shorter_period(items, best, options) else return best
  var period = best.period()
  loop {
    invariant lies_in(items, shorter, window)

    // Voting can lengthen a unit again, and this loop only ends if the period keeps falling.
    settled = settle(items, window, shorter, options)
    if settled.period() < period { shorter = settled }
    period = shorter.period()
    shorter = with_shorter_period(items, shorter, options) else break
  }

  better_between(items, best, shorter, options) else shorter
}

// Takes in more of the room around a region, where that raises its score. The unit stays unless
// it's outvoted, since a looser vote could hand the region to a neighbor's.
pub fn widen<T: Key + Copy>(
  items: [T],
  room: Span,
  edit region: Region<T>,
  options: Options,
  reach: Reach,
) {
  from items

  proved require is_finished(items, region, options) and lies_in(items, region, room)
  claim is_finished(items, region, options) and lies_in(items, region, room)
  claim reach is :cautious or span_of(region).holds(span_of(old region))

  // In a second round, the start can use errors that the new end has to spare. More rounds would
  // creep through a neighbor a few copies at a time, and each one aligns the whole region.
  for _ in 0..2 {
    region = wider(items, room, region, options, reach) else break
  }
}

fn wider<T: Key + Copy>(
  items: [T],
  room: Span,
  region: Region<T>,
  options: Options,
  reach: Reach,
) -> Region<T>? {
  proved require is_finished(items, region, options) and lies_in(items, region, room)
  claim never panics
  claim if result is some(next) {
    is_finished(items, next, options) and lies_in(items, next, room)
  }

  claim if result is some(next) { reach is :cautious or span_of(next).holds(span_of(region)) }

  patience = patience_for(if reach is :cautious { 0 } else { region.size() })
  limits = Limits { options, patience, reach }
  own = progress_of(region.copies)

  // The best way past an end can line that end's last full copy up differently, so the final look
  // aligns it again.
  (first, last) = if reach is :cautious {
    (0, region.copies.size)
  } else {
    (1, region.full_copies() - 1)
  }

  proof copies_split(region, first, last)
  head = progress_of(region.copies[..first])
  tail = progress_of(region.copies[last..])
  before = items[room.start..region.start + head.size]
  back = further(before, region.unit, :backward, limits, own, head)
  onward = rotated(region.unit, own.covered - tail.covered)
  both = further(items[region.end - tail.size..room.end], onward, :forward, limits, back, tail)
  if both == own { return none }

  prove room.start <= region.start - (back.size - own.size) <= region.start + head.size
  prove region.end - tail.size <= region.end + both.size - back.size <= room.end
  span = Span {
    start: region.start - (back.size - own.size),
    end: region.end + both.size - back.size,
  }

  covered = own.covered + both.covered - back.covered
  guess = Guess { unit: rotated(region.unit, covered), anchor: span.end }
  widened = realign(items, span, region, guess, options)
  if not span_of(widened).holds(span_of(region)) { return none }

  // Mending can give up a few items. After the final look, nothing would search those again.
  var next = mend(items, widened, options)
  if not outscores(next, region) { return none }
  if simplified(items, next, options) is some(shorter) { next = shorter }
  is_in_place =
    room.holds(span_of(next)) and (reach is :cautious or span_of(next).holds(span_of(region)))
  if is_in_place and passes(items, next, options) { next } else { none }
}

// Reads a span that's known to suit a unit as a region, which may give up a few of its items.
pub fn read_as<T: Key + Copy>(
  items: [T],
  span: Span,
  guess: Guess<T>,
  options: Options,
) -> Region<T>? {
  require guess.unit.size > 0, span.start <= guess.anchor <= span.end <= items.size
  claim never panics
  claim if result is some(region) {
    is_finished(items, region, options) and lies_in(items, region, span)
  }

  region = read_roughly(items, span, guess, options)
  if not passes(items, region, options) { return none }
  shorter = simplified(items, region, options) else return region
  if span.holds(span_of(shorter)) { shorter } else { none }
}

// The same, though the options may not accept it, and its period may be a needless multiple.
pub fn read_roughly<T: Key + Copy>(
  items: [T],
  span: Span,
  guess: Guess<T>,
  options: Options,
) -> Region<T> {
  require guess.unit.size > 0, span.start <= guess.anchor <= span.end <= items.size
  claim never panics
  claim lies_in(items, result, span)

  mend(items, fit(items, span, guess, tolerant(options, span.size())), options)
}

// The copies before `first` and those from `last` on are together no more than the whole region.
proof fn copies_split<T>(region: Region<T>, first: Int, last: Int) {
  require region.is_in_bounds() and 0 <= first <= last <= region.copies.size

  spec head = region.copies[..first]
  spec tail = region.copies[last..]
  claim 0 <= head.sum(piece => piece.end - piece.start)
    and 0 <= tail.sum(piece => piece.end - piece.start)
  claim head.sum(piece => piece.end - piece.start) + tail.sum(piece => piece.end - piece.start)
    <= region.end - region.start
  claim head.sum(piece => piece.covers) + tail.sum(piece => piece.covers)
    <= region.copies.sum(piece => piece.covers)
  claim head.sum(piece => piece.edits.size) + tail.sum(piece => piece.edits.size)
    <= region.copies.sum(piece => piece.edits.size)
}

// Extends what's known, if that raises its gain. The items begin with the part that's `redone`.
fn further<T: Equal>(
  items: [T],
  unit: [T],
  direction: Direction,
  limits: Limits,
  known: Progress,
  redone: Progress,
) -> Progress {
  require unit.size > 0, known.is_under(4 * max_total)
  require redone.size <= known.size, redone.covered <= known.covered, redone.edits <= known.edits
  claim result == known or result.can_follow(known.less(redone), items.size)

  reached = extend(items, unit, direction, limits, known.less(redone)).progress
  if reached.gain() > known.gain() { reached } else { known }
}

// Votes and aligns again for as long as that improves the region.
fn settle<T: Key + Copy>(
  items: [T],
  window: Span,
  take region: Region<T>,
  options: Options,
) -> Region<T> {
  proved require lies_in(items, region, window)
  claim never panics
  claim lies_in(items, result, window)

  var best = region
  for _ in 0..max_votes {
    guess = vote(best, best.period())
    var next = refit(items, window, best, guess, options)
    if not is_better(next, best, options) {
      bolder = vote(best, best.period(), :quarter)
      if bolder == guess { break }
      next = refit(items, window, best, bolder, options)
      if not is_better(next, best, options) { break }
    }

    best = next
  }

  if options.accepts(best) { mend(items, best, options) } else { best }
}

// A vote tries several changes at once, so a sure one can be turned down along with a doubtful one,
// and so can better ends. This makes only the sure changes, even if the region then has to shrink.
fn mend<T: Key + Copy>(items: [T], take region: Region<T>, options: Options) -> Region<T> {
  proved require region.is_sound(items)
  claim never panics
  claim lies_in(items, result, span_of(old region))

  // Each pass shortens the region or raises its score, so the loop ends.
  var best = region
  while remedy(best, options) is some(guess) {
    next = realign(items, span_of(best), best, guess, options)
    if next.size() >= best.size() and not outscores(next, best) { break }
    best = next
  }

  best
}

// If the region is outvoted or would be better cut, returns the unit to align it with again.
fn remedy<T: Key + Copy>(region: Region<T>, options: Options) -> Guess<T>? {
  proved require region.is_in_bounds()
  claim if result is some(guess) { guess.is_for(region) }

  if correction(region, options.max_period) is some(guess) { return guess }
  if has_better_cut(region, options) { unchanged(region) } else { none }
}

// Returns an explanation of the region's own items that's about as good, and whose period divides
// the region's. If the options don't accept the region, it's the best explanation that they do.
fn with_shorter_period<T: Key + Copy>(
  items: [T],
  region: Region<T>,
  options: Options,
) -> Region<T>? {
  proved require region.is_sound(items)
  claim never panics
  claim if result is some(shorter) { lies_in(items, shorter, span_of(region)) }

  own = span_of(region)
  var best: Region<T>? = none
  for period in 1..=region.period() / 2 {
    invariant if best is some(earlier) { lies_in(items, earlier, own) }

    if region.period() % period != 0 { continue }
    shorter = folded(items, region, period, options)
    if shorter.period() >= region.period() or not options.accepts(shorter) { continue }
    if options.accepts(region) {
      if region.score() <= score_to_beat(shorter) { return shorter }
    } else if can_stand_for(shorter, region) {
      if best is not some(earlier) or shorter.score() > score_to_beat(earlier) { best = shorter }
    }
  }

  best
}

// What the region's own items come to if its copies vote on a unit whose size divides its period.
fn folded<T: Key + Copy>(
  items: [T],
  region: Region<T>,
  period: Size,
  options: Options,
) -> Region<T> {
  require period > 0, region.period() % period == 0
  proved require region.is_sound(items)
  claim lies_in(items, result, span_of(region))

  own = span_of(region)
  settle(items, own, refit(items, own, region, vote(region, period), options), options)
}

// A multiple gives way by one chain of its divisors, such as 30, 10 and 5. This returns the best of
// those between the chain's ends, such as 15, that's clearly better and needn't give way itself.
fn better_between<T: Key + Copy>(
  items: [T],
  multiple: Region<T>,
  shortest: Region<T>,
  options: Options,
) -> Region<T>? {
  proved require multiple.is_sound(items) and shortest.is_in_bounds()
  claim never panics
  claim if result is some(region) {
    is_finished(items, region, options) and lies_in(items, region, span_of(multiple))
  }

  var best: Region<T>? = none, to_beat = score_to_beat(shortest)
  for period in shortest.period() + 1..=multiple.period() / 2 {
    invariant if best is some(region) {
      is_finished(items, region, options) and lies_in(items, region, span_of(multiple))
    }

    // A divisor needs as many edits as its multiple, so all that it can save is the unit's size.
    if multiple.score() + multiple.period() - period <= to_beat { break }
    if multiple.period() % period != 0 { continue }
    next = folded(items, multiple, period, options)
    if next.score() <= to_beat or next.period() >= multiple.period() { continue }
    if passes(items, next, options) and gives_way_to(items, next, options) is none {
      to_beat = score_to_beat(next)
      best = next
    }
  }

  best
}

// Searches harder for a shorter period that the region has to give way to. That's too slow for
// every seed, so it's for the regions that would be reported.
pub fn simplified<T: Key + Copy>(items: [T], region: Region<T>, options: Options) -> Region<T>? {
  proved require region.is_sound(items) and region.start < region.end
  claim never panics
  claim if result is some(shorter) { is_finished(items, shorter, options) }

  var shorter = try gives_way_to(items, region, options)
  while gives_way_to(items, shorter, options) is some(next) { shorter = next }

  better_between(items, region, shorter, options) else shorter
}

// The first period that divides the region's and explains all of its items about as well.
fn gives_way_to<T: Key + Copy>(items: [T], region: Region<T>, options: Options) -> Region<T>? {
  proved require region.is_sound(items) and region.start < region.end
  claim never panics
  claim if result is some(shorter) { is_finished(items, shorter, options) }

  own = span_of(region)
  for period in 1..=region.period() / 2 {
    if region.period() % period != 0 { continue }
    guess = shorter_reading(items, region, period, options) else continue

    // A bolder vote could lengthen the unit again.
    shorter = mend(items, realign(items, own, region, guess, options), options)
    if shorter.period() < region.period() and passes(items, shorter, options) { return shorter }
  }

  none
}

// Whether a reading has enough of the items to replace a region that the options don't accept. A
// scrap has seeds of its own, and if it lost here, all between it and this seed would be searched
// again.
fn can_stand_for<T>(reading: Region<T>, region: Region<T>) -> Bool {
  2 * reading.size() >= region.size()
}

fn outscores<T>(a: Region<T>, b: Region<T>) -> Bool {
  proved require a.is_in_bounds() and b.is_in_bounds()

  a.score() > b.score()
}

// The score counts the unit's size, so of two units that need the same edits, the shorter is
// better.
inline fn is_better<T>(a: Region<T>, b: Region<T>, options: Options) -> Bool {
  (options.accepts(a), a.score(), -a.period(), a.size())
    > (options.accepts(b), b.score(), -b.period(), b.size())
}

// Enough of the window around a seed to hold a few copies, and to reach the score that's asked for.
inline fn surroundings(window: Span, seed: Seed, options: Options) -> Span {
  margin = 2 * (seed.period + options.min_score) + 32
  Span {
    start: max(seed.start - seed.period - margin, window.start),
    end: min(seed.end + margin, window.end),
  }
}

// What to ask of a first look, which uses one copy as the unit. Two copies differ from each other
// about twice as much as each does from their consensus, so the look allows more errors, and only
// has to go far enough to rule out chance.
fn loosened(options: Options) -> Options {
  Options {
    max_error_percent: min(2 * options.max_error_percent, 33),
    min_score: min(options.min_score, beyond_chance),
  }
}
