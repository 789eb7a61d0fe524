// Splits a region where its unit changes.
//
// A plan only counts the edits that its tracks list. Each of its parts then has to be read as an
// ordinary region, and may come out differently, so it's these parts that have to beat the whole.
import ./align { Span }
import ./fit { span_of, unchanged }
import ./grow { read_as }
import ./options { Options }
import ./piece { Piece, Terms, are_valid, part_charge, total_score }
import ./plans { Stretch, Worth, best_plan }
import ./region { Region }
import ./ties { slid }
import ./tracks { Track, are_tracks, find_tracks }
import ./units { is_same_unit, unit_numbers }

// If a plan falls short, the tracks that let it down are dropped for the next. The last has only
// exact tracks, so that noisy ones can't hide a split into exact repeats.
const max_plans = 3

// Returns the best parts for the piece, if they beat it. They may take in any of the room that's
// inside its fence, and may have fewer copies than the minimum.
pub fn split<T: Key + Copy>(
  items: [T],
  free: Span,
  whole: Piece<T>,
  options: Options,
) -> List<Piece<T>>? {
  require free.end <= items.size
  proved require whole.is_valid(items, options) and whole.is_in(free)
  claim never panics
  claim if result is some(parts) { are_valid(parts, items, options) and parts.size >= 2 }

  region = whole.region
  room = whole.within_fence(free)
  terms = Terms { ..Terms.for_parts_of(region), fence: whole.terms.fence }
  if room.size() < 2 * terms.least_size { return none }
  any_repeat = options.any_repeat()
  tracks = find_tracks(items, room, region, any_repeat)
  score = rival_score(items, tracks, region, options)
  parts = try best_parts(items, tracks, span_of(region), score, terms, any_repeat)
  slid(items, parts, options) else parts
}

// The region's score, as a rule. But it may be a loop inside a better repeat that has too few
// copies. Any stretch of that would then make a part, though a lower minimum gives no split. So the
// parts have to beat its score.
fn rival_score<T: Key + Copy>(
  items: [T],
  tracks: [Track<T>],
  region: Region<T>,
  options: Options,
) -> Int {
  proved require region.is_in_bounds() and are_tracks(tracks, items.size)
  claim never panics

  var best = region.score()
  if options.min_copies == 2 { return best }
  for track in tracks {
    span = track.span()
    if track.unit.size < 2 * region.period() or track.score_in(span) <= best { continue }
    outer = read_as(items, span, track.guess_at(span.end), options.any_repeat()) else continue
    if outer.full_copies() < options.min_copies { best = max(best, outer.score()) }
  }

  best
}

// The parts with the highest total after their charges, if that's over the score.
fn best_parts<T: Key + Copy>(
  items: [T],
  take all: List<Track<T>>,
  whole: Span,
  score: Int,
  terms: Terms,
  options: Options,
) -> List<Piece<T>>? {
  proved require are_tracks(all, items.size)
  claim never panics
  claim if result is some(parts) { are_valid(parts, items, options) and parts.size >= 2 }

  var tracks = all, best: List<Piece<T>>? = none
  var to_beat = Worth { total: i128(score) - part_charge, parts: 1 }
  for attempt in 1..=max_plans {
    if attempt == max_plans { tracks.retain(track => track.is_exact()) }
    (stretches, planned) = best_plan(tracks, whole, terms, options) else break
    if not planned.beats(to_beat) { break }

    var failed = Set<Size>()
    parts = with_units_apart(
      items,
      read_plan(items, tracks, stretches, terms, edit failed, options),
      options,
    )
    worth = Worth { total: total_score(parts) - part_charge * parts.size, parts: parts.size }
    if parts.size >= 2 and worth.beats(to_beat) {
      to_beat = worth
      best = parts
    }

    if not planned.beats(to_beat) { break }
    tracks = without(tracks, failed, proof_only(items.size))
  }

  best
}

// Reads each stretch as a part. Where that doesn't have the planned score, its track has `failed`.
fn read_plan<T: Key + Copy>(
  items: [T],
  tracks: [Track<T>],
  stretches: [Stretch],
  terms: Terms,
  edit failed: Set<Size>,
  options: Options,
) -> List<Piece<T>> {
  proved require are_tracks(tracks, items.size)
    and every stretch in stretches { stretch.is_on(tracks) }
  claim never panics
  claim are_valid(result, items, options)

  var parts = List<Piece<T>>()
  for stretch in stretches {
    invariant are_valid(parts, items, options)

    track = tracks[stretch.track]
    start = max(stretch.span.start, parts.last()?.region.end else 0)
    if start >= stretch.span.end { continue }
    span = Span { start, end: stretch.span.end }
    var part = terms.read(items, span, track.guess_at(span.end), options)
    if not is_as_planned(part, track, span) {
      if longer_part(items, track, span, terms, options) is some(longer) {
        part = longer
      } else {
        failed.add(stretch.track)
      }
    }

    if take part is some(piece) { parts.push(piece) }
  }

  parts
}

inline fn is_as_planned<T>(part: Piece<T>?, track: Track<T>, span: Span) -> Bool {
  part is some(piece) and piece.region.score() >= track.score_in(span)
}

// Of borders that tie, a plan has the earliest. An exact part may need some of the items that it
// shares with the next, to be clearly better than a shorter period. This takes as few as it can.
fn longer_part<T: Key + Copy>(
  items: [T],
  track: Track<T>,
  span: Span,
  terms: Terms,
  options: Options,
) -> Piece<T>? {
  require span.start < span.end, track.span().holds(span), track.end() <= items.size
  claim never panics
  claim if result is some(part) { part.is_valid(items, options) }

  if not track.is_exact() { return none }
  var best: Piece<T>? = none, too_early = span.end, end = track.end(), latest = track.end()
  while too_early < end {
    longer = Span { ..span, end }
    part = terms.read(items, longer, track.guess_at(end), options)
    if is_as_planned(part, track, longer) {
      best = part
      latest = end
    } else {
      too_early = end
    }

    end = (too_early + latest) / 2
  }

  best
}

// Makes one part of each row that has the same unit, or else keeps the best of that row.
fn with_units_apart<T: Key + Copy>(
  items: [T],
  take parts: List<Piece<T>>,
  options: Options,
) -> List<Piece<T>> {
  proved require are_valid(parts, items, options)
  claim never panics
  claim are_valid(result, items, options)

  units = unit_numbers(parts.map(part => part.region.unit))
  var apart = List<Piece<T>>(), first: Size = 0
  for last in 0..parts.size {
    invariant first <= last and are_valid(apart, items, options)

    if units.get(last + 1) == units[last] { continue }
    var best = parts[first]
    for part in parts[first..=last] {
      invariant best.is_valid(items, options)

      if part.region.score() > best.region.score() { best = part }
    }

    if first < last and joined(items, parts[first], parts[last], options) is some(one) {
      if one.region.score() > best.region.score()
          and is_same_unit(one.region.unit, best.region.unit) {
        best = one
      }
    }

    apart.push(best)
    first = last + 1
  }

  apart
}

// Reads two pieces with the same unit as one, along with the items between them.
pub fn joined<T: Key + Copy>(
  items: [T],
  left: Piece<T>,
  right: Piece<T>,
  options: Options,
) -> Piece<T>? {
  proved require left.is_valid(items, options) and right.is_valid(items, options)
  claim never panics
  claim if result is some(one) { one.is_valid(items, options) }

  if right.region.start < left.region.end { return none }
  both = Span { start: left.region.start, end: right.region.end }
  if left.within_fence(both) != both or right.within_fence(both) != both { return none }
  terms = Terms {
    least_size: max(left.terms.least_size, right.terms.least_size),
    fence: Span {
      start: min(left.terms.fence.start, both.start),
      end: max(right.terms.fence.end, both.end),
    },
  }

  terms.read(items, both, unchanged(right.region), options)
}

fn without<T>(
  take tracks: List<Track<T>>,
  indexes: Set<Size>,
  item_count: ProofOnly<Int>,
) -> List<Track<T>> {
  proved require are_tracks(tracks, item_count)
  claim are_tracks(result, item_count)

  var rest = List<Track<T>>()
  for index, track in take tracks {
    if not indexes.has(index) { rest.push(track) }
  }

  rest
}
