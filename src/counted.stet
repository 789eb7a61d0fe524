// Applies the minimum of copies to pieces that were split and rearranged without it.
import ./align { Direction, Progress, Span, Stride, exact_limits, progress_of, strides }
import ./finish { is_finished }
import ./fit { rotated, span_of, tolerant }
import ./options { Options }
import ./piece { Piece, are_ascending, are_valid, exact_total }
import ./region { Region }
import ./splits { split }
import ./taken { Chosen }

// The pieces that are reported and those that are left out, each in order.
pub data Counted<T> { kept: List<Piece<T>> = [], short: List<Piece<T>> = [] }

// A piece takes and counts the items that it matches in a neighbor with too few copies. If both are
// parts, it's then fenced on that side, so that it never goes on through that neighbor.
pub fn counted<T: Key + Copy>(
  items: [T],
  take pieces: List<Piece<T>>,
  options: Options,
) -> Counted<T> {
  proved require are_valid(pieces, items, options)
  claim never panics
  claim are_valid(result.kept, items, options) and are_valid(result.short, items, options)
  claim every piece in result.kept { is_finished(items, piece.region, options) }
  claim if are_ascending(old pieces) { are_ascending(result.kept) }
  claim if options.min_copies == 2 { identical(result.kept, old pieces) }

  if options.min_copies == 2 { return Counted { kept: pieces } }
  is_enough = pieces.map(piece => piece.has_copies(items, options))
  var found = Counted<T> {}, is_after_short = false
  for index, piece in pieces {
    free = found.kept.last()?.region.end else 0
    is_before_short = is_enough.get(index + 1) == false
    before = pieces[index - Int(is_after_short)]
    after = pieces[index + Int(is_before_short)]
    end = max(after.region.end, piece.region.end)
    room = Span { start: min(max(free, before.region.start), end), end }
    unshared = Span {
      start: min(before.region.end, piece.region.start),
      end: max(after.region.start, piece.region.end),
    }

    var next = with_matches(items, piece, is_enough[index], room, unshared, options)
    if next is none and is_enough[index] and free <= piece.region.start { next = piece }
    if take next is some(kept) {
      found.kept.push(
        kept.fenced(
          is_after_short and before.terms.is_part(),
          is_before_short and after.terms.is_part(),
        )
      )
      is_after_short = false
    } else {
      found.short.push(piece)
      is_after_short = true
    }
  }

  found
}

// The piece as far as it goes in the room, if that's different and has enough copies. It may only
// have edits in the part that's `unshared`. The room may begin inside it.
fn with_matches<T: Key + Copy>(
  items: [T],
  piece: Piece<T>,
  is_enough: Bool,
  room: Span,
  unshared: Span,
  options: Options,
) -> Piece<T>? {
  require piece.region.end <= room.end <= items.size
  proved require piece.is_valid(items, options)
  claim never panics
  claim if result is some(next) {
    next.is_valid(items, options)
      and is_finished(items, next.region, options)
      and room.start <= next.region.start < room.end
  }

  own = span_of(piece.region)
  before = items[min(room.start, own.start)..own.start]
  back = beyond(before, piece, :backward, own.start - unshared.start, options)
  ahead = beyond(items[own.end..room.end], piece, :forward, unshared.end - own.end, options)
  (start, end) = (max(own.start - back.size, room.start), own.end + ahead.size)
  copies = (piece.region.covered() + back.covered + ahead.covered) / piece.region.period()
  if start >= end or (start, end) == (own.start, own.end) or copies < options.min_copies {
    return none
  }

  // More items can't cost it any of its own copies.
  var next = try piece.moved(items, Span { start, end }, ahead.covered, options)
  next.has_passed = is_enough and span_of(next.region).holds(own)
  if next.has_copies(items, options) { next } else { none }
}

// The best way on from one of the piece's ends that has no edit after the first `gap` items. An
// error in its last copy isn't the neighbor's, though the neighbor may have had the items past it.
fn beyond<T: Equal + Copy>(
  items: [T],
  piece: Piece<T>,
  direction: Direction,
  gap: Int,
  options: Options,
) -> Progress {
  proved require piece.region.is_in_bounds()
  claim never panics
  claim result.can_follow(Progress {}, items.size)

  if items.is_empty() { return Progress {} }
  own = progress_of(piece.region.copies)
  unit = rotated(piece.region.unit, if direction is :forward { own.covered } else { 0 })
  limits = if gap > 0 { tolerant(options, own.size) } else { exact_limits }
  var best = Progress {}
  for Stride { end, matched } in strides(items, unit, direction, limits) {
    if end.size - matched > gap or (gap == 0 and end.edits > 0) { break }
    if end.gain() >= best.gain()
        and options.allows_edits(own.edits + end.edits, own.size + end.size) {
      best = end
    }
  }

  best
}

// Which candidates are split while the regions are being chosen. One that the minimum would leave
// out may have a part with more copies than it does. Any other can wait until it's known which
// items are free, but a second search mustn't take back what was left out then.
pub type EarlySplits = no_candidate | short_ones | any_candidate

// Returns the parts that take a candidate's place, if the minimum leaves out it or all of them.
pub fn counted_early<T: Key + Copy>(
  items: [T],
  region: Region<T>,
  chosen: Chosen<T>,
  is_short: Bool,
  early: EarlySplits,
  options: Options,
) -> Counted<T>? {
  require chosen.is_taken.size == items.size
  proved require is_finished(items, region, Options { ..options, min_copies: 2 })
  claim never panics
  claim if result is some(found) {
    are_valid(found.kept, items, options) and are_valid(found.short, items, options)
  }

  is_tried = early is :any_candidate or (early is :short_ones and is_short)
  if not is_tried or region.edit_count() == 0 { return none }
  room = try chosen.free_room(span_of(region))
  found = counted(items, try split(items, room, Piece { region }, options), options)
  if is_short or found.kept.is_empty() { found } else { none }
}
