// Applies the minimum of copies to pieces that were split and rearranged without it.
import ./align { Span }
import ./fit { span_of }
import ./options { Options }
import ./piece { Piece }
import ./region { Region }
import ./splits { split }
import ./taken { Chosen }

// The pieces that are reported and those that are left out, each in order.
pub data Counted<T> { kept: List<Piece<T>> = [], short: List<Piece<T>> = [] }

// A piece takes and counts the items that it matches in a neighbor with too few copies. If both are
// parts, it's then fenced on that side, so that it never goes on through that neighbor.
pub fn counted<T: Key + Copy>(
  items: [T],
  take pieces: List<Piece<T>>,
  options: Options,
) -> Counted<T> {
  if options.min_copies == 2 { return Counted { kept: pieces } }
  is_enough = pieces.map(piece => piece.has_copies(items, options))
  var found = Counted<T> {}, is_after_short = false
  for index, piece in pieces {
    free = found.kept.last()?.region.end else 0
    is_before_short = is_enough.get(index + 1) == false
    before = pieces[index - Int(is_after_short)]
    after = pieces[index + Int(is_before_short)]
    room = Span { start: max(free, before.region.start), end: after.region.end }
    var next = with_matches(items, piece, room, options)
    if next is none and is_enough[index] and free <= piece.region.start { next = piece }
    if take next is some(kept) {
      found.kept.push(
        kept.fenced(
          is_after_short and before.terms.is_part(),
          is_before_short and after.terms.is_part(),
        )
      )
      is_after_short = false
    } else {
      found.short.push(piece)
      is_after_short = true
    }
  }

  found
}

// The piece as far as it matches in the room, if that's different and has enough copies. The room
// may begin inside it.
fn with_matches<T: Key + Copy>(
  items: [T],
  piece: Piece<T>,
  room: Span,
  options: Options,
) -> Piece<T>? {
  own = span_of(piece.region)
  start = if room.start < own.start {
    own.start - piece.matches_before(items, room.start)
  } else {
    room.start
  }

  end = own.end + piece.matches_after(items, room.end)
  copies = (piece.region.covered() + end - start - own.size()) / piece.region.period()
  if start >= end or (start, end) == (own.start, own.end) or copies < options.min_copies {
    return none
  }

  next = try piece.moved(items, Span { start, end }, end - own.end, options)
  if next.has_copies(items, options) { next } else { none }
}

// Returns the parts that take a candidate's place while the regions are being chosen. That's if the
// minimum would leave it out, since a part may have more copies than it does. Any other split can
// wait until it's known which items are free. But a `retry` mustn't take back what was left out
// then.
pub fn counted_early<T: Key + Copy>(
  items: [T],
  region: Region<T>,
  chosen: Chosen<T>,
  is_short: Bool,
  is_retry: Bool,
  options: Options,
) -> Counted<T>? {
  if not options.split_compounds or options.min_copies == 2 or region.edit_count() == 0 {
    return none
  }

  if not is_short and not is_retry { return none }
  room = try chosen.free_room(span_of(region))
  found = counted(items, try split(items, room, Piece { region }, options), options)
  if is_short or found.kept.is_empty() { found } else { none }
}
