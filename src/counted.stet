// Applies the minimum of copies to a region's parts, once it has been split without that.
import ./align { Span }
import ./fit { span_of }
import ./options { Options }
import ./piece { Piece, has_copies }
import ./region { Region }
import ./splits { split }
import ./taken { Chosen }

// The parts that are reported and those that are left out, each in order.
pub data Counted<T> { kept: List<Piece<T>> = [], short: List<Piece<T>> = [] }

// A part takes and counts the items that it matches in a neighbor with too few copies. It's then
// fenced on that side, so that it never goes on through that neighbor.
pub fn counted<T: Key + Copy>(
  items: [T],
  take parts: List<Piece<T>>,
  options: Options,
) -> Counted<T> {
  if options.min_copies == 2 { return Counted { kept: parts } }
  is_enough = parts.map(part => has_copies(items, part.region, options))
  var found = Counted<T> {}, is_after_short = false
  for index, part in parts {
    own = span_of(part.region)
    free = found.kept.last()?.region.end else 0
    var start = max(own.start, free), end = own.end
    if is_after_short and free < own.start {
      start -= part.matches_before(items, max(free, parts[index - 1].region.start))
    }

    is_before_short = is_enough.get(index + 1) == false
    if is_before_short {
      end += part.matches_after(items, parts[index + 1].region.end)
    }

    var next: Piece<T>? = none
    most = (part.region.covered() + own.start - start + end - own.end) / part.region.period()
    if start < end and most >= options.min_copies and (start, end) != (own.start, own.end) {
      next = part.moved(items, Span { start, end }, end - own.end, options)
    }

    if next is none and is_enough[index] and free <= own.start { next = part }
    if take next is some(piece) {
      found.kept.push(piece.fenced(is_after_short, is_before_short))
      is_after_short = false
    } else {
      found.short.push(part)
      is_after_short = true
    }
  }

  found
}

// Returns the parts that take a candidate's place while the regions are being chosen. That's if the
// minimum would leave it out, since a part may have more copies than it does. Any other split can
// wait until it's known which items are free. But a `retry` mustn't take back what was left out
// then.
pub fn counted_early<T: Key + Copy>(
  items: [T],
  region: Region<T>,
  chosen: Chosen<T>,
  is_short: Bool,
  is_retry: Bool,
  options: Options,
) -> Counted<T>? {
  if not options.split_compounds or options.min_copies == 2 or region.edit_count() == 0 {
    return none
  }

  if not is_short and not is_retry { return none }
  room = try chosen.free_room(span_of(region))
  found = counted(items, try split(items, room, Piece { region }, options), options)
  if is_short or found.kept.is_empty() { found } else { none }
}
