// Splits a piece among its neighbors.
//
// A region often stops just short of its last unit's end, and what it leaves is a scrap of a
// repeat. The parts may take a scrap's items, if that's worth its score.
import ./align { Span, progress_of }
import ./options { Options }
import ./piece { Piece, Terms }
import ./region { Region }
import ./row { Revision, Row }
import ./splits { split }

// Returns the parts of the piece just before the place, if it has any that are worth having.
pub fn split_in_row<T: Key + Copy>(items: [T], row: Row<T>, options: Options) -> Revision<T>? {
  proved require row.is_valid(items, options) and row.before.size > 0
  claim never panics
  claim if result is some(revision) { revision.is_for(row, items, options) }

  index = row.before.size - 1
  piece = row.before[index]
  (left, right) =
    (past_scraps(row.before[..index], piece.region), past_scraps(row.after, piece.region))
  wide =
    in_place_of_last(row, try split(items, row.room(left, right, items, options), piece, options))
  gain = row.gain_from(wide)

  // If they only need some of a scrap, they may be better off without it.
  (first, last) = (wide.pieces[0].region, wide.pieces[wide.pieces.size - 1].region)
  is_cut = (wide.left < index and row.before[wide.left].region.start < first.start)
    or (wide.right < row.after.size and row.after[wide.right].region.end > last.end)
  if is_cut or gain < 0 {
    if split(items, row.room(index, row.after.size, items, options), piece, options)
        is some(parts) {
      narrow = in_place_of_last(row, parts)
      if row.gain_from(narrow) >= gain { return narrow }
    }
  }

  if gain >= 0 { wide } else { none }
}

// Replaces the piece just before the place, and any others whose items the parts take.
fn in_place_of_last<T>(row: Row<T>, take parts: List<Piece<T>>) -> Revision<T> {
  require row.before.size > 0, parts.size > 0
  claim identical(result.pieces, old parts)
    and result.left < row.before.size
    and result.right <= row.after.size

  others = row.before[..row.before.size - 1]
  (start, end) = (parts[0].region.start, parts[parts.size - 1].region.end)
  Revision {
    left: others.partition_point(piece => piece.region.end <= start),
    right: row.after.partition_point(piece => piece.region.start >= end),
    pieces: parts,
  }
}

// How many pieces there are without the nearest, which score less than the region and are too small
// to be its parts. Those come to about as many items as it has at most.
fn past_scraps<T>(pieces: [Piece<T>], region: Region<T>) -> Size {
  proved require region.is_in_bounds() and every piece in pieces { piece.region.is_in_bounds() }
  claim never panics
  claim result <= pieces.size

  terms = Terms.for_parts_of(region)
  score = region.score()
  var count = pieces.size, passed = 0
  while count > 0 and passed < region.size() {
    other = pieces[count - 1].region
    if other.score() >= score or terms.allow(progress_of(other.copies), other.period()) { break }

    passed += other.size()
    count -= 1
  }

  count
}
