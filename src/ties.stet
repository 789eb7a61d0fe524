// Settles the borders of regions in a row, where the items match the units on both sides.
//
// Such a border can slide without changing the total score. A region between two of them may only
// keep its last copy if both slide at once, so they aren't settled one at a time.
import ./align { Progress, Span, progress_of }
import ./options { Options }
import ./piece { Piece, total_score }

// Returns the pieces with their borders where they have the most full copies, and then earliest.
// It's none if that's where they are.
pub fn slid<T: Key + Copy>(items: [T], pieces: [Piece<T>], options: Options) -> List<Piece<T>>? {
  shifts = try best_shifts(items, pieces, options)
  if shifts.all(shift => shift == 0) { return none }
  var moved = List<Piece<T>>()
  for index, piece in pieces {
    (first, last) = (shifts[index], shifts[index + 1])
    span = Span { start: piece.region.start + first, end: piece.region.end + last }
    moved.push(try piece.moved(items, span, last, options))
  }

  if merit(moved) > merit(pieces) { moved } else { none }
}

fn merit<T>(pieces: [Piece<T>]) -> (Int, Int, Int) {
  (
    total_score(pieces),
    pieces.sum(piece => piece.region.full_copies()),
    -pieces.sum(piece => piece.region.start + piece.region.end),
  )
}

// A border's `shift`, the most full copies that the pieces before it then have, and which of the
// last border's choices gives that.
data Choice { shift: Int, copies: Int, previous: Size }

// How far each piece's start should move, and then the last one's end.
fn best_shifts<T: Equal + Copy>(items: [T], pieces: [Piece<T>], options: Options) -> List<Int>? {
  var borders: List<List<Choice>> = [[Choice { shift: 0, copies: 0, previous: 0 }]]
  for index, piece in pieces {
    var earliest = 0, latest = 0
    if pieces.get(index + 1) is some(next) and next.region.start == piece.region.end {
      earliest = -next.matches_before(items, piece.region.start)
      latest = piece.matches_after(items, next.region.end)
    }

    borders.push(choices(piece, borders[index], earliest, latest, options))
  }

  var shifts = List<Int>(), chosen: Size = 0
  for _, border in reverse borders {
    choice = try border.get(chosen)
    shifts.push(choice.shift)
    chosen = choice.previous
  }

  shifts.reverse()
  shifts
}

// The shifts of the piece's end that are worth trying. A later one takes items from the next piece,
// so it has to be better for those so far.
fn choices<T>(
  piece: Piece<T>,
  starts: [Choice],
  earliest: Int,
  latest: Int,
  options: Options,
) -> List<Choice> {
  own = progress_of(piece.region.copies)
  var ends = List<Choice>()
  for shift in earliest..=latest {
    var best: Choice? = none
    for previous, start in starts {
      size = Size.of(own.size + shift - start.shift) else continue
      covered = Size.of(own.covered + shift - start.shift) else continue
      if not piece.allows(Progress { ..own, size, covered }, options) { continue }
      copies = start.copies + covered / piece.region.period()
      if copies > (best?.copies else -1) { best = Choice { shift, copies, previous } }
    }

    if best is some(choice) and choice.copies > (ends.last()?.copies else -1) { ends.push(choice) }
  }

  ends
}
