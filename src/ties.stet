// Settles the borders of regions in a row, where the items match the units on both sides.
//
// Such a border can slide without changing the total score. A region between two of them may only
// keep its last copy if both slide at once, so they aren't settled one at a time.
import ./align { Progress, Span, progress_of }
import ./options { Options }
import ./piece { Piece, total_score }

// Returns the pieces with their borders where they have the most full copies, and then earliest.
// Before that, as many as possible get the minimum. It's none if nothing moves.
pub fn slid<T: Key + Copy>(items: [T], pieces: [Piece<T>], options: Options) -> List<Piece<T>>? {
  shifts = try best_shifts(items, pieces, options)
  if shifts.all(shift => shift == 0) { return none }
  var moved = List<Piece<T>>()
  for index, piece in pieces {
    (first, last) = (shifts[index], shifts[index + 1])
    span = Span { start: piece.region.start + first, end: piece.region.end + last }
    moved.push(try piece.moved(items, span, last, options))
  }

  if merit(moved, options) > merit(pieces, options) { moved } else { none }
}

fn merit<T>(pieces: [Piece<T>], options: Options) -> (Int, Int, Int, Int) {
  (
    total_score(pieces),
    pieces.count(piece => piece.region.full_copies() >= options.min_copies),
    pieces.sum(piece => piece.region.full_copies()),
    -pieces.sum(piece => piece.region.start + piece.region.end),
  )
}

// A border's `shift`, and which of the last border's choices is best with it. Of the pieces so far,
// this many then have `enough` copies, and they have this many full `copies` in all.
data Choice { shift: Int = 0, previous: Size = 0, enough: Size = 0, copies: Size = 0 }

fn Choice.beats(self, rival: Choice?) -> Bool {
  other = rival else return true
  (@enough, @copies) > (other.enough, other.copies)
}

// How far each piece's start should move, and then the last one's end.
fn best_shifts<T: Equal + Copy>(items: [T], pieces: [Piece<T>], options: Options) -> List<Int>? {
  var borders: List<List<Choice>> = [[Choice {}]]
  for index, piece in pieces {
    var earliest = 0, latest = 0
    if pieces.get(index + 1) is some(next) and next.region.start == piece.region.end {
      earliest = -next.matches_before(items, piece.region.start)
      latest = piece.matches_after(items, next.region.end)
    }

    borders.push(choices(piece, borders[index], earliest, latest, options))
  }

  var shifts = List<Int>(), chosen: Size = 0
  for _, border in reverse borders {
    choice = try border.get(chosen)
    shifts.push(choice.shift)
    chosen = choice.previous
  }

  shifts.reverse()
  shifts
}

// The shifts of the piece's end that are worth trying. A later one takes items from the next piece,
// so it has to be better for those so far.
fn choices<T>(
  piece: Piece<T>,
  starts: [Choice],
  earliest: Int,
  latest: Int,
  options: Options,
) -> List<Choice> {
  own = progress_of(piece.region.copies)
  var ends = List<Choice>()
  for shift in earliest..=latest {
    var best: Choice? = none
    for previous, start in starts {
      size = Size.of(own.size + shift - start.shift) else continue
      covered = Size.of(own.covered + shift - start.shift) else continue
      if not piece.allows(Progress { ..own, size, covered }, options) { continue }
      full = covered / piece.region.period()
      choice = Choice {
        shift,
        previous,
        enough: start.enough + Int(full >= options.min_copies),
        copies: start.copies + full,
      }

      if choice.beats(best) { best = choice }
    }

    if best is some(choice) and choice.beats(ends.last()) { ends.push(choice) }
  }

  ends
}
