// Settles the borders of regions in a row, where the items match the units on both sides.
//
// Such a border can slide without changing the total score. A region between two of them may only
// keep its last copy if both slide at once, so they aren't settled one at a time.
import ./align { Progress, Span, progress_of }
import ./options { Options }
import ./piece { Piece, are_valid, total_score }
import ./region { max_total }

// Returns the pieces with their borders where they have the most full copies, and then earliest.
// Before that, as many as possible get the minimum. It's none if nothing moves.
pub fn slid<T: Key + Copy>(items: [T], pieces: [Piece<T>], options: Options) -> List<Piece<T>>? {
  proved require are_valid(pieces, items, options)
  claim never panics
  claim if result is some(moved) {
    are_valid(moved, items, options) and moved.size == pieces.size
  }

  best = try best_choices(items, pieces, options)
  if best.all(choice => choice.shift == 0) { return none }
  var moved = List<Piece<T>>()
  for index, piece in pieces {
    moved.push(try piece.moved(items, best[index].span, best[index].shift, options))
  }

  if merit(moved, options) > merit(pieces, options) { moved } else { none }
}

fn merit<T>(pieces: [Piece<T>], options: Options) -> (i128, Int, i128, i128) {
  proved require every piece in pieces { piece.region.is_in_bounds() }

  (
    total_score(pieces),
    pieces.count(piece => piece.region.full_copies() >= options.min_copies),
    pieces.sum(piece => i128(piece.region.full_copies())),
    -pieces.sum(piece => i128(piece.region.start + piece.region.end)),
  )
}

// A piece's items if its end has this `shift`, and which choice for the piece before is best with
// that. Of the pieces so far, this many then have `enough` copies, and this many `copies` in all.
data Choice { span: Span, shift: Int = 0, previous: Size = 0, enough: Size = 0, copies: i128 = 0 }
  where -max_total <= shift <= max_total and 0 <= copies

fn Choice.beats(self, rival: Choice?) -> Bool {
  other = rival else return true
  (@enough, @copies) > (other.enough, other.copies)
}

// Whether these could be the choices after this many pieces.
spec fn come_after(choices: [Choice], count: Int, item_count: Int) -> Bool {
  every choice in choices {
    choice.span.end <= item_count and choice.enough <= count and choice.copies <= count * (1 << 56)
  }
}

fn best_choices<T: Key + Copy>(items: [T], pieces: [Piece<T>], options: Options) -> List<Choice>? {
  proved require are_valid(pieces, items, options)
  claim if result is some(best) {
    best.size == pieces.size and every choice in best { choice.span.end <= items.size }
  }

  var borders: List<List<Choice>> = [[Choice { span: Span { start: 0, end: 0 } }]]
  for index, piece in pieces {
    invariant every border in borders { come_after(border, index, items.size) }

    var ends = Span { start: piece.region.end, end: piece.region.end }
    if pieces.get(index + 1) is some(next) and next.region.start == piece.region.end {
      ends = Span {
        start: ends.start - next.matches_before(items, piece.region.start),
        end: ends.end + piece.matches_after(items, next.region.end),
      }
    }

    borders.push(
      choices(piece, borders[index], ends, options, proof_only(index), proof_only(items.size))
    )
  }

  var best = List<Choice>(), chosen: Size = 0
  for index in reverse 0..pieces.size {
    choice = try borders[index + 1].get(chosen)
    best.push(choice)
    chosen = choice.previous
  }

  best.reversed()
}

// The piece's ends that are worth trying, from the first of the `ends` to the last. A later one
// takes items from the next piece, so it has to be better for those so far.
fn choices<T>(
  piece: Piece<T>,
  starts: [Choice],
  ends: Span,
  options: Options,
  count: ProofOnly<Int>,
  item_count: ProofOnly<Int>,
) -> List<Choice> {
  proved require piece.region.is_in_bounds() and ends.end <= item_count <= max_total
  proved require 0 <= count <= max_total and come_after(starts, count, item_count)
  claim come_after(result, count + 1, item_count)

  own = progress_of(piece.region.copies)
  var found = List<Choice>()
  for end in ends.start..ends.end + 1 {
    invariant come_after(found, count + 1, item_count)

    var best: Choice? = none
    for previous, before in starts {
      (start, shift) = (piece.region.start + before.shift, end - piece.region.end)
      covered = own.covered + shift - before.shift
      if start < 0 or end < start or covered < 0 { continue }
      if not piece.allows(Progress { ..own, size: end - start, covered }, options) { continue }
      full = covered / piece.region.period()
      choice = Choice {
        span: Span { start, end },
        shift,
        previous,
        enough: before.enough + Int(full >= options.min_copies),
        copies: before.copies + full,
      }

      if choice.beats(best) { best = choice }
    }

    if best is some(choice) and choice.beats(found.last()) { found.push(choice) }
  }

  found
}
