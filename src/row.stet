// The pieces in order, with a place among them that's being worked on.
//
// The rules only propose changes. Each is checked here, so that none can make two pieces overlap
// or lower the total score.
import ./align { Span }
import ./options { Options }
import ./piece { Piece, are_ascending, are_valid, exact_total, total_score }

// The pieces `before` and `after` the place. Each list ends with the piece that's nearest to it.
pub type Row<T> { pub readonly before: List<Piece<T>>, pub readonly after: List<Piece<T>> }

// New pieces for the place, and how many of those on each side stay, counting from the far ends.
pub data Revision<T> { left: Size, pieces: List<Piece<T>>, right: Size }

// Whether the pieces are valid and in order.
pub spec fn Row.is_valid<T: Key + Copy>(self, items: [T], options: Options) -> Bool {
  are_valid(@before, items, options)
    and are_valid(@after, items, options)
    and are_ascending(@before)
    and (every j in 0..@after.size {
      every i in 0..j { @after[j].region.end <= @after[i].region.start }
    })
    and every a in @before {
      every b in @after { a.region.end <= b.region.start }
    }
}

pub spec fn Row.total(self) -> Int { exact_total(@before) + exact_total(@after) }

pub spec fn Revision.is_for<T: Key + Copy>(
  self,
  row: Row<T>,
  items: [T],
  options: Options,
) -> Bool {
  @left <= row.before.size and @right <= row.after.size and are_valid(@pieces, items, options)
}

// The place is after all of the pieces.
pub fn Row.new(take pieces: List<Piece<T>>) -> Row<T> {
  claim identical(result.before, old pieces) and result.after.is_empty()

  Row { before: pieces, after: [] }
}

// The pieces that the place has passed.
pub fn Row.into_pieces(take self) -> List<Piece<T>> {
  claim identical(result, old @before)

  take @before
}

// Moves the place past the next piece. Returns false if there's none.
pub fn Row.advance<T: Key + Copy>(edit self, items: [T], options: Options) -> Bool {
  proved require @is_valid(items, options)
  claim @is_valid(items, options) and @total() == (old self).total()
  claim if result { @before.size > 0 } else { @after.is_empty() }

  piece = @after.pop() else return false
  @before.push(piece)
  true
}

// Moves the place back, until there are only this many pieces before it.
pub fn Row.go_back<T: Key + Copy>(edit self, count: Size, items: [T], options: Options) {
  proved require @is_valid(items, options)
  claim @is_valid(items, options) and @total() == (old self).total()

  while @before.size > count {
    piece = @before.pop() else break
    @after.push(piece)
  }
}

// The free items between the pieces that would stay on each side.
pub fn Row.room<T: Key + Copy>(
  self,
  left: Size,
  right: Size,
  items: [T],
  options: Options,
) -> Span {
  proved require @is_valid(items, options) and left <= @before.size and right <= @after.size
  claim result.end <= items.size
  claim every i in 0..@before.size {
    if i < left { @before[i].region.end <= result.start } else { @before[i].is_in(result) }
  }

  claim every i in 0..right { result.end <= @after[i].region.start }

  Span {
    start: if left > 0 { @before[left - 1].region.end } else { 0 },
    end: if right > 0 { @after[right - 1].region.start } else { items.size },
  }
}

// How much the revision would add to the total score.
pub inline fn Row.gain_from(self, revision: Revision<T>) -> i128 {
  total_score(revision.pieces)
    - total_score(@before[revision.left..])
    - total_score(@after[revision.right..])
}

// Makes the revision, unless its pieces don't fit or it lowers the total score. The place goes back
// before the new pieces and one more, whose room has changed.
pub fn Row.revise<T: Key + Copy>(
  edit self,
  take revision: Revision<T>,
  items: [T],
  options: Options,
) {
  proved require @is_valid(items, options) and revision.is_for(self, items, options)
  claim never panics
  claim @is_valid(items, options) and @total() >= (old self).total()

  room = @room(revision.left, revision.right, items, options)
  if not fit_in(revision.pieces, room) or @gain_from(revision) < 0 { return }

  Revision { left, pieces, right } = take revision
  @before.truncate(left)
  @after.truncate(right)
  @before.append(pieces)
  @go_back(max(left - 1, 0), items, options)
}

fn fit_in<T>(pieces: [Piece<T>], room: Span) -> Bool {
  proved require every piece in pieces { piece.region.start <= piece.region.end }
  claim if result {
    are_ascending(pieces) and every piece in pieces { piece.is_in(room) }
  }

  var start = room.start
  for piece in pieces {
    if piece.region.start < start { return false }
    start = piece.region.end
  }

  start <= room.end
}
