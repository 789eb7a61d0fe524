// The pieces in order, with a place among them that's being worked on.
//
// The rules only propose changes. Each is checked here, so that none can make two pieces overlap
// or lower the total score.
import ./align { Span }
import ./piece { Piece, total_score }

// The pieces `before` and `after` the place. Each list ends with the piece that's nearest to it.
pub type Row<T> { pub readonly before: List<Piece<T>>, pub readonly after: List<Piece<T>> }

// New pieces for the place, and how many of those on each side stay, counting from the far ends.
pub data Revision<T> { left: Size, pieces: List<Piece<T>>, right: Size }

// The place is before all of the pieces.
pub fn Row.new(take pieces: List<Piece<T>>) -> Row<T> {
  var after = pieces
  after.reverse()
  Row { before: [], after }
}

// The pieces that the place has passed.
pub fn Row.into_pieces(take self) -> List<Piece<T>> { take @before }

// Moves the place past the next piece. Returns false if there's none.
pub fn Row.advance(edit self) -> Bool {
  piece = @after.pop() else return false
  @before.push(piece)
  true
}

// The free items between the pieces that would stay on each side.
pub fn Row.room(self, left: Size, right: Size, item_count: Size) -> Span {
  Span {
    start: if left > 0 { @before[left - 1].region.end } else { 0 },
    end: if right > 0 { @after[right - 1].region.start } else { item_count },
  }
}

// How much the revision would add to the total score.
pub fn Row.gain_from(self, revision: Revision<T>) -> Int {
  total_score(revision.pieces)
    - total_score(@before[revision.left..])
    - total_score(@after[revision.right..])
}

// Makes the revision, unless its pieces don't fit or it lowers the total score. The place goes back
// before the new pieces and one more, whose room has changed.
pub fn Row.revise(edit self, take revision: Revision<T>, item_count: Size) {
  if not fit_in(revision.pieces, @room(revision.left, revision.right, item_count)) { return }
  if @gain_from(revision) < 0 { return }

  Revision { left, pieces, right } = take revision
  @before.truncate(left)
  @after.truncate(right)
  @before.append(pieces)
  while @before.size >= left and @before.pop() is some(piece) { @after.push(piece) }
}

fn fit_in<T>(pieces: [Piece<T>], room: Span) -> Bool {
  var start = room.start
  for piece in pieces {
    if piece.region.start < start { return false }
    start = piece.region.end
  }

  start <= room.end
}
