// Rearranges the regions that a search has chosen, for as long as a rule says to.
import ./align { Span }
import ./borders { better_border, max_apart }
import ./fit { span_of }
import ./grow { widen }
import ./options { Options }
import ./piece { Piece, Settled }
import ./region { Region }
import ./taken { Chosen }
import ./ties { slid }

// The pieces are in order.
pub type Layout<T> { pieces: List<Piece<T>> }

// Takes regions that have been widened as far as they go.
pub fn Layout.new(take regions: List<Region<T>>) -> Layout<T> {
  var pieces = List<Piece<T>>()
  for region in take regions { pieces.push(Piece { region }) }
  Layout { pieces }
}

pub fn Layout.regions(take self) -> List<Region<T>> {
  var regions = List<Region<T>>()
  for piece in take @pieces { regions.push(take piece.region) }
  regions
}

// For each item, whether a region holds it.
pub fn Layout.taken(self, item_count: Size) -> List<Bool> {
  var is_taken = List.filled(item_count, false)
  for piece in @pieces { is_taken[piece.region.start..piece.region.end].fill(true) }
  is_taken
}

pub fn Layout.chosen<T: Copy>(self, item_count: Size) -> Chosen<T> {
  var chosen = Chosen<T>.new(item_count)
  for piece in @pieces { chosen.add(piece.region) }
  chosen
}

// Takes its own regions back, with new ones among them.
pub fn Layout.replace(edit self, take regions: List<Region<T>>) {
  known = Map.of(@pieces, piece => (piece.region.start, piece.settled))
  @pieces.clear()
  for region in take regions {
    @pieces.push(Piece { settled: known.get(region.start) else Settled {}, region })
  }
}

// Each change raises the total score, or else settles a tie, so this ends.
pub fn Layout.improve<T: Key + Copy>(edit self, items: [T], options: Options) {
  from items

  loop {
    is_wider = widen_all(items, edit @pieces, options)
    is_moved = move_borders(items, edit @pieces, options)
    if not is_wider and not is_moved and not settle_ties(items, edit @pieces, options) { break }
  }
}

// Returns whether any piece changed.
fn widen_all<T: Key + Copy>(items: [T], edit pieces: List<Piece<T>>, options: Options) -> Bool {
  from items

  var is_changed = false
  for index in 0..pieces.size {
    start = if index > 0 { pieces[index - 1].region.end } else { 0 }
    end = if index + 1 < pieces.size { pieces[index + 1].region.start } else { items.size }
    room = Span { start, end }
    edit piece = pieces[index]
    if piece.settled.room is some(searched) and searched.holds(room) { continue }
    piece.settled.room = room
    if room == span_of(piece.region) { continue }
    var wider = copy piece.region
    widen(items, room, edit wider, options, :gainful)
    if wider.score() > piece.region.score() {
      piece = Piece { region: wider, settled: Settled { room } }
      is_changed = true
    }
  }

  is_changed
}

// Returns whether any border moved.
fn move_borders<T: Key + Copy>(items: [T], edit pieces: List<Piece<T>>, options: Options) -> Bool {
  from items

  var is_changed = false
  for index in 1..pieces.size {
    next = span_of(pieces[index].region)
    is_apart = next.start - pieces[index - 1].region.end > max_apart
    if is_apart or pieces[index - 1].settled.next == next { continue }
    pieces[index - 1].settled.next = next
    (left, right) = better_border(items, pieces[index - 1], pieces[index], options) else continue
    pieces[index - 1] = left
    pieces[index] = right
    is_changed = true
  }

  is_changed
}

// Slides the borders in each row of three or more pieces that touch. Returns whether any moved.
fn settle_ties<T: Key + Copy>(items: [T], edit pieces: List<Piece<T>>, options: Options) -> Bool {
  from items

  var is_changed = false, first: Size = 0
  for last in 0..pieces.size {
    if pieces.get(last + 1)?.region.start == pieces[last].region.end { continue }
    if last - first >= 2 and slid(items, pieces[first..=last], options) is some(row) {
      for index, piece in take row { pieces[first + index] = piece }
      is_changed = true
    }

    first = last + 1
  }

  is_changed
}
