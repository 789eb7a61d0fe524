// Rearranges the regions that a search has chosen, for as long as a rule says to.
import ./align { Span }
import ./borders { better_border, max_apart }
import ./fit { span_of }
import ./grow { widen }
import ./options { Options }
import ./piece { Piece, Settled, Terms }
import ./region { Region }
import ./splits { joined, split }
import ./taken { Chosen }
import ./ties { slid }
import ./units { is_same_unit }

// The pieces are in order.
pub type Layout<T> { pieces: List<Piece<T>> }

pub fn Layout.new(take regions: List<Region<T>>) -> Layout<T> {
  var pieces = List<Piece<T>>()
  for region in take regions { pieces.push(Piece { region }) }
  Layout { pieces }
}

pub fn Layout.regions(take self) -> List<Region<T>> {
  var regions = List<Region<T>>()
  for piece in take @pieces { regions.push(take piece.region) }
  regions
}

// For each item, whether a region holds it.
pub fn Layout.taken(self, item_count: Size) -> List<Bool> {
  var is_taken = List.filled(item_count, false)
  for piece in @pieces { is_taken[piece.region.start..piece.region.end].fill(true) }
  is_taken
}

pub fn Layout.chosen<T: Copy>(self, item_count: Size) -> Chosen<T> {
  var chosen = Chosen<T>.new(item_count)
  for piece in @pieces { chosen.add(piece.region) }
  chosen
}

// Takes its own regions back, with new ones among them.
pub fn Layout.replace(edit self, take regions: List<Region<T>>) {
  known = Map.of(@pieces, piece => (piece.region.start, (piece.terms, piece.settled)))
  @pieces.clear()
  for region in take regions {
    (terms, settled) = known.get(region.start) else (Terms {}, Settled {})
    @pieces.push(Piece { region, terms, settled })
  }
}

// Each change raises the total score, or else settles a tie, so this ends.
pub fn Layout.improve<T: Key + Copy>(edit self, items: [T], options: Options) {
  from items

  loop {
    is_split = split_all(items, edit @pieces, options)
    is_moved = meet_all(items, edit @pieces, options)
    if not is_split and not is_moved and not settle_ties(items, edit @pieces, options) { break }
  }
}

// Widens and splits each piece. Returns whether any changed.
fn split_all<T: Key + Copy>(items: [T], edit pieces: List<Piece<T>>, options: Options) -> Bool {
  from items

  ends = pieces.map(piece => piece.region.start) + [items.size]
  var done = List<Piece<T>>(), is_changed = false
  for index, next in replace(edit pieces, []) {
    room = Span { start: done.last()?.region.end else 0, end: ends[index + 1] }
    var piece = next
    if piece.settled.room is some(searched) and searched.holds(room) {
      done.push(piece)
      continue
    }

    if widened(items, room, piece, options) is some(wider) {
      piece = wider
      is_changed = true
    }

    piece.settled.room = room
    if options.min_copies == 2 and split(items, room, piece.region, options) is some(parts) {
      done.append(parts)
      is_changed = true
    } else {
      done.push(piece)
    }
  }

  pieces = done
  is_changed
}

fn widened<T: Key + Copy>(items: [T], room: Span, piece: Piece<T>, options: Options) -> Piece<T>? {
  if room == span_of(piece.region) { return none }
  var region = copy piece.region
  widen(items, room, edit region, options, :gainful)
  if region.score() > piece.region.score() { Piece { region, terms: piece.terms } } else { none }
}

// Joins each piece to the one before it, or else moves their border. Returns whether any changed.
fn meet_all<T: Key + Copy>(items: [T], edit pieces: List<Piece<T>>, options: Options) -> Bool {
  from items

  var done = List<Piece<T>>(), is_changed = false
  for right in replace(edit pieces, []) {
    if done.pop() is some(last) {
      var left = last
      if left.settled.next != span_of(right.region)
          and met(items, left, right, options) is some(next) {
        done.append(next)
        is_changed = true
        continue
      }

      left.settled.next = span_of(right.region)
      done.push(left)
    }

    done.push(right)
  }

  pieces = done
  is_changed
}

// What two pieces beside each other become, if they shouldn't stay as they are.
fn met<T: Key + Copy>(
  items: [T],
  left: Piece<T>,
  right: Piece<T>,
  options: Options,
) -> List<Piece<T>>? {
  has_part = left.terms.is_part() or right.terms.is_part()
  if has_part and is_same_unit(left.region.unit, right.region.unit) {
    if joined(items, left, right, options) is some(one)
        and one.region.score() >= left.region.score() + right.region.score() {
      return [one]
    }
  }

  if right.region.start - left.region.end > max_apart { return none }
  (first, second) = try better_border(items, left, right, options)
  [first, second]
}

// Slides the borders in each row of three or more pieces that touch. Returns whether any moved.
fn settle_ties<T: Key + Copy>(items: [T], edit pieces: List<Piece<T>>, options: Options) -> Bool {
  from items

  var is_changed = false, first: Size = 0
  for last in 0..pieces.size {
    if pieces.get(last + 1)?.region.start == pieces[last].region.end { continue }
    if last - first >= 2 and slid(items, pieces[first..=last], options) is some(row) {
      for index, piece in take row { pieces[first + index] = piece }
      is_changed = true
    }

    first = last + 1
  }

  is_changed
}
