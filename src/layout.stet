// Rearranges the regions that a search has chosen, for as long as a rule says to.
import ./align { Span, progress_of }
import ./borders { better_border, max_apart }
import ./counted { counted }
import ./fit { span_of }
import ./grow { widen }
import ./options { Options }
import ./piece { Piece, Settled, Terms, total_score }
import ./region { Region }
import ./splits { joined, split }
import ./taken { Chosen }
import ./ties { slid }
import ./units { is_same_unit }

// The pieces are in order. `was_split` has the place of each one that was.
pub type Layout<T> { pieces: List<Piece<T>>, was_split: Set<Span> = Set() }

pub fn Layout.new(take regions: List<Region<T>>) -> Layout<T> {
  var pieces = List<Piece<T>>()
  for region in take regions { pieces.push(Piece { region }) }
  Layout { pieces }
}

pub fn Layout.regions(take self) -> List<Region<T>> {
  var regions = List<Region<T>>()
  for piece in take @pieces { regions.push(take piece.region) }
  regions
}

// For each item, whether a region holds it.
pub fn Layout.taken(self, item_count: Size) -> List<Bool> {
  var is_taken = List.filled(item_count, false)
  for piece in @pieces { is_taken[piece.region.start..piece.region.end].fill(true) }
  is_taken
}

pub fn Layout.chosen<T: Copy>(self, item_count: Size) -> Chosen<T> {
  var chosen = Chosen<T>.new(item_count)
  for piece in @pieces { chosen.add(piece.region) }
  chosen
}

// Takes its own regions back, with new ones among them.
pub fn Layout.replace(edit self, take regions: List<Region<T>>) {
  known = Map.of(@pieces, piece => (piece.region.start, (piece.terms, piece.settled)))
  @pieces.clear()
  for region in take regions {
    (terms, settled) = known.get(region.start) else (Terms {}, Settled {})
    @pieces.push(Piece { region, terms, settled })
  }
}

// No piece is split twice, and each other change raises the total score or settles a tie. So this
// ends, even if the search puts back a region whose parts were left out.
pub fn Layout.improve<T: Key + Copy>(edit self, items: [T], options: Options) {
  from items

  loop {
    is_split = split_all(items, edit @pieces, edit @was_split, options)
    is_moved = meet_all(items, edit @pieces, options)
    if not is_split and not is_moved and not settle_ties(items, edit @pieces, options) { break }
  }
}

// Widens and splits each piece. Returns whether any changed.
fn split_all<T: Key + Copy>(
  items: [T],
  edit pieces: List<Piece<T>>,
  edit was_split: Set<Span>,
  options: Options,
) -> Bool {
  from items

  var after = replace(edit pieces, []), is_changed = false
  after.reverse()
  while after.pop() is some(next) {
    var piece = next
    own = span_of(piece.region)
    room = piece.within_fence(room_between(pieces, after, items.size))
    if (piece.settled.room is some(searched) and searched.holds(room)) or was_split.has(own) {
      pieces.push(piece)
      continue
    }

    if widened(items, room, piece, options) is some(wider) {
      piece = wider
      is_changed = true
    }

    piece.settled.room = room
    if parts_among(items, pieces, piece, after, options) is some(parts) {
      was_split.add(own)
      kept = counted(items, fenced_as(piece, parts), options).kept
      if not kept.is_empty() {
        (left, right) = untouched(pieces, kept, after)
        pieces.truncate(left)
        after.truncate(right)
        pieces.append(kept)
      }

      is_changed = true
    } else {
      pieces.push(piece)
    }
  }

  is_changed
}

fn fenced_as<T>(whole: Piece<T>, take parts: List<Piece<T>>) -> List<Piece<T>> {
  var fenced = parts
  for edit part in fenced { part.terms.fence = whole.terms.fence }
  fenced
}

// In these functions, the pieces `before` and `after` a place both end with the one that's nearest.
fn room_between<T>(before: [Piece<T>], after: [Piece<T>], item_count: Size) -> Span {
  Span { start: before.last()?.region.end else 0, end: after.last()?.region.start else item_count }
}

// How many pieces on each side the parts leave alone.
fn untouched<T>(before: [Piece<T>], parts: [Piece<T>], after: [Piece<T>]) -> (Size, Size) {
  (first, last) = (parts[0].region, parts[parts.size - 1].region)
  (
    before.partition_point(piece => piece.region.end <= first.start),
    after.partition_point(piece => piece.region.start >= last.end),
  )
}

// A region often stops just short of its last unit's end, and what it leaves is a scrap of a
// repeat. The parts may take those items, if that's worth the scrap's score.
fn parts_among<T: Key + Copy>(
  items: [T],
  before: [Piece<T>],
  piece: Piece<T>,
  after: [Piece<T>],
  options: Options,
) -> List<Piece<T>>? {
  region = piece.region
  wide = piece.within_fence(
    room_between(past_scraps(before, region), past_scraps(after, region), items.size)
  )
  parts = try split(items, wide, region, options)
  (left, right) = untouched(before, parts, after)
  total = total_score(parts) - total_score(before[left..]) - total_score(after[right..])
  room = piece.within_fence(room_between(before, after, items.size))
  reach = Span { start: parts[0].region.start, end: parts[parts.size - 1].region.end }
  is_clean = before[left..].all(scrap => reach.holds(span_of(scrap.region)))
    and after[right..].all(scrap => reach.holds(span_of(scrap.region)))
  if is_clean and total >= region.score() { return parts }

  if split(items, room, region, options) is some(others) and total_score(others) >= total {
    return others
  }

  if total >= region.score() { parts } else { none }
}

// Leaves off the nearest pieces that score less than the region and are too small to be its parts,
// until they have as many items as it does.
fn past_scraps<T>(pieces: [Piece<T>], region: Region<T>) -> [Piece<T>] {
  terms = Terms.for_parts_of(region)
  var count = pieces.size, passed = 0
  while count > 0 and passed < region.size() {
    scrap = pieces[count - 1].region
    if scrap.score() >= region.score() or terms.allow(progress_of(scrap.copies), scrap.period()) {
      break
    }

    passed += scrap.size()
    count -= 1
  }

  pieces[..count]
}

fn widened<T: Key + Copy>(items: [T], room: Span, piece: Piece<T>, options: Options) -> Piece<T>? {
  if room == span_of(piece.region) { return none }
  var region = copy piece.region
  widen(items, room, edit region, options, :gainful)
  if region.score() > piece.region.score() { Piece { region, terms: piece.terms } } else { none }
}

// Joins each piece to the one before it, or else moves their border. Returns whether any changed.
fn meet_all<T: Key + Copy>(items: [T], edit pieces: List<Piece<T>>, options: Options) -> Bool {
  from items

  var done = List<Piece<T>>(), is_changed = false
  for right in replace(edit pieces, []) {
    if done.pop() is some(last) {
      var left = last
      if left.settled.next != span_of(right.region)
          and met(items, left, right, options) is some(next) {
        done.append(next)
        is_changed = true
        continue
      }

      left.settled.next = span_of(right.region)
      done.push(left)
    }

    done.push(right)
  }

  pieces = done
  is_changed
}

// What two pieces beside each other become, if they shouldn't stay as they are.
fn met<T: Key + Copy>(
  items: [T],
  left: Piece<T>,
  right: Piece<T>,
  options: Options,
) -> List<Piece<T>>? {
  has_part = left.terms.is_part() or right.terms.is_part()
  if has_part and is_same_unit(left.region.unit, right.region.unit) {
    if joined(items, left, right, options) is some(one)
        and one.region.score() >= left.region.score() + right.region.score() {
      return [one]
    }
  }

  if right.region.start - left.region.end > max_apart { return none }
  (first, second) = try better_border(items, left, right, options)
  [first, second]
}

// Slides the borders in each row of three or more pieces that touch. Returns whether any moved.
fn settle_ties<T: Key + Copy>(items: [T], edit pieces: List<Piece<T>>, options: Options) -> Bool {
  from items

  var is_changed = false, first: Size = 0
  for last in 0..pieces.size {
    if pieces.get(last + 1)?.region.start == pieces[last].region.end { continue }
    if last - first >= 2
        and slid(items, pieces[first..=last], options.min_copies, options) is some(row) {
      for index, piece in take row { pieces[first + index] = piece }
      is_changed = true
    }

    first = last + 1
  }

  is_changed
}
