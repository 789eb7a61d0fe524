// Rearranges the regions that a search has chosen, for as long as a rule says to.
import ./align { Span }
import ./borders { better_border, max_apart }
import ./counted { Counted, counted }
import ./finish { is_finished }
import ./fit { span_of }
import ./grow { widen }
import ./neighbors { Neighbor }
import ./options { Options }
import ./piece { Piece, Terms, are_ascending, are_valid, exact_total }
import ./region { Region, are_in_order, max_total, score_of }
import ./row { Revision, Row }
import ./scraps { split_in_row }
import ./splits { joined }
import ./ties { slid }
import ./units { is_same_unit }

// What's remembered from one rearranging to the next, by each region's place. Nothing is tried
// twice, so this ends even if a search puts back a region whose parts were left out.
pub type Layout {
  terms: Map<Span, Terms> = Map(),
  // The room in which each region was last widened, and the one in which it was last split.
  widened_in: Map<Span, Span> = Map(),
  split_in: Map<Span, Span> = Map(),
  met: Set<(Span, Span)> = Set(),
  // How many items may still be aligned again just to move a border between two regions with the
  // same unit. Any edit can be that border, so in a long row, ties could take quadratic time.
  spare_items: Size,
}

// With this many more, even a short input has enough spare items.
const least_spare_items = 10_000

type Stage = changes | ties

pub fn Layout.new(item_count: Size) -> Layout {
  require item_count <= max_total

  Layout { spare_items: item_count + least_spare_items }
}

// Returns the regions, and the parts that were left out for too few copies.
pub fn Layout.rearranged<T: Key + Copy>(
  edit self,
  items: [T],
  take regions: List<Region<T>>,
  options: Options,
) -> (List<Region<T>>, List<Neighbor>) {
  proved require are_in_order(regions)
    and every region in regions { is_finished(items, region, options) }
  claim never panics
  claim are_in_order(result.0) and every region in result.0 { is_finished(items, region, options) }
  claim every part in result.1 { part.span.end <= items.size }
  claim if options.min_copies == 2 { score_of(result.0) >= score_of(old regions) }

  // A cut that's better under a minimum of two copies is better under any other.
  prove every region in regions { is_finished(items, region, options.any_repeat()) }

  var row = Row.new(@pieces_of(regions))

  // Ties come last, since a row of pieces that touch would be settled again each time that it grew.
  for stage in Stage.all {
    invariant row.is_valid(items, options)
      and row.after.is_empty()
      and row.total() >= score_of(old regions)

    row.go_back(0, items, options)
    loop {
      invariant row.is_valid(items, options) and row.total() >= score_of(old regions)

      if not row.advance(items, options) { break }
      var revision = @revision(items, row, options)
      if revision is none and stage is :ties { revision = settled_ties(items, row, options) }
      if take revision is some(next) { row.revise(next, items, options) }
    }
  }

  Counted { kept, short } = counted(items, row.into_pieces(), options)
  var left_out = List<Neighbor>()
  for piece in short {
    if piece.terms.is_part() {
      left_out.push(Neighbor { span: span_of(piece.region), period: piece.region.period() })
    }
  }

  (@regions_of(kept), left_out)
}

fn Layout.pieces_of<T>(self, take regions: List<Region<T>>) -> List<Piece<T>> {
  proved require every region in regions { region.start <= region.end }
  claim are_same(result, old regions)

  var pieces = List<Piece<T>>()
  for region in take regions {
    terms = @terms.get(span_of(region)) else Terms {}
    pieces.push(Piece { region, terms, has_passed: true })
  }

  pieces
}

fn Layout.regions_of<T>(edit self, take pieces: List<Piece<T>>) -> List<Region<T>> {
  proved require every piece in pieces { piece.region.start <= piece.region.end }
  claim are_same(old pieces, result)

  var regions = List<Region<T>>()
  for piece in take pieces {
    if piece.terms.is_part() { @terms[span_of(piece.region)] = piece.terms }
    regions.push(take piece.region)
  }

  regions
}

spec fn are_same<T>(pieces: [Piece<T>], regions: [Region<T>]) -> Bool {
  pieces.size == regions.size
    and exact_total(pieces) == score_of(regions)
    and every i in 0..pieces.size { identical(pieces[i].region, regions[i]) }
}

// What the first rule that applies would do with the piece just before the place.
fn Layout.revision<T: Key + Copy>(
  edit self,
  items: [T],
  row: Row<T>,
  options: Options,
) -> Revision<T>? {
  proved require row.is_valid(items, options) and row.before.size > 0
  claim never panics
  claim if result is some(next) { next.is_for(row, items, options) }

  (index, right) = (row.before.size - 1, row.after.size)
  piece = row.before[index]
  own = span_of(piece.region)
  room = piece.within_fence(row.room(index, right, items, options))
  if is_new(edit @widened_in, own, room) and widened(items, room, piece, options) is some(wider) {
    @widened_in[span_of(wider.region)] = room
    return Revision { left: index, pieces: [wider], right }
  }

  if is_new(edit @split_in, own, room) and split_in_row(items, row, options) is some(parts) {
    return parts
  }

  if index == 0 { return none }
  Revision {
    left: index - 1,
    pieces: try @meet(items, row.before[index - 1], piece, options),
    right,
  }
}

// Slides the borders of three or more pieces that touch, if the place is just past the last of
// them.
fn settled_ties<T: Key + Copy>(items: [T], row: Row<T>, options: Options) -> Revision<T>? {
  proved require row.is_valid(items, options) and row.before.size > 0
  claim never panics
  claim if result is some(next) { next.is_for(row, items, options) }

  last = row.before.size - 1
  if row.after.last()?.region.start == row.before[last].region.end { return none }
  var left = last
  while left > 0 and row.before[left - 1].region.end == row.before[left].region.start { left -= 1 }
  if last - left < 2 { return none }
  pieces = try slid(items, row.before[left..], options)
  Revision { left, pieces, right: row.after.size }
}

// Whether the region hasn't been tried in all of this room before. It's then recorded as tried.
fn is_new(edit tried: Map<Span, Span>, own: Span, room: Span) -> Bool {
  if tried.get(own) is some(earlier) and earlier.holds(room) { return false }
  tried[own] = room
  true
}

fn widened<T: Key + Copy>(items: [T], room: Span, piece: Piece<T>, options: Options) -> Piece<T>? {
  proved require piece.is_valid(items, options) and piece.is_in(room) and room.end <= items.size
  claim never panics
  claim if result is some(wider) { wider.is_valid(items, options) }

  if room == span_of(piece.region) { return none }
  var region = copy piece.region
  widen(items, room, edit region, options.any_repeat(), :gainful)
  if region.score() > piece.region.score() { Piece { region, terms: piece.terms } } else { none }
}

// What two pieces beside each other become, if they shouldn't stay as they are.
fn Layout.meet<T: Key + Copy>(
  edit self,
  items: [T],
  left: Piece<T>,
  right: Piece<T>,
  options: Options,
) -> List<Piece<T>>? {
  proved require left.is_valid(items, options) and right.is_valid(items, options)
  proved require left.region.end <= right.region.start
  claim never panics
  claim if result is some(pieces) { are_valid(pieces, items, options) }

  pair = (span_of(left.region), span_of(right.region))
  if @met.has(pair) { return none }
  @met.add(pair)

  is_same = is_same_unit(left.region.unit, right.region.unit)
  if is_same and (left.terms.is_part() or right.terms.is_part()) {
    if joined(items, left, right, options) is some(one)
        and one.region.score() >= left.region.score() + right.region.score() {
      return [one]
    }
  }

  if right.region.start - left.region.end > max_apart { return none }
  size = right.region.end - left.region.start
  (first, second) = try better_border(
    items,
    left,
    right,
    options,
    wants_earliest: not is_same or size <= @spare_items,
  )
  if is_same and size <= @spare_items { @spare_items -= size }
  [first, second]
}
