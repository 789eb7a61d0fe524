// Keeps the regions that have been chosen, and finds the items that none of them has taken.
import sorted { SortedMap }
import ./align { Span }
import ./region { Region, are_in_order, score_of }

// `ends` has each region's end by its start, since scanning for the nearest would take quadratic
// time.
pub type Chosen<T> {
  pub readonly regions: List<Region<T>>,
  pub readonly is_taken: List<Bool>,
  ends: SortedMap<Size, Size>,
}
  // The items that are taken are just those in the regions, and no two regions share one.
  claim every region in @regions {
    region.start < region.end <= @is_taken.size
      and every position in region.start..region.end { @is_taken[position] }
  }
  claim every position in 0..@is_taken.size {
    if @is_taken[position] {
      any region in @regions { region.start <= position < region.end }
    }
  }
  claim every j in 0..@regions.size {
    every i in 0..j {
      @regions[i].end <= @regions[j].start or @regions[j].end <= @regions[i].start
    }
  }
  claim @ends.is_valid()
  claim every entry in @ends.entries() { entry.key <= @is_taken.size }

pub fn Chosen.new(item_count: Size) -> Chosen<T> {
  Chosen { regions: [], is_taken: List.filled(item_count, false), ends: SortedMap() }
}

// Takes regions that are in order.
pub fn Chosen.of(take regions: List<Region<T>>, item_count: Size) -> Chosen<T> {
  proved require are_in_order(regions)
  proved require every region in regions { region.start < region.end <= item_count }
  claim identical(result.regions, old regions) and result.is_taken.size == item_count

  var chosen = Chosen<T>.new(item_count)
  for index, region in take regions {
    invariant identical(chosen.regions, (old regions)[..index])
      and chosen.is_taken.size == item_count

    chosen.add(region)
  }

  chosen
}

pub fn Chosen.add(edit self, take region: Region<T>) {
  proved require is_free(@is_taken, Span { start: region.start, end: region.end })
  claim identical(@regions, old @regions + [old region]) and @is_taken.size == old @is_taken.size

  // If two regions overlapped, they'd share the later start, and that position would be taken.
  prove every other in @regions { other.end <= region.start or region.end <= other.start }

  @is_taken[region.start..region.end].fill(true)
  _ = @ends.put(region.start, region.end)
  @regions.push(region)
}

// If none of the span is taken, returns it with all the free items on either side.
pub fn Chosen.free_room(self, span: Span) -> Span? {
  require span.end <= @is_taken.size
  claim if result is some(room) { room.holds(span) and room.end <= @is_taken.size }

  start = @ends.iter().less_than(span.end).descending().first()?.value else 0
  end = @ends.iter().at_least(span.end).first()?.key else @is_taken.size
  if start <= span.start { Span { start, end } } else { none }
}

pub fn Chosen.in_order(take self) -> List<Region<T>> {
  claim is_permutation(result, old @regions) and score_of(result) == score_of(old @regions)
  claim every j in 0..result.size {
    every i in 0..j { result[i].end <= result[j].start }
  }

  var regions = take @regions
  regions.sort_by_int(region => region.start)
  regions
}

pub fn free_spans(is_taken: [Bool], within: Span) -> List<Span> {
  require within.end <= is_taken.size
  claim every span in result { span.start < span.end and within.holds(span) }
  claim every i in 1..result.size { result[i - 1].end <= result[i].start }
  claim every free: Span {
    if is_free(is_taken, free) and within.holds(free) {
      any span in result { span.holds(free) }
    }
  }

  var spans = List<Span>(), start = within.start
  for position in within.start..within.end {
    if not is_taken[position] { continue }
    if start < position { spans.push(Span { start, end: position }) }
    start = position + 1
  }

  if start < within.end { spans.push(Span { start, end: within.end }) }
  spans
}

pub spec fn holds<T>(regions: [Region<T>], position: Int) -> Bool {
  any region in regions { region.start <= position < region.end }
}

// For each item, whether one of the regions holds it.
pub fn taken_by<T>(regions: [Region<T>], item_count: Size) -> List<Bool> {
  proved require every region in regions { region.start <= region.end <= item_count }
  claim result.size == item_count
  claim every position in 0..item_count { result[position] == holds(regions, position) }

  var is_taken = List.filled(item_count, false)
  for region in regions { is_taken[region.start..region.end].fill(true) }

  is_taken
}

// For each item, whether it's still taken or never was.
pub fn settled_items(was_taken: [Bool], is_taken: [Bool]) -> List<Bool> {
  require was_taken.size == is_taken.size
  claim result.size == is_taken.size
  claim every i in 0..result.size { result[i] == (is_taken[i] or not was_taken[i]) }

  var is_settled = List<Bool>()
  for position, was in was_taken { is_settled.push(is_taken[position] or not was) }
  is_settled
}

// What's left of `whole` without these parts of it, which are in order.
pub fn spans_around(parts: [Span], whole: Span) -> List<Span> {
  proved require every part in parts { part.end <= whole.end }
  claim every span in result { span.end <= whole.end }

  var spans = List<Span>(), start = whole.start
  for part in parts {
    if start < part.start { spans.push(Span { start, end: part.start }) }
    start = part.end
  }

  if start < whole.end { spans.push(Span { start, end: whole.end }) }
  spans
}

pub spec fn is_free(is_taken: [Bool], span: Span) -> Bool {
  span.start < span.end <= is_taken.size
    and every position in span.start..span.end { not is_taken[position] }
}
