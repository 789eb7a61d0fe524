// Keeps the regions that have been chosen, and finds the items that none of them has taken.
import sorted { SortedMap }
import ./align { Span }
import ./region { Region }

// `ends` has each region's end by its start, since scanning for the nearest would take quadratic
// time.
pub type Chosen<T> {
  pub readonly regions: List<Region<T>>,
  pub readonly is_taken: List<Bool>,
  ends: SortedMap<Size, Size>,
}
  // The items that are taken are just those in the regions, and no two regions share one.
  claim every region in @regions {
    region.start < region.end <= @is_taken.size
      and every position in region.start..region.end { @is_taken[position] }
  }
  claim every position in 0..@is_taken.size {
    if @is_taken[position] {
      any region in @regions { region.start <= position < region.end }
    }
  }
  claim every j in 0..@regions.size {
    every i in 0..j {
      @regions[i].end <= @regions[j].start or @regions[j].end <= @regions[i].start
    }
  }
  claim @ends.is_valid()
  claim every entry in @ends.entries() { entry.key <= @is_taken.size }

pub fn Chosen.new(item_count: Size) -> Chosen<T> {
  Chosen { regions: [], is_taken: List.filled(item_count, false), ends: SortedMap() }
}

// Takes regions that are in order.
pub fn Chosen.of(take regions: List<Region<T>>, item_count: Size) -> Chosen<T> {
  var chosen = Chosen<T>.new(item_count)
  for region in take regions { chosen.add(region) }
  chosen
}

pub fn Chosen.add(edit self, take region: Region<T>) {
  proved require is_free(@is_taken, Span { start: region.start, end: region.end })
  claim identical(@regions, old @regions + [old region]) and @is_taken.size == old @is_taken.size

  // If two regions overlapped, they'd share the later start, and that position would be taken.
  prove every other in @regions { other.end <= region.start or region.end <= other.start }

  @is_taken[region.start..region.end].fill(true)
  _ = @ends.put(region.start, region.end)
  @regions.push(region)
}

// If none of the span is taken, returns it with all the free items on either side.
pub fn Chosen.free_room(self, span: Span) -> Span? {
  require span.end <= @is_taken.size
  claim if result is some(room) { room.holds(span) and room.end <= @is_taken.size }

  start = @ends.iter().less_than(span.end).descending().first()?.value else 0
  end = @ends.iter().at_least(span.end).first()?.key else @is_taken.size
  if start <= span.start { Span { start, end } } else { none }
}

pub fn Chosen.in_order(take self) -> List<Region<T>> {
  claim is_permutation(result, old @regions)
  claim every j in 0..result.size {
    every i in 0..j { result[i].end <= result[j].start }
  }

  var regions = take @regions
  regions.sort_by_int(region => region.start)
  regions
}

pub fn free_spans(is_taken: [Bool], within: Span) -> List<Span> {
  require within.end <= is_taken.size
  claim every span in result { span.start < span.end and within.holds(span) }
  claim every i in 1..result.size { result[i - 1].end <= result[i].start }
  claim every free: Span {
    if is_free(is_taken, free) and within.holds(free) {
      any span in result { span.holds(free) }
    }
  }

  var spans = List<Span>(), start = within.start
  for position in within.start..within.end {
    if not is_taken[position] { continue }
    if start < position { spans.push(Span { start, end: position }) }
    start = position + 1
  }

  if start < within.end { spans.push(Span { start, end: within.end }) }
  spans
}

// For each item, whether one of the regions holds it.
pub fn taken_by<T>(regions: [Region<T>], item_count: Size) -> List<Bool> {
  var is_taken = List.filled(item_count, false)
  for region in regions { is_taken[region.start..region.end].fill(true) }
  is_taken
}

// What's left of `whole` without these parts of it, which are in order.
pub fn spans_around(parts: [Span], whole: Span) -> List<Span> {
  proved require every part in parts { part.end <= whole.end }
  claim every span in result { span.end <= whole.end }

  var spans = List<Span>(), start = whole.start
  for part in parts {
    if start < part.start { spans.push(Span { start, end: part.start }) }
    start = part.end
  }

  if start < whole.end { spans.push(Span { start, end: whole.end }) }
  spans
}

pub spec fn is_free(is_taken: [Bool], span: Span) -> Bool {
  span.start < span.end <= is_taken.size
    and every position in span.start..span.end { not is_taken[position] }
}
