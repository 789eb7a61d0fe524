// Finds the items that no chosen region has taken.
import sorted { SortedMap }
import ./align { Span }

pub fn free_spans(is_taken: [Bool], within: Span) -> List<Span> {
  require within.start <= within.end <= is_taken.size
  claim every span in result { span.start < span.end and within.holds(span) }
  claim every free: Span {
    if is_free(is_taken, free) and within.holds(free) {
      any span in result { span.holds(free) }
    }
  }

  var spans = List<Span>(), start = within.start
  for position in within.start..within.end {
    invariant within.start <= start <= position and (start == within.start or is_taken[start - 1])
    invariant every span in spans { span.start < span.end and within.holds(span) }
    invariant every free: Span {
      if is_free(is_taken, free) and within.start <= free.start < start {
        any span in spans { span.holds(free) }
      }
    }

    if not is_taken[position] { continue }
    if start < position { spans.push(Span { start, end: position }) }
    start = position + 1
  }

  if start < within.end { spans.push(Span { start, end: within.end }) }
  spans
}

pub spec fn is_free(is_taken: [Bool], span: Span) -> Bool {
  span.start < span.end <= is_taken.size
    and every position in span.start..span.end { not is_taken[position] }
}

// If none of the span is taken, returns it with all the free items on either side. `taken_spans`
// has each region's end by its start, since scanning for the nearest would take quadratic time.
pub fn free_room(taken_spans: SortedMap<Size, Size>, span: Span, item_count: Size) -> Span? {
  start = taken_spans.iter().less_than(span.end).descending().first()?.value else 0
  end = taken_spans.iter().at_least(span.end).first()?.key else item_count
  if start <= span.start { Span { start, end } } else { none }
}
