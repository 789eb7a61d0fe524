// Finds the items that no chosen region has taken.
import sorted { SortedMap }
import ./align { Span }

pub fn free_spans(is_taken: [Bool], within: Span) -> List<Span> {
  var spans = List<Span>(), start = within.start
  for run in is_taken[within.start..within.end].chunks_by(taken => taken) {
    if not run[0] { spans.push(Span { start, end: start + run.size }) }
    start += run.size
  }

  spans
}

// If none of the span is taken, returns it with all the free items on either side. `taken_spans`
// has each region's end by its start, since scanning for the nearest would take quadratic time.
pub fn free_room(taken_spans: SortedMap<Size, Size>, span: Span, item_count: Size) -> Span? {
  start = taken_spans.iter().less_than(span.end).descending().first()?.value else 0
  end = taken_spans.iter().at_least(span.end).first()?.key else item_count
  if start <= span.start { Span { start, end } } else { none }
}
