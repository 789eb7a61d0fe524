// Where a search starts: with all of the items, or with those that the regions have given up.
import ./align { Span }
import ./candidates { Candidate, inner_loops }
import ./neighbors { Neighbor }
import ./options { Options }
import ./region { Region }
import ./taken { Chosen, free_spans }

// The regions that are `kept`, the `windows` to look for more in, and some that are already known.
pub data Start<T> {
  kept: Chosen<T>,
  windows: List<Span>,
  candidates: List<Candidate<T>>,
  is_retry: Bool,
}

pub fn Start.first(item_count: Size) -> Start<T> {
  Start {
    kept: Chosen<T>.new(item_count),
    windows: [Span { start: 0, end: item_count }],
    candidates: [],
    is_retry: false,
  }
}

// Goes over the items that aren't settled. A part that was left out only has the loops inside it.
pub fn Start.again<T: Key + Copy>(
  items: [T],
  take regions: List<Region<T>>,
  take is_settled: List<Bool>,
  left_out: [Neighbor],
  options: Options,
) -> Start<T> {
  var is_done = is_settled, candidates = List<Candidate<T>>()
  for part in left_out {
    for span in free_spans(is_done, part.span) {
      candidates.append(inner_loops(items, span, part.period, options.any_repeat()))
    }

    is_done[part.span.start..part.span.end].fill(true)
  }

  windows = free_spans(is_done, Span { start: 0, end: items.size })
  Start { kept: Chosen.of(regions, items.size), windows, candidates, is_retry: true }
}
