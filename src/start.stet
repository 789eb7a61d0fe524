// Where a search starts: with all of the items, or with those that the regions have given up.
import sorted
import ./align { Span }
import ./candidates { Candidate, inner_loops }
import ./counted { EarlySplits }
import ./finish { is_finished }
import ./neighbors { Neighbor }
import ./options { Options }
import ./region { Region, are_in_order }
import ./taken { Chosen, free_spans }

// The regions that are `kept`, the `windows` to look for more in, and some that are already known.
pub data Start<T> {
  kept: Chosen<T>,
  windows: List<Span>,
  candidates: List<Candidate<T>>,
  early: EarlySplits,
}

pub spec fn Start.is_valid<T: Key + Copy>(self, items: [T], options: Options) -> Bool {
  @kept.is_taken.size == items.size
    and (every region in @kept.regions { is_finished(items, region, options) })
    and (every window in @windows { window.end <= items.size })
    and every candidate in @candidates {
      candidate.is_valid(items, Options { ..options, min_copies: 2 })
    }
}

pub fn Start.first(item_count: Size, early: EarlySplits) -> Start<T> {
  Start {
    kept: Chosen<T>.new(item_count),
    windows: [Span { start: 0, end: item_count }],
    candidates: [],
    early,
  }
}

// Goes over the items that aren't settled. A part that was left out only has the loops inside it.
pub fn Start.again<T: Key + Copy>(
  items: [T],
  take regions: List<Region<T>>,
  take is_settled: List<Bool>,
  left_out: [Neighbor],
  options: Options,
) -> Start<T> {
  require is_settled.size == items.size
  proved require are_in_order(regions)
    and every region in regions { is_finished(items, region, options) }
  proved require every part in left_out { part.span.end <= items.size }
  claim never panics except [sorted.SortedMap.count_one_more]
  claim result.is_valid(items, options) and identical(result.kept.regions, old regions)

  var is_done = is_settled, candidates = List<Candidate<T>>()
  for part in left_out {
    invariant every candidate in candidates { candidate.is_valid(items, options.any_repeat()) }

    for span in free_spans(is_done, part.span) {
      candidates.append(inner_loops(items, span, part.period, options.any_repeat()))
    }

    is_done[part.span.start..part.span.end].fill(true)
  }

  windows = free_spans(is_done, Span { start: 0, end: items.size })
  early = if options.min_copies > 2 { EarlySplits.any_candidate } else { EarlySplits.no_candidate }
  Start { kept: Chosen.of(regions, items.size), windows, candidates, early }
}
