// Finds stretches where an unknown unit repeats back to back, with errors.

pub module

import sorted { SortedMap }
import ./src/align { Span }
import ./src/candidates { Candidate, find_candidates }
import ./src/exact { free_exact_repeats }
import ./src/finish { is_finished }
import ./src/fit { span_of }
import ./src/grow { simplified, widen }
import ./src/options as settings
import ./src/region as regions
import ./src/runs { Run }
import ./src/shortfall { Shortfalls, falls_short }
import ./src/taken { free_room, free_spans }

pub type Region<T> = regions.Region<T>
pub type UnitCopy<T> = regions.UnitCopy<T>
pub type Edit<T> = regions.Edit<T>
pub type Change<T> = regions.Change<T>
pub type Options = settings.Options
pub type ErrorPercent = settings.ErrorPercent
pub type CopyCount = settings.CopyCount
pub type Score = settings.Score

// Returns the repeats in the items, in order. The items can be bytes, characters, words, lines or
// anything else that can be a Map's key. Where two repeats overlap, the one with the higher score
// keeps the shared items, unless it's left out for having too few copies.
pub fn find<T: Key + Copy>(items: [T], options: Options = Options {}) -> List<Region<T>> {
  claim every region in result { is_finished(items, region, options) }
  claim every j in 0..result.size {
    every i in 0..j { result[i].end <= result[j].start }
  }

  // No exact repeat that meets the options is left wholly outside the regions.
  claim every run: Run {
    if run.is_repeat(items, options) {
      any region in result { region.start < run.end and run.start < region.end }
    }
  }

  // The minimum number of copies only decides what's reported, so the search never sees it.
  any_repeat = Options { ..options, min_copies: 2 }
  var left_out = Shortfalls.new(items.size), chosen_at_last_scan: Size? = none
  var chosen = List<Region<T>>(), is_taken = List.filled(items.size, false)
  var taken_spans = SortedMap<Size, Size>()
  var queue = Heap<Candidate<T>>(), searched = Set<Span>()
  var windows: List<Span> = [Span { start: 0, end: items.size }]
  loop {
    invariant every waiting in queue.items() { is_finished(items, waiting.region, any_repeat) }
    invariant every region in chosen { is_finished(items, region, options) }
    invariant every region in chosen {
      every position in region.start..region.end { is_taken[position] }
    }

    invariant are_held(is_taken, chosen)
    invariant every j in 0..chosen.size {
      every i in 0..j {
        chosen[i].end <= chosen[j].start or chosen[j].end <= chosen[i].start
      }
    }

    if windows.pop() is some(window) {
      if searched.has(window) { continue }
      searched.add(window)
      for candidate in take find_candidates(items, window, any_repeat) {
        queue.push(candidate, is_ahead)
      }
    } else {
      Candidate { region: found, rank, origin, is_fixed } = queue.pop(is_ahead) else {
        missed = free_exact_repeats(items, is_taken, options)
        if missed.is_empty() { break }

        // Widening or simplifying one can lead to a region that's left out, and then it comes back.
        is_stuck = chosen_at_last_scan == chosen.size
        chosen_at_last_scan = chosen.size
        for region in take missed {
          span = span_of(region)
          queue.push(
            Candidate { rank: region.score(), region, origin: span, is_fixed: is_stuck },
            is_ahead,
          )
        }

        continue
      }

      if left_out.better_reading(found, rank) is some(rival) {
        // It loses as it would if the rival were reported.
        windows = free_spans(is_taken, Span { ..origin, end: max(origin.start, rival.start) })
          + free_spans(is_taken, Span { ..origin, start: min(origin.end, rival.end) })
        continue
      }

      own = span_of(found)
      var region = found
      if not is_fixed and free_room(taken_spans, own, items.size) is some(room) {
        if simplified(items, region, any_repeat) is some(shorter) {
          queue.push(
            Candidate { rank: min(rank, shorter.score()), region: shorter, origin },
            is_ahead,
          )
          continue
        }

        // Its search may have stopped at a neighbor that turned out not to keep its items.
        widen(items, room, edit region, any_repeat, :cautious)
      }

      if is_taken[region.start..region.end].has(true) {
        // What's left of it may still be a repeat, or hold smaller ones.
        windows = free_spans(is_taken, origin)
      } else if falls_short(region, options) or left_out.makes_up_copies(region, own, options) {
        left_out.add(own, region.period(), rank)
      } else {
        // If two regions overlapped, they'd share the later start, and that position would be
        // taken.
        prove every other in chosen { other.end <= region.start or region.end <= other.start } by {
          prove other.start < other.end and region.start < region.end
          prove if other.end > region.start and region.end > other.start {
            is_taken[max(other.start, region.start)]
          }
        }

        is_taken[region.start..region.end].fill(true)
        _ = taken_spans.put(region.start, region.end)
        chosen.push(region)
      }
    }
  }

  chosen.sort_by_int(region => region.start)

  // Only now is it known which items no region keeps.
  for index in 0..chosen.size {
    invariant are_held(is_taken, chosen)
    invariant every j in 0..chosen.size {
      every i in 0..j { chosen[i].end <= chosen[j].start }
    }

    start = if index > 0 { chosen[index - 1].end } else { 0 }
    end = if index + 1 < chosen.size { chosen[index + 1].start } else { items.size }
    widen(items, Span { start, end }, edit chosen[index], options, :gainful)
  }

  chosen
}

fn is_ahead<T>(a: Candidate<T>, b: Candidate<T>) -> Bool {
  (-a.rank, a.region.period(), a.region.start) < (-b.rank, b.region.period(), b.region.start)
}

// Whether each item that's marked as taken is in one of the regions.
spec fn are_held<T>(is_taken: [Bool], chosen: [Region<T>]) -> Bool {
  every position in 0..is_taken.size {
    if is_taken[position] {
      any region in chosen { region.start <= position < region.end }
    }
  }
}
