// Finds stretches where an unknown unit repeats back to back, with errors.

pub module

import sorted
import ./src/align { Span }
import ./src/candidates { Candidate, find_candidates }
import ./src/counted { counted_early }
import ./src/exact { free_exact_repeats }
import ./src/finish { is_finished }
import ./src/fit { span_of }
import ./src/grow { simplified, widen }
import ./src/layout { Layout }
import ./src/neighbors { short_parts }
import ./src/options as settings
import ./src/region as regions
import ./src/runs { Run }
import ./src/shortfall { Shortfalls, falls_short }
import ./src/taken { Chosen, free_spans, freed_spans, spans_around }

pub type Region<T> = regions.Region<T>
pub type UnitCopy<T> = regions.UnitCopy<T>
pub type Edit<T> = regions.Edit<T>
pub type Change<T> = regions.Change<T>
pub type Options = settings.Options
pub type ErrorPercent = settings.ErrorPercent
pub type CopyCount = settings.CopyCount
pub type Score = settings.Score

// Returns the repeats in the items, in order. The items can be bytes, characters, words, lines or
// anything else that can be a Map's key. Where two repeats overlap, the one with the higher score
// keeps the shared items, unless it's left out for having too few copies.
pub fn find<T: Key + Copy>(items: [T], options: Options = Options {}) -> List<Region<T>> {
  // The exception is a map's limit of 2^48 entries, which no machine has the memory to reach.
  claim never panics except [sorted.SortedMap.count_one_more]
  claim every region in result { is_finished(items, region, options) }
  claim every j in 0..result.size {
    every i in 0..j { result[i].end <= result[j].start }
  }

  claim meet_every_repeat(items, result, options)

  found = search(items, options)
  if options.split_compounds { recut(items, found, options) } else { found }
}

fn search<T: Key + Copy>(items: [T], options: Options) -> List<Region<T>> {
  claim never panics except [sorted.SortedMap.count_one_more]
  claim every region in result { is_finished(items, region, options) }
  claim every j in 0..result.size {
    every i in 0..j { result[i].end <= result[j].start }
  }

  claim meet_every_repeat(items, result, options)

  whole = Span { start: 0, end: items.size }
  var found = choose(items, Chosen<T>.new(items.size), [whole], options).in_order()

  // Only now is it known which items no region keeps.
  for index in 0..found.size {
    invariant every region in found { is_finished(items, region, options) }

    // This widening gives up no items, so it can't uncover a repeat.
    invariant meet_every_repeat(items, found, options)
    invariant every j in 0..found.size {
      every i in 0..j { found[i].end <= found[j].start }
    }

    start = if index > 0 { found[index - 1].end } else { 0 }
    end = if index + 1 < found.size { found[index + 1].start } else { items.size }
    widen(items, Span { start, end }, edit found[index], options, :gainful)
  }

  found
}

// Rearranges the regions and searches the items that they give up, until they give up no more.
fn recut<T: Key + Copy>(
  items: [T],
  take found: List<Region<T>>,
  options: Options,
) -> List<Region<T>> {
  var layout = Layout.new(found)
  loop {
    was_taken = layout.taken(items.size)
    layout.improve(items, options)
    freed = freed_spans(was_taken, layout.taken(items.size))
    if freed.is_empty() { return layout.regions() }
    layout.replace(choose(items, layout.chosen(items.size), freed, options).in_order())
  }
}

// Whether no exact repeat that meets the options lies wholly outside the regions. That includes two
// exact copies with up to three items between them.
spec fn meet_every_repeat<T: Equal>(items: [T], found: [Region<T>], options: Options) -> Bool {
  every run: Run {
    if run.is_repeat(items, options) {
      any region in found { region.start < run.end and run.start < region.end }
    }
  }
}

// Adds to the regions that are kept. It gives the best candidate from the free spans its items, and
// then the next best, until there are no more.
fn choose<T: Key + Copy>(
  items: [T],
  take kept: Chosen<T>,
  take free: List<Span>,
  options: Options,
) -> Chosen<T> {
  claim never panics except [sorted.SortedMap.count_one_more]
  claim every region in result.regions { is_finished(items, region, options) }
  claim meet_every_repeat(items, result.regions, options)

  any_repeat = options.any_repeat()
  var chosen = kept, windows = free, chosen_at_last_scan: Size? = none
  var left_out = Shortfalls.new(items.size)
  var queue = Heap<Candidate<T>>(), searched = Set<Span>()
  loop {
    invariant every waiting in queue.items() { waiting.is_valid(items, any_repeat) }
    invariant every window in windows { window.end <= items.size }
    invariant every region in chosen.regions { is_finished(items, region, options) }
    invariant chosen.is_taken.size == items.size and left_out.item_count == items.size

    if windows.pop() is some(window) {
      if searched.has(window) { continue }
      searched.add(window)
      for candidate in take find_candidates(items, window, any_repeat) {
        queue.push(candidate, is_ahead)
      }
    } else {
      Candidate { region: found, rank, origin, is_fixed } = queue.pop(is_ahead) else {
        missed = free_exact_repeats(items, chosen.is_taken, options)
        if missed.is_empty() { break }

        // Widening or simplifying one can lead to a region that's left out, and then it comes back.
        is_stuck = chosen_at_last_scan == chosen.regions.size
        chosen_at_last_scan = chosen.regions.size
        for region in take missed {
          invariant every waiting in queue.items() { waiting.is_valid(items, any_repeat) }

          queue.push(Candidate.exact(region, is_fixed: is_stuck), is_ahead)
        }

        continue
      }

      if left_out.better_reading(found, rank) is some(rival) {
        // It loses as it would if the rival were reported.
        before = Span { ..origin, end: max(origin.start, rival.start) }
        after = Span { ..origin, start: min(origin.end, rival.end) }
        windows = free_spans(chosen.is_taken, before) + free_spans(chosen.is_taken, after)
        continue
      }

      own = span_of(found)
      var region = found
      if not is_fixed and chosen.free_room(own) is some(room) {
        if simplified(items, region, any_repeat) is some(shorter) {
          queue.push(Candidate.in_place_of(rank, origin, shorter), is_ahead)
          continue
        }

        // Its search may have stopped at a neighbor that turned out not to keep its items.
        widen(items, room, edit region, any_repeat, :cautious)
      }

      if chosen.is_taken[region.start..region.end].has(true) {
        // What's left of it may still be a repeat, or hold smaller ones.
        windows = free_spans(chosen.is_taken, origin)
      } else if not is_fixed
          and counted_early(items, region, chosen, left_out, options) is some(parts) {
        for part in parts.short { left_out.add(part.region, [span_of(part.region)], rank) }
        for part in parts.kept { queue.push(Candidate.part_of(rank, part.region), is_ahead) }
      } else if falls_short(region, options) {
        left_out.add(region, [own], rank)
      } else if short_parts(items, region, left_out.neighbors(region), options) is some(parts) {
        // A neighbor that it went on through may have enough copies after all.
        left_out.add(region, parts, rank)
        windows = spans_around(parts, span_of(region))
      } else {
        chosen.add(region)
      }
    }
  }

  chosen
}

fn is_ahead<T>(a: Candidate<T>, b: Candidate<T>) -> Bool {
  (b.rank, a.region.period(), a.region.start) < (a.rank, b.region.period(), b.region.start)
}
