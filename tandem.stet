// Finds stretches where an unknown unit repeats back to back, with errors.

pub module

import sorted
import ./src/align { Span }
import ./src/candidates { Candidate, find_candidates }
import ./src/counted { EarlySplits, counted_early }
import ./src/exact { free_exact_repeats }
import ./src/finish { is_finished, is_reportable }
import ./src/fit { span_of }
import ./src/grow { simplified, widen }
import ./src/layout { Layout }
import ./src/neighbors { short_parts }
import ./src/options as settings
import ./src/region as regions { are_in_order, score_of }
import ./src/respell { respelled, shifted, stands_for }
import ./src/runs { Run }
import ./src/shortfall { Shortfalls, falls_short }
import ./src/start { Start }
import ./src/taken { Chosen, free_spans, holds, settled_items, spans_around, taken_by }
import ./src/units { Spellings }

pub type Region<T> = regions.Region<T>
pub type UnitCopy<T> = regions.UnitCopy<T>
pub type Edit<T> = regions.Edit<T>
pub type Change<T> = regions.Change<T>
pub type Options = settings.Options
pub type ErrorPercent = settings.ErrorPercent
pub type CopyCount = settings.CopyCount
pub type Score = settings.Score

// Returns the repeats in the items, in order. The items can be bytes, characters, words, lines or
// anything else that can be a Map's key. Where two repeats overlap, the one with the higher score
// keeps the shared items, unless it's left out for having too few copies.
//
// A region whose unit is a rotation of one of `units` is respelled to begin as the first such one
// does, unless it would then break the options or another rule.
pub fn find<T: Key + Copy>(
  items: [T],
  options: Options = Options {},
  units: [List<T>] = [],
) -> List<Region<T>> {
  // The exception is a map's limit of 2^48 entries, which no machine has the memory to reach.
  claim never panics except [sorted.SortedMap.count_one_more]
  claim every region in result { is_reportable(items, region, options) }
  claim if units.is_empty() {
    every region in result { is_finished(items, region, options.unsplit()) }
  }

  claim every j in 0..result.size {
    every i in 0..j { result[i].end <= result[j].start }
  }

  claim meet_every_repeat(items, result, options)

  found = find_unspelled(items, options)
  if units.is_empty() { found } else { in_own_spelling(items, found, Spellings.of(units), options) }
}

// Respells the regions, and searches again wherever the items that they give up leave an exact
// repeat outside them all.
fn in_own_spelling<T: Key + Copy>(
  items: [T],
  take found: List<Region<T>>,
  spellings: Spellings<T>,
  options: Options,
) -> List<Region<T>> {
  proved require are_in_order(found)
    and every region in found { is_reportable(items, region, options) }
  claim never panics except [sorted.SortedMap.count_one_more]
  claim are_in_order(result) and every region in result { is_reportable(items, region, options) }
  claim meet_every_repeat(items, result, options)
  claim every region in old found {
    any next in result { stands_for(next, region) }
  }

  var chosen = Chosen.of(respelled(items, found, spellings, options), items.size)

  // A search that begins at a repeat always finds a region, so the loop ends.
  loop {
    var uncovered = free_exact_repeats(items, chosen.is_taken, options)
    if uncovered.is_empty() { return chosen.in_order() }
    uncovered.sort_by_int(repeat => repeat.start)
    for repeat in uncovered {
      room = chosen.free_room(span_of(repeat)) else continue
      window = items[repeat.start..room.end]
      for inner in respelled(window, find_unspelled(window, options), spellings, options) {
        region = shifted(items, inner, repeat.start, options) else continue
        if not chosen.is_taken[region.start..region.end].has(true) { chosen.add(region) }
      }
    }
  }
}

// Each unit is spelled from wherever its region happens to begin.
fn find_unspelled<T: Key + Copy>(items: [T], options: Options) -> List<Region<T>> {
  claim never panics except [sorted.SortedMap.count_one_more]
  claim every region in result { is_finished(items, region, options.unsplit()) }
  claim every j in 0..result.size {
    every i in 0..j { result[i].end <= result[j].start }
  }

  claim meet_every_repeat(items, result, options)

  plain = options.unsplit()
  if not options.split_compounds { return search(items, plain, :no_candidate) }
  early = if options.min_copies > 2 { EarlySplits.short_ones } else { EarlySplits.no_candidate }
  recut(items, search(items, plain, early), plain)
}

fn search<T: Key + Copy>(items: [T], options: Options, early: EarlySplits) -> List<Region<T>> {
  claim never panics except [sorted.SortedMap.count_one_more]
  claim every region in result { is_finished(items, region, options) }
  claim every j in 0..result.size {
    every i in 0..j { result[i].end <= result[j].start }
  }

  claim meet_every_repeat(items, result, options)

  var found = choose(items, Start<T>.first(items.size, early), options).in_order()

  // Only now is it known which items no region keeps.
  for index in 0..found.size {
    invariant every region in found { is_finished(items, region, options) }

    // This widening gives up no items, so it can't uncover a repeat.
    invariant meet_every_repeat(items, found, options)
    invariant every j in 0..found.size {
      every i in 0..j { found[i].end <= found[j].start }
    }

    start = if index > 0 { found[index - 1].end } else { 0 }
    end = if index + 1 < found.size { found[index + 1].start } else { items.size }
    widen(items, Span { start, end }, edit found[index], options, :gainful)
  }

  found
}

// Rearranges the regions and searches the items that they give up, until they give up no more.
fn recut<T: Key + Copy>(
  items: [T],
  take found: List<Region<T>>,
  options: Options,
) -> List<Region<T>> {
  proved require are_in_order(found)
    and every region in found { is_finished(items, region, options) }
  proved require meet_every_repeat(items, found, options)
  claim never panics except [sorted.SortedMap.count_one_more]
  claim are_in_order(result) and every region in result { is_finished(items, region, options) }
  claim meet_every_repeat(items, result, options)
  claim if options.min_copies == 2 { score_of(result) >= score_of(old found) }

  var layout = Layout.new(items.size), current = found
  loop {
    invariant if options.min_copies == 2 { score_of(current) >= score_of(old found) }

    spec before = current
    was_taken = taken_by(current, items.size)
    (next, left_out) = layout.rearranged(items, current, options)
    is_settled = settled_items(was_taken, taken_by(next, items.size))
    if not is_settled.has(false) {
      proof still_meet_every_repeat(items, before, next, options)
      return next
    }

    current =
      choose(items, Start.again(items, next, is_settled, left_out, options), options).in_order()
  }
}

// Whether no exact repeat that meets the options lies wholly outside the regions. That includes two
// exact copies with up to three items between them.
spec fn meet_every_repeat<T: Equal>(items: [T], found: [Region<T>], options: Options) -> Bool {
  every run: Run {
    if run.is_repeat(items, options) {
      any region in found { region.start < run.end and run.start < region.end }
    }
  }
}

// Regions that have given up no item can't have uncovered a repeat.
proof fn still_meet_every_repeat<T: Equal>(
  items: [T],
  before: [Region<T>],
  after: [Region<T>],
  options: Options,
) {
  require meet_every_repeat(items, before, options)
  require every region in before { region.start < region.end }
  require every position in 0..items.size {
    if holds(before, position) { holds(after, position) }
  }

  claim meet_every_repeat(items, after, options)

  prove every run: Run {
    every region in before {
      if run.is_repeat(items, options) and region.start < run.end and run.start < region.end {
        holds(after, max(run.start, region.start))
      }
    }
  }
}

// Gives the best candidate its items, and then the next best, until there are no more.
fn choose<T: Key + Copy>(items: [T], take start: Start<T>, options: Options) -> Chosen<T> {
  proved require start.is_valid(items, options)
  claim never panics except [sorted.SortedMap.count_one_more]
  claim score_of(result.regions) >= score_of(old start.kept.regions)
  claim every region in result.regions { is_finished(items, region, options) }
  claim meet_every_repeat(items, result.regions, options)

  any_repeat = options.any_repeat()
  Start { kept, windows: first_windows, candidates, early } = take start
  var chosen = kept, windows = first_windows, chosen_at_last_scan: Size? = none
  var left_out = Shortfalls.new(items.size)
  var queue = Heap<Candidate<T>>(), searched = Set<Span>(), was_split = Set<(Span, Size)>()
  for candidate in take candidates { queue.push(candidate, is_ahead) }
  loop {
    invariant every waiting in queue.items() { waiting.is_valid(items, any_repeat) }
    invariant every window in windows { window.end <= items.size }
    invariant every region in chosen.regions { is_finished(items, region, options) }
    invariant chosen.is_taken.size == items.size and left_out.item_count == items.size
    invariant score_of(chosen.regions) >= score_of(old start.kept.regions)

    if windows.pop() is some(window) {
      if searched.has(window) { continue }
      searched.add(window)
      for candidate in take find_candidates(items, window, any_repeat) {
        queue.push(candidate, is_ahead)
      }
    } else {
      Candidate { region: found, rank, origin, is_fixed } = queue.pop(is_ahead) else {
        missed = free_exact_repeats(items, chosen.is_taken, options)
        if missed.is_empty() { break }

        // Widening or simplifying one can lead to a region that's left out, and then it comes back.
        is_stuck = chosen_at_last_scan == chosen.regions.size
        chosen_at_last_scan = chosen.regions.size
        for region in take missed {
          invariant every waiting in queue.items() { waiting.is_valid(items, any_repeat) }

          queue.push(Candidate.exact(region, is_fixed: is_stuck), is_ahead)
        }

        continue
      }

      if left_out.better_reading(found, rank) is some(rival) {
        // It loses as it would if the rival were reported.
        before = Span { ..origin, end: max(origin.start, rival.start) }
        after = Span { ..origin, start: min(origin.end, rival.end) }
        windows = free_spans(chosen.is_taken, before) + free_spans(chosen.is_taken, after)
        continue
      }

      own = span_of(found)
      var region = found
      if not is_fixed and chosen.free_room(own) is some(room) {
        if simplified(items, region, any_repeat) is some(shorter) {
          queue.push(Candidate.in_place_of(rank, origin, shorter), is_ahead)
          continue
        }

        // Its search may have stopped at a neighbor that turned out not to keep its items.
        widen(items, room, edit region, any_repeat, :cautious)
      }

      if chosen.is_taken[region.start..region.end].has(true) {
        // What's left of it may still be a repeat, or hold smaller ones.
        windows = free_spans(chosen.is_taken, origin)
        continue
      }

      // Each of its parts may be a candidate that widens to the same region.
      if not is_fixed and was_split.has((span_of(region), region.period())) { continue }
      is_few = falls_short(region, options)
      own_parts = if is_few {
        none
      } else {
        short_parts(items, region, left_out.neighbors(region), options)
      }

      is_short = is_few or own_parts is not none
      if not is_fixed
          and counted_early(items, region, chosen, is_short, early, options) is some(parts) {
        was_split.add((span_of(region), region.period()))
        for part in parts.short { left_out.add(part.region, [span_of(part.region)], rank) }
        for part in parts.kept { queue.push(Candidate.part_of(rank, part.region), is_ahead) }
      } else if is_few {
        left_out.add(region, [own], rank)
      } else if own_parts is some(parts) {
        // A neighbor that it went on through may have enough copies after all.
        left_out.add(region, parts, rank)
        windows = spans_around(parts, span_of(region))
      } else {
        chosen.add(region)
      }
    }
  }

  chosen
}

fn is_ahead<T>(a: Candidate<T>, b: Candidate<T>) -> Bool {
  (b.rank, a.region.period(), a.region.start) < (a.rank, b.region.period(), b.region.start)
}
