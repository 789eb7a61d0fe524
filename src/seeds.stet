// Proposes periods from the spacing of fragments that recur.
//
// Fragments of 1, 2, 4, 8 and more items are each paired with their nearest earlier occurrence.
// Short ones find short or noisy units, and long ones find units that are repetitive inside.
import ./align { Span }

// The items in `start..end` are the same as those `period` before them.
pub data Seed { period: Size, start: Size, end: Size } where 0 < period <= start < end

pub fn Seed.size(self) -> Size { @end - @start }

// Whether both sides of the match are in the span.
pub fn Seed.is_in(self, span: Span) -> Bool { span.start <= @start - @period and @end <= span.end }

// The part of the match that has both of its sides in `start..end`.
pub fn Seed.within(self, start: Size, end: Size) -> Seed? {
  first = max(@start, start + @period)
  last = min(@end, end)
  if first < last { Seed { period: @period, start: first, end: last } } else { none }
}

// Returns the most convincing seeds first, which are those that match for the most periods.
pub fn find_seeds<T: Key + Copy>(items: [T], max_period: Size) -> List<Seed> {
  claim never panics
  claim every seed in result { seed.end <= items.size }

  var seeds = List<Seed>(), earlier = earlier_items(items), fragment_size: Size = 1
  while earlier.any(position => position != nowhere) {
    invariant points_back(earlier) and fragment_size > 0
    invariant earlier.is_empty() or earlier.size + fragment_size <= items.size + 1
    invariant every seed in seeds { seed.end <= items.size }

    add_seeds(items, earlier, fragment_size, max_period, edit seeds)
    earlier = earlier_doubles(earlier, fragment_size)
    fragment_size *= 2
  }

  seeds.sort_by_int(seed => -(seed.size() * 1024 / seed.period))
  seeds
}

// In a list of earlier occurrences, this marks a fragment that has none.
const nowhere = -1

spec fn points_back(earlier: [Int]) -> Bool {
  every position in 0..earlier.size { nowhere <= earlier[position] < position }
}

// In a unit such as "acacaca", each fragment recurs before a whole period has passed. So a fragment
// is also paired with the next few occurrences, in case one of them is an exact copy away.
const max_occurrences = 4

// For each item, where it last occurred before.
fn earlier_items<T: Key + Copy>(items: [T]) -> List<Int> {
  claim result.size == items.size and points_back(result)

  var last_seen = Map<T, Int>(), earlier = List<Int>()
  for position, item in items {
    invariant every _, last in last_seen { nowhere <= last < position }

    edit last = last_seen.get_or_insert(item, nowhere)
    earlier.push(last)
    last = position
  }

  earlier
}

// Given where each fragment of one size last occurred, returns that for fragments of twice the
// size.
fn earlier_doubles(earlier: [Int], half: Size) -> List<Int> {
  proved require points_back(earlier)
  claim result.size == max(earlier.size - half, 0) and points_back(result)

  // A fragment is named by its first occurrence, so a double is a pair of names.
  var names = List<Int>(), recurs = List.filled(earlier.size, false)
  for position, before in earlier {
    names.push(if before == nowhere { position } else { names[before] })
    if before != nowhere { recurs[names[before]] = true }
  }

  count = max(earlier.size - half, 0)
  var by_first_half = List<Int>()
  for position in 0..count {
    invariant every seen in by_first_half { 0 <= seen < position }
    invariant every j in 0..by_first_half.size {
      every i in 0..j { by_first_half[i] < by_first_half[j] }
    }

    if recurs[names[position]] { by_first_half.push(position) }
  }

  by_first_half.sort_by_int(position => names[position])

  var doubles = List.filled(count, nowhere), by_second_half = List.filled(earlier.size, nowhere)
  for index, position in by_first_half {
    invariant every seen in by_second_half { seen == nowhere or by_first_half[..index].has(seen) }

    before = replace(edit by_second_half[names[position + half]], position)
    if before != nowhere and names[before] == names[position] { doubles[position] = before }
  }

  doubles
}

// Widens each recurring fragment to its whole match, and keeps those that are worth aligning.
fn add_seeds<T: Equal>(
  items: [T],
  earlier: [Int],
  fragment_size: Size,
  max_period: Size,
  edit seeds: List<Seed>,
) {
  require fragment_size > 0, earlier.size + fragment_size <= items.size + 1
  proved require points_back(earlier)
  claim every seed in seeds { (old seeds).has(seed) or seed.end <= items.size }

  var matched_until = List.filled(min(max_period, items.size) + 1, 0)
  for position, nearest in earlier {
    var before = nearest
    for tries in 0..max_occurrences {
      period = position - before
      if before == nowhere or period > max_period { break }
      if tries > 0 and period >= 2 * fragment_size { break }
      before = earlier[before]
      if position < matched_until[period] { continue }
      seed = widen(items, Seed { period, start: position, end: position + fragment_size })
      matched_until[period] = seed.end

      // A longer match is found again by the next size of fragment.
      if seed.size() >= 2 * fragment_size { continue }
      if is_telling(seed) and (tries == 0 or seed.size() >= period) { seeds.push(seed) }
    }
  }
}

fn widen<T: Equal>(items: [T], seed: Seed) -> Seed {
  require seed.end <= items.size
  claim result.end <= items.size

  period = seed.period
  var start = seed.start, end = seed.end
  while start > period and items[start - 1] == items[start - 1 - period] { start -= 1 }
  while end < items.size and items[end] == items[end - period] { end += 1 }
  Seed { period, start, end }
}

// Short matches occur by chance at every distance, while the copies of a long unit nearly always
// share a long one. So each doubling of the period takes one more matching item.
fn is_telling(seed: Seed) -> Bool { seed.size() >= 56 or seed.period <= 2 << seed.size() }
