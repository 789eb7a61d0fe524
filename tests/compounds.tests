// Plants similar repeats side by side, and compares the splits with slow searches for them.
import random
import tandem { Options, Region }
import ../src/plain
import ./drawn

const bases = "ACGT".bytes

// The unit with an item or two changed, added or taken out.
fn variant(edit rng: random.Rng, unit: [u8]) -> List<u8> {
  var other = copy unit
  for _ in 0..1 + rng.below(1 + unit.size / 6) {
    place = rng.below(other.size)
    match rng.below(4) {
      0 => other.insert(place, bases[rng.below(4)])
      1 if other.size > 1 => _ = other.remove(place)
      else => other[place] = bases[rng.below(4)]
    }
  }

  other
}

fn is_rotation(a: [u8], b: [u8]) -> Bool { a.size == b.size and (a + a).contains(b) }

// Whether the items are clearly more like the unit than like any whose size divides its own.
fn is_needed(items: [u8], unit: [u8], edits: Int) -> Bool {
  for period in 1..unit.size {
    if unit.size % period != 0 { continue }
    pieces = List.filled_by(unit.size, start => copy (unit + unit)[start..start + period])
    for shorter in if period <= 4 { plain.all_texts("ACGT", period) } else { pieces } {
      more = plain.distance(items, shorter)
      if 12 * (more - edits) <= 3 * more + 4 * (unit.size - period) { return false }
    }
  }

  true
}

// The score of these items as a part of the region, if they're exact copies that could be one.
fn exact_score(items: [u8], period: Size, region: Region<u8>, options: Options) -> Int? {
  is_part = items.size >= 3 * max(period, region.period())
    and items.size - period >= options.min_score
    and period <= (options.max_period else period)
    and items[period..] == items[..items.size - period]
  if is_part { items.size - period } else { none }
}

// Tries every border at which the items are two exact repeats with these periods.
fn would_split(items: [u8], periods: (Size, Size), region: Region<u8>, options: Options) -> Bool {
  for border in region.start + 1..region.end {
    (left, right) = (items[..border], items[border..])
    first = exact_score(left, periods.0, region, options) else continue
    second = exact_score(right, periods.1, region, options) else continue
    (a, b) = (left[..periods.0], right[..periods.1])
    if first + second - 3 <= region.score() or is_rotation(a, b) { continue }
    if is_needed(left, a, 0) and is_needed(right, b, 0) { return true }
  }

  false
}

fn check_exact_pair(first: [u8], second: [u8], counts: (Size, Size), options: Options) {
  items =
    (List.filled(counts.0, copy first) + List.filled(counts.1, copy second)).flat_map(unit => unit)
  regions = tandem.find(items, Options { ..options, split_compounds: true })
  seam = counts.0 * first.size
  for region in regions {
    is_both = region.start <= seam - first.size - second.size
      and seam + first.size + second.size <= region.end
    expect not is_both or not would_split(items, (first.size, second.size), region, options)
  }
}

test "no two short units are one region if they could be split" {
  set_time_limit(120s)
  units = [1, 2, 3, 4].flat_map(size => plain.all_texts("ACG", size))
  counts = each((3, 12), (12, 3), (7, 6))
  for first in units.filter(unit => unit[0] == 'A') {
    for second in units { check_exact_pair(first, second, counts, Options {}) }
  }
}

test "nor are any two exact repeats, whatever the options" {
  set_time_limit(120s)
  var rng = random.new(each(0..2000))
  unit = drawn.word(edit rng, bases, 1 + rng.below(12))
  var units = [variant(edit rng, unit), unit]
  rng.shuffle(edit units)
  counts = (3 + rng.below(20), 3 + rng.below(20))
  options = Options { ..drawn.options(edit rng, 16), min_copies: 2 }
  check_exact_pair(units[0], units[1], counts, options)
}

// The score of the planted items as a part of the region, if they're clearly one.
fn planted_score(items: [u8], unit: [u8], region: Region<u8>) -> Int? {
  best = plain.best_stretch(items, unit)
  is_part = best.covered >= 3 * unit.size
    and best.size >= 3 * region.period()
    and best.gain() - unit.size >= 20
    and 5 * best.edits <= best.size
    and is_needed(items, unit, plain.distance(items, unit))
  if is_part { best.gain() - unit.size } else { none }
}

// Whether a noisy pair is one region, though the planted units would split it. It's none if the
// pair is no compound repeat.
fn is_missed(edit rng: random.Rng, max_period: Size, one_in: Int) -> Bool? {
  unit = drawn.word(edit rng, bases, 2 + rng.below(max_period - 1))
  other = variant(edit rng, unit)
  first = drawn.noisy(edit rng, bases, unit, (4 + rng.below(27)) * unit.size, one_in)
  second = drawn.noisy(edit rng, bases, other, (4 + rng.below(27)) * other.size, one_in)
  [whole] = tandem.find(first + second, Options { min_score: 20 }) else return none
  total = try planted_score(first, unit, whole) + try planted_score(second, other, whole)
  if is_rotation(unit, other) or total - 3 <= whole.score() { return none }
  tandem.find(first + second, Options { min_score: 20, split_compounds: true }).size < 2
}

// README.md gives the rates, from larger draws.
test "noisy repeats are nearly always split too" {
  set_time_limit(120s)
  (max_period, one_in, most_missed) = each((8, 100, 0), (8, 30, 3), (40, 50, 2))
  var rng = random.new(1)
  outcomes = List.filled_by(300, _ => is_missed(edit rng, max_period, one_in))
  expect outcomes.count(outcome => outcome == false) >= 50
  expect outcomes.count(outcome => outcome == true) <= most_missed
}

test "a single repeat with a tenth of its items wrong is hardly ever split" {
  set_time_limit(120s)
  var rng = random.new(1), split = 0
  for _ in 0..500 {
    unit = drawn.word(edit rng, bases, 1 + rng.below(12))
    items = drawn.noisy(edit rng, bases, unit, (10 + rng.below(40)) * unit.size, 27)
    on = tandem.find(items, Options { min_score: 20, split_compounds: true })
    split += Int(on.size > tandem.find(items, Options { min_score: 20 }).size)
  }

  expect split <= 2
}
