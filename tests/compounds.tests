// Plants similar repeats side by side, and compares the splits with slow searches for them.
import random
import tandem { Options, Region }
import ../src/plain
import ./drawn

const bases = "ACGT".bytes

// The unit with an item or two changed, added or taken out.
fn variant(edit rng: random.Rng, unit: [u8]) -> List<u8> {
  var other = copy unit
  for _ in 0..1 + rng.below(1 + unit.size / 6) {
    place = rng.below(other.size)
    match rng.below(4) {
      0 => other.insert(place, bases[rng.below(4)])
      1 if other.size > 1 => _ = other.remove(place)
      else => other[place] = bases[rng.below(4)]
    }
  }

  other
}

fn is_rotation(a: [u8], b: [u8]) -> Bool { a.size == b.size and (a + a).contains(b) }

// Whether the items are clearly more like the unit than like any whose size divides its own.
fn is_needed(items: [u8], unit: [u8], edits: Int) -> Bool {
  for period in 1..unit.size {
    if unit.size % period != 0 { continue }
    pieces = List.filled_by(unit.size, start => copy (unit + unit)[start..start + period])
    for shorter in if period <= 4 { plain.all_texts("ACGT", period) } else { pieces } {
      more = plain.distance(items, shorter)
      if 12 * (more - edits) <= 3 * more + 4 * (unit.size - period) { return false }
    }
  }

  true
}

// The score of the planted items as a part of the region, if they're clearly one.
fn planted_score(items: [u8], unit: [u8], region: Region<u8>) -> Int? {
  best = plain.best_stretch(items, unit)
  is_part = best.covered >= 3 * unit.size
    and best.size >= 3 * region.period()
    and best.gain() - unit.size >= 20
    and 5 * best.edits <= best.size
    and is_needed(items, unit, plain.distance(items, unit))
  if is_part { best.gain() - unit.size } else { none }
}

// Whether a noisy pair is one region, though the planted units would split it. It's none if the
// pair is no compound repeat.
fn is_missed(edit rng: random.Rng, max_period: Size, one_in: Int) -> Bool? {
  unit = drawn.word(edit rng, bases, 2 + rng.below(max_period - 1))
  other = variant(edit rng, unit)
  first = drawn.noisy(edit rng, bases, unit, (4 + rng.below(27)) * unit.size, one_in)
  second = drawn.noisy(edit rng, bases, other, (4 + rng.below(27)) * other.size, one_in)
  [whole] = tandem.find(first + second, Options { min_score: 20 }) else return none
  total = try planted_score(first, unit, whole) + try planted_score(second, other, whole)
  if is_rotation(unit, other) or total - 3 <= whole.score() { return none }
  tandem.find(first + second, Options { min_score: 20, split_compounds: true }).size < 2
}

// README.md gives the rates, from larger draws.
test "noisy repeats are nearly always split too" {
  set_time_limit(120s)
  (max_period, one_in, most_missed) = each((8, 100, 0), (8, 30, 3), (40, 50, 2))
  var rng = random.new(1)
  outcomes = List.filled_by(300, _ => is_missed(edit rng, max_period, one_in))
  expect outcomes.count(outcome => outcome == false) >= 50
  expect outcomes.count(outcome => outcome == true) <= most_missed
}

test "a single repeat with a tenth of its items wrong is hardly ever split" {
  set_time_limit(120s)
  var rng = random.new(1), split = 0
  for _ in 0..500 {
    unit = drawn.word(edit rng, bases, 1 + rng.below(12))
    items = drawn.noisy(edit rng, bases, unit, (10 + rng.below(40)) * unit.size, 27)
    on = tandem.find(items, Options { min_score: 20, split_compounds: true })
    split += Int(on.size > tandem.find(items, Options { min_score: 20 }).size)
  }

  expect split <= 2
}
