// Searches inputs of a million items, on which a search that took quadratic time wouldn't finish.
import random
import tandem { Options }

const size = 1_000_000

fn random_bases(edit rng: random.Rng, count: Size) -> List<u8> {
  var items = List<u8>()
  for _ in 0..count { items.push("ACGT"[rng.below(4)]) }
  items
}

// Repeats the unit, leaving out one item in twenty.
fn noisy_copies(edit rng: random.Rng, unit: [u8]) -> List<u8> {
  var items = List<u8>()
  for index in 0..size {
    if rng.below(20) > 0 { items.push(unit[index % unit.size]) }
  }

  items
}

fn has_periods(name: Str, items: [u8], expected: [Int], min_copies: Int = 2) -> Bool {
  regions = tandem.find(items, Options { min_score: 30, min_copies })
  periods = regions.map(region => Int(region.period()))
  is_right = periods == expected
    and regions.all(
      region => region.size() > items.size - 100
        and region.rebuild() == items[region.start..region.end]
    )
  if not is_right {
    Log.line("{name}: expected periods {expected}, and found {periods}")
  }

  is_right
}

// Whether a repeat and a similar one after it are found as regions with these periods and sizes.
fn has_regions(
  units: (Str, Str),
  counts: (Size, Size),
  min_copies: Int,
  expected: [(Int, Int)],
) -> Bool {
  text = units.0.repeat(counts.0) + units.1.repeat(counts.1)
  regions = tandem.find(text.bytes, Options { min_copies })
  found = regions.map(region => (Int(region.period()), region.size()))
  if found != expected { Log.line("{units}: expected {expected}, and found {found}") }
  found == expected
}

// Each run of one letter is just too short, and matches the others at a great many periods.
fn finds_no_near_miss() -> Bool {
  var text = ""
  for digit in 0..10 { text.add("a".repeat(size / 10 - 1) + "{digit}") }
  options = Options { max_error_percent: 0, min_score: size / 10 }
  is_right = tandem.find(text.bytes, options).is_empty()
  if not is_right { Log.line("near misses: expected no region") }
  is_right
}

// The unit is one item too long, and the error limit only lets a few copies at a time leave that
// out.
fn finds_pairs_in_long_unit() -> Bool {
  options = Options { max_error_percent: 10, max_period: 7 }
  regions = tandem.find("abcdefg-".repeat(size / 8).bytes, options)
  is_right = regions.sum(region => region.size()) > size / 2
  if not is_right { Log.line("a long unit: expected regions over most of it") }
  is_right
}

fn main() -> u8 {
  var rng = random.new(1)
  half = random_bases(edit rng, size / 2)
  results = [
    has_periods("one letter", List.filled(size, u8('A')), [1]),
    has_periods("two copies", half + half, [size / 2]),
    has_periods("two copies with items between", half + "xyz".bytes + half, [size / 2]),
    has_periods("a short noisy unit", noisy_copies(edit rng, half[..7]), [7]),
    has_periods("a long noisy unit", noisy_copies(edit rng, half[..5000]), [5000]),
    has_periods("no repeats", random_bases(edit rng, size), []),
    has_periods("enough copies", noisy_copies(edit rng, half[..7]), [7], min_copies: 140_000),
    has_periods("too few copies", noisy_copies(edit rng, half[..7]), [], min_copies: 150_000),
    has_regions(("abcdef", "abef"), (100_000, 100_000), 2, [(6, 600_002), (4, 399_998)]),
    has_regions(("abcdexy", "abcde"), (80_000, 88_000), 88_000, [(5, size)]),
    has_regions(("abcdexy", "abcde"), (80_000, 88_000), 88_001, []),
    has_regions(("abcdef", "abcde"), (90_000, 88_000), 90_001, []),
    finds_no_near_miss(),
    finds_pairs_in_long_unit(),
  ]

  if results.has(false) { 1 } else { 0 }
}
