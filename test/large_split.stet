// Splits inputs of a million items, on which a search that took quadratic time wouldn't finish.
import random
import tandem { Options }

const size = 1_000_000

// Repeats the unit, leaving out one item in fifty.
fn noisy_copies(edit rng: random.Rng, unit: Str, count: Size) -> List<u8> {
  var items = List<u8>()
  for index in 0..count {
    if rng.below(50) > 0 { items.push(unit[index % unit.size]) }
  }

  items
}

// Whether the regions have these sizes, give or take `slack`.
fn has_sizes(name: Str, items: [u8], min_copies: Int, expected: [Int], slack: Int = 0) -> Bool {
  regions = tandem.find(items, Options { min_score: 30, min_copies, split_compounds: true })
  sizes = regions.map(region => region.size())
  is_right = sizes.size == expected.size
    and List
      .filled_by(sizes.size, index => sizes[index] - expected[index])
      .all(off => off.abs() <= slack)
    and regions.all(region => region.rebuild() == items[region.start..region.end])
  if not is_right {
    Log.line(
      "{name}: expected the sizes {expected.first_items(9)}, and found {sizes.first_items(9)}"
    )
  }

  is_right
}

// Loops that time out and are refused in turn, each a different number of times.
fn splits_many_loops(edit rng: random.Rng) -> Bool {
  var text = "", count = 0
  while text.size < size {
    text.add("cstw".repeat(10 + rng.below(30)) + "csrw".repeat(6 + rng.below(4)))
    count += 1
  }

  options = Options { max_period: 4, split_compounds: true }
  is_right = tandem.find(text.bytes, options).size == 2 * count
    and tandem.find(text.bytes, Options { ..options, min_copies: 10 }).size == count
  if not is_right {
    Log.line("many loops: expected a region for each that ran often enough")
  }

  is_right
}

fn main() -> u8 {
  var rng = random.new(1)
  exact = "CAG".repeat(200_000) + "CCG".repeat(133_000)
  (first, second) =
    (noisy_copies(edit rng, "ACGGTCA", 600_000), noisy_copies(edit rng, "ACGTTCA", 400_000))
  results = [
    has_sizes("one letter", List.filled(size, u8('A')), 2, [size]),
    has_sizes("exact tracts", exact.bytes, 2, [600_000, 399_000]),
    has_sizes("one with too few copies", exact.bytes, 150_000, [600_001]),
    has_sizes("both with too few", exact.bytes, 200_001, []),
    has_sizes("noisy tracts", first + second, 2, [first.size, second.size], slack: 20),
    has_sizes("a noisy one with too few", first + second, 70_000, [first.size], slack: 20),
    splits_many_loops(edit rng),
  ]

  if results.has(false) { 1 } else { 0 }
}
