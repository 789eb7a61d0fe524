// Respells inputs of a million items by a list of a thousand units.
import random
import tandem { Options }

const size = 1_000_000
const genes = Options { min_score: 20 }

fn random_bases(edit rng: random.Rng, count: Size) -> List<u8> {
  var items = List<u8>()
  for _ in 0..count { items.push("ACGT"[rng.below(4)]) }
  items
}

// Repeats the unit from its middle, leaving out one item in fifty.
fn noisy_copies(edit rng: random.Rng, unit: [u8], count: Size) -> List<u8> {
  var items = List<u8>()
  for index in 0..count {
    if rng.below(50) > 0 { items.push(unit[(unit.size / 2 + index) % unit.size]) }
  }

  items
}

// Whether the regions that have one of the units hold at least nine tenths of this many items.
fn is_respelled(name: Str, items: [u8], units: [List<u8>], options: Options, planted: Int) -> Bool {
  regions = tandem.find(items, options, units)
  mine = Set.of(units)
  held = regions.sum(region => if mine.has(region.unit) { region.size() } else { 0 })
  is_right = 10 * held >= 9 * planted
    and regions.all(region => region.rebuild() == items[region.start..region.end])
  if not is_right {
    Log.line("{name}: {held} of {planted} items are in my spelling")
  }

  is_right
}

fn main() -> u8 {
  var rng = random.new(1), units = List<List<u8>>(), gene = List<u8>()
  for index in 0..999 { units.push(random_bases(edit rng, 6 + index % 30)) }
  units.push(random_bases(edit rng, 5000))
  for unit in units[..999] {
    gene.append(random_bases(edit rng, 500))
    gene.append(noisy_copies(edit rng, unit, 500))
  }

  // Each of these loops gives up a repeat of its own.
  var log = List<u8>()
  for _ in 0..size / 50 {
    log.extend("aabcde".repeat(4))
    for _ in 0..26 { log.push(u8(128 + rng.below(128))) }
  }

  loops = [copy "bcdeaa".bytes] + units[1..]
  results = [
    is_respelled("many tracts", gene, units, genes, size / 2),
    is_respelled("many tracts among small repeats", gene, units, Options {}, size / 2),
    is_respelled("a short unit", noisy_copies(edit rng, units[6], size), units, genes, size),
    is_respelled("a long unit", noisy_copies(edit rng, units[999], size), units, Options {}, size),
    is_respelled("many loops", log, loops, Options {}, 22 * (size / 50)),
  ]

  if results.has(false) { 1 } else { 0 }
}
