// Plants repeats in random genes, and checks that the search recovers them. The seeds are fixed,
// since a rare draw of errors can outvote the planted unit or hide its end.
import random
import tandem { Options }

const bases = "ACGT"
const genes = Options { min_score: 20 }

fn random_bases(edit rng: random.Rng, size: Size) -> List<u8> {
  var items = List<u8>()
  for _ in 0..size { items.push(bases[rng.below(4)]) }
  items
}

// Repeats a unit, and substitutes, inserts or deletes at about this percentage of the items.
fn noisy_copies(edit rng: random.Rng, unit: [u8], copies: Size, percent: Int) -> List<u8> {
  var items = List<u8>()
  for index in 0..copies * unit.size {
    item = unit[index % unit.size]
    if rng.below(100) >= percent {
      items.push(item)
      continue
    }

    other = bases.bytes.filter(base => base != item)[rng.below(3)]
    match rng.below(3) {
      0 => items.push(other)
      1 => items.extend([other, item])
      else => {}
    }
  }

  items
}

// Plants a repeat between random flanks, expects one region over nearly all of it, and returns that
// region's unit.
fn recovered_unit(edit rng: random.Rng, repeat: [u8], split_compounds: Bool) -> List<u8> {
  before = random_bases(edit rng, 200)
  after = random_bases(edit rng, 200)
  regions = tandem.find(before + repeat + after, Options { ..genes, split_compounds })
  expect regions.size == 1
  region = regions[0]
  expect (region.start - 200).abs() <= 40 and (region.end - 200 - repeat.size).abs() <= 40
  region.unit
}

fn is_rotation(a: [u8], b: [u8]) -> Bool { a.size == b.size and (a + a).contains(b) }

test "forty copies give back their unit, with 15% of the items wrong" {
  var rng = random.new(each(0..10))
  unit = random_bases(edit rng, each(7, 40, 171))
  repeat = noisy_copies(edit rng, unit, 40, 15)
  expect is_rotation(recovered_unit(edit rng, repeat, each(false, true)), unit)
}

test "two copies and a bit of a long unit are found, with 5% of the items wrong" {
  var rng = random.new(each(0..10))
  unit = random_bases(edit rng, 2000)
  repeat = noisy_copies(edit rng, unit, 2, 5) + unit[..50]
  expect (recovered_unit(edit rng, repeat, each(false, true)).size - 2000).abs() <= 100
}

test "a unit made of two similar halves is found through the noise" {
  var rng = random.new(each(0..10))
  half = random_bases(edit rng, 50)
  unit = half + noisy_copies(edit rng, half, 1, 20)
  repeat = noisy_copies(edit rng, unit, 30, 2)
  expect is_rotation(recovered_unit(edit rng, repeat, each(false, true)), unit)
}

// Each of these draws has a much longer unit that needs slightly fewer edits.
test "a long unit isn't fitted to the noise in a short one" {
  set_time_limit(120s)
  (unit, size, seed) =
    each(("A", 10_000, 7), ("A", 10_000, 21), ("AC", 30_000, 26), ("AAAAC", 100_000, 1))
  var rng = random.new(seed)
  repeat = noisy_copies(edit rng, unit.bytes, size / unit.size, 15)
  expect is_rotation(recovered_unit(edit rng, repeat, false), unit.bytes)

  // With this much noise, a few short stretches are parts by chance.
  parts = tandem.find(repeat, Options { ..genes, split_compounds: true })
  expect parts.all(part => part.size() < 200 or is_rotation(part.unit, unit.bytes))
}

test "asking for a high score doesn't hide a repeat that has it" {
  set_time_limit(120s)
  var rng = random.new(each(0..3))
  (period, percent) = each((40, 15), (171, 19))
  unit = random_bases(edit rng, period)
  repeat = noisy_copies(edit rng, unit, 20_000 / period, percent)
  regions = tandem.find(repeat, genes)
  expect regions.size == 1
  demanding = Options {
    min_score: regions[0].score() - 10,
    min_copies: regions[0].full_copies() - 2,
  }

  expect tandem.find(repeat, demanding).size == 1
}

test "a tract passes a minimum just if it has that many copies, and is then reported as it was" {
  var rng = random.new(each(0..200))
  items = random_bases(edit rng, 40) + "CAG".repeat(30).bytes + random_bases(edit rng, 40)
  options = Options { ..genes, split_compounds: each(false, true) }
  [tract] = tandem.find(items, options) else panic("expected one region")
  copies = tract.full_copies()
  expect copies >= 30
  for min_copies in [3, copies, copies + 1, copies + 6] {
    regions = tandem.find(items, Options { ..options, min_copies })
    if min_copies <= copies { expect regions == [tract] } else { expect regions.is_empty() }
  }
}

test "a noisy tract isn't read another way to get one more copy" {
  set_time_limit(120s)
  var rng = random.new(each(0..200))
  unit = ["AC", "CAG", "GATA", "TTAGGC"][rng.below(4)].bytes
  items = random_bases(edit rng, 20) + noisy_copies(edit rng, unit, 30, 12)
  options = Options { ..genes, split_compounds: each(false, true) }
  [tract] = tandem.find(items, options) else return
  expect tandem.find(items, Options { ..options, min_copies: tract.full_copies() }) == [tract]
  longer = tandem.find(items, Options { ..options, min_copies: tract.full_copies() + 1 })
  expect longer.all(region => 2 * region.period() <= tract.period())
}

test "random genes have no repeats with a score of 20" {
  var rng = random.new(1)
  expect tandem.find(random_bases(edit rng, 20_000), genes).is_empty()
}
