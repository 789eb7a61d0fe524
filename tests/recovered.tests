// A clear repeat is found with its own unit, whatever that unit is made of.
import random
import tandem { Options }
import ../src/plain
import ./checks { found }
import ./drawn

const bases = "ACGT"

// If the unit makes a clear repeat that meets the options, some region has to explain the items
// nearly as well. One with a shorter period is let off a quarter of its edits, as rule 4 allows.
fn check_recovered(items: [u8], unit: [u8], options: Options) {
  planted = plain.best_stretch(items, unit)
  score = planted.gain() - unit.size
  is_clear = planted.covered >= options.min_copies * unit.size
    and 9 * score >= 10 * options.min_score
    and 200 * planted.edits <= options.max_error_percent * planted.size
  if not is_clear { return }

  for split_compounds in [false, true] {
    expect tandem.find(items, Options { ..options, split_compounds }).any(region => {
      allowance = if region.period() < unit.size { 3 * region.edit_count() / 4 } else { 0 }
      10 * (region.score() + allowance) >= 9 * score
    })
  }
}

// A unit that's a noisy repeat of a shorter one.
fn repetitive_unit(edit rng: random.Rng, inner_size: Size, size: Size) -> List<u8> {
  inner = drawn.word(edit rng, bases.bytes, inner_size)
  drawn.noisy(edit rng, bases.bytes, inner, size, 24)
}

// Each unit is close to a repeat of "GA" or "AC", which scores much less.
test "a unit that's repetitive inside isn't lost" {
  gene = "GATACATAGATAGA GATACATAGNTAGA GATACATAGATAGA GANACATAGATAGA GATACATAGATAGA"
  expect found(gene.replace(" ", ""), Options { min_score: 20 }) == ["0..70 GATACATAGATAGA"]
}

test "nor is it reported as the repeat inside it" {
  unit = "ACACACACACACGCACACGCA"
  expect found(unit + unit.replace("ACGCACACGCA", "ACGCACACGNA") + unit + unit) == ["0..84 {unit}"]
}

test "nor is an exact repeat cut down to a run inside it" {
  options = Options { max_error_percent: 10, min_score: 20 }
  expect found("cabccccccccccc".repeat(5), options) == ["0..70 cabccccccccccc"]
}

// The seeds are fixed here and below, since the search is a heuristic.
test "a unit is found however many shorter repeats it resembles" {
  set_time_limit(120s)
  var rng = random.new(each(0..500))
  (inner_size, size) = (1 + rng.below(6), 12 + rng.below(30))
  unit = repetitive_unit(edit rng, inner_size, size)
  items = drawn.noisy(edit rng, bases.bytes, unit, 8 * unit.size, 300)
  max_error_percent = each(10, 20, 33)
  for min_score in [1, 20, items.size / 2] {
    check_recovered(items, unit, Options { min_score, max_error_percent })
  }
}

// No two copies match for as long as one part.
test "a unit of several long, similar parts is found through the noise" {
  set_time_limit(120s)
  var rng = random.new(each(0..40))
  unit = repetitive_unit(edit rng, 171, 4 * 171)
  items = drawn.noisy(edit rng, bases.bytes, unit, 10 * unit.size, 75)
  check_recovered(items, unit, Options { min_score: 20 })
}

// The first and third copies are the same, so the search starts from twice the period.
test "three copies aren't read as six poor ones" {
  unit = "abcdefghAbCDefgh"
  expect found(unit + "abcd-fgh-bCDe-gh" + unit) == ["0..48 {unit}"]
}

test "a unit of similar parts is found in a few copies, whichever of them has the errors" {
  set_time_limit(120s)
  var rng = random.new(each(0..300))
  part = drawn.word(edit rng, "abcdefghijklmnop".bytes, 15 + rng.below(20))
  var unit = List.filled(2 + rng.below(2), part).flat_map(piece => piece)
  for _ in 0..unit.size / 6 { unit[rng.below(unit.size)] = 'X' }
  var copies = List.filled(3 + rng.below(3), unit)
  damaged = each(0..copies.size)
  for _ in 0..4 { copies[damaged][rng.below(unit.size)] = '-' }
  check_recovered(copies.flat_map(piece => piece), unit, Options {})
}

test "a unit as long as the longest period is found, though its copies have insertions" {
  options = Options { max_period: 10 }
  expect found("abcdefghij" + "aXbcdefghij" + "aYbcdefghij", options) == ["0..32 abcdefghij"]
  expect found("abcdefghij" + "abXcdefghij" + "abcd", options) == ["0..25 abcdefghij"]
}

test "a longest period doesn't hide a repeat whose unit fits, however few its copies" {
  set_time_limit(120s)
  var rng = random.new(each(0..300))
  unit = List.filled_by(20 + rng.below(80), index => u8(index))
  var items = List.filled(each(2, 3, 4), unit).flat_map(piece => piece) + unit[..10]
  for index in 0..3 { items.insert(1 + rng.below(items.size - 1), u8(200 + index)) }

  // Copies that are split evenly over an item may get either reading, which can cost an edit.
  planted = plain.best_stretch(items, unit)
  [region] = tandem.find(items, Options {
    max_period: unit.size + each(0, 1),
    split_compounds: each(false, true),
  }) else panic("expected one region")

  expect region.size() - 3 * region.edit_count() >= planted.gain() - 3
}

// The outer unit has 310 items, and its copies differ enough to give it many seeds.
test "a repeat that's just too long doesn't hide a noisy one inside it" {
  set_time_limit(120s)
  var rng = random.new(each(0..40))
  inner = drawn.noisy(edit rng, bases.bytes, drawn.word(edit rng, bases.bytes, 20), 200, 30)
  outer = inner + drawn.word(edit rng, "abcdefghijklmnop".bytes, 310 - inner.size)
  items = drawn.noisy(edit rng, bases.bytes, outer, 10 * outer.size, 1000)
  regions = tandem.find(items, Options {
    min_score: 20,
    max_period: 300,
    split_compounds: each(false, true),
  })

  for middle in 100..items.size by outer.size {
    expect regions.any(region => region.start <= middle < region.end)
  }
}
