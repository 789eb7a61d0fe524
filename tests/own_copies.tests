// Only a repeat's own copies count toward the minimum, and not those on a neighbor's items.
import random
import tandem { Options }
import ./checks { found }

// A loop with a few more steps than another, or with one of them changed. Either may come first.
pub fn similar_units(edit rng: random.Rng) -> List<List<u8>> {
  unit = "abcdefghijkl".bytes[..3 + rng.below(10)]
  (place, replaced, added) = (rng.below(unit.size), rng.below(2), 1 + rng.below(2))
  other = unit[..place] + "XY".bytes[..added] + unit[place + replaced..]
  var units: List<List<u8>> = [copy unit, other]
  rng.shuffle(edit units)
  units
}

// The most copies in a row that any rotation of the unit has, with no edits.
pub fn exact_copies(items: [u8], unit: [u8]) -> Int {
  var most = 0
  for phase in 0..unit.size {
    var matched = 0
    for position, item in items {
      matched = if item == unit[(phase + position) % unit.size] { matched + 1 } else { 0 }
      most = max(most, matched / unit.size)
    }
  }

  most
}

test "two loops pass a minimum just if one of them ran that often" {
  set_time_limit(120s)
  var rng = random.new(each(0..500))
  units = similar_units(edit rng)
  items = units.flat_map(unit => List.filled(3 + rng.below(30), unit).flat_map(piece => piece))
  most = max(exact_copies(items, units[0]), exact_copies(items, units[1]))
  options = Options {
    max_error_percent: [5, 10, 20, 33][rng.below(4)],
    split_compounds: each(false, true),
  }

  expect not tandem.find(items, Options { ..options, min_copies: most }).is_empty()
  for min_copies in [most + 1, most + 2, most + 3 + rng.below(20)] {
    expect tandem.find(items, Options { ..options, min_copies }).is_empty()
  }
}

test "an error in each loop changes neither answer" {
  set_time_limit(120s)
  var rng = random.new(each(0..500))
  units = similar_units(edit rng)
  counts = [10 + rng.below(25), 10 + rng.below(25)]
  loops = [0, 1].map(index => List.filled(counts[index], units[index]).flat_map(piece => piece))
  var items = loops[0] + loops[1]
  most = max(exact_copies(items, units[0]), exact_copies(items, units[1]))
  items[loops[0].size / 2] = '-'
  items[loops[0].size + loops[1].size / 2] = '+'

  options = Options { split_compounds: each(false, true) }
  expect not tandem.find(items, Options { ..options, min_copies: most }).is_empty()
  expect tandem.find(items, Options { ..options, min_copies: most + 1 }).is_empty()
}

test "a neighbor doesn't need the higher score to keep its copies from counting" {
  text = "abcde".repeat(20) + "abcdexy".repeat(10)
  expect found(text, Options { min_copies: each(2, 21) }) == ["0..168 abcde"]
  expect found(text, Options { min_copies: each(22, 30) }) == []
}

test "a neighbor that has enough copies isn't left out for too few, so they still count" {
  text = "abcdef".repeat(15) + "abcde".repeat(20) + "abcdef".repeat(15)
  expect found(text, Options { min_copies: each(2, 20) }) == ["0..280 abcdef"]
  expect found(text, Options { min_copies: 22 }) == []
}

test "an error that recurs a few times in the middle is no neighbor, but a loop there is" {
  half = "abcde".repeat(10)
  expect found(half + "abXde".repeat(3) + half, Options { min_copies: 23 }) == ["0..115 abcde"]
  expect found(half + "abXde".repeat(8) + half, Options { min_copies: 11 }) == []
}

test "an error in a neighbor's first copies doesn't lend them to the repeat" {
  text = "abcdef".repeat(20) + "abXdef" + "abXde-" + "abXdef".repeat(8)
  expect found(text, Options { min_copies: 20 }) == ["0..180 abcdef"]
  expect found(text, Options { min_copies: 21 }) == []
}

// The unit "xwxfqdtii" needs one edit in each copy of both loops, and has the best score.
test "two loops aren't lost with a unit that's halfway between them" {
  first = "xwxfpqdtii".repeat(6) + "xwxfpqdtid" + "xwxfpqdtii".repeat(5)
  second = "xwxfmdtii".repeat(6) + "xwxfmdtid" + "xwxfmdtii".repeat(4)
  expect not tandem.find((first + second).bytes, Options { min_copies: 10 }).is_empty()
  expect tandem.find((first + second).bytes, Options { min_copies: 13 }).is_empty()
}
