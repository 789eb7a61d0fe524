// With `split_compounds`, each part is counted toward the minimum on its own.
import random
import tandem { Options }
import ./own_copies { exact_copies, similar_units }
import ./splits { parts }

fn at_least(min_copies: Int, min_score: Int = 1) -> Options {
  Options { split_compounds: true, min_copies, min_score }
}

test "the neighbors of a part with too few copies take the items that they match" {
  gene = "TG".repeat(20) + "TCTG".repeat(10) + "CCTG".repeat(30)
  expect parts(gene, at_least(11, 20)) == ["0..41: 20 TG", "77..200: 30 CTGC"]
  expect parts("CTA".repeat(10) + "CTG".repeat(30), at_least(11, 20)) == ["30..120: 30 CTG"]
}

test "those items count, and the rest of the neighbor doesn't" {
  text = "abcde".repeat(20) + "abcdexy".repeat(18)
  expect parts(text, at_least(each(2, 18))) == ["0..100: 20 abcde", "100..226: 18 abcdexy"]
  expect parts(text, at_least(each(19, 21))) == ["0..105: 21 abcde"]
  expect parts(text, at_least(22)) == []
}

// The second region starts four items before its tract does, in the last copy of the part before.
test "a part is counted once its borders are settled" {
  text = "GAAATCA".repeat(23) + "GAAATTT".repeat(9) + "GAAAGTCT".repeat(7) + "GAACGTCT".repeat(25)
  expect tandem.find(text.bytes, at_least(9, 20))
      .map(region => (region.start, region.full_copies()))
    == [(0, 23), (161, 9), (276, 25)]
}

// With a minimum of two, the first part ends before its deletion, and the second has what follows.
test "an error in a part's own last copy doesn't stop it" {
  text = "TACGCGG".repeat(39) + "TCGCGG" + "GCGG".repeat(29)
  expect parts(text, at_least(2, 20)) == ["0..274: 39 TACGCGG", "275..395: 30 GCGG"]
  expect parts(text, at_least(40, 20)) == ["0..279: 40 TACGCGG, 1 wrong"]
}

test "two parts don't become one through a part that's left out" {
  text = "cstw".repeat(10) + "csrw".repeat(5) + "cstw".repeat(10)
  expect parts(text, at_least(6)) == ["0..42: 10 cstw", "59..100: 10 wcst"]
  expect parts(text, at_least(11)) == []
}

// Each part is also a candidate, which widens to the whole text.
test "a region isn't reported if all of its many parts have too few copies" {
  var text = ""
  for index in 0..100 {
    text.add("cstw".repeat(10 + index * index % 7) + "csrw".repeat(6))
  }

  expect tandem.find(text.bytes, Options { ..at_least(20), max_period: 4 }).is_empty()
}

test "of two borders with the same total, the one where both have enough copies wins" {
  text = "abcde".repeat(20) + "abcdexy".repeat(30)
  expect parts(text, at_least(20)) == ["0..100: 20 abcde", "100..310: 30 abcdexy"]
  expect parts(text, at_least(21)) == ["0..105: 21 abcde", "105..310: 29 xyabcde"]
  expect parts(text, at_least(22)) == ["100..310: 30 abcdexy"]
}

test "a neighbor that wouldn't be split off is still gone through" {
  text = "abcde".repeat(20) + "abcdexy".repeat(2)
  expect parts(text, at_least(20)) == ["0..112: 22 abcde, 2 wrong"]
}

test "a loop inside a repeat that's left out isn't split by that repeat" {
  expect parts("abcdeabXde".repeat(6), at_least(12)) == ["0..60: 12 abcde, 6 wrong"]
  expect parts("uvwxyaaaaaaaz".repeat(3), at_least(4))
    == ["5..12: 7 a", "18..25: 7 a", "31..38: 7 a"]
}

test "each of two loops is reported without edits, just if it ran often enough" {
  set_time_limit(120s)
  var rng = random.new(each(0..300))
  units = similar_units(edit rng)
  items = units.flat_map(unit => List.filled(8 + rng.below(25), unit).flat_map(piece => piece))
  (first, second) = (exact_copies(items, units[0]), exact_copies(items, units[1]))
  max_error_percent = [0, 5, 20, 33][rng.below(4)]
  for min_copies in [3, min(first, second) + 1, max(first, second), max(first, second) + 1] {
    regions = tandem.find(items, Options { ..at_least(min_copies), max_error_percent })
    expect regions.all(region => region.edit_count() == 0)
    enough = Int(first >= min_copies) + Int(second >= min_copies)

    // If they tie, both may need the items that they share.
    expect regions.size == enough or (first == second == min_copies and regions.size == 1)
  }
}
