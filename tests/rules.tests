// Checks the rules in NOTES.md on every small input and on random ones.
import random
import tandem { Options }
import ../src/plain
import ./checks { check_rules }
import ./drawn

test "the rules hold for every short text of two letters" {
  set_time_limit(120s)
  for items in plain.all_texts("ab", each(1..=13)) {
    check_rules(items, Options {})
    check_rules(items, Options { max_error_percent: 10, min_score: 4 })
  }
}

test "the rules hold for every short text, when more copies are asked for" {
  set_time_limit(120s)
  options = Options { min_copies: each(3, 5) }
  for items in plain.all_texts("ab", 12) { check_rules(items, options) }
}

test "the rules hold for every short text, when the period is limited" {
  set_time_limit(120s)
  options = Options { max_period: each(0..=4) }
  for items in plain.all_texts("ab", 11) { check_rules(items, options) }
}

test "the rules hold for every short text of three letters" {
  set_time_limit(120s)
  for items in plain.all_texts("abc", 8) { check_rules(items, Options {}) }
}

test "the rules hold for noisy repeats side by side" (seed: u32) {
  var rng = random.new(seed)
  count = 1 + rng.below(3)
  items = drawn.repeats(edit rng, count, 8, 30)
  options = Options { max_error_percent: rng.below(34), min_score: 1 + rng.below(8) }
  for min_copies in [2, 3, 4 + rng.below(12)] {
    check_rules(items, Options { ..options, min_copies })
    check_rules(items, Options { ..options, min_copies, max_period: rng.below(9) })
  }
}

test "the rules hold for texts of thousands of items, with long units" {
  set_time_limit(120s)
  var rng = random.new(each(0..40))
  items = drawn.repeats(edit rng, 8, 70, 600)
  check_rules(items, drawn.options(edit rng, 70))
}

test "the rules hold for an exact repeat beside a similar one with too few copies" (seed: u32) {
  var rng = random.new(seed)
  unit = List.filled_by(2 + rng.below(6), _ => "abcd"[rng.below(4)])
  longer = unit + List.filled_by(1 + rng.below(3), _ => "abcd"[rng.below(4)])
  min_copies = 3 + rng.below(6)
  var items = List<u8>()
  for _ in 1..min_copies { items.extend(longer) }
  for _ in 0..min_copies { items.extend(unit) }
  check_rules(items, Options { min_copies })
  check_rules(items.reversed(), Options { min_copies })
}
