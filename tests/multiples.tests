// A multiple of a period is only reported if it's clearly better.
import random
import tandem { Options }
import ../src/plain
import ./checks { check_rules, found }
import ./drawn

// The letters all differ, so the shorter unit needs exactly one edit for each changed letter.
test "a multiple is reported just when it saves enough edits" {
  (period, times, changes, copies) = (each(11..=20), each(2, 3), each(1, 2), each(2..=20))
  var longer = "abcdefghijklmnopqrst"[..period].repeat(times).into_bytes()
  for index in 0..changes { longer[period + 4 + index] = 'X' }
  items = List.filled(copies, longer).flat_map(unit => unit)

  edits = changes * copies
  is_clearly_better = 12 * edits > 3 * edits + 4 * (longer.size - period)
  expect tandem.find(items, Options { split_compounds: each(false, true) })
      .map(region => (region.size(), region.period()))
    == [(items.size, if is_clearly_better { longer.size } else { period })]
}

// The best stretch of "a" has one edit, and the longer unit beats that. All 13 items have three.
test "the periods are compared on the same items" {
  expect found("baaabaaaabbaaa", Options { max_error_percent: 28, min_score: 3 }) == ["1..9 a"]
}

test "a shorter unit is found even if the copies' vote misses it" {
  text =
    "babbaabaabaabbbabaaabbababaabaabbabbbabaaabbababaababaabbbabaaabbababaabaabaabbabaaaabaaaa"
  expect found(text, Options { min_score: 2, max_period: 14 }) == ["0..84 babaaab", "86..90 a"]

  // A unit of 22 needs 5 edits in place of 13, so it's clearly better.
  expect found(text, Options { min_score: 2 }) == ["0..87 babaabaabaabbbabaaabba", "87..90 a"]
}

// The seeds are fixed, since finding the best shorter unit is a heuristic too.
test "the rules hold for a noisy multiple with a few changes" {
  set_time_limit(120s)
  var rng = random.new(each(0..200))
  letters = "abcd".bytes[..2 + rng.below(3)]
  period = 1 + rng.below(12)
  unit = drawn.word(edit rng, letters, period)
  var longer = List.filled(2 + rng.below(3), unit).flat_map(piece => piece)
  for _ in 0..1 + rng.below(3) {
    longer[rng.below(longer.size)] = letters[rng.below(letters.size)]
  }

  size = 2 * longer.size + rng.below(4 * longer.size)
  items = drawn.noisy(edit rng, letters, longer, size, 50)
  check_rules(items, Options { max_error_percent: rng.below(34) })
}

// Almost any such text is close to several repeats.
test "the rules hold for two letters at random, with a high error limit" {
  set_time_limit(120s)
  var rng = random.new(each(0..1000))
  items = drawn.word(edit rng, "ab".bytes, 60)
  check_rules(items, Options { max_error_percent: 20 + rng.below(14) })
}

test "a shorter unit isn't voted back up to its multiple" {
  text = "aababbbabaaabbbaabbaaabaabaaabaaabbbbaababbaababbbbbaaaaabaa"
  expect tandem.find(text.bytes, Options { max_error_percent: 28 })
    .all(region => region.period() != 6)
}

// A unit of 14 needs 30 edits, and "aaababa" needs only one more.
test "a multiple that's no better isn't reported, even if the first vote on its half goes badly" {
  text = "baaaabaaaaabababababaaababaaaabbabaababbbaabaaaababaabaabaabaaaabaaaaa"
    + "babaaaabaaaaababaaababaaabaaaababaaababaaabaaaaababaaababaaababaaaabab"
    + "aaabababaaabbabaaababaabaaaabbabaaabababaaababaabbabaaaaaba"
  expect found(text, Options { max_error_percent: 31 }) == ["2..199 aaabab"]
}

// The unit "ababaaba" needs 13 edits, and "abaa" needs 19.
test "nor is one that's better by too little" {
  text = "ababaabbaababaabaaaaaaabaababaabaababaaabaaaaaaabaababaabaabaabaaabaaaaaabaababaabaab"
    + "abaabaaaaaaabaaababa"
  expect found(text) == ["0..103 abaa"]
}

// With this much noise, the copies can be lined up in many ways, and each way votes differently.
test "the rules hold for long and very noisy repeats of two letters" {
  set_time_limit(120s)
  var rng = random.new(each(0..3000))
  period = 2 + rng.below(7)
  unit = drawn.word(edit rng, "ab".bytes, period)
  longer = drawn.noisy(edit rng, "ab".bytes, unit, 2 * period, 12) + unit
  items = drawn.noisy(edit rng, "ab".bytes, longer, 200, 12)
  check_rules(items, Options { max_error_percent: 25 + rng.below(9) })
}

// The unit of 30 gives way to one of 10, and that to one of 5, but 15 is clearly better than 5.
test "a clearly better period isn't passed over on the way to a shorter one" {
  text = "aXcdeabcdeabcdeaXcdeabcdeaXcde".repeat(4)
  options = Options { max_error_percent: each(20, 33) }
  check_rules(text.bytes, options)
  [region] = tandem.find(text.bytes, options) else panic("expected one region")
  expect (region.start, region.end, region.period()) == (0, 120, 15)
  expect (region.full_copies(), region.edit_count(), region.score()) == (8, 4, 93)
}

// The period of 14 isn't clearly better than that of 7, and 7 isn't clearly better than 1.
test "the shortest period stays if each longer one is ruled out in turn" {
  text = "TTTTTTATTTTTTC".repeat(3)
  expect found(text) == ["0..41 T"]
  expect tandem.find(text.bytes)[0].edit_count() == 5
}

// A loop of loops, in which some runs of the inner one have an item changed.
fn nested_unit(edit rng: random.Rng) -> List<u8> {
  inner = "abcdefg".bytes[..3 + rng.below(5)]
  changed = "X".bytes + inner[1..]
  runs = List.filled_by([6, 12, 18][rng.below(3)], _ => rng.below(3) == 0)
  runs.flat_map(is_changed => if is_changed { copy changed } else { copy inner })
}

// The fewest edits with a unit that has the most common item at each of its offsets.
fn edits_with_period(items: [u8], period: Size) -> Int {
  unit = List.filled_by(period, offset => {
    column = List.filled_by(items.size / period, index => items[index * period + offset])
    column.max_by(item => column.count(other => other == item)) else panic("no copies")
  })

  plain.distance(items, unit)
}

data Reading { period: Int, edits: Int }

fn Reading.is_clearly_better(self, shorter: Reading) -> Bool {
  12 * (shorter.edits - @edits) > 3 * shorter.edits + 4 * (@period - shorter.period)
}

test "no period that rule 4 allows is clearly better than the one that's reported" {
  set_time_limit(120s)
  var rng = random.new(each(0..600))
  unit = nested_unit(edit rng)
  items = List.filled(2 + rng.below(5), unit).flat_map(piece => piece)
  readings = List
    .filled_by(unit.size, index => Int(index + 1))
    .filter(period => unit.size % period == 0)
    .map(period => Reading { period, edits: edits_with_period(items, period) })
    .filter(reading => 5 * reading.edits <= items.size)

  regions = tandem.find(items, Options { split_compounds: each(false, true) })
  region = regions.max_by(region => region.score()) else panic("expected a region")
  reported = Reading { period: region.period(), edits: plain.distance(items, region.unit) }
  for longer in readings.filter(reading => reading.period > reported.period) {
    divisors =
      readings.filter(other => other.period < longer.period and longer.period % other.period == 0)
    is_allowed = divisors.all(shorter => longer.is_clearly_better(shorter))

    // The region may leave out an edit at each end, and is then judged by its score.
    is_better = longer.is_clearly_better(reported)
      and 4 * (items.size - longer.period - 3 * longer.edits - region.score())
        > 3 * region.edit_count()
    expect not (is_allowed and is_better)
  }
}
