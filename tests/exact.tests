// No exact repeat that meets the options is left wholly outside the regions.
import random
import tandem { Options }
import ./checks { check_gap }

fn holds_any(text: Str, options: Options, start: Int, end: Int) -> Bool {
  tandem.find(text.bytes, options).any(region => region.start < end and start < region.end)
}

test "a pair is found between noisy runs" {
  text = "aaaaabaaaaababaaabaaaaababaaabaabaabaabaabaaabaababaaabaababaaaaa"
  regions = tandem.find(text.bytes, Options { max_period: 1 })
  expect regions.any(region => region.start <= 46 and 48 <= region.end)
}

test "two copies are found before a noisy repeat with a similar unit" {
  text = "ccacaccacaaacaaccaacbcaacaacbcaacaacbcaacaabacbcbacbcbbcbcbacbcbacbc"
  expect holds_any(text, Options { max_error_percent: 25, min_score: 5, max_period: 6 }, 0, 10)
}

// The run of "ac" in each copy has a score of 29.
test "two copies are found even if their unit is nearly all one run" {
  unit = "ac".repeat(15) + "a"
  regions = tandem.find(unit.repeat(2).bytes, Options { max_error_percent: 0, min_score: 30 })
  expect regions.map(region => (region.start, region.end, region.period())) == [(0, 62, 31)]
}

fn check_gaps(items: [u8], options: Options) {
  var gaps = List<(Size, Size)>(), previous_end: Size = 0
  for region in tandem.find(items, options) {
    gaps.push((previous_end, region.start))
    previous_end = region.end
  }

  gaps.push((previous_end, items.size))
  for (start, end) in gaps { check_gap(items[start..end], options) }
}

// Noisy repeats of two or three letters, one after another. They resemble each other by chance.
fn crowded_repeats(edit rng: random.Rng) -> List<u8> {
  letters = "abc".bytes[..2 + rng.below(2)]
  var items = List<u8>()
  for _ in 0..2 + rng.below(8) {
    unit = List.filled_by(1 + rng.below(8), _ => letters[rng.below(letters.size)])
    for index in 0..rng.below(150) {
      if rng.below(10) == 0 { items.push(letters[rng.below(letters.size)]) }
      items.push(unit[index % unit.size])
    }
  }

  items
}

test "none is left among crowded repeats, whatever the options" (seed: u32) {
  var rng = random.new(seed)
  items = crowded_repeats(edit rng)
  options = Options {
    max_error_percent: rng.below(34),
    min_score: 1 + rng.below(8),
    split_compounds: each(false, true),
  }

  for min_copies in [2, 3 + rng.below(6)] {
    for max_period in [1, 2 + rng.below(6), items.size] {
      check_gaps(items, Options { ..options, min_copies, max_period })
    }
  }
}

// The second run is cut in each way at its start and at its end. The longer run before the first
// takes the items that those two share.
test "none is left where two runs of one unit meet, whatever the score" {
  set_time_limit(120s)
  unit = each("ac", "aac", "abac")
  run = unit.repeat(60 / unit.size)
  before = each("", "a".repeat(90))
  text = before + run + run[each(1..unit.size)..run.size - each(0..unit.size)]
  split_compounds = each(false, true)
  for min_score in 50..62 {
    check_gaps(text.bytes, Options { max_error_percent: 0, min_score, split_compounds })
  }
}
