// No exact repeat that meets the options is left wholly outside the regions.
import tandem { Options }

fn holds_any(text: Str, options: Options, start: Int, end: Int) -> Bool {
  tandem.find(text.bytes, options).any(region => region.start < end and start < region.end)
}

test "a pair is found between noisy runs" {
  text = "aaaaabaaaaababaaabaaaaababaaabaabaabaabaabaaabaababaaabaababaaaaa"
  regions = tandem.find(text.bytes, Options { max_period: 1 })
  expect regions.any(region => region.start <= 46 and 48 <= region.end)
}

test "two copies are found before a noisy repeat with a similar unit" {
  text = "ccacaccacaaacaaccaacbcaacaacbcaacaacbcaacaabacbcbacbcbbcbcbacbcbacbc"
  expect holds_any(text, Options { max_error_percent: 25, min_score: 5, max_period: 6 }, 0, 10)
}

// The run of "ac" in each copy has a score of 29.
test "two copies are found even if their unit is nearly all one run" {
  unit = "ac".repeat(15) + "a"
  regions = tandem.find(unit.repeat(2).bytes, Options { max_error_percent: 0, min_score: 30 })
  expect regions.map(region => (region.start, region.end, region.period())) == [(0, 62, 31)]
}
