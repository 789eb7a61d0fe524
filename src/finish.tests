import ./describe { Alignment, Gap, describe }

fn text_passes(text: Str, unit: Str, gaps: [Gap] = [], min_copies: Int = 2) -> Bool {
  region = describe(text.bytes, unit.bytes, Alignment { start: 0, end: text.size, gaps })
  passes(text.bytes, region, Options { max_error_percent: 33, min_copies })
}

test "a region passes with errors inside it, if it meets the options" {
  expect text_passes("abcdeabXdeabcde", "abcde")
  expect not text_passes("abcdeabXdeabcde", "abcde", min_copies: 4)
}

// Each has just two copies, so no cut would leave a repeat.
test "it doesn't pass with an edit at either end" {
  unit = "abcdefgh"
  expect not text_passes(each("Xbcdefghabcdefgh", "abcdefghabcdefgX"), unit)
  expect not text_passes("aabcdefghabcdefgh", unit, [Gap { position: 0, kind: :inserted }])
  expect not text_passes("bcdefghabcdefgh", unit, [Gap { position: 0, kind: :deleted }])
  expect text_passes("abcdefghabcdefh", unit, [Gap { position: 14, kind: :deleted }])
}

test "nor if its unit is outvoted, or a cut would raise its score" {
  expect not text_passes("abcdeabXdeabXde", "abcde")
  expect not text_passes(each("aXcdeabcdeabcdeab", "abcdeabcdeabXd"), "abcde")
}
