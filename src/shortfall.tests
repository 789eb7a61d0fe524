import ./describe { Alignment, Gap, describe }

// Its score is best after "abcdeX", but it has to go on to end with a match.
test "a region falls short if its third copy is only there to complete the second" {
  text = "abcdefabcdeXbdef"
  gaps = [Gap { position: 12, kind: :deleted }, Gap { position: 13, kind: :deleted }]
  region = describe(text.bytes, "abcdef".bytes, Alignment { start: 0, end: text.size, gaps })
  expect region.full_copies() == 3
  expect not falls_short(region, Options { max_error_percent: 33 })
  expect falls_short(region, Options { max_error_percent: 33, min_copies: 3 })
}
