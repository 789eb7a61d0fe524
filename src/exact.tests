test "two copies of a unit that's a repeat itself are read with the shorter unit" {
  text = "ababab-ababab".bytes
  [region] = free_exact_repeats(text, List.filled(text.size, false), Options {
    max_period: 6,
    min_score: 4,
  }).filter(region => region.size() == text.size) else panic("expected one region over all of it")

  expect region.unit == "ab".bytes and region.full_copies() == 6
  expect region.copies[3].edits == [Edit { offset: 0, position: 6, change: :insert('-') }]
}
