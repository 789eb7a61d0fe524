import ./plain

fn runs_of(text: Str, options: Options) -> List<(Size, Size, Size)> {
  runs = find_runs(text.bytes, Span { start: 0, end: text.size }, options)
  runs.map(run => (run.start, run.end, run.period))
}

test "each repeat is found as far as it goes, longer periods first" {
  expect runs_of("xabcabcabyzzz", Options {}) == [(1, 9, 3), (10, 13, 1)]
  expect runs_of("xabcabcabyzzz", Options { min_copies: 3 }) == [(10, 13, 1)]
  expect runs_of("xabcabcabyzzz", Options { min_score: 5 }) == [(1, 9, 3)]
}

test "a repeat is found just when trying every period finds one" {
  options = Options { min_copies: each(2, 3), min_score: each(1, 3, 5), max_period: each(2, 3, 9) }
  for items in plain.all_texts("ab", 10) {
    expect find_runs(items, Span { start: 1, end: 10 }, options).is_empty()
      != plain.has_exact_repeat(
        items[1..],
        options.min_copies,
        options.min_score,
        options.max_period,
      )
  }
}
