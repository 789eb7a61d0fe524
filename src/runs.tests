import ./plain

fn runs_of(text: Str, options: Options) -> List<(Size, Size, Size)> {
  runs = find_runs(text.bytes, Span { start: 0, end: text.size }, options)
  runs.map(run => (run.start, run.end, run.period))
}

test "each repeat is found as far as it goes, longer periods first" {
  expect runs_of("xabcabcabyzzz", Options {}) == [(1, 9, 3), (10, 13, 1)]
  expect runs_of("xabcabcabyzzz", Options { min_copies: 3 }) == [(10, 13, 1)]
  expect runs_of("xabcabcabyzzz", Options { min_score: 5 }) == [(1, 9, 3)]
}

test "a repeat is found just when trying every period finds one" {
  options = Options { min_copies: each(2, 3), min_score: each(1, 3, 5), max_period: each(2, 3, 9) }
  Options { max_error_percent, min_score, min_copies, max_period, .. } = options
  for items in plain.all_texts("ab", 10) {
    is_exact = plain.has_exact_repeat(items[1..], min_copies, min_score, max_period)
    is_pair =
      min_copies == 2 and plain.has_exact_pair(items[1..], max_error_percent, min_score, max_period)
    expect find_runs(items, Span { start: 1, end: 10 }, options).is_empty() != (is_exact or is_pair)
  }
}

test "two copies are found with items between them, which may be what a longer unit would take in" {
  text = "xabcdefg12abcdefg1".bytes
  whole = Span { start: 0, end: text.size }
  expect find_runs(text, whole, Options {})[0] == Run { start: 1, end: 18, period: 8, between: 1 }
  expect find_runs(text, whole, Options { max_period: 7 })[0]
    == Run { start: 1, end: 17, period: 7, between: 2 }
  expect find_runs(text, whole, each(Options { min_copies: 3 }, Options { max_period: 5 })) == []
}
