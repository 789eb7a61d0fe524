test "each shift's match is as long as comparing item by item makes it" (
  pattern: List<Bool>,
  text: List<Bool>,
) {
  sizes = match_sizes(pattern, text, text.size, :forward)
  for shift, size in sizes {
    expect pattern[..size] == text[shift..shift + size]
    expect size == pattern.size or text.get(shift + size) != pattern[size]
  }

  expect match_sizes(pattern.reversed(), text.reversed(), text.size, :backward) == sizes
}

test "long matches at every shift don't take quadratic time" {
  items = List.filled(200_000, 0)
  expect match_sizes(items, items, items.size, each(:forward, :backward))[50_000] == 150_000
}
