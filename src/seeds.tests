test "an exact repeat gives one seed, at its own period" {
  expect find_seeds("xabcabcabcaby".bytes, 99) == [Seed { period: 3, start: 4, end: 12 }]
}

test "an error splits a seed, and the longer part comes first" {
  expect find_seeds("abcdefghabXdefgh".bytes, 99)
    == [Seed { period: 8, start: 11, end: 16 }, Seed { period: 8, start: 8, end: 10 }]
}

test "a unit that's repetitive inside is still proposed" {
  expect find_seeds("aaaaaaaab".repeat(3).bytes, 99).has(Seed { period: 9, start: 9, end: 27 })
}

test "a short match far away isn't a seed" {
  expect find_seeds("abcdefghijab".bytes, 99).is_empty()
}

test "no seed is over the longest period" {
  expect find_seeds("abcabc".bytes, 3).size == 1
  expect find_seeds("abcabc".bytes, each(0, 2)).is_empty()
}

test "each fragment is paired with its nearest earlier occurrence" (items: List<Bool>) {
  var earlier = earlier_items(items)
  for size in [1, 2, 4, 8] {
    expect earlier.size == max(items.size - size + 1, 0)
    for position, before in earlier {
      var nearest = -1
      for other in 0..position {
        if items[other..other + size] == items[position..position + size] { nearest = other }
      }

      expect before == nearest
    }

    earlier = earlier_doubles(earlier, size)
  }
}

test "each seed is a whole match, and is listed once" (items: List<Bool>) {
  seeds = find_seeds(items, items.size)
  expect Set.of(seeds).size == seeds.size
  for seed in seeds {
    Seed { period, start, end } = seed
    expect items[start..end] == items[start - period..end - period]
    expect start == period or items[start - 1] != items[start - 1 - period]
    expect end == items.size or items[end] != items[end - period]
  }
}
