// Slow, obvious versions for the tests to compare against. They call nothing of the package's.

// For each prefix of the items, the fewest edits that make it from a prefix of the repeated unit.
pub fn fewest_edits(items: [u8], unit: [u8]) -> List<Int> {
  repeated = List.filled_by(2 * items.size, index => unit[index % unit.size])
  var row = List.filled_by(repeated.size + 1, used => Int(used)), fewest: List<Int> = [0]
  for item in items {
    var next: List<Int> = [row[0] + 1]
    for used, expected in repeated {
      next.push(min(row[used] + Int(item != expected), min(row[used + 1], next[used]) + 1))
    }

    row = next
    fewest.push(row.min() else panic("a row is never empty"))
  }

  fewest
}

// Every text of this size that's made of the given letters.
pub fn all_texts(letters: Str, size: Size) -> List<List<u8>> {
  var texts: List<List<u8>> = [[]]
  for _ in 0..size {
    texts = texts.flat_map(text => letters.bytes.map(letter => text + [letter]))
  }

  texts
}

// Whether the items are at most this many edits from the repeated unit, which may
// start anywhere.
pub fn fits(items: [u8], unit: [u8], edits: Int) -> Bool {
  for phase in 0..unit.size {
    if fewest_edits(items, unit[phase..] + unit[..phase])[items.size] <= edits { return true }
  }

  false
}

// Whether the items have this many exact copies in a row, with `min_score` items after the first.
pub fn has_exact_repeat(items: [u8], copies: Int, min_score: Int) -> Bool {
  for period in 1..=items.size / 2 {
    var matched = 0
    for position in period..items.size {
      matched = if items[position] == items[position - period] { matched + 1 } else { 0 }
      if matched >= max((copies - 1) * period, min_score) { return true }
    }
  }

  false
}
