// Slow, obvious versions for the tests to compare against. They call nothing of the package's.

// For each prefix of the items, the fewest edits that make it from a prefix of the repeated unit.
pub fn fewest_edits(items: [u8], unit: [u8]) -> List<Int> {
  repeated = List.filled_by(2 * items.size, index => unit[index % unit.size])
  var row = List.filled_by(repeated.size + 1, used => Int(used)), fewest: List<Int> = [0]
  for item in items {
    var next: List<Int> = [row[0] + 1]
    for used, expected in repeated {
      next.push(min(row[used] + Int(item != expected), min(row[used + 1], next[used]) + 1))
    }

    row = next
    fewest.push(row.min() else panic("a row is never empty"))
  }

  fewest
}

// Every text of this size that's made of the given letters.
pub fn all_texts(letters: Str, size: Size) -> List<List<u8>> {
  var texts: List<List<u8>> = [[]]
  for _ in 0..size {
    texts = texts.flat_map(text => letters.bytes.map(letter => text + [letter]))
  }

  texts
}

// The fewest edits that make the items from the repeated unit, which may start anywhere.
pub fn distance(items: [u8], unit: [u8]) -> Int {
  // For each offset in the unit, the fewest edits that end just before it.
  var row = List.filled(unit.size, 0)
  for item in items {
    var next = row.map(edits => edits + 1)
    for step in 0..2 * unit.size {
      (offset, after) = (step % unit.size, (step + 1) % unit.size)
      next[after] = min(next[after], min(row[offset] + Int(item != unit[offset]), next[offset] + 1))
    }

    row = next
  }

  row.min() else panic("a unit is never empty")
}

test "a distance is the fewest edits from any start" {
  unit = each("a", "ab", "abc", "aabac").bytes
  rotations = List.filled_by(unit.size, phase => unit[phase..] + unit[..phase])
  for items in all_texts("abc", 6) {
    expect rotations.map(rotated => fewest_edits(items, rotated)[6]).min() == distance(items, unit)
  }
}

// Whether the items have this many exact copies in a row, with `min_score` items after the first.
pub fn has_exact_repeat(
  items: [u8],
  copies: Int,
  min_score: Int,
  max_period: Size? = none,
) -> Bool {
  for period in 1..=(max_period else items.size / 2) {
    var matched = 0
    for position in period..items.size {
      matched = if items[position] == items[position - period] { matched + 1 } else { 0 }
      if matched >= max((copies - 1) * period, min_score) { return true }
    }
  }

  false
}

// Whether the items have two exact copies with one to three items between them, within the limits.
pub fn has_exact_pair(items: [u8], percent: Int, min_score: Int, max_period: Size?) -> Bool {
  for period in 1..=min(max_period else items.size, items.size / 2) {
    for between in 1..=3 {
      if period - 2 * between < min_score { continue }
      if 100 * between > percent * (2 * period + between) { continue }
      var matched = 0
      for position in period + between..items.size {
        matched = if items[position] == items[position - period - between] {
          matched + 1
        } else {
          0
        }

        if matched >= period { return true }
      }
    }
  }

  false
}

// Part of a text, as `covered` of a repeated unit's items with some edits.
pub data Stretch { size: Int = 0, covered: Int = 0, edits: Int = 0 }

pub fn Stretch.gain(self) -> Int { @size - 3 * @edits }

// The stretch of the items that fits the repeated unit best, with no limit on errors. Of those that
// tie, it's the one with the fewest copies.
pub fn best_stretch(items: [u8], unit: [u8]) -> Stretch {
  // For each offset in the unit, the best stretch that ends just before it.
  var row = List.filled(unit.size, Stretch {}), best = Stretch {}
  for item in items {
    var next = List.filled(unit.size, Stretch {})
    for offset, stretch in row {
      after = (offset + 1) % unit.size
      next[after] = better(next[after], longer(stretch, 1, 1, Int(item != unit[offset])))
      next[offset] = better(next[offset], longer(stretch, 1, 0, 1))
    }

    for step in 0..2 * unit.size {
      after = (step + 1) % unit.size
      next[after] = better(next[after], longer(next[step % unit.size], 0, 1, 1))
      best = better(best, next[after])
    }

    row = next
  }

  best
}

fn longer(stretch: Stretch, size: Int, covered: Int, edits: Int) -> Stretch {
  Stretch {
    size: stretch.size + size,
    covered: stretch.covered + covered,
    edits: stretch.edits + edits,
  }
}

fn better(a: Stretch, b: Stretch) -> Stretch {
  if (b.gain(), -b.covered) > (a.gain(), -a.covered) { b } else { a }
}

expect best_stretch("xxbcabXabcacabcxx".bytes, "abc".bytes)
  == Stretch { size: 13, covered: 14, edits: 2 }
