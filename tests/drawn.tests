// Draws texts and options for the tests.
import random
import tandem { Options }

pub fn word(edit rng: random.Rng, letters: [u8], size: Size) -> List<u8> {
  List.filled_by(size, _ => letters[rng.below(letters.size)])
}

// Repeats the unit for this many of its items. One in `one_in` of them is left out, as many are
// drawn again, and as many have a letter put before them.
pub fn noisy(edit rng: random.Rng, letters: [u8], unit: [u8], size: Size, one_in: Int) -> List<u8> {
  var items = List<u8>()
  for index in 0..size {
    match rng.below(one_in) {
      0 => {}
      1 => items.push(letters[rng.below(letters.size)])
      2 => items.extend([letters[rng.below(letters.size)], unit[index % unit.size]])
      else => items.push(unit[index % unit.size])
    }
  }

  items
}

// Noisy repeats of two to four letters, one after another. Each covers less than `size` items.
pub fn repeats(edit rng: random.Rng, count: Size, max_period: Size, size: Size) -> List<u8> {
  letters = "abcd".bytes[..2 + rng.below(3)]
  var items = List<u8>()
  for _ in 0..count {
    period = 1 + rng.below(max_period)
    unit = word(edit rng, letters, period)
    covered = rng.below(size)
    items.append(noisy(edit rng, letters, unit, covered, 24))
  }

  items
}

// Sets every option, though half of the draws have no longest period and ask for only two copies.
pub fn options(edit rng: random.Rng, max_period: Size) -> Options {
  Options {
    max_error_percent: rng.below(34),
    min_score: 1 + rng.below(24),
    min_copies: if rng.below(2) == 0 { 2 } else { 3 + rng.below(12) },
    max_period: if rng.below(2) == 0 { none } else { rng.below(max_period + 1) },
  }
}
