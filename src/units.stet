// Tells whether two units are the same, which they are if one is a rotation of the other.

// Gives each unit a number, which its rotations share.
pub fn unit_numbers<T: Key + Copy>(units: [List<T>]) -> List<Size> {
  claim never panics
  claim result.size == units.size

  // Items needn't have an order, so they're ranked as they come.
  var ranks = Map<T, Size>(), known = Map<List<Size>, Size>(), numbers = List<Size>()
  for unit in units {
    var ranked = List<Size>()
    for item in unit { ranked.push(ranks.get_or_insert(item, ranks.size)) }
    first = least_rotation(ranked)
    numbers.push(known.get_or_insert(ranked[first..] + ranked[..first], known.size))
  }

  numbers
}

pub fn is_same_unit<T: Key + Copy>(a: [T], b: [T]) -> Bool {
  claim never panics

  a.size == b.size and unit_numbers([copy a, copy b]) == [0, 0]
}

// A caller's own units, which can be looked up by any rotation. `turns` has each one's rotation
// that sorts first, and where in the unit that begins.
pub type Spellings<T: Key> { ranks: Map<T, Size>, turns: Map<List<Size>, Size> }

pub fn Spellings.of<T: Key + Copy>(units: [List<T>]) -> Spellings<T> {
  claim never panics

  var ranks = Map<T, Size>(), turns = Map<List<Size>, Size>()
  for unit in units {
    var ranked = List<Size>()
    for item in unit { ranked.push(ranks.get_or_insert(item, ranks.size)) }
    first = least_rotation(ranked)
    _ = turns.get_or_insert(ranked[first..] + ranked[..first], first)
  }

  Spellings { ranks, turns }
}

// The offset in this unit where the first of the caller's that's a rotation of it begins.
pub fn Spellings.offset_in(self, unit: [T]) -> Size? {
  require unit.size > 0
  claim never panics
  claim if result is some(offset) { offset < unit.size }

  var ranked = List<Size>()
  for item in unit { ranked.push(try @ranks.get(item)) }
  first = least_rotation(ranked)
  turn = try @turns.get(ranked[first..] + ranked[..first])
  (first - turn).floor_mod(unit.size)
}

// Where the rotation that sorts first begins. Of two rivals, the one that loses can't win from any
// of the items that they matched for.
fn least_rotation(ranks: [Size]) -> Size {
  claim result <= ranks.size

  var best: Size = 0, rival: Size = 1, matched: Size = 0
  while rival < ranks.size and matched < ranks.size {
    (own, other) = (ranks[(best + matched) % ranks.size], ranks[(rival + matched) % ranks.size])
    if own == other {
      matched += 1
      continue
    }

    if own < other {
      rival += matched + 1
    } else {
      best = min(max(best + matched + 1, rival), ranks.size)
      rival = best + 1
    }

    matched = 0
  }

  best
}
