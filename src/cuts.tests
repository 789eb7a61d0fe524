import random
import ../tests/checks { can_be_cut }
import ../tests/drawn
import ./describe { Alignment, Gap, GapKind, describe }

// The search seldom makes a region that can be cut, so these are aligned at random.
test "a better cut is found just when trying every cut finds one" {
  var rng = random.new(each(0..20)), better = 0
  for _ in 0..200 {
    period = 1 + rng.below(5)
    unit = drawn.word(edit rng, "ab".bytes, period)
    size = 1 + rng.below(30)
    items = drawn.noisy(edit rng, "ab".bytes, unit, size, 30)
    gaps = List.filled_by(rng.below(3), _ => {
      Gap { position: rng.below(size), kind: GapKind.all[rng.below(2)] }
    })

    alignment = Alignment { start: 0, end: items.size, gaps: gaps.sorted_by(gap => gap.position) }
    region = describe(items, unit, alignment)
    options = Options { max_error_percent: rng.below(34), min_copies: 2 + rng.below(2) }
    expect has_better_cut(region, options) == can_be_cut(region, options)
    better += Int(can_be_cut(region, options))
  }

  expect 20 <= better <= 180
}
