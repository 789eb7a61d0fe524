// With `split_compounds`, the border between two regions goes where their total score is highest.
import random
import tandem { Options, Region }
import ../src/plain
import ./checks { found }
import ./drawn

const on = Options { split_compounds: true }

test "a region gives back the copies of its neighbor that it went through" {
  gene = "CAG".repeat(20) + "CCG".repeat(20)
  strict = Options { min_score: 20, max_error_percent: 5 }
  expect found(gene, strict) == ["0..70 CAG", "70..120 CGC"]
  expect found(gene, Options { ..strict, split_compounds: true }) == ["0..60 CAG", "60..120 CCG"]
}

test "of equal totals, the border with the most full copies wins" {
  gene = "CAG".repeat(20) + "CCG".repeat(20)
  expect found(gene, Options { ..on, min_score: 20, max_error_percent: 0 })
    == ["0..60 CAG", "60..120 CCG"]
  expect found("castlw".repeat(20) + "calw".repeat(35), on) == ["0..120 castlw", "120..260 calw"]
}

test "and then the earliest" {
  expect found("abcde".repeat(20) + "abcdexy".repeat(18), on)
    == ["0..100 abcde", "100..226 abcdexy"]
  expect found("xyabcde".repeat(20) + "abcde".repeat(18), Options { ..on, max_error_percent: 0 })
    == ["0..135 xyabcde", "135..230 abcde"]
}

test "a border doesn't take a region below the minimum" {
  text = "xyabcde".repeat(20) + "abcde".repeat(20)
  exact = Options { ..on, max_error_percent: 0 }
  expect found(text, Options { ..exact, min_copies: 20 }) == ["0..140 xyabcde", "140..240 abcde"]
  expect found("aaaaaa" + "aabcdefg".repeat(2), on) == ["0..6 a", "6..22 aabcdefg"]
}

// At 39 and 59, neither border can gain a copy by itself.
test "the borders of several regions in a row are settled together" {
  (timeout, refused) = ("cstw".repeat(10), "csrw".repeat(5))
  exact = Options { ..on, max_error_percent: 0 }
  expect found(timeout + refused + timeout, exact) == ["0..40 cstw", "40..60 csrw", "60..100 cstw"]
  expect found((timeout + refused).repeat(2) + "cs-", Options { ..exact, max_period: 4 })
    == ["0..40 cstw", "40..60 csrw", "60..100 cstw", "100..122 csrw"]
}

// For each size, the score of that many of the items as the unit, if they're clearly a repeat.
fn scores(items: [u8], unit: [u8], options: Options) -> List<Int?> {
  fewest = plain.fewest_edits(items, unit)
  List.filled_by(fewest.size, size => {
    score = size - unit.size - 3 * fewest[size]
    is_clear = size - fewest[size] >= 2 * unit.size + 1
      and score >= options.min_score
      and 100 * fewest[size] <= options.max_error_percent * size
    if is_clear { score } else { none }
  })
}

// The highest total that the two units could have, from the first's start and the second's end.
fn best_total(items: [u8], left: Region<u8>, right: Region<u8>, options: Options) -> Int {
  both = items[left.start..right.end]
  phase = right.covered() % right.period()
  ends = scores(both, left.unit, options)
  starts = scores(both.reversed(), (right.unit[phase..] + right.unit[..phase]).reversed(), options)
  var best = 0
  for size, first in ends {
    for second in starts[..=both.size - size] {
      if first is some(a) and second is some(b) { best = max(best, a + b) }
    }
  }

  best
}

test "no other border between noisy repeats has a higher total" {
  set_time_limit(120s)
  var rng = random.new(each(0..300))
  var items = List<u8>()
  for _ in 0..3 {
    unit = drawn.word(edit rng, "ACGT".bytes, 2 + rng.below(6))
    items.append(drawn.noisy(edit rng, "ACGT".bytes, unit, 30 + rng.below(50), 50))
  }

  options = Options { ..on, min_score: 15, max_error_percent: 5 + rng.below(20) }
  regions = tandem.find(items, options)
  for index in 1..regions.size {
    (left, right) = (regions[index - 1], regions[index])
    if right.start - left.end > 3 { continue }
    expect best_total(items, left, right, options) <= left.score() + right.score()
  }
}
