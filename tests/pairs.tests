// Two copies with a few items between them are a repeat.
import random
import tandem { Edit, Options, Region }
import ./checks { check_rules }
import ./drawn

fn summary<T>(region: Region<T>, unit: Str) -> Text {
  "{region.start}..{region.end} {unit}, {region.edit_count()} wrong, score {region.score()}"
}

fn in_words(text: Str, options: Options = Options {}) -> List<Text> {
  tandem.find(text.words().list(), options).map(region => summary(region, region.unit.join(" ")))
}

fn in_letters(text: Str, options: Options = Options {}) -> List<Text> {
  check_rules(text.bytes, options)
  tandem.find(text.bytes, options).map(region => summary(region, region.unit.utf8_lossy()))
}

test "a phrase is found if it's said twice with a word between" {
  text = "so I want to uh I want to go home"
  expect in_words(text) == ["1..8 I want to, 1 wrong, score 1"]
  copies = tandem.find(text.words().list())[0].copies
  expect copies.map(piece => (piece.start, piece.end)) == [(1, 4), (4, 8)]
  expect copies.map(piece => piece.edits)
    == [[], [Edit { offset: 0, position: 4, change: :insert("uh") }]]

  expect in_words(text, Options { min_score: 2 }) == []
  expect in_words("to go uh to go") == []
}

test "so are steps that run again after a warning" {
  steps = "connect auth send timeout close"
  log = "start {steps} warn backoff {steps} exit"
  expect in_words(log) == ["1..13 {steps}, 2 wrong, score 1"]
  expect tandem.find(log.words().list())[0].copies[1].edits == [
    Edit { offset: 0, position: 6, change: :insert("warn") },
    Edit { offset: 0, position: 7, change: :insert("backoff") },
  ]

  expect in_words(log, Options { max_error_percent: 10 }) == []
}

test "the options apply to two such copies as to any region" {
  text = "abcdefg-abcdefg"
  expect in_letters(text, each(Options {}, Options { max_period: 7 }))
    == ["0..15 abcdefg, 1 wrong, score 5"]
  expect in_letters(text, each(Options { min_copies: 3 }, Options { max_error_percent: 6 })) == []
  expect in_letters(text + "-") == ["0..16 abcdefg-, 0 wrong, score 8"]
}

test "each item between the copies costs two points" {
  expect in_letters("abcdefg123abcdefg") == ["0..17 abcdefg, 3 wrong, score 1"]
  expect in_letters("abcdef123abcdef") == []
}

// The unit "abcdefg" has the same score, with one substitution.
test "the shorter unit wins a tie with one that takes in a flank" {
  expect in_letters("abcdefgXbcdefg") == ["1..14 bcdefg, 1 wrong, score 4"]
}

test "the copies may have errors of their own" {
  text = "abcdefghijklmn-abcdeXghijklmn"
  expect in_letters(text).map(line => line.replace("X", "f"))
    == ["0..29 abcdefghijklmn, 2 wrong, score 9"]
  changes =
    tandem.find(text.bytes)[0].copies.flat_map(piece => piece.edits.map(step => step.change))
  expect changes.count(change => change is :insert(_)) == 1
  expect changes.count(change => change is :substitute(_)) == 1
}

test "what's between them is inserted at the start of the second, even if it begins as they do" {
  [region] = tandem.find("abcdefgab-abcdefg".bytes[..]) else panic("expected one region")
  expect region.copies[1].edits.map(step => (step.offset, step.position))
    == [(0, 7), (0, 8), (0, 9)]
}

// Two copies of a unit whose items all differ, with other items between and around them.
fn planted_pair(period: Size, between: Size) -> List<Int> {
  unit = List.filled_by(period, index => Int(index))
  [-1, -2, -3] + unit + [-4, -5, -6][..between] + unit + [-7, -8, -9]
}

test "two exact copies are reported just as they are, if they meet the options" {
  (period, between) = (each(1..=40), each(1..=3))
  options = Options {
    max_error_percent: each(5, 20),
    max_period: each(none, some(period)),
    split_compounds: each(false, true),
  }

  is_met =
    period > 2 * between and 100 * between <= options.max_error_percent * (2 * period + between)
  expect tandem.find(planted_pair(period, between), options)
      .map(region => (region.start, region.end, region.period(), region.score()))
    == if is_met {
      [(3, 3 + 2 * period + between, period, period - 2 * between)]
    } else {
      []
    }
}

// Each error takes at most three points off the score. Two that cancel out can be lined up in two
// ways, as an even split can, and the one with the longer unit costs up to two more.
test "a few errors don't hide them, wherever those fall and however long the unit is" {
  set_time_limit(120s)
  var rng = random.new(each(0..1500))
  (between, errors) = (1 + rng.below(3), 1 + rng.below(3))
  period = 2 * between + 3 * errors + 2 + rng.below([5, 30, 1000][rng.below(3)])
  var items = planted_pair(period, between)
  for index in 0..errors {
    position = 3 + rng.below(period - 3) + rng.below(2) * (period + between)
    match rng.below(3) {
      0 => items[position] = -10 - index
      1 => items.insert(position, -10 - index)
      else => items.remove(position)
    }
  }

  slack = if errors > 1 { 2 } else { 0 }
  expect tandem.find(items, Options { split_compounds: each(false, true) })
    .any(region => region.score() >= period - 2 * between - 3 * errors - slack)
}

// With so few letters, the unit may be a repeat itself, and its flanks often match.
test "the rules hold for two copies of a few letters, whatever the options" {
  set_time_limit(120s)
  var rng = random.new(each(0..2000))
  letters = "abcd".bytes[..2 + rng.below(3)]
  sizes = [3 + rng.below(20), 1 + rng.below(3), rng.below(8), rng.below(8)]
  [unit, between, before, after] =
    sizes.map(size => drawn.word(edit rng, letters, size)) else panic("expected four words")
  check_rules(before + unit + between + unit + after, Options {
    max_error_percent: rng.below(34),
    min_score: max(1, unit.size - 2 * between.size - rng.below(3)),
    max_period: if rng.below(2) == 0 { none } else { unit.size + 1 - rng.below(3) },
  })
}
