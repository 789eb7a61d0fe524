// Texts on which aligning and voting once stopped at a region that broke a rule.
import random
import tandem { Options }
import ./checks { check_rules, found }
import ./drawn

test "an item that two of three copies substitute isn't in the unit" {
  text = "aabbabbbababbbbbbaaaabbabbabababbbbbbaaaabaabbbaabbabbbbaaaababababaabababababababab"
  expect found(text, Options { max_error_percent: 21, min_score: 20 })
    == ["0..59 aabbabbbababbbbbbaa", "59..84 ab"]
}

test "nor is one that most copies leave out" {
  text = "abbbbababaababbbbababaababbbabbabaababbbababaababbaaabaababbbbabaababbbababaaba"
  expect found(text, Options { max_error_percent: 21, min_score: 12 }) == ["2..79 bbbababaaba"]
}

test "an item that most copies insert joins the unit, as far as the longest period allows" {
  text = "caabbbcaccababbabacaaabbbcaccaaabbbcaccaaababacaaabbbccabcaaabb"
  options = Options { max_error_percent: 18, min_copies: 3, max_period: 9 }
  expect found(text, options) == ["1..63 aabbbcaca"]
}

// Each first alignment goes back too far to get two copies, and then finds more of them ahead.
test "a region doesn't keep a start that lowers its score" {
  expect found("fachhgachiachhiagchh", Options { min_score: 2, max_period: 4 }) == ["6..16 achi"]
  text = "ijcciaehgcdjhdcaegdjaaccaegdjbaccaeagdj"
  expect found(text, Options { min_score: 2, max_period: 8 }) == ["14..39 caegdjac"]
}

// A longest period that's a little too short keeps the first vote from being taken.
test "the rules hold when the unit is too long, or only just fits" (seed: u32) {
  var rng = random.new(seed)
  unit = drawn.word(edit rng, "abcd".bytes, 12)
  items = drawn.noisy(edit rng, "abcd".bytes, unit, 100, 24)
  for max_period in 9..=13 {
    check_rules(items, Options { max_error_percent: 33, max_period })
  }
}
