// A repeat is reported whatever is beside it, and as far as gives it the best score.
import tandem { Edit, Options, Region }

const long_loop = "connect auth send timeout close wait "
const short_loop = "connect auth close wait "

fn summary<T>(region: Region<T>, unit: Str) -> Text {
  partial = if region.partial_copy() is none { "" } else { " and a bit" }
  copies = "{region.full_copies()}{partial}"
  "{region.start}..{region.end}: {copies} of {unit}, {region.edit_count()} wrong"
}

fn in_words(words: [Str], min_copies: Int) -> List<Text> {
  tandem.find(words, Options { min_copies }).map(region => summary(region, region.unit.join(" ")))
}

fn in_letters(text: Str, options: Options = Options {}) -> List<Text> {
  tandem.find(text.bytes, options).map(region => summary(region, region.unit.utf8_lossy()))
}

test "a loop is found right after a similar one" {
  log = long_loop.repeat(20) + short_loop.repeat(20)
  expect in_words(log.words().list(), each(2, 3)) == [
    "0..122: 20 and a bit of connect auth send timeout close wait, 0 wrong",
    "122..200: 19 and a bit of close wait connect auth, 0 wrong",
  ]
}

test "the second loop goes on past a changed word" {
  log = long_loop.repeat(20) + short_loop.repeat(20)
  var words = log.words().list()
  words[190] = "reset"
  min_copies = each(2, 3, 19)
  expect in_words(words, min_copies) == [
    "0..122: 20 and a bit of connect auth send timeout close wait, 0 wrong",
    "122..200: 19 and a bit of close wait connect auth, 1 wrong",
  ]
  expect tandem.find(words, Options { min_copies })[1].copies[17].edits
    == [Edit { offset: 0, position: 190, change: :substitute("reset") }]
}

test "a loop is found right before a similar one" {
  log = short_loop.repeat(20) + long_loop.repeat(20)
  expect in_words(log.words().list(), 2) == [
    "0..78: 19 and a bit of connect auth close wait, 0 wrong",
    "78..200: 20 and a bit of close wait connect auth send timeout, 0 wrong",
  ]
}

test "a tract is found right after a similar one" {
  gene = "CAG".repeat(30) + "CA".repeat(30)
  expect in_letters(gene, Options { min_score: 20, min_copies: each(2, 29) })
    == ["0..92: 30 and a bit of CAG, 0 wrong", "92..150: 29 of CA, 0 wrong"]
  expect in_letters(gene, Options { min_score: 20, min_copies: 30 })
    == ["0..92: 30 and a bit of CAG, 0 wrong"]
}

test "a unit is found right after one that begins with it" {
  expect in_letters("TTAGGG".repeat(20) + "TTAG".repeat(20), Options { min_score: 20 })
    == ["0..124: 20 and a bit of TTAGGG, 0 wrong", "124..200: 19 of TTAG, 0 wrong"]
  expect in_letters("aaiaghffg".repeat(10) + "aaiagh".repeat(11))
    == ["0..96: 10 and a bit of aaiaghffg, 0 wrong", "96..156: 10 of aaiagh, 0 wrong"]
}

// A first look allows more errors, so it runs on into the neighbor.
test "a noisy tract is found right before a similar one" {
  gene = "GC".repeat(8) + "GGCGCGCGG" + "GC".repeat(8) + "GGC".repeat(15)
  options = Options { max_error_percent: 13, min_score: 20, max_period: 2 }
  expect in_letters(gene, options) == ["0..57: 25 and a bit of GC, 7 wrong"]
}

test "a region still goes on through a similar neighbor that doesn't lower its score" {
  log = short_loop.repeat(35) + long_loop.repeat(20)
  expect in_words(log.words().list(), 2)
    == ["0..256: 54 and a bit of connect auth close wait, 38 wrong"]
}

test "a repeat gets the items that it shares with a neighbor that's left out" {
  log = short_loop.repeat(20) + long_loop.repeat(18)
  expect in_words(log.words().list(), each(19, 20))
    == ["0..82: 20 and a bit of connect auth close wait, 0 wrong"]
}

test "a noisy repeat may need those items to have enough copies" {
  log = long_loop.repeat(19) + short_loop.repeat(20)
  var words = log.words().list()
  words[each(115, 150, 190)] = "reset"
  expect in_words(words, 20) == ["112..194: 20 and a bit of close wait connect auth, 1 wrong"]
}

// The short loop first goes back through the long one, until it has no errors to spare for its end.
test "a repeat that loses to a neighbor still reaches its own end" {
  text = "castlw".repeat(12) + "catlw" + "castlw".repeat(16) + "calw".repeat(17)
  expect in_letters(text)
    == ["0..175: 29 and a bit of castlw, 1 wrong", "175..241: 16 and a bit of lwca, 0 wrong"]
}

// Each neighbor's copy that it went on through would add one to its score.
test "a neighbor that's left out doesn't make up a repeat's copies" {
  text = "abcdexy".repeat(18) + "abcde".repeat(20)
  expect in_letters(text, Options { min_copies: each(24, 30, 38) }) == []
}

test "not even one or two of them" {
  text = "abcdexy".repeat(18) + "abcde".repeat(20)
  expect in_letters(text, Options { min_copies: each(21, 22) }) == []
}

test "a repeat's own copies go as far as its first edit in that neighbor" {
  text = "abcde".repeat(20) + "abcdexy".repeat(18)
  expect in_letters(text, Options { min_copies: 21 }) == ["0..224: 38 of abcde, 34 wrong"]
  expect in_letters(text, Options { min_copies: each(22, 23) }) == []
}

// Each of the neighbor's copies has two errors and adds one to the score.
test "a repeat goes on through a neighbor that's left out, if that raises its score" {
  options = Options { min_copies: each(19, 20) }
  expect in_letters("abcde".repeat(20) + "abcdexy".repeat(18), options)
    == ["0..224: 38 of abcde, 34 wrong"]
  expect in_letters("abcdexy".repeat(18) + "abcde".repeat(20), options)
    == ["0..226: 38 of abcde, 36 wrong"]
}

// Each best stretch passes the region's old end at another offset of the unit.
test "a region reaches further by lining its first or last copy up differently" {
  text = "abbaaaaabbbaaaababbbbbbbbbbbbaaaabbabaa"
  expect in_letters(text, Options { max_error_percent: 9, min_score: 2 })[0]
    == "0..16: 2 and a bit of abbbaaa, 1 wrong"

  other =
    "aababaababbbabaaabaaabbbbaababbaabbbbabaabbababbbbabbbabaabbaaabaaabbbbaaaaabbaabbaaabbbaab"
  expect tandem.find((other + "aaababb").bytes)[1].end == 61
}
