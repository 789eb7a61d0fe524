// The minimum number of copies decides whether a region is reported, and not what it looks like.
import tandem { Edit, Options, Region }

const nine_copies = "abcdefgh".repeat(9)

fn summary<T>(region: Region<T>) -> Text {
  partial = if region.partial_copy() is none { "" } else { " and a bit" }
  "{region.start}..{region.end}: {region.full_copies()}{partial}, {region.edit_count()} wrong"
}

// Each region as its unit and its summary, such as "ab 0..5: 2 and a bit, 0 wrong".
fn found(text: Str, min_copies: Int, options: Options = Options {}) -> List<Text> {
  regions = tandem.find(text.bytes, Options { ..options, min_copies })
  regions.map(region => "{region.unit.utf8_lossy()} {summary(region)}")
}

test "a tract doesn't borrow copies from the letters after it" {
  gene = "TT" + "CAG".repeat(30) + "TTGTAGTGCCGTATTTGTGGC"
  options = Options { min_score: 20 }
  expect found(gene, each(2, 30), options) == ["CAG 2..92: 30, 0 wrong"]
  expect found(gene, each(31, 36), options) == []
}

test "a copy isn't made of deletions" {
  expect found(nine_copies + "h", 9) == ["abcdefgh 0..72: 9, 0 wrong"]
  expect found(nine_copies + "h", 10) == []
}

test "an imperfect last copy counts if it doesn't lower the score" {
  text = nine_copies + "abcdeXgh"
  expect found(text, each(2, 9, 10)) == ["abcdefgh 0..80: 10, 1 wrong"]
  expect tandem.find(text.bytes, Options { min_copies: 10 })[0].copies[9].edits
    == [Edit { offset: 5, position: 77, change: :substitute('X') }]
}

test "an imperfect last copy doesn't count if it lowers the score" {
  expect found(nine_copies + "abcdefXh", 9) == ["abcdefgh 0..78: 9 and a bit, 0 wrong"]
  expect found(nine_copies + "abcdefXh", 10) == []
}

test "five retries aren't six" {
  log = "start " + "connect send timeout wait ".repeat(5) + "connect send ok wait done"
  words = log.words().list()
  expect tandem.find(words, Options { min_copies: 5 }).map(region => summary(region))
    == ["1..23: 5 and a bit, 0 wrong"]
  expect tandem.find(words, Options { min_copies: 6 }).is_empty()
}

test "a repeat with too few copies doesn't hide shorter ones inside it" {
  expect found("uvwxyaaaz".repeat(2), 3) == ["a 5..8: 3, 0 wrong", "a 14..17: 3, 0 wrong"]
  expect found("abcdeabXde".repeat(6), 12).map(line => line[6..]) == ["0..60: 12, 6 wrong"]
}

test "a repeat with too few copies takes no items from its neighbor" {
  text = "aaaaaaaa" + "aabcdefg".repeat(3)
  expect found(text, 3) == ["a 0..8: 8, 0 wrong", "aabcdefg 8..32: 3, 0 wrong"]
  expect found(text, each(4, 10)) == ["a 0..10: 10, 0 wrong"]
}

test "a region still gives up score to complete its second copy" {
  expect found("abcdefabcdXf", 2).map(line => line[7..]) == ["0..12: 2, 1 wrong"]
}

// Each neighbor has too few copies, and the exact repeat grows into it or across it.
test "an exact repeat isn't lost in a similar neighbor that's left out" {
  expect found("fgdfgd" + "fgfgfg", 3) == ["fg 6..12: 3, 0 wrong"]
  text = "jf" + "aaiaghffg".repeat(10) + "aaiagh".repeat(11) + "gj"
  expect found(text, 11) == ["aaiagh 92..158: 11, 0 wrong"]
}

test "a repeat doesn't reach the minimum by being read another way" {
  options = Options { min_score: 10 }

  // With a deletion in place of an insertion, the same items would be 16 copies.
  text = "bbaacaaaacaccbcacacacacacacacacacacabacccc"
  expect found(text, each(2, 15), options) == ["ac 8..39: 15, 3 wrong"]
  expect found(text, 16, options) == []

  // The unit AACAGT would give five copies, with a lower score.
  gene = "AACAGCTAACACTAACACTACCACGTAACAGTTC"
  expect found(gene, each(2, 4), options) == ["AACACT 0..30: 4 and a bit, 3 wrong"]
  expect found(gene, 5, options) == []
}

// Two copies with an item between them score more than the three that the whole text would make.
test "a third copy doesn't count if it's only there to complete the second" {
  (text, expected) = each(
    ("hjhimjjhiomfhjhiomf", "jhiomf 6..19: 2, 1 wrong"),
    ("abcdefabcdeXbdef", "abcde 0..11: 2, 1 wrong"),
  )
  options = Options { max_error_percent: 33 }
  expect found(text, 2, options) == [expected]
  expect found(text, 3, options) == []
}
