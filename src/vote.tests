import ./align { Limits, extend }
import ./describe { Alignment, describe }
import ./options { Options }

// Aligns the whole text against the unit, and returns what the copies vote for.
fn voted(text: Str, unit: Str, period: Size = 0) -> Text {
  limits = Limits { options: Options { max_error_percent: 33 }, patience: 10 }
  ahead = extend(text.bytes, unit.bytes, :forward, limits)
  alignment = Alignment { start: 0, end: text.size, gaps: ahead.gaps }
  region = describe(text.bytes, unit.bytes, alignment)
  guess = vote(region, if period == 0 { unit.size } else { period })
  guess.unit.utf8_lossy()
}

test "the copies outvote a wrong, an extra or a missing item" {
  unit = each("abXdefghij", "abcXdefghij", "abdefghij", "abefghij")
  expect voted("abcdefghij".repeat(3), unit) == "abcdefghij"
}

test "the consensus needn't be any of the copies" {
  expect voted("aXcdefghabcYefghabcdeZgh", "aXcdefgh") == "abcdefgh"
}

test "a tie gives the other item a try, but doesn't lengthen the unit" {
  expect voted("abcdefghabXdefgh", "abcdefgh") == "abXdefgh"
  expect voted("abcdefghabXdefgh", "abXdefgh") == "abcdefgh"
  expect voted("abcdefghabcXdefgh", "abcdefgh") == "abcdefgh"
}

test "a partial copy votes only where it reaches, and the result starts where it stops" {
  expect voted("aXcdeYghabcdefghabcd", "aXcdeYgh") == "efghabcd"
  expect voted("abcdefghaXcdefghabcd", "abcdefgh") == "efghabcd"
}

test "the parts of a multiple vote on the shorter unit" {
  expect voted("abXdabcdabcd".repeat(2), "abXdabcdabcd", 4) == "abcd"
}
