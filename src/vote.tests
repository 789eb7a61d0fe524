import ./align { Limits, extend }
import ./describe { Alignment, describe }
import ./options { Options }

fn aligned(text: Str, unit: Str) -> Region<u8> {
  limits = Limits { options: Options { max_error_percent: 33 }, patience: 10 }
  ahead = extend(text.bytes, unit.bytes, :forward, limits)
  alignment = Alignment { start: 0, end: text.size, gaps: ahead.gaps }
  describe(text.bytes, unit.bytes, alignment)
}

// Aligns the whole text against the unit, and returns what the copies vote for.
fn voted(text: Str, unit: Str, period: Size = 0) -> Text {
  guess = vote(aligned(text, unit), if period == 0 { unit.size } else { period })
  guess.unit.utf8_lossy()
}

test "the copies outvote a wrong, an extra or a missing item" {
  unit = each("abXdefghij", "abcXdefghij", "abdefghij", "abefghij")
  expect voted("abcdefghij".repeat(3), unit) == "abcdefghij"
}

test "the consensus needn't be any of the copies" {
  expect voted("aXcdefghabcYefghabcdeZgh", "aXcdefgh") == "abcdefgh"
}

test "a tie gives the other item a try, but doesn't lengthen the unit" {
  expect voted("abcdefghabXdefgh", "abcdefgh") == "abXdefgh"
  expect voted("abcdefghabXdefgh", "abXdefgh") == "abcdefgh"
  expect voted("abcdefghabcXdefgh", "abcdefgh") == "abcdefgh"
}

test "a partial copy votes only where it reaches, and the result starts where it stops" {
  expect voted("aXcdeYghabcdefghabcd", "aXcdeYgh") == "efghabcd"
  expect voted("abcdefghaXcdefghabcd", "abcdefgh") == "efghabcd"
}

test "the parts of a multiple vote on the shorter unit" {
  expect voted("abXdabcdabcd".repeat(2), "abXdabcdabcd", 4) == "abcd"
}

fn corrected(text: Str, unit: Str, max_period: Size? = none) -> Text? {
  correction(aligned(text, unit), max_period).map(guess => guess.unit.utf8_lossy())
}

test "a correction puts right a wrong, an extra or a missing item" {
  unit = each("abXdefghij", "abcXdefghij", "abdefghij", "abefghij")
  expect corrected("abcdefghij".repeat(3), unit) == "abcdefghij"
}

test "a correction leaves a tie as it is" {
  expect corrected("abcdefghabXdefgh", each("abcdefgh", "abXdefgh")) is none
  expect corrected("abcdefghabXdefgh".repeat(2), "abcdeYgh") == "abcdefgh"
}

test "a correction doesn't make the unit too long" {
  text = "abcdefghij".repeat(3)
  expect corrected(text, "abdefgij", 10) == "abcdefghij"
  expect corrected(text, "abdefgij", 9) == "abcdefgij"
  expect corrected(text, "abdefgij", 8) is none
}

test "the runners-up come most common first, and begin where the region stops" {
  region =
    aligned("abcdefgh" + "abcdeYgh" + "aXcdefgh" + "abcdeYgh" + "abcdefgh" + "abc", "abcdefgh")
  expect runners_up(region).map(unit => unit.utf8_lossy()) == ["deYghabc", "defghaXc"]
}

test "a unit that's too long loses its most doubtful item, but never one that most copies have" {
  region = aligned("abcXdefgh" + "abcdefYh", "abcXdefgh")
  expect shortened(region, 8)?.unit == "abcdefgh".bytes
  expect shortened(region, 7)?.unit == "abcdefh".bytes
  expect shortened(region, each(6, 9)) is none and shortened(region, none) is none
}
