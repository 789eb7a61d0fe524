// Each region as its unit and its copies, such as "ab: ab aX a".
fn found(text: Str, options: Options = Options {}) -> List<Text> {
  find(text.bytes, options).map(region => {
    copies = region.copies.map(piece => text.bytes[piece.start..piece.end].utf8_lossy())
    "{region.unit.utf8_lossy()}: {copies.join(" ")}"
  })
}

test "there's nothing to find without two copies" {
  expect found(each("", "a", "abc", "abcab", "abcdefg-abc")).is_empty()
}

test "an exact repeat has full copies and perhaps a partial one" {
  expect found("aa") == ["a: a a"]
  expect found("xyabcabcabz") == ["abc: abc abc ab"]
}

test "each copy's errors are found" {
  [region] = find("--abcdefabXdefabcdYefabcefabcdef--".char_list(), Options { min_score: 2 })
    else panic("expected one region")
  expect region.unit == "abcdef".char_list() and region.start == 2 and region.end == 32
  expect region.copies.map(piece => piece.edits) == [
    [],
    [Edit { offset: 2, position: 10, change: :substitute('X') }],
    [Edit { offset: 4, position: 18, change: :insert('Y') }],
    [Edit { offset: 3, position: 24, change: :delete }],
    [],
  ]
}

test "two copies that differ are a repeat" {
  expect found("abcdaXcd").map(line => line[6..]) == ["abcd aXcd"]
  expect found("abcdabXd").map(line => line[6..]) == ["abcd abXd"]
}

test "the unit is the consensus, even if no copy is exact" {
  expect found("abXdefghijabcdeYghijabcdefgZij") == ["abcdefghij: abXdefghij abcdeYghij abcdefgZij"]
}

test "words and lines are items too" {
  stutters = find("so I I I want to want to go".words().list())
  expect stutters.map(region => region.unit.join(" ")) == ["I", "want to"]

  log = "start\n" + "connect\ntimeout\n".repeat(3) + "done"
  owned = log.lines().map(line => copy line)
  expect find(owned).map(region => (region.start, region.full_copies())) == [(1, 3)]
}

test "a period is reported and its multiples aren't" {
  expect found("abababababab") == ["ab: ab ab ab ab ab ab"]
  expect found("abcdabcdabXdabcd") == ["abcd: abcd abcd abXd abcd"]
}

test "an error that keeps recurring is part of a longer unit" {
  expect find("aaaaaaaaab".repeat(10).bytes).map(region => region.period()) == [10]
  expect find("abcdeabXde".repeat(10).bytes).map(region => region.period()) == [10]
}

test "neighbors that share items are both found, and the better one keeps those" {
  expect found("abcabcabcabcdecdecde") == ["abc: abc abc abc abc", "dec: dec dec de"]
}

test "a region goes on through similar copies, as long as its score doesn't drop" {
  expect found("abcabcabcabcdbcdbcd") == ["abc: abc abc abc abc dbc dbc"]
}

test "a short repeat isn't lost beside a longer one with the same unit" {
  expect found("aaaaaabbaa") == ["a: a a a a a a", "b: b b", "a: a a"]
  expect found("aabbaaaaaa") == ["a: a a", "b: b b", "a: a a a a a a"]
}

test "a repeat is found again if the region that it grew into loses to a neighbor" {
  expect found("aabaaabababbbbbb", Options { max_error_percent: 10, min_score: 4 })
    == ["aaba: aaba aaba", "b: b b b b b b"]
}

test "a unit is found even if each of its fragments recurs within it" {
  expect found("acacacaacacaca", Options { max_error_percent: 0, min_score: 6 })
    == ["acacaca: acacaca acacaca"]
}

test "a repeat inside a unit is found by searching that unit" {
  outer = find("xyaaaz".repeat(3).bytes)
  expect outer.map(region => region.period()) == [6]
  expect find(outer[0].unit).map(region => (region.start, region.end)) == [(2, 5)]
}

test "a region may be exactly at the error limit, and no further" {
  text = "abcdeabcdeabXdeabcde"
  expect found(text, Options { max_error_percent: 5 }) == ["abcde: abcde abcde abXde abcde"]
  expect found(text, Options { max_error_percent: each(0, 4) }) == ["abcde: abcde abcde ab"]
}

test "the other options are inclusive too" {
  text = "abcabcabcab"
  expect found(text, Options { min_score: 8, min_copies: 3, max_period: 3 }).size == 1
  expect found(text, Options { min_score: 9 }).is_empty()
  expect found(text, Options { min_copies: 4 }).is_empty()
  expect found(text, Options { max_period: 2 }).is_empty()
}

test "a repeat that the options rule out doesn't hide the ones inside it" {
  options = each(Options { min_copies: 3 }, Options { max_period: 4 })
  expect found("uvwxyaaaz".repeat(2), options) == ["a: a a a", "a: a a a"]
}
