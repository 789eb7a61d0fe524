// Examples of respelling by a caller's own units.
import tandem { Edit, Options, Region }

const genes = Options { min_score: 20 }
const compounds = Options { ..genes, split_compounds: true }

fn regions_of(text: Str, units: [Str], options: Options = genes) -> List<Region<u8>> {
  tandem.find(text.bytes, options, units.map(unit => copy unit.bytes))
}

// Each region as its place, its unit, its full copies and the size of a partial one.
fn spelled(text: Str, units: [Str], options: Options = genes) -> List<Text> {
  regions_of(text, units, options).map(region => {
    rest = if region.partial_copy() is some(last) { " + {last.covers}" } else { "" }
    "{region.start}..{region.end} {region.unit.utf8_lossy()} x {region.full_copies()}{rest}"
  })
}

// Each edit, with the number of its copy from one.
fn edits_of(region: Region<u8>) -> List<(Int, Edit<u8>)> {
  var edits = List<(Int, Edit<u8>)>()
  for index, piece in region.copies {
    for step in piece.edits { edits.push((index + 1, step)) }
  }

  edits
}

fn tract() -> Text { "TTAG" + "CAG".repeat(20) + "CATT" }

test "a region takes my unit, and starts where that does" {
  expect spelled(tract(), []) == ["2..66 AGC x 21 + 1"]
  expect spelled(tract(), ["CAG"]) == ["4..66 CAG x 20 + 2"]
  expect regions_of(tract(), ["CAG"]).map(region => region.score()) == [59]
  expect spelled(tract(), ["GCA"]) == ["3..66 GCA x 21"]
}

test "a unit that's the same, different, a multiple or empty changes nothing" {
  expect regions_of(tract(), [each("AGC", "CTG", "CAGCAG", "")]) == regions_of(tract(), [])
}

test "the first unit that fits wins" {
  expect spelled(tract(), ["GCA", "CAG"]) == ["3..66 GCA x 21"]
  expect spelled(tract(), ["CTG", "CAG", "AGC"]) == ["4..66 CAG x 20 + 2"]
  expect spelled(tract(), ["", "GCAGCA", "AGC", "CAG"]) == ["2..66 AGC x 21 + 1"]
}

test "a unit can be lines" {
  retry = "connect\nsend\ntimeout\nwait\n"
  log = "start\nwait\n" + retry.repeat(5) + "done"
  expect tandem.find(log.lines()).map(region => (region.start, region.end)) == [(1, 22)]
  [region] = tandem.find(log.lines(), units: [retry.lines()]) else panic("expected one region")
  expect region.start == 2 and region.end == 22 and region.unit == retry.lines()
  expect region.copies.size == 5 and region.full_copies() == 5 and region.score() == 16
}

test "an edit's copy and offset are those of my spelling" {
  text = "G" + "CAG".repeat(8) + "CAA" + "CAG".repeat(11)
  expect spelled(text, ["CAG"]) == ["1..61 CAG x 20"]
  region = regions_of(text, ["CAG"])[0]
  expect region.score() == 54
  expect edits_of(region) == [(9, Edit { offset: 2, position: 27, change: :substitute('A') })]
}

test "a region starts at a match, and gives up the edits before it" {
  text = "cdefXbcdef" + "abcdef".repeat(6)
  expect regions_of(text, []).map(region => (region.start, region.edit_count())) == [(0, 1)]
  expect spelled(text, ["abcdef"]) == ["10..46 abcdef x 6"]
  expect edits_of(regions_of(text, ["abcdef"])[0]).is_empty()
}

test "an insertion or a deletion just before the first match is given up" {
  text = each("abcdefX", "abcde", "abcdefhabcdef") + "ghabcdef".repeat(6)
  expect regions_of(text, []).map(region => (region.start, region.edit_count())) == [(0, 1)]
  [region] = regions_of(text, ["ghabcdef"]) else panic("expected one region")
  expect region.start == text.size - 48 and region.full_copies() == 6 and region.edit_count() == 0
}

test "an item between two of my copies is inserted at the start of the later one" {
  text = "ef" + "abcdef".repeat(3) + "X" + "abcdef".repeat(3)
  expect spelled(text, ["abcdef"]) == ["2..39 abcdef x 6"]
  expect edits_of(regions_of(text, ["abcdef"])[0])
    == [(4, Edit { offset: 0, position: 20, change: :insert('X') })]
}

test "only the regions that my units fit are respelled" {
  text = "GG" + "TTAGGG".repeat(10) + "CCTCA" + "GATA".repeat(12)
  expect spelled(text, ["TTAGGG"]) == ["2..62 TTAGGG x 10", "66..115 AGAT x 12 + 1"]
  expect spelled(text, ["TTAGGG", "GATA"]) == ["2..62 TTAGGG x 10", "67..115 GATA x 12"]
}

test "a region may start with an edit so near that a cut would score higher" {
  expect spelled("bcdefghaXcdefgh" + "abcdefgh".repeat(4), ["abcdefgh"]) == ["7..47 abcdefgh x 5"]
}

test "a region stays as it is if it would have too few copies" {
  expect spelled("bcabca", ["abc"], Options {}) == ["0..6 bca x 2"]
  expect spelled("bcabcabc", ["abc"], Options {}) == ["2..8 abc x 2"]
  expect spelled(tract(), ["CAG"], Options { min_copies: 21 }) == ["2..66 AGC x 21 + 1"]
  expect spelled(tract(), ["CAG"], Options { min_copies: 20 }) == ["4..66 CAG x 20 + 2"]
}

test "a later unit doesn't get a turn at a region that can't take the first" {
  expect spelled(tract(), ["CAG", "GCA"], Options { min_copies: 21 }) == ["2..66 AGC x 21 + 1"]
}

test "a region stays as it is if it would score too little" {
  expect spelled(tract(), ["CAG"], Options { min_score: 60 }) == ["2..66 AGC x 21 + 1"]
  expect spelled(tract(), ["CAG"], Options { min_score: 59 }) == ["4..66 CAG x 20 + 2"]
}

test "a region stays as it is if it would break the error limit" {
  text = "abcdeabcdeabXdeabcde"
  expect spelled(text, ["bcdea"], Options { max_error_percent: 5 }) == ["0..20 abcde x 4"]
  expect spelled(text, ["bcdea"], Options { max_error_percent: 6 }) == ["1..20 bcdea x 3 + 4"]
}

// The copies are split evenly over one item, and the first of them would be given up.
test "a region stays as it is if its unit would be outvoted" {
  text = "abcdefghij" + "abcXefghij".repeat(2) + "abcdefghij"
  expect spelled(text, []) == ["0..40 abcdefghij x 4"]
  expect spelled(text, ["fghijabcde"]) == ["0..40 abcdefghij x 4"]
  expect spelled(text, ["cdefghijab"]) == ["2..40 cdefghijab x 3 + 8"]
}

// With one `b` fewer, the unit `a` does about as well.
test "a region stays as it is if its unit would be a needless multiple" {
  text = "aaabaaaaa".repeat(4)
  expect spelled(text, []) == ["0..36 aaabaaaaa x 4"]
  expect spelled(text, ["aaaaaaaab"]) == ["0..36 aaabaaaaa x 4"]
  expect spelled(text, ["abaaaaaaa"]) == ["2..36 abaaaaaaa x 3 + 7"]
}

test "a shorter unit whose size is no divisor doesn't stop it" {
  text = "aabaabab".repeat(3) + "aabaabbab"
  expect spelled(text, [], Options {}) == ["0..33 aabaabab x 4"]
  expect spelled(text, ["abaabaab"], Options {}).last() == "6..33 abaabaab x 3 + 2"
}

test "a region goes on into the items that the next one gives up" {
  text = "G" + "CAG".repeat(20) + "CCG".repeat(20)
  expect spelled(text, [], compounds) == ["0..60 GCA x 20", "60..121 GCC x 20 + 1"]
  expect spelled(text, ["CAG", "CCG"], compounds) == ["1..61 CAG x 20", "61..121 CCG x 20"]
  expect spelled(text, ["CCG"], compounds) == ["0..61 GCA x 20 + 1", "61..121 CCG x 20"]
}

test "it only goes on for as long as they match" {
  text = "CAG".repeat(20) + "CCG".repeat(20)
  expect spelled(text, ["GCC"], compounds) == ["0..61 CAG x 20 + 1", "62..120 GCC x 19 + 1"]
}

test "it doesn't go on past the items that are given up" {
  text = "abcde".repeat(6) + "abcxyz".repeat(7)
  expect spelled(text, []) == ["0..30 abcde x 6", "30..72 abcxyz x 7"]
  expect spelled(text, ["cxyzab"]) == ["0..32 abcde x 6 + 2", "32..72 cxyzab x 6 + 4"]
}

test "the items that it gains count toward the minimum of copies" {
  text = "G" + "CAG".repeat(20) + "CCG".repeat(20)
  options = Options { ..compounds, min_copies: 20 }
  expect spelled(text, ["CAG", "CCG"], options) == ["1..61 CAG x 20", "61..121 CCG x 20"]
  expect spelled(text, ["CAG"], options) == ["0..60 GCA x 20", "60..121 GCC x 20 + 1"]
}

test "it gains them even if it can't be respelled, and gains none from one that can't be" {
  text = "G" + "CAG".repeat(20) + "CCG".repeat(20)
  options = Options { ..compounds, min_copies: 20 }
  expect spelled(text, ["AGC", "CCG"], options) == ["0..61 GCA x 20 + 1", "61..121 CCG x 20"]
  expect spelled(text, ["CGC"], options) == ["0..60 GCA x 20", "60..121 GCC x 20 + 1"]
}

test "an exact repeat in the given-up items is reported" {
  text = "GG" + "TTAGGG".repeat(10)
  expect spelled(text, [], Options {}) == ["0..62 GGTTAG x 10 + 2"]
  expect spelled(text, ["TTAGGG"], Options {}) == ["0..2 G x 2", "2..62 TTAGGG x 10"]
}

test "so is one that they complete, with its edits where they are in the input" {
  text = "--=abcdefXabcdef" + "uvwxyzef".repeat(6)
  expect spelled(text, [], Options { min_score: 4 }) == ["14..64 efuvwxyz x 6 + 2"]
  regions = regions_of(text, ["uvwxyzef"], Options { min_score: 4 })
  expect regions.map(region => (region.start, region.end)) == [(3, 16), (16, 64)]
  expect edits_of(regions[0]) == [(2, Edit { offset: 0, position: 9, change: :insert('X') })]
}

test "such a repeat is respelled too, which can uncover another" {
  inner = "aa" + "xyzaa".repeat(2)
  text = inner + ("0123456789" + inner).repeat(4)
  units = ["0123456789" + inner, "xyzaa"]
  expect spelled(text, [units[0], units[1]], Options {})
    == ["0..2 a x 2", "2..12 xyzaa x 2", "12..100 {units[0]} x 4"]
}

test "such a repeat is split, if I ask for that" {
  inner = "CAG".repeat(20) + "CCG".repeat(20)
  unit = "the quick brown fox jumps over a lazy dog" + inner
  expect spelled(inner + unit.repeat(8), [unit], compounds)
    == ["0..60 CAG x 20", "60..120 CCG x 20", "120..1408 {unit} x 8"]
}
