// With `split_compounds`, a region is split where its unit changes.
import tandem { Options, Region }
import ./checks { check_rules }

const on = Options { split_compounds: true }
const genes = Options { split_compounds: true, min_score: 20 }

fn summary<T>(region: Region<T>, unit: Str) -> Text {
  edits = if region.edit_count() == 0 { "" } else { ", {region.edit_count()} wrong" }
  "{region.start}..{region.end}: {region.full_copies()} {unit}{edits}"
}

// Each region as its place, its full copies, its unit and its edits, once the rules are checked.
pub fn parts(text: Str, options: Options) -> List<Text> {
  check_rules(text.bytes, options)
  tandem.find(text.bytes, options).map(region => summary(region, region.unit.utf8_lossy()))
}

test "two tracts are told apart, whatever the error limit" {
  gene = "CAG".repeat(20) + "CCG".repeat(20)
  options = Options { ..genes, max_error_percent: each(20, 5, 0) }
  expect parts(gene, options) == ["0..60: 20 CAG", "60..120: 20 CCG"]
  expect tandem.find(gene.bytes, options).map(region => region.score()) == [57, 57]
  expect parts(gene, Options { min_score: 20 }) == ["0..118: 39 CAG, 19 wrong"]
}

test "so are three, unless their units are too long" {
  gene = "TG".repeat(20) + "TCTG".repeat(10) + "CCTG".repeat(30)
  expect parts(gene, genes) == ["0..40: 20 TG", "40..80: 10 TCTG", "80..200: 30 CCTG"]
  expect parts(gene, Options { ..genes, max_period: 2 }) == ["0..80: 40 TG, 10 wrong"]
}

const timeout = "connect\nsend\ntimeout\nwait\n"
const refused = "connect\nsend\nrefused\nwait\n"

fn loops(log: Str, options: Options) -> List<Text> {
  tandem.find(log.lines(), options).map(region => summary(region, region.unit.join(" ")))
}

test "a loop that times out is told from one that's refused" {
  expect loops("start\n" + timeout.repeat(30) + refused.repeat(30) + "done", on)
    == ["1..121: 30 connect send timeout wait", "121..241: 30 connect send refused wait"]
}

test "each part after the first has to add more than 3 to the score" {
  log = timeout.repeat(10) + refused.repeat(5) + timeout.repeat(10)
  expect loops(log, on) == [
    "0..40: 10 connect send timeout wait",
    "40..60: 5 connect send refused wait",
    "60..100: 10 connect send timeout wait",
  ]
  expect tandem.find(log.lines(), on).sum(region => region.score()) == 88
  expect tandem.find(log.lines()).sum(region => region.score()) == 81
  expect loops(timeout.repeat(10) + refused.repeat(4) + timeout.repeat(10), on)
    == ["0..96: 24 connect send timeout wait, 4 wrong"]
}

test "it doesn't matter which of two loops comes first" {
  expect parts("calw".repeat(35) + "castlw".repeat(20), on)
    == ["0..140: 35 calw", "140..260: 20 castlw"]
  expect parts("castlw".repeat(20) + "calw".repeat(35), on)
    == ["0..120: 20 castlw", "120..260: 35 calw"]
}

test "each part needs the minimum score" {
  gene = "TCTA".repeat(4) + "TCTG".repeat(6) + "TCTA".repeat(11)
  expect parts(gene, Options { ..on, min_score: 10 })
    == ["0..16: 4 TCTA", "16..40: 6 TCTG", "40..84: 11 TCTA"]
  expect parts(gene, genes) == ["0..84: 21 TCTA, 6 wrong"]
}

// The second part first ends at the deletion, and only ties by joining the region after it.
test "a part has its own edits" {
  gene = "CAG".repeat(8) + "CAA" + "CAG".repeat(11) + "CCG".repeat(9) + "CG" + "CCG".repeat(10)
  expect parts(gene, genes) == ["0..60: 20 CAG, 1 wrong", "60..119: 20 CCG, 1 wrong"]
  changes = tandem.find(gene.bytes, genes).map(region => {
    region.copies.flat_map(piece => piece.edits.map(step => step.change))
  })

  expect changes == [[:substitute('A')], [:delete]]
}

test "a part needs no exact copy" {
  (first, second) = ("abcdefghijklmnopq", "abcXefghijkYmnopq")
  var items = copy (first.repeat(12) + second.repeat(12)).bytes
  for index in 12..24 {
    items[17 * index + 4 + index * 5 % 7] = "0123456789-+"[index - 12]
  }

  expect parts(items.utf8_lossy(), on) == ["0..204: 12 {first}", "204..408: 12 {second}, 12 wrong"]
}

test "an interruption splits nothing, and a loop inside a unit isn't listed" {
  gene = "CGG".repeat(9) + "AGG" + "CGG".repeat(9) + "AGG" + "CGG".repeat(10)
  expect parts(gene, on) == ["0..90: 30 CGG, 2 wrong"]
  expect parts("AAAAAAAAAAGTAAAAAAAAAA", on) == ["0..22: 22 A, 2 wrong"]
  expect parts("AAAAAAAAAACCCCCCCCCC".repeat(3), on) == ["0..60: 3 AAAAAAAAAACCCCCCCCCC"]
}

// Without the two items that it shares, the second tract doesn't have the score.
test "a part may lie mostly outside the old region" {
  gene = "CAG".repeat(30) + "CA".repeat(11)
  expect parts(gene, Options { min_score: 20 }) == ["0..92: 30 CAG"]
  expect parts(gene, genes) == ["0..90: 30 CAG", "90..112: 11 CA"]
}

// At the earliest border, the first part wouldn't be clearly better than a run of one letter.
test "a part takes the shared items that it needs to keep its unit" {
  text = "AAACAAAA".repeat(4) + "AACCAAAA".repeat(4)
  expect parts(text, Options { ..on, min_score: 14 }) == ["0..32: 4 AAACAAAA", "32..64: 4 AACCAAAA"]
}

// The old region stops two items short, and those are a repeat with a score of 1.
test "a part takes its last items from a scrap with a lower score" {
  expect parts("CCCA".repeat(4) + "CCAA".repeat(3), Options {})
    == ["0..26: 6 CCCA, 2 wrong", "26..28: 2 A"]
  expect parts("CCCA".repeat(4) + "CCAA".repeat(3), on) == ["0..16: 4 CCCA", "16..28: 3 CCAA"]
  expect parts("abcde".repeat(20) + "abcdexx".repeat(10), on)
    == ["0..100: 20 abcde", "100..170: 10 abcdexx"]
}

// The error limit stops the first region partway through the second tract.
test "a part and the region beside it become one if they have the same unit" {
  gene = "CAG".repeat(20) + "CCG".repeat(40)
  options = Options { min_score: 20, max_error_percent: 10, max_period: 3 }
  expect parts(gene + "CAG".repeat(20), Options { ..options, split_compounds: true })
    == ["0..60: 20 CAG", "60..180: 40 CCG", "180..240: 20 CAG"]
  expect parts("CAG".repeat(40) + "CCG".repeat(39), options).size == 2
  expect parts("CAG".repeat(40) + "CCG".repeat(39), Options { ..options, split_compounds: true })
    == ["0..120: 40 CAG", "120..237: 39 CCG"]
}
