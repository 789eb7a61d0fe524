import ./describe { describe }
import ./plain

const patient = Limits { options: Options {}, patience: 10 }

fn aligned(text: Str, unit: Str, anchor: Size, limits: Limits = patient) -> Text {
  (rotated, alignment) =
    align(text.bytes, Span { start: 0, end: text.size }, unit.bytes, anchor, limits)
  region = describe(text.bytes, rotated, alignment)
  copies = region.copies.map(piece => text[piece.start..piece.end])
  "{region.unit.utf8_lossy()}: {copies.join(" ")}"
}

test "an alignment finds both ends of the stretch, and rotates the unit to its start" {
  expect aligned("xxxcdabcdabcdaxxx", "abcd", 9) == "cdab: cdab cdab cda"
}

test "an alignment crosses each kind of edit, on either side of the anchor" {
  text = "abcdeabXdeabcdeabYcdeabcdeabdeabcde"
  expect aligned(text, "abcde", each(0, 10, 21, 35))
    == "abcde: abcde abXde abcde abYcde abcde abde abcde"
}

test "an alignment begins with a match, even if the anchor isn't at one" {
  expect aligned("xxxbcabcabc", "abc", 2) == "bca: bca bca bc"
}

test "an alignment takes a loss to complete its second copy" {
  expect aligned("abcdefabcdXf", "abcdef", 6) == "abcdef: abcdef abcdXf"
}

test "an alignment stops at the error limit" {
  exact = Limits { options: Options { max_error_percent: 0 }, patience: 10 }
  expect aligned("abcabcabXabcabc", "abc", 3, exact) == "abc: abc abc ab"
}

test "patience decides how long an interruption can be" {
  text = "ab".repeat(20) + "XXXXXX" + "ab".repeat(20)
  reach = extend(text.bytes, "ab".bytes, :forward, Limits { ..patient, patience: 3 }).progress
  expect reach.size == 40
  expect extend(text.bytes, "ab".bytes, :forward, patient).progress.size == text.size
}

type Letter = u8 where it < 3
type Unit = List<Letter> where 1 <= it.size <= 7
type Noise = List<(u8, u8)> where it.size <= 6

test "with enough patience, an extension is as good as a full table's best" (
  unit: Unit,
  noise: Noise,
) {
  letters = unit.map(letter => u8(letter))
  var items = List.filled_by(30, index => letters[index % letters.size])
  for (place, change) in noise {
    position = Int(place) % items.size
    match change % 3 {
      0 => items[position] = change % 4
      1 => items.insert(position, change % 4)
      else => items.remove(position)
    }
  }

  fewest = plain.fewest_edits(items, letters)
  var best_gain = 0
  for size, edits in fewest {
    if edits * 5 <= size { best_gain = max(best_gain, size - 3 * edits) }
  }

  // No path has this score, so none is preferred for its copies.
  limits = Limits { options: Options { min_score: 1000 }, patience: 100 }
  ahead = extend(items, letters, :forward, limits)
  expect ahead.progress.gain() == best_gain
  expect extend(items.reversed(), letters.reversed(), :backward, limits) == ahead

  alignment = Alignment { start: 0, end: ahead.progress.size, gaps: ahead.gaps }
  expect describe(items, letters, alignment).edit_count() == fewest[alignment.end]
}
