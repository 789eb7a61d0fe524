fn whole(text: Str) -> Span { Span { start: 0, end: text.size } }

fn grown(text: Str, seed: Seed, options: Options = Options {}) -> Text {
  region = grow(text.bytes, whole(text), seed, options)
  "{region.start}..{region.end} {region.unit.utf8_lossy()} with {region.edit_count()}"
}

test "a seed whose own copy is wrong grows into the consensus" {
  text = "--abcdefghabcdefghabXdefghabcdefgh--"
  expect grown(text, Seed { period: 8, start: 13, end: 20 }) == "2..34 abcdefgh with 1"
  expect grown(text, Seed { period: 8, start: 21, end: 28 }) == "2..34 abcdefgh with 1"
}

test "a seed at a multiple of the period grows into the period" {
  expect grown("abc".repeat(8), Seed { period: 12, start: 12, end: 24 }) == "0..24 abc with 0"

  text = "abcdeabXdeabcdeabcde"
  expect grown(text, Seed { period: 10, start: 10, end: 17 }) == "0..20 abcde with 1"
}

test "a multiple stays if it explains the region much better" {
  text = "abcdeabXde".repeat(6)
  expect grown(text, Seed { period: 10, start: 10, end: 60 }) == "0..60 abcdeabXde with 0"
}

test "a region stays inside its window" {
  window = Span { start: 4, end: 14 }
  region = grow("abc".repeat(8).bytes, window, Seed { period: 3, start: 7, end: 14 }, Options {})
  expect region.start == 4 and region.end == 14
}

test "a probe tells a noisy repeat from a phrase that comes up twice" {
  repeat = "abcdefghabcXefgh"
  found = probe(repeat.bytes, whole(repeat), Seed { period: 8, start: 8, end: 11 }, Options {})
  expect found == Probe { is_promising: true, passed: Span { start: 8, end: 16 } }

  phrase = "abcdefghabcSTUVW"
  missed = probe(phrase.bytes, whole(phrase), Seed { period: 8, start: 8, end: 11 }, Options {})
  expect not missed.is_promising
}
