// Compares respelling with a slow model of the ticket's words, and checks the other rules after it.
import random
import tandem { Change, Edit, Options, Region, UnitCopy }
import ../src/plain
import ./checks { beats_divisors, check_respelled, wins_votes }
import ./drawn

// One match or edit of a region, at an offset of its unit. A match has no change.
data Step { offset: Size, position: Size, change: Change<u8>? = none }

fn Step.end(self) -> Size { @position + Int(@change is not some(:delete)) }

fn Step.next_offset(self) -> Size { @offset + Int(@change is not some(:insert(_))) }

fn steps_of(region: Region<u8>) -> List<Step> {
  var steps = List<Step>(), position = region.start
  for piece in region.copies {
    for offset in 0..piece.covers {
      var changes = piece.edits.filter(step => step.offset == offset).map(step => some(step.change))
      if changes.all(change => change is some(:insert(_))) { changes.push(none) }
      for change in changes {
        step = Step { offset, position, change }
        steps.push(step)
        position = step.end()
      }
    }
  }

  steps
}

fn region_of(unit: [u8], steps: [Step]) -> Region<u8> {
  var copies = List<UnitCopy<u8>>()
  for step in steps {
    if (copies.last()?.covers else unit.size) == unit.size {
      copies.push(UnitCopy { start: step.position, end: step.position, covers: 0, edits: [] })
    }

    edit piece = copies[copies.size - 1]
    piece.end = step.end()
    piece.covers = step.next_offset()
    if step.change is some(change) {
      piece.edits.push(Edit { offset: step.offset, position: step.position, change })
    }
  }

  Region { start: steps[0].position, end: steps[steps.size - 1].end(), unit: copy unit, copies }
}

// The region with the items up to `limit` that go on matching its unit.
fn gone_on(items: [u8], region: Region<u8>, limit: Size) -> Region<u8> {
  var steps = steps_of(region)
  for position in region.end..limit {
    offset = steps[steps.size - 1].next_offset() % region.period()
    if items[position] != region.unit[offset] { break }
    steps.push(Step { offset, position })
  }

  region_of(region.unit, steps)
}

// The region in the first of the units that fits it, whatever rules that breaks.
fn turned(region: Region<u8>, units: [List<u8>]) -> Region<u8>? {
  (twice, period) = (region.unit + region.unit, region.period())
  mine = try units.first_where(unit => unit.size == period and twice.contains(unit))
  turn = try twice.find_bytes(mine)
  steps =
    steps_of(region).map(step => Step { ..step, offset: (step.offset + period - turn) % period })
  region_of(mine, steps[try steps.find_where(step => step.offset == 0 and step.change is none)..])
}

fn is_allowed(items: [u8], region: Region<u8>, options: Options) -> Bool {
  region.full_copies() >= options.min_copies
    and region.score() >= options.min_score
    and 100 * region.edit_count() <= options.max_error_percent * region.size()
    and wins_votes(region, options)
    and beats_divisors(items[region.start..region.end], region.unit, region.edit_count(), options)
}

// What becomes of each region that's found without a list.
fn model(
  items: [u8],
  before: [Region<u8>],
  units: [List<u8>],
  options: Options,
) -> List<Region<u8>> {
  var after = copy before
  for index, region in reverse before {
    is_beside_next = index + 1 < before.size and before[index + 1].start == region.end
    longer =
      gone_on(items, region, if is_beside_next { after[index + 1].start } else { region.end })
    if turned(longer, units) is some(mine) and is_allowed(items, mine, options) {
      after[index] = mine
    } else if is_allowed(items, longer, options) {
      after[index] = longer
    }
  }

  after
}

fn check_list(items: [u8], units: [List<u8>], options: Options) {
  before = tandem.find(items, options)
  after = tandem.find(items, options, units)
  check_respelled(items, after, options)
  expected = model(items, before, units, options)
  expect after.filter(region => expected.any(own => own.start == region.start)) == expected

  // Any other region is between two of those, where an exact repeat would have been left out.
  var start = 0
  for index, region in expected {
    others = after.filter(other => start <= other.start < region.start)
    if not others.is_empty() {
      expect before[index].start < region.start
      expect has_protected_repeat(items[start..region.start], options)
    }

    for other in others {
      if turned(other, units) is some(mine) {
        expect mine == other or not is_allowed(items, mine, options)
      }
    }

    start = region.end
  }

  expect after.all(region => region.end <= start)
}

fn has_protected_repeat(items: [u8], options: Options) -> Bool {
  Options { max_error_percent, min_score, min_copies, max_period, .. } = options
  plain.has_exact_repeat(items, min_copies, min_score, max_period)
    or (min_copies == 2 and plain.has_exact_pair(items, max_error_percent, min_score, max_period))
}

// Rotations of most of the regions' units, among some that fit nothing.
fn drawn_list(edit rng: random.Rng, regions: [Region<u8>]) -> List<List<u8>> {
  var units: List<List<u8>> = [[]]
  for region in regions {
    for _ in 0..rng.below(4) {
      turn = rng.below(region.period())
      unit = region.unit[turn..] + region.unit[..turn]
      units.push(if rng.below(8) == 0 { unit + unit } else { unit })
    }
  }

  rng.shuffle(edit units)
  units
}

fn check_drawn_list(edit rng: random.Rng, items: [u8], options: Options) {
  for split_compounds in [false, true] {
    own = Options { ..options, split_compounds }
    check_list(items, drawn_list(edit rng, tandem.find(items, own)), own)
  }
}

test "every short text of two letters is respelled as the model has it" {
  set_time_limit(120s)
  units = each(["ab", "aab", "abb", "aaab", "aabb", "aabab"], ["ba", "baa", "bba", "baaa", "babaa"])
  for items in plain.all_texts("ab", 12) {
    check_list(items, units.map(unit => copy unit.bytes), Options {})
  }
}

// The seeds are fixed, since finding a shorter period is a heuristic. About 1 seed in 25,000 gives
// a multiple that's better by too little, which rule 4 allows.
test "noisy repeats side by side are respelled as the model has it" {
  set_time_limit(120s)
  var rng = random.new(each(0..400))
  count = 1 + rng.below(4)
  items = drawn.repeats(edit rng, count, 10, 50)
  check_drawn_list(edit rng, items, Options {})
  options = drawn.options(edit rng, 10)
  check_drawn_list(edit rng, items, options)
}

test "so are texts of thousands of items, with long units" {
  set_time_limit(120s)
  var rng = random.new(each(0..12))
  items = drawn.repeats(edit rng, 8, 70, 600)
  options = drawn.options(edit rng, 70)
  check_drawn_list(edit rng, items, options)
}
