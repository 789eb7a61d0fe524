// Checks a search's answer against the rules in NOTES.md, as a user would.
import tandem { Options, Region, UnitCopy }
import ../src/plain

// Rebuilds a region by the README's description, and checks each position on the way.
fn check_edits(items: [u8], region: Region<u8>) {
  var rebuilt = List<u8>()
  for index, piece in region.copies {
    expect piece.start == region.start + rebuilt.size
    expect piece.covers == region.unit.size
      or (index == region.copies.size - 1 and piece.covers > 0)
    for offset in 0..piece.covers {
      var is_kept = true
      for step in piece.edits.filter(step => step.offset == offset) {
        expect step.position == region.start + rebuilt.size
        match step.change {
          :insert(item) => rebuilt.push(item)
          :delete => is_kept = false
          :substitute(item) => {
            expect item != region.unit[offset]
            rebuilt.push(item)
            is_kept = false
          }
        }
      }

      if is_kept { rebuilt.push(region.unit[offset]) }
    }

    expect piece.end == region.start + rebuilt.size
  }

  expect rebuilt == items[region.start..region.end] and region.rebuild() == rebuilt
}

// One step of an alignment, or the total of several.
data Tally { size: Int = 1, covered: Int = 1, edits: Int = 1 }

fn steps_of(region: Region<u8>) -> List<Tally> {
  var steps = List<Tally>()
  for piece in region.copies {
    for offset in 0..piece.covers {
      var own = Tally { edits: 0 }
      for step in piece.edits.filter(step => step.offset == offset) {
        match step.change {
          :insert(_) => steps.push(Tally { covered: 0 })
          :delete => own = Tally { size: 0 }
          :substitute(_) => own = Tally {}
        }
      }

      steps.push(own)
    }

    // Only a partial copy can end with insertions.
    for step in piece.edits {
      if step.offset == piece.covers { steps.push(Tally { covered: 0 }) }
    }
  }

  steps
}

// Tries every cut at each end, for one that raises the score and leaves a repeat within the limit.
pub fn can_be_cut(region: Region<u8>, options: Options) -> Bool {
  period = region.unit.size
  steps = steps_of(region)
  score = steps.sum(step => step.size - 3 * step.edits) - period
  for order in [steps, steps.reversed()] {
    var size = 0, covered = 0, edits = 0
    for step in order {
      size += step.size
      covered += step.covered
      edits += step.edits
      if covered < 2 * period or 100 * edits > options.max_error_percent * size { continue }

      // With a minimum of two, completing the second copy includes going on to a match.
      if options.min_copies == 2 and step.edits > 0 { continue }
      if size - period - 3 * edits > score { return true }
    }
  }

  false
}

// What a copy has in place of the unit's item at an offset, and what it inserts before that.
data Reading { item: u8?, inserted: List<u8> = [] }

fn reading_at(region: Region<u8>, piece: UnitCopy<u8>, offset: Size) -> Reading {
  var reading = Reading { item: region.unit[offset] }
  for step in piece.edits.filter(step => step.offset == offset) {
    match step.change {
      :insert(item) => reading.inserted.push(item)
      :delete => reading.item = none
      :substitute(item) => reading.item = item
    }
  }

  reading
}

// At each offset, no other reading may have more copies than the unit's. Nor may most of them
// insert the same items, unless those would make the unit too long.
pub fn wins_votes(region: Region<u8>, options: Options) -> Bool {
  for offset, item in region.unit {
    voters = region.copies.filter(piece => offset < piece.covers)
    readings = voters.map(piece => reading_at(region, piece, offset))
    agreeing = readings.count(other => other.item == item)
    for reading in Set.of(readings) {
      if readings.count(other => other.item == reading.item) > agreeing { return false }
      longer = region.unit.size + reading.inserted.size
      if reading.inserted.is_empty() or longer > (options.max_period else longer) { continue }
      if 2 * readings.count(other => other.inserted == reading.inserted) > readings.size {
        return false
      }
    }
  }

  true
}

// The units of this size that are worth trying: all of them if they're short, and otherwise every
// piece of the longer unit, and of the items unless there are many.
fn shorter_units(items: [u8], longer: [u8], period: Size) -> Set<List<u8>> {
  if period <= 5 {
    return Set.of(plain.all_texts(Set.of(items).keys().utf8_lossy(), period))
  }

  var units = Set<List<u8>>()
  for source in [longer + longer, copy items.first_items(100)] {
    for start in 0..=source.size - period { units.add(copy source[start..start + period]) }
  }

  units
}

// Against each shorter unit that meets the options, the longer one has to save more than a quarter
// of the edits, plus one for every three items that it adds.
pub fn beats_divisors(items: [u8], longer: [u8], longer_edits: Int, options: Options) -> Bool {
  for period in 1..longer.size {
    if longer.size % period != 0 { continue }
    for unit in shorter_units(items, longer, period) {
      edits = plain.distance(items, unit)
      if 100 * edits > options.max_error_percent * items.size { continue }
      if items.size - period - 3 * edits < options.min_score { continue }
      if 12 * (edits - longer_edits) <= 3 * edits + 4 * (longer.size - period) { return false }
    }
  }

  true
}

pub fn check_gap(items: [u8], options: Options) {
  Options { max_error_percent, min_score, min_copies, max_period, .. } = options
  expect not plain.has_exact_repeat(items, min_copies, min_score, max_period)
  expect min_copies > 2 or not plain.has_exact_pair(items, max_error_percent, min_score, max_period)
}

// The rules hold whether or not compound repeats are split.
pub fn check_rules(items: [u8], options: Options) {
  whole = tandem.find(items, Options { ..options, split_compounds: false })
  split = tandem.find(items, Options { ..options, split_compounds: true })
  check_regions(items, whole, options)
  if split != whole { check_regions(items, split, options) }
  if options.min_copies == 2 {
    expect split.sum(region => region.score()) >= whole.sum(region => region.score())
  }
}

fn check_regions(items: [u8], regions: [Region<u8>], options: Options) {
  check_respelled(items, regions, options)
  for region in regions { expect not can_be_cut(region, options) }
}

// The rules that still hold once regions have been respelled.
pub fn check_respelled(items: [u8], regions: [Region<u8>], options: Options) {
  var previous_end = 0
  for region in regions {
    expect region.start >= previous_end
    check_gap(items[previous_end..region.start], options)
    previous_end = region.end
    check_edits(items, region)
    expect wins_votes(region, options)

    own = items[region.start..region.end]
    last = region.copies[region.copies.size - 1]
    expect own[0] == region.unit[0] and own[own.size - 1] == region.unit[last.covers - 1]

    edits = region.copies.sum(piece => piece.edits.size)
    expect region.copies.count(piece => piece.covers == region.unit.size) >= options.min_copies
    expect 100 * edits <= options.max_error_percent * own.size
    expect own.size - region.unit.size - 3 * edits >= options.min_score
    if options.max_period is some(longest) { expect region.unit.size <= longest }
    expect plain.fewest_edits(own, region.unit)[own.size] == edits
    expect beats_divisors(own, region.unit, edits, options)
  }

  check_gap(items[previous_end..], options)
}

// Each region as its place and its unit, once the rules have been checked.
pub fn found(text: Str, options: Options = Options {}) -> List<Text> {
  check_rules(text.bytes, options)
  regions = tandem.find(text.bytes, options)
  regions.map(region => "{region.start}..{region.end} {region.unit.utf8_lossy()}")
}
