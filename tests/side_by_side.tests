// Plants similar repeats side by side, and compares what's found with a slow search for each one's
// own unit. The seeds are fixed, since the search is a heuristic, and a rare draw can defeat it.
import random
import tandem { Options, Region }
import ../src/plain

const letters = "ACGT"

data Plant { start: Size, end: Size, unit: List<u8>, copies: Int }
data Sample { items: List<u8> = [], plants: List<Plant> = [] }

fn random_letters(edit rng: random.Rng, size: Size) -> List<u8> {
  var items = List<u8>()
  for _ in 0..size { items.push(letters[rng.below(4)]) }
  items
}

// Adds 15 to 40 copies, with an error at about this percentage of the items.
fn Sample.plant(edit self, edit rng: random.Rng, unit: [u8], percent: Int) {
  start = @items.size
  copies = 15 + rng.below(26)
  for index in 0..copies * unit.size {
    if rng.below(100) < percent {
      @items.append(random_letters(edit rng, rng.below(3)))
    } else {
      @items.push(unit[index % unit.size])
    }
  }

  @plants.push(Plant { start, end: @items.size, unit: copy unit, copies })
}

// One unit is the other with a few more items somewhere, and either may come first. If it's half as
// long again, going on through its copies neither raises nor lowers the other's score.
fn similar_repeats(edit rng: random.Rng) -> Sample {
  shorter = random_letters(edit rng, 2 + rng.below(6))
  place = rng.below(shorter.size + 1)
  extra = if rng.below(2) == 0 { shorter.size / 2 } else { 1 + rng.below(3) }
  longer = shorter[..place] + random_letters(edit rng, extra) + shorter[place..]
  var units = [shorter, longer], sample = Sample {}
  rng.shuffle(edit units)
  percent = 2 * rng.below(2)
  for unit in units { sample.plant(edit rng, unit, percent) }
  sample
}

// What lies in `start..end` of a planted repeat mustn't be a clear repeat that meets the options.
fn check_gap(sample: Sample, start: Size, end: Size, options: Options) {
  for plant in sample.plants {
    if end <= plant.start or plant.end <= start { continue }
    rest =
      plain.best_stretch(sample.items[max(start, plant.start)..min(end, plant.end)], plant.unit)
    expect rest.covered < options.min_copies * plant.unit.size
      or rest.gain() - plant.unit.size < options.min_score
      or 10 * rest.edits > rest.size
  }
}

// No other region keeps the items in `start..end`, so the region has to score as well as their best
// stretch. That may break the error limit, so the best of a planted repeat among them is tried too.
fn check_reach(sample: Sample, region: Region<u8>, start: Size, end: Size) {
  widest = plain.best_stretch(sample.items[start..end], region.unit)
  expect widest.gain() - region.unit.size <= region.score() or 5 * widest.edits > widest.size
  for plant in sample.plants {
    if region.end <= plant.start or plant.end <= region.start { continue }
    if region.unit.size != plant.unit.size { continue }
    best =
      plain.best_stretch(sample.items[max(start, plant.start)..min(end, plant.end)], region.unit)
    expect best.gain() - region.unit.size <= region.score() or 10 * best.edits > best.size
  }
}

fn check(sample: Sample, options: Options) {
  regions = tandem.find(sample.items, options)
  var previous_end: Size = 0
  for index, region in regions {
    check_gap(sample, previous_end, region.start, options)

    var start = previous_end, end = regions.get(index + 1)?.start else sample.items.size

    // Under rule 16, it may stop at a neighbor that a lower minimum would report.
    if options.split_compounds {
      for other in tandem.find(sample.items, Options { ..options, min_copies: 2 }) {
        if other.start < region.start and other.end < region.end {
          start = max(start, min(other.end, region.start))
        }

        if other.start > region.start and other.end > region.end {
          end = min(end, max(other.start, region.end))
        }
      }
    }

    check_reach(sample, region, start, end)
    previous_end = region.end
  }

  check_gap(sample, previous_end, sample.items.size, options)
}

test "no clear repeat is lost or cut short beside a similar one" {
  set_time_limit(120s)
  var rng = random.new(each(0..600))
  check(similar_repeats(edit rng), Options { min_score: 20, split_compounds: each(false, true) })
}

test "nor is it when the minimum leaves its neighbor out" {
  set_time_limit(120s)
  var rng = random.new(each(0..600))
  sample = similar_repeats(edit rng)
  most = max(sample.plants[0].copies, sample.plants[1].copies)
  options = Options { min_score: 20, split_compounds: each(false, true) }
  for min_copies in [most - 1, most] { check(sample, Options { ..options, min_copies }) }
}
