// Makes sure that no exact repeat is missed.
//
// Growing is a heuristic, which may skip a seed or lead it elsewhere. So once the candidates run
// out, each exact repeat that's still free becomes a candidate as it stands.
import ./align { Span }
import ./describe { shorter_period }
import ./finish { is_beyond_improvement, is_finished }
import ./options { Options }
import ./region { Region, UnitCopy, is_power, tiles }
import ./runs { Run, find_runs }
import ./taken { free_spans, is_free }

// Returns exact repeats that meet the options and have no item taken, unless there are none.
pub fn free_exact_repeats<T: Key + Copy>(
  items: [T],
  is_taken: [Bool],
  options: Options,
) -> List<Region<T>> {
  require is_taken.size == items.size
  claim every region in result { options.are_met_by(region) }
  claim every region in result {
    is_finished(items, region, Options { ..options, min_copies: 2 })
  }

  claim if result.is_empty() {
    every run: Run {
      if run.is_repeat(items, options) {
        any position in run.start..run.end { is_taken[position] }
      }
    }
  }

  var runs = List<Run>()
  gaps = free_spans(is_taken, Span { start: 0, end: items.size })
  for index, gap in gaps {
    invariant every run in runs { run.is_repeat(items, options) }
    invariant if runs.is_empty() {
      every i in 0..index {
        every run: Run { not (run.is_repeat(items, options) and run.is_in(gaps[i])) }
      }
    }

    runs.append(find_runs(items, gap, options))
  }

  prove every run: Run {
    if runs.is_empty() and run.is_repeat(items, options) {
      not is_free(is_taken, Span { start: run.start, end: run.end })
    }
  }

  // A repeat is also found at multiples of its period.
  var regions = List<Region<T>>(), seen = Set<Span>()
  for index, run in runs {
    invariant regions.is_empty() == (index == 0) and seen.is_empty() == (index == 0)

    span = Span { start: run.start, end: run.end }
    if seen.has(span) { continue }
    seen.add(span)
    regions.push(region_of(items, shortest(items, run, options), options))
  }

  regions
}

// The same items, as copies of a unit that isn't itself an exact repeat.
fn shortest<T: Equal>(items: [T], run: Run, options: Options) -> Run {
  proved require run.is_repeat(items, options)
  claim result.is_repeat(items, options)
  claim every size in 1..result.period {
    not is_power(items[result.start..result.start + result.period], size)
  }

  var period = run.period
  while shorter_period(items[run.start..run.start + period]) is some(shorter) {
    proof divisor_repeats(items[run.start..run.end], period, shorter)
    period = shorter
  }

  Run { ..run, period }
}

fn region_of<T: Key + Copy>(items: [T], run: Run, options: Options) -> Region<T> {
  proved require run.is_repeat(items, options)
  proved require every size in 1..run.period {
    not is_power(items[run.start..run.start + run.period], size)
  }

  claim options.are_met_by(result)
  claim is_finished(items, result, Options { ..options, min_copies: 2 })

  Run { start, end, period } = run
  unit = items[start..start + period]
  var copies = List<UnitCopy<T>>(), position = start
  spec var full = 0
  while position < end {
    invariant tiles(copies, start, position) and position <= end
    invariant every piece in copies {
      piece.describes(unit, items) and piece.edits.is_empty() and piece.covers > 0
    }

    invariant every i in 0..copies.size {
      copies[i].covers == period or (i == copies.size - 1 and position == end)
    }

    invariant copies.sum(piece => piece.end - piece.start) == position - start
    invariant copies.sum(piece => piece.covers) == position - start
    invariant every piece in copies { start <= piece.start and piece.is_in_bounds(period, end) }
    invariant items[position..min(position + period, end)] == unit[..min(period, end - position)]
    invariant copies.count(piece => piece.covers == period) == full
    invariant full * period == position - start
      or (position == end and end - start < (full + 1) * period)

    covers = min(period, end - position)
    copies.push(UnitCopy { start: position, end: position + covers, covers, edits: [] })
    position += covers
    spec full += Int(covers == period)
  }

  prove full >= options.min_copies
  region = Region { start, end, unit: copy unit, copies }
  prove region.is_sound(items) and region.ends_match(items)
  proof is_beyond_improvement(region, Options { ..options, min_copies: 2 })
  region
}

// If the items repeat a unit that's whole copies of a shorter one, they repeat that one too.
proof fn divisor_repeats<T: Equal>(items: [T], period: Int, shorter: Int) {
  require 0 < period <= items.size and items[..items.size - period] == items[period..]
  require is_power(items[..period], shorter)
  claim items[..items.size - shorter] == items[shorter..]

  prove every i in 0..items.size { items[i] == items[i % shorter] } by {
    wraps(items, period, i)
    wraps(items[..period], shorter, i % period)
  }
}

proof fn wraps<T: Equal>(items: [T], period: Int, index: Int) {
  require 0 < period <= items.size and items[..items.size - period] == items[period..]
  require 0 <= index < items.size
  claim items[index] == items[index % period]
  decreases index

  if index >= period { wraps(items, period, index - period) }
}
