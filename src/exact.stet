// Makes sure that no exact repeat is missed, nor two exact copies with a few items between them.
//
// Growing is a heuristic, which may skip a seed or lead it elsewhere. So once the candidates run
// out, each exact repeat that's still free becomes a candidate as it stands.
import ./align { Span }
import ./describe { shorter_period }
import ./finish { is_beyond_improvement, is_finished }
import ./options { Options }
import ./region { Edit, Region, UnitCopy, applied, are_placed, edits_fit, is_power, tiles }
import ./runs { Run, find_runs }
import ./taken { free_spans, is_free }

// Returns exact repeats that meet the options and have no item taken, unless there are none.
pub fn free_exact_repeats<T: Key + Copy>(
  items: [T],
  is_taken: [Bool],
  options: Options,
) -> List<Region<T>> {
  require is_taken.size == items.size
  claim every region in result { options.are_met_by(region) }
  claim every region in result {
    is_finished(items, region, Options { ..options, min_copies: 2 })
  }

  claim if result.is_empty() {
    every run: Run {
      if run.is_repeat(items, options) {
        any position in run.start..run.end { is_taken[position] }
      }
    }
  }

  var runs = List<Run>()
  gaps = free_spans(is_taken, Span { start: 0, end: items.size })
  for index, gap in gaps {
    invariant every run in runs { run.is_repeat(items, options) }
    invariant if runs.is_empty() {
      every i in 0..index {
        every run: Run { not (run.is_repeat(items, options) and run.is_in(gaps[i])) }
      }
    }

    runs.append(find_runs(items, gap, options))
  }

  prove every run: Run {
    if runs.is_empty() and run.is_repeat(items, options) {
      not is_free(is_taken, Span { start: run.start, end: run.end })
    }
  }

  // A repeat is also found at multiples of its period.
  var regions = List<Region<T>>(), seen = Set<Span>()
  for index, run in runs {
    invariant regions.is_empty() == (index == 0) and seen.is_empty() == (index == 0)

    span = Span { start: run.start, end: run.end }
    if seen.has(span) { continue }
    seen.add(span)
    regions.push(region_of(items, run, options))
  }

  regions
}

// The size of the shortest unit that these items repeat, among the divisors of one that they do.
fn shortest<T: Equal>(items: [T], longest: Size) -> Size {
  proved require 0 < longest <= items.size and items[..items.size - longest] == items[longest..]
  claim 0 < result <= longest and longest % result == 0
  claim items[..items.size - result] == items[result..]
  claim every size in 1..result { not is_power(items[..result], size) }

  var period = longest
  while shorter_period(items[..period]) is some(shorter) {
    proof divisor_repeats(items, period, shorter)
    period = shorter
  }

  period
}

fn region_of<T: Key + Copy>(items: [T], run: Run, options: Options) -> Region<T> {
  proved require run.is_repeat(items, options)
  claim options.are_met_by(result)
  claim is_finished(items, result, Options { ..options, min_copies: 2 })

  Run { start, end, .. } = run
  seam = if run.between == 0 { end } else { start + run.period }
  period = shortest(items[start..seam], run.period)
  unit = items[start..start + period]
  var copies = exact_copies(items, unit, Span { start, end: seam }, 0)
  if run.between > 0 {
    second = exact_copies(items, unit, Span { start: seam, end }, run.between)
    proof tiles_join(copies, second, start, seam, end)
    copies.append(second)
  }

  region = Region { start, end, unit: copy unit, copies }
  prove region.full_copies() >= options.min_copies
  prove region.is_sound(items) and region.ends_match(items)
  proof is_beyond_improvement(region, Options { ..options, min_copies: 2 })
  region
}

// The span as copies of the unit, of which the first begins with this many insertions.
fn exact_copies<T: Equal + Copy>(
  items: [T],
  unit: [T],
  span: Span,
  inserted: Size,
) -> List<UnitCopy<T>> {
  spec size = span.end - span.start - inserted
  spec origin = span.start + inserted
  proved require 0 < unit.size <= size and span.end <= items.size
  proved require items[origin..origin + unit.size] == unit
  proved require items[origin..span.end - unit.size] == items[origin + unit.size..span.end]
  claim tiles(result, span.start, span.end) and result.size > 0
  claim every piece in result { is_exact(piece, unit, items, span, inserted) }
  claim every i in 0..result.size - 1 { result[i].covers == unit.size }
  claim if size % unit.size == 0 { result[result.size - 1].covers == unit.size }
  claim items[span.end - 1] == unit[result[result.size - 1].covers - 1]
  claim result.sum(piece => piece.end - piece.start) == span.end - span.start
  claim result.sum(piece => piece.covers) == size
  claim result.sum(piece => piece.edits.size) == inserted
  claim result.count(piece => not piece.edits.is_empty()) == min(inserted, 1)
  claim result.count(piece => piece.covers == unit.size) == size / unit.size

  (end, period) = (span.end, unit.size)
  var position = span.start + inserted + period
  var copies: List<UnitCopy<T>> = [first_copy(items, unit, span.start, inserted)]
  spec var full = 1
  while position < end {
    invariant tiles(copies, span.start, position) and origin + period <= position <= end
    invariant copies.size > 0
      and every piece in copies { is_exact(piece, unit, items, span, inserted) }
    invariant every i in 0..copies.size {
      copies[i].covers == period
        or (i == copies.size - 1 and position == end and size % period != 0)
    }

    invariant items[position - 1] == unit[copies[copies.size - 1].covers - 1]
    invariant copies.sum(piece => piece.end - piece.start) == position - span.start
    invariant copies.sum(piece => piece.covers) == position - origin
    invariant copies.count(piece => piece.covers == period) == full
    invariant full * period == position - origin
      or (position == end and full * period < size < (full + 1) * period)

    covers = min(period, end - position)
    copies.push(UnitCopy { start: position, end: position + covers, covers, edits: [] })
    position += covers
    spec full += Int(covers == period)
  }

  copies
}

// Whether the copy is in the span and true to the items, and its only edits are the span's first
// items.
spec fn is_exact<T: Equal + Copy>(
  piece: UnitCopy<T>,
  unit: [T],
  items: [T],
  span: Span,
  inserted: Int,
) -> Bool {
  piece.describes(unit, items)
    and piece.covers > 0
    and span.start <= piece.start
    and piece.is_in_bounds(unit.size, span.end)
    and every i in 0..piece.edits.size {
      piece.start == span.start
        and piece.edits.size == inserted
        and piece.edits[i].offset == 0
        and piece.edits[i].position == piece.start + i
        and piece.edits[i].change is :insert(_)
    }
}

fn first_copy<T: Equal + Copy>(items: [T], unit: [T], start: Size, inserted: Size) -> UnitCopy<T> {
  spec end = start + inserted + unit.size
  proved require unit.size > 0 and end <= items.size and items[start + inserted..end] == unit
  claim is_exact(result, unit, items, Span { start, end }, inserted)
  claim result.start == start and result.end == end and result.covers == unit.size
  claim result.edits.size == inserted

  var edits = List<Edit<T>>()
  for position in start..start + inserted {
    invariant edits.size == position - start
      and edits_fit(edits, 0)
      and are_placed(unit, edits, start)
    invariant every n in 0..=unit.size {
      applied(unit, edits, n) == items[start..position] + unit[..n]
    }

    invariant every i in 0..edits.size {
      edits[i] == Edit { offset: 0, position: start + i, change: :insert(items[start + i]) }
    }

    edits.push(Edit { offset: 0, position, change: :insert(items[position]) })
  }

  UnitCopy { start, end: start + inserted + unit.size, covers: unit.size, edits }
}

proof fn tiles_join<T: Copy>(a: [UnitCopy<T>], b: [UnitCopy<T>], start: Int, seam: Int, end: Int) {
  require tiles(a, start, seam) and tiles(b, seam, end)
  claim tiles(a + b, start, end)

  if b.last() is some(last) { tiles_join(a, b[..b.size - 1], start, seam, last.start) }
}

// If the items repeat a unit that's whole copies of a shorter one, they repeat that one too.
proof fn divisor_repeats<T: Equal>(items: [T], period: Int, shorter: Int) {
  require 0 < period <= items.size and items[..items.size - period] == items[period..]
  require is_power(items[..period], shorter)
  claim items[..items.size - shorter] == items[shorter..]

  prove every i in 0..items.size { items[i] == items[i % shorter] } by {
    wraps(items, period, i)
    wraps(items[..period], shorter, i % period)
  }
}

proof fn wraps<T: Equal>(items: [T], period: Int, index: Int) {
  require 0 < period <= items.size and items[..items.size - period] == items[period..]
  require 0 <= index < items.size
  claim items[index] == items[index % period]
  decreases index

  if index >= period { wraps(items, period, index - period) }
}
