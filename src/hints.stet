// Finds the signs that some of a region has another unit: exact copies of it, or edits that recur.
import ./align { Span }
import ./describe { root_size }
import ./options { Options }
import ./piece { part_copies }
import ./region { Region }
import ./runs { Run, find_runs }

// An edit that recurs less often than in one of this many copies is taken for chance.
const max_spacing = 4

// So is one that's among more than this many others.
const max_strays = 8

// The longest unit that a part may have. With a longer one, the region could be a loop inside it.
pub fn longest_unit<T>(region: Region<T>, options: Options) -> Size {
  proved require region.is_in_bounds()

  longest = max(region.size() - region.period(), 0)
  min(options.max_period else longest, longest)
}

// The exact repeats in and near the region that have the copies that a part needs.
pub fn exact_runs<T: Equal>(
  items: [T],
  span: Span,
  region: Region<T>,
  options: Options,
) -> List<Run> {
  require span.end <= items.size
  proved require region.is_in_bounds()
  claim never panics
  claim every run in result { run.is_in(span) and 0 < run.period <= run.end - run.start }

  // A shorter run could lie within the region's unit.
  wanted = Options {
    min_copies: part_copies,
    min_score: region.period(),
    max_period: longest_unit(region, options),
  }

  // A repeat is also found at multiples of its period.
  var runs = List<Run>(), seen = Set<Span>()
  for run in find_runs(items, span, wanted) {
    own = Span { start: run.start, end: run.end }
    apart = max(region.start - run.end, run.start - region.end)
    if apart > 2 * own.size() or seen.has(own) { continue }
    seen.add(own)
    runs.push(Run { ..run, period: root_size(items[run.start..run.start + run.period]) })
  }

  runs
}

// The last copy that had an edit, and how many copies that was after the one before.
data Sighting { index: Size, spacing: Size }

// Noisy copies are seldom exact, but the region makes the same edits in them. This returns each
// copy whose edits were just made, or else the last few copies, if its edits come that often.
pub fn recurrences<T: Key + Copy>(region: Region<T>) -> List<Span> {
  proved require region.is_in_bounds()
  claim never panics
  claim every span in result { region.start <= span.start < span.end <= region.end }

  var latest = Map<(Size, Bool, T?), Sighting>(), spans = List<Span>()
  for index, piece in region.copies {
    invariant every _, seen in latest { seen.index <= index }
    invariant every span in spans { region.start <= span.start < span.end <= region.end }

    var count: Size = 0, first = index
    for done, step in piece.edits {
      invariant count <= done and first <= index and every _, seen in latest { seen.index <= index }

      kind = (step.offset, step.change is :insert(_), step.change.item())
      edit last = latest.get_or_insert(kind, Sighting { index, spacing: 0 })
      spacing = index - last.index
      if spacing == 0 { continue }
      is_regular = spacing == last.spacing and spacing <= max_spacing
      if is_regular { first = last.index + 1 }
      if is_regular or spacing <= 2 { count += 1 }
      last = Sighting { index, spacing }
    }

    start = region.copies[first].start
    if count > 0 and max_strays * count >= piece.edits.size and start < piece.end {
      spans.push(Span { start, end: piece.end })
    }
  }

  spans
}
