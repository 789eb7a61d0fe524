// Tells a region's own copies from those that it has by going on through a similar neighbor.
//
// A neighbor with a higher score has been left out by the time that the region is judged. Any other
// would just lose its items to the region, so it's looked for here, by its exact copies.
import ./align { Limits, Span, exact_limits, extend }
import ./fit { rotated, span_of }
import ./matches { match_sizes }
import ./options { Options }
import ./region { Edit, Region, UnitCopy, max_total }
import ./runs { Run, find_runs }
import ./taken { free_spans }

// One stray error can make two exact copies of a unit that's nearly the region's, but not three.
const clear_copies = 3

// A repeat with too few copies, which may share some of a region's items.
pub data Neighbor { span: Span, period: Size }

// If the region only reaches the minimum on its neighbors' items, returns the parts that are
// clearly its own, in order. `left_out` has the neighbors with a higher score.
pub fn short_parts<T: Key + Copy>(
  items: [T],
  region: Region<T>,
  left_out: [Neighbor],
  options: Options,
) -> List<Span>? {
  require region.end <= items.size
  proved require region.is_in_bounds()
  claim never panics
  claim if result is some(parts) {
    every part in parts { part.end <= region.end }
  }

  if options.min_copies == 2 or region.edit_count() == 0 { return none }
  (whole, period) = (span_of(region), region.period())
  edits = region.copies.flat_map(piece => piece.edits)
  prove every step in edits { is_in(step, region) }
  if longest_match(edits, whole) / period >= options.min_copies { return none }

  var is_shared = List.filled(region.size(), false)
  for neighbor in exact_neighbors(items, region, edits, options) + left_out {
    // A repeat that's left out doesn't hide a shorter one inside it.
    shared = overlap(neighbor.span, whole)
    is_inner_loop = 2 * period <= neighbor.period
      and options.allows_edits(edits_in(edits, shared).size, shared.size())
    if not is_inner_loop {
      is_shared[shared.start - region.start..shared.end - region.start].fill(true)
    }
  }

  follow(region.copies, region.start, edit is_shared)
  follow(region.copies.reversed(), region.start, edit is_shared)
  var clear_parts = List<Span>()
  for part in own_parts(region, edits, is_shared) {
    (reach, inside) = (up_to_edits(items, region, edits, part), edits_in(edits, part))
    deleted = inside.count(step => step.change is :delete)
    inserted = inside.count(step => step.change is :insert(_))
    if (reach.size() + deleted - inserted) / period >= options.min_copies { return none }
    if longest_match(inside, reach) / period >= clear_copies { clear_parts.push(reach) }
  }

  // A unit that's halfway between two loops has no part of its own. Then it's just cut in two.
  middle = (region.start + region.end) / 2
  if clear_parts.is_empty() { [Span { start: middle, end: middle }] } else { clear_parts }
}

// The exact repeats of other units that have too few copies, in and around the region.
fn exact_neighbors<T: Equal + Copy>(
  items: [T],
  region: Region<T>,
  edits: [Edit<T>],
  options: Options,
) -> List<Neighbor> {
  require region.end <= items.size
  proved require region.is_in_bounds()

  // That's far enough to see whether one with a similar period has enough copies.
  margin = 2 * region.size()
  around = Span { start: max(region.start - margin, 0), end: min(region.end + margin, items.size) }

  // A shorter one could be a run within the region's unit.
  clear = Options {
    min_copies: clear_copies,
    min_score: max(options.min_score, region.period()),
    max_period: min(options.max_period else region.size(), region.size()),
  }

  find_runs(items, around, clear)
    .filter(run => stands_out(items, run, region, edits) and falls_short(run, region, options))
    .map(run => Neighbor { span: Span { start: run.start, end: run.end }, period: run.period })
}

// Whether the run is a loop of its own, and not just what a few of the region's errors happen to
// make. Each of the region's edits in it is a sign of that, and so is each copy beyond the region.
fn stands_out<T: Equal + Copy>(items: [T], run: Run, region: Region<T>, edits: [Edit<T>]) -> Bool {
  inside = edits_in(edits, Span { start: run.start, end: run.end }).size
  if inside == 0 or run.end - run.start < 2 * region.period() or has_unit(items, run, region.unit) {
    return false
  }

  // Its copies out there may have errors.
  size = max(run.period, region.period())
  limits = Limits { options: Options {}, patience: 2, reach: :cautious }
  before = items[..run.start].last_items(clear_copies * size)
  after = items[run.end..].first_items(clear_copies * size)
  back = extend(before, items[run.start..run.start + run.period], :backward, limits).progress
  ahead = extend(after, items[run.end - run.period..run.end], :forward, limits).progress
  beyond = max(0, max(region.start - (run.start - back.size), run.end + ahead.size - region.end))
  inside + beyond / size >= if inside == edits.size { 2 } else { 3 }
}

// If the region leaves two copies of the run or more, those are judged by themselves.
fn falls_short<T>(run: Run, region: Region<T>, options: Options) -> Bool {
  outside = max(region.start - run.start, run.end - region.end) / run.period
  copies = if outside >= 2 { outside } else { (run.end - run.start) / run.period }
  copies < options.min_copies
}

// Whether the run is all copies of this unit, from any offset.
fn has_unit<T: Equal + Copy>(items: [T], run: Run, unit: [T]) -> Bool {
  (own, period) = (items[run.start..run.end], unit.size)
  own[period..] == own[..own.size - period] and match_sizes(unit, own, period, :forward).has(period)
}

// An error in a neighbor ends its exact copies. It goes on for as long as the region keeps making
// one of the same edits, in every copy or every other. The copies may be in either order.
fn follow<T: Key + Copy>(copies: [UnitCopy<T>], start: Size, edit is_shared: [Bool]) {
  proved require every piece in copies {
    every step in piece.edits { start <= step.position < start + is_shared.size }
  }

  var latest = Map<(Size, T?), (Size, Size)>()
  for index, piece in copies {
    invariant every _, seen in latest { seen.1 < is_shared.size }

    for step in piece.edits {
      kind = (step.offset, step.change.item())
      here = step.position - start
      if not is_shared[here] {
        (last_index, last) = latest.get(kind) else continue
        if index - last_index > 2 { continue }
        is_shared[min(last, here)..max(last, here) + 1].fill(true)
      }

      latest[kind] = (index, here)
    }
  }
}

// The stretches that no neighbor shares. In a long repeat, an error recurs a few times by chance.
// So two stretches with n + 1 edits between them are one part if each has n × n copies.
fn own_parts<T>(region: Region<T>, edits: [Edit<T>], is_shared: [Bool]) -> List<Span> {
  proved require region.is_in_bounds() and is_shared.size == region.size()
  claim every part in result { span_of(region).holds(part) }

  var parts = List<Span>(), previous_end = region.start, lead = 0, best_lead = 0
  unshared = free_spans(is_shared, Span { start: 0, end: is_shared.size })
  for index, local in unshared {
    invariant previous_end == region.start + if index > 0 { unshared[index - 1].end } else { 0 }
    invariant every part in parts { region.start <= part.start and part.end <= previous_end }
    invariant 0 <= lead <= previous_end

    next = Span { start: region.start + local.start, end: region.start + local.end }
    crossed = max(edits_in(edits, Span { start: previous_end, end: next.start }).size - 1, 0)
    previous_end = next.end
    if parts.is_empty() or crossed > (lead / region.period()).isqrt() {
      parts.push(next)
      lead = next.size()
      best_lead = lead
    } else {
      lead += next.size() - crossed * crossed * region.period()
      if lead >= best_lead { parts[parts.size - 1].end = next.end }
      best_lead = max(best_lead, lead)
    }
  }

  parts
}

// Takes in the matches on either side of a part, as far as the region's first edit there.
fn up_to_edits<T: Equal + Copy>(
  items: [T],
  region: Region<T>,
  edits: [Edit<T>],
  part: Span,
) -> Span {
  require region.end <= items.size, span_of(region).holds(part)
  proved require region.is_in_bounds() and every step in edits { is_in(step, region) }
  claim span_of(region).holds(result)

  end = edits_in(edits, Span { start: part.end, end: region.end }).first()?.position else region.end
  step = edits_in(edits, Span { start: region.start, end: part.start }).last()
    else return Span { start: region.start, end }

  // An alignment makes each edit as late as it can, so the matches may go back past this one.
  unit = rotated(region.unit, step.offset + Int(step.change is not :insert(_)))
  after = position_after(step)
  Span {
    start: after - extend(items[region.start..after], unit, :backward, exact_limits).progress.size,
    end,
  }
}

// The most items in a row that a span with these edits has without one.
fn longest_match<T>(edits: [Edit<T>], span: Span) -> Int {
  proved require every step in edits { step.position < max_total }

  var start = span.start, longest = 0
  for step in edits {
    longest = max(longest, step.position - start)
    start = position_after(step)
  }

  max(longest, span.end - start)
}

fn position_after<T>(step: Edit<T>) -> Int { step.position + Int(step.change is not :delete) }

inline fn edits_in<T>(edits: [Edit<T>], span: Span) -> [Edit<T>] {
  claim if result.size > 0 {
    span.start <= result[0].position and result[result.size - 1].position < span.end
  }

  rest = edits[edits.partition_point(step => step.position < span.start)..]
  rest[..rest.partition_point(step => step.position < span.end)]
}

spec fn is_in<T>(step: Edit<T>, region: Region<T>) -> Bool {
  region.start <= step.position < region.end and step.offset < region.unit.size
}

// The part of `span` that's in `whole`, which may be empty.
fn overlap(span: Span, whole: Span) -> Span {
  Span {
    start: span.start.clamp(whole.start, whole.end),
    end: span.end.clamp(whole.start, whole.end),
  }
}
