// Turns each region to begin where the caller's own spelling of its unit does.
import ./align { Span, exact_limits, extend }
import ./describe { Alignment, Gap, describe }
import ./finish { holds_up, is_reportable }
import ./fit { rotated }
import ./multiples { shorter_reading }
import ./options { Options }
import ./region { Region, are_in_order }
import ./units { Spellings }

// Whether `next` starts among the region's items, and ends no earlier than it does.
pub spec fn stands_for<T>(next: Region<T>, region: Region<T>) -> Bool {
  region.start <= next.start < region.end <= next.end
}

// A region that ends just where the next one gives up items goes on into those that match its unit.
pub fn respelled<T: Key + Copy>(
  items: [T],
  take regions: List<Region<T>>,
  spellings: Spellings<T>,
  options: Options,
) -> List<Region<T>> {
  proved require are_in_order(regions)
    and every region in regions { is_reportable(items, region, options) }
  claim never panics
  claim are_in_order(result) and every region in result { is_reportable(items, region, options) }
  claim result.size == old regions.size
    and every i in 0..result.size { stands_for(result[i], (old regions)[i]) }

  // This goes backward, since a region may need the next one's items to have enough full copies.
  var given_up = Span { start: 0, end: 0 }
  for index in reverse 0..regions.size {
    invariant every region in regions { is_reportable(items, region, options) }
    invariant given_up.end == if index < regions.size { regions[index].start } else { 0 }

    // None of the regions that have been passed is lost.
    invariant every i in index..regions.size { stands_for(regions[i], (old regions)[i]) }

    region = regions[index]
    start = region.start
    end = if region.end == given_up.start {
      end_within(items, region, given_up.end)
    } else {
      region.end
    }

    offset = spellings.offset_in(region.unit) else 0
    if (reread(items, region, offset, end, options) else reread(items, region, 0, end, options))
        is some(next) {
      regions[index] = next
    }

    given_up = Span { start, end: regions[index].start }
  }

  regions
}

// A region that was found in the items from `first` on, with its positions among all of them.
pub fn shifted<T: Key + Copy>(
  items: [T],
  region: Region<T>,
  first: Size,
  options: Options,
) -> Region<T>? {
  require first + region.end <= items.size
  proved require region.is_in_bounds()
  claim never panics
  claim if result is some(next) { is_reportable(items, next, options) }

  gaps = gaps_of(region).map(gap => Gap { ..gap, position: first + gap.position })
  alignment = Alignment { start: first + region.start, end: first + region.end, gaps }
  next = describe(items, region.unit, alignment)
  if holds_up(items, next, options) { next } else { none }
}

// Where the region would end if it went on toward `limit` for as long as the items match its unit.
fn end_within<T: Equal + Copy>(items: [T], region: Region<T>, limit: Size) -> Size {
  require region.end <= limit <= items.size
  proved require region.is_in_bounds()
  claim region.end <= result <= limit

  onward = rotated(region.unit, region.covered())
  region.end + extend(items[region.end..limit], onward, :forward, exact_limits).progress.size
}

// The region from its first match with this offset of its unit, up to `end`. It's none if that's no
// change, or would break a rule.
fn reread<T: Key + Copy>(
  items: [T],
  region: Region<T>,
  offset: Size,
  end: Size,
  options: Options,
) -> Region<T>? {
  require offset < region.period(), region.end <= end <= items.size
  proved require region.is_sound(items)
  claim never panics
  claim if result is some(next) {
    is_reportable(items, next, options) and stands_for(next, region) and next.end == end
  }

  if offset == 0 and end == region.end { return none }
  var gaps = gaps_of(region)
  start = try first_match(items, region, gaps, offset)
  gaps.retain(gap => gap.position > start)
  next = describe(items, rotated(region.unit, offset), Alignment { start, end, gaps })
  if holds_up(items, next, options) and not is_needless_multiple(items, next, options) {
    next
  } else {
    none
  }
}

// Without the items that it gave up, a multiple may no longer be clearly better than a divisor.
fn is_needless_multiple<T: Key + Copy>(items: [T], region: Region<T>, options: Options) -> Bool {
  proved require region.is_sound(items) and region.start < region.end
  claim never panics

  for period in 1..=region.period() / 2 {
    if region.period() % period != 0 { continue }
    guess = shorter_reading(items, region, period, options) else continue

    // Voting can drop items, and leave a unit whose size is no divisor.
    if region.period() % guess.unit.size == 0 { return true }
  }

  false
}

// Where the first item is that the edits leave matched with this offset of the unit.
fn first_match<T: Equal>(items: [T], region: Region<T>, gaps: [Gap], offset: Size) -> Size? {
  require offset < region.period(), region.end <= items.size
  claim if result is some(position) { region.start <= position < region.end }

  var phase: Size = 0, next_gap: Size = 0
  for position in region.start..region.end {
    while gaps.get(next_gap) == (Gap { position, kind: :deleted }) {
      next_gap += 1
      phase = (phase + 1) % region.period()
    }

    if gaps.get(next_gap) == (Gap { position, kind: :inserted }) {
      next_gap += 1
      continue
    }

    if phase == offset and items[position] == region.unit[offset] { return position }
    phase = (phase + 1) % region.period()
  }

  none
}

// The gaps from which `describe` would list the region's edits.
fn gaps_of<T>(region: Region<T>) -> List<Gap> {
  proved require region.is_in_bounds()
  claim every gap in result { gap.position < region.end }

  var gaps = List<Gap>()
  for piece in region.copies {
    for step in piece.edits {
      match step.change {
        :insert(_) => gaps.push(Gap { position: step.position, kind: :inserted })
        :delete => gaps.push(Gap { position: step.position, kind: :deleted })
        :substitute(_) => {}
      }
    }
  }

  gaps
}
