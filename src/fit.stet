// Aligns a guess at a unit with the items, and describes the region that comes of it.
import ./align { Limits, Patience, Span, align }
import ./describe { Alignment, Gap, describe }
import ./options { Options }
import ./region { Region }
import ./vote { Guess }

// Fits a span that's known to meet the error limit as a whole, though its first part needn't.
pub fn realign<T: Key + Copy>(
  items: [T],
  span: Span,
  region: Region<T>,
  guess: Guess<T>,
  options: Options,
) -> Region<T> {
  require guess.unit.size > 0, span.start <= guess.anchor <= span.end <= items.size
  proved require region.is_in_bounds()
  claim lies_in(items, result, span)

  fit(items, span, guess, tolerant(options, region.size()))
}

// The limits for aligning this many items, with as many errors as could still gain.
pub fn tolerant(options: Options, size: Size) -> Limits {
  Limits { options: Options { ..options, max_error_percent: 33 }, patience: patience_for(size) }
}

pub fn refit<T: Key + Copy>(
  items: [T],
  window: Span,
  region: Region<T>,
  guess: Guess<T>,
  options: Options,
) -> Region<T> {
  require guess.unit.size > 0, window.start <= guess.anchor <= window.end <= items.size
  proved require region.is_in_bounds()
  claim lies_in(items, result, window)

  fit(items, window, guess, Limits { options, patience: patience_for(region.size()) })
}

pub fn fit<T: Key + Copy>(items: [T], window: Span, guess: Guess<T>, limits: Limits) -> Region<T> {
  require guess.unit.size > 0, window.start <= guess.anchor <= window.end <= items.size
  claim lies_in(items, result, window)

  (unit, alignment) = align(items, window, guess.unit, guess.anchor, limits)
  describe(items, unit, gathered(items, unit, alignment))
}

// If what's between two exact copies begins as they do, an alignment takes that for the start of
// the second. This lists it all as insertions there.
fn gathered<T: Equal>(items: [T], unit: [T], take alignment: Alignment) -> Alignment {
  require alignment.start <= alignment.end <= items.size
  claim result.start == old alignment.start and result.end == old alignment.end

  Alignment { start, end, gaps } = take alignment
  is_pair = end - start == 2 * unit.size + gaps.size
    and gaps.all(gap => gap.kind is :inserted)
    and items[start..start + unit.size] == unit
    and items[end - unit.size..end] == unit
  if not is_pair { return Alignment { start, end, gaps } }
  between =
    List.filled_by(gaps.size, index => Gap { position: start + unit.size + index, kind: :inserted })
  Alignment { start, end, gaps: between }
}

// The more of a repeat there is, the longer the bad patch that's worth trying to cross. The time
// for each edit grows with this too, which is why it levels off.
pub fn patience_for(size: Size) -> Patience { min(3 + size.isqrt(), 24) }

// The unit as it goes on after this many of its repeated items.
pub fn rotated<T: Copy>(unit: [T], covered: Size) -> List<T> {
  require unit.size > 0
  claim result.size == unit.size

  phase = covered % unit.size
  unit[phase..] + unit[..phase]
}

// The region's own unit, anchored at its end.
pub fn unchanged<T: Copy>(region: Region<T>) -> Guess<T> {
  proved require region.is_in_bounds()
  claim result.unit.size > 0 and result.anchor == region.end

  Guess { unit: rotated(region.unit, region.covered()), anchor: region.end }
}

pub inline fn span_of<T>(region: Region<T>) -> Span {
  Span { start: region.start, end: region.end }
}

// Whether the region is true to the items, and inside the window.
pub spec fn lies_in<T: Equal + Copy>(items: [T], region: Region<T>, window: Span) -> Bool {
  region.is_sound(items) and window.start <= region.start and region.end <= window.end <= items.size
}
