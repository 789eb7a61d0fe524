// A region that's being rearranged, and what it still has to meet when its ends move.
import ./align { Progress, Span, exact_limits, extend, progress_of }
import ./finish { is_finished }
import ./fit { rotated, span_of }
import ./grow { read_as }
import ./neighbors { short_parts }
import ./options { Options }
import ./region { Region, max_total }
import ./shortfall { falls_short }
import ./vote { Guess }

// A part has at least this many copies, and is this many times as long as the old region's unit.
pub const part_copies = 3

// What each part after the first has to add to the total score.
pub const part_charge = 3

// What a part has to meet beyond the options. A region that's no part has a `least_size` of zero.
// It stays inside its `fence`, since a neighbor that was split from it may have been left out.
pub data Terms { least_size: Size = 0, fence: Span = Span { start: 0, end: max_total } }

pub fn Terms.for_parts_of<T>(region: Region<T>) -> Terms {
  proved require region.is_in_bounds()

  Terms { least_size: part_copies * region.period() }
}

pub fn Terms.is_part(self) -> Bool { @least_size > 0 }

pub inline fn Terms.allow(self, stretch: Progress, period: Size) -> Bool {
  not @is_part() or (stretch.size >= @least_size and stretch.covered >= part_copies * period)
}

// Reads the span as a piece with these terms, if it meets them and the rules, apart from the
// minimum of copies.
pub fn Terms.read<T: Key + Copy>(
  self,
  items: [T],
  span: Span,
  guess: Guess<T>,
  options: Options,
) -> Piece<T>? {
  require guess.unit.size > 0, span.start <= guess.anchor <= span.end <= items.size
  claim never panics
  claim if result is some(piece) { piece.is_valid(items, options) and piece.is_in(span) }

  if not @fence.holds(span) { return none }
  region = try read_as(items, span, guess, options.any_repeat())
  if @allow(progress_of(region.copies), region.period()) {
    Piece { region, terms: self }
  } else {
    none
  }
}

// It `has_passed` if it's known to have enough copies of its own as it stands.
pub data Piece<T> { region: Region<T>, terms: Terms = Terms {}, has_passed: Bool = false }

// Whether it's a region that a minimum of two copies would allow.
pub spec fn Piece.is_valid<T: Key + Copy>(self, items: [T], options: Options) -> Bool {
  is_finished(items, @region, Options { ..options, min_copies: 2 })
}

pub spec fn Piece.is_in(self, span: Span) -> Bool {
  span.start <= @region.start and @region.end <= span.end
}

pub spec fn are_valid<T: Key + Copy>(pieces: [Piece<T>], items: [T], options: Options) -> Bool {
  every piece in pieces { piece.is_valid(items, options) }
}

pub spec fn are_ascending<T>(pieces: [Piece<T>]) -> Bool {
  every j in 0..pieces.size {
    every i in 0..j { pieces[i].region.end <= pieces[j].region.start }
  }
}

pub spec fn exact_total<T>(pieces: [Piece<T>]) -> Int {
  pieces.sum(piece => piece.region.exact_score())
}

pub fn total_score<T>(pieces: [Piece<T>]) -> i128 {
  proved require every piece in pieces { piece.region.is_in_bounds() }
  claim never panics
  claim result == exact_total(pieces) and -(1 << 110) <= result <= 1 << 110

  var total: i128 = 0
  for index, piece in pieces {
    invariant total == exact_total(pieces[..index])
      and -index * (1 << 56) <= total <= index * (1 << 56)

    total += piece.region.score()
  }

  total
}

// Whether a stretch of the piece's unit would be a repeat within the options, as far as its numbers
// show.
pub fn Piece.allows(self, stretch: Progress, options: Options) -> Bool {
  proved require @region.is_in_bounds()

  period = @region.period()
  @terms.allow(stretch, period)
    and stretch.covered >= 2 * period
    and stretch.gain() - period >= options.min_score
    and options.allows_edits(stretch.edits, stretch.size)
}

// How many of the items from `start` up to the piece match its unit, with no edit between.
pub fn Piece.matches_before<T: Equal + Copy>(self, items: [T], start: Size) -> Size {
  require start <= @region.start <= items.size
  proved require @region.is_in_bounds()
  claim result <= @region.start - start

  extend(items[start..@region.start], @region.unit, :backward, exact_limits).progress.size
}

// The same for those from the piece up to `end`.
pub fn Piece.matches_after<T: Equal + Copy>(self, items: [T], end: Size) -> Size {
  require @region.end <= end <= items.size
  proved require @region.is_in_bounds()
  claim result <= end - @region.end

  onward = rotated(@region.unit, @region.covered())
  extend(items[@region.end..end], onward, :forward, exact_limits).progress.size
}

// The piece on other items, if it meets the rules there. It stops `ahead` of its repeated unit's
// items after where it does now.
pub fn Piece.moved<T: Key + Copy>(
  self,
  items: [T],
  span: Span,
  ahead: Int,
  options: Options,
) -> Piece<T>? {
  require span.end <= items.size, -4 * max_total <= ahead <= 4 * max_total
  proved require @is_valid(items, options)
  claim never panics
  claim if result is some(piece) { piece.is_valid(items, options) and piece.is_in(span) }

  if span.start == @region.start and span.end == @region.end { return self }
  phase = (@region.covered() + ahead).floor_mod(@region.period())
  guess = Guess { unit: rotated(@region.unit, phase), anchor: span.end }
  @terms.read(items, span, guess, options)
}

// The piece with a fence where it starts or ends, if it's a part.
pub fn Piece.fenced(take self, at_start: Bool, at_end: Bool) -> Piece<T> {
  proved require @region.start <= @region.end
  claim identical(result.region, old @region)

  if not @terms.is_part() { return self }
  fence = Span {
    start: if at_start { @region.start } else { min(@terms.fence.start, @region.start) },
    end: if at_end { @region.end } else { max(@terms.fence.end, @region.end) },
  }

  Piece { region: take @region, terms: Terms { ..@terms, fence } }
}

// The part of the room around the piece that's inside its fence.
pub fn Piece.within_fence(self, room: Span) -> Span {
  proved require @is_in(room) and @region.start <= @region.end
  claim @is_in(result) and room.holds(result)

  Span {
    start: max(room.start, min(@terms.fence.start, @region.start)),
    end: min(room.end, max(@terms.fence.end, @region.end)),
  }
}

// Whether the piece has enough copies of its own.
pub fn Piece.has_copies<T: Key + Copy>(self, items: [T], options: Options) -> Bool {
  proved require @is_valid(items, options)
  claim never panics
  claim if result { is_finished(items, @region, options) }

  not falls_short(@region, options)
    and (@has_passed or short_parts(items, @region, [], options) is none)
}
