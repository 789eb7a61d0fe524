// Proposes the units that a region could be split into, each lined up with some of the items.
import ./align { Progress, Span }
import ./fit { fit, lies_in, rotated, span_of, tolerant, unchanged }
import ./grow { read_roughly }
import ./hints { exact_runs, longest_unit, recurrences }
import ./options { Options }
import ./piece { part_copies }
import ./region { Region, edit_cost, max_total }
import ./runs { Run }
import ./units { is_same_unit }
import ./vote { Guess }

// How far an alignment has come when it gets to an item, and whether that item matches.
pub data Mark { covered: Size, edits: Size, is_match: Bool }
  where covered <= max_total and edits <= max_total

// A unit, and a mark for each item from `start` on. A part is a stretch of a track.
pub type Track<T> {
  pub readonly unit: List<T>,
  pub readonly start: Size,
  pub readonly marks: List<Mark>,
}
  claim @unit.size > 0 and @start + @marks.size <= max_total
  claim every j in 0..@marks.size {
    every i in 0..j {
      @marks[i].covered <= @marks[j].covered and @marks[i].edits <= @marks[j].edits
    }
  }

pub fn Track.span(self) -> Span { Span { start: @start, end: @start + @marks.size } }

pub fn Track.end(self) -> Size { @start + @marks.size }

// The stretch from the match at `first` to the one at `last`.
pub fn Track.stretch(self, first: Size, last: Size) -> Progress {
  require @start <= first <= last < @end()
  claim result.size == last + 1 - first and result.edits <= max_total

  (a, b) = (@marks[first - @start], @marks[last - @start])
  Progress { size: last + 1 - first, covered: b.covered + 1 - a.covered, edits: b.edits - a.edits }
}

// The score of a span that begins and ends with a match.
pub fn Track.score_in(self, span: Span) -> Int {
  require span.start < span.end, @span().holds(span)

  @stretch(span.start, span.end - 1).gain() - @unit.size
}

// The unit as it goes on from `end`, which comes right after a match.
pub fn Track.guess_at<T: Copy>(self, end: Size) -> Guess<T> {
  require @start < end <= @end()
  claim result.unit.size > 0 and result.anchor == end

  Guess { unit: rotated(@unit, @marks[end - 1 - @start].covered + 1), anchor: end }
}

type Gain = Int where -edit_cost * max_total <= it <= 1

// What the item adds to the track's gain, counting any deletions just after it.
fn Track.gain_at(self, position: Size) -> Gain {
  require @start <= position < @end()

  mark = @marks[position - @start]
  1 - edit_cost * ((@marks.get(position + 1 - @start) else mark).edits - mark.edits)
}

pub fn Track.is_exact(self) -> Bool { @marks.all(mark => mark.edits == 0 and mark.is_match) }

pub spec fn are_tracks<T>(tracks: [Track<T>], item_count: Int) -> Bool {
  every track in tracks {
    track.marks.size > 0 and track.start + track.marks.size <= item_count
  }
}

// Returns the region's own track and others in the room, in the order of their starts. There are
// none if it's clear that the region has only one unit.
pub fn find_tracks<T: Key + Copy>(
  items: [T],
  room: Span,
  region: Region<T>,
  options: Options,
) -> List<Track<T>> {
  proved require lies_in(items, region, room) and region.start < region.end
  claim never panics
  claim are_tracks(result, items.size)

  // A part that's mostly outside the region still shows its first copies in this.
  around = padded(span_of(region), 2 * region.size(), room)
  var runs = exact_runs(items, around, region, options)
  echoes = recurrences(region)
  if echoes.is_empty() and runs.all(run => is_same_unit(unit_of(items, run), region.unit)) {
    return []
  }

  var tracks: List<Track<T>> = [track_of(region)], cover = Cover.new(around)
  cover.add(tracks[0], span_of(region), is_other: false)
  runs.sort_by_int(run => run.start - run.end)
  for run in runs {
    invariant cover.span == around and are_tracks(tracks, items.size)

    span = Span { start: run.start, end: run.end }
    if span.size() >= part_copies * region.period() { tracks.push(exact_track(items, run)) }
    if cover.is_close_in(span) { continue }
    guess = Guess { unit: copy items[run.end - run.period..run.end], anchor: run.end }
    if cover.grow(items, span, guess, longest_unit(region, options), options) is some(track) {
      tracks.push(track)
    }
  }

  for echo in echoes {
    invariant cover.span == around and are_tracks(tracks, items.size)

    if cover.is_other[echo.start - around.start] { continue }
    span = padded(echo, 2 * echo.size(), around)
    guess = Guess { unit: copy items[echo.start..echo.end], anchor: echo.end }
    if cover.grow(items, span, guess, longest_unit(region, options), options) is some(track) {
      tracks.push(track)
    }
  }

  tracks.sort_by_int(track => track.start)
  tracks
}

inline fn unit_of<T>(items: [T], run: Run) -> [T] { items[run.start..run.start + run.period] }

fn padded(span: Span, margin: Size, limit: Span) -> Span {
  require limit.holds(span)
  claim limit.holds(result) and result.holds(span)

  Span { start: max(span.start - margin, limit.start), end: min(span.end + margin, limit.end) }
}

// For each item in the span, what it gains in the best track so far, and whether that `is_other`
// than the region's own. A similar unit could go on through the whole region, so a track is only
// followed for as long as it does better than this.
type Cover { span: Span, gains: List<Gain>, is_other: List<Bool> }
  where gains.size == span.end - span.start and is_other.size == gains.size

fn Cover.new(span: Span) -> Cover {
  Cover {
    span,
    gains: List<Gain>.filled(span.size(), 0),
    is_other: List.filled(span.size(), false),
  }
}

fn Cover.add<T>(edit self, track: Track<T>, span: Span, is_other: Bool) {
  require @span.holds(span), track.span().holds(span)
  claim @span == old @span

  for position in span.start..span.end {
    @gains[position - @span.start] = track.gain_at(position)
    @is_other[position - @span.start] = is_other
  }
}

// Whether the items are within one edit of a track that's known.
fn Cover.is_close_in(self, span: Span) -> Bool {
  require @span.holds(span)

  @gains[span.start - @span.start..span.end - @span.start].sum(gain => i128(gain))
    >= span.size() - edit_cost
}

// Where a track does best against the cover, and by how much.
data Lead { span: Span, gain: i128 }

fn Cover.lead_of<T>(self, track: Track<T>) -> Lead {
  require @span.holds(track.span())
  claim track.span().holds(result.span) and (result.gain <= 0 or result.span.size() > 0)

  var best = Lead { span: Span { start: track.start, end: track.start }, gain: 0 }
  var start = track.start, gain: i128 = 0
  for position in track.start..track.end() {
    invariant track.start <= start <= position and 0 <= gain <= (position - start) * (1 << 56)
    invariant track.span().holds(best.span) and (best.gain <= 0 or best.span.size() > 0)

    gain += track.gain_at(position) - @gains[position - @span.start]
    if gain <= 0 {
      start = position + 1
      gain = 0
    } else if gain > best.gain {
      best = Lead { span: Span { start, end: position + 1 }, gain }
    }
  }

  best
}

// Lets the copies in the span vote, follows their unit twice as far on each side, and starts over
// from where it leads. Returns the track, if it leads anywhere.
fn Cover.grow<T: Key + Copy>(
  edit self,
  items: [T],
  first: Span,
  take hint: Guess<T>,
  longest: Size,
  options: Options,
) -> Track<T>? {
  require @span.holds(first), @span.end <= items.size
  require hint.unit.size > 0, first.start <= hint.anchor <= first.end
  claim never panics
  claim @span == old @span
  claim if result is some(track) { track.marks.size > 0 and track.end() <= items.size }

  var best: Track<T>? = none, lead = Lead { span: first, gain: 0 }, guess = hint
  loop {
    invariant @span.holds(lead.span) and lead.gain >= 0
    invariant guess.unit.size > 0 and lead.span.start <= guess.anchor <= lead.span.end
    invariant if best is some(track) {
      track.marks.size > 0 and track.end() <= items.size and track.span().holds(lead.span)
    }

    voted = read_roughly(items, lead.span, guess, options)
    if voted.period() > longest { break }
    zone = padded(lead.span, max(2 * lead.span.size(), part_copies * voted.period()), @span)
    track = track_of(fit(items, zone, unchanged(voted), tolerant(options, zone.size())))
    next = @lead_of(track)
    if next.gain <= lead.gain { break }
    is_growing = 4 * next.span.size() > 5 * lead.span.size()
    guess = track.guess_at(next.span.end)
    best = track
    lead = next
    if not is_growing { break }
  }

  track = try take best
  @add(track, lead.span, is_other: true)
  track
}

fn exact_track<T: Copy>(items: [T], run: Run) -> Track<T> {
  require 0 < run.period <= run.end - run.start, run.end <= items.size
  claim result.start == run.start and result.end() == run.end

  Track {
    unit: copy unit_of(items, run),
    start: run.start,
    marks: List.filled_by(run.end - run.start, covered => Mark {
      covered,
      edits: 0,
      is_match: true,
    }),
  }
}

fn track_of<T: Copy>(region: Region<T>) -> Track<T> {
  proved require region.is_in_bounds()
  claim never panics
  claim result.start == region.start and result.end() == region.end

  steps = region.copies.flat_map(piece => piece.edits)
  var marks = List<Mark>(), covered: Size = 0, edits: Size = 0
  marks.reserve(region.size())
  for position in region.start..region.end {
    invariant marks.size == position - region.start
      and edits <= steps.size
      and covered <= marks.size + edits
    invariant every mark in marks { mark.covered <= covered and mark.edits <= edits }

    while steps.get(edits) is some(step) and step.position == position and step.change is :delete {
      covered += 1
      edits += 1
    }

    is_match = steps.get(edits)?.position != position
    marks.push(Mark { covered, edits, is_match })
    if is_match or steps[edits].change is not :insert(_) { covered += 1 }
    if not is_match { edits += 1 }
  }

  Track { unit: region.unit, start: region.start, marks }
}
