// Proposes the units that a region could be split into, each lined up with some of the items.
import ./align { Progress, Span }
import ./fit { fit, rotated, span_of, tolerant, unchanged }
import ./grow { read_roughly }
import ./hints { exact_runs, longest_unit, recurrences }
import ./options { Options }
import ./piece { part_copies }
import ./region { Region, edit_cost }
import ./runs { Run }
import ./units { is_same_unit }
import ./vote { Guess }

// How far an alignment has come when it gets to an item, and whether that item matches.
pub data Mark { covered: Size, edits: Size, is_match: Bool }

// A unit, and a mark for each item from `start` on. A part is a stretch of a track.
pub data Track<T> { unit: List<T>, start: Size, marks: List<Mark> }

pub fn Track.end(self) -> Int { @start + @marks.size }

// The stretch from the match at `first` to the one at `last`.
pub fn Track.stretch(self, first: Size, last: Size) -> Progress {
  (a, b) = (@marks[first - @start], @marks[last - @start])
  Progress { size: last + 1 - first, covered: b.covered + 1 - a.covered, edits: b.edits - a.edits }
}

// The score of a span that begins and ends with a match.
pub fn Track.score_in(self, span: Span) -> Int {
  @stretch(span.start, span.end - 1).gain() - @unit.size
}

// The unit as it goes on from `end`, which comes right after a match.
pub fn Track.guess_at<T: Copy>(self, end: Size) -> Guess<T> {
  Guess { unit: rotated(@unit, @marks[end - 1 - @start].covered + 1), anchor: end }
}

// What the item adds to the track's gain, counting any deletions just after it.
fn Track.gain_at(self, position: Size) -> Int {
  mark = @marks[position - @start]
  1 - edit_cost * ((@marks.get(position + 1 - @start) else mark).edits - mark.edits)
}

pub fn Track.is_exact(self) -> Bool { @marks.all(mark => mark.edits == 0 and mark.is_match) }

// Returns the region's own track and others in the room, in the order of their starts. There are
// none if it's clear that the region has only one unit.
pub fn find_tracks<T: Key + Copy>(
  items: [T],
  room: Span,
  region: Region<T>,
  options: Options,
) -> List<Track<T>> {
  // A part that's mostly outside the region still shows its first copies in this.
  around = padded(span_of(region), 2 * region.size(), room)
  var runs = exact_runs(items, around, region, options)
  echoes = recurrences(region)
  if echoes.is_empty() and runs.all(run => is_same_unit(unit_of(items, run), region.unit)) {
    return []
  }

  var tracks: List<Track<T>> = [track_of(region)], cover = Cover.new(around)
  cover.add(tracks[0], span_of(region), is_other: false)
  runs.sort_by_int(run => run.start - run.end)
  for run in runs {
    span = Span { start: run.start, end: run.end }
    if span.size() >= part_copies * region.period() { tracks.push(exact_track(items, run)) }
    if cover.is_close_in(span) { continue }
    guess = Guess { unit: copy items[run.end - run.period..run.end], anchor: run.end }
    if cover.grow(items, span, guess, longest_unit(region, options), options) is some(track) {
      tracks.push(track)
    }
  }

  for echo in echoes {
    if cover.is_other[echo.start - around.start] { continue }
    span = padded(echo, 2 * echo.size(), around)
    guess = Guess { unit: copy items[echo.start..echo.end], anchor: echo.end }
    if cover.grow(items, span, guess, longest_unit(region, options), options) is some(track) {
      tracks.push(track)
    }
  }

  tracks.sort_by_int(track => track.start)
  tracks
}

inline fn unit_of<T>(items: [T], run: Run) -> [T] { items[run.start..run.start + run.period] }

fn padded(span: Span, margin: Size, limit: Span) -> Span {
  Span { start: max(span.start - margin, limit.start), end: min(span.end + margin, limit.end) }
}

// For each item in the span, what it gains in the best track so far, and whether that `is_other`
// than the region's own. A similar unit could go on through the whole region, so a track is only
// followed for as long as it does better than this.
type Cover { span: Span, gains: List<Int>, is_other: List<Bool> }

fn Cover.new(span: Span) -> Cover {
  Cover { span, gains: List.filled(span.size(), 0), is_other: List.filled(span.size(), false) }
}

fn Cover.add<T>(edit self, track: Track<T>, span: Span, is_other: Bool) {
  for position in span.start..span.end {
    @gains[position - @span.start] = track.gain_at(position)
    @is_other[position - @span.start] = is_other
  }
}

// Whether the items are within one edit of a track that's known.
fn Cover.is_close_in(self, span: Span) -> Bool {
  @gains[span.start - @span.start..span.end - @span.start].sum() >= span.size() - edit_cost
}

// Where a track does best against the cover, and by how much.
data Lead { span: Span, gain: Int }

fn Cover.lead_of<T>(self, track: Track<T>) -> Lead {
  var best = Lead { span: Span { start: track.start, end: track.start }, gain: 0 }
  var start = track.start, gain = 0
  for position in track.start..track.end() {
    gain += track.gain_at(position) - @gains[position - @span.start]
    if gain <= 0 {
      start = position + 1
      gain = 0
    } else if gain > best.gain {
      best = Lead { span: Span { start, end: position + 1 }, gain }
    }
  }

  best
}

// Lets the copies in the span vote, follows their unit twice as far on each side, and starts over
// from where it leads. Returns the track, if it leads anywhere.
fn Cover.grow<T: Key + Copy>(
  edit self,
  items: [T],
  first: Span,
  take hint: Guess<T>,
  longest: Size,
  options: Options,
) -> Track<T>? {
  var best: Track<T>? = none, lead = Lead { span: first, gain: 0 }, guess = hint
  loop {
    voted = read_roughly(items, lead.span, guess, options)
    if voted.period() > longest { break }
    zone = padded(lead.span, max(2 * lead.span.size(), part_copies * voted.period()), @span)
    track = track_of(fit(items, zone, unchanged(voted), tolerant(options, zone.size())))
    next = @lead_of(track)
    if next.gain <= lead.gain { break }
    is_growing = 4 * next.span.size() > 5 * lead.span.size()
    guess = track.guess_at(next.span.end)
    best = track
    lead = next
    if not is_growing { break }
  }

  track = try take best
  @add(track, lead.span, is_other: true)
  track
}

fn exact_track<T: Copy>(items: [T], run: Run) -> Track<T> {
  Track {
    unit: copy unit_of(items, run),
    start: run.start,
    marks: List.filled_by(run.end - run.start, covered => Mark {
      covered,
      edits: 0,
      is_match: true,
    }),
  }
}

fn track_of<T: Copy>(region: Region<T>) -> Track<T> {
  // Each edit is first marked where it is, and the marks are then added up.
  var marks = List.filled(region.size(), Mark { covered: 1, edits: 0, is_match: true })
  var deleted = List.filled(region.size(), 0)
  for piece in region.copies {
    for step in piece.edits {
      index = step.position - region.start
      match step.change {
        :delete => deleted[index] += 1
        :substitute(_) => marks[index] = Mark { covered: 1, edits: 1, is_match: false }
        :insert(_) => marks[index] = Mark { covered: 0, edits: 1, is_match: false }
      }
    }
  }

  var covered: Size = 0, edits: Size = 0
  for index in 0..marks.size {
    own = marks[index]
    marks[index] = Mark { ..own, covered: covered + deleted[index], edits: edits + deleted[index] }
    covered += own.covered + deleted[index]
    edits += own.edits + deleted[index]
  }

  Track { unit: region.unit, start: region.start, marks }
}
