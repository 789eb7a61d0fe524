// Proposes the units that a region could be split into, each lined up with some of the items.
import ./align { Progress, Span }
import ./describe { root_size }
import ./fit { rotated }
import ./options { Options }
import ./piece { part_copies }
import ./region { Region }
import ./runs { Run, find_runs }
import ./vote { Guess }

// How far an alignment has come when it gets to an item, and whether that item matches.
pub data Mark { covered: Size, edits: Size, is_match: Bool }

// A unit, and a mark for each item from `start` on. A part is a stretch of a track.
pub data Track<T> { unit: List<T>, start: Size, marks: List<Mark> }

pub fn Track.end(self) -> Int { @start + @marks.size }

// The stretch from the match at `first` to the one at `last`.
pub fn Track.stretch(self, first: Size, last: Size) -> Progress {
  (a, b) = (@marks[first - @start], @marks[last - @start])
  Progress { size: last + 1 - first, covered: b.covered + 1 - a.covered, edits: b.edits - a.edits }
}

// The unit as it goes on from `end`, which comes right after a match.
pub fn Track.guess_at<T: Copy>(self, end: Size) -> Guess<T> {
  Guess { unit: rotated(@unit, @marks[end - 1 - @start].covered + 1), anchor: end }
}

pub fn Track.is_exact(self) -> Bool { @marks.all(mark => mark.edits == 0 and mark.is_match) }

// Returns the region's own track and others in the room, in the order of their starts. There are
// none if it's clear that the region has only one unit.
pub fn find_tracks<T: Key + Copy>(
  items: [T],
  room: Span,
  region: Region<T>,
  options: Options,
) -> List<Track<T>> {
  // A part that's mostly outside the region still shows its first copies in this.
  margin = 2 * region.size()
  around = Span {
    start: max(region.start - margin, room.start),
    end: min(region.end + margin, room.end),
  }

  runs = exact_runs(items, around, region, options)
  var tracks = List<Track<T>>()
  if runs.is_empty() { return tracks }
  tracks.push(track_of(region))
  for run in runs {
    if run.end - run.start >= part_copies * region.period() { tracks.push(exact_track(items, run)) }
  }

  tracks.sort_by_int(track => track.start)
  tracks
}

// The exact repeats that share items with the region, and have the copies that a part needs.
fn exact_runs<T: Equal>(items: [T], span: Span, region: Region<T>, options: Options) -> List<Run> {
  // A shorter run could lie within the region's unit, and the region within a longer unit.
  longest = max(region.size() - region.period(), 0)
  wanted = Options {
    min_copies: part_copies,
    min_score: region.period(),
    max_period: min(options.max_period else longest, longest),
  }

  // A repeat is also found at multiples of its period.
  var runs = List<Run>(), seen = Set<Span>()
  for run in find_runs(items, span, wanted) {
    own = Span { start: run.start, end: run.end }
    if run.end <= region.start or region.end <= run.start or seen.has(own) { continue }
    seen.add(own)
    runs.push(Run { ..run, period: root_size(items[run.start..run.start + run.period]) })
  }

  runs
}

fn exact_track<T: Copy>(items: [T], run: Run) -> Track<T> {
  Track {
    unit: copy items[run.start..run.start + run.period],
    start: run.start,
    marks: List.filled_by(run.end - run.start, covered => Mark {
      covered,
      edits: 0,
      is_match: true,
    }),
  }
}

fn track_of<T: Copy>(region: Region<T>) -> Track<T> {
  // Each edit is first marked where it is, and the marks are then added up.
  var marks = List.filled(region.size(), Mark { covered: 1, edits: 0, is_match: true })
  var deleted = List.filled(region.size(), 0)
  for piece in region.copies {
    for step in piece.edits {
      index = step.position - region.start
      match step.change {
        :delete => deleted[index] += 1
        :substitute(_) => marks[index] = Mark { covered: 1, edits: 1, is_match: false }
        :insert(_) => marks[index] = Mark { covered: 0, edits: 1, is_match: false }
      }
    }
  }

  var covered: Size = 0, edits: Size = 0
  for index in 0..marks.size {
    own = marks[index]
    marks[index] = Mark { ..own, covered: covered + deleted[index], edits: edits + deleted[index] }
    covered += own.covered + deleted[index]
    edits += own.edits + deleted[index]
  }

  Track { unit: region.unit, start: region.start, marks }
}
