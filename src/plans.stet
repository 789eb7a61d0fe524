// Finds the stretches of the tracks that would make the best split.
//
// It goes through the items once. For each position it keeps the best plan that's over by then, and
// the best whose last unit is another, so that any track can follow one of them.
import ./align { Span }
import ./options { Options }
import ./piece { Terms, part_charge }
import ./tracks { Track }
import ./units { unit_numbers }

// The items that a part would have, and the index of its track.
pub data Stretch { track: Size, span: Span }

// `total` is the parts' scores, less the charge for each.
pub data Worth { total: Int = 0, parts: Size = 0 }

pub fn Worth.beats(self, other: Worth) -> Bool { (@total, other.parts) > (other.total, @parts) }

// The last stretch of a plan, the number of its unit, and what the whole plan is worth.
data Plan { last: Stretch, unit: Size, worth: Worth }

data Leaders { best: Plan? = none, other: Plan? = none }

fn Leaders.before(self, unit: Size) -> Plan? {
  if @best?.unit == unit { @other } else { @best }
}

fn Leaders.offer(edit self, plan: Plan) {
  if @best is not some(best) or plan.worth.beats(best.worth) {
    @other = @before(plan.unit)
    @best = plan
  } else if best.unit != plan.unit
      and (@other is not some(other) or plan.worth.beats(other.worth)) {
    @other = plan
  }
}

// Where a part could start, and what the plan before it is worth.
data Opening { start: Size, before: Worth }

// A track that the search has got to. Each start before `next` is far enough back for a part, and
// the best of those are kept for a `first` part and for a `later` one.
data Cursor { track: Size, unit: Size, next: Size, first: Opening? = none, later: Opening? = none }

// Returns the best two or more stretches that each share items with `whole`, and what they're
// worth. The tracks are in the order of their starts.
pub fn best_plan<T: Key + Copy>(
  tracks: [Track<T>],
  whole: Span,
  terms: Terms,
  options: Options,
) -> (List<Stretch>, Worth)? {
  units = unit_numbers(tracks.map(track => track.unit))
  if units.all(unit => unit == 0) { return none }
  origin = tracks[0].start
  end = try tracks.map(track => track.end()).max()

  var leaders: List<Leaders> = [Leaders {}], cursors = List<Cursor>(), reached: Size = 0
  var best: Plan? = none
  for position in origin..end {
    while tracks.get(reached)?.start == position {
      cursors.push(Cursor { track: reached, unit: units[reached], next: position })
      reached += 1
    }

    var latest = leaders[position - origin]
    for edit cursor in cursors {
      track = tracks[cursor.track]
      cursor.open_up_to(track, position, whole, leaders[track.start - origin..], terms, options)
      if position < whole.start or not track.marks[position - track.start].is_match { continue }
      if cursor.closed(cursor.first, track, position, options) is some(plan) { latest.offer(plan) }
      plan = cursor.closed(cursor.later, track, position, options) else continue
      latest.offer(plan)
      if best is not some(earlier) or not earlier.worth.beats(plan.worth) { best = plan }
    }

    leaders.push(latest)
    cursors.retain(cursor => tracks[cursor.track].end() > position + 1)
  }

  var plan = try best
  worth = plan.worth
  var stretches: List<Stretch> = [plan.last]
  while plan.worth.parts > 1 {
    plan = try leaders[plan.last.span.start - origin].before(plan.unit)
    stretches.push(plan.last)
  }

  stretches.reverse()
  (stretches, worth)
}

// Takes in the starts from which a part could end at `last`. The leaders begin with the track.
fn Cursor.open_up_to<T>(
  edit self,
  track: Track<T>,
  last: Size,
  whole: Span,
  leaders: [Leaders],
  terms: Terms,
  options: Options,
) {
  period = track.unit.size
  while @next < min(last + 1 - period - options.min_score + 1, whole.end) {
    start = @next
    if not terms.allow(track.stretch(start, last), period) { break }
    @next += 1
    if not track.marks[start - track.start].is_match { continue }
    keep_better(edit @first, Opening { start, before: Worth {} }, track)
    earlier = leaders[start - track.start].before(@unit) else continue
    keep_better(edit @later, Opening { start, before: earlier.worth }, track)
  }
}

// Of two that tie, the earlier stays, since it leaves the part more of its score.
fn keep_better<T>(edit best: Opening?, opening: Opening, track: Track<T>) {
  if best is some(earlier) {
    gain = track.stretch(earlier.start, opening.start).gain() - 1
    if not opening.before.beats(Worth { ..earlier.before, total: earlier.before.total + gain }) {
      return
    }
  }

  best = opening
}

// The plan whose last part goes from the opening to the match at `last`, if that meets the options.
fn Cursor.closed<T>(
  self,
  opening: Opening?,
  track: Track<T>,
  last: Size,
  options: Options,
) -> Plan? {
  Opening { start, before } = try opening
  stretch = track.stretch(start, last)
  score = stretch.gain() - track.unit.size
  if score < options.min_score or not options.allows_edits(stretch.edits, stretch.size) {
    return none
  }

  Plan {
    last: Stretch { track: @track, span: Span { start, end: last + 1 } },
    unit: @unit,
    worth: Worth { total: before.total + score - part_charge, parts: before.parts + 1 },
  }
}
