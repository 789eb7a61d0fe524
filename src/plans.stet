// Finds the stretches of the tracks that would make the best split.
//
// It goes through the items once. For each position it keeps the best plan that's over by then, and
// the best whose last unit is another, so that any track can follow one of them.
import ./align { Span }
import ./options { Options }
import ./piece { Terms, part_charge }
import ./tracks { Track }
import ./units { unit_numbers }

// The items that a part would have, and the index of its track.
pub data Stretch { track: Size, span: Span }

pub spec fn Stretch.is_on<T>(self, tracks: [Track<T>]) -> Bool {
  @track < tracks.size
    and tracks[@track].start
      <= @span.start
      < @span.end
      <= tracks[@track].start + tracks[@track].marks.size
}

// `total` is the parts' scores, less the charge for each.
pub data Worth { total: i128 = 0, parts: Size = 0 }

// Whether parts that are over by `end` could be worth this.
spec fn Worth.fits(self, end: Int) -> Bool { @parts <= end and -2 * end <= @total <= end }

pub fn Worth.beats(self, other: Worth) -> Bool { (@total, other.parts) > (other.total, @parts) }

// The last stretch of a plan, the number of its unit, and what the whole plan is worth.
data Plan { last: Stretch, unit: Size, worth: Worth }

spec fn is_plan<T>(slot: Plan?, tracks: [Track<T>], end: Int) -> Bool {
  if slot is some(plan) { plan.last.is_on(tracks) and plan.worth.fits(end) }
}

data Leaders { best: Plan? = none, other: Plan? = none }

spec fn Leaders.are_plans<T>(self, tracks: [Track<T>], end: Int) -> Bool {
  is_plan(@best, tracks, end) and is_plan(@other, tracks, end)
}

// Whether each position from `origin` on has leaders that are over by then.
spec fn are_leaders<T>(leaders: [Leaders], tracks: [Track<T>], origin: Int) -> Bool {
  every i in 0..leaders.size { leaders[i].are_plans(tracks, origin + i) }
}

fn Leaders.before(self, unit: Size) -> Plan? {
  if @best?.unit == unit { @other } else { @best }
}

fn Leaders.offer(edit self, plan: Plan) {
  if @best is not some(best) or plan.worth.beats(best.worth) {
    @other = @before(plan.unit)
    @best = plan
  } else if best.unit != plan.unit
      and (@other is not some(other) or plan.worth.beats(other.worth)) {
    @other = plan
  }
}

// Where a part could start, and what the plan before it is worth.
data Opening { start: Size, before: Worth }

// A track that the search has got to. Each start before `next` is far enough back for a part, and
// the best of those are kept for a `first` part and for a `later` one.
data Cursor { track: Size, unit: Size, next: Size, first: Opening? = none, later: Opening? = none }

spec fn is_opening(slot: Opening?, first: Int, next: Int) -> Bool {
  if slot is some(opening) {
    first <= opening.start < next and opening.before.fits(opening.start)
  }
}

// Whether the cursor is on a track that has this position, and hasn't gone past it.
spec fn Cursor.is_at<T>(self, tracks: [Track<T>], origin: Int, position: Int) -> Bool {
  @track < tracks.size
    and origin <= tracks[@track].start <= @next <= position
    and position < tracks[@track].start + tracks[@track].marks.size
    and is_opening(@first, tracks[@track].start, @next)
    and is_opening(@later, tracks[@track].start, @next)
}

// Returns the best two or more stretches that each share items with `whole`, and what they're
// worth. The tracks are in the order of their starts.
pub fn best_plan<T: Key + Copy>(
  tracks: [Track<T>],
  whole: Span,
  terms: Terms,
  options: Options,
) -> (List<Stretch>, Worth)? {
  proved require every track in tracks { track.marks.size > 0 }
  claim never panics
  claim if result is some((stretches, _)) {
    every stretch in stretches { stretch.is_on(tracks) }
  }

  units = unit_numbers(tracks.map(track => track.unit))
  if units.all(unit => unit == 0) { return none }
  origin = try tracks.map(track => track.start).min()
  end = try tracks.map(track => track.end()).max()

  var leaders: List<Leaders> = [Leaders {}], cursors = List<Cursor>(), reached: Size = 0
  var best: Plan? = none
  leaders.reserve(max(end - origin, 0))
  for position in origin..end {
    invariant leaders.size == position - origin + 1 and are_leaders(leaders, tracks, origin)
    invariant is_plan(best, tracks, position)
    invariant every cursor in cursors { cursor.is_at(tracks, origin, position) }

    while tracks.get(reached) is some(track) and track.start == position {
      invariant every cursor in cursors { cursor.is_at(tracks, origin, position) }

      cursors.push(Cursor { track: reached, unit: units[reached], next: position })
      reached += 1
    }

    var latest = leaders[position - origin]
    for index in 0..cursors.size {
      invariant latest.are_plans(tracks, position + 1) and is_plan(best, tracks, position + 1)
      invariant every cursor in cursors { cursor.is_at(tracks, origin, position) }

      edit cursor = cursors[index]
      cursor.open_up_to(tracks, position, whole, leaders, origin, terms, options)
      track = tracks[cursor.track]
      if position < whole.start or not track.marks[position - track.start].is_match { continue }
      if cursor.closed(cursor.first, tracks, position, options) is some(plan) { latest.offer(plan) }
      plan = cursor.closed(cursor.later, tracks, position, options) else continue
      latest.offer(plan)
      if best is not some(earlier) or not earlier.worth.beats(plan.worth) { best = plan }
    }

    leaders.push(latest)
    cursors.retain(cursor => tracks[cursor.track].end() > position + 1)
  }

  var plan = try best
  worth = plan.worth
  var stretches: List<Stretch> = [plan.last]
  while plan.worth.parts > 1 {
    invariant plan.last.is_on(tracks) and every stretch in stretches { stretch.is_on(tracks) }

    plan = try leaders[plan.last.span.start - origin].before(plan.unit)
    stretches.push(plan.last)
  }

  (stretches.reversed(), worth)
}

// Takes in the starts from which a part could end at `last`. The leaders begin at `origin`.
fn Cursor.open_up_to<T>(
  edit self,
  tracks: [Track<T>],
  last: Size,
  whole: Span,
  leaders: [Leaders],
  origin: Size,
  terms: Terms,
  options: Options,
) {
  proved require @is_at(tracks, origin, last)
  proved require leaders.size > last - origin and are_leaders(leaders, tracks, origin)
  claim never panics
  claim @is_at(tracks, origin, last)

  track = tracks[@track]
  period = track.unit.size
  while last + 1 - @next >= period + options.min_score and @next < whole.end {
    start = @next
    if not terms.allow(track.stretch(start, last), period) { break }
    @next += 1
    if not track.marks[start - track.start].is_match { continue }
    keep_better(edit @first, Opening { start, before: Worth {} }, track)
    earlier = leaders[start - origin].before(@unit) else continue
    keep_better(edit @later, Opening { start, before: earlier.worth }, track)
  }
}

// Of two that tie, the earlier stays, since it leaves the part more of its score.
fn keep_better<T>(edit best: Opening?, opening: Opening, track: Track<T>) {
  proved require is_opening(best, track.start, opening.start) and opening.start < track.end()
  claim best == old best or best == opening

  if best is some(earlier) {
    gain = track.stretch(earlier.start, opening.start).gain() - 1
    if not opening.before.beats(Worth { ..earlier.before, total: earlier.before.total + gain }) {
      return
    }
  }

  best = opening
}

// The plan whose last part goes from the opening to the match at `last`, if that meets the options.
fn Cursor.closed<T>(
  self,
  opening: Opening?,
  tracks: [Track<T>],
  last: Size,
  options: Options,
) -> Plan? {
  proved require @track < tracks.size and last < tracks[@track].end()
  proved require is_opening(opening, tracks[@track].start, last)
  claim never panics
  claim is_plan(result, tracks, last + 1)

  track = tracks[@track]
  Opening { start, before } = try opening
  stretch = track.stretch(start, last)
  score = stretch.gain() - track.unit.size
  if score < options.min_score or not options.allows_edits(stretch.edits, stretch.size) {
    return none
  }

  Plan {
    last: Stretch { track: @track, span: Span { start, end: last + 1 } },
    unit: @unit,
    worth: Worth { total: before.total + score - part_charge, parts: before.parts + 1 },
  }
}
