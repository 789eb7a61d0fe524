// Aligns items against a unit that wraps around.
//
// A path through the alignment is on a diagonal, which is how far it has moved in the unit less how
// far it has moved in the items, modulo the period. For each number of edits in turn, a front holds
// the path that gets furthest on each diagonal. Paths that fall well behind are dropped, so the
// work depends on the items and edits that are passed, and hardly on the period.
import ./describe { Alignment, Gap, GapKind }
import ./options { Options }
import ./region { UnitCopy, edit_cost, max_total }

// The positions in `start..end`.
pub data Span { start: Size, end: Size } where start <= end

pub fn Span.size(self) -> Size { @end - @start }

pub fn Span.holds(self, other: Span) -> Bool { @start <= other.start and other.end <= @end }

pub type Direction = forward | backward

// How far a path has come: `size` of the items against `covered` of the repeated unit's.
pub data Progress { size: Size = 0, covered: Size = 0, edits: Size = 0 }

pub fn Progress.gain(self) -> Int { @size - edit_cost * @edits }

pub fn Progress.is_under(self, limit: Int) -> Bool {
  @size <= limit and @covered <= limit and @edits <= limit
}

// Whether this is as far as a path could get from `known`, through this many items. One with more
// edits would be hopeless.
pub spec fn Progress.can_follow(self, known: Progress, item_count: Int) -> Bool {
  known.size <= @size <= known.size + item_count
    and known.edits <= @edits <= known.edits + known.size + item_count + 256
    and known.covered <= @covered <= known.covered + item_count + @edits - known.edits
}

pub fn Progress.less(self, piece: Progress) -> Progress {
  require piece.size <= @size, piece.covered <= @covered, piece.edits <= @edits

  Progress {
    size: @size - piece.size,
    covered: @covered - piece.covered,
    edits: @edits - piece.edits,
  }
}

pub fn progress_of<T>(copies: [UnitCopy<T>]) -> Progress {
  proved require every piece in copies { piece.start <= piece.end }
  proved require copies.sum(piece => piece.end - piece.start) <= max_total
  proved require copies.sum(piece => piece.covers) <= max_total
  proved require copies.sum(piece => piece.edits.size) <= max_total

  Progress {
    size: copies.sum(piece => piece.end - piece.start),
    covered: copies.sum(piece => piece.covers),
    edits: copies.sum(piece => piece.edits.size),
  }
}

// How many edits a path may fall behind the best one, or exceed the error limit by, before it's
// dropped.
pub type Patience = Size where it <= 255

pub data Limits { options: Options, patience: Patience, reach: Reach = :eager }

// These stop at the first edit.
pub const exact_limits = Limits { options: Options { max_error_percent: 0 }, patience: 0 }

// An eager extension goes on as long as that doesn't lower its gain, and the others have to raise
// it. A cautious one also can't spend the errors that the known part has to spare, so it doesn't
// get far into a neighbor. A whole one ignores the gain, and looks for the fewest edits that take
// in all the items, counting one for each that it doesn't reach.
pub type Reach = eager | gainful | cautious | whole

// The gaps' positions count from where the extension began.
pub data Extension { progress: Progress, gaps: List<Gap> }

// Paths share their gaps, as a tree in which each gap links to the one before it.
data Link { gap: Gap, previous: Size? }
data Path { size: Size, covered: Size, last_link: Size? }

// Whether each link leads to an earlier one, and each gap is among the items.
spec fn are_linked(links: [Link], item_count: Int) -> Bool {
  every i in 0..links.size {
    links[i].gap.position <= item_count and (links[i].previous else -1) < i
  }
}

// Whether each path is among the items, and is no further ahead in the unit than its edits allow.
spec fn are_within(front: [Path?], item_count: Int, edits: Int, link_count: Int) -> Bool {
  every slot in front {
    if slot is some(path) {
      path.size <= item_count
        and path.covered <= path.size + edits
        and (path.last_link else -1) < link_count
    }
  }
}

// Finds the stretch of a window that best fits a unit, given a position `anchor` near the stretch's
// end at which a copy would begin. Returns the unit too, rotated to begin where the stretch does.
pub fn align<T: Equal + Copy>(
  items: [T],
  window: Span,
  unit: [T],
  anchor: Size,
  limits: Limits,
) -> (List<T>, Alignment) {
  claim never panics
  claim result.0.size == unit.size and window.start <= result.1.start <= result.1.end <= window.end
  require unit.size > 0, window.start <= anchor <= window.end <= items.size

  back = extend(items[window.start..anchor], unit, :backward, limits).progress
  var start = anchor - back.size, phase = (-back.covered).floor_mod(unit.size)

  // A region begins with a match. This only moves if nothing before the anchor matched.
  while start < window.end and items[start] != unit[phase] {
    start += 1
    phase = (phase + 1) % unit.size
  }

  rotated = unit[phase..] + unit[..phase]
  ahead = extend(items[start..window.end], rotated, :forward, limits)
  gaps = ahead.gaps.map(gap => Gap { ..gap, position: start + gap.position })
  (rotated, Alignment { start, end: start + ahead.progress.size, gaps })
}

// Follows the repeated unit into the items, from the front of both or from the back of both. Of the
// paths that end with a match and meet the error limit, it returns the one with the highest gain,
// though any that has two copies and enough score comes first. `known` counts toward those tests,
// and is included in the result.
pub fn extend<T: Equal>(
  items: [T],
  unit: [T],
  direction: Direction,
  limits: Limits,
  known: Progress = Progress {},
) -> Extension {
  require unit.size > 0, known.is_under(4 * max_total)
  claim never panics
  claim result.progress.can_follow(known, items.size)
  claim every gap in result.gaps { gap.position <= items.size }

  var links = List<Link>(), next = List<Path?>()
  var front: List<Path?> = [Path { size: 0, covered: 0, last_link: none }]
  var best = known, best_link: Size? = none, top_gain = known.gain(), edits = known.edits
  loop {
    invariant known.edits <= edits <= known.edits + known.size + items.size + 256
    invariant are_within(front, items.size, edits - known.edits, links.size)

    for index in 0..front.size {
      invariant are_within(front, items.size, edits - known.edits, links.size)
      invariant edits < known.edits + known.size + items.size + 256
        or every i in 0..index { front[i] is none }

      edit slot = front[index]
      edit path = slot else continue
      matched = count_matches(items, unit, direction, path)
      path.size += matched
      path.covered += matched
      progress = Progress {
        size: known.size + path.size,
        covered: known.covered + path.covered,
        edits,
      }

      top_gain = max(top_gain, progress.gain())
      if matched > 0 and is_better(progress, best, unit.size, limits) {
        best = progress
        best_link = path.last_link
      }

      if is_hopeless(progress, known, top_gain, limits) { slot = none }
    }

    first = front.find_where(path => path is not none) else break
    last = front.find_last_where(path => path is not none) else break
    add_edit(
      front[first..last + 1],
      unit.size,
      items.size,
      edit next,
      edit links,
      proof_only(edits - known.edits),
    )
    swap(edit front, edit next)
    edits += 1
  }

  Extension { progress: best, gaps: gaps_up_to(links, best_link) }
}

// A run of matches that takes a path as far as `end`.
pub data Stride { end: Progress, matched: Size }
  where matched <= end.size and matched <= end.covered

// Follows the repeated unit into the items as `extend` does. For each number of edits in turn, it
// returns the last matches of the path that gets furthest, if that's further than with fewer.
pub fn strides<T: Equal>(
  items: [T],
  unit: [T],
  direction: Direction,
  limits: Limits,
) -> List<Stride> {
  require unit.size > 0
  claim never panics
  claim every stride in result { stride.end.can_follow(Progress {}, items.size) }

  var links = List<Link>(), next = List<Path?>(), found = List<Stride>()
  var front: List<Path?> = [Path { size: 0, covered: 0, last_link: none }]
  var best = Stride { end: Progress {}, matched: 0 }, top_gain = 0, edits: Size = 0
  loop {
    invariant edits <= items.size + 256 and 0 <= top_gain <= items.size
    invariant best.end.can_follow(Progress {}, items.size)
    invariant are_linked(links, items.size) and are_within(front, items.size, edits, links.size)

    for index in 0..front.size {
      invariant best.end.can_follow(Progress {}, items.size) and 0 <= top_gain <= items.size
      invariant are_within(front, items.size, edits, links.size)
      invariant edits < items.size + 256 or every i in 0..index { front[i] is none }

      edit slot = front[index]
      edit path = slot else continue
      matched = count_matches(items, unit, direction, path)
      path.size += matched
      path.covered += matched
      end = Progress { size: path.size, covered: path.covered, edits }
      top_gain = max(top_gain, end.gain())
      if matched > 0 and end.size > best.end.size { best = Stride { end, matched } }
      if is_hopeless(end, Progress {}, top_gain, limits) { slot = none }
    }

    if best.end.edits == edits { found.push(best) }
    first = front.find_where(path => path is not none) else break
    last = front.find_last_where(path => path is not none) else break
    add_edit(
      front[first..last + 1],
      unit.size,
      items.size,
      edit next,
      edit links,
      proof_only(edits),
    )
    swap(edit front, edit next)
    edits += 1
  }

  found
}

fn count_matches<T: Equal>(items: [T], unit: [T], direction: Direction, path: Path) -> Size {
  require unit.size > 0, path.size <= items.size
  claim path.size + result <= items.size

  var position = path.size, offset = path.covered % unit.size
  while position < items.size and nth(items, position, direction) == nth(unit, offset, direction) {
    position += 1
    offset = if offset + 1 == unit.size { 0 } else { offset + 1 }
  }

  position - path.size
}

pub inline fn nth<T>(items: [T], index: Size, direction: Direction) -> read T {
  items[if direction is :forward { index } else { items.size - 1 - index }]
}

inline fn is_better(progress: Progress, best: Progress, period: Size, limits: Limits) -> Bool {
  if limits.reach is :whole {
    return progress.size - progress.edits > best.size - best.edits
  }

  options = limits.options
  wins_tie = limits.reach is :eager and progress.size > best.size
  options.allows_edits(progress.edits, progress.size)
    and (is_enough(progress, period, options), progress.gain(), wins_tie)
      > (is_enough(best, period, options), best.gain(), false)
}

fn is_enough(progress: Progress, period: Size, options: Options) -> Bool {
  progress.gain() - period >= options.min_score and progress.covered >= 2 * period
}

inline fn is_hopeless(progress: Progress, known: Progress, top_gain: Int, limits: Limits) -> Bool {
  ignored = if limits.reach is :cautious { known } else { Progress {} }
  edits = progress.edits - ignored.edits - limits.patience
  top_gain - progress.gain() > edit_cost * limits.patience
    or not limits.options.allows_edits(edits, progress.size - ignored.size)
}

// Fills `next` with the front that has one more edit. It's a diagonal wider on each side, until it
// has gone all the way around the unit.
inline fn add_edit(
  front: [Path?],
  period: Size,
  item_count: Size,
  edit next: List<Path?>,
  edit links: List<Link>,
  edits: ProofOnly<Int>,
) {
  require period > 0
  proved require are_linked(links, item_count) and are_within(front, item_count, edits, links.size)
  proved require 0 <= edits and item_count + edits <= 16 * max_total
  claim are_linked(links, item_count) and are_within(next, item_count, edits + 1, links.size)
  claim links.size >= old links.size

  next.clear()
  for diagonal in -1..min(front.size + 2, period) - 1 {
    // On a tie, the first of these stays. So a substitution is preferred to a gap.
    var best: Path? = none, gap: Gap? = none
    if path_on(front, diagonal, period) is some(path) and path.size < item_count {
      best = Path { ..path, size: path.size + 1, covered: path.covered + 1 }
    }

    if path_on(front, diagonal + 1, period) is some(path)
        and path.size < item_count
        and is_further(path.size + 1, best) {
      best = Path { ..path, size: path.size + 1 }
      gap = Gap { position: path.size, kind: :inserted }
    }

    if path_on(front, diagonal - 1, period) is some(path)
        and path.size < item_count
        and is_further(path.size, best) {
      best = Path { ..path, covered: path.covered + 1 }
      gap = Gap { position: path.size, kind: :deleted }
    }

    if edit best is some(path) and gap is some(added) {
      links.push(Link { gap: added, previous: path.last_link })
      path.last_link = links.size - 1
    }

    next.push(best)
  }
}

fn is_further(size: Size, best: Path?) -> Bool {
  if best is some(path) { size > path.size } else { true }
}

inline fn path_on(front: [Path?], diagonal: Int, period: Size) -> Path? {
  index = if 0 <= diagonal < period { diagonal } else { diagonal.floor_mod(period) }
  if index < front.size { front[index] } else { none }
}

fn gaps_up_to(links: [Link], last: Size?) -> List<Gap> {
  proved require every i in 0..links.size { (links[i].previous else -1) < i }
  proved require (last else -1) < links.size
  claim every gap in result {
    any link in links { link.gap == gap }
  }

  var gaps = List<Gap>(), link = last
  while link is some(index) {
    gaps.push(links[index].gap)
    link = links[index].previous
  }

  gaps.reverse()
  gaps
}
