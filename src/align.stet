// Aligns items against a unit that wraps around.
//
// A path through the alignment is on a diagonal, which is how far it has moved in the unit less how
// far it has moved in the items, modulo the period. For each number of edits in turn, a front holds
// the path that gets furthest on each diagonal. Paths that fall well behind are dropped, so the
// work depends on the items and edits that are passed, and hardly on the period.
import ./describe { Alignment, Gap, GapKind }
import ./options { Options }
import ./region { UnitCopy, edit_cost }

// The positions in `start..end`.
pub data Span { start: Size, end: Size }

pub fn Span.holds(self, other: Span) -> Bool { @start <= other.start and other.end <= @end }

pub type Direction = forward | backward

// How far a path has come: `size` of the items against `covered` of the repeated unit's.
pub data Progress { size: Size = 0, covered: Size = 0, edits: Size = 0 }

pub fn Progress.gain(self) -> Int { @size - edit_cost * @edits }

pub fn Progress.less(self, piece: Progress) -> Progress {
  Progress {
    size: @size - piece.size,
    covered: @covered - piece.covered,
    edits: @edits - piece.edits,
  }
}

pub fn progress_of<T>(copies: [UnitCopy<T>]) -> Progress {
  Progress {
    size: copies.sum(piece => piece.end - piece.start),
    covered: copies.sum(piece => piece.covers),
    edits: copies.sum(piece => piece.edits.size),
  }
}

// `patience` is how many edits a path may fall behind the best one, or exceed the error limit by,
// before it's dropped.
pub data Limits { options: Options, patience: Size, reach: Reach = :eager }

// An eager extension goes on as long as that doesn't lower its gain, and the others have to raise
// it. A cautious one also can't spend the errors that the known part has to spare, so it doesn't
// get far into a neighbor. A whole one ignores the gain, and looks for the fewest edits that take
// in all the items, counting one for each that it doesn't reach.
pub type Reach = eager | gainful | cautious | whole

// The gaps' positions count from where the extension began.
pub data Extension { progress: Progress, gaps: List<Gap> }

// Paths share their gaps, as a tree in which each gap links to the one before it.
data Link { gap: Gap, previous: Size? }
data Path { size: Size, covered: Size, last_link: Size? }

// Finds the stretch of a window that best fits a unit, given a position `anchor` near the stretch's
// end at which a copy would begin. Returns the unit too, rotated to begin where the stretch does.
pub fn align<T: Equal + Copy>(
  items: [T],
  window: Span,
  unit: [T],
  anchor: Size,
  limits: Limits,
) -> (List<T>, Alignment) {
  require unit.size > 0, window.start <= anchor <= window.end <= items.size

  back = extend(items[window.start..anchor], unit, :backward, limits).progress
  var start = anchor - back.size, phase = (-back.covered).floor_mod(unit.size)

  // A region begins with a match. This only moves if nothing before the anchor matched.
  while start < window.end and items[start] != unit[phase] {
    start += 1
    phase = (phase + 1) % unit.size
  }

  rotated = unit[phase..] + unit[..phase]
  ahead = extend(items[start..window.end], rotated, :forward, limits)
  gaps = ahead.gaps.map(gap => Gap { ..gap, position: start + gap.position })
  (rotated, Alignment { start, end: start + ahead.progress.size, gaps })
}

// Follows the repeated unit into the items, from the front of both or from the back of both. Of the
// paths that end with a match and meet the error limit, it returns the one with the highest gain,
// though any that has two copies and enough score comes first. `known` counts toward those tests,
// and is included in the result.
pub fn extend<T: Equal>(
  items: [T],
  unit: [T],
  direction: Direction,
  limits: Limits,
  known: Progress = Progress {},
) -> Extension {
  require unit.size > 0

  var links = List<Link>(), next = List<Path?>()
  var front: List<Path?> = [Path { size: 0, covered: 0, last_link: none }]
  var best = known, best_link: Size? = none, top_gain = known.gain(), edits = known.edits
  loop {
    for edit slot in front {
      edit path = slot else continue
      matched = count_matches(items, unit, direction, path)
      path.size += matched
      path.covered += matched
      progress = Progress {
        size: known.size + path.size,
        covered: known.covered + path.covered,
        edits,
      }

      top_gain = max(top_gain, progress.gain())
      if matched > 0 and is_better(progress, best, unit.size, limits) {
        best = progress
        best_link = path.last_link
      }

      if is_hopeless(progress, known, top_gain, limits) { slot = none }
    }

    first = front.find_where(path => path is not none) else break
    last = front.find_last_where(path => path is not none) else break
    add_edit(front[first..last + 1], unit.size, items.size, edit next, edit links)
    swap(edit front, edit next)
    edits += 1
  }

  Extension { progress: best, gaps: gaps_up_to(links, best_link) }
}

fn count_matches<T: Equal>(items: [T], unit: [T], direction: Direction, path: Path) -> Size {
  var position = path.size, offset = path.covered % unit.size
  while position < items.size and nth(items, position, direction) == nth(unit, offset, direction) {
    position += 1
    offset = if offset + 1 == unit.size { 0 } else { offset + 1 }
  }

  position - path.size
}

pub inline fn nth<T>(items: [T], index: Size, direction: Direction) -> read T {
  items[if direction is :forward { index } else { items.size - 1 - index }]
}

fn is_better(progress: Progress, best: Progress, period: Size, limits: Limits) -> Bool {
  if limits.reach is :whole {
    return progress.size - progress.edits > best.size - best.edits
  }

  options = limits.options
  wins_tie = limits.reach is :eager and progress.size > best.size
  options.allows_edits(progress.edits, progress.size)
    and (is_enough(progress, period, options), progress.gain(), wins_tie)
      > (is_enough(best, period, options), best.gain(), false)
}

fn is_enough(progress: Progress, period: Size, options: Options) -> Bool {
  progress.gain() - period >= options.min_score and progress.covered >= 2 * period
}

fn is_hopeless(progress: Progress, known: Progress, top_gain: Int, limits: Limits) -> Bool {
  ignored = if limits.reach is :cautious { known } else { Progress {} }
  edits = progress.edits - ignored.edits - limits.patience
  top_gain - progress.gain() > edit_cost * limits.patience
    or not limits.options.allows_edits(edits, progress.size - ignored.size)
}

// Fills `next` with the front that has one more edit. It's a diagonal wider on each side, until it
// has gone all the way around the unit.
fn add_edit(
  front: [Path?],
  period: Size,
  item_count: Size,
  edit next: List<Path?>,
  edit links: List<Link>,
) {
  next.clear()
  for diagonal in -1..min(front.size + 2, period) - 1 {
    // On a tie, the first of these stays. So a substitution is preferred to a gap.
    var best: Path? = none, gap: Gap? = none
    if path_on(front, diagonal, period) is some(path) and path.size < item_count {
      best = Path { ..path, size: path.size + 1, covered: path.covered + 1 }
    }

    if path_on(front, diagonal + 1, period) is some(path)
        and path.size < item_count
        and is_further(path.size + 1, best) {
      best = Path { ..path, size: path.size + 1 }
      gap = Gap { position: path.size, kind: :inserted }
    }

    if path_on(front, diagonal - 1, period) is some(path)
        and path.size < item_count
        and is_further(path.size, best) {
      best = Path { ..path, covered: path.covered + 1 }
      gap = Gap { position: path.size, kind: :deleted }
    }

    if edit best is some(path) and gap is some(added) {
      links.push(Link { gap: added, previous: path.last_link })
      path.last_link = links.size - 1
    }

    next.push(best)
  }
}

fn is_further(size: Size, best: Path?) -> Bool {
  if best is some(path) { size > path.size } else { true }
}

inline fn path_on(front: [Path?], diagonal: Int, period: Size) -> Path? {
  index = if 0 <= diagonal < period { diagonal } else { diagonal.floor_mod(period) }
  if index < front.size { front[index] } else { none }
}

fn gaps_up_to(links: [Link], last: Size?) -> List<Gap> {
  var gaps = List<Gap>(), link = last
  while link is some(index) {
    gaps.push(links[index].gap)
    link = links[index].previous
  }

  gaps.reverse()
  gaps
}
