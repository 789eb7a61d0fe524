// Improves a region's unit by letting its copies vote on each item.
import ./region { Change, Region, max_total }

// The unit has nearly always settled after two or three votes, and each one aligns the whole
// region.
pub const max_votes = 8

const max_runners_up = 8

// A unit, and a position in the input where a copy of it would begin.
pub data Guess<T> { unit: List<T>, anchor: Size }

// Whether the guess can be aligned with the region's own items.
pub spec fn Guess.is_for(self, region: Region<T>) -> Bool {
  @unit.size > 0 and region.start <= @anchor <= region.end
}

// The share of the copies that an insertion has to exceed to join the unit. Nearby errors move an
// insertion about, so one that most copies have can get under half of the votes at any one offset.
pub table Quorum | one_in: Int {
  half           | 2
  quarter        | 4
}

// Returns the consensus of the copies, anchored at the region's end. `period` is the region's own
// or a divisor of it, in which case each copy votes once for each time that it holds the shorter
// unit. If two items tie, the one that isn't in the unit wins. It fits these copies just as well,
// and may fit the items beyond them better.
pub fn vote<T: Key + Copy>(region: Region<T>, period: Size, quorum: Quorum = :half) -> Guess<T> {
  proved require region.is_in_bounds()
  claim never panics
  claim result.unit.size > 0 and result.anchor == region.end
  require period > 0, region.period() % period == 0

  items = winning_items(region, period, :challenger)
  elected(region, items, winning_insertions(region, period, quorum))
}

// If the copies outvote the region's unit anywhere, returns it with just those places put right. A
// tie changes nothing, and an insertion is passed over if it would make the unit too long.
pub fn correction<T: Key + Copy>(region: Region<T>, max_period: Size?) -> Guess<T>? {
  proved require region.is_in_bounds()
  claim never panics
  claim if result is some(guess) { guess.unit.size > 0 and guess.anchor == region.end }
  claim if region.full_copies() >= 2 and edited_copies(region) <= 1 { result is none }

  // One copy can't outvote another.
  if edited_copies(region) < region.full_copies().clamp(1, 2) { return none }
  items = winning_items(region, region.period(), :unit)
  var insertions = winning_insertions(region, region.period(), :half)
  if max_period is some(longest) {
    var room = longest - region.period()
    for edit inserted in insertions {
      if inserted.size <= room { room -= inserted.size } else { inserted.clear() }
    }
  }

  is_upheld =
    insertions.all(inserted => inserted.is_empty()) and items == region.unit.map(item => some(item))
  if is_upheld { none } else { elected(region, items, insertions) }
}

pub inline fn edited_copies<T>(region: Region<T>) -> Size {
  region.copies.count(piece => not piece.edits.is_empty())
}

// If the region's unit is too long, returns it without the items that are cheapest to drop. It's
// none if that would take an item that most copies agree on.
pub fn shortened<T: Key + Copy>(region: Region<T>, max_period: Size?) -> Guess<T>? {
  proved require region.is_in_bounds()
  claim never panics
  claim if result is some(guess) { guess.unit.size > 0 and guess.anchor == region.end }

  period = region.period()
  covered = region.covered()
  excess = period - try max_period
  if excess <= 0 { return none }

  // For each offset, the edits that stand in for the unit's item.
  var dissent = List.filled(period, List<Change<T>>())
  for piece in region.copies {
    for step in piece.edits {
      if step.change is not :insert(_) { dissent[step.offset].push(step.change) }
    }
  }

  var doubtful = List<Size>()
  for offset, changes in dissent {
    invariant every earlier in doubtful { earlier < period }

    if 2 * changes.size >= voters(covered, period, offset) { doubtful.push(offset) }
  }

  // Dropping an item does away with its deletions, and turns its substitutions into insertions.
  if doubtful.size < excess { return none }
  doubtful.sort_by_int(offset => {
    dissent[offset].size + dissent[offset].count(change => change is :delete)
  })

  var items = region.unit.map(item => some(item))
  for offset in doubtful.last_items(excess) { items[offset] = none }
  elected(region, items, List.filled(period, List<T>()))
}

// Returns the region's unit with one item changed, for each of the most common substitutions. Each
// begins where the region stops.
pub fn runners_up<T: Key + Copy>(region: Region<T>) -> List<List<T>> {
  proved require region.is_in_bounds()
  claim never panics
  claim every unit in result { unit.size > 0 }

  period = region.period()
  var votes = Map<(Size, T), Int>()
  for piece in region.copies {
    for step in piece.edits {
      if step.change is :substitute(item) { votes.increment((step.offset, item)) }
    }
  }

  var ranked = votes.entry_list()
  ranked.sort_by_int(entry => entry.value)
  phase = region.covered() % period
  ranked.last_items(max_runners_up).reversed().map(entry => {
    List.filled_by(period, index => {
      offset = (phase + index) % period
      if offset == entry.key.0 { copy entry.key.1 } else { copy region.unit[offset] }
    })
  })
}

// Puts each offset's winners together, starting from where the region stops.
fn elected<T: Copy>(region: Region<T>, items: [T?], insertions: [List<T>]) -> Guess<T> {
  require 0 < items.size <= region.period(), insertions.size == items.size
  proved require region.is_in_bounds()
  claim result.unit.size > 0 and result.anchor == region.end

  period = items.size
  phase = region.covered() % period
  var unit = List<T>()
  for index in 0..period {
    offset = (phase + index) % period
    unit.extend(insertions[offset])
    if items[offset] is some(item) { unit.push(item) }
  }

  // In a very poor alignment, deletion could win every vote.
  if unit.is_empty() { unit.push(region.unit[phase]) }
  Guess { unit, anchor: region.end }
}

// Which item wins if as many copies have the unit's as have another.
type TieWinner = unit | challenger

// For each offset, the item that most copies have there, or none if most of them delete it.
fn winning_items<T: Key + Copy>(region: Region<T>, period: Size, ties: TieWinner) -> List<T?> {
  require period > 0
  proved require region.is_in_bounds()
  claim result.size == period

  // Every copy is first counted as agreeing with the unit, and its edits then move those votes.
  var votes = Map<(Size, T?), Int>()
  covered = region.covered()
  for offset, item in region.unit {
    invariant are_tallies(votes, period, offset * (covered / region.period() + 1))

    votes.get_or_insert((offset % period, item), 0) += voters(covered, region.period(), offset)
  }

  for index, piece in region.copies {
    invariant are_tallies(
      votes,
      period,
      2 * max_total + 2 * region.copies[..index].sum(done => done.edits.size),
    )

    for count, step in piece.edits {
      invariant are_tallies(
        votes,
        period,
        2 * max_total + 2 * (region.copies[..index].sum(done => done.edits.size) + count),
      )

      if step.change is :insert(_) { continue }
      votes.get_or_insert((step.offset % period, region.unit[step.offset]), 0) -= 1
      votes.increment((step.offset % period, step.change.item()))
    }
  }

  var winners = List<T?>.filled(period, none), most_votes = List.filled(period, 0)
  for (offset, item), count in votes {
    if count > most_votes[offset] or (count == most_votes[offset] and ties is :challenger) {
      winners[offset] = item
      most_votes[offset] = count
    }
  }

  winners
}

// For each offset, the items that are most often inserted before it, if enough copies agree.
fn winning_insertions<T: Key + Copy>(
  region: Region<T>,
  period: Size,
  quorum: Quorum,
) -> List<List<T>> {
  require period > 0
  proved require region.is_in_bounds()
  claim result.size == period

  var votes = Map<(Size, List<T>), Int>()
  for piece in region.copies {
    invariant every key, _ in votes { key.0 < period }

    for edits in piece.edits.chunks_by(step => step.offset) {
      inserted =
        edits.filter(step => step.change is :insert(_)).filter_map(step => step.change.item())
      if not inserted.is_empty() { votes.increment((edits[0].offset % period, inserted)) }
    }
  }

  // One copy alone is never enough.
  var winners = List.filled(period, List<T>()), most_votes = List.filled(period, 1)
  covered = region.covered()
  for (offset, inserted), count in votes {
    if count > most_votes[offset] and count > voters(covered, period, offset) / quorum.one_in {
      winners[offset] = inserted
      most_votes[offset] = count
    }
  }

  winners
}

// How many copies reach an offset, in a region that covers this many of the repeated unit's items.
inline fn voters(covered: Int, period: Size, offset: Size) -> Int {
  (covered - offset).ceil_div(period)
}

// Whether each vote is for an offset in the unit, and no count is further than this from zero.
spec fn are_tallies<K: Key>(votes: Map<(Size, K), Int>, period: Int, limit: Int) -> Bool {
  every key, count in votes { key.0 < period and -limit <= count <= limit }
}
