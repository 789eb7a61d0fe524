// Deals with repeats that fall short of the copies that were asked for.
//
// The search often reads one repeat in several ways, and a worse reading can count more copies. So
// a repeat that's left out still has to beat its other readings, though it takes no items.
import ./align { Span }
import ./cuts { has_better_cut }
import ./finish { is_best_uncut }
import ./options { Options }
import ./region { Region }

// Similar neighbors share a copy or two, and a repeat may count those even if they have errors.
const shared_copies = 2

// Whether the region has fewer copies than were asked for, where its score is best. It may have
// given up score to hold two copies and have a match at each end, and reached a third copy on the
// way.
pub fn falls_short<T>(region: Region<T>, options: Options) -> Bool {
  proved require region.is_in_bounds()
  claim result or region.full_copies() >= options.min_copies
  claim result or options.min_copies == 2 or is_best_uncut(region, options)

  region.full_copies() < options.min_copies
    or (options.min_copies > 2 and has_better_cut(region, options))
}

data Shortfall { span: Span, period: Size, rank: Int }

// The repeats that were left out, and for each position the index of the latest one that holds it.
pub type Shortfalls { pub readonly item_count: Size, repeats: List<Shortfall>, latest: List<Size?> }
  where latest.size == item_count
  claim every slot in @latest { (slot else -1) < @repeats.size }
  claim every repeat in @repeats { repeat.span.end <= @item_count }

pub fn Shortfalls.new(item_count: Size) -> Shortfalls {
  Shortfalls { item_count, repeats: [], latest: List.filled(item_count, none) }
}

pub fn Shortfalls.add(edit self, span: Span, period: Size, rank: Int) {
  require span.end <= @item_count

  @latest[span.start..span.end].fill(@repeats.size)
  @repeats.push(Shortfall { span, period, rank })
}

// Whether a region that was widened from `own` only reaches the minimum by passing off the items of
// a repeat that was left out as its imperfect copies.
pub fn Shortfalls.makes_up_copies<T>(self, region: Region<T>, own: Span, options: Options) -> Bool {
  require region.end <= @item_count
  proved require region.is_in_bounds()

  borrowed = region.copies.count(
    piece => (piece.end <= own.start or piece.start >= own.end)
      and not piece.edits.is_empty()
      and @latest[piece.start] is not none
  )

  region.full_copies() - borrowed + shared_copies < options.min_copies
}

// If the region is a worse reading of a repeat that was left out, returns where that repeat is. An
// exact region is a repeat in its own right, and so is one whose unit fits twice in the other's.
pub fn Shortfalls.better_reading<T>(self, region: Region<T>, rank: Int) -> Span? {
  require region.start < region.end <= @item_count
  proved require region.is_in_bounds()
  claim never panics
  claim if result is some(span) { span.end <= @item_count }

  rival = @repeats[try @latest[(region.start + region.end) / 2]]
  is_distinct = region.edit_count() == 0 or 2 * region.period() <= rival.period
  if is_distinct or rank > rival.rank { none } else { rival.span }
}
