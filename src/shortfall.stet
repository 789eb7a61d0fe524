// Deals with repeats that fall short of the copies that were asked for.
//
// The search often reads one repeat in several ways, and a worse reading can count more copies. So
// a repeat that's left out still has to beat its other readings, though it takes no items.
import ./align { Span }
import ./cuts { has_better_cut }
import ./finish { is_best_uncut }
import ./fit { span_of }
import ./neighbors { Neighbor }
import ./options { Options }
import ./region { Region }

// Whether the region has fewer copies than were asked for, where its score is best. It may have
// given up score to hold two copies and have a match at each end, and reached a third copy on the
// way.
pub fn falls_short<T>(region: Region<T>, options: Options) -> Bool {
  proved require region.is_in_bounds()
  claim result or region.full_copies() >= options.min_copies
  claim result or options.min_copies == 2 or is_best_uncut(region, options)

  region.full_copies() < options.min_copies
    or (options.min_copies > 2 and has_better_cut(region, options))
}

// `edits` has the positions of its edits, in order.
data Shortfall { span: Span, period: Size, rank: Int, edits: List<Size> }

// The repeats that were left out, and for each position the index of the latest one that holds it.
pub type Shortfalls { pub readonly item_count: Size, repeats: List<Shortfall>, latest: List<Size?> }
  where latest.size == item_count
  claim every slot in @latest { (slot else -1) < @repeats.size }
  claim every repeat in @repeats { repeat.span.end <= @item_count }

pub fn Shortfalls.new(item_count: Size) -> Shortfalls {
  Shortfalls { item_count, repeats: [], latest: List.filled(item_count, none) }
}

// Records these spans of a region as repeats that were left out.
pub fn Shortfalls.add<T>(edit self, region: Region<T>, spans: [Span], rank: Int) {
  proved require every span in spans { span.end <= @item_count }
  claim @item_count == old @item_count

  positions = edit_positions(region)
  for span in spans {
    @latest[span.start..span.end].fill(@repeats.size)
    edits = copy positions_in(positions, span)
    @repeats.push(Shortfall { span, period: region.period(), rank, edits })
  }
}

// The repeats that were left out and hold any of the region's edits. One that has more edits than
// the region in the items that they share has only gone on through it, and those aren't its items.
pub fn Shortfalls.neighbors<T>(self, region: Region<T>) -> List<Neighbor> {
  require region.end <= @item_count
  proved require region.is_in_bounds()

  positions = edit_positions(region)
  holders = Set.of(positions.filter_map(position => @latest[position]))
  holders.filter_map(index => {
    rival = @repeats[index]
    if positions_in(rival.edits, span_of(region)).size > positions_in(positions, rival.span).size {
      return none
    }

    Neighbor { span: rival.span, period: rival.period }
  })
}

fn edit_positions<T>(region: Region<T>) -> List<Size> {
  region.copies.flat_map(piece => piece.edits.map(step => step.position))
}

fn positions_in(positions: [Size], span: Span) -> [Size] {
  rest = positions[positions.partition_point(position => position < span.start)..]
  rest[..rest.partition_point(position => position < span.end)]
}

// If the region is a worse reading of a repeat that was left out, returns where that repeat is. An
// exact region is a repeat in its own right, and so is one whose unit fits twice in the other's.
pub fn Shortfalls.better_reading<T>(self, region: Region<T>, rank: Int) -> Span? {
  require region.start < region.end <= @item_count
  proved require region.is_in_bounds()
  claim never panics
  claim if result is some(span) { span.end <= @item_count }

  rival = @repeats[try @latest[(region.start + region.end) / 2]]
  is_distinct = region.edit_count() == 0 or 2 * region.period() <= rival.period
  if is_distinct or rank > rival.rank { none } else { rival.span }
}
