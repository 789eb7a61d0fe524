// Deals with repeats that fall short of the copies that were asked for.
//
// The search often reads one repeat in several ways, and a worse reading can count more copies. So
// a repeat that's left out still has to beat its other readings, though it takes no items.
import ./align { Span }
import ./options { Options }
import ./region { Region }
import ./seeds { Seed }

// Where the seeds are exact repeats that would be reported as they stand. There are none to keep
// track of with a minimum of two copies, since nothing falls short of that.
pub fn exact_repeats(seeds: [Seed], options: Options) -> List<Span> {
  if options.min_copies == 2 { return [] }
  seeds
    .filter(
      seed => seed.size() >= options.min_score
        and seed.size() / seed.period + 1 >= options.min_copies
    )
    .map(seed => Span { start: seed.start - seed.period, end: seed.end })
}

data Shortfall { span: Span, period: Size, rank: Int }

// The repeats that were left out, and for each position the index of the latest one that holds it.
pub type Shortfalls { repeats: List<Shortfall>, latest: List<Size?> }

pub fn Shortfalls.new(item_count: Size) -> Shortfalls {
  Shortfalls { repeats: [], latest: List.filled(item_count, none) }
}

pub fn Shortfalls.add<T>(edit self, region: Region<T>, rank: Int) {
  @latest[region.start..region.end].fill(@repeats.size)
  span = Span { start: region.start, end: region.end }
  @repeats.push(Shortfall { span, period: region.period(), rank })
}

// If the region is a worse reading of a repeat that was left out, returns where that repeat is. An
// exact region is a repeat in its own right, and so is one whose unit fits twice in the other's.
pub fn Shortfalls.better_reading<T>(self, region: Region<T>, rank: Int) -> Span? {
  rival = @repeats[try @latest[(region.start + region.end) / 2]]
  is_distinct = region.edit_count() == 0 or 2 * region.period() <= rival.period
  if is_distinct or rank > rival.rank { none } else { rival.span }
}
