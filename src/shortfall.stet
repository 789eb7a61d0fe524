// Deals with repeats that fall short of the copies that were asked for.
import ./align { Span }
import ./options { Options }
import ./seeds { Seed }

// Where the seeds are exact repeats that would be reported as they stand. There are none to keep
// track of with a minimum of two copies, since nothing falls short of that.
pub fn exact_repeats(seeds: [Seed], options: Options) -> List<Span> {
  if options.min_copies == 2 { return [] }
  seeds
    .filter(
      seed => seed.size() >= options.min_score
        and seed.size() / seed.period + 1 >= options.min_copies
    )
    .map(seed => Span { start: seed.start - seed.period, end: seed.end })
}
