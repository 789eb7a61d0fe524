// Finds the exact repeats in a span. Unlike the seeds, this can't overlook them all.
//
// A repeat that meets the options has a long stretch that matches the items one copy later. So it's
// enough to look around anchors that are that far apart. The distances between copies are taken in
// bands, each half as long as the last, and a band takes time in step with the span.
import ./align { Span }
import ./matches { match_sizes }
import ./options { Options, max_between }

// This many items seldom recur by chance, even in a long gene.
const max_sample = 16

// The items in `start..end`, as copies of their first `period`. If there are just two copies, a few
// other items may come `between` them.
pub data Run { start: Size, end: Size, period: Size, between: Size = 0 }

// How far it is from an item to the same one in the next copy.
pub inline fn Run.distance(self) -> Int { @period + @between }

// Whether the run's copies are exact, and it meets the options.
pub spec fn Run.is_repeat<T: Equal>(self, items: [T], options: Options) -> Bool {
  distance = @period + @between
  @period >= 1
    and @end <= items.size
    and (@between == 0 or (@between <= 3 and @end - @start == 2 * @period + @between))
    and @end - @start - @between >= options.min_copies * @period
    and 100 * @between <= options.max_error_percent * (@end - @start)
    and @end - @start - @period - 3 * @between >= options.min_score
    and @period <= (options.max_period else @period)
    and items[@start..@end - distance] == items[@start + distance..@end]
}

pub spec fn Run.is_in(self, span: Span) -> Bool { span.start <= @start and @end <= span.end }

// Returns at least one of the span's repeats, if it has any. It leaves out only those that overlap
// one that it returns.
pub fn find_runs<T: Equal>(items: [T], span: Span, options: Options) -> List<Run> {
  require span.start <= span.end <= items.size
  claim every run in result { run.is_repeat(items, options) and run.is_in(span) }
  claim if result.is_empty() {
    every run: Run { not (run.is_repeat(items, options) and run.is_in(span)) }
  }

  size = span.end - span.start
  max_period = min(options.max_period else size, size)
  between = options.most_between(max_period)
  var runs = List<Run>(), longest = min((size + between) / options.min_copies, max_period + between)
  while longest > 0 {
    invariant if runs.is_empty() {
      every run: Run {
        if run.is_repeat(items, options) and run.is_in(span) { run.distance() <= longest }
      }
    }

    band = Band {
      shortest: 1 + if longest > max_period { max_period } else { longest / 2 },
      longest,
    }

    runs.append(runs_in_band(items, span, band, options))
    longest = band.shortest - 1
  }

  runs
}

// The distances from `shortest` to `longest`.
data Band { shortest: Size, longest: Size } where 0 < shortest <= longest

spec fn Run.is_sought<T: Equal>(
  self,
  items: [T],
  span: Span,
  band: Band,
  options: Options,
) -> Bool {
  @is_repeat(items, options) and @is_in(span) and band.shortest <= @distance() <= band.longest
}

fn runs_in_band<T: Equal>(items: [T], span: Span, band: Band, options: Options) -> List<Run> {
  require span.start <= span.end <= items.size
  require band.longest * options.min_copies <= items.size + max_between
  claim every run in result { run.is_repeat(items, options) and run.is_in(span) }
  claim if result.is_empty() {
    every run: Run { not run.is_sought(items, span, band, options) }
  }

  spacing = matches_needed(band.shortest, options) - sample_size(band, options) + 1
  var runs = List<Run>(), anchor = span.start + spacing - 1
  while anchor + band.shortest < span.end {
    invariant if runs.is_empty() {
      every run: Run {
        if run.is_sought(items, span, band, options) { run.start > anchor - spacing }
      }
    }

    // Past the longest period there are only pairs, so the rest of a long match needn't be
    // measured.
    var near = span
    if band.shortest > (options.max_period else band.shortest) {
      near = Span {
        start: max(anchor - band.longest, span.start),
        end: min(anchor + 2 * band.longest, span.end),
      }
    }

    if run_at(items, near, anchor, band, options) is some(run) {
      // Each anchor in a long repeat would measure all of it again.
      anchor = max(anchor, run.end - run.distance() - spacing + 1)
      runs.push(run)
    }

    anchor += spacing
  }

  runs
}

// How many items in a row at least have to be the same as those this much later.
inline fn matches_needed(distance: Size, options: Options) -> Int {
  max((options.min_copies - 1) * distance - options.most_between(distance), options.min_score)
}

// The anchors are close enough for each repeat to have this many of those items from one of them
// on.
inline fn sample_size(band: Band, options: Options) -> Size {
  min((matches_needed(band.shortest, options) + 1) / 2, max_sample)
}

// Whether the run's items from the anchor on match those one copy later, for this many at least.
spec fn Run.matches_from(self, anchor: Int, size: Int) -> Bool {
  @start <= anchor and anchor + size <= @end - @distance()
}

// Returns a repeat, if there's one in which the anchor's sample recurs one copy later.
fn run_at<T: Equal>(items: [T], span: Span, anchor: Size, band: Band, options: Options) -> Run? {
  require span.start <= anchor, anchor + band.shortest < span.end <= items.size
  require band.longest * options.min_copies <= items.size + max_between
  claim if result is some(run) { run.is_repeat(items, options) and run.is_in(span) }
  claim if result is none {
    every run: Run {
      if run.is_sought(items, span, band, options) {
        not run.matches_from(anchor, sample_size(band, options))
      }
    }
  }

  // Nearly every anchor stops here.
  size = sample_size(band, options)
  longest = min(band.longest, span.end - anchor - size)
  if longest < band.shortest { return none }
  prove every run: Run {
    if run.is_sought(items, span, band, options) and run.matches_from(anchor, size) {
      run.distance() <= longest and recurs_at(items, anchor, size, run.distance())
    }
  }

  if not recurs(items, anchor, size, Band { ..band, longest }) { return none }

  count = longest - band.shortest + 1
  ahead =
    match_sizes(items[anchor..span.end], items[anchor + band.shortest..span.end], count, :forward)
  behind =
    match_sizes(items[span.start..anchor], items[span.start..anchor + longest], count, :backward)
  for distance in band.shortest..longest + 1 {
    invariant every run: Run {
      if run.is_sought(items, span, band, options) and run.matches_from(anchor, 1) {
        run.distance() >= distance
      }
    }

    (before, after) = (behind[longest - distance], ahead[distance - band.shortest])
    if run_in_match(anchor - before, before + after, distance, options) is some(run) { return run }
  }

  none
}

// Given that this many items from `start` on recur at a distance, returns the best run among them.
inline fn run_in_match(start: Size, matched: Size, distance: Size, options: Options) -> Run? {
  if matched < matches_needed(distance, options) { return none }
  period = min(min(matched, distance), options.max_period else distance)
  between = distance - period
  if between == 0 {
    return Run { start, end: start + distance + matched, period }
  }

  is_met = between <= options.most_between(period)
    and period - 2 * between >= options.min_score
    and options.allows_edits(between, distance + period)
  if is_met {
    Run { start, end: start + distance + period, period, between }
  } else {
    none
  }
}

// Whether this many items from `start` on recur at one of the band's distances.
fn recurs<T: Equal>(items: [T], start: Size, size: Size, band: Band) -> Bool {
  require start + band.longest + size <= items.size
  claim result
    or every period in band.shortest..=band.longest { not recurs_at(items, start, size, period) }

  sample = items[start..start + size]
  for period in band.shortest..=band.longest {
    if items[start + period..start + period + size] == sample { return true }
  }

  false
}

spec fn recurs_at<T: Equal>(items: [T], start: Int, size: Int, period: Int) -> Bool {
  0 <= start
    and 0 <= size
    and 0 <= period
    and start + period + size <= items.size
    and items[start + period..start + period + size] == items[start..start + size]
}
