// Finds the exact repeats in a span. Unlike the seeds, this can't overlook them all.
//
// A repeat that meets the options has a long stretch that matches the items a period later. So it's
// enough to look around anchors that are that far apart. The periods are taken in bands, each half
// as long as the last, and a band takes time in step with the span.
import ./align { Span }
import ./matches { match_sizes }
import ./options { Options }

// This many items seldom recur by chance, even in a long gene.
const max_sample = 16

// The items in `start..end`, as copies of their first `period`.
pub data Run { start: Size, end: Size, period: Size }

// Whether the run is an exact repeat that meets the options.
pub spec fn Run.is_repeat<T: Equal>(self, items: [T], options: Options) -> Bool {
  @period >= 1
    and @end <= items.size
    and @end - @start >= options.min_copies * @period
    and @end - @start - @period >= options.min_score
    and @period <= (options.max_period else @period)
    and items[@start..@end - @period] == items[@start + @period..@end]
}

pub spec fn Run.is_in(self, span: Span) -> Bool { span.start <= @start and @end <= span.end }

// Returns at least one of the span's repeats, if it has any. It leaves out only those that overlap
// one that it returns.
pub fn find_runs<T: Equal>(items: [T], span: Span, options: Options) -> List<Run> {
  require span.start <= span.end <= items.size
  claim every run in result { run.is_repeat(items, options) and run.is_in(span) }
  claim if result.is_empty() {
    every run: Run { not (run.is_repeat(items, options) and run.is_in(span)) }
  }

  size = span.end - span.start
  var runs = List<Run>(), longest = min(size / options.min_copies, options.max_period else size)
  while longest > 0 {
    invariant if runs.is_empty() {
      every run: Run {
        if run.is_repeat(items, options) and run.is_in(span) { run.period <= longest }
      }
    }

    band = Band { shortest: longest / 2 + 1, longest }
    runs.append(runs_in_band(items, span, band, options))
    longest = band.shortest - 1
  }

  runs
}

// The periods from `shortest` to `longest`.
data Band { shortest: Size, longest: Size } where 0 < shortest <= longest

spec fn Run.is_sought<T: Equal>(
  self,
  items: [T],
  span: Span,
  band: Band,
  options: Options,
) -> Bool {
  @is_repeat(items, options) and @is_in(span) and band.shortest <= @period <= band.longest
}

fn runs_in_band<T: Equal>(items: [T], span: Span, band: Band, options: Options) -> List<Run> {
  require span.start <= span.end <= items.size
  require band.longest * options.min_copies <= span.end - span.start
  require band.longest <= (options.max_period else band.longest)
  claim every run in result { run.is_repeat(items, options) and run.is_in(span) }
  claim if result.is_empty() {
    every run: Run { not run.is_sought(items, span, band, options) }
  }

  spacing = matches_needed(band.shortest, options) - sample_size(band, options) + 1
  var runs = List<Run>(), anchor = span.start + spacing - 1
  while anchor + band.shortest < span.end {
    invariant if runs.is_empty() {
      every run: Run {
        if run.is_sought(items, span, band, options) { run.start > anchor - spacing }
      }
    }

    if run_at(items, span, anchor, band, options) is some(run) {
      // Each anchor in a long repeat would measure all of it again.
      anchor = max(anchor, run.end - run.period - spacing + 1)
      runs.push(run)
    }

    anchor += spacing
  }

  runs
}

// How many items in a row have to be the same as those a period later.
inline fn matches_needed(period: Size, options: Options) -> Int {
  max((options.min_copies - 1) * period, options.min_score)
}

// The anchors are close enough for each repeat to have this many of those items from one of them
// on.
inline fn sample_size(band: Band, options: Options) -> Size {
  min((matches_needed(band.shortest, options) + 1) / 2, max_sample)
}

// Whether the run's items from the anchor on match those a period later, for this many at least.
spec fn Run.matches_from(self, anchor: Int, size: Int) -> Bool {
  @start <= anchor and anchor + size <= @end - @period
}

// Returns a repeat, if there's one in which the anchor's sample recurs a period later.
fn run_at<T: Equal>(items: [T], span: Span, anchor: Size, band: Band, options: Options) -> Run? {
  require span.start <= anchor, anchor + band.shortest < span.end <= items.size
  require band.longest * options.min_copies <= span.end - span.start
  require band.longest <= (options.max_period else band.longest)
  claim if result is some(run) { run.is_repeat(items, options) and run.is_in(span) }
  claim if result is none {
    every run: Run {
      if run.is_sought(items, span, band, options) {
        not run.matches_from(anchor, sample_size(band, options))
      }
    }
  }

  // Nearly every anchor stops here.
  size = sample_size(band, options)
  longest = min(band.longest, span.end - anchor - size)
  if longest < band.shortest { return none }
  prove every run: Run {
    if run.is_sought(items, span, band, options) and run.matches_from(anchor, size) {
      run.period <= longest and recurs_at(items, anchor, size, run.period)
    }
  }

  if not recurs(items, anchor, size, Band { ..band, longest }) { return none }

  count = longest - band.shortest + 1
  ahead =
    match_sizes(items[anchor..span.end], items[anchor + band.shortest..span.end], count, :forward)
  behind =
    match_sizes(items[span.start..anchor], items[span.start..anchor + longest], count, :backward)
  for period in band.shortest..longest + 1 {
    invariant every run: Run {
      if run.is_sought(items, span, band, options) and run.matches_from(anchor, 1) {
        run.period >= period
      }
    }

    (before, after) = (behind[longest - period], ahead[period - band.shortest])
    if before + after >= matches_needed(period, options) {
      return Run { start: anchor - before, end: anchor + period + after, period }
    }
  }

  none
}

// Whether this many items from `start` on recur at one of the band's periods.
fn recurs<T: Equal>(items: [T], start: Size, size: Size, band: Band) -> Bool {
  require start + band.longest + size <= items.size
  claim result
    or every period in band.shortest..=band.longest { not recurs_at(items, start, size, period) }

  sample = items[start..start + size]
  for period in band.shortest..=band.longest {
    if items[start + period..start + period + size] == sample { return true }
  }

  false
}

spec fn recurs_at<T: Equal>(items: [T], start: Int, size: Int, period: Int) -> Bool {
  0 <= start
    and 0 <= size
    and 0 <= period
    and start + period + size <= items.size
    and items[start + period..start + period + size] == items[start..start + size]
}
