// Finds the regions in a window that the options accept. They may overlap.
//
// A long, noisy repeat has seeds all along it, and growing each would take quadratic time. So a
// seed is skipped if it tells nothing new about a region, or if its items have been aligned too
// often.
import ./align { Span }
import ./grow { grow, probe }
import ./options { Options }
import ./region { Region }
import ./seeds { Seed, find_seeds }

// Seeds come most convincing first, so later ones rarely do better than this many have.
const max_attempts = 4

// Shorter alignments are cheap and happen by chance, so they don't count as attempts.
const long_alignment = 64

pub fn find_candidates<T: Key + Copy>(
  items: [T],
  window: Span,
  options: Options,
) -> List<Region<T>> {
  require window.start <= window.end <= items.size

  inside = items[window.start..window.end]
  var candidates = List<Region<T>>(), history = History.new(window)
  for local in find_seeds(inside, options.max_period else inside.size) {
    seed = Seed { ..local, start: window.start + local.start, end: window.start + local.end }
    if history.is_exhausted(seed) or history.explains(items, seed) { continue }
    probed = probe(items, window, seed, options)
    if not probed.is_promising {
      history.add_attempt(probed.passed)
      continue
    }

    region = grow(items, window, seed, options)
    span = Span { start: region.start, end: region.end }
    history.add_attempt(Span {
      start: min(span.start, probed.passed.start),
      end: max(span.end, probed.passed.end),
    })

    if options.accepts(region) {
      history.add_summary(Summary { span, period: region.period(), score: region.score() })
      candidates.push(region)
    }
  }

  candidates
}

data Summary { span: Span, period: Size, score: Int }

// For each position from `start` on, how many long alignments have passed it, and the index of the
// best candidate that holds it.
type History { start: Size, attempts: List<u8>, best: List<Size?>, summaries: List<Summary> }

fn History.new(window: Span) -> History {
  size = window.end - window.start
  History {
    start: window.start,
    attempts: List.filled(size, u8(0)),
    best: List.filled(size, none),
    summaries: [],
  }
}

fn History.add_attempt(edit self, span: Span) {
  if span.end - span.start < long_alignment { return }
  for edit count in @attempts[span.start - @start..span.end - @start] {
    if count < max_attempts { count += 1 }
  }
}

fn History.add_summary(edit self, summary: Summary) {
  for position in summary.span.start - @start..summary.span.end - @start {
    if @best[position] is some(index) and @summaries[index].score >= summary.score { continue }
    @best[position] = @summaries.size
  }

  @summaries.push(summary)
}

fn History.is_exhausted(self, seed: Seed) -> Bool {
  @attempts[seed.start - @start] >= max_attempts
    and @attempts[seed.end - 1 - @start] >= max_attempts
}

// Whether the seed lies in a candidate, and offers neither a shorter period nor a longer one under
// which that candidate's errors recur.
fn History.explains<T: Equal>(self, items: [T], seed: Seed) -> Bool {
  index = @best[seed.start - @start] else return false
  Summary { span, period, .. } = @summaries[index]
  if seed.start - seed.period < span.start or seed.end > span.end { return false }
  if seed.period <= period { return seed.period == period }
  seed.size() <= period
    or items[seed.start + period..seed.end] == items[seed.start..seed.end - period]
}
