// Finds the regions in a window that the options accept. They may overlap.
//
// A long, noisy repeat has seeds all along it, and growing each would take quadratic time. So a
// seed is skipped if it tells nothing new about a region, or if its items have been aligned too
// often.
import ./align { Span }
import ./grow { Probe, grow, probe }
import ./options { Options }
import ./region { Region }
import ./seeds { Seed, find_seeds }

// Seeds come most convincing first, so later ones rarely do better than this many have.
const max_attempts = 4

// Shorter alignments are cheap and happen by chance, so they don't count as attempts.
const long_alignment = 64

// `origin` takes in both the region and its seed. If the region loses items to a better one, that's
// where to look again.
pub data Candidate<T> { region: Region<T>, score: Int, origin: Span }

pub fn find_candidates<T: Key + Copy>(
  items: [T],
  window: Span,
  options: Options,
) -> List<Candidate<T>> {
  require window.start <= window.end <= items.size

  inside = items[window.start..window.end]
  var candidates = List<Candidate<T>>(), history = History.new(window)
  for local in find_seeds(inside, options.max_period else inside.size) {
    seed = Seed { ..local, start: window.start + local.start, end: window.start + local.end }
    if history.is_exhausted(seed) or history.explains(items, seed) { continue }
    var pending: List<(Seed, Span)> = [(seed, window)]
    while pending.pop() is some((part, room)) {
      region = attempt(items, room, part, options, edit history) else continue

      // A region can drift away from its seed toward a better stretch, so what it leaves of the
      // seed gets another try beside it.
      for side in [Span { ..room, end: region.start }, Span { ..room, start: region.end }] {
        if part.within(side.start, side.end) is some(rest) { pending.push((rest, side)) }
      }

      origin = Span {
        start: min(region.start, part.start - part.period),
        end: max(region.end, part.end),
      }

      candidates.push(Candidate { score: region.score(), origin, region })
    }
  }

  candidates
}

// Returns the region that a seed grows into, if the options accept it, and records the attempt.
fn attempt<T: Key + Copy>(
  items: [T],
  window: Span,
  seed: Seed,
  options: Options,
  edit history: History,
) -> Region<T>? {
  Probe { is_promising, passed } = probe(items, window, seed, options)
  if not is_promising {
    history.add_attempt(passed)
    return none
  }

  region = grow(items, window, seed, options)
  history.add_attempt(Span {
    start: min(region.start, passed.start),
    end: max(region.end, passed.end),
  })

  if not options.accepts(region) { return none }
  span = Span { start: region.start, end: region.end }
  history.add_summary(Summary { span, period: region.period(), score: region.score() })
  region
}

data Summary { span: Span, period: Size, score: Int }

// For each position from `start` on, how many long alignments have passed it, and the index of the
// best candidate that holds it.
type History { start: Size, attempts: List<u8>, best: List<Size?>, summaries: List<Summary> }

fn History.new(window: Span) -> History {
  size = window.end - window.start
  History {
    start: window.start,
    attempts: List.filled(size, u8(0)),
    best: List.filled(size, none),
    summaries: [],
  }
}

fn History.add_attempt(edit self, span: Span) {
  if span.end - span.start < long_alignment { return }
  for edit count in @attempts[span.start - @start..span.end - @start] {
    if count < max_attempts { count += 1 }
  }
}

fn History.add_summary(edit self, summary: Summary) {
  for position in summary.span.start - @start..summary.span.end - @start {
    if @best[position] is some(index) and @summaries[index].score >= summary.score { continue }
    @best[position] = @summaries.size
  }

  @summaries.push(summary)
}

fn History.is_exhausted(self, seed: Seed) -> Bool {
  @attempts[seed.start - @start] >= max_attempts
    and @attempts[seed.end - 1 - @start] >= max_attempts
}

// Whether the seed lies in a candidate, and offers neither a shorter period nor a longer one under
// which that candidate's errors recur.
fn History.explains<T: Equal>(self, items: [T], seed: Seed) -> Bool {
  index = @best[seed.start - @start] else return false
  Summary { span, period, .. } = @summaries[index]
  if seed.start - seed.period < span.start or seed.end > span.end { return false }
  if seed.period <= period { return seed.period == period }
  seed.size() <= period
    or items[seed.start + period..seed.end] == items[seed.start..seed.end - period]
}
