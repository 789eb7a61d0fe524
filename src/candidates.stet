// Finds the regions in a window that the options accept. They may overlap.
//
// A long, noisy repeat has seeds all along it, and growing each would take quadratic time. So a
// seed is skipped if it tells nothing new about a region, or if its items have been aligned too
// often.
import ./align { Span }
import ./finish { is_finished, passes }
import ./grow { Probe, grow, grow_onward, has_strayed, probe }
import ./multiples { score_to_beat }
import ./options { Options }
import ./region { Region }
import ./seeds { Seed, find_seeds }

// Seeds come most convincing first, so later ones rarely do better than this many have.
const max_attempts = 4

// Shorter alignments are cheap and happen by chance, so they don't count as attempts.
const long_alignment = 64

// Of two candidates that overlap, the one with the higher `rank` wins, or else the shorter period.
// `origin` takes in both the region and its seed. If the region loses, that's where to look again.
// A fixed one is taken as it stands.
pub data Candidate<T> { region: Region<T>, rank: Int, origin: Span, is_fixed: Bool = false }

// Returns the window's seeds, with positions that are indexes into all of the items.
fn seeds_in<T: Key + Copy>(items: [T], window: Span, options: Options) -> List<Seed> {
  inside = items[window.start..window.end]
  find_seeds(inside, options.max_period else inside.size).map(local => Seed {
    ..local,
    start: window.start + local.start,
    end: window.start + local.end,
  })
}

// Growing prefers a region that the options accept, so it would stretch one to reach a higher
// minimum number of copies. The caller has to apply that afterward.
pub fn find_candidates<T: Key + Copy>(
  items: [T],
  window: Span,
  options: Options,
) -> List<Candidate<T>> {
  require window.start <= window.end <= items.size, options.min_copies == 2
  claim every candidate in result { is_finished(items, candidate.region, options) }

  var candidates = List<Candidate<T>>(), history = History.new(window)
  for seed in seeds_in(items, window, options) {
    if history.is_exhausted(seed) or history.explains(items, seed) { continue }
    var pending: List<(Seed, Span)> = [(seed, window)]
    while pending.pop() is some((part, room)) {
      region = attempt(items, room, part, options, edit history) else continue

      // A region can drift away from its seed toward a better stretch, so what it leaves of the
      // seed gets another try beside it.
      for side in [Span { ..room, end: region.start }, Span { ..room, start: region.end }] {
        if part.within(side.start, side.end) is some(rest) { pending.push((rest, side)) }
      }

      origin = spanning(Span { start: part.start - part.period, end: part.end }, region)
      rank = history.add_candidate(region)
      candidates.push(Candidate { region, rank, origin })
    }
  }

  candidates
}

// Returns the region that a seed grows into, if it passes, and records the attempt.
fn attempt<T: Key + Copy>(
  items: [T],
  window: Span,
  seed: Seed,
  options: Options,
  edit history: History,
) -> Region<T>? {
  claim if result is some(region) { is_finished(items, region, options) }

  Probe { is_promising, passed } = probe(items, window, seed, options)
  if not is_promising {
    history.add_attempt(passed)
    return none
  }

  var region = grow(items, window, seed, options)
  var aligned = spanning(passed, region)
  if has_strayed(region, seed, options) {
    region = grow_onward(items, window, seed, options)
    aligned = spanning(aligned, region)
  }

  history.add_attempt(aligned)
  if passes(items, region, options) { region } else { none }
}

fn spanning<T>(span: Span, region: Region<T>) -> Span {
  Span { start: min(span.start, region.start), end: max(span.end, region.end) }
}

data Summary { span: Span, period: Size, rank: Int, score_to_beat: Int }

// For each position from `start` on, how many long alignments have passed it, and the index of the
// best candidate that holds it.
type History { start: Size, attempts: List<u8>, best: List<Size?>, summaries: List<Summary> }

fn History.new(window: Span) -> History {
  size = window.end - window.start
  History {
    start: window.start,
    attempts: List.filled(size, u8(0)),
    best: List.filled(size, none),
    summaries: [],
  }
}

fn History.add_attempt(edit self, span: Span) {
  if span.end - span.start < long_alignment { return }
  for edit count in @attempts[span.start - @start..span.end - @start] {
    if count < max_attempts { count += 1 }
  }
}

// Records a candidate, and returns its rank. That's its score, unless it's only a little better
// than a candidate in the same place with a shorter period, in which case it ties with that one.
fn History.add_candidate<T>(edit self, region: Region<T>) -> Int {
  var rank = region.score()
  if @best_at((region.start + region.end) / 2) is some(rival)
      and rival.period < region.period()
      and rank <= rival.score_to_beat {
    rank = min(rank, rival.rank)
  }

  span = Span { start: region.start, end: region.end }
  @add_summary(Summary {
    span,
    period: region.period(),
    rank,
    score_to_beat: score_to_beat(region),
  })

  rank
}

fn History.add_summary(edit self, summary: Summary) {
  for position in summary.span.start - @start..summary.span.end - @start {
    if @best[position] is some(index) and @summaries[index].rank >= summary.rank { continue }
    @best[position] = @summaries.size
  }

  @summaries.push(summary)
}

fn History.best_at(self, position: Size) -> Summary? { @summaries[try @best[position - @start]] }

fn History.is_exhausted(self, seed: Seed) -> Bool {
  @attempts[seed.start - @start] >= max_attempts
    and @attempts[seed.end - 1 - @start] >= max_attempts
}

// Whether the seed lies in a candidate, and offers neither a shorter period nor a longer one under
// which that candidate's errors recur.
fn History.explains<T: Equal>(self, items: [T], seed: Seed) -> Bool {
  Summary { span, period, .. } = @best_at(seed.start) else return false
  if seed.start - seed.period < span.start or seed.end > span.end { return false }
  if seed.period <= period { return seed.period == period }
  seed.size() <= period
    or items[seed.start + period..seed.end] == items[seed.start..seed.end - period]
}
