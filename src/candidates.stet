// Finds the regions in a window that the options accept. They may overlap.
//
// A long, noisy repeat has seeds all along it, and growing each would take quadratic time. So a
// seed is skipped if it tells nothing new about a region, or if its items have been aligned too
// often.
import ./align { Span }
import ./finish { is_finished, passes }
import ./fit { lies_in, span_of }
import ./grow { Probe, grow, grow_onward, grow_pair, has_strayed, probe }
import ./multiples { score_to_beat }
import ./options { Options }
import ./region { Region }
import ./seeds { Seed, find_seeds }

// Seeds come most convincing first, so later ones rarely do better than this many have.
const max_attempts = 4

// In a unit that's repetitive inside, the seeds of the inner period come first, and can use up
// those attempts. The unit's own seeds are much longer, so a few more are kept for any seed that's
// half as long again as those before it.
const spare_attempts = 2

// Shorter alignments are cheap and happen by chance, so they don't count as attempts.
const long_alignment = 64

// Of two candidates that overlap, the one with the higher `rank` wins, or else the shorter period.
// `origin` takes in both the region and its seed. If the region loses, that's where to look again.
// A fixed one is taken as it stands.
pub data Candidate<T> { region: Region<T>, rank: Int, origin: Span, is_fixed: Bool = false }

pub fn Candidate.exact(take region: Region<T>, is_fixed: Bool) -> Candidate<T> {
  proved require region.is_in_bounds()

  Candidate { rank: region.score(), origin: span_of(region), region, is_fixed }
}

// A simpler reading of the candidate that had this rank and origin. It can't rank any higher.
pub fn Candidate.in_place_of(rank: Int, origin: Span, take region: Region<T>) -> Candidate<T> {
  proved require region.is_in_bounds()

  Candidate { rank: min(rank, region.score()), origin, region }
}

// A part of the candidate that had this rank. It can't rank any higher, and is taken as it stands.
pub fn Candidate.part_of(rank: Int, take region: Region<T>) -> Candidate<T> {
  proved require region.is_in_bounds()

  Candidate { rank: min(rank, region.score()), origin: span_of(region), region, is_fixed: true }
}

pub spec fn Candidate.is_valid<T: Key + Copy>(self, items: [T], options: Options) -> Bool {
  is_finished(items, @region, options) and @origin.end <= items.size
}

// Returns the window's seeds, with positions that are indexes into all of the items.
fn seeds_in<T: Key + Copy>(items: [T], window: Span, options: Options) -> List<Seed> {
  require window.end <= items.size
  claim every seed in result { seed.is_in(window) }

  inside = items[window.start..window.end]
  longest = min(options.max_period else inside.size, inside.size)

  // Copies with insertions are further apart than their unit is long, so longer periods are tried
  // too. They come last, or a repeat that's really too long would use up the attempts inside it.
  inserted = max((longest * options.max_error_percent).ceil_div(100), options.most_between(longest))
  var seeds = find_seeds(inside, min(longest + inserted, inside.size))
  seeds.sort_by_int(seed => Int(seed.period > longest))
  seeds.map(local => Seed {
    ..local,
    start: window.start + local.start,
    end: window.start + local.end,
  })
}

// The candidates that a repeat with this period doesn't hide if it's left out, since their units
// are at most half as long. Exact ones are found later in any case.
pub fn inner_loops<T: Key + Copy>(
  items: [T],
  span: Span,
  period: Size,
  options: Options,
) -> List<Candidate<T>> {
  require span.end <= items.size, options.min_copies == 2
  claim never panics
  claim every candidate in result { candidate.is_valid(items, options) }

  var candidates = find_candidates(items, span, options, longest_seed: period / 2)
  candidates.retain(candidate => 2 * candidate.region.period() <= period)
  candidates
}

// Growing prefers a region that the options accept, so it would stretch one to reach a higher
// minimum number of copies. The caller has to apply that afterward.
pub fn find_candidates<T: Key + Copy>(
  items: [T],
  window: Span,
  options: Options,
  longest_seed: Size? = none,
) -> List<Candidate<T>> {
  require window.end <= items.size, options.min_copies == 2
  claim never panics
  claim every candidate in result { candidate.is_valid(items, options) }

  var candidates = List<Candidate<T>>(), history = History.new(window)
  for seed in seeds_in(items, window, Options {
    ..options,
    max_period: longest_seed else options.max_period,
  }) {
    invariant history.window == window
    invariant every candidate in candidates { candidate.is_valid(items, options) }

    if not history.is_worth_growing(items, seed) { continue }
    var pending: List<(Seed, Span)> = [(seed, window)]
    while pending.pop() is some((part, room)) {
      invariant every candidate in candidates { candidate.is_valid(items, options) }
      invariant every waiting in pending { waiting.0.is_in(waiting.1) and window.holds(waiting.1) }

      Attempt { grown, pair } = attempt(items, room, part, options, edit history)
      seeded = Span { start: part.start - part.period, end: part.end }

      // A pair isn't recorded, since a seed that it would explain may well lead to a better unit.
      if take pair is some(region) {
        origin = spanning(seeded, region)
        candidates.push(Candidate { rank: history.rank_of(region), region, origin })
      }

      region = take grown else continue

      // A region can drift away from its seed toward a better stretch, so what it leaves of the
      // seed gets another try beside it. That counts as an attempt, or a seed could work its way
      // back from the far end of a long repeat, and align all of it each time.
      for side in [Span { ..room, end: region.start }, Span { ..room, start: region.end }] {
        if part.within(side.start, side.end) is some(rest) and not history.is_exhausted(rest) {
          pending.push((rest, side))
        }
      }

      origin = spanning(seeded, region)
      rank = history.add_candidate(region)
      candidates.push(Candidate { region, rank, origin })
    }
  }

  candidates
}

// What a seed grows into at its own period, and as two copies with other items between them.
data Attempt<T> { grown: Region<T>? = none, pair: Region<T>? = none }

// Returns those of the seed's regions that pass, and records the attempt.
fn attempt<T: Key + Copy>(
  items: [T],
  window: Span,
  seed: Seed,
  options: Options,
  edit history: History,
) -> Attempt<T> {
  require seed.is_in(window), history.window.holds(window), window.end <= items.size
  claim if result.grown is some(region) {
    is_finished(items, region, options) and lies_in(items, region, window)
  }

  claim if result.pair is some(region) {
    is_finished(items, region, options) and lies_in(items, region, window)
  }

  claim history.window == old history.window

  Probe { is_promising, passed } = probe(items, window, seed, options)
  var found = Attempt<T> {}, aligned = passed, is_beaten = false
  if is_promising {
    var region = grow(items, window, seed, options)
    aligned = spanning(aligned, region)
    if has_strayed(region, seed, options) {
      region = grow_onward(items, window, seed, options)
      aligned = spanning(aligned, region)
    }

    if passes(items, region, options) {
      // A pair scores less than the seed's period.
      is_beaten = region.score() >= seed.period
      found.grown = region
    }
  }

  // The items between a pair's copies leave less of the period to match.
  is_near = is_promising or 3 * passed.size() >= max(seed.period, 2 * options.min_score)
  if is_near and not is_beaten and grow_pair(items, window, seed, options) is some(pair) {
    aligned = spanning(aligned, pair)
    if passes(items, pair, options) { found.pair = pair }
  }

  history.add_attempt(seed, aligned)
  found
}

inline fn spanning<T>(span: Span, region: Region<T>) -> Span {
  Span { start: min(span.start, region.start), end: max(span.end, region.end) }
}

data Summary { span: Span, period: Size, rank: Int, score_to_beat: Int }

// How many long alignments have passed a position, and the size of the longest seed among theirs.
data Effort { attempts: u8 = 0, longest_seed: Size = 0 }

// For each position in the window, the effort that it has had, and the index of the best candidate
// that holds it.
type History { window: Span, efforts: List<Effort>, best: List<Size?>, summaries: List<Summary> }
  where efforts.size == window.end - window.start and best.size == efforts.size
  claim every slot in @best { (slot else -1) < @summaries.size }

fn History.new(window: Span) -> History {
  size = window.end - window.start
  History {
    window,
    efforts: List.filled(size, Effort {}),
    best: List.filled(size, none),
    summaries: [],
  }
}

fn History.add_attempt(edit self, seed: Seed, span: Span) {
  require @window.holds(span)

  if span.end - span.start < long_alignment { return }
  for edit effort in @efforts[span.start - @window.start..span.end - @window.start] {
    if effort.attempts < max_attempts + spare_attempts { effort.attempts += 1 }
    effort.longest_seed = max(effort.longest_seed, seed.size())
  }
}

// A region's rank is its score, unless it's only a little better than a candidate in the same place
// with a shorter period, in which case it ties with that one.
fn History.rank_of<T>(self, region: Region<T>) -> Int {
  require @window.start <= region.start < region.end <= @window.end
  proved require region.is_in_bounds()

  score = region.score()
  rival = @best_at((region.start + region.end) / 2) else return score
  if rival.period < region.period() and score <= rival.score_to_beat {
    min(score, rival.rank)
  } else {
    score
  }
}

// Records a candidate, and returns its rank.
fn History.add_candidate<T>(edit self, region: Region<T>) -> Int {
  require @window.start <= region.start < region.end <= @window.end
  proved require region.is_in_bounds()

  rank = @rank_of(region)
  @add_summary(Summary {
    span: span_of(region),
    period: region.period(),
    rank,
    score_to_beat: score_to_beat(region),
  })

  rank
}

fn History.add_summary(edit self, summary: Summary) {
  require @window.holds(summary.span)

  for position in summary.span.start - @window.start..summary.span.end - @window.start {
    if @best[position] is some(index) and @summaries[index].rank >= summary.rank { continue }
    @best[position] = @summaries.size
  }

  @summaries.push(summary)
}

fn History.best_at(self, position: Size) -> Summary? {
  require @window.start <= position < @window.end

  @summaries[try @best[position - @window.start]]
}

// The lesser of the efforts at the seed's two ends.
fn History.effort_at(self, seed: Seed) -> Effort {
  require seed.is_in(@window)

  first = @efforts[seed.start - @window.start]
  last = @efforts[seed.end - 1 - @window.start]
  Effort {
    attempts: min(first.attempts, last.attempts),
    longest_seed: min(first.longest_seed, last.longest_seed),
  }
}

// Whether even the spare attempts are used up.
fn History.is_exhausted(self, seed: Seed) -> Bool {
  require seed.is_in(@window)

  @effort_at(seed).attempts >= max_attempts + spare_attempts
}

fn History.is_worth_growing<T: Equal>(self, items: [T], seed: Seed) -> Bool {
  require seed.is_in(@window), @window.end <= items.size

  Effort { attempts, longest_seed } = @effort_at(seed)
  if attempts > 0 and 2 * seed.size() > 3 * longest_seed { return not @is_exhausted(seed) }
  attempts < max_attempts and not @explains(items, seed)
}

// Whether the seed lies in a candidate, and offers neither a shorter period nor a longer one under
// which that candidate's errors recur.
fn History.explains<T: Equal>(self, items: [T], seed: Seed) -> Bool {
  require seed.is_in(@window), @window.end <= items.size

  Summary { span, period, .. } = @best_at(seed.start) else return false
  if seed.start - seed.period < span.start or seed.end > span.end { return false }
  if seed.period <= period { return seed.period == period }
  seed.size() <= period
    or items[seed.start + period..seed.end] == items[seed.start..seed.end - period]
}
