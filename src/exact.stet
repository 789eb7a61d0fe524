// Makes sure that no exact repeat is missed.
//
// Growing is a heuristic, which may skip a seed or lead it elsewhere. So once the candidates run
// out, each exact repeat that's still free becomes a candidate as it stands.
import ./align { Span }
import ./candidates { Candidate }
import ./describe { Alignment, describe }
import ./finish { is_finished, passes }
import ./options { Options }
import ./seeds { Seed, max_occurrences, widen }
import ./taken { free_spans }

// Returns the seeds that have enough exact copies, and are long enough to be worth keeping track
// of.
pub fn runs_among(seeds: [Seed], options: Options) -> List<Seed> {
  seeds.filter(seed => is_run(seed, options))
}

fn is_run(seed: Seed, options: Options) -> Bool {
  seed.size() / seed.period + 1 >= options.min_copies
    and seed.period + seed.size() >= options.min_score
}

// Returns what's free of the runs, where that's an exact repeat that meets the options.
pub fn free_exact_repeats<T: Key + Copy>(
  items: [T],
  is_taken: [Bool],
  take runs: List<Seed>,
  options: Options,
) -> List<Candidate<T>> {
  claim every candidate in result {
    is_finished(items, candidate.region, Options { ..options, min_copies: 2 })
  }

  var candidates = List<Candidate<T>>(), pending = runs
  while pending.pop() is some(run) {
    for span in free_spans(is_taken, Span { start: run.start - run.period, end: run.end }) {
      part = run.within(span.start, span.end) else continue
      if not is_run(part, options) { continue }
      alignment = Alignment { start: span.start, end: span.end, gaps: [] }
      region = describe(items, items[span.start..part.start], alignment)
      if options.accepts(region) and passes(items, region, Options { ..options, min_copies: 2 }) {
        candidates.push(Candidate { rank: region.score(), region, origin: span })
      } else {
        pending.append(runs_among(repeats_of_run(items, part, options), options))
      }
    }
  }

  candidates
}

// The seeds miss two copies of a unit such as "acacacacacaca", in which each fragment recurs too
// often. If they have the score, that run has it too or is within a period of it. So this takes a
// run that falls short, and tries it as the first of two copies.
fn repeats_of_run<T: Equal>(items: [T], run: Seed, options: Options) -> List<Seed> {
  if run.size() < max_occurrences * run.period { return [] }
  size = run.period + run.size()
  middle = run.end - size / 2
  var seeds = List<Seed>()
  for period in options.min_score - run.period..=min(size, options.max_period else size) {
    twin = middle + period
    if twin < items.size and items[twin] == items[middle] {
      seeds.push(widen(items, Seed { period, start: twin, end: twin + 1 }))
    }
  }

  seeds
}
