// Looks for a way to raise a region's score by cutting items off one of its ends.
import ./align { Progress, progress_of }
import ./options { Options }
import ./region { Region }

// Whether such a cut leaves two full copies within the error limit. With a minimum of two, a region
// may go on to a match to complete its second copy, so the new end has to be a match too.
pub fn has_better_cut<T>(region: Region<T>, options: Options) -> Bool {
  proved require region.is_in_bounds()
  claim never panics
  claim if is_barely_interrupted(region) { not result }

  match better_cut(region, Options { max_error_percent: options.max_error_percent }) {
    :at_match => true
    :at_edit => options.min_copies > 2
    :nowhere => false
  }
}

// Where a better cut would leave the region's new end. If either would do, it's at a match.
type Cut = at_match | at_edit | nowhere

fn better_cut<T>(region: Region<T>, options: Options) -> Cut {
  proved require region.is_in_bounds()
  claim never panics
  claim if is_barely_interrupted(region) { result is :nowhere }

  whole = progress_of(region.copies)

  // Cutting off a match never helps, so only the ends of each run of matches are tried.
  var run_start = Progress {}, covered: Size = 0, found = Cut.nowhere
  for index, piece in region.copies {
    invariant covered == region.copies[..index].sum(done => done.covers)
    invariant run_start.edits == region.copies[..index].sum(done => done.edits.size)
    invariant run_start.size <= whole.size and run_start.covered <= covered
    invariant if is_barely_interrupted(region) { run_start.gain() >= 0 and found is :nowhere }

    for count, step in piece.edits {
      invariant run_start.edits == region.copies[..index].sum(done => done.edits.size) + count
      invariant run_start.size <= whole.size and run_start.covered <= covered + piece.covers
      invariant if is_barely_interrupted(region) { run_start.gain() >= 0 and found is :nowhere }

      run_end = Progress {
        size: step.position - region.start,
        covered: covered + step.offset,
        edits: run_start.edits,
      }

      if is_better_from(run_start, run_end, whole, region.period(), options) {
        if run_start != run_end { return :at_match }
        found = :at_edit
      }

      run_start = Progress {
        size: run_end.size + Int(step.change is not :delete),
        covered: run_end.covered + Int(step.change is not :insert(_)),
        edits: run_end.edits + 1,
      }
    }

    covered += piece.covers
  }

  if not is_better_from(run_start, whole, whole, region.period(), options) { return found }
  if run_start != whole { :at_match } else { :at_edit }
}

// Whether the region's edits, if any, are insertions in a row, with at least twice as many matches
// on each side of them.
pub spec fn is_barely_interrupted<T>(region: Region<T>) -> Bool {
  count = region.copies.sum(piece => piece.edits.size)
  every piece in region.copies {
    every i in 0..piece.edits.size {
      piece.edits.size == count
        and piece.edits[i].change is :insert(_)
        and piece.edits[i].position == piece.start + i
        and region.start + 2 * count <= piece.start <= region.end - 3 * count
    }
  }
}

// Whether the region would be better if it began or ended with this run, which may be empty.
inline fn is_better_from(
  run_start: Progress,
  run_end: Progress,
  whole: Progress,
  period: Size,
  options: Options,
) -> Bool {
  [run_end, whole.less(run_start)].any(kept => {
    kept.gain() > whole.gain()
      and kept.covered >= 2 * period
      and options.allows_edits(kept.edits, kept.size)
  })
}
