// Splits a region where its unit changes.
//
// A plan only counts the edits that its tracks list. Each of its parts then has to be read as an
// ordinary region, and may come out differently, so it's these parts that have to beat the whole.
import ./align { Span, progress_of }
import ./fit { span_of, unchanged }
import ./grow { read_as }
import ./options { Options }
import ./piece { Piece, Terms, part_charge }
import ./plans { Stretch, Worth, best_plan }
import ./region { Region }
import ./ties { slid }
import ./tracks { Track, find_tracks }
import ./units { is_same_unit, unit_numbers }

// If a plan falls short, the tracks that let it down are dropped for the next. The last has only
// exact tracks, so that noisy ones can't hide a split into exact repeats.
const max_plans = 3

// Returns the best parts for the region, if they beat it. They may take in any of the room.
pub fn split<T: Key + Copy>(
  items: [T],
  room: Span,
  region: Region<T>,
  options: Options,
) -> List<Piece<T>>? {
  terms = Terms.for_parts_of(region)
  if room.size() < 2 * terms.least_size { return none }
  var tracks = find_tracks(items, room, region, options)
  var best: List<Piece<T>>? = none
  var to_beat = Worth { total: region.score() - part_charge, parts: 1 }
  for attempt in 1..=max_plans {
    if attempt == max_plans { tracks.retain(track => track.is_exact()) }
    (stretches, planned) = best_plan(tracks, span_of(region), terms, options) else break
    if not planned.beats(to_beat) { break }

    var found = List<Piece<T>>(), failed = Set<Size>()
    for stretch in stretches {
      (track, span) = (tracks[stretch.track], stretch.span)
      part = terms.read(items, span, track.guess_at(span.end), options)
      promised = track.stretch(span.start, span.end - 1).gain() - track.unit.size
      if (part?.region.score() else 0) < promised { failed.add(stretch.track) }
      if take part is some(piece) { found.push(piece) }
    }

    parts = with_units_apart(items, found, options)
    worth = Worth { total: parts.sum(part => part.region.score() - part_charge), parts: parts.size }
    if parts.size >= 2 and worth.beats(to_beat) {
      to_beat = worth
      best = parts
    }

    if not planned.beats(to_beat) { break }
    tracks = without(tracks, failed)
  }

  parts = try take best
  slid(items, parts, options) else parts
}

// Makes one part of each row that has the same unit, or else keeps the best of that row.
fn with_units_apart<T: Key + Copy>(
  items: [T],
  take parts: List<Piece<T>>,
  options: Options,
) -> List<Piece<T>> {
  units = unit_numbers(parts.map(part => part.region.unit))
  var apart = List<Piece<T>>(), first: Size = 0
  for last in 0..parts.size {
    if units.get(last + 1) == units[last] { continue }
    var best = parts[first..=last].max_by(part => part.region.score()) else continue
    if first < last and joined(items, parts[first], parts[last], options) is some(one) {
      if one.region.score() > best.region.score()
          and is_same_unit(one.region.unit, best.region.unit) {
        best = one
      }
    }

    apart.push(best)
    first = last + 1
  }

  apart
}

// Reads two pieces with the same unit as one, along with the items between them.
pub fn joined<T: Key + Copy>(
  items: [T],
  left: Piece<T>,
  right: Piece<T>,
  options: Options,
) -> Piece<T>? {
  terms = Terms { least_size: max(left.terms.least_size, right.terms.least_size) }
  both = Span { start: left.region.start, end: right.region.end }
  terms.read(items, both, unchanged(right.region), options)
}

fn without<T>(take tracks: List<Track<T>>, indexes: Set<Size>) -> List<Track<T>> {
  var rest = List<Track<T>>()
  for index, track in take tracks {
    if not indexes.has(index) { rest.push(track) }
  }

  rest
}
