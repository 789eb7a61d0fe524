// Turns each region to begin where the caller's own spelling of its unit does.
import ./describe { Alignment, Gap, describe }
import ./finish { holds_up }
import ./fit { rotated }
import ./grow { simplified }
import ./options { Options }
import ./region { Region }
import ./units { Spellings }

pub fn respell<T: Key + Copy>(
  items: [T],
  edit regions: List<Region<T>>,
  spellings: Spellings<T>,
  options: Options,
) {
  from items

  for edit region in regions {
    offset = spellings.offset_in(region.unit) else continue
    region = reread(items, region, offset, options) else continue
  }
}

// The region from its first match with this offset of its unit. It's none if that's no change, or
// would break a rule.
fn reread<T: Key + Copy>(
  items: [T],
  region: Region<T>,
  offset: Size,
  options: Options,
) -> Region<T>? {
  if offset == 0 { return none }
  start = try first_match(region, offset)
  gaps = gaps_of(region).filter(gap => gap.position > start)
  next = describe(items, rotated(region.unit, offset), Alignment { start, end: region.end, gaps })
  if not holds_up(items, next, options) { return none }

  // Without the items that it gave up, a multiple may no longer be clearly better.
  if simplified(items, next, options.any_repeat()) is none { next } else { none }
}

// Where the first item is that the edits leave matched with this offset of the unit.
fn first_match<T>(region: Region<T>, offset: Size) -> Size? {
  piece = try region.copies.first_where(piece => {
    offset < piece.covers
      and piece.edits.all(step => step.offset != offset or step.change is :insert(_))
  })

  inserted = piece.edits.count(step => step.offset <= offset and step.change is :insert(_))
  deleted = piece.edits.count(step => step.offset < offset and step.change is :delete)
  piece.start + offset + inserted - deleted
}

// The gaps from which `describe` would list the region's edits.
fn gaps_of<T>(region: Region<T>) -> List<Gap> {
  var gaps = List<Gap>()
  for piece in region.copies {
    for step in piece.edits {
      match step.change {
        :insert(_) => gaps.push(Gap { position: step.position, kind: :inserted })
        :delete => gaps.push(Gap { position: step.position, kind: :deleted })
        :substitute(_) => {}
      }
    }
  }

  gaps
}
