// Measures how far a pattern matches a text at many shifts, in time that's in step with their
// number and the longest match. This is the Z algorithm.
import ./align { Direction, Span, nth }

// For each shift below `count`, how many of the pattern's items match the text's from there on.
// Going backward, both are read from their ends.
pub fn match_sizes<T: Equal>(
  pattern: [T],
  text: [T],
  count: Size,
  direction: Direction,
) -> List<Size> {
  require count <= text.size
  claim result.size == count
  claim every shift in 0..count { is_longest(pattern, text, shift, result[shift], direction) }

  // First the pattern is matched with itself.
  var own: List<Size> = [pattern.size], known = Span { start: 0, end: 0 }
  for shift in 1..min(count, pattern.size) {
    size = match_at(pattern, pattern, shift, own, edit known, direction)
    own.push(size)
  }

  var sizes = List<Size>()
  known = Span { start: 0, end: 0 }
  for shift in 0..count {
    invariant every i in 0..shift { is_longest(pattern, text, i, sizes[i], direction) }
    invariant agree(pattern, text, known.start, known.end - known.start, direction)

    sizes.push(match_at(pattern, text, shift, own, edit known, direction))
  }

  sizes
}

// `known` is the match that reaches furthest into the text so far. Inside it, the text is the same
// as the pattern, so the pattern's `own` matches say how many items needn't be compared again.
inline fn match_at<T: Equal>(
  pattern: [T],
  text: [T],
  shift: Size,
  own: [Size],
  edit known: Span,
  direction: Direction,
) -> Size {
  proved require known.start <= shift <= text.size and known.start <= known.end
  proved require agree(pattern, text, known.start, known.end - known.start, direction)
  proved require shift >= known.end or shift - known.start < own.size
  proved require every i in 0..own.size { is_longest(pattern, pattern, i, own[i], direction) }
  claim is_longest(pattern, text, shift, result, direction)
  claim known == old known or known == Span { start: shift, end: shift + result }

  var size: Size = if shift < known.end {
    min(own[shift - known.start], known.end - shift)
  } else {
    0
  }

  while size < pattern.size
      and shift + size < text.size
      and nth(pattern, size, direction) == nth(text, shift + size, direction) {
    invariant agree(pattern, text, shift, size, direction)

    size += 1
  }

  if shift + size > known.end { known = Span { start: shift, end: shift + size } }
  size
}

// Whether the pattern's first `size` items are the text's from `shift` on.
pub spec fn agree<T: Equal>(
  pattern: [T],
  text: [T],
  shift: Int,
  size: Int,
  direction: Direction,
) -> Bool {
  0 <= shift and 0 <= size <= pattern.size and shift + size <= text.size and match direction {
    :forward => pattern[..size] == text[shift..shift + size]
    :backward => pattern[pattern.size - size..] == text[text.size - shift - size..text.size - shift]
  }
}

pub spec fn is_longest<T: Equal>(
  pattern: [T],
  text: [T],
  shift: Int,
  size: Int,
  direction: Direction,
) -> Bool {
  agree(pattern, text, shift, size, direction)
    and not agree(pattern, text, shift, size + 1, direction)
}
