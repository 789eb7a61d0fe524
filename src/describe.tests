fn describe_all(text: Str, unit: Str, gaps: [Gap]) -> Region<Char> {
  describe(text.char_list(), unit.char_list(), Alignment { start: 0, end: text.size, gaps })
}

test "each copy lists how it departs from the unit" {
  gaps = [Gap { position: 6, kind: :inserted }, Gap { position: 10, kind: :deleted }]
  region = describe_all("aXcdabYcdacdab", "abcd", gaps)
  expect region.copies == [
    UnitCopy {
      start: 0,
      end: 4,
      covers: 4,
      edits: [Edit { offset: 1, position: 1, change: :substitute('X') }],
    },
    UnitCopy {
      start: 4,
      end: 9,
      covers: 4,
      edits: [Edit { offset: 2, position: 6, change: :insert('Y') }],
    },
    UnitCopy {
      start: 9,
      end: 12,
      covers: 4,
      edits: [Edit { offset: 1, position: 10, change: :delete }],
    },
    UnitCopy { start: 12, end: 14, covers: 2, edits: [] },
  ]

  expect region.size() == 14 and region.period() == 4
  expect region.full_copies() == 3 and region.copy_count() == 3.5
  expect region.partial_copy()?.start == 12
  expect region.edit_count() == 3 and region.score() == 1
}

test "a region that ends with its unit has no partial copy" {
  expect describe_all("abcabc", "abc", []).partial_copy() is none
}

test root_size {
  "a".bytes        => 1
  "aaaaaa".bytes   => 1
  "ababab".bytes   => 2
  "abababab".bytes => 2
  "ababa".bytes    => 5
  "abaaba".bytes   => 3
}

type Unit = List<Bool> where it.size > 0

test "the edits rebuild the items, however poor the alignment" (
  items: List<Bool>,
  unit: Unit,
  gaps: List<Gap>,
) {
  in_order = gaps.sorted_by(gap => gap.position)
  region = describe(items, unit, Alignment { start: 0, end: items.size, gaps: in_order })
  expect region.rebuild() == items
}
