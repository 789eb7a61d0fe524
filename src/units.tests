import ./plain

test "units share a number just if one is a rotation of the other" {
  units = plain.all_texts("abc", each(1..=5)) + plain.all_texts("ab", 7)
  numbers = unit_numbers(units)
  for i, a in units {
    for j, b in units {
      expect (numbers[i] == numbers[j]) == (a.size == b.size and (a + a).contains(b))
    }
  }
}

test "a unit is turned into the first spelling that's a rotation of it" {
  size = each(1..=5)
  texts = plain.all_texts("abc", size)
  stride = each(1, 2, 7)
  listed =
    [List<u8>()] + List.filled_by(texts.size / stride, index => texts[index * stride]).reversed()
  spellings = Spellings.of(listed)
  for unit in plain.all_texts("abcd", size) {
    turned = spellings.offset_in(unit).map(offset => unit[offset..] + unit[..offset])
    expect turned == listed.first_where(mine => mine.size == size and (unit + unit).contains(mine))
  }
}
