import ./plain

test "units share a number just if one is a rotation of the other" {
  units = plain.all_texts("abc", each(1..=5)) + plain.all_texts("ab", 7)
  numbers = unit_numbers(units)
  for i, a in units {
    for j, b in units {
      expect (numbers[i] == numbers[j]) == (a.size == b.size and (a + a).contains(b))
    }
  }
}
