// The search takes time in step with its input. A quadratic one would run far past these limits.
import tandem { Options }

// A log of loops within loops, each of which runs this many times. An item says how many of them
// end there, so for two it's 0 1 0 2 0 1 0 3 and so on.
fn nested_loops(times: Int, size: Size) -> List<u8> {
  List.filled_by(size, index => {
    var rest = index + 1, ended: u8 = 0
    while rest % times == 0 {
      rest /= times
      ended += 1
    }

    ended
  })
}

// The unit of four is too long, and its half only fits a few items at a time.
test "nested loops that are just over the longest period are searched quickly" {
  set_time_limit(60s)
  expect not tandem.find(nested_loops(2, 300_000), Options { max_period: 3 }).is_empty()
}

test "so are any nested loops, wherever the longest period falls among theirs" {
  set_time_limit(60s)
  items = nested_loops(each(2, 3), 180_000)
  options = Options { max_period: each(2, 3, 7, 8), max_error_percent: each(10, 20) }
  for region in tandem.find(items, options) {
    expect region.rebuild() == items[region.start..region.end]
  }
}

// Any edit could be the border between two of these regions, and each earlier one moves the next.
test "the borders in a long row of regions with one unit are settled quickly" {
  set_time_limit(60s)
  options = Options { max_period: 3, split_compounds: true }
  expect not tandem.find(nested_loops(2, 60_000), options).is_empty()
}

test "a region with thousands of parts is split quickly, even if half are left out" {
  set_time_limit(60s)
  var text = ""
  for index in 0..2000 {
    text.add("cstw".repeat(10 + index * index % 7) + "csrw".repeat(6))
  }

  (min_copies, count) = each((2, 4000), (7, 2000))
  options = Options { min_copies, max_period: 4, split_compounds: true }
  expect tandem.find(text.bytes, options).size == count
}
