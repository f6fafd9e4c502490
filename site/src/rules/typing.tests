expect read_range(" 3 ") == Range.exactly(3)
expect read_range("1-3") == Range { low: 1, high: 3 }
expect read_range("1 .. 3") == Range { low: 1, high: 3 }
expect read_range(">= 2") == Range { low: 2 }
expect read_range("2+") == Range { low: 2 }
expect read_range(">0") == Range { low: 1 }
expect read_range("≤4") == Range { high: 4 }
expect read_range("<4") == Range { high: 3 }
expect read_range("?") == Range {}
expect read_range("9999") == Range.exactly(9999)

test "what isn't a range of whole numbers is refused" {
  expect read_range(each("", "-1", "1.5", "x", "3-1", "1-", "<0", "1 2", "1-2-3")) is none
  expect read_range(each("10000", ">9999", "99999999999999999999999")) is none
}

type Entry = Int where 0 <= it <= max_entry

test "a range reads back as it prints" (low: Entry, high: Entry?) {
  range = Range { low: min(low, high else low), high: high.map(it => Count(it)) }
  expect read_range(range.text()) == range
}
