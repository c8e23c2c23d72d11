fn members(range: Range<Int>) -> List<Int> { [1, 2, 3, 4, 5].filter(key => range.has(key)) }

test "each end includes its key, excludes it or is open" {
  expect members(Range.half_open(2, 4)) == [2, 3]
  expect members(Range.closed(2, 4)) == [2, 3, 4]
  expect members(Range { start: :excluded(2) }) == [3, 4, 5]
  expect members(Range { end: :included(2) }) == [1, 2]
  expect members(Range {}) == [1, 2, 3, 4, 5]
}

test "a range whose ends meet holds their key only if both include it" {
  expect members(Range.closed(3, 3)) == [3]
  expect members(Range.half_open(3, 3)) == []
  expect members(Range { start: :excluded(3), end: :included(3) }) == []
}

test "a range that ends before it starts is empty" { expect members(Range.closed(4, 2)) == [] }
