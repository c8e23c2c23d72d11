// Checks that the tally has exactly these labels and totals.
pub fn check_tally(tally: Tally<Int>, expected: Map<LabelId, Total<Int>>) {
  var totals = copy tally.sparse
  for label, count in tally.counts {
    expect (count == 0) == (tally.last_keys[label] is none)
    if tally.last_keys[label] is some(last_key) { totals[u32(label)] = Total { count, last_key } }
  }

  expect totals == expected

  var used_blocks = u64(0)
  for label, _ in expected {
    if label < 1024 { used_blocks |= u64(1) << (label / 16) }
  }

  expect tally.used_blocks == used_blocks
}

test "a label is counted alike on each side of the dense limit" {
  label: LabelId = each(0, 5, dense_limit - 1, dense_limit, u32.max_value())
  is_dense = label <= dense_limit and each(false, true)
  var tally = if is_dense { Tally<Int>.dense() } else { Tally<Int>.new() }
  var later = Tally<Int>.new()
  tally.append(label, 1, 10)
  later.append(label, 2, 30)
  tally.append_all(later)
  check_tally(tally, Map.of_pairs([(label, Total { count: 3, last_key: 30 })]))
  expect tally.last_key(label) == 30 and tally.last_key(1) is none

  tally.adjust(label, -1)
  tally.remove_last(label, 10)
  check_tally(tally, Map.of_pairs([(label, Total { count: 1, last_key: 10 })]))

  // Its link leads out of the subtree.
  tally.remove_last(label, 5)
  check_tally(tally, Map())
  expect tally.last_key(label) is none
}
