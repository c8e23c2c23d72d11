// What a leaf should hold for one entry.
data Row { key: Int, value: Int, label: LabelId }

// `outside` has the key of each label's last entry before the leaf.
fn check(leaf: Leaf<Int, Int>, rows: [Row], outside: Map<LabelId, Int>) {
  expect leaf.keys == rows.map(row => row.key)
  var latest = copy outside
  for at, row in rows {
    expect leaf.value(at) == row.value and leaf.label(at) == row.label
    expect leaf.link(at) == latest.put(row.label, row.key)
    expect leaf.previous_position(at) == rows[..at].find_last_where(it => it.label == row.label)
    expect leaf.next_position(at)
      == rows[at + 1..].find_where(it => it.label == row.label).map(gap => at + 1 + gap)
  }

  expect leaf.chains.size == Set.of(rows.map(row => row.label)).size
  for index, chain in leaf.chains {
    expect leaf.find_chain(chain.label) == index
    expect Int(chain.first) == rows.find_where(row => row.label == chain.label)
    expect Int(chain.last) == rows.find_last_where(row => row.label == chain.label)
    expect chain.count == rows.count(row => row.label == chain.label)
    if chain.link is some(key) { expect leaf.link(try leaf.position_after(key)) == key }
  }

  expect leaf.position_after(Int.min_value()) is none

  expect leaf.chains.map(chain => chain.link else Int.min_value()).is_sorted()
}

fn add(edit leaf: Leaf<Int, Int>, at: Int, row: Row, link: Int?) {
  leaf.insert(at, row.key, row.value)
  if leaf.find_chain(row.label) is some(index) {
    expect leaf.join_chain(at, index) == (at == leaf.chains[index].last)
  } else {
    leaf.start_chain(at, row.label, link)
  }
}

type FewKeys = Int where 0 <= it < 16
type FewLabels = u32 where it < 5
type KeyBefore = Int where -9 <= it < 0
type Step = toggle(FewKeys, FewLabels) | relink(FewLabels, KeyBefore?)

test "a leaf keeps its links through any edits, a split and a merge" (
  steps: List<Step>,
  split_key: FewKeys,
) {
  var leaf = Leaf<Int, Int>.new(), rows = List<Row>(), outside = Map<LabelId, Int>()
  for value, step in steps {
    match step {
      :toggle(key, label) => {
        at = rows.count(row => row.key < key)
        if rows.get(at)?.key == key {
          row = rows.remove(at)
          expect leaf.leave_chain(at) == rows[at..].all(later => later.label != row.label)
          expect leaf.remove(at) == (key, row.value)
        } else {
          rows.insert(at, Row { key, value, label })
          add(edit leaf, at, rows[at], outside.get(label))
        }
      }
      :relink(label, link) => {
        if link is some(key) { outside[label] = key } else { outside.swap_remove(label) }
        if leaf.find_chain(label) is some(index) { leaf.relink(index, outside.get(label)) }
      }
    }

    check(leaf, rows, outside)
  }

  var right = Leaf<Int, Int>.new(), outside_right = copy outside
  start = rows.count(row => row.key < split_key)
  for row in rows[..start] { outside_right[row.label] = row.key }
  leaf.move_entries(start, edit right)
  check(leaf, rows[..start], outside)
  check(right, rows[start..], outside_right)

  right.move_entries(0, edit leaf)
  check(leaf, rows, outside)
  check(right, [], Map())
}

test "a full leaf's positions and counts fit in their bytes" {
  label_count = each(1, 2, max_leaf_size)
  is_at_front = each(true, false)
  var leaf = Leaf<Int, Int>.new(), rows = List<Row>(), outside = Map<LabelId, Int>()
  for n in 0..max_leaf_size {
    (at, key) = if is_at_front { (0, 1000 - n) } else { (n, n) }
    label = u32(n % label_count)
    rows.insert(at, Row { key, value: n, label })
    add(edit leaf, at, rows[at], outside.get_or_insert(label, -1 - n))
  }

  check(leaf, rows, outside)
  for (label, link) in [(rows[0].label, -999), (rows[1].label, -1)] {
    outside[label] = link
    leaf.relink(try leaf.find_chain(label), link)
    check(leaf, rows, outside)
  }

  while rows.size > 0 {
    at = if is_at_front { 0 } else { rows.size - 1 }
    _ = leaf.leave_chain(at)
    expect leaf.remove(at).1 == rows.remove(at).value
    if rows.size % 50 == 4 { check(leaf, rows, outside) }
  }
}
