// What a leaf should hold for one entry.
data Item { key: Int, value: Int, label: LabelId }

// `outside` has the key of each label's last entry before the leaf.
fn check(leaf: Leaf<Int, Int>, items: [Item], outside: Map<LabelId, Int>) {
  expect leaf.keys == items.map(item => item.key)
  var latest = copy outside
  for at, item in items {
    expect leaf.value(at) == item.value and leaf.label(at) == item.label
    expect leaf.link(at) == latest.put(item.label, item.key)
    expect leaf.previous_position(at) == items[..at].find_last_where(it => it.label == item.label)
    expect leaf.next_position(at)
      == items[at + 1..].find_where(it => it.label == item.label).map(gap => at + 1 + gap)
  }

  expect leaf.chains.size == Set.of(items.map(item => item.label)).size
  for index, chain in leaf.chains {
    expect leaf.find_chain(chain.label) == index
    expect Int(chain.first) == items.find_where(item => item.label == chain.label)
    expect Int(chain.last) == items.find_last_where(item => item.label == chain.label)
    expect chain.count == items.count(item => item.label == chain.label)
    if chain.link is some(key) { expect leaf.link(try leaf.position_after(key)) == key }
  }

  expect leaf.position_after(Int.min_value()) is none

  expect leaf.chains.map(chain => chain.link else Int.min_value()).is_sorted()
}

fn add(edit leaf: Leaf<Int, Int>, at: Int, item: Item, link: Int?) {
  leaf.insert(at, item.key, item.value)
  if leaf.find_chain(item.label) is some(index) {
    expect leaf.join_chain(at, index) == (at == leaf.chains[index].last)
  } else {
    leaf.start_chain(at, item.label, link)
  }
}

type FewKeys = Int where 0 <= it < 16
type FewLabels = u32 where it < 5
type KeyBefore = Int where -9 <= it < 0
type Step = toggle(FewKeys, FewLabels) | relink(FewLabels, KeyBefore?)

test "a leaf keeps its links through any edits, a split and a merge" (
  steps: List<Step>,
  split_key: FewKeys,
) {
  var leaf = Leaf<Int, Int>.new(), items = List<Item>(), outside = Map<LabelId, Int>()
  for value, step in steps {
    match step {
      :toggle(key, label) => {
        at = items.count(item => item.key < key)
        if items.get(at)?.key == key {
          item = items.remove(at)
          expect leaf.ends_chain(at) == items[at..].all(later => later.label != item.label)
          leaf.leave_chain(at)
          expect leaf.remove(at) == (key, item.value)
        } else {
          items.insert(at, Item { key, value, label })
          add(edit leaf, at, items[at], outside.get(label))
        }
      }
      :relink(label, link) => {
        if link is some(key) { outside[label] = key } else { outside.swap_remove(label) }
        if leaf.find_chain(label) is some(index) { leaf.relink(index, outside.get(label)) }
      }
    }

    check(leaf, items, outside)
  }

  var right = Leaf<Int, Int>.new(), outside_right = copy outside
  start = items.count(item => item.key < split_key)
  for item in items[..start] { outside_right[item.label] = item.key }
  leaf.move_entries(start, edit right)
  check(leaf, items[..start], outside)
  check(right, items[start..], outside_right)

  right.move_entries(0, edit leaf)
  check(leaf, items, outside)
  check(right, [], Map())
}

test "a full leaf's positions and counts fit in their bytes" {
  label_count = each(1, 2, max_leaf_size)
  is_at_front = each(true, false)
  var leaf = Leaf<Int, Int>.new(), items = List<Item>(), outside = Map<LabelId, Int>()
  for n in 0..max_leaf_size {
    (at, key) = if is_at_front { (0, 1000 - n) } else { (n, n) }
    label = u32(n % label_count)
    items.insert(at, Item { key, value: n, label })
    add(edit leaf, at, items[at], outside.get_or_insert(label, -1 - n))
  }

  check(leaf, items, outside)
  for (label, link) in [(items[0].label, -999), (items[1].label, -1)] {
    outside[label] = link
    leaf.relink(try leaf.find_chain(label), link)
    check(leaf, items, outside)
  }

  while items.size > 0 {
    at = if is_at_front { 0 } else { items.size - 1 }
    leaf.leave_chain(at)
    expect leaf.remove(at).1 == items.remove(at).value
    if items.size % 50 == 4 { check(leaf, items, outside) }
  }
}
