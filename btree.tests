import random
import ./tally { Total, check_tally, dense_limit }

// What the tree should hold for one entry.
data Item { key: Int, label: LabelId, value: Int }

type Subject = BTree<Int, Int>

// What a walk of the tree has found so far, from left to right.
type Walk {
  items: List<Item> = [],
  links: List<Int?> = [],
  leaves: List<Int> = [],
  branches: Int = 0,
}

// Checks a branch's balance, least links and tally, and all below it. Returns its height.
fn check_branch(tree: Subject, index: Int, edit walk: Walk) -> Int {
  branch = tree.branches[index]
  fewest = if index == root and branch.has_leaves { 1 } else { 2 }
  expect fewest <= branch.children.size <= tree.shape.fanout
  expect branch.separators.size == branch.children.size - 1
  walk.branches += 1

  start = walk.items.size
  var heights = Set<Int>()
  for position, child in branch.children {
    parent = Slot { branch: index, position }
    first = walk.items.size
    if branch.has_leaves {
      expect tree.leaf_parents[child.node] == parent
      heights.add(0)
      walk.leaves.push(child.node)
      leaf = tree.leaves[child.node]
      expect min(tree.size(), 1) <= leaf.size() <= tree.shape.leaf_size
      for at, key in leaf.keys {
        walk.items.push(Item { key, label: leaf.label(at), value: leaf.value(at) })
        walk.links.push(leaf.link(at))
      }
    } else {
      expect tree.branches[child.node].parent == parent
      heights.add(check_branch(tree, child.node, edit walk))
    }

    links = walk.links[first..]
    expect child.least_link == if links.has(none) { none } else { links.filter_map(it => it).min() }
    if position > 0 {
      expect walk.items[first - 1].key < branch.separators[position - 1] <= walk.items[first].key
    }
  }

  var totals = Map<LabelId, Total<Int>>()
  for item in walk.items[start..] {
    totals[item.label] = Total {
      count: (totals.get(item.label)?.count else 0) + 1,
      last_key: item.key,
    }
  }

  check_tally(branch.tally, totals)
  expect branch.size == walk.items.size - start and heights.size == 1
  heights.keys()[0] + 1
}

fn check(tree: Subject, model: Map<Int, Item>) {
  var walk = Walk {}, latest = Map<LabelId, Int>()
  height = check_branch(tree, root, edit walk)
  expect 1 << (height - 1) <= max(tree.size(), 1)
  expect walk.items == model.values().sorted_by(item => item.key)
  for at, item in walk.items { expect walk.links[at] == latest.put(item.label, item.key) }

  expect walk.leaves.first() == first_leaf and walk.leaves.last() == tree.last_leaf
  expect tree.branches[root].parent is none
  expect walk.leaves.size + tree.free_leaves.size == tree.leaves.size
  expect walk.branches + tree.free_branches.size == tree.branches.size
}

// Here each label is its own id.
const own_ids: Labels<LabelId> = numbered_labels(1101)

fn numbered_labels(count: Int) -> Labels<LabelId> {
  var labels = Labels<LabelId>.new()
  for id in 0..count { _ = labels.acquire(u32(id)) }
  labels
}

// Compares each query with a scan of the model.
fn check_range(tree: Subject, model: Map<Int, Item>, range: Range<Int>) {
  items = model.values().filter(item => range.has(item.key)).sorted_by(item => item.key)
  var visited = List<(Int, Int)>()
  tree.each_in(range, (key, value) => visited.push((key, value)))
  expect visited == items.map(item => (item.key, item.value))
  expect tree.count_entries_in(range) == items.size

  listed = tree.labels_in(range, own_ids).map(it => (it.label, it.first_key, it.last_key, it.count))
  groups = items.group_by(item => item.label)
  expect listed == groups.map((label, all) => (label, all[0].key, all[all.size - 1].key, all.size))
  label_count = Set.of(model.map((_, item) => item.label)).size
  expect tree.count_labels_in(range, label_count) == groups.size
  check_work(tree, range, groups.map((_, all) => all[0].key))
  for label in label_ids { check_matches(tree, label, range, groups.get(label) else []) }
}

fn check_matches(tree: Subject, label: LabelId, range: Range<Int>, items: [Item]) {
  matches = tree.matches(label, range) else {
    expect items.is_empty()
    return
  }

  keys = List.filled_by(matches.size(), n => tree.key(tree.place_of(label, matches.start + n)))
  expect keys.size > 0 and keys == items.map(item => item.key)

  var upward = List<(Int, Int)>(), downward = List<(Int, Int)>()
  tree.each_match(matches, :ascending, items.size, (key, value) => upward.push((key, value)))
  tree.each_match(matches, :descending, items.size, (key, value) => downward.push((key, value)))
  expect upward == items.map(item => (item.key, item.value)) and downward == upward.reversed()
}

// Between a range's end leaves, the search reads only leaves that have a label's first entry, and
// the totals come from at most two rows of subtrees for each level of the tree.
fn check_work(tree: Subject, range: Range<Int>, first_keys: [Int]) {
  if range.is_backward() { return }
  (first, last) = (tree.first_leaf_of(range), tree.last_leaf_of(range))
  if first == last { return }
  rows = tree.rows_between(first, last)
  leaves_with_firsts = Set.of(first_keys.map(key => tree.find(key).0.leaf)).keys()
  expect tree.leaves_to_search(range, rows, proof_only(first), proof_only(last))
    == leaves_with_firsts.filter(leaf => leaf != first and leaf != last)
  expect 1 << (rows.size / 2) <= tree.size()
}

// Removes the key if there's no label, and otherwise adds or relabels it.
fn change(edit tree: Subject, edit model: Map<Int, Item>, key: Int, new_label: LabelId?) {
  (place, is_found) = tree.find(key)
  expect is_found == model.has(key)
  if new_label is some(label) {
    edit item = model.get_or_insert(key, Item { key, label, value: 100 * key + label })
    item.label = label
    if is_found { tree.relabel(place, label) } else { tree.insert(place, key, label, item.value) }
  } else if is_found {
    expect tree.remove(place) == model.swap_remove(key)?.value
  }
}

// Only some of these have a bit in a leaf, and a place in a tally's lists.
const label_ids: List<LabelId> = [0, 1, 2, 600, dense_limit - 1, dense_limit, 1100]

fn each_shape() -> Shape {
  each(
    Shape { leaf_size: 2, fanout: 3 },
    Shape { leaf_size: 4, fanout: 4 },
    Shape { leaf_size: 9, fanout: 12 },
  )
}

// With so few keys, two steps often name the same one.
type FewKeys = Int where 0 <= it < 24
type FewLabels = Int where 0 <= it < 7

test "a tree holds what a Map would, in order and in balance" (steps: List<(FewKeys, FewLabels?)>) {
  var tree = Subject.new(each_shape()), model = Map<Int, Item>()
  for (key, label) in steps {
    change(edit tree, edit model, key, label.map(n => label_ids[n]))
    check(tree, model)
  }
}

test "every range of a deep tree is listed, counted and visited as a scan would" {
  var tree = Subject.new(each_shape()), model = Map<Int, Item>()
  for i in 0..30 {
    change(edit tree, edit model, i * 7 % 30, label_ids[i * i % 11 % 7])
  }

  // This leaves separators that are no longer keys.
  for key in 0..30 by 4 { change(edit tree, edit model, key, none) }
  for start in -1..=30 {
    for end in -1..=30 {
      check_range(tree, model, Range.half_open(start, end))
      check_range(tree, model, Range { start: :excluded(start), end: :included(end) })
    }

    check_range(tree, model, Range { start: :included(start) })
    check_range(tree, model, Range { end: :included(start) })
  }
}

test "a tree stays in balance whatever order keys come and go in" {
  // These strides go through all 101 keys: upward, downward, in a zigzag and scattered.
  stride_in = each(1, 100, 50, 37)
  stride_out = each(1, 100, 50, 37)
  var tree = Subject.new(each_shape()), model = Map<Int, Item>()
  for i in 0..101 {
    change(edit tree, edit model, i * stride_in % 101, label_ids[i * i % 11 % 7])
    check(tree, model)
  }

  for i in 0..101 {
    change(edit tree, edit model, i * stride_out % 101, none)
    check(tree, model)
  }
}

test "a deep tree keeps its links as it grows, churns and shrinks" {
  var tree = Subject.new(each_shape()), model = Map<Int, Item>(), rng = random.new(each(0..2))
  for removals in [0.1, 0.5, 0.95] {
    for step in 0..900 {
      // The later labels are rare, so their links cross several branches.
      label = label_ids[min(rng.next().trailing_zeros(), 6)]
      change(edit tree, edit model, rng.below(300), if rng.chance(removals) { none } else { label })
      if step % 10 == 0 {
        check(tree, model)
        check_range(tree, model, Range.closed(rng.below(200), rng.below(200) + 100))
      }
    }
  }
}
