// Checks the balance and the summary of every node, and returns the keys from left to right.
fn checked_keys(tree: Tree<Int, Int, Int>) -> List<Int> {
  node = tree.root else return []
  keys = checked_keys(node.left) + [node.item.key] + checked_keys(node.right)
  expect node.size == keys.size
  expect node.height == 1 + max(node.left.height(), node.right.height())
  expect (node.left.height() - node.right.height()).abs() <= 1

  var links = List<Int?>()
  tree.each_in(Range {}, item => links.push(item.link))
  least = if links.has(none) { none } else { links.filter_map(link => link).min() }
  expect node.least_link == least
  keys
}

// With so few keys, two steps often name the same one.
type FewKeys = Int where 0 <= it < 24
type Step = insert(FewKeys, Int, Int?) | relink(FewKeys, Int?) | remove(FewKeys)

test "a tree holds what a Map would, in order and in balance" (steps: List<Step>) {
  var tree = Tree<Int, Int, Int>.new(), model = Map<Int, Item<Int, Int, Int>>()
  for step in steps {
    match step {
      :insert(key, value, link) => if not model.has(key) {
        model[key] = Item { key, value, link }
        tree.insert(model[key])
      }
      :relink(key, link) => if edit model.get(key) is some(item) {
        item.link = link
        tree.relink(key, link)
      }
      :remove(key) => expect tree.remove(key) == model.swap_remove(key)
    }

    expect checked_keys(tree) == model.keys().sorted()
    for key in 0..24 { expect tree.get(key) == model.get(key) }
  }
}

test "a tree stays in balance whatever order keys come and go in" {
  // These strides go through all 101 keys: upward, downward, in a zigzag and scattered.
  stride_in = each(1, 100, 50, 37)
  stride_out = each(1, 100, 50, 37)
  var tree = Tree<Int, Int, Int>.new()
  for i in 0..101 {
    tree.insert(Item { key: i * stride_in % 101, value: i, link: i * 7 % 101 })
    expect checked_keys(tree).is_sorted() and tree.size() == i + 1
  }

  for i in 0..101 {
    expect tree.remove(i * stride_out % 101) is not none
    expect checked_keys(tree).is_sorted() and tree.size() == 100 - i
  }
}

fn tree_of(keys: [FewKeys]) -> Tree<Int, Int, Int> {
  var tree = Tree<Int, Int, Int>.new()
  for key in Set.of(keys) { tree.insert(Item { key, value: 0 }) }
  tree
}

test "a range is counted and visited as a sorted list's is" (keys: [FewKeys], range: Range<Int>) {
  tree = tree_of(keys)
  sorted = checked_keys(tree)
  var visited = List<Int>()
  tree.each_in(range, item => visited.push(item.key))
  expect visited == sorted.filter(key => range.has(key))
  expect tree.count_in(range) == visited.size
  expect tree.last_up_to_end(range) == sorted.last_where(key => not range.ends_before(key))
}

test "a missing key's neighbors are the nearest on each side" (keys: [FewKeys]) {
  tree = tree_of(keys)
  sorted = checked_keys(tree)
  for missing in -1..=24 {
    if sorted.has(missing) { continue }
    (before, after) = tree.neighbors(missing)
    expect before == sorted.last_where(key => key < missing)
    expect after == sorted.first_where(key => key > missing)
  }
}
