// An AVL tree whose nodes summarize the items below them.

part proofs/tree

import ./range { Range }

// An item may link to an earlier one, and Link is then K. A tree that needs no links uses `()`,
// which saves their room.
pub data Item<K, V, Link> { key: K, value: V, link: Link? = none }

pub type Tree<K: Key + Ordered + Copy + Owned, V: Owned, Link: Ordered + Copy + Owned> {
  root: Box<Node<K, V, Link>>? = none,
}

type Node<K: Key + Ordered + Copy + Owned, V: Owned, Link: Ordered + Copy + Owned> {
  item: Item<K, V, Link>,
  left: Tree<K, V, Link> = Tree {},
  right: Tree<K, V, Link> = Tree {},

  // These describe the whole subtree, and `summarize` works them out.
  size: Int = 1,
  height: Int = 1,
  least_link: Link?,  // An item with no link counts as having the least of all.
}

pub fn Tree.new() -> Tree<K, V, Link> {
  claim result.is_valid() and result.size() == 0
  claim every key: K { not result.has(key) }

  Tree {}
}

pub fn Tree.size(self) -> Int { @root?.size else 0 }

fn Tree.height(self) -> Int { @root?.height else 0 }

pub fn Tree.get(self, key: K) -> read Item<K, V, Link>? {
  from self

  claim identical(result, @item_at(key))

  node = try @root
  if key < node.item.key { return node.left.get(key) }
  if node.item.key < key { return node.right.get(key) }
  node.item
}

// The nearest keys on each side of a key that isn't in the tree.
pub fn Tree.neighbors(self, key: K) -> (read K?, read K?) {
  from self

  claim if @is_valid() and not @has(key) {
    @is_last_before(key, result.0) and @is_first_after(key, result.1)
  }

  node = @root else return (none, none)
  if key < node.item.key {
    (before, after) = node.left.neighbors(key)
    (before, after else node.item.key)
  } else {
    (before, after) = node.right.neighbors(key)
    (before else node.item.key, after)
  }
}

// The greatest key that isn't past the end of the range.
pub fn Tree.last_up_to_end(self, range: Range<K>) -> read K? {
  from self

  claim if result is some(last) {
    if @is_valid() { @has(last) and not range.ends_before(last) }
  }

  claim if @is_valid() {
    every key: K {
      if @has(key) and not range.ends_before(key) { result is some(last) and key <= last }
    }
  }

  node = try @root
  if range.ends_before(node.item.key) { return node.left.last_up_to_end(range) }
  node.right.last_up_to_end(range) else node.item.key
}

pub fn Tree.count_in(self, range: Range<K>) -> Int {
  claim if @is_valid() { result == @keys().count(key => range.has(key)) }

  // The difference is negative if the range ends before it starts, with keys between its ends.
  max(@count_up_to_end(range) - @count_before_start(range), 0)
}

fn Tree.count_before_start(self, range: Range<K>) -> Int {
  claim if @is_valid() { result == @keys().count(key => range.starts_after(key)) }

  node = @root else return 0
  if not range.starts_after(node.item.key) { return node.left.count_before_start(range) }
  node.left.size() + 1 + node.right.count_before_start(range)
}

fn Tree.count_up_to_end(self, range: Range<K>) -> Int {
  claim if @is_valid() { result == @keys().count(key => not range.ends_before(key)) }

  node = @root else return 0
  if range.ends_before(node.item.key) { return node.left.count_up_to_end(range) }
  node.left.size() + 1 + node.right.count_up_to_end(range)
}

// Visits the items in the range in order, and stops at the first call that fails.
pub fn Tree.each_in<K: Key + Ordered + Copy + Owned, V: Owned, Link: Ordered + Copy + Owned, E>(
  self,
  range: Range<K>,
  visit: fn(Item<K, V, Link>) fails E,
) fails E {
  node = @root else return
  if not range.starts_after(node.item.key) { node.left.each_in(range, visit) }
  if range.has(node.item.key) { visit(node.item) }
  if not range.ends_before(node.item.key) { node.right.each_in(range, visit) }
}

// Adds to `found`, in order, the items in the range that don't link to another in the range.
//
// It skips a subtree whose least link is in the range. So a node that it enters either has such an
// item below it, or is on the path to one of the range's ends.
pub fn find_chain_starts<K: Key + Ordered + Copy + Owned, V: Owned>(
  tree: Tree<K, V, K>,
  range: Range<K>,
  edit found: List<read Item<K, V, K>>,
  edit visits: ProofOnly<Visits>,
) {
  from tree

  claim if tree.is_valid() { identical(found, old found + chain_starts(tree, range)) }

  claim if tree.is_valid() { visits.count - old visits.count <= visit_limit(tree, range) }

  // So the work follows the number of items that it finds, and the tree's height.
  claim if tree.is_valid() {
    visits.count - old visits.count <= 1 + 2 * (found.size - old found.size + 2) * tree.height()
  } by {
    unfold visit_limit(tree, range)
    prove if tree.is_valid() { path_count(tree, range) <= found.size - old found.size + 2 }
  }

  visits = proof_only(Visits { count: visits.count + 1 })
  proof skips_are_safe(tree, range)
  proof limit_covers_children(tree, range)
  node = tree.root else return
  if not starts_chain(range, node.least_link) { return }
  key = node.item.key
  if not range.starts_after(key) { find_chain_starts(node.left, range, edit found, edit visits) }
  if range.has(key) and starts_chain(range, node.item.link) { found.push(node.item) }
  if not range.ends_before(key) {
    find_chain_starts(node.right, range, edit found, edit visits)
  }
}

// Whether an item with this link has nothing to follow in the range.
pub fn starts_chain<K: Ordered>(range: Range<K>, link: K?) -> Bool {
  if link is some(key) { range.starts_after(key) } else { true }
}

// Adds an item whose key isn't in the tree.
pub fn Tree.insert(edit self, take item: Item<K, V, Link>) {
  spec was = old self
  spec added = old item
  claim if was.is_valid() and not was.has(added.key) {
    @is_valid()
      and @size() == was.size() + 1
      and 0 <= @height() - was.height() <= 1
      and @differs_at(was, added.key, added)
  }

  edit node = @root else {
    @root = Box.of(Node { least_link: item.link, item })
    return
  }

  if item.key < node.item.key { node.left.insert(item) } else { node.right.insert(item) }
  @rebalance()
}

// Changes the link of an item that's in the tree.
pub fn Tree.relink(edit self, key: K, take link: Link?) {
  spec was = old self
  claim if was.is_valid() and was.item_at(key) is some(item) {
    @is_valid()
      and @size() == was.size()
      and @height() == was.height()
      and @differs_at(was, key, Item { ..item, link: old link })
  }

  edit node = @root else panic("the key is in the tree")
  if key < node.item.key {
    node.left.relink(key, link)
  } else if node.item.key < key {
    node.right.relink(key, link)
  } else {
    node.item.link = link
  }

  node.summarize()
}

pub fn Tree.remove(edit self, key: K) -> Item<K, V, Link>? {
  claim identical(result, (old self).item_at(key))
  claim if result is none { identical(self, old self) }
  claim if (old self).is_valid() and result is not none { @is_valid_without(old self, key) }

  edit node = try @root
  if key == node.item.key { return @remove_root() }
  removed = try if key < node.item.key { node.left.remove(key) } else { node.right.remove(key) }
  @rebalance()
  removed
}

fn Tree.remove_root(edit self) -> Item<K, V, Link> {
  claim (old self).root is some(top) and identical(result, top.item)
  claim if (old self).is_valid() { @is_valid_without(old self, result.key) }

  var node = @take_root()
  next = node.right.remove_first() else {
    self = node.left
    return node.item
  }

  removed = replace(edit node.item, next)
  @root = node
  @rebalance()
  removed
}

fn Tree.remove_first(edit self) -> Item<K, V, Link>? {
  spec was = old self
  claim (result is none) == (was.root is none)
  claim if result is none { identical(self, was) }
  claim if was.is_valid() and result is some(first) {
    identical(was.item_at(first.key), some(first))
      and @is_valid_without(was, first.key)
      and every key: K { not was.has(key) or first.key <= key }
  }

  edit node = try @root
  if node.left.remove_first() is some(first) {
    @rebalance()
    return first
  }

  Node { item, right, .. } = take @take_root().value
  self = right
  item
}

// Restores the root's balance and summary, after a child has grown or shrunk by at most one level.
fn Tree.rebalance(edit self) {
  claim if (old self).root is some(top)
      and top.is_ordered()
      and top.left.is_valid()
      and top.right.is_valid()
      and -2 <= top.tilt() <= 2 {
    @is_valid()
      and @size() == top.left.size() + 1 + top.right.size()
      and 0 <= @height() - max(top.left.height(), top.right.height()) <= 1
      and (top.tilt().abs() == 2 or @height() > max(top.left.height(), top.right.height()))
      and every key: K { identical(@item_at(key), (old self).item_at(key)) }
  }

  edit node = @root else panic("an empty tree has no child to change")
  if node.tilt() < -1 {
    if node.left.tilt() > 0 { node.left.rotate_left() }
    @rotate_right()
  } else if node.tilt() > 1 {
    if node.right.tilt() < 0 { node.right.rotate_right() }
    @rotate_left()
  } else {
    node.summarize()
  }
}

// How much taller the right side is than the left.
fn Node.tilt(self) -> Int { @right.height() - @left.height() }

fn Tree.tilt(self) -> Int { @root?.tilt() else 0 }

// Lifts the right child above the root.
fn Tree.rotate_left(edit self) {
  claim if (old self).is_ordered_at_root()
      and (old self).root is some(top)
      and top.right.is_ordered_at_root() {
    @is_ordered_at_root()
      and @root is some(new_top)
      and new_top.left.is_ordered_at_root()
      and every key: K { identical(@item_at(key), (old self).item_at(key)) }
  }

  var lowered = @take_root()
  spec child = lowered.right
  var lifted = lowered.right.take_root()
  prove child.has(lifted.item.key)

  swap(edit lowered.right, edit lifted.left)
  lowered.summarize()
  lifted.left.root = lowered
  lifted.summarize()
  @root = lifted
}

// Lifts the left child above the root.
fn Tree.rotate_right(edit self) {
  claim if (old self).is_ordered_at_root()
      and (old self).root is some(top)
      and top.left.is_ordered_at_root() {
    @is_ordered_at_root()
      and @root is some(new_top)
      and new_top.right.is_ordered_at_root()
      and every key: K { identical(@item_at(key), (old self).item_at(key)) }
  }

  var lowered = @take_root()
  spec child = lowered.left
  var lifted = lowered.left.take_root()
  prove child.has(lifted.item.key)

  swap(edit lowered.left, edit lifted.right)
  lowered.summarize()
  lifted.right.root = lowered
  lifted.summarize()
  @root = lifted
}

fn Tree.take_root(edit self) -> Box<Node<K, V, Link>> {
  @root.take() else panic("the tree isn't empty")
}

fn Node.summarize(edit self) {
  @size = @left.size() + 1 + @right.size()
  @height = 1 + max(@left.height(), @right.height())

  var least: read Link? = @item.link
  if @left.root is some(child) { least = lesser(least, child.least_link) }
  if @right.root is some(child) { least = lesser(least, child.least_link) }

  // It seldom changes, and copying a text would allocate at each level of the tree.
  if @least_link != least { @least_link = least }
}

fn lesser<Link: Ordered>(a: read Link?, b: read Link?) -> read Link? {
  if try a <= try b { a } else { b }
}

// The claims above are written in terms of these definitions.

pub spec fn Tree.item_at(self, key: K) -> Item<K, V, Link>? {
  claim if result is some(item) { item.key == key }

  node = try @root
  if key < node.item.key { return node.left.item_at(key) }
  if node.item.key < key { return node.right.item_at(key) }
  node.item
}

pub spec fn Tree.has(self, key: K) -> Bool { @item_at(key) is not none }

pub spec fn chain_starts<K: Key + Ordered + Copy + Owned, V: Owned>(
  tree: Tree<K, V, K>,
  range: Range<K>,
) -> [Item<K, V, K>] {
  tree.items().filter(item => range.has(item.key) and starts_chain(range, item.link))
}

// Counts the calls of `find_chain_starts`. Only proofs keep it.
pub spec data Visits { count: Int = 0 }

// A search visits at most one path, and that path's children, for each item that it finds and for
// each end of the range that cuts the tree.
spec fn visit_limit<K: Key + Ordered + Copy + Owned, V: Owned>(
  tree: Tree<K, V, K>,
  range: Range<K>,
) -> Int {
  opaque
  1 + 2 * path_count(tree, range) * tree.height()
}

spec fn path_count<K: Key + Ordered + Copy + Owned, V: Owned>(
  tree: Tree<K, V, K>,
  range: Range<K>,
) -> Int {
  chain_starts(tree, range).size
    + Int(any item in tree.items() { range.starts_after(item.key) })
    + Int(any item in tree.items() { range.ends_before(item.key) })
}

// The height is at most about twice the logarithm of the size.
pub proof fn Tree.height_is_logarithmic(self) {
  claim if @is_valid() { 1 << (@height() / 2) <= @size() + 1 }

  if @root is some(node) {
    node.left.height_is_logarithmic()
    node.right.height_is_logarithmic()
  }
}

pub spec fn Tree.items(self) -> [Item<K, V, Link>] {
  claim result.size == @keys().size and every i, item in result { item.key == @keys()[i] }
  claim if @is_valid() {
    every item in result { identical(@item_at(item.key), some(item)) }
  }

  node = @root else return []
  node.left.items() + [node.item] + node.right.items()
}

// The keys from left to right.
pub spec fn Tree.keys(self) -> [K] {
  claim if @is_valid() { result.size == @size() and is_ascending(result) }
  claim if @is_valid() {
    every key: K { result.has(key) == @has(key) }
  }

  node = @root else return []
  node.left.keys() + [node.item.key] + node.right.keys()
}

pub spec fn is_ascending<K: Ordered + Exact>(keys: [K]) -> Bool {
  every j in 0..keys.size {
    every i in 0..j { keys[i] < keys[j] }
  }
}

// `found` is the greatest key below `key`, or none if there's no such key.
pub spec fn Tree.is_last_before(self, key: K, found: K?) -> Bool {
  (if found is some(last) { @has(last) and last < key } else { true }) and every other: K {
    not (@has(other) and other < key) or (found is some(last) and other <= last)
  }
}

// `found` is the least key above `key`, or none if there's no such key.
pub spec fn Tree.is_first_after(self, key: K, found: K?) -> Bool {
  (if found is some(first) { @has(first) and key < first } else { true }) and every other: K {
    not (@has(other) and key < other) or (found is some(first) and first <= other)
  }
}

// This tree has `item` under `key`, and the same as `was` under every other key.
pub spec fn Tree.differs_at(self, was: Tree<K, V, Link>, key: K, item: Item<K, V, Link>?) -> Bool {
  every other: K {
    identical(@item_at(other), if other == key { item } else { was.item_at(other) })
  }
}

pub spec fn Tree.is_valid_without(self, was: Tree<K, V, Link>, key: K) -> Bool {
  @is_valid()
    and @size() == was.size() - 1
    and 0 <= was.height() - @height() <= 1
    and @differs_at(was, key, none)
}

// Every node is in order, in balance and rightly summarized.
pub spec fn Tree.is_valid(self) -> Bool {
  claim if result and @root is not none { @height() >= 1 and @size() >= 1 }

  node = @root else return true
  node.left.is_valid()
    and node.right.is_valid()
    and node.is_ordered()
    and -1 <= node.right.height() - node.left.height() <= 1
    and node.is_summarized()
}

spec fn Node.is_ordered(self) -> Bool {
  (every key: K { not @left.has(key) or key < @item.key })
    and every key: K { not @right.has(key) or @item.key < key }
}

spec fn Node.is_summarized(self) -> Bool {
  @size == @left.size() + 1 + @right.size()
    and @height == 1 + max(@left.height(), @right.height())
    and @least_link == @right.least_with(@left.least_with(@item.link))
}

// The least of this link and the tree's.
spec fn Tree.least_with(self, link: Link?) -> Link? {
  node = @root else return link
  least = try node.least_link
  if try link <= least { link } else { least }
}

spec fn Tree.is_ordered_at_root(self) -> Bool { @root is some(node) and node.is_ordered() }
