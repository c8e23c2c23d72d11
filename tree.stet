// An AVL tree whose nodes summarize the items below them.

pub data Item<K, V> { key: K, value: V }

pub type Tree<K: Key + Ordered + Copy + Owned, V: Owned> { root: Box<Node<K, V>>? = none }

type Node<K: Key + Ordered + Copy + Owned, V: Owned> {
  item: Item<K, V>,
  left: Tree<K, V> = Tree {},
  right: Tree<K, V> = Tree {},

  // These describe the whole subtree, and `summarize` works them out.
  size: Int = 1,
  height: Int = 1,
}

pub fn Tree.new() -> Tree<K, V> { Tree {} }

pub fn Tree.size(self) -> Int { @root?.size else 0 }

fn Tree.height(self) -> Int { @root?.height else 0 }

pub fn Tree.get(self, key: K) -> read Item<K, V>? {
  from self

  node = try @root
  if key < node.item.key { return node.left.get(key) }
  if node.item.key < key { return node.right.get(key) }
  node.item
}

// Adds an item whose key isn't in the tree.
pub fn Tree.insert(edit self, take item: Item<K, V>) {
  edit node = @root else {
    @root = Box.of(Node { item })
    return
  }

  if item.key < node.item.key { node.left.insert(item) } else { node.right.insert(item) }
  @rebalance()
}

pub fn Tree.remove(edit self, key: K) -> Item<K, V>? {
  edit node = try @root
  if key == node.item.key { return @remove_root() }
  removed = try if key < node.item.key { node.left.remove(key) } else { node.right.remove(key) }
  @rebalance()
  removed
}

fn Tree.remove_root(edit self) -> Item<K, V> {
  var node = @take_root()
  next = node.right.remove_first() else {
    self = node.left
    return node.item
  }

  removed = replace(edit node.item, next)
  @root = node
  @rebalance()
  removed
}

fn Tree.remove_first(edit self) -> Item<K, V>? {
  edit node = try @root
  if node.left.remove_first() is some(first) {
    @rebalance()
    return first
  }

  Node { item, right, .. } = take @take_root().value
  self = right
  item
}

// Restores the root's balance and summary, after a child has grown or shrunk by at most one level.
fn Tree.rebalance(edit self) {
  edit node = @root else panic("an empty tree has no child to change")
  if node.tilt() < -1 {
    if node.left.tilt() > 0 { node.left.rotate_left() }
    @rotate_right()
  } else if node.tilt() > 1 {
    if node.right.tilt() < 0 { node.right.rotate_right() }
    @rotate_left()
  } else {
    node.summarize()
  }
}

// How much taller the right side is than the left.
fn Node.tilt(self) -> Int { @right.height() - @left.height() }

fn Tree.tilt(self) -> Int { @root?.tilt() else 0 }

// Lifts the right child above the root.
fn Tree.rotate_left(edit self) {
  var lowered = @take_root()
  var lifted = lowered.right.take_root()
  swap(edit lowered.right, edit lifted.left)
  lowered.summarize()
  lifted.left.root = lowered
  lifted.summarize()
  @root = lifted
}

// Lifts the left child above the root.
fn Tree.rotate_right(edit self) {
  var lowered = @take_root()
  var lifted = lowered.left.take_root()
  swap(edit lowered.left, edit lifted.right)
  lowered.summarize()
  lifted.right.root = lowered
  lifted.summarize()
  @root = lifted
}

fn Tree.take_root(edit self) -> Box<Node<K, V>> { @root.take() else panic("the tree isn't empty") }

fn Node.summarize(edit self) {
  @size = @left.size() + 1 + @right.size()
  @height = 1 + max(@left.height(), @right.height())
}
