// A B+ tree of labeled entries, in which each entry links to the previous one with its label.
//
// A branch keeps the least link under each of its children, and a tally of the labels under it. The
// nodes are kept in lists and know their parents, so an edit searches for its key just once, and
// then works upward from the leaf.

part btree_balance, btree_search, btree_spec

import ./labels { LabelId }
import ./leaf { Item, Leaf, is_less, max_leaf_size, starts_chain }
import ./range { Range }
import ./tally { Tally }
import ./totals { Totals }

// How wide the nodes may be. Tests use narrow ones, to get a deep tree from a few entries.
pub data Shape { leaf_size: Int = max_leaf_size, fanout: Int = 32 }
  where 2 <= leaf_size <= max_leaf_size and fanout >= 3

pub type BTree<K: Key + Ordered + Copy + Owned, V: Owned> {
  shape: Shape,

  // Only an empty tree has an empty leaf.
  leaves: List<Leaf<K, V>>,
  leaf_parents: List<Parent>,
  branches: List<Branch<K>>,

  // These indexes are no longer in use.
  free_leaves: List<Int> = [],
  free_branches: List<Int> = [],

  // The leaves that have the least keys and the greatest.
  first_leaf: Int = 0,
  last_leaf: Int = 0,
}

// The root is always the first branch.
const root = 0

type Branch<K: Key + Ordered + Copy + Owned> {
  parent: Parent? = none,
  has_leaves: Bool,
  children: List<Child<K>> = [],

  // There's one between each two children. The keys to its left are less, and the rest aren't.
  separators: List<K> = [],

  // These count the entries below it.
  size: Int = 0,
  tally: Tally<K> = Tally.new(),
}

// `node` is the index of a leaf or a branch.
type Child<K> { node: Int, least_link: K? = none }

// A node's branch, and its position among that branch's children.
type Parent { branch: Int, position: Int }

// Where an entry is, or would go. It's good until the next insertion or removal.
pub type Place { leaf: Int, at: Int }

pub fn BTree.new(shape: Shape = Shape {}) -> BTree<K, V> {
  BTree {
    shape,
    leaves: [Leaf.new()],
    leaf_parents: [Parent { branch: root, position: 0 }],
    branches: [Branch { has_leaves: true, children: [Child { node: 0 }], tally: Tally.dense() }],
  }
}

pub fn BTree.size(self) -> Int { @branches[root].size }

pub fn BTree.value(self, place: Place) -> read V { @leaves[place.leaf].value(place.at) }

pub inline fn BTree.edit_value(edit self, place: Place, change: fn(edit V)) {
  @leaves[place.leaf].edit_value(place.at, change)
}

pub fn BTree.label(self, place: Place) -> LabelId { @leaves[place.leaf].label(place.at) }

// Returns the key's place, and whether the key is there.
pub fn BTree.find(self, key: K) -> (Place, Bool) {
  // Keys often come and go at the ends.
  last = @leaves[@last_leaf]
  if last.keys.last() is some(greatest) and greatest < key {
    return (Place { leaf: @last_leaf, at: last.size() }, false)
  }

  if @leaves[@first_leaf].keys.first() is some(least) and key <= least {
    return (Place { leaf: @first_leaf, at: 0 }, key == least)
  }

  index = @find_leaf(other => other <= key)
  leaf = @leaves[index]
  leaf.prefetch_for_value()
  after = leaf.keys.partition_point(other => other <= key)
  if after == 0 or leaf.keys[after - 1] != key { return (Place { leaf: index, at: after }, false) }
  leaf.prefetch_value(after - 1)
  (Place { leaf: index, at: after - 1 }, true)
}

// The leaf in which the keys that `is_before` is true for come to an end.
fn BTree.find_leaf(self, is_before: fn(K) -> Bool) -> Int {
  var node = root
  loop {
    branch = @branches[node]
    for at in 0..branch.children.size by 2 { branch.children.prefetch(at) }
    node = branch.children[branch.separators.partition_point(is_before)].node
    if branch.has_leaves { return node }
  }
}

// Adds an entry at the place that `find` gave for its key, which isn't in the tree.
pub fn BTree.insert(edit self, found: Place, take key: K, label: LabelId, take value: V) {
  place = @make_room(found, key)
  @leaves[place.leaf].insert(place.at, key, value)
  @link(place, label)
}

pub fn BTree.remove(edit self, place: Place) -> V {
  @unlink(place)
  (_, value) = @leaves[place.leaf].remove(place.at)
  @merge_if_small(place.leaf)
  value
}

pub fn BTree.relabel(edit self, place: Place, label: LabelId) {
  if @label(place) == label { return }
  @unlink(place)
  @link(place, label)
}

// Links an entry in between its label's nearest ones, and counts it in the branches above it.
fn BTree.link(edit self, place: Place, label: LabelId) {
  // Whether it's the last with its label in the subtree that has been dealt with so far.
  var is_last = true
  if @leaves[place.leaf].find_chain(label) is some(chain) {
    is_last = @leaves[place.leaf].join_chain(place.at, chain)
  } else {
    link = copy @last_key_before(place, label)
    @leaves[place.leaf].start_chain(place.at, label, link)
    @summarize_leaf(place.leaf)
  }

  key = @leaves[place.leaf].keys[place.at]
  var above: Parent? = @leaf_parents[place.leaf], next_leaf_after: Parent? = none
  while above is some(parent) {
    edit branch = @branches[parent.branch]
    if is_last and branch.tally.last_key(label) is some(last) and key < last {
      is_last = false
      next_leaf_after = parent
    }

    if is_last { branch.tally.append(label, 1, key) } else { branch.tally.adjust(label, 1) }
    branch.size += 1
    above = branch.parent
  }

  if next_leaf_after is some(parent) { @relink_next(parent, label, copy key) }
}

// Links an entry's neighbors to each other, and counts it out of the branches above it.
fn BTree.unlink(edit self, place: Place) {
  edit leaf = @leaves[place.leaf]
  label = leaf.label(place.at)
  link: K? = if leaf.ends_chain(place.at) { leaf.link(place.at) } else { none }
  chain_count = leaf.chains.size
  var is_last = leaf.leave_chain(place.at)
  if leaf.chains.size < chain_count { @summarize_leaf(place.leaf) }

  key = @leaves[place.leaf].keys[place.at]
  var above: Parent? = @leaf_parents[place.leaf], next_leaf_after: Parent? = none
  while above is some(parent) {
    edit branch = @branches[parent.branch]
    if is_last and branch.tally.last_key(label) != key {
      is_last = false
      next_leaf_after = parent
    }

    if is_last { branch.tally.remove_last(label, link) } else { branch.tally.adjust(label, -1) }
    branch.size -= 1
    above = branch.parent
  }

  if next_leaf_after is some(parent) { @relink_next(parent, label, link) }
}

// The label's last key before this place, whose leaf doesn't have the label.
fn BTree.last_key_before(self, place: Place, label: LabelId) -> read K? {
  key = @leaves[place.leaf].keys[place.at]
  var above: Parent? = @leaf_parents[place.leaf]
  while above is some(parent) {
    branch = @branches[parent.branch]
    if branch.tally.last_key(label) is some(last) {
      if last < key { return last }
      for child in reverse branch.children[..parent.position] {
        if @last_key_in(branch, child, label) is some(found) { return found }
      }
    }

    above = branch.parent
  }

  none
}

fn BTree.last_key_in(self, branch: Branch<K>, child: Child<K>, label: LabelId) -> read K? {
  from self

  if not branch.has_leaves { return @branches[child.node].tally.last_key(label) }
  leaf = @leaves[child.node]
  leaf.keys[leaf.chains[try leaf.find_chain(label)].last]
}

// Changes the link of the label's first entry in the children that follow this one.
fn BTree.relink_next(edit self, after: Parent, label: LabelId, take link: K?) {
  var index = after.branch, start = after.position + 1
  while not @branches[index].has_leaves {
    child = @branches[index].children[start..].first_where(
      child => @branches[child.node].tally.last_key(label) is not none
    ) else panic("the label has a later entry")
    (index, start) = (child.node, 0)
  }

  for position in start..@branches[index].children.size {
    leaf = @branches[index].children[position].node
    chain = @leaves[leaf].find_chain(label) else continue
    @leaves[leaf].relink(chain, link)
    return @summarize_leaf(leaf)
  }

  panic("the label has a later entry")
}

// Passes a change in a leaf's least link up the tree.
fn BTree.summarize_leaf(edit self, leaf: Int) {
  parent = @leaf_parents[leaf]
  least = @leaves[leaf].least_link()
  edit child = @branches[parent.branch].children[parent.position]
  if child.least_link == least { return }
  child.least_link = least
  @summarize_branch(parent.branch)
}

// allow(may-not-terminate): each call is a level nearer the root
fn BTree.summarize_branch(edit self, index: Int) {
  parent = @branches[index].parent else return
  least = @branches[index].least_link()
  if @branches[parent.branch].children[parent.position].least_link == least { return }
  @branches[parent.branch].children[parent.position].least_link = copy least
  @summarize_branch(parent.branch)
}

fn Branch.least_link(self) -> read K? {
  var least: read K? = @children[0].least_link
  for child in @children[1..] {
    if is_less(child.least_link, least) { least = child.least_link }
  }

  least
}
