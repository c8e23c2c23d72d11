// The tree's invariant. Each part is about one node and its neighbors, so none needs a recursion.

part of btree

// No edit is under way.
pub spec fn BTree.is_valid(self) -> Bool { @is_valid_but_for(Change {}) and @all.is_linked() }

spec fn BTree.is_valid_but_for(self, change: Change) -> Bool {
  @is_wired()
    and @holds(change)
    and @is_counted(no_node, no_node)
    and @knows_least_links(no_node, no_node)
    and @is_balanced(no_node)
    and @is_filled(no_node)
}

// All that's missing is a label for the entry at this place.
spec fn BTree.is_unlinked_at(self, place: Place) -> Bool {
  @is_valid_but_for(Change {}) and @is_taken(place) and @all.unlinked_at == @position(place)
}

// Some parts let off one node that an edit has yet to mend. This lets off none.
const no_node = -1

// Every node is right about the entries in its span.
spec fn BTree.is_sound(self) -> Bool {
  @is_wired()
    and @holds(Change {})
    and @is_counted(no_node, no_node)
    and @knows_least_links(no_node, no_node)
}

spec fn BTree.is_branch(self, index: Int) -> Bool {
  0 <= index < @branches.size and @branches[index].span.level > 0
}

spec fn BTree.is_leaf(self, index: Int) -> Bool {
  0 <= index < @leaves.size
    and @leaves.size == @leaf_parents.size == @leaf_spans.size
    and @leaf_spans[index].level == 0
}

spec fn BTree.is_slot(self, slot: Slot) -> Bool {
  @is_branch(slot.branch) and 0 <= slot.position < @branches[slot.branch].children.size
}

// The boundary before the child at this position.
spec fn Branch.cut(self, position: Int) -> Cut<K> {
  if position <= 0 { return @span.low }
  if position > @separators.size { @span.high } else { :before(@separators[position - 1]) }
}

spec fn Branch.child_span(self, position: Int) -> Span<K> {
  Span { low: @cut(position), high: @cut(position + 1), level: @span.level - 1 }
}

// The number of entries before a branch's child at this position.
spec fn BTree.rank_at(self, index: Int, position: Int) -> Int {
  if @is_branch(index) { @all.rank(@branches[index].cut(position)) } else { 0 }
}

// The numbers of entries before a leaf's start, and before its end.
spec fn BTree.start_of(self, leaf: Int) -> Int {
  if @is_leaf(leaf) { @all.rank(@leaf_spans[leaf].low) } else { 0 }
}

spec fn BTree.end_of(self, leaf: Int) -> Int {
  if @is_leaf(leaf) { @all.rank(@leaf_spans[leaf].high) } else { 0 }
}

// The number of entries before a place.
pub spec fn BTree.position(self, place: Place) -> Int { @start_of(place.leaf) + place.at }

// There's an entry at this place.
pub spec fn BTree.is_taken(self, place: Place) -> Bool {
  @is_leaf(place.leaf) and 0 <= place.at and @position(place) < @end_of(place.leaf)
}

// The key is at this place, or belongs there.
pub spec fn BTree.is_place_of(self, place: Place, key: K) -> Bool {
  @is_leaf(place.leaf)
    and @leaf_spans[place.leaf].has(key)
    and @position(place) == @all.rank(:before(key))
}

pub spec fn BTree.is_found_at(self, place: Place, key: K, is_present: Bool) -> Bool {
  @is_place_of(place, key) and is_present == @all.has(key) and (not is_present or @is_taken(place))
}

spec fn ends_in<K: Ordered>(span: Span<K>, is_before: fn(K) -> Bool) -> Bool {
  (span.low is :lowest or (span.low is :before(low) and is_before(low)))
    and (span.high is :highest or (span.high is :before(high) and not is_before(high)))
}

// The nodes that are in use form one tree, in which a branch's children divide up its span.
spec fn BTree.is_wired(self) -> Bool {
  opaque

  @is_branch(root)
    and @branches[root].parent is none
    and @branches[root].span.is_whole()
    and @is_leaf(first_leaf)
    and @leaf_spans[first_leaf].low is :lowest
    and @is_leaf(@last_leaf)
    and @leaf_spans[@last_leaf].high is :highest
    and @are_ordered()
    and @know_children()
    and @branches_know_parents()
    and @leaves_know_parents()
    and @are_free()
}

spec fn BTree.are_ordered(self) -> Bool {
  opaque

  every index, branch in @branches {
    if @is_branch(index) { branch.is_ordered() }
  }
}

spec fn Branch.is_ordered(self) -> Bool {
  @has_leaves == (@span.level == 1)
    and @children.size == @separators.size + 1
    and divide(@separators, @span.low, @span.high)
}

spec fn divide<K: Ordered>(separators: [K], low: Cut<K>, high: Cut<K>) -> Bool {
  opaque

  low.precedes(high)
    and (every key in separators { low.precedes(:before(key)) and high.is_after(key) })
    and every j in 0..separators.size {
      every i in 0..j { separators[i] < separators[j] }
    }
}

spec fn BTree.know_children(self) -> Bool {
  opaque

  every index, branch in @branches {
    every position in 0..branch.children.size {
      if @is_branch(index) { @knows_child(index, position) }
    }
  }
}

spec fn BTree.knows_child(self, index: Int, position: Int) -> Bool {
  branch = @branches.get(index) else return false
  node = branch.children.get(position)?.node else return false
  if branch.has_leaves {
    @is_leaf(node)
      and @leaf_parents[node].is_at(index, position)
      and @leaf_spans[node] == branch.child_span(position)
  } else {
    @is_branch(node)
      and @branches[node].parent is some(parent)
      and parent.is_at(index, position)
      and @branches[node].span == branch.child_span(position)
  }
}

spec fn Slot.is_at(self, branch: Int, position: Int) -> Bool {
  @branch == branch and @position == position
}

spec fn BTree.branches_know_parents(self) -> Bool {
  opaque

  every index in 1..@branches.size {
    if @is_branch(index) { @knows_parent(index) }
  }
}

spec fn BTree.knows_parent(self, index: Int) -> Bool {
  @is_branch(index)
    and @branches[index].parent is some(parent)
    and @has_child(parent, false, index)
    and @branches[index].span.level < @branches[root].span.level
}

spec fn BTree.leaves_know_parents(self) -> Bool {
  opaque

  every index in 0..@leaves.size {
    if @is_leaf(index) { @has_child(@leaf_parents[index], true, index) }
  }
}

spec fn BTree.has_child(self, slot: Slot, is_leaf: Bool, node: Int) -> Bool {
  @is_slot(slot)
    and @branches[slot.branch].has_leaves == is_leaf
    and @branches[slot.branch].children[slot.position].node == node
}

spec fn BTree.are_free(self) -> Bool {
  opaque

  (every index in @free_leaves { 0 <= index < @leaves.size and not @is_leaf(index) })
    and (every index in @free_branches { 0 <= index < @branches.size and not @is_branch(index) })
    and @free_leaves.all_distinct(index => index)
    and @free_branches.all_distinct(index => index)
}

// Each leaf has its span's entries and their links.
spec fn BTree.holds(self, change: Change) -> Bool { hold(@leaves, @leaf_spans, @all, change) }

spec fn hold<K: Ordered + Copy + Owned, V: Owned>(
  leaves: [Leaf<K, V>],
  spans: [Span<K>],
  all: Entries<K, V>,
  change: Change,
) -> Bool {
  opaque

  leaves.size == spans.size and every index, span in spans {
    if span.level == 0 {
      all.fills(span, leaves[index]) and all.links(span, leaves[index], change)
    }
  }
}

// Each branch but these two has its span's size and tally.
spec fn BTree.is_counted(self, left: Int, right: Int) -> Bool {
  are_counted(@branches, @all, left, right)
}

spec fn are_counted<K: Key + Ordered + Copy + Owned, V: Owned>(
  branches: [Branch<K>],
  all: Entries<K, V>,
  left: Int,
  right: Int,
) -> Bool {
  opaque

  every index, branch in branches {
    if branch.span.level > 0 and index != left and index != right {
      all.counts(branch.span, branch.tally, branch.size)
        and (index == root or not branch.tally.is_dense())
    }
  }
}

// The parent of each node but these two has its least link.
spec fn BTree.knows_least_links(self, stale_leaf: Int, stale_branch: Int) -> Bool {
  opaque

  every index, branch in @branches {
    every child in branch.children {
      if @is_branch(index)
          and child.node != (if branch.has_leaves { stale_leaf } else { stale_branch }) {
        @knows_least_link(child, branch.has_leaves)
      }
    }
  }
}

spec fn BTree.knows_least_link(self, child: Child<K>, is_leaf: Bool) -> Bool {
  if is_leaf {
    @leaves.get(child.node) is some(leaf) and leaf.least_link() == child.least_link
  } else {
    @branches.get(child.node) is some(branch) and is_least(child.least_link, branch.children)
  }
}

spec fn is_least<K: Ordered>(link: K?, children: [Child<K>]) -> Bool {
  opaque

  (every child in children { not is_less(child.least_link, link) })
    and any child in children { child.least_link == link }
}

// Each branch but this one has neither too few children nor too many.
spec fn BTree.is_balanced(self, odd: Int) -> Bool {
  opaque

  every index in 0..@branches.size {
    if @is_branch(index) and index != odd { @fewest(index) <= @width(index) <= @shape.fanout }
  }
}

spec fn BTree.width(self, index: Int) -> Int { @branches.get(index)?.children.size else 0 }

spec fn BTree.level(self, index: Int) -> Int {
  if @is_branch(index) { @branches[index].span.level } else { 0 }
}

// The number of levels of branches.
pub spec fn BTree.height(self) -> Int { @level(root) }

spec fn BTree.depth(self, index: Int) -> Int { max(@height() - @level(index), 0) }

// The number of branches from this slot's up to the root.
spec fn BTree.levels_from(self, above: Slot?) -> Int {
  if above is some(slot) { @depth(slot.branch) + 1 } else { 0 }
}

spec fn BTree.fewest(self, index: Int) -> Int {
  if index == root and @branches.get(root)?.has_leaves == true { 1 } else { 2 }
}

// No leaf is too large, and none but this one is empty, unless it's the only leaf.
spec fn BTree.is_filled(self, odd: Int) -> Bool { are_filled(@leaves, @leaf_spans, @shape, odd) }

spec fn are_filled<K: Ordered + Copy + Owned, V: Owned>(
  leaves: [Leaf<K, V>],
  spans: [Span<K>],
  shape: Shape,
  odd: Int,
) -> Bool {
  opaque

  leaves.size == spans.size and every index, span in spans {
    if span.level == 0 {
      Int(index != odd and not span.is_whole()) <= leaves[index].size() <= shape.leaf_size
    }
  }
}

// The rest say what a step of an edit leaves alone.

// The same nodes are in the same places.
spec fn BTree.has_nodes_of(self, was: BTree<K, V>) -> Bool {
  @shape == was.shape
    and @leaves.size == was.leaves.size
    and identical(@leaf_parents, was.leaf_parents)
    and identical(@leaf_spans, was.leaf_spans)
    and identical(@free_leaves, was.free_leaves)
    and identical(@free_branches, was.free_branches)
    and @last_leaf == was.last_leaf
    and @branches.size == was.branches.size
    and every index in 0..@branches.size { @branches[index].has_nodes_of(was.branches[index]) }
}

spec fn Branch.has_nodes_of(self, was: Branch<K>) -> Bool {
  @parent == was.parent
    and @has_leaves == was.has_leaves
    and identical(@span, was.span)
    and identical(@separators, was.separators)
    and @children.size == was.children.size
    and every position in 0..@children.size {
      @children[position].node == was.children[position].node
    }
}

// Only least links have changed.
spec fn BTree.differs_in_least_links(self, was: BTree<K, V>) -> Bool {
  @has_nodes_of(was) and @has_leaves_of(was) and every index, branch in @branches {
    branch.size == was.branches[index].size and identical(branch.tally, was.branches[index].tally)
  }
}

// Only sizes and tallies have changed.
spec fn BTree.is_recounted(self, was: BTree<K, V>) -> Bool {
  identical(self, BTree { ..was, branches: @branches })
    and @branches.size == was.branches.size
    and every index, branch in @branches {
      identical(branch, Branch { ..was.branches[index], size: branch.size, tally: branch.tally })
    }
}

spec fn BTree.has_leaves_of(self, was: BTree<K, V>) -> Bool {
  @shape == was.shape
    and identical(@all, was.all)
    and identical(@leaves, was.leaves)
    and identical(@leaf_spans, was.leaf_spans)
    and @leaf_parents.size == was.leaf_parents.size
}

// Each place is still good, and has the same position.
pub spec fn BTree.has_places_of(self, was: BTree<K, V>) -> Bool {
  @has_spans_of(was) and identical(@all.keys, was.all.keys)
}

spec fn BTree.has_spans_of(self, was: BTree<K, V>) -> Bool {
  identical(@leaf_spans, was.leaf_spans)
    and @leaves.size == was.leaves.size
    and @leaf_parents.size == was.leaf_parents.size
}

spec fn BTree.has_updated_least_links(self, was: BTree<K, V>) -> Bool {
  @differs_in_least_links(was) and @is_wired() and @knows_least_links(no_node, no_node)
}

spec fn BTree.has_entries(self) -> Bool {
  opaque

  every index in 0..@leaves.size {
    if @is_leaf(index) { @all.fills(@leaf_spans[index], @leaves[index]) }
  }
}
