// What a split or a merge does to the nodes, and the lemmas that they use.

part of btree

// All that's missing is to pass this branch's least link up the tree.
spec fn BTree.is_sound_but_for(self, stale: Int) -> Bool {
  @is_wired()
    and @holds(Change {})
    and @is_counted(no_node, no_node)
    and @is_branch(stale)
    and @knows_least_links(no_node, stale)
}

spec fn BTree.has_split_leaf(
  self,
  was: BTree<K, V>,
  place: Place,
  right: Int,
  separator: K,
) -> Bool {
  identical(@all, was.all)
    and @shape == was.shape
    and was.is_leaf(place.leaf)
    and @is_leaf(place.leaf)
    and @is_leaf(right)
    and @leaf_spans[place.leaf] == Span { ..was.leaf_spans[place.leaf], high: :before(separator) }
    and @leaf_spans[right] == Span { ..was.leaf_spans[place.leaf], low: :before(separator) }
    and @leaves[place.leaf].size() == place.at
    and @leaves[right].size() == was.leaves[place.leaf].size() - place.at
    and @is_filled(right)
}

// The branch may have any number of children, and its parent may have only one.
spec fn BTree.is_balanced_around(self, odd: Int) -> Bool {
  parent = @branches.get(odd)?.parent else return false
  1 <= @width(parent.branch) <= @shape.fanout and every index in 0..@branches.size {
    if @is_branch(index) and index != odd and index != parent.branch {
      @fewest(index) <= @width(index) <= @shape.fanout
    }
  }
}

spec fn BTree.can_split(self, index: Int) -> Bool {
  @is_wired()
    and @is_branch(index)
    and @branches[index].parent is some(parent)
    and @is_counted(index, no_node)
    and @knows_least_links(no_node, parent.branch)
    and @is_balanced_around(index)
    and @shape.fanout < @width(index) <= 2 * @shape.fanout
}

spec fn BTree.has_one_more_child(self, was: BTree<K, V>, index: Int) -> Bool {
  @has_leaves_of(was)
    and @is_branch(index)
    and @is_balanced(index)
    and @width(index) == was.width(index) + 1
    and @depth(index) == was.depth(index)
}

// This is `joined` with one more child, after the one at this position.
spec fn Branch.has_split_child(self, joined: Branch<K>, position: Int) -> Bool {
  identical(self, Branch { ..joined, children: @children, separators: @separators })
    and is_insertion(joined.separators, @separators, position)
    and position < joined.children.size
    and @children.size == joined.children.size + 1
    and @children[position].node == joined.children[position].node
    and (every i in 0..position { @children[i] == joined.children[i] })
    and (every i in position + 1..joined.children.size { @children[i + 1] == joined.children[i] })
    and every i in position + 2..@children.size { @children[i] == joined.children[i - 1] }
}

spec fn Branch.is_made_of(self, left: Branch<K>, separator: K, right: Branch<K>) -> Bool {
  @parent == left.parent
    and @has_leaves == left.has_leaves
    and @has_leaves == right.has_leaves
    and identical(@children, left.children + right.children)
    and identical(@separators, left.separators + [separator] + right.separators)
    and @is_ordered()
    and left.is_ordered()
    and right.is_ordered()
    and @span.splits_into(left.span, right.span)
    and left.span.high == :before(separator)
}

spec fn Branch.is_sum_of(self, left: Branch<K>, right: Branch<K>) -> Bool {
  @size == left.size + right.size
    and @tally.is_dense() == left.tally.is_dense()
    and every label: LabelId { @tally.is_sum_of(left.tally, right.tally, label, true) }
}

spec fn are_different<K>(children: [Child<K>]) -> Bool {
  opaque

  every j in 0..children.size {
    every i in 0..j { children[i].node != children[j].node }
  }
}

// The branch's first `count` children know their places, and nothing else has changed.
spec fn BTree.has_adopted(self, was: BTree<K, V>, index: Int, count: Int) -> Bool {
  branch = was.branches.get(index) else return false
  identical(self, BTree { ..was, branches: @branches, leaf_parents: @leaf_parents })
    and @branches.size == was.branches.size
    and @leaf_parents.size == was.leaf_parents.size
    and count <= branch.children.size
    and (every position in 0..count {
      node = branch.children[position].node
      parent = if branch.has_leaves { @leaf_parents.get(node) } else { @branches.get(node)?.parent }
      parent is some(slot) and slot.is_at(index, position)
    })
    and (every node, parent in @leaf_parents {
      parent == was.leaf_parents[node]
        or (branch.has_leaves
          and parent.branch == index
          and branch.children.get(parent.position)?.node == node)
    })
    and every node, other in @branches {
      identical(other, Branch { ..was.branches[node], parent: other.parent })
        and (other.parent == was.branches[node].parent
          or (not branch.has_leaves
            and other.parent is some(parent)
            and parent.branch == index
            and branch.children.get(parent.position)?.node == node))
    }
}

// The list with an item at this index, which may be just past its end.
spec fn stored<T: Exact>(items: [T], index: Int, item: T) -> [T] {
  if 0 <= index < items.size { items.with_item_at(index, item) } else { items + [item] }
}

proof fn about_children<K: Key + Ordered + Copy + Owned, V: Owned>(tree: BTree<K, V>, index: Int) {
  require tree.is_wired(), tree.is_branch(index)
  claim tree.branches[index].is_ordered() and are_different(tree.branches[index].children)
  claim every position in 0..tree.width(index) { tree.knows_child(index, position) }
}

proof fn child_splits<K: Key + Ordered + Copy + Owned>(
  joined: Branch<K>,
  split: Branch<K>,
  position: Int,
) {
  spec is_inside = joined.child_span(position)
    .splits_into(split.child_span(position), split.child_span(position + 1))

  require split.has_split_child(joined, position)

  claim if joined.is_ordered() and is_inside { split.is_ordered() }
  claim if split.is_ordered() { joined.is_ordered() }
}

proof fn can_split_leaf<K: Key + Ordered + Copy + Owned, V: Owned>(
  tree: BTree<K, V>,
  place: Place,
  separator: K,
) {
  spec span = tree.leaf_spans[place.leaf]

  require tree.is_valid(), tree.is_place_of(place, separator), place.at > 0

  claim span.low.precedes(:before(separator)) and place.at <= tree.leaves[place.leaf].size()
  claim tree.all.is_leaf_of(span, tree.leaves[place.leaf]) and tree.leaves[place.leaf].is_linked()

  leaf_is_held(tree, place.leaf, Change {})
  ranks_ascend(tree.all, :before(separator), span.high)
}

spec fn has_appended<K: Ordered + Copy + Owned, V: Owned>(
  before: Tally<K>,
  after: Tally<K>,
  leaf: Leaf<K, V>,
  label: LabelId,
  is_added: Bool,
) -> Bool {
  if not is_added {
    return after.count(label) == before.count(label) and after.last(label) == before.last(label)
  }

  after.count(label) == before.count(label) + count_before(leaf.labels, leaf.size(), label)
    and after.last(label) == leaf.keys.get(last_before(leaf.labels, leaf.size(), label))
}

proof fn leaf_is_tallied<K: Ordered + Copy + Owned, V: Owned>(
  all: Entries<K, V>,
  start: Int,
  span: Span<K>,
  leaf: Leaf<K, V>,
  before: Tally<K>,
  after: Tally<K>,
) {
  require all.fills(span, leaf), all.tallies(start, all.rank(span.low), before)
  require every label: LabelId {
    has_appended(before, after, leaf, label, leaf.has_label(label))
  }

  claim all.tallies(start, all.rank(span.high), after)

  // The leaf changes a label's last key just if it counts that label.
  prove every label: LabelId { all.tallies_label(start, all.rank(span.high), after, label) } by {
    counted_if_present(all.labels, all.rank(span.low), all.rank(span.high), label)
  }
}

proof fn counts_join<K: Key + Ordered + Copy + Owned, V: Owned>(
  all: Entries<K, V>,
  left: Branch<K>,
  right: Branch<K>,
  whole: Branch<K>,
) {
  require all.counts(left.span, left.tally, left.size),
    all.counts(right.span, right.tally, right.size)
  require whole.span.splits_into(left.span, right.span), whole.is_sum_of(left, right)
  claim all.counts(whole.span, whole.tally, whole.size)

  tallies_join(
    all,
    all.rank(left.span.low),
    all.rank(left.span.high),
    all.rank(right.span.high),
    left.tally,
    right.tally,
    whole.tally,
  )
}

// Where a child's slot is after a split of the one in `split`, in which that kept `half` of its
// own.
spec fn Slot.is_moved(self, was: Slot, split: Slot, left: Int, right: Int, half: Int) -> Bool {
  if was.branch == right { return false }
  if was.branch == left and was.position >= half { return @is_at(right, was.position - half) }
  @is_at(
    was.branch,
    was.position + Int(was.branch == split.branch and was.position > split.position),
  )
}

// This is `joined`, but the leaf in that slot is now two.
spec fn BTree.is_leaf_split(self, joined: BTree<K, V>, slot: Slot, left: Int, right: Int) -> Bool {
  joined.has_child(slot, true, left)
    and @branches.size == joined.branches.size
    and identical(@branches, joined.branches.with_item_at(slot.branch, @branches[slot.branch]))
    and @branches[slot.branch].has_split_child(joined.branches[slot.branch], slot.position)
    and joined.is_leaf(left)
    and @is_leaf(left)
    and @is_leaf(right)
    and not joined.is_leaf(right)
    and @branches[slot.branch].children[slot.position + 1].node == right
    and @leaf_parents[right].is_at(slot.branch, slot.position + 1)
    and joined.leaf_spans[left].splits_into(@leaf_spans[left], @leaf_spans[right])
    and @leaf_spans[right].low == @branches[slot.branch].cut(slot.position + 1)
    and joined.last_leaf != right
    and @last_leaf == (if joined.last_leaf == left { right } else { joined.last_leaf })
    and every index in 0..max(@leaves.size, joined.leaves.size) {
      index == right
        or if @is_leaf(index) {
          joined.is_leaf(index)
            and @leaf_parents[index].is_moved(joined.leaf_parents[index], slot, no_node, no_node, 0)
            and (index == left or @leaf_spans[index] == joined.leaf_spans[index])
        } else {
          not joined.is_leaf(index)
        }
    }
}

proof fn leaf_split_keeps<K: Key + Ordered + Copy + Owned, V: Owned>(
  joined: BTree<K, V>,
  split: BTree<K, V>,
  slot: Slot,
  left: Int,
  right: Int,
) {
  require joined.is_wired(), split.is_leaf_split(joined, slot, left, right), split.are_free()
  claim split.is_wired()

  about_slot(joined, slot.branch, slot.position)
  child_splits(joined.branches[slot.branch], split.branches[slot.branch], slot.position)
  prove every index, branch in split.branches {
    every position in 0..branch.children.size {
      if split.is_branch(index) { split.knows_child(index, position) }
    }
  } by {
    about_slot(joined, index, position - Int(index == slot.branch and position > slot.position))
  }

  prove every index in 0..split.leaves.size {
    if split.is_leaf(index) { split.has_child(split.leaf_parents[index], true, index) }
  }
}

proof fn leaf_split_keeps_least_links<K: Key + Ordered + Copy + Owned, V: Owned>(
  joined: BTree<K, V>,
  split: BTree<K, V>,
  slot: Slot,
  left: Int,
  right: Int,
) {
  spec children = split.branches[slot.branch].children

  require joined.is_wired(),
    joined.knows_least_links(no_node, no_node),
    split.is_leaf_split(joined, slot, left, right)
  require split.knows_least_link(children[slot.position], true),
    split.knows_least_link(children[slot.position + 1], true)
  require every index, leaf in joined.leaves {
    index == left or index == right or identical(split.leaves.get(index), leaf)
  }

  claim split.knows_least_links(no_node, slot.branch)

  prove every index, branch in split.branches {
    every position, child in branch.children {
      if split.is_branch(index) and (branch.has_leaves or child.node != slot.branch) {
        split.knows_least_link(child, branch.has_leaves)
      }
    }
  } by {
    was_at = position - Int(index == slot.branch and position > slot.position)
    about_slot(joined, index, was_at)
    prove joined.knows_least_link(joined.branches[index].children[was_at], branch.has_leaves)
  }
}

proof fn leaf_merge_keeps<K: Key + Ordered + Copy + Owned, V: Owned>(
  joined: BTree<K, V>,
  split: BTree<K, V>,
  slot: Slot,
  left: Int,
  right: Int,
) {
  require split.is_wired(), split.is_leaf_split(joined, slot, left, right), joined.are_free()
  claim joined.is_wired()

  about_slot(split, slot.branch, slot.position)
  about_slot(split, slot.branch, slot.position + 1)
  child_splits(joined.branches[slot.branch], split.branches[slot.branch], slot.position)
  prove every index, branch in joined.branches {
    every position in 0..branch.children.size {
      if joined.is_branch(index) { joined.knows_child(index, position) }
    }
  } by {
    about_slot(split, index, position + Int(index == slot.branch and position > slot.position))
  }

  prove every index in 0..joined.leaves.size {
    if joined.is_leaf(index) { joined.has_child(joined.leaf_parents[index], true, index) }
  } by {
    about_leaf(split, index)
  }
}

proof fn leaf_merge_keeps_least_links<K: Key + Ordered + Copy + Owned, V: Owned>(
  joined: BTree<K, V>,
  split: BTree<K, V>,
  slot: Slot,
  left: Int,
  right: Int,
) {
  require split.is_wired(),
    split.knows_least_links(no_node, no_node),
    split.is_leaf_split(joined, slot, left, right)
  require joined.knows_least_link(joined.branches[slot.branch].children[slot.position], true)
  require every index, leaf in split.leaves {
    index == left or index == right or identical(joined.leaves.get(index), leaf)
  }

  claim joined.knows_least_links(no_node, slot.branch)

  prove every index, branch in joined.branches {
    every position, child in branch.children {
      if joined.is_branch(index) and (branch.has_leaves or child.node != slot.branch) {
        joined.knows_least_link(child, branch.has_leaves)
      }
    }
  } by {
    was_at = position + Int(index == slot.branch and position > slot.position)
    about_slot(split, index, was_at)
    prove split.knows_least_link(split.branches[index].children[was_at], branch.has_leaves)
  }
}

// This is `joined`, but the branch in that slot is now two.
spec fn BTree.is_branch_split(
  self,
  joined: BTree<K, V>,
  slot: Slot,
  left: Int,
  right: Int,
) -> Bool {
  @has_leaves_of(joined)
    and @last_leaf == joined.last_leaf
    and joined.has_child(slot, false, left)
    and @is_branch(slot.branch)
    and @branches[slot.branch].has_split_child(joined.branches[slot.branch], slot.position)
    and joined.is_branch(left)
    and @is_branch(left)
    and @is_branch(right)
    and not joined.is_branch(right)
    and @branches[slot.branch].children[slot.position + 1].node == right
    and (@branches[right].parent is some(parent) and parent.is_at(slot.branch, slot.position + 1))
    and joined.branches[left].is_made_of(
      @branches[left],
      @branches[slot.branch].separators[slot.position],
      @branches[right],
    )
    and (every index in 0..@leaves.size { @has_moved_leaf(joined, slot, left, right, index) })
    and every index in 0..max(@branches.size, joined.branches.size) {
      @has_moved_branch(joined, slot, left, right, index)
    }
}

spec fn BTree.has_moved_leaf(
  self,
  joined: BTree<K, V>,
  slot: Slot,
  left: Int,
  right: Int,
  index: Int,
) -> Bool {
  not (@is_leaf(index) and joined.is_leaf(index))
    or @leaf_parents[index].is_moved(joined.leaf_parents[index], slot, left, right, @width(left))
}

spec fn BTree.has_moved_branch(
  self,
  joined: BTree<K, V>,
  slot: Slot,
  left: Int,
  right: Int,
  index: Int,
) -> Bool {
  if not joined.is_branch(index) { return index == right or not @is_branch(index) }
  if not @is_branch(index) { return false }
  (was, now) = (joined.branches[index], @branches[index])
  (index == left or index == slot.branch or identical(now, Branch { ..was, parent: now.parent }))
    and if was.parent is some(from) {
      now.parent is some(to) and to.is_moved(from, slot, left, right, @width(left))
    } else {
      now.parent is none
    }
}

// `merged` has made the two branches one, but hasn't yet told any child where it is now.
spec fn BTree.has_merged(self, split: BTree<K, V>, slot: Slot, left: Int, right: Int) -> Bool {
  split.has_child(slot, false, left)
    and split.is_branch(left)
    and split.is_branch(right)
    and @branches.size == split.branches.size
    and split.branches[slot.branch].has_split_child(@branches[slot.branch], slot.position)
    and split.branches[slot.branch].children[slot.position + 1].node == right
    and @branches[left].is_made_of(
      split.branches[left],
      split.branches[slot.branch].separators[slot.position],
      split.branches[right],
    )
    and not @is_branch(right)
    and identical(self, BTree { ..split, branches: @branches, free_branches: @free_branches })
    and every index, branch in @branches {
      index == left
        or index == right
        or index == slot.branch
        or identical(branch, split.branches[index])
    }
}

proof fn adoption_ends_merge<K: Key + Ordered + Copy + Owned, V: Owned>(
  split: BTree<K, V>,
  merged: BTree<K, V>,
  halfway: BTree<K, V>,
  joined: BTree<K, V>,
  slot: Slot,
  left: Int,
  right: Int,
) {
  require split.is_wired(), merged.has_merged(split, slot, left, right)
  require halfway.has_adopted(merged, left, merged.width(left)),
    joined.has_adopted(halfway, slot.branch, merged.width(slot.branch))
  claim split.is_branch_split(joined, slot, left, right)

  about_children(split, slot.branch)
  about_children(split, left)
  about_children(split, right)
  prove left != right and left != slot.branch and right != slot.branch
  prove every position, child in split.branches[right].children {
    merged.branches[left].children[split.width(left) + position] == child
  }

  prove every index in 0..split.leaves.size {
    split.has_moved_leaf(joined, slot, left, right, index)
  }

  prove every index in 0..split.branches.size {
    split.has_moved_branch(joined, slot, left, right, index)
  } by {
    about_branch(split, index)
    if split.branches[index].parent is some(parent) {
      prove halfway.branches[index].parent is some(moved)
        and if parent.branch == right {
          moved.is_at(left, split.width(left) + parent.position)
        } else {
          moved == parent
        }
    }
  }
}

proof fn other_widths_stay<K: Key + Ordered + Copy + Owned, V: Owned>(
  joined: BTree<K, V>,
  split: BTree<K, V>,
  slot: Slot,
  left: Int,
  right: Int,
) {
  require split.is_branch_split(joined, slot, left, right)
  claim every index in 0..max(split.branches.size, joined.branches.size) {
    if index != left
        and index != right
        and index != slot.branch
        and (split.is_branch(index) or joined.is_branch(index)) {
      split.is_branch(index)
        and joined.is_branch(index)
        and split.width(index) == joined.width(index)
        and split.fewest(index) == joined.fewest(index)
    }
  }
}

proof fn branch_split_keeps<K: Key + Ordered + Copy + Owned, V: Owned>(
  joined: BTree<K, V>,
  split: BTree<K, V>,
  slot: Slot,
  left: Int,
  right: Int,
) {
  spec children = split.branches[slot.branch].children

  require joined.can_split(left), split.is_branch_split(joined, slot, left, right), split.are_free()
  require split.knows_least_link(children[slot.position], false),
    split.knows_least_link(children[slot.position + 1], false)

  claim split.is_wired()
  claim split.is_counted(left, right)
  claim split.knows_least_links(no_node, slot.branch)

  about_slot(joined, slot.branch, slot.position)
  child_splits(joined.branches[slot.branch], split.branches[slot.branch], slot.position)
  prove split.are_ordered()
  prove every index, branch in split.branches {
    every position in 0..branch.children.size {
      if split.is_branch(index) { split.knows_child(index, position) }
    }
  } by {
    if index == right {
      about_slot(joined, left, position + split.width(left))
    } else {
      about_slot(joined, index, position - Int(index == slot.branch and position > slot.position))
    }
  }

  prove every index in 1..split.branches.size {
    if split.is_branch(index) { split.knows_parent(index) }
  }

  prove every index in 0..split.leaves.size {
    if split.is_leaf(index) { split.has_child(split.leaf_parents[index], true, index) }
  } by {
    about_leaf(joined, index)  // It had a slot before the split.
  }

  prove every index, branch in split.branches {
    every position, child in branch.children {
      if split.is_branch(index) and (branch.has_leaves or child.node != slot.branch) {
        split.knows_least_link(child, branch.has_leaves)
      }
    }
  } by {
    if index == right {
      // The new branch's children were the left one's.
      about_slot(joined, left, position + split.width(left))
    } else {
      about_slot(joined, index, position - Int(index == slot.branch and position > slot.position))
    }
  }
}

proof fn branch_merge_keeps<K: Key + Ordered + Copy + Owned, V: Owned>(
  joined: BTree<K, V>,
  split: BTree<K, V>,
  slot: Slot,
  left: Int,
  right: Int,
) {
  require split.is_sound(), split.is_branch_split(joined, slot, left, right), joined.are_free()
  require joined.knows_least_link(joined.branches[slot.branch].children[slot.position], false)
  require joined.branches[left].is_sum_of(split.branches[left], split.branches[right])
  claim joined.is_wired()
  claim joined.is_counted(no_node, no_node) by {
    counts_join(split.all, split.branches[left], split.branches[right], joined.branches[left])
  }

  claim joined.knows_least_links(no_node, slot.branch)

  about_slot(split, slot.branch, slot.position)
  about_slot(split, slot.branch, slot.position + 1)
  prove joined.are_ordered()
  prove every index, branch in joined.branches {
    every position in 0..branch.children.size {
      if joined.is_branch(index) { joined.knows_child(index, position) }
    }
  } by {
    if index == left and position >= split.width(left) {
      about_slot(split, right, position - split.width(left))
    } else {
      about_slot(split, index, position + Int(index == slot.branch and position > slot.position))
    }
  }

  prove every index in 1..joined.branches.size {
    if joined.is_branch(index) { joined.knows_parent(index) }
  }

  prove every index in 0..joined.leaves.size {
    if joined.is_leaf(index) { joined.has_child(joined.leaf_parents[index], true, index) }
  }

  prove every index, branch in joined.branches {
    every position, child in branch.children {
      if joined.is_branch(index) and (branch.has_leaves or child.node != slot.branch) {
        joined.knows_least_link(child, branch.has_leaves)
      }
    }
  } by {
    if index == left and position >= split.width(left) {
      about_slot(split, right, position - split.width(left))
    } else {
      about_slot(split, index, position + Int(index == slot.branch and position > slot.position))
    }
  }
}

// This is `short`, but the root's children are under its only child.
spec fn BTree.is_lowered(self, short: BTree<K, V>, child: Int) -> Bool {
  @has_leaves_of(short)
    and @last_leaf == short.last_leaf
    and short.is_branch(root)
    and @is_branch(root)
    and @is_branch(child)
    and not short.is_branch(child)
    and @branches[root].parent is none
    and short.branches[root].parent is none
    and @width(root) == 1
    and @branches[root].children[0].node == child
    and @branches[root].is_ordered()
    and @knows_child(root, 0)
    and identical(@branches[child], Branch {
      ..short.branches[root],
      parent: @branches[child].parent,
      size: @branches[child].size,
      tally: @branches[child].tally,
    })
    and (every index in 0..@leaves.size {
      if @is_leaf(index) {
        @leaf_parents[index].is_lowered(short.leaf_parents[index], child)
      }
    })
    and (every index in 0..max(@branches.size, short.branches.size) {
      index == child or @is_branch(index) == short.is_branch(index)
    })
    and every index, was in short.branches {
      if index != root and short.is_branch(index) and @branches.get(index) is some(now) {
        identical(now, Branch { ..was, parent: now.parent })
          and was.parent is some(from)
          and now.parent is some(to)
          and to.is_lowered(from, child)
      }
    }
}

spec fn Slot.is_lowered(self, was: Slot, child: Int) -> Bool {
  was.branch != child and @is_at(if was.branch == root { child } else { was.branch }, was.position)
}

proof fn lowering_keeps<K: Key + Ordered + Copy + Owned, V: Owned>(
  short: BTree<K, V>,
  tall: BTree<K, V>,
  child: Int,
) {
  require short.is_wired(), tall.is_lowered(short, child), tall.are_free()
  claim tall.is_wired()

  prove tall.are_ordered()
  prove every index, branch in tall.branches {
    every position in 0..branch.children.size {
      if tall.is_branch(index) { tall.knows_child(index, position) }
    }
  }

  prove every index in 1..tall.branches.size {
    if tall.is_branch(index) { tall.knows_parent(index) }
  }
}

proof fn raising_keeps<K: Key + Ordered + Copy + Owned, V: Owned>(
  short: BTree<K, V>,
  tall: BTree<K, V>,
  child: Int,
) {
  require tall.is_wired(), tall.is_lowered(short, child), short.are_free()
  claim short.is_wired()

  prove short.are_ordered()
  prove every index, branch in short.branches {
    every position in 0..branch.children.size {
      if short.is_branch(index) { short.knows_child(index, position) }
    }
  }

  prove every index in 1..short.branches.size {
    if short.is_branch(index) { short.knows_parent(index) }
  }
}

spec fn BTree.has_nodes_for(self, index: Int) -> Bool {
  branch = @branches.get(index) else return false
  every child in branch.children {
    0 <= child.node < if branch.has_leaves { @leaf_parents.size } else { @branches.size }
  }
}

spec fn is_small<K: Ordered + Copy + Owned>(tally: Tally<K>, size: Int) -> Bool {
  0 <= size <= max_entries and every label: LabelId { tally.count(label) <= max_entries }
}

proof fn tally_is_small<K: Ordered + Copy + Owned, V: Owned>(
  all: Entries<K, V>,
  start: Int,
  end: Int,
  tally: Tally<K>,
) {
  require all.tallies(start, end, tally)
  claim is_small(tally, end - start)
}

proof fn branch_is_small<K: Key + Ordered + Copy + Owned, V: Owned>(tree: BTree<K, V>, index: Int) {
  spec branch = tree.branches[index]

  require tree.is_counted(no_node, no_node), tree.is_branch(index)

  claim is_small(branch.tally, branch.size)
}

// Each level of branches at least doubles the entries under it.
proof fn entries_double<K: Key + Ordered + Copy + Owned, V: Owned>(
  tree: BTree<K, V>,
  index: Int,
  position: Int,
) {
  require tree.is_valid(),
    tree.all.size() > 0,
    tree.is_branch(index),
    0 <= position < tree.width(index)
  decreases tree.level(index)
  claim 1 << (tree.level(index) - 1)
    <= tree.rank_at(index, position + 1) - tree.rank_at(index, position)

  about_child(tree, index, position)
  node = tree.branches[index].children[position].node
  if not tree.branches[index].has_leaves {
    entries_double(tree, node, 0)
    entries_double(tree, node, 1)
    cuts_ascend(tree, node, 2, tree.width(node))
  }
}

pub proof fn height_is_logarithmic<K: Key + Ordered + Copy + Owned, V: Owned>(tree: BTree<K, V>) {
  require tree.is_valid()
  claim 1 <= tree.height() and 1 << (tree.height() - 1) <= max(tree.all.size(), 1)
  claim tree.height() <= max_height

  if tree.all.size() > 0 { entries_double(tree, root, 0) }
}
