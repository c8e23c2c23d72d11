// Lemmas that follow from the tree's invariant, and those that show that linking an entry keeps it.

part of btree

proof fn about_root<K: Key + Ordered + Copy + Owned, V: Owned>(tree: BTree<K, V>) {
  require tree.is_wired()
  claim tree.is_branch(root)
    and tree.branches[root].parent is none
    and tree.branches[root].span.is_whole()
  claim tree.is_leaf(first_leaf) and tree.leaf_spans[first_leaf].low is :lowest
  claim tree.is_leaf(tree.last_leaf) and tree.leaf_spans[tree.last_leaf].high is :highest
}

proof fn about_slot<K: Key + Ordered + Copy + Owned, V: Owned>(
  tree: BTree<K, V>,
  index: Int,
  position: Int,
) {
  require tree.is_wired(), tree.is_branch(index), 0 <= position < tree.width(index)
  claim tree.knows_child(index, position) and tree.branches[index].is_ordered()
  claim tree.branches[index].cut(position).precedes(tree.branches[index].cut(position + 1))
  claim tree.rank_at(index, 0)
    <= tree.rank_at(index, position)
    <= tree.rank_at(index, position + 1)
    <= tree.rank_at(index, tree.width(index))

  // The cuts are in order, and so are their ranks.
  proof {
    cuts_ascend(tree, index, 0, position)
    cuts_ascend(tree, index, position, position + 1)
    cuts_ascend(tree, index, position + 1, tree.width(index))
  }
}

proof fn cuts_ascend<K: Key + Ordered + Copy + Owned, V: Owned>(
  tree: BTree<K, V>,
  index: Int,
  from: Int,
  to: Int,
) {
  require tree.is_wired(), tree.is_branch(index), 0 <= from <= to <= tree.width(index)
  claim from == to or tree.branches[index].cut(from).precedes(tree.branches[index].cut(to))
  claim tree.rank_at(index, from) <= tree.rank_at(index, to)

  // Ranks follow the order of cuts.
  if from < to {
    ranks_ascend(tree.all, tree.branches[index].cut(from), tree.branches[index].cut(to))
  }
}

proof fn about_branch<K: Key + Ordered + Copy + Owned, V: Owned>(tree: BTree<K, V>, index: Int) {
  spec branch = tree.branches[index]

  require tree.is_wired(), tree.is_branch(index)

  claim branch.is_ordered() and branch.span.low.precedes(branch.span.high)
  claim if branch.parent is some(parent) {
    tree.knows_parent(index)
      and branch.span == tree.branches[parent.branch].child_span(parent.position)
  } else {
    index == root and branch.span.is_whole()
  }
}

proof fn about_leaf<K: Key + Ordered + Copy + Owned, V: Owned>(tree: BTree<K, V>, leaf: Int) {
  spec parent = tree.leaf_parents[leaf]

  require tree.is_wired(), tree.is_leaf(leaf)

  claim tree.has_child(parent, true, leaf)
  claim tree.leaf_spans[leaf] == tree.branches[parent.branch].child_span(parent.position)
  claim tree.leaf_spans[leaf].low.precedes(tree.leaf_spans[leaf].high)
}

proof fn one_slot_per_cut<K: Key + Ordered + Copy + Owned, V: Owned>(
  tree: BTree<K, V>,
  a: Slot,
  b: Slot,
  cut: Cut<K>,
) {
  spec level = tree.branches[a.branch].span.level

  require tree.is_wired(),
    tree.is_slot(a),
    tree.is_slot(b),
    tree.branches[b.branch].span.level == level
  require tree.branches[a.branch].child_span(a.position).has_cut(cut),
    tree.branches[b.branch].child_span(b.position).has_cut(cut)
  decreases max(tree.branches[root].span.level - level, 0)

  claim a == b

  about_branch(tree, a.branch)
  about_branch(tree, b.branch)
  if a.branch == b.branch {} else if tree.branches[a.branch].parent is some(above_a)
      and tree.branches[b.branch].parent is some(above_b) {
    one_slot_per_cut(tree, above_a, above_b, cut)
  }
}

proof fn one_leaf_per_cut<K: Key + Ordered + Copy + Owned, V: Owned>(
  tree: BTree<K, V>,
  a: Int,
  b: Int,
  cut: Cut<K>,
) {
  require tree.is_wired(), tree.is_leaf(a), tree.is_leaf(b)
  claim if tree.leaf_spans[a].has_cut(cut) and tree.leaf_spans[b].has_cut(cut) { a == b } by {
    one_slot_per_cut(tree, tree.leaf_parents[a], tree.leaf_parents[b], cut)
  }
}

proof fn one_leaf_per_entry<K: Key + Ordered + Copy + Owned, V: Owned>(
  tree: BTree<K, V>,
  a: Int,
  b: Int,
  at: Int,
) {
  require tree.is_wired(), tree.is_leaf(a), tree.is_leaf(b)
  claim if tree.start_of(a) <= at < tree.end_of(a) and tree.start_of(b) <= at < tree.end_of(b) {
    a == b
  } by {
    span_has_entry(tree.all, tree.leaf_spans[a], at)
    span_has_entry(tree.all, tree.leaf_spans[b], at)
    one_leaf_per_cut(tree, a, b, :before(tree.all.keys[at]))
  }
}

proof fn one_branch_per_entry<K: Key + Ordered + Copy + Owned, V: Owned>(
  tree: BTree<K, V>,
  a: Int,
  b: Int,
  at: Int,
) {
  require tree.is_wired(), tree.is_above(a, at), tree.is_above(b, at)
  claim if tree.branches[a].span.level == tree.branches[b].span.level { a == b } by {
    // Both spans have the entry's key.
    span_has_entry(tree.all, tree.branches[a].span, at)
    span_has_entry(tree.all, tree.branches[b].span, at)
    about_branch(tree, b)
    if tree.branches[a].parent is some(above_a) and tree.branches[b].parent is some(above_b) {
      one_slot_per_cut(tree, above_a, above_b, :before(tree.all.keys[at]))
    }
  }
}

spec fn BTree.is_above(self, index: Int, at: Int) -> Bool {
  @is_branch(index)
    and @all.rank(@branches[index].span.low) <= at < @all.rank(@branches[index].span.high)
}

proof fn span_has_entry<K: Ordered + Copy + Owned, V: Owned>(
  all: Entries<K, V>,
  span: Span<K>,
  at: Int,
) {
  require 0 <= at < all.size()
  claim span.has(all.keys[at]) == (all.rank(span.low) <= at < all.rank(span.high))

  rank_divides(all, span.low)
  rank_divides(all, span.high)
}

proof fn leaf_is_held<K: Key + Ordered + Copy + Owned, V: Owned>(
  tree: BTree<K, V>,
  leaf: Int,
  change: Change,
) {
  require tree.holds(change), tree.is_leaf(leaf)
  claim tree.all.fills(tree.leaf_spans[leaf], tree.leaves[leaf])
  claim tree.all.links(tree.leaf_spans[leaf], tree.leaves[leaf], change)
  claim tree.start_of(leaf) + tree.leaves[leaf].size() == tree.end_of(leaf)
  claim if tree.all.is_linked() { tree.leaves[leaf].is_linked() }
}

proof fn branch_is_counted<K: Key + Ordered + Copy + Owned, V: Owned>(
  tree: BTree<K, V>,
  all: Entries<K, V>,
  index: Int,
  label: LabelId,
) {
  spec branch = tree.branches[index]

  require are_counted(tree.branches, all, no_node, no_node), tree.is_branch(index)

  claim all.tallies_label(
    all.rank(branch.span.low),
    all.rank(branch.span.high),
    branch.tally,
    label,
  )
}

proof fn nodes_stay<K: Key + Ordered + Copy + Owned, V: Owned>(was: BTree<K, V>, now: BTree<K, V>) {
  require was.is_wired(), now.has_nodes_of(was)
  claim now.is_wired()
  claim if was.is_balanced(no_node) { now.is_balanced(no_node) }
}

proof fn recount_keeps<K: Key + Ordered + Copy + Owned, V: Owned>(
  was: BTree<K, V>,
  now: BTree<K, V>,
) {
  require was.is_wired(), now.is_recounted(was)
  claim now.is_wired() and now.has_nodes_of(was)
  claim if was.is_balanced(no_node) { now.is_balanced(no_node) }
  claim if was.knows_least_links(no_node, no_node) { now.knows_least_links(no_node, no_node) }

  nodes_stay(was, now)
}

// Only this leaf and the list of entries have changed.
spec fn BTree.differs_in_leaf(self, was: BTree<K, V>, leaf: Int) -> Bool {
  was.is_leaf(leaf) and @leaves.size == was.leaves.size and identical(self, BTree {
    ..was,
    all: @all,
    leaves: was.leaves.with_item_at(leaf, @leaves[leaf]),
  })
}

proof fn leaf_edit_keeps<K: Key + Ordered + Copy + Owned, V: Owned>(
  was: BTree<K, V>,
  now: BTree<K, V>,
  leaf: Int,
) {
  require was.is_wired(), was.knows_least_links(no_node, no_node), now.differs_in_leaf(was, leaf)
  claim now.is_wired() and now.knows_least_links(leaf, no_node)
  claim if was.is_balanced(no_node) { now.is_balanced(no_node) }
  claim if now.leaves[leaf].least_link() == was.leaves[leaf].least_link() {
    now.knows_least_links(no_node, no_node)
  }

  claim if now.leaves[leaf].size() == was.leaves[leaf].size() and was.is_filled(no_node) {
    now.is_filled(no_node)
  }
}

// Inserting or removing an unlinked entry changes no other leaf, and no count.
proof fn growth_keeps<K: Key + Ordered + Copy + Owned, V: Owned>(
  small: BTree<K, V>,
  large: BTree<K, V>,
  place: Place,
) {
  spec at = small.position(place)

  require small.is_wired(),
    large.differs_in_leaf(small, place.leaf),
    small.all.grows_to(large.all, at)
  require small.leaves[place.leaf].grows_to(large.leaves[place.leaf], place.at)
  require small.leaf_spans[place.leaf].has(large.all.keys[at])
  require identical(large.leaves[place.leaf].keys[place.at], large.all.keys[at])
  require identical(large.leaves[place.leaf].contents[place.at], large.all.values[at])

  claim small.holds(Change {}) == large.holds(Change {}) by {
    prove every index, span in small.leaf_spans {
      if span.level == 0 {
        small.all.is_leaf_of(span, small.leaves[index])
          == large.all.is_leaf_of(span, large.leaves[index])
      }
    } by {
      if index == place.leaf {
        growth_here(small.all, large.all, at, span, small.leaves[index], large.leaves[index])
      } else {
        about_leaf(small, index)
        one_leaf_per_cut(small, index, place.leaf, :before(large.all.keys[at]))
        growth_elsewhere(small.all, large.all, at, span, small.leaves[index])
      }
    }
  }

  claim small.is_counted(no_node, no_node) == large.is_counted(no_node, no_node) by {
    prove every index, branch in small.branches {
      if branch.span.level > 0 {
        small.all.counts(branch.span, branch.tally, branch.size)
          == large.all.counts(branch.span, branch.tally, branch.size)
      }
    } by {
      growth_keeps_counts(small.all, large.all, at, branch.span, branch.tally, branch.size)
    }
  }
}

// An entry has been linked or unlinked, but the branches above it from this level up still count
// `was`.
spec fn BTree.is_counted_below(self, level: Int, was: Entries<K, V>, at: Int) -> Bool {
  opaque

  every index, branch in @branches {
    (index == root or branch.span.level <= 0 or not branch.tally.is_dense())
      and if @is_above(index, at) and branch.span.level >= level {
        was.counts(branch.span, branch.tally, branch.size)
      } else {
        branch.span.level <= 0 or @all.counts(branch.span, branch.tally, branch.size)
      }
  }
}

// The change has been made in its leaf, and in the least links above that.
spec fn BTree.has_begun(self, change: Change, was: Entries<K, V>) -> Bool {
  @is_wired()
    and @knows_least_links(no_node, no_node)
    and @is_balanced(no_node)
    and @is_filled(no_node)
    and was.differs_by(@all, change)
    and @holds(change)
}

proof fn change_is_held<K: Key + Ordered + Copy + Owned, V: Owned>(
  was: BTree<K, V>,
  now: BTree<K, V>,
  leaf: Int,
  change: Change,
) {
  require was.is_wired(),
    was.holds(Change {}),
    now.differs_in_leaf(was, leaf),
    was.all.differs_by(now.all, change)
  require was.start_of(leaf) <= change.at < was.end_of(leaf)
  require now.all.fills(now.leaf_spans[leaf], now.leaves[leaf]),
    now.all.links(now.leaf_spans[leaf], now.leaves[leaf], change)
  claim now.holds(change)

  prove every index, span in now.leaf_spans {
    if span.level == 0 and index != leaf {
      now.all.fills(span, now.leaves[index]) and now.all.links(span, now.leaves[index], change)
    }
  } by {
    one_leaf_per_entry(was, index, leaf, change.at)
    change_elsewhere(was.all, now.all, change, span, was.leaves[index])
  }
}

proof fn counting_starts<K: Key + Ordered + Copy + Owned, V: Owned>(
  tree: BTree<K, V>,
  was: Entries<K, V>,
  change: Change,
) {
  require was.differs_by(tree.all, change), are_counted(tree.branches, was, no_node, no_node)
  claim tree.is_counted_below(1, was, change.at)

  prove every index, branch in tree.branches {
    if branch.span.level > 0 and not tree.is_above(index, change.at) {
      tree.all.counts(branch.span, branch.tally, branch.size)
    }
  } by {
    if step_unlinks(was, tree.all) {
      linking_keeps_counts(tree.all, was, change, branch.span, branch.tally, branch.size)
    } else {
      linking_keeps_counts(was, tree.all, change, branch.span, branch.tally, branch.size)
    }
  }
}

proof fn counting_rises<K: Key + Ordered + Copy + Owned, V: Owned>(
  before: BTree<K, V>,
  after: BTree<K, V>,
  was: Entries<K, V>,
  index: Int,
  at: Int,
) {
  spec counted = after.branches[index]

  require before.is_wired(), before.is_above(index, at), after.is_recounted(before)
  require identical(after.branches, before.branches.with_item_at(index, counted))
  require before.is_counted_below(counted.span.level, was, at),
    after.all.counts(counted.span, counted.tally, counted.size)
  require counted.tally.is_dense() == before.branches[index].tally.is_dense()

  claim after.is_counted_below(counted.span.level + 1, was, at)
  claim if counted.parent is none { after.is_counted(no_node, no_node) }

  prove every other, branch in before.branches {
    if before.is_above(other, at) and other != index {
      branch.span.level != counted.span.level
        and (counted.parent is not none or branch.span.level < counted.span.level)
    }
  } by {
    one_branch_per_entry(before, index, other, at)
  }
}

// How far a walk up from the change's leaf has got. `after` is where it saw the label's next entry.
spec fn BTree.has_climbed(
  self,
  above: Slot?,
  after: Slot?,
  is_last: Bool,
  leaf_end: Int,
  change: Change,
) -> Bool {
  end = if above is some(slot) { @rank_at(slot.branch, slot.position + 1) } else { @all.size() }
  (if above is some(slot) {
    @is_slot(slot) and @rank_at(slot.branch, slot.position) <= change.at < end
  } else {
    true
  })
    and if after is some(slot) {
      not is_last
        and @has_next_after(slot, change)
        and last_before(@all.labels, end, change.label) > change.at
    } else {
      is_last == (last_before(@all.labels, end, change.label) <= change.at)
        and is_last == (last_before(@all.labels, leaf_end, change.label) <= change.at)
    }
}

// The label's next entry is under one of the later children of this slot's branch.
spec fn BTree.has_next_after(self, slot: Slot, change: Change) -> Bool {
  @has_next_from(slot.branch, slot.position + 1, change)
}

spec fn BTree.has_next_from(self, index: Int, position: Int, change: Change) -> Bool {
  start = @rank_at(index, position)
  @is_branch(index)
    and 0 <= position <= @width(index)
    and last_before(@all.labels, start, change.label) <= change.at < start
    and last_before(@all.labels, @all.rank(@branches[index].span.high), change.label) >= start
}

// No other leaf has to hear of a change whose label's next entry is in this one, or is nowhere.
proof fn others_are_linked<K: Key + Ordered + Copy + Owned, V: Owned>(
  tree: BTree<K, V>,
  leaf: Int,
  change: Change,
) {
  spec last = last_before(tree.all.labels, tree.end_of(leaf), change.label)

  require tree.is_wired(), tree.holds(change), tree.is_leaf(leaf)
  require last_before(tree.all.labels, tree.start_of(leaf), change.label) <= change.at
  require last > change.at
    or last_before(tree.all.labels, tree.all.size(), change.label) <= change.at

  claim every index, span in tree.leaf_spans {
    if span.level == 0 and (index != leaf or tree.start_of(leaf) <= change.at) {
      tree.all.is_leaf_of(span, tree.leaves[index])
    }
  } by {
    one_leaf_per_entry(tree, index, leaf, max(tree.start_of(index), tree.start_of(leaf)))
  }
}

proof fn key_is_in_span<K: Key + Ordered + Copy + Owned, V: Owned>(
  tree: BTree<K, V>,
  leaf: Int,
  at: Int,
) {
  require tree.holds(Change {}), tree.is_leaf(leaf), 0 <= at < tree.leaves[leaf].size()
  claim tree.leaf_spans[leaf].has(tree.leaves[leaf].keys[at])
  claim tree.all.rank(:before(tree.leaves[leaf].keys[at])) == tree.start_of(leaf) + at

  leaf_says(tree.all, tree.leaf_spans[leaf], tree.leaves[leaf])
  span_has_entry(tree.all, tree.leaf_spans[leaf], tree.start_of(leaf) + at)
  rank_of_key(tree.all, tree.start_of(leaf) + at)
}

proof fn place_is_in_leaf<K: Key + Ordered + Copy + Owned, V: Owned>(
  tree: BTree<K, V>,
  place: Place,
  key: K,
) {
  require tree.holds(Change {}), tree.is_place_of(place, key)
  claim 0 <= place.at <= tree.leaves[place.leaf].size()

  leaf_is_held(tree, place.leaf, Change {})
  ranks_ascend(tree.all, tree.leaf_spans[place.leaf].low, :before(key))
  ranks_ascend(tree.all, :before(key), tree.leaf_spans[place.leaf].high)
}

proof fn found_in_leaf<K: Key + Ordered + Copy + Owned, V: Owned>(
  tree: BTree<K, V>,
  place: Place,
  key: K,
) {
  spec keys = tree.leaves[place.leaf].keys
  spec span = tree.leaf_spans[place.leaf]

  require tree.holds(Change {}), tree.is_leaf(place.leaf), span.has(key), 0 <= place.at <= keys.size
  require place.at == 0 or keys[place.at - 1] < key, place.at == keys.size or key <= keys[place.at]

  claim tree.is_found_at(place, key, keys.get(place.at) == key)

  leaf_says(tree.all, span, tree.leaves[place.leaf])
  ranks_ascend(tree.all, span.low, :before(key))
  ranks_ascend(tree.all, :before(key), span.high)
  rank_divides(tree.all, :before(key))
}

proof fn value_edit_keeps<K: Key + Ordered + Copy + Owned, V: Owned>(
  was: BTree<K, V>,
  now: BTree<K, V>,
  place: Place,
  value: V,
) {
  spec before = was.leaves[place.leaf]
  spec after = now.leaves[place.leaf]

  require was.is_valid(),
    was.is_taken(place),
    now.differs_in_leaf(was, place.leaf),
    place.at < before.size()
  require identical(now.all, was.all.with_value(was.position(place), value))
  require identical(after.contents, before.contents.with_item_at(place.at, value))
  require identical(after.keys, before.keys),
    identical(after.labels, before.labels),
    identical(after.chains, before.chains),
    identical(after.outside, before.outside)

  claim now.is_valid()

  leaf_edit_keeps(was, now, place.leaf)
  prove every index, span in now.leaf_spans {
    if span.level == 0 { now.all.is_leaf_of(span, now.leaves[index]) }
  } by {
    one_leaf_per_entry(was, index, place.leaf, was.position(place))
    leaf_is_held(was, index, Change {})
  }

  prove every branch in now.branches {
    if branch.span.level > 0 { now.all.counts(branch.span, branch.tally, branch.size) }
  } by {
    prove was.all.counts(branch.span, branch.tally, branch.size)
  }
}

proof fn leaf_has_one_slot<K: Key + Ordered + Copy + Owned, V: Owned>(
  tree: BTree<K, V>,
  leaf: Int,
) {
  require tree.is_wired(), tree.is_leaf(leaf)
  claim tree.has_child(tree.leaf_parents[leaf], true, leaf)
  claim every index, branch in tree.branches {
    every position, child in branch.children {
      if tree.is_branch(index) and branch.has_leaves and child.node == leaf {
        tree.leaf_parents[leaf].is_at(index, position)
      }
    }
  }
}

proof fn branch_has_one_slot<K: Key + Ordered + Copy + Owned, V: Owned>(
  tree: BTree<K, V>,
  node: Int,
) {
  require tree.is_wired(), tree.is_branch(node)
  claim if tree.branches[node].parent is some(parent) {
    tree.has_child(parent, false, node) and parent.branch != node
  }

  claim every index, branch in tree.branches {
    every position, child in branch.children {
      if tree.is_branch(index) and not branch.has_leaves and child.node == node {
        tree.branches[node].parent is some(parent) and parent.is_at(index, position)
      }
    }
  }
}

proof fn leaf_changes<K: Key + Ordered + Copy + Owned, V: Owned>(
  was: BTree<K, V>,
  now: BTree<K, V>,
  place: Place,
  change: Change,
) {
  spec before = was.leaves[place.leaf]
  spec after = now.leaves[place.leaf]

  require was.is_valid_but_for(Change {}), was.is_taken(place), was.position(place) == change.at
  require now.differs_in_leaf(was, place.leaf), was.all.differs_by(now.all, change)
  require if step_unlinks(was.all, now.all) {
    after.links_to(before, place.at)
  } else {
    before.links_to(after, place.at)
      and after.labels[place.at] == change.label
      and after.outside_link(change.label)
        == was.all.key_before(was.start_of(place.leaf), change.label)
  }

  require every label in before.labels { after.outside_link(label) == before.outside_link(label) }

  claim now.is_wired() and now.holds(change) and now.is_balanced(no_node) and now.is_filled(no_node)
  claim now.knows_least_links(place.leaf, no_node)
  claim if after.least_link() == before.least_link() { now.knows_least_links(no_node, no_node) }
  claim (last_before(after.labels, after.size(), change.label) <= place.at)
    == (last_before(now.all.labels, now.end_of(place.leaf), change.label) <= change.at)

  leaf_edit_keeps(was, now, place.leaf)
  change_here(was.all, now.all, change, was.leaf_spans[place.leaf], before, after)
  change_is_held(was, now, place.leaf, change)
}

spec fn BTree.is_counted_up_to(self, above: Slot?, was: Entries<K, V>, at: Int) -> Bool {
  slot = above else return @is_counted(no_node, no_node)
  @is_slot(slot) and @is_counted_below(@branches[slot.branch].span.level, was, at)
}

proof fn climb_starts<K: Key + Ordered + Copy + Owned, V: Owned>(
  tree: BTree<K, V>,
  place: Place,
  was: Entries<K, V>,
  change: Change,
) {
  spec end = tree.end_of(place.leaf)
  spec parent = tree.leaf_parents[place.leaf]

  require tree.has_begun(change, was), are_counted(tree.branches, was, no_node, no_node)
  require tree.is_taken(place), tree.position(place) == change.at

  claim tree.leaves[place.leaf].keys.get(place.at) == was.keys[change.at]
  claim tree.is_counted_up_to(parent, was, change.at)
  claim tree.has_climbed(
    parent,
    none,
    last_before(tree.all.labels, end, change.label) <= change.at,
    end,
    change,
  )

  about_leaf(tree, place.leaf)
  counting_starts(tree, was, change)
}

// What the next branch up has for the label, and what it should have.
proof fn climb_reaches<K: Key + Ordered + Copy + Owned, V: Owned>(
  begun: BTree<K, V>,
  tree: BTree<K, V>,
  slot: Slot,
  was: Entries<K, V>,
  at: Int,
  label: LabelId,
) {
  spec branch = tree.branches[slot.branch]
  spec start = was.rank(branch.span.low)
  spec end = was.rank(branch.span.high)
  spec last = last_before(was.labels, end, label)

  require begun.is_wired(), tree.is_recounted(begun), was.differs_by(tree.all, Change { at, label })
  require tree.is_counted_up_to(slot, was, at)
  require begun.rank_at(slot.branch, slot.position)
    <= at
    < begun.rank_at(slot.branch, slot.position + 1)

  claim tree.is_wired() and start <= at and begun.rank_at(slot.branch, slot.position + 1) <= end
  claim if branch.parent is some(above) {
    begun.is_slot(above) and branch.span == begun.branches[above.branch].child_span(above.position)
  } else {
    branch.span.is_whole()
  }

  claim was.tallies_label(start, end, branch.tally, label)
  claim tree.all.count_in(start, end, label)
    == branch.tally.count(label) + if step_unlinks(was, tree.all) { -1 } else { 1 }
  claim 0 <= tree.all.count_in(start, end, label) <= max_entries and 0 <= branch.size <= max_entries
  claim (tree.all.count_in(start, end, label) > 0)
    == (last_before(tree.all.labels, end, label) >= start)
  claim if step_unlinks(was, tree.all) {
    last == max(last_before(tree.all.labels, end, label), at)
  } else {
    last_before(tree.all.labels, end, label) == max(last, at)
  }

  claim last < 0
    or ((was.keys[at] < was.keys[last]) == (at < last)
      and (was.keys[at] == was.keys[last]) == (at == last))

  keys_ascend(was, at, last)
  recount_keeps(begun, tree)
  about_slot(begun, slot.branch, slot.position)
  tally_says(was, branch.span, branch.tally, branch.size, label)
  counted_if_present(tree.all.labels, start, end, label)
  (unlinked, linked) = if step_unlinks(was, tree.all) {
    (tree.all.labels, was.labels)
  } else {
    (was.labels, tree.all.labels)
  }

  after_linking(unlinked, linked, at, start, label)
  after_linking(unlinked, linked, at, end, label)
}

proof fn climb_passes<K: Key + Ordered + Copy + Owned, V: Owned>(
  before: BTree<K, V>,
  after: BTree<K, V>,
  index: Int,
  was: Entries<K, V>,
  at: Int,
  label: LabelId,
) {
  spec stale = before.branches[index]
  spec counted = after.branches[index]

  require before.is_wired(), before.is_above(index, at), after.is_recounted(before)
  require identical(after.branches, before.branches.with_item_at(index, counted))
  require was.differs_by(before.all, Change { at, label }),
    before.is_counted_below(stale.span.level, was, at)
  require counted.size
    == if step_unlinks(was, before.all) { stale.size - 1 } else { stale.size + 1 }
  require after.all.tallies_label(
    was.rank(stale.span.low),
    was.rank(stale.span.high),
    counted.tally,
    label,
  )
  require counted.tally.differs_at(
    stale.tally,
    label,
    counted.tally.count(label) - stale.tally.count(label),
    counted.tally.last(label),
  )

  claim after.is_counted_up_to(stale.parent, was, at)
  claim after.levels_from(stale.parent) == before.depth(index)

  change_is_tallied(was, after.all, at, label, stale.span, stale.tally, counted.tally, stale.size)
  counting_rises(before, after, was, index, at)
  about_branch(before, index)
}

proof fn climb_ends<K: Key + Ordered + Copy + Owned, V: Owned>(
  begun: BTree<K, V>,
  tree: BTree<K, V>,
  leaf: Int,
  after: Slot?,
  is_last: Bool,
  was: Entries<K, V>,
  change: Change,
) {
  require begun.has_begun(change, was), tree.is_recounted(begun), tree.is_counted(no_node, no_node)
  require begun.is_leaf(leaf), begun.start_of(leaf) <= change.at
  require begun.has_climbed(none, after, is_last, begun.end_of(leaf), change)
  claim if after is some(slot) {
    tree.is_valid_but_for(change) and tree.has_next_after(slot, change)
  } else {
    tree.is_valid_but_for(Change {})
  }

  recount_keeps(begun, tree)
  if after is none { others_are_linked(begun, leaf, change) }
}
