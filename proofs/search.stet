// What each stage of a query has found, and the lemmas that they use.

part of btree

spec fn BTree.is_first_leaf(self, leaf: Int, range: Range<K>) -> Bool {
  @is_leaf(leaf) and ends_in(@leaf_spans[leaf], key => range.starts_after(key))
}

spec fn BTree.is_last_leaf(self, leaf: Int, range: Range<K>) -> Bool {
  @is_leaf(leaf)
    and not range.is_backward()
    and ends_in(@leaf_spans[leaf], key => not range.ends_before(key))
}

spec fn BTree.is_left_of(self, left: Int, right: Int) -> Bool {
  @is_leaf(left)
    and @is_leaf(right)
    and not @leaf_spans[right].low.precedes(@leaf_spans[left].high)
    and 0 < @end_of(left) <= @start_of(right)
}

spec fn BTree.is_slot_left_of(self, left: Slot, right: Slot) -> Bool {
  @is_slot(left)
    and @is_slot(right)
    and @level(left.branch) == @level(right.branch)
    and not @branches[right.branch].cut(right.position)
      .precedes(@branches[left.branch].cut(left.position + 1))
}

spec fn BTree.are_ends(self, start: Place, end: Place) -> Bool {
  @is_left_of(start.leaf, end.leaf)
    and 0 <= start.at <= @leaves[start.leaf].size()
    and 0 <= end.at <= @leaves[end.leaf].size()
}

spec fn BTree.is_row(self, row: Row) -> Bool {
  @is_branch(row.branch) and 0 <= row.start <= row.end <= @width(row.branch)
}

// These rows have just the entries from `start` up to `end`, in order.
spec fn BTree.tile(self, rows: [Row], start: Int, end: Int) -> Bool {
  start <= end == @row_end(rows, rows.size, start) and every i, row in rows {
    @is_row(row) and start <= @rank_at(row.branch, row.start) == @row_end(rows, i, start)
  }
}

// Where the first `count` rows end.
spec fn BTree.row_end(self, rows: [Row], count: Int, start: Int) -> Int {
  if rows.get(count - 1) is some(row) { @rank_at(row.branch, row.end) } else { start }
}

// From `start` up to `end`, just these leaves have a label's first entry in the range.
spec fn BTree.have_firsts(self, leaves: [Int], range: Range<K>, start: Int, end: Int) -> Bool {
  @all.firsts(range, end) == @all.firsts(range, @leaf_end(leaves, leaves.size, start))
    and leaves.size <= @all.firsts(range, end).size
    and every i, leaf in leaves {
      @is_leaf(leaf)
        and @all.start(range) <= @start_of(leaf)
        and @all.firsts(range, @start_of(leaf)) == @all.firsts(range, @leaf_end(leaves, i, start))
    }
}

// Where the first `count` leaves end.
spec fn BTree.leaf_end(self, leaves: [Int], count: Int, start: Int) -> Int {
  if leaves.get(count - 1) is some(leaf) { @end_of(leaf) } else { start }
}

proof fn about_child<K: Key + Ordered + Copy + Owned, V: Owned>(
  tree: BTree<K, V>,
  index: Int,
  position: Int,
) {
  spec node = tree.branches[index].children[position].node
  spec start = tree.rank_at(index, position)
  spec end = tree.rank_at(index, position + 1)

  require tree.is_valid(), tree.is_branch(index), 0 <= position < tree.width(index)

  claim tree.knows_child(index, position) and start <= end
  claim if tree.branches[index].has_leaves {
    tree.all.is_leaf_of(tree.leaf_spans[node], tree.leaves[node])
      and tree.leaves[node].is_linked()
      and tree.leaves[node].size() == end - start
  } else {
    child = tree.branches[node]
    child.is_ordered()
      and child.size == end - start
      and tree.all.tallies(start, end, child.tally)
      and not child.tally.is_dense()
  }
}

proof fn range_meets_leaf<K: Key + Ordered + Copy + Owned, V: Owned>(
  tree: BTree<K, V>,
  leaf: Int,
  range: Range<K>,
) {
  spec start = tree.start_of(leaf)
  spec end = tree.end_of(leaf)

  require tree.is_valid(), tree.is_leaf(leaf)

  claim tree.all.fills(tree.leaf_spans[leaf], tree.leaves[leaf]) and tree.leaves[leaf].is_linked()
  claim start + tree.leaves[leaf].size() == end and (start < end or end == 0)
  claim if tree.is_first_leaf(leaf, range) { start <= tree.all.start(range) <= end }
  claim if tree.is_last_leaf(leaf, range) { start <= tree.all.end(range) <= end }
  claim every at, key in tree.leaves[leaf].keys {
    (start + at < tree.all.start(range)) == range.starts_after(key)
      and (range.is_backward() or (start + at >= tree.all.end(range)) == range.ends_before(key))
  }

  leaf_is_held(tree, leaf, Change {})
  leaf_says(tree.all, tree.leaf_spans[leaf], tree.leaves[leaf])
  range_divides(tree.all, range)
  range_meets_cut(tree.all, range, tree.leaf_spans[leaf].low)
  range_meets_cut(tree.all, range, tree.leaf_spans[leaf].high)
}

proof fn leaves_are_in_order<K: Key + Ordered + Copy + Owned, V: Owned>(
  tree: BTree<K, V>,
  left: Int,
  right: Int,
) {
  require tree.is_valid(),
    tree.is_leaf(left),
    tree.is_leaf(right),
    tree.leaf_spans[left].low.precedes(tree.leaf_spans[right].high)
  claim left == right or tree.is_left_of(left, right)

  about_leaf(tree, left)
  about_leaf(tree, right)
  leaf_is_held(tree, left, Change {})
  one_leaf_per_cut(tree, left, right, tree.leaf_spans[left].low)
  one_leaf_per_cut(tree, left, right, tree.leaf_spans[right].low)
  if left != right {
    ranks_ascend(tree.all, tree.leaf_spans[left].high, tree.leaf_spans[right].low)
  }
}

proof fn end_leaves_are_in_order<K: Key + Ordered + Copy + Owned, V: Owned>(
  tree: BTree<K, V>,
  first: Int,
  last: Int,
  range: Range<K>,
) {
  require tree.is_valid(), tree.is_first_leaf(first, range), tree.is_last_leaf(last, range)
  claim first == last or tree.is_left_of(first, last)

  leaves_are_in_order(tree, first, last)
}

proof fn cuts_chain<K: Ordered>(a: Cut<K>, b: Cut<K>, c: Cut<K>, d: Cut<K>) {
  require a.precedes(b), not c.precedes(b), c.precedes(d)
  claim a.precedes(d)
}

proof fn parents_are_in_order<K: Key + Ordered + Copy + Owned, V: Owned>(
  tree: BTree<K, V>,
  left: Slot,
  right: Slot,
) {
  spec a = tree.branches[left.branch]
  spec b = tree.branches[right.branch]

  require tree.is_wired(), tree.is_slot_left_of(left, right)

  claim if left.branch == right.branch {
    left.position < right.position
      and tree.rank_at(left.branch, left.position + 1) <= tree.rank_at(right.branch, right.position)
  } else {
    a.parent is some(above_a)
      and b.parent is some(above_b)
      and tree.is_slot_left_of(above_a, above_b)
      and tree.depth(above_a.branch) == tree.depth(left.branch) - 1
      and tree.rank_at(left.branch, left.position + 1)
        <= tree.rank_at(left.branch, a.children.size)
        == tree.rank_at(above_a.branch, above_a.position + 1)
      and tree.rank_at(above_b.branch, above_b.position)
        == tree.rank_at(right.branch, 0)
        <= tree.rank_at(right.branch, right.position)
  }

  about_branch(tree, left.branch)
  about_branch(tree, right.branch)
  about_slot(tree, left.branch, left.position)
  about_slot(tree, right.branch, right.position)
  if left.branch == right.branch {
    if right.position <= left.position {
      // The right one would then start before the left one ends.
      cuts_ascend(tree, left.branch, right.position, left.position + 1)
    } else {
      cuts_ascend(tree, left.branch, left.position + 1, right.position)
    }
  } else if a.parent is some(above_a) and b.parent is some(above_b) {
    if a.span.has_cut(b.span.low) { one_slot_per_cut(tree, above_a, above_b, b.span.low) }
    if b.span.has_cut(a.span.low) { one_slot_per_cut(tree, above_a, above_b, a.span.low) }
    cuts_chain(a.span.low, a.cut(left.position + 1), b.cut(right.position), b.span.high)
  }
}

// A subtree has a label's first entry just when its least link leads out of the range.
proof fn least_link_tells<K: Key + Ordered + Copy + Owned, V: Owned>(
  tree: BTree<K, V>,
  range: Range<K>,
  index: Int,
  position: Int,
) {
  spec child = tree.branches[index].children[position]

  require tree.is_valid(), tree.is_branch(index), 0 <= position < tree.width(index)
  require tree.all.size() > 0, tree.all.start(range) <= tree.rank_at(index, position)
  decreases (tree.level(index), 0)

  claim tree.has_first(
    range,
    tree.rank_at(index, position),
    tree.rank_at(index, position + 1),
    starts_chain(range, child.least_link),
  )

  about_child(tree, index, position)
  prove tree.knows_least_link(child, tree.branches[index].has_leaves)
  firsts_grow(
    tree.all.labels,
    tree.all.start(range),
    tree.rank_at(index, position),
    tree.rank_at(index, position + 1),
  )
  if tree.branches[index].has_leaves {
    leaf = tree.leaves[child.node]
    least_link_starts(leaf, range)
    leaf_has_first(tree.all, tree.leaf_spans[child.node], leaf, range, leaf.size())
  } else {
    least_links_tell(tree, range, child.node, tree.width(child.node))
    least_of_links_starts(range, child.least_link, tree.branches[child.node].children)
  }
}

proof fn least_of_links_starts<K: Ordered>(range: Range<K>, least: K?, children: [Child<K>]) {
  require is_least(least, children)
  claim starts_chain(range, least)
    == any position in 0..children.size { starts_chain(range, children[position].least_link) }
}

proof fn least_links_tell<K: Key + Ordered + Copy + Owned, V: Owned>(
  tree: BTree<K, V>,
  range: Range<K>,
  index: Int,
  count: Int,
) {
  spec any_starts = any position in 0..count {
    starts_chain(range, tree.branches[index].children[position].least_link)
  }

  require tree.is_valid(), tree.is_branch(index), 0 <= count <= tree.width(index)
  require tree.all.size() > 0, tree.all.start(range) <= tree.rank_at(index, 0)
  decreases (tree.level(index), count + 1)

  claim tree.has_first(range, tree.rank_at(index, 0), tree.rank_at(index, count), any_starts)

  if count > 0 {
    about_slot(tree, index, count - 1)
    least_links_tell(tree, range, index, count - 1)
    least_link_tells(tree, range, index, count - 1)
  }
}

spec fn BTree.has_first(self, range: Range<K>, start: Int, end: Int, answer: Bool) -> Bool {
  (before, after) = (@all.firsts(range, start), @all.firsts(range, end))
  if answer { before.size < after.size } else { before == after }
}
