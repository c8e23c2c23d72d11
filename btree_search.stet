// Queries on a range of keys.
//
// A range has part of a leaf at each end, and whole subtrees between them. An entry is its label's
// first in the range exactly when it has no link into the range, so the search for those skips each
// subtree whose least link is in the range. The subtrees' tallies give the last keys and counts.
//
// Most of a query's time goes on waiting for memory. So it works in stages, and each one starts to
// load all that the next will read.

part of btree

// The leaves in which a range starts and ends, or none if it ends before it starts.
fn BTree.end_leaves(self, range: Range<K>) -> (Int, Int)? {
  if range.is_backward() { none } else { (@first_leaf_of(range), @last_leaf_of(range)) }
}

fn BTree.first_leaf_of(self, range: Range<K>) -> Int {
  leaf = @find_leaf(key => range.starts_after(key))
  @leaves[leaf].prefetch()
  leaf
}

fn BTree.last_leaf_of(self, range: Range<K>) -> Int {
  leaf = @find_leaf(key => not range.ends_before(key))
  @leaves[leaf].prefetch()
  leaf
}

fn BTree.start_in(self, leaf: Int, range: Range<K>) -> Place {
  Place { leaf, at: @leaves[leaf].keys.partition_point(key => range.starts_after(key)) }
}

fn BTree.end_in(self, leaf: Int, range: Range<K>) -> Place {
  Place { leaf, at: @leaves[leaf].keys.partition_point(key => not range.ends_before(key)) }
}

// Visits the subtrees between two nodes of the same depth, as rows of a branch's children.
// allow(may-not-terminate): each call is a level nearer the root
fn BTree.each_between(self, left: Parent, right: Parent, visit: fn(Int, Int, Int)) {
  if left.branch == right.branch { return visit(left.branch, left.position + 1, right.position) }
  visit(left.branch, left.position + 1, @branches[left.branch].children.size)
  @each_between(@parent_of(left.branch), @parent_of(right.branch), visit)
  visit(right.branch, 0, right.position)
}

pub fn BTree.count_entries_in(self, range: Range<K>) -> Int {
  (first, last) = @end_leaves(range) else return 0
  @rank(@end_in(last, range)) - @rank(@start_in(first, range))
}

// The number of entries before a place.
fn BTree.rank(self, place: Place) -> Int {
  var count = place.at, above: Parent? = @leaf_parents[place.leaf]
  while above is some(parent) {
    branch = @branches[parent.branch]
    for child in branch.children[..parent.position] {
      count += if branch.has_leaves {
        @leaves[child.node].size()
      } else {
        @branches[child.node].size
      }
    }

    above = branch.parent
  }

  count
}

// Visits the entries in the range in order, and stops at the first call that fails.
pub fn BTree.each_in<K: Key + Ordered + Copy + Owned, V: Owned, E>(
  self,
  range: Range<K>,
  visit: fn(K, V) fails E,
) fails E {
  (first, last) = @end_leaves(range) else return
  end = @end_in(last, range)
  var place = @start_in(first, range)
  loop {
    leaf = @leaves[place.leaf]
    is_last = place.leaf == end.leaf
    for at in place.at..(if is_last { end.at } else { leaf.size() }) {
      visit(leaf.keys[at], leaf.value(at))
    }

    if is_last { return }
    place = Place { leaf: @next_node(@leaf_parents[place.leaf]), at: 0 }
  }
}

// The node to the right of this one, at the same depth.
// allow(may-not-terminate): each call is a level nearer the root
fn BTree.next_node(self, parent: Parent) -> Int {
  if @branches[parent.branch].children.get(parent.position + 1) is some(child) { return child.node }
  @branches[@next_node(@parent_of(parent.branch))].children[0].node
}

// The leaves between two different ones that have a link out of the range, in order.
fn BTree.leaves_to_search(self, range: Range<K>, first: Int, last: Int) -> List<Int> {
  var found = List<Int>()
  @each_between(@leaf_parents[first], @leaf_parents[last], (branch, start, end) => {
    @search_children(range, branch, start, end, edit found)
  })

  for leaf in found { @leaves[leaf].chains.prefetch(0) }
  found
}

// These children are wholly in the range, so each one that it enters has a label's first entry.
// allow(may-not-terminate): each call is a level nearer the leaves
fn BTree.search_children(
  self,
  range: Range<K>,
  index: Int,
  start: Int,
  end: Int,
  edit found: List<Int>,
) {
  branch = @branches[index]
  for child in branch.children[start..end] {
    if not starts_chain(range, child.least_link) { continue }
    if branch.has_leaves {
      @leaves.prefetch(child.node)
      found.push(child.node)
    } else {
      @search_children(range, child.node, 0, @branches[child.node].children.size, edit found)
    }
  }
}

// The tree has `label_count` labels in all.
pub fn BTree.count_labels_in(self, range: Range<K>, label_count: Int) -> Int {
  if range.is_backward() { return 0 }
  first = @first_leaf_of(range)
  leaf = @leaves[first]
  start = @start_in(first, range).at
  if leaf.keys.last() is some(key) and range.ends_before(key) {
    return leaf.firsts_among(start, @end_in(first, range).at).size()
  }

  // If there are few labels, the first leaf is likely to have them all.
  count = leaf.firsts_among(start, leaf.size()).size()
  if count == label_count { return count }
  last = @last_leaf_of(range)
  if last == first { return count }
  between = @leaves_to_search(range, first, last)
  end = @end_in(last, range).at
  count
    + between.sum(index => @leaves[index].chains_starting_in(range).size)
    + @leaves[last].chains_starting_in(range).count(chain => chain.first < end)
}

// Maps each label in the range, in order of first appearance, with its first key, last key and
// count there. Every label in the tree has to be less than `id_limit`.
pub fn BTree.map_labels_in<K: Key + Ordered + Copy + Owned, V: Owned, R: Owned>(
  self,
  range: Range<K>,
  id_limit: Int,
  summarize: fn(LabelId, K, K, Int) -> R,
) -> List<R> {
  (first, last) = @end_leaves(range) else return []
  leaf = @leaves[first]
  if first == last {
    var summaries = List<R>()
    (from, to) = (@start_in(first, range).at, @end_in(last, range).at)
    stretch = leaf.stretch(from, to)
    var firsts = leaf.firsts_among(from, to)
    while firsts.pop_least() is some(at) {
      (last_at, count) = leaf.total_in(stretch, at)
      summaries.push(summarize(leaf.label(at), leaf.keys[at], leaf.keys[last_at], count))
    }

    return summaries
  }

  between = @leaves_to_search(range, first, last)
  @prefetch_totals(first, last)
  start = @start_in(first, range).at
  end = @end_in(last, range).at

  var totals = Totals<K>.new(id_limit)
  totals.start(leaf, start)
  for index in between {
    totals.add_firsts(@leaves[index], range, @leaves[index].size())
  }

  totals.add_firsts(@leaves[last], range, end)
  @add_totals(first, last, edit totals)
  totals.add_leaf_up_to(@leaves[last], end)
  totals.map(summarize)
}

fn BTree.prefetch_totals(self, first: Int, last: Int) {
  @each_between(@leaf_parents[first], @leaf_parents[last], (index, start, end) => {
    branch = @branches[index]
    for child in branch.children[start..end] {
      if branch.has_leaves {
        @leaves[child.node].prefetch_chains()
      } else {
        @branches[child.node].tally.prefetch()
      }
    }
  })
}

// Adds the subtrees between two leaves. Each has a total for just the labels that are in it.
fn BTree.add_totals(self, first: Int, last: Int, edit totals: Totals<K>) {
  from self

  @each_between(@leaf_parents[first], @leaf_parents[last], (index, start, end) => {
    branch = @branches[index]
    for child in branch.children[start..end] {
      if branch.has_leaves {
        totals.add_leaf(@leaves[child.node])
      } else {
        totals.add_tally(@branches[child.node].tally)
      }
    }
  })
}

fn BTree.parent_of(self, branch: Int) -> Parent {
  @branches[branch].parent else panic("only the root has no parent")
}
