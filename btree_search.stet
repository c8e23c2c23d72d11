// Queries on a range of keys.
//
// A range has part of a leaf at each end, and whole subtrees between them. An entry is its label's
// first in the range exactly when it has no link into the range, so the search for those skips each
// subtree whose least link is in the range. The subtrees' tallies give the last keys and counts.

part of btree

// Where a range starts and ends. The start isn't after the end.
type Span { start: Place, end: Place }

fn BTree.span(self, range: Range<K>) -> Span {
  first = @find_leaf(key => range.starts_after(key))
  last = @find_leaf(key => not range.ends_before(key))
  @leaves[first].prefetch()
  @leaves[last].prefetch()
  start = Place { leaf: first, at: @leaves[first].count_keys(key => range.starts_after(key)) }
  end = Place { leaf: last, at: @leaves[last].count_keys(key => not range.ends_before(key)) }
  is_backward = if start.leaf == end.leaf {
    end.at < start.at
  } else {
    @leaves[end.leaf].keys[0] < @leaves[start.leaf].keys[0]
  }

  Span { start, end: if is_backward { start } else { end } }
}

// Visits the subtrees between two nodes of the same depth, as rows of a branch's children.
fn BTree.each_between(self, left: Parent, right: Parent, visit: fn(Int, Int, Int)) {
  if left.branch == right.branch { return visit(left.branch, left.position + 1, right.position) }
  visit(left.branch, left.position + 1, @branches[left.branch].children.size)
  @each_between(@parent_of(left.branch), @parent_of(right.branch), visit)
  visit(right.branch, 0, right.position)
}

pub fn BTree.count_entries_in(self, range: Range<K>) -> Int {
  span = @span(range)
  @rank(span.end) - @rank(span.start)
}

// The number of entries before a place.
fn BTree.rank(self, place: Place) -> Int {
  var count = place.at, above: Parent? = @leaf_parents[place.leaf]
  while above is some(parent) {
    branch = @branches[parent.branch]
    for child in branch.children[..parent.position] {
      count += if branch.has_leaves {
        @leaves[child.node].size()
      } else {
        @branches[child.node].size
      }
    }

    above = branch.parent
  }

  count
}

// Visits the entries in the range in order, and stops at the first call that fails.
pub fn BTree.each_in<K: Key + Ordered + Copy + Owned, V: Owned, E>(
  self,
  range: Range<K>,
  visit: fn(K, V) fails E,
) fails E {
  Span { start, end } = @span(range)
  var place = start
  loop {
    leaf = @leaves[place.leaf]
    is_last = place.leaf == end.leaf
    for at in place.at..(if is_last { end.at } else { leaf.size() }) {
      visit(leaf.keys[at], leaf.value(at))
    }

    if is_last { return }
    place = Place { leaf: @next_node(@leaf_parents[place.leaf]), at: 0 }
  }
}

// The node to the right of this one, at the same depth.
fn BTree.next_node(self, parent: Parent) -> Int {
  if @branches[parent.branch].children.get(parent.position + 1) is some(child) { return child.node }
  @branches[@next_node(@parent_of(parent.branch))].children[0].node
}

// Visits the first entry of each label in the range, in order, a leaf at a time.
fn BTree.each_first(self, range: Range<K>, span: Span, visit: fn(Int, Positions)) {
  Span { start, end } = span
  first = @leaves[start.leaf]
  if start.leaf == end.leaf {
    return visit(start.leaf, first.linking_before(start.at).within(start.at, end.at))
  }

  visit(start.leaf, first.linking_before(start.at).within(start.at, first.size()))
  @each_between(@leaf_parents[start.leaf], @leaf_parents[end.leaf], (branch, from, to) => {
    @each_first_below(range, branch, from, to, visit)
  })

  visit(end.leaf, @leaves[end.leaf].chain_starts(range).within(0, end.at))
}

// These children are wholly in the range, so each one that it enters has something to visit.
fn BTree.each_first_below(
  self,
  range: Range<K>,
  index: Int,
  start: Int,
  end: Int,
  visit: fn(Int, Positions),
) {
  branch = @branches[index]
  for child in branch.children[start..end] {
    if not starts_chain(range, child.least_link) { continue }
    if branch.has_leaves {
      visit(child.node, @leaves[child.node].chain_starts(range))
    } else {
      @each_first_below(range, child.node, 0, @branches[child.node].children.size, visit)
    }
  }
}

pub fn BTree.count_labels_in(self, range: Range<K>) -> Int {
  var count = 0
  @each_first(range, @span(range), (_, firsts) => count += firsts.size())
  count
}

// Visits each label in the range, in order of first appearance, with its first key, last key and
// count there. Every label in the tree has to be less than `id_limit`.
pub fn BTree.each_label_in(self, range: Range<K>, id_limit: Int, visit: fn(LabelId, K, K, Int)) {
  span = @span(range)
  var totals = Totals<K>.new(id_limit)
  @add_up(span, edit totals)
  @each_first(range, span, (index, firsts) => {
    leaf = @leaves[index]
    firsts.each(at => {
      label = leaf.label(at)
      (count, last_key) = totals.get(label)
      visit(label, leaf.keys[at], last_key, count)
    })
  })
}

// Each piece has a total for just the labels that are in it, and so in the span.
fn BTree.add_up(self, span: Span, edit totals: Totals<K>) {
  from self

  Span { start, end } = span
  first = @leaves[start.leaf]
  if start.leaf == end.leaf { return totals.add_leaf(first, start.at, end.at) }
  totals.add_leaf(first, start.at, first.size())
  @each_between(@leaf_parents[start.leaf], @leaf_parents[end.leaf], (index, from, to) => {
    branch = @branches[index]
    for child in branch.children[from..to] {
      if branch.has_leaves {
        totals.add_leaf(@leaves[child.node], 0, @leaves[child.node].size())
      } else {
        totals.add_tally(@branches[child.node].tally)
      }
    }
  })

  totals.add_leaf(@leaves[end.leaf], 0, end.at)
}

fn BTree.parent_of(self, branch: Int) -> Parent {
  @branches[branch].parent else panic("only the root has no parent")
}
