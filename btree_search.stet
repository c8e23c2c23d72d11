// Queries on a range of keys.
//
// A range has part of a leaf at each end, and whole subtrees between them. An entry is its label's
// first in the range exactly when it has no link into the range, so the search for those skips each
// subtree whose least link is in the range. The subtrees' tallies give the last keys and counts.
//
// Most of a query's time goes on waiting for memory. So it works in stages, and each one starts to
// load all that the next will read.

part of btree

// Some neighboring children of one branch.
type Row { branch: Int, start: Int, end: Int }

fn BTree.first_leaf_of(self, range: Range<K>) -> Int {
  proved require @is_valid()
  claim never panics
  claim @is_first_leaf(result, range)

  leaf = @find_leaf(key => range.starts_after(key))
  @leaves[leaf].prefetch()
  leaf
}

fn BTree.last_leaf_of(self, range: Range<K>) -> Int {
  proved require @is_valid() and not range.is_backward()
  claim never panics
  claim @is_last_leaf(result, range)

  leaf = @find_leaf(key => not range.ends_before(key))
  @leaves[leaf].prefetch()
  leaf
}

// The position at which the range starts in its first leaf.
fn BTree.start_in(self, leaf: Int, range: Range<K>) -> Int {
  proved require @is_valid() and @is_first_leaf(leaf, range)
  claim never panics
  claim 0 <= result <= @leaves[leaf].size() and @start_of(leaf) + result == @all.start(range)

  proof range_meets_leaf(self, leaf, range)
  @leaves[leaf].keys.partition_point(key => range.starts_after(key))
}

fn BTree.end_in(self, leaf: Int, range: Range<K>) -> Int {
  proved require @is_valid() and @is_last_leaf(leaf, range)
  claim never panics
  claim 0 <= result <= @leaves[leaf].size() and @start_of(leaf) + result == @all.end(range)

  proof range_meets_leaf(self, leaf, range)
  @leaves[leaf].keys.partition_point(key => not range.ends_before(key))
}

internal fn BTree.count_entries_in(self, range: Range<K>) -> Int {
  proved require @is_valid()
  claim never panics
  claim result == @all.end(range) - @all.start(range)

  proof range_divides(@all, range)
  if range.is_backward() { return 0 }
  (first, last) = (@first_leaf_of(range), @last_leaf_of(range))
  @size_before(last) + @end_in(last, range) - (@size_before(first) + @start_in(first, range))
}

// The number of entries before a leaf.
fn BTree.size_before(self, leaf: Int) -> Int {
  proved require @is_valid() and @is_leaf(leaf)
  claim never panics
  claim result == @start_of(leaf)

  proof about_leaf(self, leaf)
  var count = 0, parent = @leaf_parents[leaf]
  loop {
    decreases @depth(parent.branch)
    invariant @is_slot(parent)
      and 0 <= count == @start_of(leaf) - @rank_at(parent.branch, parent.position)

    spec offset = count - @rank_at(parent.branch, 0)
    branch = @branches[parent.branch]
    for position, child in branch.children[..parent.position] {
      invariant 0 <= count == offset + @rank_at(parent.branch, position)

      proof about_child(self, parent.branch, position)
      count += if branch.has_leaves {
        @leaves[child.node].size()
      } else {
        @branches[child.node].size
      }
    }

    proof about_branch(self, parent.branch)
    parent = branch.parent else return count
  }
}

// Visits the entries in the range in order, and stops at the first call that fails.
internal fn BTree.each_in<K: Key + Ordered + Copy + Owned, V: Owned, E>(
  self,
  range: Range<K>,
  visit: fn(K, V) fails E,
) fails E {
  proved require @is_valid()
  claim before call_visit<K, V>(key, value, _) {
    @all.is_nth_in(range, call_visit.calls.size, key, value)
  }

  claim before call_visit { call_visit never failed }
  claim if succeeds {
    call_visit.calls.size == @all.end(range) - @all.start(range) and call_visit never failed
  }

  proof range_divides(@all, range)
  if range.is_backward() { return }
  var index = @first_leaf_of(range)
  last = @last_leaf_of(range)
  end = @end_in(last, range)
  var start = @start_in(index, range)
  proof end_leaves_are_in_order(self, index, last, range)
  loop {
    decreases @all.size() - @start_of(index)
    invariant @is_leaf(index)
      and (index == last or @is_left_of(index, last))
      and 0 <= start <= @leaves[index].size()
    invariant @all.start(range) + call_visit.calls.size
      == @start_of(index) + start
      <= @all.end(range)
    invariant call_visit never failed

    leaf = @leaves[index]
    proof {
      leaf_is_held(self, index, Change {})
      leaf_says(@all, @leaf_spans[index], leaf)
    }

    for at in start..(if index == last { end } else { leaf.size() }) {
      invariant @all.start(range) + call_visit.calls.size == @start_of(index) + at
      invariant call_visit never failed

      call_visit(leaf.keys[at], leaf.value(at), visit)
    }

    if index == last { return }
    proof {
      about_leaf(self, index)
      about_leaf(self, last)
    }

    // The loop ends because this leaf isn't empty.
    prove @leaf_spans[index].high is not :highest and @start_of(index) < @end_of(index)
    (index, start) = (@next_node(@leaf_parents[index]), 0)
    proof leaves_are_in_order(self, index, last)
  }
}

// A claim can't name the calls of a closure, so a visit makes them all through this.
internal fn call_visit<K, V, E>(key: K, value: V, visit: fn(K, V) fails E) fails E {
  visit(key, value)
}

// The node to the right of this one, at the same depth.
// allow(deep-input): each call is a level nearer the root
fn BTree.next_node(self, parent: Slot) -> Int {
  spec span = @branches[parent.branch].child_span(parent.position)
  proved require @is_wired() and @is_slot(parent) and span.high is not :highest
  decreases @depth(parent.branch)
  claim terminates
  claim never panics except ["deep recursion"]
  claim if span.level == 0 {
    @is_leaf(result) and @leaf_spans[result].low == span.high
  } else {
    @is_branch(result)
      and @branches[result].span.low == span.high
      and @branches[result].span.level == span.level
  }

  proof about_branch(self, parent.branch)
  if @branches[parent.branch].children.get(parent.position + 1) is some(child) {
    proof about_slot(self, parent.branch, parent.position + 1)
    return child.node
  }

  next = @next_node(@parent_of(parent.branch))
  proof {
    about_branch(self, next)
    about_slot(self, next, 0)
  }

  @branches[next].children[0].node
}

// The subtrees between two different leaves, in order.
fn BTree.rows_between(self, first: Int, last: Int) -> List<Row> {
  proved require @is_valid() and @is_left_of(first, last)
  claim never panics except ["deep recursion"]
  claim @tile(result, @end_of(first), @start_of(last))
  claim result.size < 2 * @height()

  proof {
    about_leaf(self, first)
    about_leaf(self, last)
  }

  var rows = List<Row>()
  rows.reserve(8)
  @add_rows(@leaf_parents[first], @leaf_parents[last], edit rows, proof_only(first))
  rows
}

// Adds the subtrees between two nodes of the same depth.
// allow(deep-input): each call is a level nearer the root
fn BTree.add_rows(self, left: Slot, right: Slot, edit rows: List<Row>, first: ProofOnly<Int>) {
  proved require @is_wired() and @is_slot_left_of(left, right)
  proved require @tile(rows, @end_of(first), @rank_at(left.branch, left.position + 1))
  decreases @depth(left.branch)
  claim terminates
  claim never panics except ["deep recursion"]
  claim @tile(rows, @end_of(first), @rank_at(right.branch, right.position))
  claim rows.size <= old rows.size + 2 * @depth(left.branch) + 1

  proof parents_are_in_order(self, left, right)
  if left.branch == right.branch {
    return rows.push(Row { branch: left.branch, start: left.position + 1, end: right.position })
  }

  rows.push(Row {
    branch: left.branch,
    start: left.position + 1,
    end: @branches[left.branch].children.size,
  })

  @add_rows(@parent_of(left.branch), @parent_of(right.branch), edit rows, first)
  rows.push(Row { branch: right.branch, start: 0, end: right.position })
}

// The leaves in these subtrees that have a link out of the range, in order.
fn BTree.leaves_to_search(
  self,
  range: Range<K>,
  rows: [Row],
  first: ProofOnly<Int>,
  last: ProofOnly<Int>,
) -> List<Int> {
  proved require @is_valid() and @is_left_of(first, last) and @all.start(range) <= @end_of(first)
  proved require @tile(rows, @end_of(first), @start_of(last))
  claim never panics except ["deep recursion"]
  claim @have_firsts(result, range, @end_of(first), @start_of(last))
  claim BTree.search_children.calls.size <= rows.size + @height() * result.size

  var found = List<Int>()
  for done, row in rows {
    invariant BTree.search_children.calls.size <= done + @height() * found.size
    invariant @have_firsts(found, range, @end_of(first), @row_end(rows, done, @end_of(first)))

    proof about_branch(self, row.branch)
    @search_children(range, row, edit found, first)
  }

  for leaf in found { @leaves[leaf].chains.prefetch(0) }
  found
}

// These children are wholly in the range, so each one that it enters has a label's first entry.
// allow(deep-input): each call is a level nearer the leaves
fn BTree.search_children(
  self,
  range: Range<K>,
  row: Row,
  edit found: List<Int>,
  first: ProofOnly<Int>,
) {
  proved require @is_valid()
    and @is_row(row)
    and @all.size() > 0
    and @all.start(range) <= @rank_at(row.branch, row.start)
  proved require @have_firsts(found, range, @end_of(first), @rank_at(row.branch, row.start))
  decreases @level(row.branch)
  claim terminates
  claim never panics except ["deep recursion"]
  claim @have_firsts(found, range, @end_of(first), @rank_at(row.branch, row.end))
  claim old found.size <= found.size and (old found.size < found.size or found == old found)
  claim BTree.search_children.calls.size <= (@level(row.branch) - 1) * (found.size - old found.size)

  branch = @branches[row.branch]
  for position in row.start..row.end {
    // Each branch that it has entered is above one of the leaves that it has found.
    invariant BTree.search_children.calls.size
      <= (@level(row.branch) - 1) * (found.size - old found.size)
    invariant @have_firsts(found, range, @end_of(first), @rank_at(row.branch, position))

    proof {
      about_child(self, row.branch, position)
      least_link_tells(self, range, row.branch, position)
    }

    child = branch.children[position]
    if not starts_chain(range, child.least_link) { continue }
    if branch.has_leaves {
      @leaves.prefetch(child.node)
      found.push(child.node)
    } else {
      below = Row { branch: child.node, start: 0, end: @branches[child.node].children.size }
      @search_children(range, below, edit found, first)
    }
  }
}

// The tree has `label_count` labels in all.
internal fn BTree.count_labels_in(self, range: Range<K>, label_count: Int) -> Int {
  spec wanted = @all.firsts(range, @all.end(range)).size
  proved require @is_valid() and wanted <= label_count
  claim never panics except ["deep recursion"]
  claim result == wanted
  claim BTree.search_children.calls.size <= @height() * (result + 2)

  if range.is_backward() { return 0 }
  first = @first_leaf_of(range)
  leaf = @leaves[first]
  start = @start_in(first, range)
  proof range_meets_leaf(self, first, range)
  if leaf.keys.last() is some(key) and range.ends_before(key) {
    proof key_is_in_span(self, first, leaf.size() - 1)
    end = @end_in(first, range)
    proof firsts_in_first_leaf(@all, @leaf_spans[first], leaf, start, end)
    return leaf.firsts_among(start, end).size()
  }

  // If there are few labels, the first leaf is likely to have them all.
  proof firsts_in_first_leaf(@all, @leaf_spans[first], leaf, start, leaf.size())
  proof firsts_grow(@all.labels, @all.start(range), @end_of(first), @all.end(range))
  var count = leaf.firsts_among(start, leaf.size()).size()
  if count == label_count { return count }
  last = @last_leaf_of(range)
  if last == first { return count }
  proof end_leaves_are_in_order(self, first, last, range)
  between =
    @leaves_to_search(range, @rows_between(first, last), proof_only(first), proof_only(last))
  end = @end_in(last, range)
  for done, index in between {
    invariant count == @all.firsts(range, @leaf_end(between, done, @end_of(first))).size

    count += @count_firsts(index, range, @leaves[index].size())
  }

  count + @count_firsts(last, range, end)
}

// The number of labels that first appear in one of the range's later leaves, before the position
// `end`.
fn BTree.count_firsts(self, index: Int, range: Range<K>, end: Int) -> Int {
  spec offset = @start_of(index)
  proved require @is_valid()
    and @is_leaf(index)
    and @all.start(range) <= offset
    and 0 <= end <= @leaves[index].size()
  claim never panics
  claim offset + @leaves[index].size() == @end_of(index)
  claim result == @all.firsts(range, offset + end).size - @all.firsts(range, offset).size

  leaf = @leaves[index]
  chains = leaf.chains_starting_in(range)
  proof {
    leaf_is_held(self, index, Change {})
    chains_count_firsts(@all, @leaf_spans[index], leaf, range, chains, end)
  }

  if end == leaf.size() { chains.size } else { chains.count(chain => chain.first < end) }
}

// Summarizes each label in the range, in order of first appearance.
internal fn BTree.labels_in<K: Key + Ordered + Copy + Owned, V: Owned, L: Key + Copy + Owned>(
  self,
  range: Range<K>,
  labels: Labels<L>,
) -> List<Summary<K, L>> {
  proved require @is_valid()
  proved require @all.are_named(labels)
  claim never panics except ["deep recursion"]
  claim @all.are_summaries(result, range, labels)
  claim result.all(summary => 0 <= summary.count <= max_entries)
  claim BTree.search_children.calls.size <= @height() * (result.size + 2)

  if range.is_backward() { return [] }
  (first, last) = (@first_leaf_of(range), @last_leaf_of(range))
  if first == last { return @labels_in_leaf(first, range, labels) }

  proof {
    end_leaves_are_in_order(self, first, last, range)
    range_meets_leaf(self, first, range)
  }

  proof height_is_logarithmic(self)
  rows = @rows_between(first, last)
  proof range_meets_leaf(self, last, range)
  proof firsts_grow(@all.labels, @all.start(range), @start_of(last), @all.end(range))
  between = @leaves_to_search(range, rows, proof_only(first), proof_only(last))
  @prefetch_totals(rows)
  start = Place { leaf: first, at: @start_in(first, range) }
  end = Place { leaf: last, at: @end_in(last, range) }
  noted = @firsts_between(start, end, between, range, labels.id_limit())
  totals = @totals_between(start, end, rows, labels.id_limit())
  prove every each in noted {
    totals.cover_label(@all, @all.start(range), @all.end(range), each.label)
      and totals.last(each.label) is not none
      and each.label < labels.id_limit()
  }

  for each in noted { totals.prefetch_last_key(each.label) }
  var summaries = List<Summary<K, L>>()
  summaries.reserve(noted.size)
  for done, each in noted {
    invariant summaries.size == done and @all.start_summaries(summaries, range, labels)

    (count, last_key) = totals.total(each.label)
    summaries.push(Summary {
      label: labels.label(each.label),
      first_key: each.keys[each.at],
      last_key,
      count: Count(count),
    })
  }

  summaries
}

// The same, for a range that's within one leaf.
fn BTree.labels_in_leaf<K: Key + Ordered + Copy + Owned, V: Owned, L: Key + Copy + Owned>(
  self,
  index: Int,
  range: Range<K>,
  labels: Labels<L>,
) -> List<Summary<K, L>> {
  proved require @is_valid() and @is_first_leaf(index, range) and @is_last_leaf(index, range)
  proved require @all.are_named(labels)
  claim never panics
  claim @all.are_summaries(result, range, labels)
  claim result.all(summary => 0 <= summary.count <= max_entries)

  leaf = @leaves[index]
  (start, end) = (@start_in(index, range), @end_in(index, range))
  spec wanted = firsts(leaf.labels, start, end)
  proof {
    firsts_in_first_leaf(@all, @leaf_spans[index], leaf, start, end)
  }

  stretch = leaf.stretch(start, end)
  var summaries = List<Summary<K, L>>(), rest = leaf.firsts_among(start, end)
  while rest.pop_least() is some(at) {
    decreases rest.below(256).size
    invariant @all.start_summaries(summaries, range, labels)
      and rest.below(256) == wanted[summaries.size..]

    proof {
      prove at == wanted[summaries.size]
      stretch_says(leaf, stretch, start, end, at)
      label_in_leaf(@all, @leaf_spans[index], leaf, start, leaf.labels[at])
      label_in_leaf(@all, @leaf_spans[index], leaf, end, leaf.labels[at])
    }

    (last, count) = leaf.total_in(stretch, at)
    summaries.push(Summary {
      label: labels.label(leaf.label(at)),
      first_key: leaf.keys[at],
      last_key: leaf.keys[last],
      count: Count(count),
    })
  }

  summaries
}

fn BTree.firsts_between(
  self,
  start: Place,
  end: Place,
  between: [Int],
  range: Range<K>,
  id_limit: Int,
) -> List<First<K>> {
  from self
  proved require @is_valid() and @are_ends(start, end) and @position(start) == @all.start(range)
  proved require @have_firsts(between, range, @end_of(start.leaf), @start_of(end.leaf))
  proved require id_limit >= 0
  claim never panics
  claim are_noted(result, @all, @all.firsts(range, @position(end)))

  proof {
    leaf_is_held(self, start.leaf, Change {})
    leaf_is_held(self, end.leaf, Change {})
  }

  var noted = List<First<K>>()
  noted.reserve(min(id_limit, dense_limit))
  note_first_leaf(edit noted, @leaves[start.leaf], start.at)
  proof first_leaf_is_noted(noted, @all, @leaf_spans[start.leaf], @leaves[start.leaf], start.at)
  for done, index in between {
    invariant are_noted(
      noted,
      @all,
      @all.firsts(range, @leaf_end(between, done, @end_of(start.leaf))),
    )

    proof leaf_is_held(self, index, Change {})
    note_later_leaf(
      edit noted,
      @leaves[index],
      range,
      @leaves[index].size(),
      @all,
      proof_only(@leaf_spans[index]),
    )
  }

  note_later_leaf(
    edit noted,
    @leaves[end.leaf],
    range,
    end.at,
    @all,
    proof_only(@leaf_spans[end.leaf]),
  )
  noted
}

fn BTree.prefetch_totals(self, rows: [Row]) {
  proved require @is_wired() and every row in rows { @is_row(row) }
  claim never panics

  for row in rows {
    branch = @branches[row.branch]
    for child in branch.children[row.start..row.end] {
      if branch.has_leaves {
        @leaves[child.node].prefetch_chains()
      } else {
        @branches[child.node].tally.prefetch()
      }
    }
  }
}

fn BTree.totals_between(self, start: Place, end: Place, rows: [Row], id_limit: Int) -> Totals<K> {
  from self
  spec origin = @position(start)
  proved require @is_valid()
    and @are_ends(start, end)
    and @tile(rows, @end_of(start.leaf), @start_of(end.leaf))
  proved require @all.has_ids_below(id_limit)

  // There are at most two rows for each level, which keeps their pieces far below `max_pieces`.
  proved require rows.size < 2 * max_height
  claim never panics
  claim result.cover(@all, origin, @position(end)) and result.has_room(id_limit)

  proof {
    leaf_is_held(self, start.leaf, Change {})
    leaf_is_held(self, end.leaf, Change {})
  }

  first = @leaves[start.leaf]
  last = @leaves[end.leaf]
  var totals = Totals<K>.new(id_limit)
  spec empty = totals
  totals.add_stretch(first, start.at, first.size())
  proof leaf_is_covered(
    empty,
    totals,
    @all,
    origin,
    @leaf_spans[start.leaf],
    first,
    start.at,
    first.size(),
  )
  for done, row in rows {
    invariant totals.cover(@all, origin, @row_end(rows, done, @end_of(start.leaf)))
    invariant totals.has_room(id_limit) and totals.piece_count() <= 1 + done * max_fanout

    @add_totals(row, edit totals, proof_only(origin), proof_only(id_limit))
  }

  spec most = totals
  proof leaf_fits(totals, @all, origin, @start_of(end.leaf), id_limit, @leaf_spans[end.leaf], last)
  totals.add_stretch(last, 0, end.at)
  proof leaf_is_covered(most, totals, @all, origin, @leaf_spans[end.leaf], last, 0, end.at)
  totals
}

// Adds whole subtrees. Each has a total for just the labels that are in it.
fn BTree.add_totals(
  self,
  row: Row,
  edit totals: Totals<K>,
  origin: ProofOnly<Int>,
  id_limit: ProofOnly<Int>,
) {
  from self
  proved require @is_valid()
    and @is_row(row)
    and totals.cover(@all, origin, @rank_at(row.branch, row.start))
  proved require @all.has_ids_below(id_limit) and totals.has_room(id_limit)
  proved require totals.piece_count() + max_fanout < max_pieces
  claim never panics
  claim totals.has_room(id_limit)
    and totals.piece_count() <= (old totals).piece_count() + max_fanout
  claim totals.cover(@all, origin, @rank_at(row.branch, row.end))

  branch = @branches[row.branch]
  for position in row.start..row.end {
    invariant totals.cover(@all, origin, @rank_at(row.branch, position))
    invariant totals.piece_count() == (old totals).piece_count() + position - row.start

    spec before = totals
    spec middle = @rank_at(row.branch, position)
    spec end = @rank_at(row.branch, position + 1)
    proof about_child(self, row.branch, position)
    node = branch.children[position].node
    if branch.has_leaves {
      proof leaf_fits(totals, @all, origin, middle, id_limit, @leaf_spans[node], @leaves[node])
      totals.add_leaf(@leaves[node])
      proof leaf_is_covered(
        before,
        totals,
        @all,
        origin,
        @leaf_spans[node],
        @leaves[node],
        0,
        @leaves[node].size(),
      )
    } else {
      proof tally_fits(totals, @all, origin, middle, end, id_limit, @branches[node].tally)
      totals.add_tally(@branches[node].tally)
      proof tally_is_covered(before, totals, @all, origin, middle, end, @branches[node].tally)
    }
  }
}
