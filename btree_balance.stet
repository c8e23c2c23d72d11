// Splits nodes that are full, and merges those that are nearly empty. Each function leaves the tree
// sound, so that only its balance is left for the next one to mend.

part of btree

// Returns the place for a new key, in a leaf that has room for it.
fn BTree.make_room(edit self, place: Place, key: K) -> Place {
  proved require @is_valid() and @is_found_at(place, key, false)
  claim never panics
  claim @is_sound()
    and @is_balanced(no_node)
    and @is_filled(result.leaf)
    and identical(@all, old @all)
  claim @is_place_of(result, key) and @leaves[result.leaf].size() < @shape.leaf_size

  size = @leaves[place.leaf].size()

  // Ascending keys don't quite fill their leaves, so that one that comes late seldom splits a leaf.
  is_greatest = place.leaf == @last_leaf and place.at == size
  if is_greatest and size >= @shape.leaf_size - @shape.leaf_size / 7 {
    return Place { leaf: @split_leaf(place, key), at: 0 }
  }

  if size < @shape.leaf_size { return place }
  half = size / 2
  separator = copy @leaves[place.leaf].keys[half]
  proof {
    key_is_in_span(self, place.leaf, half)
    leaf_says(@all, @leaf_spans[place.leaf], @leaves[place.leaf])
    rank_divides(@all, :before(key))
  }

  added = @split_leaf(Place { leaf: place.leaf, at: half }, separator)
  if place.at <= half { place } else { Place { leaf: added, at: place.at - half } }
}

// Moves the entries from the separator's place on to a new leaf, and returns its index.
fn BTree.split_leaf(edit self, place: Place, take separator: K) -> Int {
  proved require @is_valid() and @is_place_of(place, separator) and place.at > 0
  claim never panics
  claim @is_sound()
    and @is_balanced(no_node)
    and @has_split_leaf(old self, place, result, separator)

  proof about_leaf(self, place.leaf)
  parent = @leaf_parents[place.leaf].branch
  right = @add_leaf(place, separator)
  @update_branch_least_link(parent)
  @split_if_large(parent)
  right
}

// Makes the split. The caller has to update the parent's least link, and balance it.
fn BTree.add_leaf(edit self, place: Place, take separator: K) -> Int {
  spec slot = (old @leaf_parents)[place.leaf]
  spec span = (old @leaf_spans)[place.leaf]
  proved require @is_valid() and @is_place_of(place, separator) and place.at > 0
  claim never panics
  claim @is_sound_but_for(slot.branch) and @has_split_leaf(old self, place, result, separator)
  claim @is_balanced(slot.branch) and 2 <= @width(slot.branch) <= @shape.fanout + 1

  proof {
    can_split_leaf(self, place, separator)
    about_leaf(self, place.leaf)
    about_children(self, slot.branch)
  }

  var leaf = Leaf<K, V>.new()
  spec empty = leaf
  @leaves[place.leaf].move_entries(place.at, edit leaf)
  proof leaf_splits(
    @all,
    span,
    :before(separator),
    (old @leaves)[place.leaf],
    @leaves[place.leaf],
    empty,
    leaf,
  )

  parent = @leaf_parents[place.leaf]
  least_link = copy leaf.least_link()
  node = store(edit @leaves, edit @free_leaves, leaf)
  @leaf_parents.grow_to(@leaves.size, parent)
  @leaf_spans = proof_only(
    stored(@leaf_spans, node, Span { ..span, low: :before(separator) })
      .with_item_at(place.leaf, Span { ..span, high: :before(separator) })
  )

  if place.leaf == @last_leaf { @last_leaf = node }
  left_link = copy @leaves[place.leaf].least_link()
  @branches[parent.branch].split_child(parent.position, left_link, separator, Child {
    node,
    least_link,
  })

  @adopt_children(parent.branch)
  prove @is_leaf_split(old self, parent, place.leaf, node)
  proof leaf_split_keeps(old self, self, parent, place.leaf, node)
  proof leaf_split_keeps_least_links(old self, self, parent, place.leaf, node)
  node
}

// Puts a node at a free index, and returns that.
fn store<T>(edit nodes: List<T>, edit free: List<Int>, take node: T) -> Int {
  proved require every index in free { 0 <= index < nodes.size }
  claim never panics

  if free.pop() is some(index) {
    nodes[index] = node
    return index
  }

  nodes.push(node)
  nodes.size - 1
}

// Puts a new child after the one at this position, which gave it some of its entries.
fn Branch.split_child(
  edit self,
  position: Int,
  take left_link: K?,
  take separator: K,
  take right: Child<K>,
) {
  proved require 0 <= position < @children.size == @separators.size + 1
  claim never panics
  claim @has_split_child(old self, position) and @children[position].least_link == left_link
  claim @separators[position] == separator and @children[position + 1] == right

  @children[position].least_link = left_link
  @separators.insert(position, separator)
  @children.insert(position + 1, right)
}

// Removes the child after the one at this position, which has taken its entries.
fn Branch.join_children(edit self, position: Int, take least_link: K?) {
  proved require 0 <= position < @separators.size == @children.size - 1
  claim never panics
  claim (old self).has_split_child(self, position) and @children[position].least_link == least_link

  @children[position].least_link = least_link
  @separators.remove(position)
  @children.remove(position + 1)
}

// Call this when a branch's children have changed. It tells each where it is now.
fn BTree.adopt_children(edit self, index: Int) {
  proved require 0 <= index < @branches.size and are_different(@branches[index].children)
  proved require @has_nodes_for(index)
  claim never panics
  claim @has_adopted(old self, index, @width(index))

  for position in 0..@branches[index].children.size {
    invariant @has_adopted(old self, index, position)

    parent = Slot { branch: index, position }
    node = @branches[index].children[position].node
    if @branches[index].has_leaves {
      @leaf_parents[node] = parent
    } else {
      @branches[node].parent = parent
    }
  }
}

fn BTree.split_if_large(edit self, full: Int) {
  proved require @is_sound() and @all.is_linked() and @is_branch(full) and @is_balanced(full)
  proved require @fewest(full) <= @width(full) <= 2 * @shape.fanout
  claim never panics
  claim @is_sound() and @is_balanced(no_node) and @has_leaves_of(old self)

  var index = full
  while @branches[index].children.size > @shape.fanout {
    decreases if @width(index) > @shape.fanout { @depth(index) + 1 } else { 0 }
    invariant @is_sound() and @is_branch(index) and @is_balanced(index) and @has_leaves_of(old self)
    invariant @fewest(index) <= @width(index) <= 2 * @shape.fanout

    left = if index == root { @lower_root() } else { index }
    proof about_branch(self, left)
    index = @parent_of(left).branch
    @split_branch(left)
  }
}

fn BTree.split_branch(edit self, left: Int) {
  spec above = (old @branches)[left].parent?.branch else root
  proved require @can_split(left) and @holds(Change {}) and @all.is_linked()
  claim never panics
  claim @is_sound() and @has_one_more_child(old self, above)

  parent = @parent_of(left).branch
  right = @add_branch(left)
  @recount(left, proof_only(right))
  @recount(right, proof_only(no_node))
  @update_branch_least_link(parent)
}

// Moves half of a branch's children to a new one, and returns its index. The caller has to count
// both.
fn BTree.add_branch(edit self, index: Int) -> Int {
  spec above = (old @branches)[index].parent?.branch else root
  proved require @can_split(index)
  claim never panics
  claim @is_wired()
    and @is_counted(index, result)
    and @knows_least_links(no_node, above)
    and @has_leaves_of(old self)
  claim @is_branch(index) and @is_branch(result) and @is_branch(above) and index != result
  claim @branches[index].span.level == @branches[result].span.level
  claim @has_one_more_child(old self, above)

  proof {
    about_branch(self, index)
    about_children(self, index)
    about_children(self, above)
    branch_has_one_slot(self, index)
  }

  parent = @parent_of(index)
  (separator, right) = @branches[index].split()
  left_link = copy @branches[index].least_link()
  least_link = copy right.least_link()
  node = store(edit @branches, edit @free_branches, right)
  prove not (old self).is_branch(node)
  @branches[parent.branch].split_child(parent.position, left_link, separator, Child {
    node,
    least_link,
  })

  @adopt_children(node)
  @adopt_children(parent.branch)
  proof other_widths_stay(old self, self, parent, index, node)
  proof branch_split_keeps(old self, self, parent, index, node)

  node
}

// Takes out the later half of the children, and the separator before them.
fn Branch.split(edit self) -> (K, Branch<K>) {
  proved require @is_ordered() and @children.size >= 2
  claim never panics
  claim (old self).is_made_of(self, result.0, result.1)

  half = @children.size / 2
  spec cut = @cut(half)
  right = Branch {
    has_leaves: @has_leaves,
    span: proof_only(Span { ..@span, low: cut }),
    children: @children.split_off(half),
    separators: @separators.split_off(half),
  }

  @span = proof_only(Span { ..@span, high: cut })
  (@separators.remove(half - 1), right)
}

// Moves the root's children to a new branch below it, which the caller has to count.
fn BTree.lower_root(edit self) -> Int {
  proved require @is_sound()
    and @is_balanced(root)
    and @shape.fanout < @width(root) <= 2 * @shape.fanout
  claim never panics
  claim @can_split(result) and @has_leaves_of(old self)
  claim @branches[result].parent?.branch == root and @width(root) == 1

  proof {
    about_root(self)
    about_children(self, root)
  }

  edit top = @branches[root]
  lowered = Branch {
    parent: Slot { branch: root, position: 0 },
    has_leaves: replace(edit top.has_leaves, false),
    span: proof_only(top.span),
    children: top.children.take(),
    separators: top.separators.take(),
  }

  top.span = proof_only(Span<K> { level: top.span.level + 1 })
  least_link = copy lowered.least_link()
  node = store(edit @branches, edit @free_branches, lowered)
  prove not (old self).is_branch(node)
  @branches[root].children.push(Child { node, least_link })
  @adopt_children(node)
  proof lowering_keeps(old self, self, node)

  node
}

// Works out a branch's size and tally from its children. Its neighbor may be waiting its turn.
fn BTree.recount(edit self, index: Int, neighbor: ProofOnly<Int>) {
  proved require @is_wired()
    and @holds(Change {})
    and @all.is_linked()
    and @is_branch(index)
    and @is_counted(index, neighbor)
  proved require not @is_branch(neighbor)
    or @branches[neighbor].span.level == @branches[index].span.level
  claim never panics
  claim @is_recounted(old self) and @is_counted(neighbor, no_node) and @is_wired()
  claim every odd: Int {
    if (old self).is_balanced(odd) { @is_balanced(odd) }
  }

  claim every stale: Int {
    if (old self).knows_least_links(no_node, stale) { @knows_least_links(no_node, stale) }
  }

  spec start = @rank_at(index, 0)
  proof about_branch(self, index)
  var size = 0, tally = Tally<K>.new()
  for position, child in @branches[index].children {
    invariant size == @rank_at(index, position) - start and @all.tallies(start, start + size, tally)
    invariant not tally.is_dense()

    spec before = tally
    proof tally_is_small(@all, start, start + size, tally)
    proof about_slot(self, index, position)
    if @branches[index].has_leaves {
      proof leaf_is_held(self, child.node, Change {})
      append_leaf(edit tally, @leaves[child.node])
      proof leaf_is_tallied(
        @all,
        start,
        @leaf_spans[child.node],
        @leaves[child.node],
        before,
        tally,
      )
      size += @leaves[child.node].size()
    } else {
      below = @branches[child.node]
      prove @all.counts(below.span, below.tally, below.size)
      proof tally_is_small(@all, start + size, start + size + below.size, below.tally)
      tally.append_all(below.tally)
      size += below.size
    }
  }

  tally.shrink_to_fit()
  prove @all.counts(@branches[index].span, tally, size)
  @branches[index].size = size
  @branches[index].tally = tally
  proof recount_keeps(old self, self)
}

fn append_leaf<K: Ordered + Copy + Owned, V: Owned>(edit tally: Tally<K>, leaf: Leaf<K, V>) {
  proved require is_small(tally, 0)
  claim never panics
  claim tally.is_dense() == (old tally).is_dense()
  claim every label: LabelId {
    has_appended(old tally, tally, leaf, label, leaf.has_label(label))
  }

  for done, chain in leaf.chains {
    invariant every label: LabelId {
      has_appended(
        old tally,
        tally,
        leaf,
        label,
        leaf.chains[..done].any(earlier => earlier.label == label),
      )
    }

    tally.append(chain.label, chain.count, leaf.keys[chain.last])
  }
}

// Merges a leaf with a neighbor if it's empty, or if it's small and that leaves room to spare.
fn BTree.merge_if_small(edit self, leaf: Int) {
  proved require @is_sound()
    and @all.is_linked()
    and @is_balanced(no_node)
    and @is_leaf(leaf)
    and @is_filled(leaf)
  claim never panics
  claim @is_valid() and identical(@all, old @all)

  size = @leaves[leaf].size()
  if size > @shape.leaf_size / 4 { return }
  parent = @leaf_parents[leaf]

  // A leaf that has no neighbor is the only one, and so may be empty.
  proof {
    about_leaf(self, leaf)
    about_branch(self, parent.branch)
  }

  room = if size == 0 { @shape.leaf_size } else { @shape.leaf_size * 3 / 4 }
  position = if @fit_together(parent.branch, parent.position - 1, room) {
    parent.position - 1
  } else if @fit_together(parent.branch, parent.position, room) {
    parent.position
  } else {
    return
  }

  @merge_leaves(Slot { branch: parent.branch, position }, proof_only(leaf))
  @update_branch_least_link(parent.branch)
  @merge_if_few(parent.branch)
}

// Whether there's a leaf at this position and one after it, with no more than `room` entries in
// all.
fn BTree.fit_together(self, index: Int, position: Int, room: Int) -> Bool {
  proved require @is_sound() and @is_branch(index) and @branches[index].has_leaves
  claim never panics
  claim if result {
    @rank_at(index, position + 2) - @rank_at(index, position) <= room
  }

  children = @branches[index].children
  if position < 0 or position >= children.size - 1 { return false }
  (left, right) = (children[position].node, children[position + 1].node)

  // Both children are leaves, and each has just its span's entries.
  proof {
    about_slot(self, index, position)
    about_slot(self, index, position + 1)
    leaf_is_held(self, left, Change {})
    leaf_is_held(self, right, Change {})
  }

  @leaves[left].size() + @leaves[right].size() <= room
}

// Gives the leaf in this slot the entries of the next one, and frees that.
fn BTree.merge_leaves(edit self, slot: Slot, small: ProofOnly<Int>) {
  spec children = (old @branches)[slot.branch].children
  proved require @is_sound() and @all.is_linked() and @is_balanced(no_node) and @is_filled(small)
  proved require @is_slot(slot)
    and @branches[slot.branch].has_leaves
    and slot.position + 1 < children.size
  proved require small == children[slot.position].node or small == children[slot.position + 1].node
  proved require @rank_at(slot.branch, slot.position + 2) - @rank_at(slot.branch, slot.position)
    <= @shape.leaf_size
  claim never panics
  claim @is_sound_but_for(slot.branch)
    and @is_filled(no_node)
    and identical(@all, old @all)
    and @shape == old @shape
  claim @is_balanced(slot.branch) and 1 <= @width(slot.branch) <= @shape.fanout

  left = @branches[slot.branch].children[slot.position].node
  right = @branches[slot.branch].children[slot.position + 1].node
  proof {
    about_children(self, slot.branch)
    about_slot(self, slot.branch, slot.position)
    about_slot(self, slot.branch, slot.position + 1)
    leaf_is_held(self, left, Change {})
    leaf_is_held(self, right, Change {})
    leaf_has_one_slot(self, left)
    leaf_has_one_slot(self, right)
  }

  spec joined = Span { ..@leaf_spans[left], high: @leaf_spans[right].high }
  var taken = replace(edit @leaves[right], Leaf.new())
  if @leaves[left].size() == 0 {
    @leaves[left] = taken
  } else {
    taken.move_entries(0, edit @leaves[left])
    proof leaves_join(
      @all,
      @leaf_spans[left],
      @leaf_spans[right],
      (old @leaves)[left],
      (old @leaves)[right],
      @leaves[left],
    )
  }

  prove @all.is_leaf_of(joined, @leaves[left])
  @leaf_spans = proof_only(@leaf_spans.with_item_at(left, joined).with_item_at(right, Span<K> {}))
  @free_leaves.push(right)
  if right == @last_leaf { @last_leaf = left }
  least_link = copy @leaves[left].least_link()
  @branches[slot.branch].join_children(slot.position, least_link)
  @adopt_children(slot.branch)
  prove (old self).is_leaf_split(self, slot, left, right)
  proof leaf_merge_keeps(self, old self, slot, left, right)
  proof leaf_merge_keeps_least_links(self, old self, slot, left, right)
}

// Merges a branch that has too few children with its neighbor, and splits them again if they have
// too many.
fn BTree.merge_if_few(edit self, shrunk: Int) {
  proved require @is_sound() and @all.is_linked() and @is_branch(shrunk) and @is_balanced(shrunk)
  proved require 1 <= @width(shrunk) <= @shape.fanout
  claim never panics
  claim @is_sound() and @is_balanced(no_node) and @has_leaves_of(old self)

  var index = shrunk
  while index != root {
    decreases @depth(index)
    invariant @is_sound() and @is_branch(index) and @is_balanced(index) and @has_leaves_of(old self)
    invariant 1 <= @width(index) <= @shape.fanout

    if @branches[index].children.size >= max(@shape.fanout / 4, 2) { return }
    proof about_branch(self, index)
    parent = @parent_of(index)
    left = @merge_branches(
      Slot { branch: parent.branch, position: max(parent.position - 1, 0) },
      proof_only(index),
    )
    if @branches[left].children.size > @shape.fanout {
      @split_branch(left)
    } else {
      @update_branch_least_link(parent.branch)
    }

    index = parent.branch
  }

  @raise_only_child()
}

// Gives the branch in this slot the children of the next one, and frees that. Returns its own
// index.
fn BTree.merge_branches(edit self, slot: Slot, few: ProofOnly<Int>) -> Int {
  spec children = (old @branches)[slot.branch].children
  proved require @is_sound() and @is_balanced(few) and 1 <= @width(few) <= @shape.fanout
  proved require @is_slot(slot)
    and not @branches[slot.branch].has_leaves
    and slot.position + 1 < children.size
  proved require few == children[slot.position].node or few == children[slot.position + 1].node
  claim never panics
  claim @is_sound_but_for(slot.branch) and @has_leaves_of(old self)
  claim @depth(slot.branch) == (old self).depth(slot.branch)
  claim @is_branch(result) and @branches[result].parent == slot and @is_balanced_around(result)
  claim 2 <= @width(result) <= 2 * @shape.fanout and @width(slot.branch) < @shape.fanout

  left = @branches[slot.branch].children[slot.position].node
  right = @branches[slot.branch].children[slot.position + 1].node
  proof {
    about_children(self, slot.branch)
    about_slot(self, slot.branch, slot.position + 1)
    branch_is_small(self, left)
    about_children(self, left)
    about_children(self, right)
    branch_has_one_slot(self, left)
    branch_has_one_slot(self, right)
  }

  separator = copy @branches[slot.branch].separators[slot.position]
  taken = @take_branch(right)
  @branches[left].join(separator, taken)
  least_link = copy @branches[left].least_link()
  @branches[slot.branch].join_children(slot.position, least_link)
  spec merged = self
  prove merged.has_merged(old self, slot, left, right)
  @adopt_children(left)
  spec halfway = self
  @adopt_children(slot.branch)
  proof adoption_ends_merge(old self, merged, halfway, self, slot, left, right)
  proof other_widths_stay(self, old self, slot, left, right)
  proof branch_merge_keeps(self, old self, slot, left, right)

  left
}

fn Branch.join(edit self, take separator: K, take right: Branch<K>) {
  proved require @is_ordered() and right.is_ordered() and @span.level == right.span.level
  proved require @span.high == :before(separator) and right.span.low == @span.high
  proved require is_small(@tally, @size) and is_small(right.tally, right.size)
  claim never panics
  claim @is_made_of(old self, separator, right) and @is_sum_of(old self, right)

  @span = proof_only(Span { ..@span, high: right.span.high })
  @separators.push(separator)
  @separators.append(right.separators.take())
  @children.append(right.children.take())
  @size += right.size
  @tally.append_all(right.tally)
}

// If the root's only child is a branch, the root takes over its children.
fn BTree.raise_only_child(edit self) {
  proved require @is_sound() and @is_balanced(root) and 1 <= @width(root) <= @shape.fanout
  claim never panics
  claim @is_sound() and @is_balanced(no_node) and @has_leaves_of(old self)

  if @branches[root].has_leaves or @branches[root].children.size > 1 { return }
  node = @branches[root].children[0].node
  proof {
    about_root(self)
    about_slot(self, root, 0)
    about_children(self, node)
    branch_has_one_slot(self, root)
    branch_has_one_slot(self, node)
  }

  child = @take_branch(node)
  edit top = @branches[root]
  top.has_leaves = child.has_leaves
  top.span = proof_only(child.span)
  top.children = child.children
  top.separators = child.separators
  @adopt_children(root)
  proof raising_keeps(self, old self, node)
}

fn BTree.take_branch(edit self, index: Int) -> Branch<K> {
  @free_branches.push(index)
  replace(edit @branches[index], Branch { has_leaves: true, span: proof_only(Span<K> {}) })
}
