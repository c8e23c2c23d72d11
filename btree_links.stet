// Keeps the links, the tallies and the least links right as an entry gains or loses its label.

part of btree

// Links an entry in between its label's nearest ones, and counts it in the branches above it.
fn BTree.link(edit self, place: Place, label: LabelId) {
  spec was = old @all
  spec at = (old self).position(place)
  spec change = Change { at, label }
  proved require @is_unlinked_at(place)
  claim never panics
  claim @is_valid() and identical(@all, was.with_label(at, label)) and @has_spans_of(old self)

  // Whether it's the last with its label in the subtree that has been dealt with so far.
  var is_last = @link_in_leaf(place, label)
  spec begun = self
  proof climb_starts(self, place, was, change)
  key = @leaves[place.leaf].keys[place.at]
  var above: Slot? = @leaf_parents[place.leaf], next_leaf_after: Slot? = none
  while above is some(parent) {
    decreases @levels_from(above)
    invariant @is_recounted(begun) and @is_counted_up_to(above, was, at)
    invariant begun.has_climbed(above, next_leaf_after, is_last, begun.end_of(place.leaf), change)

    spec before = self
    proof climb_reaches(begun, self, parent, was, at, label)
    edit branch = @branches[parent.branch]
    if is_last and branch.tally.last_key(label) is some(last) and key < last {
      is_last = false
      next_leaf_after = parent
    }

    if is_last { branch.tally.append(label, 1, key) } else { branch.tally.adjust(label, 1) }
    branch.size += 1
    above = branch.parent
    proof climb_passes(before, self, parent.branch, was, at, label)
  }

  proof climb_ends(begun, self, place.leaf, next_leaf_after, is_last, was, change)
  if next_leaf_after is some(parent) { @relink_next(parent, label, copy key, proof_only(change)) }
}

// Returns whether it's the leaf's last entry with that label.
fn BTree.link_in_leaf(edit self, place: Place, label: LabelId) -> Bool {
  spec at = (old self).position(place)
  spec change = Change { at, label }
  proved require @is_unlinked_at(place)
  claim never panics
  claim @has_begun(change, old @all) and are_counted(@branches, old @all, no_node, no_node)
  claim identical(@all, (old @all).with_label(at, label)) and @has_spans_of(old self)
  claim result == (last_before(@all.labels, @end_of(place.leaf), label) <= at)

  proof { leaf_is_held(self, place.leaf, Change {}) }

  if @leaves[place.leaf].find_chain(label) is some(chain) {
    is_last = @leaves[place.leaf].join_chain(place.at, chain)
    @all = proof_only(@all.with_label(at, label))
    proof leaf_changes(old self, self, place, change)
    return is_last
  }

  link = copy @last_key_before(place, label)
  @leaves[place.leaf].start_chain(place.at, label, link)
  @all = proof_only(@all.with_label(at, label))
  proof leaf_changes(old self, self, place, change)
  @update_leaf_least_link(place.leaf)
  true
}

// Links an entry's neighbors to each other, and counts it out of the branches above it.
fn BTree.unlink(edit self, place: Place) {
  spec was = old @all
  spec at = (old self).position(place)
  proved require @is_valid() and @is_taken(place)
  claim never panics
  claim @is_unlinked_at(place)
    and identical(@all, was.without_label(at))
    and @has_spans_of(old self)

  proof {
    leaf_is_held(self, place.leaf, Change {})
    leaf_says(@all, @leaf_spans[place.leaf], @leaves[place.leaf])
    key_before_in_leaf(@all, @leaf_spans[place.leaf], @leaves[place.leaf], place.at, was.labels[at])
    label_in_leaf(
      @all,
      @leaf_spans[place.leaf],
      @leaves[place.leaf],
      @leaves[place.leaf].size(),
      was.labels[at],
    )
  }

  label = @label(place)
  spec change = Change { at, label }
  var is_last = @leaves[place.leaf].ends_chain(place.at)
  link: K? = if is_last { @leaves[place.leaf].link(place.at) } else { none }
  @unlink_in_leaf(place)
  spec begun = self
  proof climb_starts(self, place, was, change)
  key = @leaves[place.leaf].keys[place.at]
  var above: Slot? = @leaf_parents[place.leaf], next_leaf_after: Slot? = none
  while above is some(parent) {
    decreases @levels_from(above)
    invariant @is_recounted(begun) and @is_counted_up_to(above, was, at)
    invariant begun.has_climbed(above, next_leaf_after, is_last, begun.end_of(place.leaf), change)
    invariant if is_last or next_leaf_after is not none {
      link == begun.all.key_before(at + 1, label)
    }

    spec before = self
    proof climb_reaches(begun, self, parent, was, at, label)
    edit branch = @branches[parent.branch]
    if is_last and branch.tally.last_key(label) != key {
      is_last = false
      next_leaf_after = parent
    }

    if is_last { branch.tally.remove_last(label, link) } else { branch.tally.adjust(label, -1) }
    branch.size -= 1
    above = branch.parent
    proof climb_passes(before, self, parent.branch, was, at, label)
  }

  proof climb_ends(begun, self, place.leaf, next_leaf_after, is_last, was, change)
  if next_leaf_after is some(parent) { @relink_next(parent, label, link, proof_only(change)) }
}

fn BTree.unlink_in_leaf(edit self, place: Place) {
  spec at = (old self).position(place)
  spec change = Change { at, label: (old @all).labels[at] }
  proved require @is_valid() and @is_taken(place)
  claim never panics
  claim @has_begun(change, old @all) and are_counted(@branches, old @all, no_node, no_node)
  claim identical(@all, (old @all).without_label(at)) and @has_spans_of(old self)

  proof { leaf_is_held(self, place.leaf, Change {}) }

  chain_count = @leaves[place.leaf].chains.size
  @leaves[place.leaf].leave_chain(place.at)
  @all = proof_only(@all.without_label(at))
  proof leaf_changes(old self, self, place, change)
  if @leaves[place.leaf].chains.size < chain_count { @update_leaf_least_link(place.leaf) }
}

// The label's last key before this place, whose leaf doesn't have the label.
fn BTree.last_key_before(self, place: Place, label: LabelId) -> read K? {
  spec at = @position(place)
  spec wanted = last_before(@all.labels, at, label)
  proved require @is_unlinked_at(place) and not @leaves[place.leaf].has_label(label)
  claim never panics
  claim result == @all.key_before(@start_of(place.leaf), label)

  proof {
    about_leaf(self, place.leaf)
    leaf_is_held(self, place.leaf, Change {})
    prove wanted == last_before(@all.labels, @start_of(place.leaf), label)
  }

  key = @leaves[place.leaf].keys[place.at]
  var above: Slot? = @leaf_parents[place.leaf]
  while above is some(parent) {
    decreases @levels_from(above)
    invariant if above is some(slot) {
      @is_slot(slot)
        and wanted
          < @rank_at(slot.branch, slot.position)
          <= at
          < @rank_at(slot.branch, slot.position + 1)
    } else {
      wanted == -1
    }

    branch = @branches[parent.branch]
    proof {
      about_branch(self, parent.branch)
      about_slot(self, parent.branch, parent.position)
      branch_is_counted(self, @all, parent.branch, label)
    }

    if branch.tally.last_key(label) is some(last) {
      if last < key { return last }
      for position in reverse 0..parent.position {
        invariant wanted < @rank_at(parent.branch, position) <= at

        if @last_key_in(parent.branch, position, label) is some(found) { return found }
      }
    }

    above = branch.parent
  }

  none
}

// The label's last key under the child at this position.
fn BTree.last_key_in(self, index: Int, position: Int, label: LabelId) -> read K? {
  spec start = @rank_at(index, position)
  spec end = @rank_at(index, position + 1)
  proved require @is_wired() and @has_entries() and @is_counted(no_node, no_node)
  proved require @is_branch(index) and 0 <= position < @width(index)
  claim never panics
  claim start <= end and result == @all.last_key_in(start, end, label)

  proof about_slot(self, index, position)
  node = @branches[index].children[position].node
  if not @branches[index].has_leaves {
    proof branch_is_counted(self, @all, node, label)
    return @branches[node].tally.last_key(label)
  }

  leaf = @leaves[node]
  proof label_in_leaf(@all, @leaf_spans[node], leaf, leaf.size(), label)
  leaf.keys[leaf.chains[try leaf.find_chain(label)].last]
}

// Changes the link of the label's first entry in the children that follow this one.
fn BTree.relink_next(
  edit self,
  after: Slot,
  label: LabelId,
  take link: K?,
  change: ProofOnly<Change>,
) {
  proved require @is_valid_but_for(change) and @has_next_after(after, change)
  proved require label == change.label and link == @all.key_before(change.at + 1, label)
  claim never panics
  claim @is_valid_but_for(Change {}) and identical(@all, old @all) and @has_spans_of(old self)

  leaf = @next_leaf_with(after, label, change)
  proof {
    leaf_is_held(self, leaf, change)
    others_are_linked(self, leaf, change)
  }

  chain = @leaves[leaf].find_chain(label) else panic("the label has a later entry")
  @leaves[leaf].relink(chain, link)
  prove @all.is_leaf_of(@leaf_spans[leaf], @leaves[leaf])
  prove @holds(Change {})
  proof leaf_edit_keeps(old self, self, leaf)
  @update_leaf_least_link(leaf)
}

// The first leaf that has the label, in the children that follow this one.
fn BTree.next_leaf_with(self, after: Slot, label: LabelId, change: ProofOnly<Change>) -> Int {
  proved require @is_valid_but_for(change)
    and @has_next_after(after, change)
    and label == change.label
  claim never panics
  claim @is_leaf(result)
  claim last_before(@all.labels, @start_of(result), label)
    <= change.at
    < @start_of(result)
    <= last_before(@all.labels, @end_of(result), label)

  var index = after.branch, position = after.position + 1
  loop {
    decreases (@level(index), @width(index) - position)
    invariant @has_next_from(index, position, change)

    proof { about_slot(self, index, position) }

    if @last_key_in(index, position, label) is none {
      position += 1
      continue
    }

    node = @branches[index].children[position].node
    if @branches[index].has_leaves { return node }
    (index, position) = (node, 0)
  }
}

// Passes a change in a leaf's least link up the tree.
fn BTree.update_leaf_least_link(edit self, leaf: Int) {
  proved require @is_wired() and @is_leaf(leaf) and @knows_least_links(leaf, no_node)
  claim never panics
  claim @has_updated_least_links(old self)

  parent = @leaf_parents[leaf]
  least = @leaves[leaf].least_link()
  proof leaf_has_one_slot(self, leaf)
  edit child = @branches[parent.branch].children[parent.position]
  if child.least_link == least { return }
  child.least_link = least
  proof nodes_stay(old self, self)
  @update_branch_least_link(parent.branch)
}

// The same, for a branch.
fn BTree.update_branch_least_link(edit self, changed: Int) {
  proved require @is_wired() and @is_branch(changed) and @knows_least_links(no_node, changed)
  claim never panics
  claim @has_updated_least_links(old self)

  var index = changed
  loop {
    decreases @depth(index)
    invariant @differs_in_least_links(old self)
      and @is_branch(index)
      and @knows_least_links(no_node, index)

    proof {
      nodes_stay(old self, self)
      branch_has_one_slot(self, index)
      about_branch(self, index)
    }

    parent = @branches[index].parent else return
    least = @branches[index].least_link()
    if @branches[parent.branch].children[parent.position].least_link == least { return }
    @branches[parent.branch].children[parent.position].least_link = copy least
    index = parent.branch
  }
}

fn Branch.least_link(self) -> read K? {
  proved require @children.size > 0
  claim never panics
  claim is_least(result, @children)

  var least: read K? = @children[0].least_link
  for position in 1..@children.size {
    if is_less(@children[position].least_link, least) { least = @children[position].least_link }
  }

  least
}
