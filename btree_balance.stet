// Splits nodes that are full, and merges those that are nearly empty.

part of btree

// Returns the place for a new key, in a leaf that has room for it.
fn BTree.make_room(edit self, place: Place, key: K) -> Place {
  size = @leaves[place.leaf].size()

  // Ascending keys don't quite fill their leaves, so that one that comes late seldom splits a leaf.
  is_greatest = place.leaf == @last_leaf and place.at == size
  if is_greatest and size >= @shape.leaf_size - @shape.leaf_size / 7 {
    return Place { leaf: @add_leaf_after(place.leaf, key, Leaf.new()), at: 0 }
  }

  if size < @shape.leaf_size { return place }
  half = size / 2
  var right = Leaf<K, V>.new()
  @leaves[place.leaf].move_entries(half, edit right)
  @summarize_leaf(place.leaf)
  separator = copy right.keys[0]
  added = @add_leaf_after(place.leaf, separator, right)
  if place.at <= half { place } else { Place { leaf: added, at: place.at - half } }
}

// The tallies above it already count the new leaf's entries. Returns its index.
fn BTree.add_leaf_after(edit self, left: Int, take separator: K, take leaf: Leaf<K, V>) -> Int {
  parent = @leaf_parents[left]
  least_link = copy leaf.least_link()
  node = store(edit @leaves, edit @free_leaves, leaf)
  @leaf_parents.grow_to(@leaves.size, parent)
  if left == @last_leaf { @last_leaf = node }
  @add_child_after(parent, separator, Child { node, least_link })
  node
}

// Puts a node at a free index, and returns that.
fn store<T>(edit nodes: List<T>, edit free: List<Int>, take node: T) -> Int {
  if free.pop() is some(index) {
    nodes[index] = node
    return index
  }

  nodes.push(node)
  nodes.size - 1
}

// allow(may-not-terminate): each split is a level nearer the root
fn BTree.add_child_after(edit self, left: Parent, take separator: K, take child: Child<K>) {
  edit branch = @branches[left.branch]
  branch.separators.insert(left.position, separator)
  branch.children.insert(left.position + 1, child)
  @adopt_children(left.branch)
  @split_if_large(left.branch)
}

// Call this when a branch's children have changed. It tells each where it is now.
fn BTree.adopt_children(edit self, index: Int) {
  for position in 0..@branches[index].children.size {
    parent = Parent { branch: index, position }
    node = @branches[index].children[position].node
    if @branches[index].has_leaves {
      @leaf_parents[node] = parent
    } else {
      @branches[node].parent = parent
    }
  }

  @summarize_branch(index)
}

fn BTree.split_if_large(edit self, full: Int) {
  if @branches[full].children.size <= @shape.fanout { return }
  index = if full == root { @lower_root() } else { full }
  parent = @parent_of(index)
  edit left = @branches[index]
  half = left.children.size / 2
  right = Branch {
    has_leaves: left.has_leaves,
    children: left.children.split_off(half),
    separators: left.separators.split_off(half),
  }

  separator = left.separators.remove(half - 1)
  least_link = copy right.least_link()
  node = store(edit @branches, edit @free_branches, right)
  for part in [index, node] {
    @adopt_children(part)
    @recount(part)
  }

  @add_child_after(parent, separator, Child { node, least_link })
}

// Moves the root's children to a new branch below it, which the caller has to count.
fn BTree.lower_root(edit self) -> Int {
  edit top = @branches[root]
  lowered = Branch {
    parent: Parent { branch: root, position: 0 },
    has_leaves: replace(edit top.has_leaves, false),
    children: top.children.take(),
    separators: top.separators.take(),
  }

  node = store(edit @branches, edit @free_branches, lowered)
  @branches[root].children.push(Child { node })
  node
}

// Works out a branch's size and tally from its children.
fn BTree.recount(edit self, index: Int) {
  var size = 0, tally = Tally<K>.new()
  for child in @branches[index].children {
    if @branches[index].has_leaves {
      leaf = @leaves[child.node]
      size += leaf.size()
      for chain in leaf.chains {
        tally.append(chain.label, chain.count, leaf.keys[chain.last])
      }
    } else {
      size += @branches[child.node].size
      tally.append_all(@branches[child.node].tally)
    }
  }

  tally.shrink_to_fit()
  @branches[index].size = size
  @branches[index].tally = tally
}

// Drops a leaf that's empty, and merges a small one with a neighbor if that leaves room to spare.
fn BTree.merge_if_small(edit self, leaf: Int) {
  size = @leaves[leaf].size()
  if size > @shape.leaf_size / 4 { return }
  if @size() == 0 {
    self = BTree.new(@shape)  // This frees the lists of nodes.
    return
  }

  if size == 0 { return @drop_leaf(leaf) }
  parent = @leaf_parents[leaf]
  for position in [parent.position - 1, parent.position] {
    children = @branches[parent.branch].children
    left = children.get(position)?.node else continue
    right = children.get(position + 1)?.node else continue
    if @leaves[left].size() + @leaves[right].size() <= @shape.leaf_size * 3 / 4 {
      @leaves.edit_two(left, right, (to, from) => from.move_entries(0, edit to))
      @summarize_leaf(left)
      return @drop_leaf(right)
    }
  }
}

fn BTree.drop_leaf(edit self, leaf: Int) {
  @leaves[leaf] = Leaf.new()
  @free_leaves.push(leaf)
  @remove_child(@leaf_parents[leaf])
  if leaf == @first_leaf { @first_leaf = @find_leaf(_ => false) }
  if leaf == @last_leaf { @last_leaf = @find_leaf(_ => true) }
}

// The child to its left takes over its keys, or else the one to its right.
// allow(may-not-terminate): each merge is a level nearer the root
fn BTree.remove_child(edit self, child: Parent) {
  edit branch = @branches[child.branch]
  branch.children.remove(child.position)
  branch.separators.remove(max(child.position - 1, 0))
  @adopt_children(child.branch)
  if child.branch == root {
    @raise_only_child()
  } else if @branches[child.branch].children.size < max(@shape.fanout / 4, 2) {
    @merge_branch(child.branch)
  }
}

// Merges a branch with its neighbor, and splits them again if they have too many children.
fn BTree.merge_branch(edit self, index: Int) {
  parent = @parent_of(index)
  position = max(parent.position, 1)
  left = @branches[parent.branch].children[position - 1].node
  separator = copy @branches[parent.branch].separators[position - 1]
  var right = @take_branch(@branches[parent.branch].children[position].node)

  edit merged = @branches[left]
  merged.separators.push(separator)
  merged.separators.append(right.separators.take())
  merged.children.append(right.children.take())
  merged.size += right.size
  merged.tally.append_all(right.tally)
  @adopt_children(left)

  is_large = @branches[left].children.size > @shape.fanout
  if not is_large {
    return @remove_child(Parent { branch: parent.branch, position })
  }

  // The split gives the parent a child back, so the parent needs no merge of its own.
  @branches[parent.branch].children.remove(position)
  @branches[parent.branch].separators.remove(position - 1)
  @split_if_large(left)
}

// If the root's only child is a branch, the root takes over its children.
fn BTree.raise_only_child(edit self) {
  if @branches[root].has_leaves or @branches[root].children.size > 1 { return }
  child = @take_branch(@branches[root].children[0].node)
  edit top = @branches[root]
  top.has_leaves = child.has_leaves
  top.children = child.children
  top.separators = child.separators
  @adopt_children(root)
}

fn BTree.take_branch(edit self, index: Int) -> Branch<K> {
  @free_branches.push(index)
  replace(edit @branches[index], Branch { has_leaves: true })
}
