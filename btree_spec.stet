// The definitions that the map's claims are written in terms of.

part of btree

// The entries from left to right.
pub spec fn BTree.items(self) -> [Item<K, V>] { @items_in(root, false) }

spec fn BTree.items_in(self, node: Int, is_leaf: Bool) -> [Item<K, V>] {
  if is_leaf { return @leaves[node].items() }
  @branches[node].children.flat_map(
    child => @items_in(child.node, @branches[node].has_leaves).list()
  )
}

// Every node is sound, the keys are in order, and each entry links to the last before it with its
// label.
pub spec fn BTree.is_valid(self) -> Bool {
  @leaf_parents.size == @leaves.size
    and @is_valid_branch(root, none)
    and @first_leaf == @find_leaf(_ => false)
    and @last_leaf == @find_leaf(_ => true)
    and is_ascending(@items().map(item => item.key))
    and every at, item in @items() {
      item.link == @items()[..at].last_where(earlier => earlier.label == item.label)?.key
    }
}

// The branch is in use, in balance and rightly summarized, and so is all that's below it.
spec fn BTree.is_valid_branch(self, index: Int, parent: Parent?) -> Bool {
  branch = @branches.get(index) else return false
  fewest = if index == root and branch.has_leaves { 1 } else { 2 }
  branch.parent == parent
    and not @free_branches.has(index)
    and fewest <= branch.children.size <= @shape.fanout
    and branch.separators.size == branch.children.size - 1
    and (every position in 0..branch.children.size {
      @is_valid_child(Parent { branch: index, position })
    })
    and (every child in branch.children {
      branch.has_leaves or @height(child.node) == @height(index) - 1
    })
    and branch.size == @items_in(index, false).size
    and branch.tally.is_dense() == (index == root)
    and branch.tally.is_of(@items_in(index, false).map(item => (item.label, item.key)))
}

spec fn BTree.is_valid_child(self, parent: Parent) -> Bool {
  branch = @branches[parent.branch]
  child = branch.children[parent.position]
  is_sound = if branch.has_leaves {
    @leaves.get(child.node) is some(leaf)
      and min(@size(), 1) <= leaf.size() <= @shape.leaf_size
      and @leaf_parents[child.node] == parent
      and not @free_leaves.has(child.node)
  } else {
    @is_valid_branch(child.node, parent)
  }

  if not is_sound { return false }
  items = @items_in(child.node, branch.has_leaves)
  (items.is_empty() or items.any(item => item.link == child.least_link)) and every item in items {
    not is_less(item.link, child.least_link)
      and (parent.position == 0 or branch.separators[parent.position - 1] <= item.key)
      and (parent.position == branch.separators.size
        or item.key < branch.separators[parent.position])
  }
}

spec fn BTree.height(self, index: Int) -> Int {
  if @branches[index].has_leaves { 1 } else { 1 + @height(@branches[index].children[0].node) }
}

pub spec fn is_ascending<K: Ordered + Exact>(keys: [K]) -> Bool {
  every j in 0..keys.size {
    every i in 0..j { keys[i] < keys[j] }
  }
}
