part of tree

// A subtree's least link tells whether any of its items could start a chain.
proof fn least_link_decides<K: Key + Ordered + Copy + Owned, V: Owned>(
  tree: Tree<K, V, K>,
  range: Range<K>,
) {
  require tree.is_valid()
  claim (tree.root is some(top) and starts_chain(range, top.least_link))
    == (tree.items().count(item => starts_chain(range, item.link)) > 0)

  if tree.root is some(node) {
    least_link_decides(node.left, range)
    least_link_decides(node.right, range)
  }
}

// The search only skips subtrees that have nothing for it.
proof fn skips_are_safe<K: Key + Ordered + Copy + Owned, V: Owned>(
  tree: Tree<K, V, K>,
  range: Range<K>,
) {
  claim if tree.is_valid() and tree.root is some(node) {
    (starts_chain(range, node.least_link) or chain_starts(tree, range).size == 0)
      and (not range.starts_after(node.item.key) or chain_starts(node.left, range).size == 0)
      and (not range.ends_before(node.item.key) or chain_starts(node.right, range).size == 0)
  }

  if tree.is_valid() { least_link_decides(tree, range) }
}

// A node's limit has room for its own visit, and for those of the children that the search enters.
proof fn limit_covers_children<K: Key + Ordered + Copy + Owned, V: Owned>(
  tree: Tree<K, V, K>,
  range: Range<K>,
) {
  claim if tree.is_valid() { visit_limit(tree, range) >= 1 }
  claim if tree.is_valid() and tree.root is some(node) and starts_chain(range, node.least_link) {
    visit_limit(tree, range)
      >= 1
        + (if range.starts_after(node.item.key) { 0 } else { visit_limit(node.left, range) })
        + (if range.ends_before(node.item.key) { 0 } else { visit_limit(node.right, range) })
  }

  unfold visit_limit(tree, range)
  if tree.is_valid() and tree.root is some(node) and starts_chain(range, node.least_link) {
    left = if range.starts_after(node.item.key) { 0 } else { path_count(node.left, range) }
    right = if range.ends_before(node.item.key) { 0 } else { path_count(node.right, range) }
    prove path_count(tree, range) >= 1 by { least_link_decides(tree, range) }
    prove left + right <= path_count(tree, range)
    unfold visit_limit(node.left, range)
    unfold visit_limit(node.right, range)
    prove left * node.left.height() <= left * (node.height - 1)
    prove right * node.right.height() <= right * (node.height - 1)
    prove (left + right) * (node.height - 1) <= path_count(tree, range) * (node.height - 1)
  }
}
