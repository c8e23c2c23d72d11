part of tree

// A subtree's least link tells whether any of its items could start a chain.
proof fn least_link_decides<K: Key + Ordered + Copy + Owned, V: Owned>(
  tree: Tree<K, V, K>,
  range: Range<K>,
) {
  require tree.is_valid()
  claim (tree.root is some(top) and starts_chain(range, top.least_link))
    == (tree.items().count(item => starts_chain(range, item.link)) > 0)

  if tree.root is some(node) {
    least_link_decides(node.left, range)
    least_link_decides(node.right, range)
  }
}

// The search only skips subtrees that have nothing for it.
proof fn skips_are_safe<K: Key + Ordered + Copy + Owned, V: Owned>(
  tree: Tree<K, V, K>,
  range: Range<K>,
) {
  claim if tree.is_valid() and tree.root is some(node) {
    (starts_chain(range, node.least_link) or chain_starts(tree, range).size == 0)
      and (not range.starts_after(node.item.key) or chain_starts(node.left, range).size == 0)
      and (not range.ends_before(node.item.key) or chain_starts(node.right, range).size == 0)
  }

  if tree.is_valid() { least_link_decides(tree, range) }
}
