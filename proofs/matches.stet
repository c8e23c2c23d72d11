// What a search for one label's entries knows, and the lemmas that it uses.

part of btree

// How many of the label's entries come before a branch's child at this position.
spec fn BTree.number_before(self, index: Int, position: Int, label: LabelId) -> Int {
  count_before(@all.labels, @rank_at(index, position), label)
}

// The label has no key greater than the bound under the branch's children before this position.
spec fn BTree.is_bound(self, bound: K?, index: Int, position: Int, label: LabelId) -> Bool {
  last = last_before(@all.labels, @rank_at(index, position), label)
  last < @rank_at(index, 0) or (bound is some(key) and @all.keys[last] <= key)
}

proof fn tally_is_bound<K: Key + Ordered + Copy + Owned, V: Owned>(
  tree: BTree<K, V>,
  index: Int,
  label: LabelId,
) {
  spec tally = tree.branches[index].tally

  require tree.is_valid(), tree.is_branch(index)

  claim tree.is_bound(tally.last(label), index, tree.width(index), label)
  claim tally.count(label)
    == tree.number_before(index, tree.width(index), label) - tree.number_before(index, 0, label)

  branch_is_counted(tree, tree.all, index, label)
}

// An entry's link is to the previous one with its label in the whole list.
proof fn link_is_previous<K: Key + Ordered + Copy + Owned, V: Owned>(
  tree: BTree<K, V>,
  place: Place,
) {
  spec leaf = tree.leaves[place.leaf]
  spec at = tree.position(place)
  spec label = tree.all.labels[at]

  require tree.is_valid(), tree.is_taken(place)

  claim leaf.is_linked() and place.at < leaf.size()
  claim tree.start_of(place.leaf) + leaf.size() == tree.end_of(place.leaf)
  claim leaf.labels[place.at] == label and identical(leaf.keys[place.at], tree.all.keys[at])
  claim leaf.key_before(place.at, label) == tree.all.key_before(at, label)
  claim last_before(leaf.labels, place.at, label)
    == max(last_before(tree.all.labels, at, label) - tree.start_of(place.leaf), -1)

  leaf_is_held(tree, place.leaf, Change {})
}

// An entry that links to another has its label, and the next number.
proof fn link_makes_next<K: Key + Ordered + Copy + Owned, V: Owned>(
  tree: BTree<K, V>,
  place: Place,
  next: Place,
) {
  spec leaf = tree.leaves[next.leaf]
  spec at = tree.position(place)
  spec label = tree.all.labels[at]

  require tree.is_valid(), tree.is_taken(place), tree.is_taken(next), next.at < leaf.size()
  require leaf.key_before(next.at, leaf.labels[next.at]) == tree.all.keys[at]

  claim is_nth(
    tree.all.labels,
    tree.position(next),
    label,
    count_before(tree.all.labels, at, label) + 1,
  )

  link_is_previous(tree, next)

  // The entry that it links to is the last that's counted before it.
  last_is_counted(tree.all.labels, tree.position(next), label)
}
