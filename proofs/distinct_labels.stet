part of distinct_labels

// A label's own tree has just the keys that have that label.
proof fn LabelMap.label_tree_agrees(self, range: Range<K>, label: L) {
  claim if @keys_by_label.get(label) is some(tree) {
    tree.keys().filter(key => range.has(key)) == @keys_with(label, range)
  }

  if @keys_by_label.get(label) is some(tree) {
    same_members_sorted(
      tree.keys().filter(key => range.has(key)),
      @keys_with(label, range),
      (a, b) => a < b,
    )
  }
}

// The first of a label's keys in a range has no link into the range, so the search finds it.
proof fn LabelMap.label_is_found(self, range: Range<K>, key: K) {
  claim if range.has(key) and @label_at(key) is some(label) {
    any item in chain_starts(@entries, range) { item.value.label == label }
  }

  if range.has(key) and @label_at(key) is some(label) {
    prove @keys_with(label, range).has(key)
    first = @keys_with(label, range)[0]
    prove @entries.keys().has(first)
    prove any item in @entries.items() { item.key == first }
    prove every item in @entries.items() { item.key != first or starts_chain(range, item.link) }
  }
}

// If no label is repeated, no entry is counted twice.
proof fn LabelMap.counts_add_up(self, range: Range<K>, summaries: [Summary<K, L>]) {
  require every summary in summaries { summary.count == @keys_with(summary.label, range).size }
  require every j in 0..summaries.size {
    every i in 0..j { summaries[i].label != summaries[j].label }
  }

  claim summaries.sum(summary => summary.count) == @keys()
    .count(key => range.has(key) and any summary in summaries { @label_at(key) == summary.label })

  if summaries.size > 0 { @counts_add_up(range, summaries[1..]) }
}
