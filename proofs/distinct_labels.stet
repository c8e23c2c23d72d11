part of distinct_labels

// A label's own tree has just the keys that have that label.
proof fn LabelMap.label_tree_agrees(self, range: Range<K>, label: L) {
  claim if @keys_by_label.get(label) is some(tree) {
    tree.keys().filter(key => range.has(key)) == @keys_with(label, range)
  }

  if @keys_by_label.get(label) is some(tree) {
    same_members_sorted(
      tree.keys().filter(key => range.has(key)),
      @keys_with(label, range),
      (a, b) => a < b,
    )
  }
}

// The idea behind the map: an entry is its label's first in a range exactly when it has no link
// into the range.
proof fn LabelMap.link_tells_first(self, range: Range<K>, key: K) {
  claim if @entries.item_at(key) is some(item) {
    @is_first_appearance(key, range) == (range.has(key) and starts_chain(range, item.link))
  }

  if range.has(key) and @entries.item_at(key) is some(item) {
    keys = @keys_with(item.value.label, range)
    tree = @keys_by_label[item.value.label]
    prove keys.has(key) and keys.has(keys[0]) and keys[0] <= key
    prove tree.has(keys[0]) and tree.is_last_before(key, item.link)
    if item.link is some(previous) and not range.starts_after(previous) {
      prove keys.has(previous)
      prove keys[0] <= previous
    }
  }
}

// So the search finds each label in the range, at its first key.
proof fn LabelMap.label_is_found(self, range: Range<K>, key: K) {
  claim if range.has(key) and @label_at(key) is some(label) {
    any item in chain_starts(@entries, range) { item.value.label == label }
  }

  if range.has(key) and @label_at(key) is some(label) {
    prove @keys_with(label, range).has(key)
    first = @keys_with(label, range)[0]
    prove @entries.keys().has(first)
    prove any item in @entries.items() { item.key == first }
    prove @keys_with(label, range).has(first)
    @link_tells_first(range, first)
  }
}

spec fn LabelMap.are_first_appearances(
  self,
  items: [Item<K, Entry<L, V>, K>],
  range: Range<K>,
) -> Bool {
  items.size == @keys().count(key => @is_first_appearance(key, range))
    and (every item in items {
      @label_at(item.key) == item.value.label and @is_first_appearance(item.key, range)
    })
    and (every j in 0..items.size {
      every i in 0..j {
        items[i].key < items[j].key and items[i].value.label != items[j].value.label
      }
    })
    and every key in @keys() {
      not range.has(key) or any item in items { @label_at(key) == item.value.label }
    }
}

proof fn LabelMap.chain_starts_are_first_appearances(self, range: Range<K>) {
  claim @are_first_appearances(chain_starts(@entries, range), range)

  found = chain_starts(@entries, range)
  prove every j in 0..found.size {
    every i in 0..j { found[i].key < found[j].key }
  }

  prove every item in @entries.items() {
    @is_first_appearance(item.key, range)
      == (range.has(item.key) and starts_chain(range, item.link))
  } by {
    @link_tells_first(range, item.key)
  }

  prove every item in found {
    @label_at(item.key) == item.value.label and @is_first_appearance(item.key, range)
  }

  prove @keys() == @entries.items().map(item => item.key)
  prove every key in @keys() {
    not range.has(key) or any item in found { @label_at(key) == item.value.label }
  } by {
    @label_is_found(range, key)
  }
}

// If no label is repeated, no entry is counted twice.
proof fn LabelMap.counts_add_up(self, range: Range<K>, summaries: [Summary<K, L>]) {
  require every summary in summaries { summary.count == @keys_with(summary.label, range).size }
  require every j in 0..summaries.size {
    every i in 0..j { summaries[i].label != summaries[j].label }
  }

  claim summaries.sum(summary => summary.count) == @keys()
    .count(key => range.has(key) and any summary in summaries { @label_at(key) == summary.label })

  if summaries.size > 0 { @counts_add_up(range, summaries[1..]) }
}
