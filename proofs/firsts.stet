// Which entries are in a range, and how a leaf shows which are their labels' first there.

part of entries

pub proof fn range_divides<K: Ordered + Copy + Owned, V: Owned>(
  all: Entries<K, V>,
  range: Range<K>,
) {
  claim every at, key in all.keys { (at < all.start(range)) == range.starts_after(key) }
  claim every at, key in all.keys { (all.start(range) <= at < all.end(range)) == range.has(key) }
  claim every at, key in all.keys {
    range.is_backward() or (at >= all.end(range)) == range.ends_before(key)
  }

  claim if range.is_backward() { all.start(range) == all.end(range) }

  // The keys ascend, so the range's ends divide them.
  prove every j in 0..all.size() {
    every i in 0..j {
      (not range.starts_after(all.keys[j]) or range.starts_after(all.keys[i]))
        and (not range.ends_before(all.keys[i]) or range.ends_before(all.keys[j]))
    }
  } by {
    keys_ascend(all, j, i)                                // The later key is the greater.
    range_follows_order(range, all.keys[i], all.keys[j])  // So it passes each end first.
  }
}

// Which side of a cut each of the range's ends is on.
pub proof fn range_meets_cut<K: Ordered + Copy + Owned, V: Owned>(
  all: Entries<K, V>,
  range: Range<K>,
  cut: Cut<K>,
) {
  spec rank = all.rank(cut)

  claim if cut is :before(key) {
    if range.starts_after(key) { rank <= all.start(range) } else { all.start(range) <= rank }
  }

  claim if cut is :before(key) and not range.is_backward() {
    if range.ends_before(key) { all.end(range) <= rank } else { rank <= all.end(range) }
  }

  range_divides(all, range)
  rank_divides(all, cut)
  if cut is :before(key) {
    if rank > 0 { range_follows_order(range, all.keys[rank - 1], key) }
    if rank < all.size() { range_follows_order(range, key, all.keys[rank]) }
  }
}

proof fn range_follows_order<K: Ordered>(range: Range<K>, low: K, high: K) {
  require not (high < low)
  claim if range.starts_after(high) { range.starts_after(low) }
  claim if range.ends_before(low) { range.ends_before(high) }
}

// The firsts in the leaf where they start are just that leaf's own.
pub proof fn firsts_in_first_leaf<K: Ordered + Copy + Owned, V: Owned>(
  all: Entries<K, V>,
  span: Span<K>,
  leaf: Leaf<K, V>,
  start: Int,
  end: Int,
) {
  spec offset = all.rank(span.low)

  require all.fills(span, leaf), 0 <= start <= end <= leaf.size()
  decreases end

  claim is_offset(
    firsts(all.labels, offset + start, offset + end),
    [],
    firsts(leaf.labels, start, end),
    offset,
  )

  if start < end { firsts_in_first_leaf(all, span, leaf, start, end - 1) }
}

// `all` has the `earlier` positions, and then each of the `later` ones plus an offset.
pub spec fn is_offset(all: [Int], earlier: [Int], later: [Int], offset: Int) -> Bool {
  all == earlier + later.map(at => offset + at)
}

pub proof fn first_in_later_leaf<K: Ordered + Copy + Owned, V: Owned>(
  all: Entries<K, V>,
  span: Span<K>,
  leaf: Leaf<K, V>,
  range: Range<K>,
  at: Int,
) {
  spec offset = all.rank(span.low)

  require all.is_later_leaf(span, leaf, range), 0 <= at < leaf.size()

  claim all.firsts(range, offset + at + 1)
    == all.firsts(range, offset + at) + if leaf.starts_at(range, at) { [offset + at] } else { [] }

  label = leaf.labels[at]
  previous = last_before(all.labels, offset, label)
  one_more_first(all.labels, all.start(range), offset + at)
  leaf_says(all, span, leaf)
  label_in_leaf(all, span, leaf, at, label)
  key_before_in_leaf(all, span, leaf, 0, label)
  prove starts_chain(range, leaf.outside_link(label)) == (previous < all.start(range)) by {
    range_divides(all, range)
  }
}

// The range starts before this leaf does.
pub spec fn Entries.is_later_leaf(self, span: Span<K>, leaf: Leaf<K, V>, range: Range<K>) -> Bool {
  @is_leaf_of(span, leaf) and leaf.is_linked() and @start(range) <= @rank(span.low)
}

pub proof fn firsts_in_later_leaf<K: Ordered + Copy + Owned, V: Owned>(
  all: Entries<K, V>,
  span: Span<K>,
  leaf: Leaf<K, V>,
  range: Range<K>,
  found: Positions,
  end: Int,
) {
  spec offset = all.rank(span.low)

  require all.is_later_leaf(span, leaf, range), 0 <= end <= leaf.size()
  require every at in 0..leaf.size() { found.has(at) == leaf.starts_at(range, at) }
  decreases end

  claim is_offset(
    all.firsts(range, offset + end),
    all.firsts(range, offset),
    found.below(end),
    offset,
  )

  if end > 0 {
    firsts_in_later_leaf(all, span, leaf, range, found, end - 1)
    first_in_later_leaf(all, span, leaf, range, end - 1)
  }
}

pub proof fn chains_count_firsts<K: Ordered + Copy + Owned, V: Owned>(
  all: Entries<K, V>,
  span: Span<K>,
  leaf: Leaf<K, V>,
  range: Range<K>,
  chains: [Chain<K>],
  end: Int,
) {
  spec offset = all.rank(span.low)

  require all.is_later_leaf(span, leaf, range),
    0 <= end <= leaf.size(),
    leaf.are_starting(chains, range)
  decreases end

  claim all.firsts(range, offset + end).size
    == all.firsts(range, offset).size + chains.count(chain => chain.first < end)

  if end == 0 { return }
  chains_count_firsts(all, span, leaf, range, chains, end - 1)
  first_in_later_leaf(all, span, leaf, range, end - 1)
}

pub proof fn leaf_has_first<K: Ordered + Copy + Owned, V: Owned>(
  all: Entries<K, V>,
  span: Span<K>,
  leaf: Leaf<K, V>,
  range: Range<K>,
  end: Int,
) {
  spec offset = all.rank(span.low)

  require all.is_later_leaf(span, leaf, range), 0 <= end <= leaf.size()
  decreases end

  claim all.firsts(range, offset + end).size >= all.firsts(range, offset).size
  claim (all.firsts(range, offset + end).size > all.firsts(range, offset).size)
    == any at in 0..end { leaf.starts_at(range, at) }

  if end > 0 {
    leaf_has_first(all, span, leaf, range, end - 1)
    first_in_later_leaf(all, span, leaf, range, end - 1)
  }
}
