// How a leaf or a tally stays right for its span when an entry changes, or when spans split or
// join.

part of entries

pub proof fn rank_divides<K: Ordered + Copy + Owned, V: Owned>(all: Entries<K, V>, cut: Cut<K>) {
  claim every at, key in all.keys { (at < all.rank(cut)) == cut.is_after(key) }
}

pub proof fn rank_of_key<K: Ordered + Copy + Owned, V: Owned>(all: Entries<K, V>, at: Int) {
  require 0 <= at < all.size()
  claim all.rank(:before(all.keys[at])) == at
}

pub proof fn ranks_ascend<K: Ordered + Copy + Owned, V: Owned>(
  all: Entries<K, V>,
  low: Cut<K>,
  high: Cut<K>,
) {
  require not high.precedes(low)
  claim all.rank(low) <= all.rank(high)
}

pub proof fn keys_ascend<K: Ordered + Copy + Owned, V: Owned>(all: Entries<K, V>, a: Int, b: Int) {
  claim if 0 <= a < all.size() and 0 <= b < all.size() {
    (all.keys[a] < all.keys[b]) == (a < b) and (all.keys[a] == all.keys[b]) == (a == b)
  }
}

pub proof fn tally_says<K: Ordered + Copy + Owned, V: Owned>(
  all: Entries<K, V>,
  span: Span<K>,
  tally: Tally<K>,
  size: Int,
  label: LabelId,
) {
  require all.counts(span, tally, size)
  claim all.rank(span.low) <= all.rank(span.high)
  claim all.tallies_label(all.rank(span.low), all.rank(span.high), tally, label)
}

pub proof fn leaf_says<K: Ordered + Copy + Owned, V: Owned>(
  all: Entries<K, V>,
  span: Span<K>,
  leaf: Leaf<K, V>,
) {
  spec start = all.rank(span.low)

  require all.fills(span, leaf)

  claim start + leaf.size() == all.rank(span.high)
  claim every at, key in leaf.keys { identical(key, all.keys[start + at]) }
  claim every at, value in leaf.contents { identical(value, all.values[start + at]) }
  claim every at, label in leaf.labels {
    label == all.labels[start + at] and (label == no_label) == (all.unlinked_at == start + at)
  }
}

// What a leaf has for a label before the position `at` agrees with the whole list.
pub proof fn label_in_leaf<K: Ordered + Copy + Owned, V: Owned>(
  all: Entries<K, V>,
  span: Span<K>,
  leaf: Leaf<K, V>,
  at: Int,
  label: Int,
) {
  spec start = all.rank(span.low)

  require all.fills(span, leaf), 0 <= at <= leaf.size()

  claim start + leaf.size() == all.rank(span.high)
  claim count_before(leaf.labels, at, label) == all.count_in(start, start + at, label)
  claim last_before(leaf.labels, at, label)
    == max(last_before(all.labels, start + at, label) - start, -1)
  claim leaf.keys.get(last_before(leaf.labels, at, label))
    == all.last_key_in(start, start + at, label)
}

// So does the label's last key before that position, even if it's outside the leaf.
pub proof fn key_before_in_leaf<K: Ordered + Copy + Owned, V: Owned>(
  all: Entries<K, V>,
  span: Span<K>,
  leaf: Leaf<K, V>,
  at: Int,
  label: Int,
) {
  require all.is_leaf_of(span, leaf),
    0 <= at <= leaf.size(),
    leaf.has_label(label),
    label != no_label
  claim leaf.key_before(at, label) == all.key_before(all.rank(span.low) + at, label)
}

// Inserting or removing an unlinked entry.

pub proof fn rank_grows<K: Ordered + Copy + Owned, V: Owned>(
  shorter: Entries<K, V>,
  longer: Entries<K, V>,
  at: Int,
  cut: Cut<K>,
) {
  require shorter.grows_to(longer, at)
  claim longer.rank(cut) == shorter.rank(cut) + Int(cut.is_after(longer.keys[at]))
  claim is_shifted(shorter.rank(cut), longer.rank(cut), at)

  // Keys that are arrays need these.
  proof {
    rank_divides(shorter, cut)
    rank_divides(longer, cut)
  }
}

proof fn growth_keeps_label<K: Ordered + Copy + Owned, V: Owned>(
  shorter: Entries<K, V>,
  longer: Entries<K, V>,
  at: Int,
  cut: Cut<K>,
  label: Int,
) {
  require shorter.grows_to(longer, at), label != no_label
  claim longer.key_before(longer.rank(cut), label) == shorter.key_before(shorter.rank(cut), label)
  claim count_before(longer.labels, longer.rank(cut), label)
    == count_before(shorter.labels, shorter.rank(cut), label)

  rank_grows(shorter, longer, at, cut)
  after_insertion(shorter.labels, longer.labels, at, shorter.rank(cut), longer.rank(cut), label)
}

pub proof fn growth_keeps_counts<K: Ordered + Copy + Owned, V: Owned>(
  shorter: Entries<K, V>,
  longer: Entries<K, V>,
  at: Int,
  span: Span<K>,
  tally: Tally<K>,
  size: Int,
) {
  require shorter.grows_to(longer, at), span.low.precedes(span.high)
  claim shorter.counts(span, tally, size) == longer.counts(span, tally, size)

  (start, end) = (shorter.rank(span.low), shorter.rank(span.high))
  (new_start, new_end) = (longer.rank(span.low), longer.rank(span.high))
  ranks_ascend(longer, span.low, span.high)  // The span's ends are still in order.
  prove every label: LabelId {
    shorter.tallies_label(start, end, tally, label)
      == longer.tallies_label(new_start, new_end, tally, label)
  } by {
    growth_keeps_label(shorter, longer, at, span.low, label)
    growth_keeps_label(shorter, longer, at, span.high, label)
  }

  rank_grows(shorter, longer, at, span.low)
  rank_grows(shorter, longer, at, span.high)
}

proof fn growth_keeps_links<K: Ordered + Copy + Owned, V: Owned>(
  shorter: Entries<K, V>,
  longer: Entries<K, V>,
  at: Int,
  cut: Cut<K>,
  labels: [Int],
) {
  require shorter.grows_to(longer, at)
  claim every label in labels {
    label == no_label
      or longer.key_before(longer.rank(cut), label) == shorter.key_before(shorter.rank(cut), label)
  } by {
    if label != no_label { growth_keeps_label(shorter, longer, at, cut, label) }
  }
}

pub proof fn growth_elsewhere<K: Ordered + Copy + Owned, V: Owned>(
  shorter: Entries<K, V>,
  longer: Entries<K, V>,
  at: Int,
  span: Span<K>,
  leaf: Leaf<K, V>,
) {
  require shorter.grows_to(longer, at), span.low.precedes(span.high), not span.has(longer.keys[at])
  claim shorter.fills(span, leaf) == longer.fills(span, leaf) by {
    rank_grows(shorter, longer, at, span.low)
    rank_grows(shorter, longer, at, span.high)
  }

  claim shorter.links(span, leaf, Change {}) == longer.links(span, leaf, Change {}) by {
    growth_keeps_links(shorter, longer, at, span.low, leaf.labels)
  }
}

pub proof fn growth_here<K: Ordered + Copy + Owned, V: Owned>(
  shorter: Entries<K, V>,
  longer: Entries<K, V>,
  at: Int,
  span: Span<K>,
  small: Leaf<K, V>,
  large: Leaf<K, V>,
) {
  require shorter.grows_to(longer, at), span.has(longer.keys[at])
  require small.grows_to(large, at - shorter.rank(span.low))
  require identical(large.keys[at - shorter.rank(span.low)], longer.keys[at])
  require identical(large.contents[at - shorter.rank(span.low)], longer.values[at])
  claim shorter.fills(span, small) == longer.fills(span, large)

  claim shorter.links(span, small, Change {}) == longer.links(span, large, Change {}) by {
    growth_keeps_links(shorter, longer, at, span.low, large.labels)
  }
}

// Linking or unlinking an entry.

pub proof fn linking_keeps_counts<K: Ordered + Copy + Owned, V: Owned>(
  unlinked: Entries<K, V>,
  linked: Entries<K, V>,
  change: Change,
  span: Span<K>,
  tally: Tally<K>,
  size: Int,
) {
  spec start = unlinked.rank(span.low)
  spec end = unlinked.rank(span.high)

  require unlinked.links_to(linked, change.at, change.label), not (start <= change.at < end)

  claim unlinked.counts(span, tally, size) == linked.counts(span, tally, size)

  if start <= end {
    prove every other: LabelId {
      unlinked.tallies_label(start, end, tally, other)
        == linked.tallies_label(start, end, tally, other)
    } by {
      after_linking(unlinked.labels, linked.labels, change.at, start, other)
      after_linking(unlinked.labels, linked.labels, change.at, end, other)
    }
  }
}

// One of these is the other with one more entry linked, which has this label.
pub spec fn Entries.differs_by(self, other: Entries<K, V>, change: Change) -> Bool {
  change.label >= 0
    and (@links_to(other, change.at, change.label) or other.links_to(self, change.at, change.label))
}

// A change either links its entry or unlinks it, and this says which.
pub spec fn step_unlinks<K: Ordered + Copy + Owned, V: Owned>(
  was: Entries<K, V>,
  now: Entries<K, V>,
) -> Bool {
  was.is_linked() and not now.is_linked()
}

pub proof fn change_keeps<K: Ordered + Copy + Owned, V: Owned>(
  was: Entries<K, V>,
  now: Entries<K, V>,
  change: Change,
  end: Int,
  label: Int,
) {
  require was.differs_by(now, change), label >= 0
  claim label == change.label
    or count_before(was.labels, end, label) == count_before(now.labels, end, label)
  claim (label == change.label and last_before(now.labels, end, label) <= change.at < end)
    or last_before(was.labels, end, label) == last_before(now.labels, end, label)
}

// A tally whose span has the change is right once that label's total is.
pub proof fn change_is_tallied<K: Ordered + Copy + Owned, V: Owned>(
  was: Entries<K, V>,
  now: Entries<K, V>,
  at: Int,
  label: LabelId,
  span: Span<K>,
  before: Tally<K>,
  after: Tally<K>,
  size: Int,
) {
  spec start = was.rank(span.low)
  spec end = was.rank(span.high)

  require was.differs_by(now, Change { at, label }),
    start <= at < end,
    was.counts(span, before, size)
  require now.tallies_label(start, end, after, label)
  require after.differs_at(
    before,
    label,
    after.count(label) - before.count(label),
    after.last(label),
  )

  claim now.counts(span, after, if step_unlinks(was, now) { size - 1 } else { size + 1 })

  prove every other: LabelId { now.tallies_label(start, end, after, other) } by {
    change_keeps(was, now, Change { at, label }, start, other)
    change_keeps(was, now, Change { at, label }, end, other)
  }
}

pub proof fn change_elsewhere<K: Ordered + Copy + Owned, V: Owned>(
  was: Entries<K, V>,
  now: Entries<K, V>,
  change: Change,
  span: Span<K>,
  leaf: Leaf<K, V>,
) {
  require was.differs_by(now, change), was.is_leaf_of(span, leaf)
  require not (was.rank(span.low) <= change.at < was.rank(span.high))
  claim now.fills(span, leaf)
  claim now.links(span, leaf, change) by {
    change_keeps_links(was, now, change, was.rank(span.low), leaf)
  }
}

proof fn change_keeps_links<K: Ordered + Copy + Owned, V: Owned>(
  was: Entries<K, V>,
  now: Entries<K, V>,
  change: Change,
  start: Int,
  leaf: Leaf<K, V>,
) {
  require was.differs_by(now, change)
  claim every label in leaf.labels {
    label == no_label
      or (label == change.label and last_before(now.labels, start, label) <= change.at < start)
      or was.key_before(start, label) == now.key_before(start, label)
  }
}

pub proof fn change_here<K: Ordered + Copy + Owned, V: Owned>(
  was: Entries<K, V>,
  now: Entries<K, V>,
  change: Change,
  span: Span<K>,
  before: Leaf<K, V>,
  after: Leaf<K, V>,
) {
  spec start = was.rank(span.low)

  require was.differs_by(now, change), was.is_leaf_of(span, before)
  require if step_unlinks(was, now) {
    after.links_to(before, change.at - start)
  } else {
    before.links_to(after, change.at - start)
      and after.labels[change.at - start] == change.label
      and after.outside_link(change.label) == was.key_before(start, change.label)
  }

  require every label in before.labels { after.outside_link(label) == before.outside_link(label) }

  claim now.fills(span, after)
  claim now.links(span, after, change) by { change_keeps_links(was, now, change, start, after) }
}

// Splitting and joining.

pub proof fn tallies_join<K: Ordered + Copy + Owned, V: Owned>(
  all: Entries<K, V>,
  start: Int,
  middle: Int,
  end: Int,
  left: Tally<K>,
  right: Tally<K>,
  sum: Tally<K>,
) {
  require all.tallies(start, middle, left), all.tallies(middle, end, right)
  require every label: LabelId { sum.is_sum_of(left, right, label, true) }
  claim all.tallies(start, end, sum)
}

pub proof fn leaf_splits<K: Ordered + Copy + Owned, V: Owned>(
  all: Entries<K, V>,
  span: Span<K>,
  cut: Cut<K>,
  whole: Leaf<K, V>,
  left: Leaf<K, V>,
  empty: Leaf<K, V>,
  right: Leaf<K, V>,
) {
  spec at = all.rank(cut) - all.rank(span.low)

  require all.is_leaf_of(span, whole), empty.size() == 0
  require left.is_start_of(whole, at), right.extends(empty, whole, at, whole.size())

  claim all.fills(Span { ..span, high: cut }, left)
  claim all.fills(Span { ..span, low: cut }, right)
  claim all.links(Span { ..span, high: cut }, left, Change {})
  claim all.links(Span { ..span, low: cut }, right, Change {})
}

pub proof fn leaves_join<K: Ordered + Copy + Owned, V: Owned>(
  all: Entries<K, V>,
  first: Span<K>,
  second: Span<K>,
  left: Leaf<K, V>,
  right: Leaf<K, V>,
  whole: Leaf<K, V>,
) {
  require all.is_leaf_of(first, left), all.is_leaf_of(second, right), first.high == second.low
  require whole.extends(left, right, 0, right.size())
  claim all.fills(Span { ..first, high: second.high }, whole)
  claim all.links(Span { ..first, high: second.high }, whole, Change {})
}

pub proof fn keys_find_values<K: Ordered + Copy + Owned, V: Owned>(all: Entries<K, V>) {
  claim every at, key in all.keys { identical(all.get(key), all.values[at]) }
}

pub proof fn key_is_at_rank<K: Ordered + Copy + Owned, V: Owned>(all: Entries<K, V>, key: K) {
  claim identical(
    all.get(key),
    if all.has(key) { all.values[all.rank(:before(key))] } else { none },
  )
}

pub proof fn keys_have_ranks<K: Ordered + Copy + Owned, V: Owned>(all: Entries<K, V>) {
  claim every at, key in all.keys { all.rank(:before(key)) == at }
}
