// What the tree stands for: one list of all its entries, in order of key. Each node covers a span
// of keys, and this says what a leaf or a tally has to hold for its span. None of it is compiled.

part proofs/entries, proofs/firsts

import ./distinct_labels { Summary }
import ./labeling {
  after_insertion, after_linking, count_before, count_like, firsts, inserted, is_insertion,
  is_linking, is_nth, is_part, is_shifted, last_before, no_label, one_more_first, removed,
}
import ./labels { LabelId, Labels }
import ./leaf { Chain, Leaf, starts_chain }
import ./limits { max_entries }
import ./positions { Positions }
import ./range { Range }
import ./tally { Tally }

// A boundary among keys. `before(key)` has just the lesser keys to its left.
pub type Cut<K> = lowest | before(K) | highest

pub spec fn Cut.is_after<K: Ordered>(self, key: K) -> Bool {
  self is :highest or (self is :before(other) and key < other)
}

pub spec fn Cut.precedes<K: Ordered>(self, later: Cut<K>) -> Bool {
  match self {
    :lowest => later is not :lowest
    :before(key) => later.is_after(key)
    :highest => false
  }
}

// A leaf's level is 0, its parent's is 1, and so on. A node that isn't in use has -1.
pub spec data Span<K: Ordered> { low: Cut<K> = :lowest, high: Cut<K> = :highest, level: Int = -1 }

pub spec fn Span.has(self, key: K) -> Bool { not @low.is_after(key) and @high.is_after(key) }

pub spec fn Span.has_cut(self, cut: Cut<K>) -> Bool {
  not cut.precedes(@low) and cut.precedes(@high)
}

pub spec fn Span.is_whole(self) -> Bool { @low is :lowest and @high is :highest }

pub spec fn Span.splits_into(self, left: Span<K>, right: Span<K>) -> Bool {
  left == Span { ..self, high: right.low }
    and right == Span { ..self, low: left.high }
    and @low.precedes(left.high)
    and right.low.precedes(@high)
}

// An importer's release has to find a value of this type, for any K and V. So keep the plainest one
// valid, in which each field is empty, none or 0.
pub spec type Entries<K: Ordered + Copy + Owned, V: Owned> {
  pub readonly keys: List<K>,
  pub readonly labels: List<Int>,
  pub readonly values: List<V>,

  // Partway through an edit, one entry is unlinked: it has no label, and is in no chain or tally.
  pub readonly unlinked_at: Int?,
}
  claim @labels.size == @values.size == @keys.size
  claim if @unlinked_at is some(at) { 0 <= at < @keys.size }
  claim @keys.size <= max_entries
  claim is_ascending(@keys)
  claim are_ids(@labels, @unlinked_at)

pub spec fn is_ascending<K: Ordered + Exact>(keys: [K]) -> Bool {
  opaque

  every j in 0..keys.size {
    every i in 0..j { keys[i] < keys[j] }
  }
}

pub spec fn are_ids(labels: [Int], unlinked_at: Int?) -> Bool {
  opaque

  every at, label in labels {
    if unlinked_at == at { label == no_label } else { 0 <= label <= LabelId.max_value() }
  }
}

pub spec fn Entries.empty() -> Entries<K, V> {
  Entries { keys: [], labels: [], values: [], unlinked_at: none }
}

pub spec fn Entries.size(self) -> Int { @keys.size }

// Every entry is linked, as it is between edits.
pub spec fn Entries.is_linked(self) -> Bool { @unlinked_at is none }

pub spec fn Entries.has_unlinked_in(self, start: Int, end: Int) -> Bool {
  @unlinked_at is some(at) and start <= at < end
}

pub spec fn Entries.has_ids_below(self, limit: Int) -> Bool {
  limit >= 0 and every label in @labels { label < limit }
}

// The number of entries to the left of the cut.
pub spec fn Entries.rank(self, cut: Cut<K>) -> Int { rank_in(@keys, cut) }

pub spec fn rank_in<K: Ordered>(keys: [K], cut: Cut<K>) -> Int {
  opaque

  claim 0 <= result <= keys.size
  claim (cut is not :lowest or result == 0) and (cut is not :highest or result == keys.size)

  keys.find_where(key => not cut.is_after(key)) else keys.size
}

pub spec fn Entries.key_before(self, end: Int, label: Int) -> K? {
  @keys.get(last_before(@labels, end, label))
}

pub spec fn Entries.last_key_in(self, start: Int, end: Int, label: Int) -> K? {
  if last_before(@labels, end, label) >= start { @key_before(end, label) } else { none }
}

pub spec fn Entries.count_in(self, start: Int, end: Int, label: Int) -> Int {
  count_before(@labels, end, label) - count_before(@labels, start, label)
}

// A range has the entries from its start up to its end.
pub spec fn Entries.start(self, range: Range<K>) -> Int {
  opaque

  claim 0 <= result <= @size()

  @keys.find_where(key => not range.starts_after(key)) else @size()
}

pub spec fn Entries.end(self, range: Range<K>) -> Int {
  opaque

  claim @start(range) <= result <= @size()

  max(@keys.find_where(key => range.ends_before(key)) else @size(), @start(range))
}

// The position of each label's first entry in the range, if that's before `end`.
pub spec fn Entries.firsts(self, range: Range<K>, end: Int) -> [Int] {
  firsts(@labels, @start(range), end)
}

pub spec fn Entries.is_nth_in(self, range: Range<K>, n: Int, key: K, value: V) -> Bool {
  at = @start(range) + n
  0 <= n and at < @end(range) and identical(key, @keys[at]) and identical(value, @values[at])
}

// This is the label's entry that `n` of its others come before.
pub spec fn Entries.is_nth_with(self, label: Int, n: Int, key: K, value: V) -> Bool {
  at = @rank(:before(key))
  is_nth(@labels, at, label, n) and identical(key, @keys[at]) and identical(value, @values[at])
}

pub spec fn Entries.are_named<K: Ordered + Copy + Owned, V: Owned, L: Key + Copy + Owned>(
  self,
  labels: Labels<L>,
) -> Bool {
  every id in @labels { labels.label_of(id) is not none }
}

// There's a summary for each label in the range, in order of first appearance.
pub spec fn Entries.are_summaries<K: Ordered + Copy + Owned, V: Owned, L: Key + Copy + Owned>(
  self,
  summaries: [Summary<K, L>],
  range: Range<K>,
  labels: Labels<L>,
) -> Bool {
  summaries.size == @firsts(range, @end(range)).size and @start_summaries(summaries, range, labels)
}

// These are the first of those.
pub spec fn Entries.start_summaries<K: Ordered + Copy + Owned, V: Owned, L: Key + Copy + Owned>(
  self,
  summaries: [Summary<K, L>],
  range: Range<K>,
  labels: Labels<L>,
) -> Bool {
  (start, end) = (@start(range), @end(range))
  summaries.size <= @firsts(range, end).size and every i, summary in summaries {
    at = @firsts(range, end)[i]
    summary.label == labels.label_of(@labels[at])
      and summary.first_key == @keys[at]
      and summary.last_key == @key_before(end, @labels[at])
      and summary.count == count_like(@labels, start, end, at)
  }
}

// The leaf has just the entries in the span.
pub spec fn Entries.fills(self, span: Span<K>, leaf: Leaf<K, V>) -> Bool {
  opaque

  start = @rank(span.low)
  leaf.size() == @rank(span.high) - start
    and is_part(leaf.keys, @keys, start)
    and is_part(leaf.labels, @labels, start)
    and is_part(leaf.contents, @values, start)
}

// An entry that has just gained or lost a label. That label's next chain has yet to be told.
// `Change {}` stands for no change.
pub spec data Change { at: Int = -1, label: Int = no_label }

// Each of the leaf's chains links to its label's last key before the span, unless it follows the
// change.
pub spec fn Entries.links(self, span: Span<K>, leaf: Leaf<K, V>, change: Change) -> Bool {
  opaque

  start = @rank(span.low)
  every label in leaf.labels {
    label == no_label
      or (label == change.label and last_before(@labels, start, label) <= change.at < start)
      or leaf.outside_link(label) == @key_before(start, label)
  }
}

pub spec fn Entries.is_leaf_of(self, span: Span<K>, leaf: Leaf<K, V>) -> Bool {
  @fills(span, leaf) and @links(span, leaf, Change {})
}

// These are the tally and the number of the linked entries in the span.
pub spec fn Entries.counts(self, span: Span<K>, tally: Tally<K>, size: Int) -> Bool {
  opaque

  (start, end) = (@rank(span.low), @rank(span.high))
  size == end - start - Int(@has_unlinked_in(start, end)) and @tallies(start, end, tally)
}

pub spec fn Entries.tallies(self, start: Int, end: Int, tally: Tally<K>) -> Bool {
  opaque

  0 <= start <= end <= @size() and every label: LabelId { @tallies_label(start, end, tally, label) }
}

pub spec fn Entries.tallies_label(
  self,
  start: Int,
  end: Int,
  tally: Tally<K>,
  label: LabelId,
) -> Bool {
  tally.count(label) == @count_in(start, end, label)
    and tally.last(label) == @last_key_in(start, end, label)
}

// An edit takes up to two of these steps, or their reverses.

// `longer` also has an unlinked entry, at this position.
pub spec fn Entries.grows_to(self, longer: Entries<K, V>, at: Int) -> Bool {
  @is_linked()
    and longer.unlinked_at == at
    and is_insertion(@keys, longer.keys, at)
    and is_insertion(@labels, longer.labels, at)
    and is_insertion(@values, longer.values, at)
}

// `linked` has this label for the unlinked entry, which is at this position.
pub spec fn Entries.links_to(self, linked: Entries<K, V>, at: Int, label: Int) -> Bool {
  identical(@keys, linked.keys)
    and identical(@values, linked.values)
    and @unlinked_at == at
    and linked.is_linked()
    and is_linking(@labels, linked.labels, at)
    and linked.labels[at] == label
}

pub spec fn Entries.has(self, key: K) -> Bool { @keys.get(@rank(:before(key))) == key }

pub spec fn Entries.get(self, key: K) -> V? { @values[try @keys.find_where(other => other == key)] }

pub spec fn Entries.with_entry(self, key: K, value: V) -> Entries<K, V> {
  opaque

  spec added = @rank(:before(key))

  require @is_linked(), not @has(key), @size() < max_entries

  claim @grows_to(result, added)
  claim identical(result.keys[added], key) and identical(result.values[added], value)

  at = @rank(:before(key))
  proof rank_divides(self, :before(key))
  Entries {
    keys: inserted(@keys, at, key),
    labels: inserted(@labels, at, no_label),
    values: inserted(@values, at, value),
    unlinked_at: at,
  }
}

pub spec fn Entries.without_entry(self, at: Int) -> Entries<K, V> {
  opaque

  require @unlinked_at == at
  claim result.grows_to(self, at)

  Entries {
    keys: removed(@keys, at),
    labels: removed(@labels, at),
    values: removed(@values, at),
    unlinked_at: none,
  }
}

pub spec fn Entries.with_label(self, at: Int, label: LabelId) -> Entries<K, V> {
  opaque

  require @unlinked_at == at
  claim @links_to(result, at, label)

  Entries { ..self, labels: @labels.with_item_at(at, label), unlinked_at: none }
}

pub spec fn Entries.without_label(self, at: Int) -> Entries<K, V> {
  opaque

  require @is_linked(), 0 <= at < @size()
  claim result.links_to(self, at, @labels[at])

  Entries { ..self, labels: @labels.with_item_at(at, no_label), unlinked_at: at }
}

pub spec fn Entries.with_value(self, at: Int, value: V) -> Entries<K, V> {
  require 0 <= at < @size()

  Entries { ..self, values: @values.with_item_at(at, value) }
}
