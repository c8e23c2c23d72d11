// An ordered map that lists or counts the different labels in any range of keys, in time that
// follows the number of labels and not the number of entries.
//
// Each entry links to the previous one with its label. So an entry is its label's first in a range
// exactly when it has no link, or links to a key before the range. The tree of entries keeps each
// subtree's least link, which lets a search skip the subtrees that hold only repeats. A second tree
// for each label then gives its last key and its count.

pub module

part proofs/distinct_labels

import ./range as ranges
import ./tree { Item, Tree, Visits, chain_starts, find_chain_starts, is_ascending, starts_chain }

pub type Range<K: Ordered> = ranges.Range<K>
pub type Bound<K> = ranges.Bound<K>

// What the map holds under a key.
pub data Entry<L, V> { label: L, value: V }

// One label's entries in a range: the first and last of their keys, and how many there are.
pub data Summary<K, L> { label: L, first_key: K, last_key: K, count: Int }

// K is the type of the keys, L of the labels and V of the values. Leave V out if you need none.
pub type LabelMap<K: Key + Ordered + Copy + Owned, L: Key + Copy + Owned, V: Owned = ()> {
  // Each entry links to the key of the previous entry with its label, if there is one.
  entries: Tree<K, Entry<L, V>, K>,

  // The keys that have each label, for the labels that are in use.
  keys_by_label: Map<L, Tree<K, (), ()>>,
}
  claim @entries.is_valid()
  claim every _, keys in @keys_by_label { keys.is_valid() and keys.size() > 0 }
  // A label's tree has exactly the keys of the entries with that label.
  claim every label: L {
    every key: K {
      (@keys_by_label.get(label) is some(keys) and keys.has(key))
        == (@entries.item_at(key) is some(item) and item.value.label == label)
    }
  }
  // Each link is to the nearest earlier key in that tree.
  claim every key: K {
    if @entries.item_at(key) is some(item) {
      @keys_by_label.get(item.value.label) is some(keys) and keys.is_last_before(key, item.link)
    }
  }

pub fn LabelMap.new() -> LabelMap<K, L, V> {
  claim result.size() == 0 and every key: K { result.entry_at(key) is none }

  LabelMap { entries: Tree.new(), keys_by_label: Map() }
}

// The number of entries.
pub fn LabelMap.size(self) -> Int { @entries.size() }

// Returns the entry without copying it, or none if the key isn't in the map.
pub fn LabelMap.get(self, key: K) -> read Entry<L, V>? {
  from self

  claim identical(result, @entry_at(key))

  (try @entries.get(key)).value
}

// Stores an entry, and returns the one that it replaces, or none if the key is new.
pub fn LabelMap.put(edit self, take key: K, take label: L, take value: V) -> Entry<L, V>? {
  claim identical(result, (old self).entry_at(old key))
  claim @differs_at(old self, old key, Entry { label: old label, value: old value })
  claim @size() == (old self).size() + Int(result is none)

  replaced = @remove(key)
  @insert(key, Entry { label, value })
  replaced
}

// Adds an entry whose key isn't in the map, and links it in between its label's nearest entries.
fn LabelMap.insert(edit self, take key: K, take entry: Entry<L, V>) {
  proved require @entry_at(key) is none
  claim @differs_at(old self, old key, old entry) and @size() == (old self).size() + 1

  edit keys = @keys_by_label.get_or_insert(entry.label, Tree.new())
  (previous, next) = keys.neighbors(key)
  if next is some(next_key) { @entries.relink(next_key, key) }
  @entries.insert(Item { key, value: entry, link: previous })
  keys.insert(Item { key, value: () })
}

// Removes an entry and returns it, or returns none if the key isn't in the map.
pub fn LabelMap.remove(edit self, key: K) -> Entry<L, V>? {
  claim identical(result, (old self).entry_at(key))
  claim @differs_at(old self, key, none)
  claim @size() == (old self).size() - Int(result is not none)

  removed = try @entries.remove(key)
  edit keys = @keys_by_label[removed.value.label]
  _ = keys.remove(key)
  (_, next) = keys.neighbors(key)
  if next is some(next_key) { @entries.relink(next_key, removed.link) }
  if keys.size() == 0 { _ = @keys_by_label.swap_remove(removed.value.label) }
  removed.value
}

// Changes an entry's label and keeps its value. Returns the label that it had, or none if the key
// isn't in the map, which is then left as it was.
pub fn LabelMap.relabel(edit self, key: K, take label: L) -> L? {
  claim if (old self).entry_at(key) is some(was) {
    result == was.label and @differs_at(old self, key, Entry { ..was, label: old label })
  } else {
    result is none and @differs_at(old self, key, none)
  }

  claim @size() == (old self).size()

  entry = try @remove(key)
  @insert(key, Entry { label, value: entry.value })
  entry.label
}

// Returns each label in the range once, in order of first appearance. It takes logarithmic time for
// each label.
pub fn LabelMap.labels_in(self, range: Range<K>) -> List<Summary<K, L>> {
  // Every label in the range is reported.
  claim every key in @keys() {
    if range.has(key) {
      any summary in result { @label_at(key) == summary.label }
    }
  }

  // Each one that's reported is in the range, with these first and last keys and this count.
  claim every summary in result { @is_summary_of(range, summary) }

  // They're in order of first appearance, and none is repeated.
  claim every j in 0..result.size {
    every i in 0..j {
      result[i].first_key < result[j].first_key and result[i].label != result[j].label
    }
  }

  claim result.sum(summary => summary.count) == @keys().count(key => range.has(key))

  summaries =
    @first_appearances(range).map(first => @summarize(first.value.label, first.key, range))
  proof @counts_add_up(range, summaries)
  summaries
}

// Completes the summary of a label whose first key in the range has been found.
fn LabelMap.summarize(self, label: L, first_key: K, range: Range<K>) -> Summary<K, L> {
  claim result.label == label and result.first_key == first_key
  claim if @keys_with(label, range).first() == first_key { @is_summary_of(range, result) }

  proof @label_tree_agrees(range, label)
  keys = @keys_by_label[label]
  last_key = keys.last_up_to_end(range) else panic("the label has a key in the range")
  Summary { label, first_key, last_key, count: keys.count_in(range) }
}

// The number of different labels in the range. It takes logarithmic time for each label.
pub fn LabelMap.count_labels_in(self, range: Range<K>) -> Int {
  claim result == @keys().count(key => @is_first_appearance(key, range))

  @first_appearances(range).size
}

// The first entry of each label in the range, in order.
fn LabelMap.first_appearances(self, range: Range<K>) -> List<read Item<K, Entry<L, V>, K>> {
  from self

  claim @are_first_appearances(result, range)

  var found = List<read Item<K, Entry<L, V>, K>>()
  var visits: ProofOnly<Visits> = proof_only(Visits {})
  find_chain_starts(@entries, range, edit found, edit visits)
  proof @chain_starts_are_first_appearances(range)
  found
}

// The number of entries in the range. It takes logarithmic time.
pub fn LabelMap.count_entries_in(self, range: Range<K>) -> Int {
  claim result == @keys().count(key => range.has(key))

  @entries.count_in(range)
}

// Calls `visit` with each entry in the range, in order of key. It stops at the first call that
// fails.
pub fn LabelMap.each_in<K: Key + Ordered + Copy + Owned, L: Key + Copy + Owned, V: Owned, E>(
  self,
  range: Range<K>,
  visit: fn(K, Entry<L, V>) fails E,
) fails E {
  @entries.each_in(range, item => visit(item.key, item.value))
}

// The claims above are written in terms of these definitions.

pub spec fn LabelMap.entry_at(self, key: K) -> Entry<L, V>? { (try @entries.item_at(key)).value }

// This map has `entry` under `key`, and the same as `was` under every other key.
pub spec fn LabelMap.differs_at(self, was: LabelMap<K, L, V>, key: K, entry: Entry<L, V>?) -> Bool {
  every other: K {
    identical(@entry_at(other), if other == key { entry } else { was.entry_at(other) })
  }
}

pub spec fn LabelMap.label_at(self, key: K) -> L? { (try @entry_at(key)).label }

// Each of the map's keys once, in order.
pub spec fn LabelMap.keys(self) -> [K] {
  claim is_ascending(result) and result.size == @size()
  claim every key: K { result.has(key) == (@entry_at(key) is not none) }

  @entries.keys()
}

// The keys in the range that have this label, in order.
pub spec fn LabelMap.keys_with(self, label: L, range: Range<K>) -> [K] {
  claim is_ascending(result)
  claim every key: K {
    result.has(key) == (range.has(key) and @label_at(key) == label)
  }

  @keys().filter(key => range.has(key) and @label_at(key) == label)
}

// Each label in the range has exactly one key for which this is true.
pub spec fn LabelMap.is_first_appearance(self, key: K, range: Range<K>) -> Bool {
  @label_at(key) is some(label) and @keys_with(label, range).first() == key
}

pub spec fn LabelMap.is_summary_of(self, range: Range<K>, summary: Summary<K, L>) -> Bool {
  keys = @keys_with(summary.label, range)
  keys.first() == summary.first_key
    and keys.last() == summary.last_key
    and keys.size == summary.count
}
