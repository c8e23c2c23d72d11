// An ordered map that lists or counts the different labels in any range of keys, in time that
// follows the number of labels and not the number of entries.
//
// Each entry links to the previous one with its label. So an entry is its label's first in a range
// exactly when it has no link, or links to a key before the range. The tree of entries keeps each
// subtree's least link, which lets a search skip the subtrees that hold only repeats. Each
// subtree's tally of labels then gives the last keys and the counts.

pub module

part proofs/map, proofs/map_matches

import ./btree { BTree, Matches, Place, call_visit, height_is_logarithmic }
import ./entries {
  Entries, is_ascending, key_is_at_rank, keys_ascend, keys_find_values, keys_have_ranks,
  range_divides, rank_of_key,
}
import ./labeling {
  after_insertion, after_linking, count_before, count_like, counts_add_up, firsts, firsts_differ,
  is_first, is_insertion, is_nth, label_has_first, last_before, last_is_counted, no_label,
  numbers_ascend, one_more, one_more_first,
}
import ./labels { LabelId, Labels, no_more_ids_than_labels, one_id_per_label }
import ./limits { Count, map_is_full, max_entries, max_fanout, max_labels }
import ./range as ranges

pub type Range<K: Ordered> = ranges.Range<K>
pub type Bound<K> = ranges.Bound<K>

// What the map holds under a key.
pub data Entry<L, V> { label: L, value: V }

// One label's entries in a range: the first and last of their keys, and how many there are.
pub data Summary<K, L> { label: L, first_key: K, last_key: K, count: Int }

// The order of keys in which a label's matches are visited.
pub type Order = ascending | descending

// K is the type of the keys, L of the labels and V of the values. Leave V out if you need none.
pub type LabelMap<K: Key + Ordered + Copy + Owned, L: Key + Copy + Owned, V: Owned = ()> {
  entries: BTree<K, Entry<L, V>>,
  labels: Labels<L>,
}
  claim @is_valid()

pub fn LabelMap.new() -> LabelMap<K, L, V> {
  claim terminates
  claim never panics
  claim result.size() == 0 and every key: K { result.entry_at(key) is none }

  LabelMap { entries: BTree.new(), labels: Labels.new() }
}

// The number of entries.
pub fn LabelMap.size(self) -> Int {
  claim 0 <= result <= max_entries

  Count(@entries.size())
}

// Returns the entry without copying it, or none if the key isn't in the map.
pub fn LabelMap.get(self, key: K) -> read Entry<L, V>? {
  from self

  claim terminates
  claim never panics
  claim identical(result, @entry_at(key))

  (place, is_found) = @entries.find(key)
  proof key_is_at_rank(@entries.all, key)
  if is_found { @entries.value(place) } else { none }
}

// Stores an entry, and returns the one that it replaces, or none if the key is new.
pub fn LabelMap.put(edit self, take key: K, take label: L, take value: V) -> Entry<L, V>? {
  claim terminates
  claim never panics except [map_is_full]
  claim before map_is_full() { (old self).is_full() }
  claim identical(result, (old self).entry_at(old key))
  claim @differs_at(old self, old key, Entry { label: old label, value: old value })
  claim @size() == (old self).size() + Int(result is none)

  (place, is_found) = @entries.find(key)
  proof key_is_at_rank(@entries.all, key)
  if not is_found {
    @insert(place, key, Entry { label, value })
    return none
  }

  old_label = @replace_label(place, label)
  old_value = @replace_value(place, value)
  Entry { label: old_label, value: old_value }
}

fn LabelMap.insert(edit self, place: Place, take key: K, take entry: Entry<L, V>) {
  proved require @entries.is_found_at(place, key, false)
  claim never panics except [map_is_full]
  claim before map_is_full() { (old self).is_full() }
  claim @differs_at(old self, key, entry) and @size() == (old self).size() + 1

  if @size() == max_entries { map_is_full() }
  id = @labels.acquire(entry.label)
  @entries.insert(place, key, id, entry)
  proof only_entry_is_added((old @entries).all, @entries.all, (old @entries).position(place))
}

fn LabelMap.replace_value(edit self, place: Place, take value: V) -> V {
  spec was = (old @entries).all
  spec at = (old @entries).position(place)
  proved require @entries.is_taken(place)
  claim never panics
  claim identical(result, was.values[at].value)
    and identical(@entries.all, was.with_value(at, Entry { ..was.values[at], value }))

  @entries.edit_value(place, (edit entry) => swap(edit entry.value, edit value))
  value
}

fn LabelMap.replace_label(edit self, place: Place, take label: L) -> L {
  spec was = (old @entries).all
  spec at = (old @entries).position(place)
  proved require @entries.is_taken(place)
  claim never panics except [map_is_full]
  claim before map_is_full() { (old self).is_full() and not (old @labels).has(old label) }
  claim @entries.is_taken(place)
    and @entries.position(place) == at
    and result == was.values[at].label
  claim @entries.has_places_of(old @entries) and identical(@entries.all.keys, was.keys)
  claim identical(@entries.all.labels, was.labels.with_item_at(at, @entries.all.labels[at]))
    and (@entries.all.labels[at] != was.labels[at] or result == old label)
  claim identical(@entries.all.values, was.values.with_item_at(at, Entry {
    ..was.values[at],
    label,
  }))

  id = @labels.acquire(label)
  @labels.release(@entries.label(place))
  @entries.relabel(place, id)

  // The other entries' ids keep their labels. Without these steps the proof takes a long search.
  proof {
    prove identical(@entries.all.labels, was.labels.with_item_at(at, id))
    one_id_is_replaced(was.labels, @entries.all.labels, at)
    all_are_counted(@entries.all.labels)
    prove every i, entry in was.values { i == at or @labels.label_of(was.labels[i]) == entry.label }
  }

  @entries.edit_value(place, (edit entry) => swap(edit entry.label, edit label))
  label
}

// Removes an entry and returns it, or returns none if the key isn't in the map.
pub fn LabelMap.remove(edit self, key: K) -> Entry<L, V>? {
  claim terminates
  claim never panics
  claim identical(result, (old self).entry_at(key))
  claim @differs_at(old self, key, none)
  claim @size() == (old self).size() - Int(result is not none)

  (place, is_found) = @entries.find(key)
  if is_found { @remove_at(place) } else { none }
}

fn LabelMap.remove_at(edit self, place: Place) -> Entry<L, V> {
  spec was = (old @entries).all
  spec at = (old @entries).position(place)
  proved require @entries.is_taken(place)
  claim never panics
  claim identical(result, was.values[at])
    and identical(@entries.all, was.without_label(at).without_entry(at))
  claim @differs_at(old self, was.keys[at], none) and @size() == (old self).size() - 1

  @labels.release(@entries.label(place))
  entry = @entries.remove(place)
  proof only_entry_is_added(@entries.all, was, at)
  proof all_are_counted(@entries.all.labels)

  // An emptied map gives back all its room. The tree mustn't do that by itself, since a move may
  // empty it for a moment, and would then have to rebuild the root's tally up to its label's id.
  if @size() == 0 { self = LabelMap.new() }
  entry
}

// Changes an entry's label and keeps its value. Returns the label that it had, or none if the key
// isn't in the map, which is then left as it was.
pub fn LabelMap.relabel(edit self, key: K, take label: L) -> L? {
  claim terminates
  claim never panics except [map_is_full]
  claim before map_is_full() { (old self).is_full() }
  claim if (old self).entry_at(key) is some(was) {
    result == was.label and @differs_at(old self, key, Entry { ..was, label: old label })
  } else {
    result is none and @differs_at(old self, key, none)
  }

  claim @size() == (old self).size()

  (place, is_found) = @entries.find(key)
  if is_found { @replace_label(place, label) } else { none }
}

// Moves an entry to a new key with its label and value, and returns true, even if that's the key it
// has. Returns false and changes nothing if no entry has `key`, or if another one has `new_key`.
pub fn LabelMap.move(edit self, key: K, take new_key: K) -> Bool {
  spec moved = (old self).entry_at(key)
  claim terminates
  claim never panics
  claim result
    == (moved is not none and (old new_key == key or (old self).entry_at(old new_key) is none))
  claim if result {
    every other: K {
      identical(
        @entry_at(other),
        if other == old new_key {
          moved
        } else if other == key {
          none
        } else {
          (old self).entry_at(other)
        },
      )
    }
  }

  claim if not result or old new_key == key { identical(self, old self) }

  // No entry is lost or overwritten, whichever keys it's given.
  claim @size() == (old self).size()
  claim every other in (old self).keys() {
    other == key or identical(@entry_at(other), (old self).entry_at(other))
  }

  (place, is_found) = @entries.find(key)
  proof {
    key_is_at_rank(@entries.all, key)
    key_is_at_rank(@entries.all, new_key)
  }

  if not is_found { return false }
  if new_key == key { return true }
  (_, is_taken) = @entries.find(new_key)
  if is_taken { return false }

  // The entry keeps its label's id. A removal can shift other entries, so this searches again.
  id = @entries.label(place)
  entry = @entries.remove(place)
  spec rest = @entries
  proof {
    only_entry_is_added(rest.all, (old @entries).all, (old @entries).position(place))
    key_is_at_rank(rest.all, new_key)
  }

  (new_place, _) = @entries.find(new_key)
  @entries.insert(new_place, new_key, id, entry)
  proof only_entry_is_added(rest.all, @entries.all, rest.position(new_place))
  true
}

// Returns each label in the range once, in order of first appearance. It takes logarithmic time for
// each label.
pub fn LabelMap.labels_in(self, range: Range<K>) -> List<Summary<K, L>> {
  claim terminates
  claim never panics except ["deep recursion"]

  // Every label in the range is reported.
  claim every key in @keys() {
    if range.has(key) {
      any summary in result { @label_at(key) == summary.label }
    }
  }

  // Each one that's reported is in the range, with these first and last keys and this count.
  claim every summary in result { @is_summary_of(range, summary) }
  claim result.all(summary => 0 <= summary.count <= max_entries)

  // They're in order of first appearance, and none is repeated.
  claim every j in 0..result.size {
    every i in 0..j {
      result[i].first_key < result[j].first_key and result[i].label != result[j].label
    }
  }

  claim result.sum(summary => summary.count) == @keys().count(key => range.has(key))

  // For each level, the search enters at most one branch for each label, and two for the ends.
  claim BTree.search_children.calls.size <= @height() * (result.size + 2)

  found = @entries.labels_in(range, @labels)
  proof listing_is_right(self, range, found)
  found
}

// The number of different labels in the range. It takes logarithmic time for each label.
pub fn LabelMap.count_labels_in(self, range: Range<K>) -> Int {
  claim terminates
  claim never panics except ["deep recursion"]
  claim result == @keys().count(key => @is_first_appearance(key, range))
  claim 0 <= result <= max_entries
  claim BTree.search_children.calls.size <= @height() * (result + 2)

  proof firsts_are_counted(self, range)
  Count(@entries.count_labels_in(range, @labels.size()))
}

// The number of entries in the range. It takes logarithmic time.
pub fn LabelMap.count_entries_in(self, range: Range<K>) -> Int {
  claim terminates
  claim never panics
  claim result == @keys().count(key => range.has(key))
  claim 0 <= result <= max_entries

  proof range_is_counted(@entries.all, range, @entries.all.size())
  Count(@entries.count_entries_in(range))
}

// Calls `visit` with each entry in the range, in order of key. It stops at the first call that
// fails.
pub fn LabelMap.each_in<K: Key + Ordered + Copy + Owned, L: Key + Copy + Owned, V: Owned, E>(
  self,
  range: Range<K>,
  visit: fn(K, Entry<L, V>) fails E,
) fails E {
  spec keys = @keys().filter(key => range.has(key))
  claim before call_visit<K, Entry<L, V>>(key, entry, _) {
    keys.get(call_visit.calls.size) == key and identical(@entry_at(key), entry)
  }

  // As a part of the claim above, this takes a long search for keys that are lists.
  claim before call_visit { call_visit never failed }
  claim if succeeds {
    call_visit.calls.size == keys.size and call_visit never failed
  }

  proof {
    range_is_counted(@entries.all, range, @entries.all.size())
    keys_find_values(@entries.all)
    prove identical(keys, @keys()[@entries.all.start(range)..@entries.all.end(range)])
  }

  @entries.each_in(range, visit)
}

// The calls below follow one label. Its matches are the entries in the range that have it.

// Returns what `labels_in` would report for the label, or none if it has no matches. It takes
// logarithmic time.
pub fn LabelMap.summarize_matches(self, label: L, range: Range<K>) -> Summary<K, L>? {
  claim terminates
  claim never panics
  claim if result is some(summary) {
    summary.label == label and @is_summary_of(range, summary)
  } else {
    @keys_with(label, range).size == 0
  }

  claim if result is some(summary) { 0 <= summary.count <= max_entries }

  // It makes four searches, and each counts the label under one branch's children at each level.
  claim BTree.count_under.calls.size <= 4 * max_fanout * @height()

  matches = try @matches(label, range)
  proof matches_are_keys(self, matches, label, range)
  Summary {
    label,
    first_key: @entries.key(@entries.place_of(matches.label, matches.start)),
    last_key: @entries.key(@entries.place_of(matches.label, matches.end - 1)),
    count: Count(matches.size()),
  }
}

// Calls `visit` with each match, or with just the first `limit` in that order. It stops at the
// first call that fails. It takes logarithmic time, once and then for each call.
pub fn LabelMap.each_match<K: Key + Ordered + Copy + Owned, L: Key + Copy + Owned, V: Owned, E>(
  self,
  label: L,
  range: Range<K>,
  visit: fn(K, Entry<L, V>) fails E,
  order: Order = :ascending,
  limit: Int? = none,
) fails E {
  spec keys = @keys_with(label, range)
  spec wanted = if limit is some(most) { max(min(most, keys.size), 0) } else { keys.size }
  claim before call_visit<K, Entry<L, V>>(key, entry, _) {
    done = call_visit.calls.size
    done < wanted
      and keys.get(if order == :ascending { done } else { keys.size - 1 - done }) == key
      and identical(@entry_at(key), entry)
      and call_visit never failed
  }

  claim if succeeds { call_visit.calls.size == wanted and call_visit never failed }

  // It makes three such searches, and at most one more for each visit.
  claim before BTree.count_under {
    BTree.count_under.calls.size < max_fanout * @height() * (call_visit.calls.size + 3)
  }

  matches = @matches(label, range) else return
  proof {
    matches_are_keys(self, matches, label, range)
    keys_find_values(@entries.all)
  }

  count = min(matches.size(), limit else matches.size())
  if count > 0 { @entries.each_match(matches, order, count, visit) }
}

// Gives each match the new label, and returns how many there are. It takes logarithmic time, once
// and then for each match.
pub fn LabelMap.relabel_matches(edit self, label: L, range: Range<K>, new_label: L) -> Int {
  claim terminates
  claim never panics except [map_is_full]
  claim before map_is_full() { (old self).is_full() }
  claim result == (old self).keys_with(label, range).size and @size() == (old self).size()
  claim 0 <= result <= max_entries
  claim every key: K {
    identical(
      @entry_at(key),
      if (old self).is_match(key, label, range) and (old self).entry_at(key) is some(was) {
        Entry { ..was, label: new_label }
      } else {
        (old self).entry_at(key)
      },
    )
  }

  claim if result == 0 or new_label == label { identical(self, old self) }

  matches = @matches(label, range) else return 0
  proof matches_are_keys(self, matches, label, range)
  if new_label == label { return Count(matches.size()) }

  // Going up is quicker, since a label is cheapest to add to at its end. Each match leaves the old
  // label in turn, so the next always has the second number.
  var place = @entries.place_of(matches.label, matches.start)
  for left in reverse 0..matches.size() {
    invariant @has_matches(matches.first_few(left), label, range)
    invariant left == 0 or @entries.is_numbered(place, matches.label, matches.start)
    invariant @is_relabeled_from(old self, label, range, new_label) and @size() == (old self).size()
    invariant identical(self, old self) or @labels.has(new_label)

    spec was = self
    proof matches_are_keys(self, matches.first_few(left + 1), label, range)
    current = place
    if left > 0 {
      place = @entries.next_place(current, matches.label, matches.start + 1)
    }

    _ = @replace_label(current, new_label)
    proof first_is_relabeled(
      was,
      self,
      matches.first_few(left + 1),
      label,
      range,
      was.entries.position(current),
      was.entries.position(place),
      new_label,
    )
  }

  proof matches_are_keys(self, matches.first_few(0), label, range)
  Count(matches.size())
}

// Removes each match, and returns how many there were. It takes logarithmic time, once and then for
// each match.
pub fn LabelMap.remove_matches(edit self, label: L, range: Range<K>) -> Int {
  claim terminates
  claim never panics
  claim result == (old self).keys_with(label, range).size and @size() == (old self).size() - result
  claim 0 <= result <= max_entries
  claim every key: K {
    identical(
      @entry_at(key),
      if (old self).is_match(key, label, range) { none } else { (old self).entry_at(key) },
    )
  }

  claim if result == 0 { identical(self, old self) }

  matches = @matches(label, range) else return 0
  proof matches_are_keys(self, matches, label, range)

  // Going down is quicker, since a label is cheapest to take from at its end. A removal can move
  // other entries, so this keeps the next match's key and not its place.
  var next: K? = @entries.key(@entries.place_of(matches.label, matches.end - 1))
  proof keys_have_ranks(@entries.all)
  for left in reverse 0..matches.size() {
    invariant @has_matches(matches.first_few(left), label, range)
    invariant left == 0 or @has_number(next, matches.label, matches.start + left - 1)
    invariant @is_removed_from(old self, label, range)
    invariant @size() == (old self).size() - matches.size() + left

    spec was = self
    place = @entries.find(next else panic("each match links to the one before")).0
    next = @entries.previous_key(place)
    _ = @remove_at(place)
    proof last_is_removed(
      was,
      self,
      matches.first_few(left + 1),
      label,
      range,
      was.entries.position(place),
    )
  }

  proof matches_are_keys(self, matches.first_few(0), label, range)
  Count(matches.size())
}

fn LabelMap.matches(self, label: L, range: Range<K>) -> Matches? {
  claim never panics
  claim if result is some(found) {
    @has_matches(found, label, range) and found.start < found.end
  } else {
    @keys_with(label, range).size == 0
  }

  claim BTree.count_under.calls.size <= 2 * max_fanout * @height()

  id = @labels.id_of(label) else {
    proof unused_label_has_no_keys(self, label, range)
    return none
  }

  proof matches_are_listed(self, id, label, range, @entries.all.size())
  @entries.matches(id, range)
}

// The claims above are written in terms of these definitions.

pub spec fn LabelMap.entry_at(self, key: K) -> Entry<L, V>? { @entries.all.get(key) }

// This map has `entry` under `key`, and the same as `was` under every other key.
pub spec fn LabelMap.differs_at(self, was: LabelMap<K, L, V>, key: K, entry: Entry<L, V>?) -> Bool {
  every other: K {
    identical(@entry_at(other), if other == key { entry } else { was.entry_at(other) })
  }
}

pub spec fn LabelMap.label_at(self, key: K) -> L? { (try @entry_at(key)).label }

// Only a map that's full can panic, in `put`, `relabel` or `relabel_matches`.
pub spec fn LabelMap.is_full(self) -> Bool {
  @size() >= max_entries or @labels.size() >= max_labels
}

// The number of levels of branches in the tree.
pub spec fn LabelMap.height(self) -> Int {
  claim result >= 1 and 1 << (result - 1) <= max(@size(), 1) by { height_is_logarithmic(@entries) }

  @entries.height()
}

// Each of the map's keys once, in order.
pub spec fn LabelMap.keys(self) -> [K] {
  claim is_ascending(result) and result.size == @size()
  claim every key: K { result.has(key) == (@entry_at(key) is not none) }

  @entries.all.keys
}

pub spec fn LabelMap.is_match(self, key: K, label: L, range: Range<K>) -> Bool {
  range.has(key) and @label_at(key) == label
}

// The keys in the range that have this label, in order.
pub spec fn LabelMap.keys_with(self, label: L, range: Range<K>) -> [K] {
  claim is_ascending(result)
  claim every key: K {
    result.has(key) == (range.has(key) and @label_at(key) == label)
  }

  @keys().filter(key => range.has(key) and @label_at(key) == label)
}

// Each label in the range has exactly one key for which this is true.
pub spec fn LabelMap.is_first_appearance(self, key: K, range: Range<K>) -> Bool {
  @label_at(key) is some(label) and @keys_with(label, range).first() == key
}

pub spec fn LabelMap.is_summary_of(self, range: Range<K>, summary: Summary<K, L>) -> Bool {
  keys = @keys_with(summary.label, range)
  keys.first() == summary.first_key
    and keys.last() == summary.last_key
    and keys.size == summary.count
}

// The tree is sound, each of its entries has the id of the label that's stored in it, and no other
// id is in use.
spec fn LabelMap.is_valid(self) -> Bool {
  all = @entries.all
  @entries.is_valid()
    and (every at, entry in all.values { @labels.label_of(all.labels[at]) == entry.label })
    and every id: LabelId {
      @labels.entry_count(id) == count_before(all.labels, all.size(), id)
    }
}
