// Lemmas that turn the numbers of a label's entries into its keys, and follow them through an edit.

part of distinct_labels

// The entries that have this id are those that have this label.
spec fn LabelMap.is_id_of(self, id: LabelId, label: L) -> Bool {
  every at, entry in @entries.all.values {
    (entry.label == label) == (@entries.all.labels[at] == id)
  }
}

// These are the numbers of the label's entries in the range. There may be none.
spec fn LabelMap.has_matches(self, matches: Matches, label: L, range: Range<K>) -> Bool {
  all = @entries.all
  @is_id_of(matches.label, label)
    and matches.start == count_before(all.labels, all.start(range), matches.label)
    and matches.end == count_before(all.labels, all.end(range), matches.label)
}

spec fn LabelMap.has_number(self, next: K?, id: LabelId, number: Int) -> Bool {
  all = @entries.all
  next is some(key) and all.has(key) and is_nth(all.labels, all.rank(:before(key)), id, number)
}

// Some of the matches in `was` have been relabeled, and nothing else has changed.
spec fn LabelMap.is_relabeled_from(
  self,
  was: LabelMap<K, L, V>,
  label: L,
  range: Range<K>,
  new_label: L,
) -> Bool {
  every key: K {
    identical(@entry_at(key), was.entry_at(key))
      or (was.is_match(key, label, range)
        and was.entry_at(key) is some(entry)
        and identical(@entry_at(key), Entry { ..entry, label: new_label }))
  }
}

// The same, for removing them.
spec fn LabelMap.is_removed_from(self, was: LabelMap<K, L, V>, label: L, range: Range<K>) -> Bool {
  every key: K {
    identical(@entry_at(key), was.entry_at(key))
      or (was.is_match(key, label, range) and @entry_at(key) is none)
  }
}

proof fn unused_label_has_no_keys<K: Key + Ordered + Copy + Owned, L: Key + Copy + Owned, V: Owned>(
  map: LabelMap<K, L, V>,
  label: L,
  range: Range<K>,
) {
  require not map.labels.has(label)
  claim map.keys_with(label, range).size == 0
}

// What the label's keys in the range come to, among the first `size`.
proof fn matches_are_listed<K: Key + Ordered + Copy + Owned, L: Key + Copy + Owned, V: Owned>(
  map: LabelMap<K, L, V>,
  id: LabelId,
  label: L,
  range: Range<K>,
  size: Int,
) {
  spec all = map.entries.all
  spec start = all.start(range)
  spec end = max(min(all.end(range), size), start)
  spec keys = all.keys[..size].filter(key => range.has(key) and map.label_at(key) == label)

  require map.is_id_of(id, label), 0 <= size <= all.size()
  decreases size

  claim keys.size == all.count_in(start, end, id)
  claim every at in start..end {
    all.labels[at] != id or keys.get(all.count_in(start, at, id)) == all.keys[at]
  }

  if size == 0 { return }
  last = size - 1
  matches_are_listed(map, id, label, range, last)
  range_divides(all, range)
  keys_find_values(all)
  one_more(all.labels, last, id)
}

proof fn matches_are_keys<K: Key + Ordered + Copy + Owned, L: Key + Copy + Owned, V: Owned>(
  map: LabelMap<K, L, V>,
  matches: Matches,
  label: L,
  range: Range<K>,
) {
  spec all = map.entries.all
  spec keys = map.keys_with(label, range)

  require map.has_matches(matches, label, range)

  claim keys.size == matches.end - matches.start
  claim matches.end <= count_before(all.labels, all.size(), matches.label)
  claim every at, id in all.labels {
    number = count_before(all.labels, at, matches.label)
    if id == matches.label and matches.start <= number < matches.end {
      keys.get(number - matches.start) == all.keys[at]
    }
  } by {
    if id == matches.label { numbers_ascend(all.labels, at, all.start(range), id) }
  }

  matches_are_listed(map, matches.label, label, range, all.size())
}

// The entry at `at` has been relabeled, and the one at `next` moves up if it was second.
proof fn first_is_relabeled<K: Key + Ordered + Copy + Owned, L: Key + Copy + Owned, V: Owned>(
  was: LabelMap<K, L, V>,
  now: LabelMap<K, L, V>,
  matches: Matches,
  label: L,
  range: Range<K>,
  at: Int,
  next: Int,
  new_label: L,
) {
  spec id = matches.label
  spec before = was.entries.all
  spec after = now.entries.all

  require was.has_matches(matches, label, range), matches.start < matches.end, new_label != label
  require is_nth(before.labels, at, id, matches.start), identical(after.keys, before.keys)
  require identical(after.labels, before.labels.with_item_at(at, after.labels[at])),
    after.labels[at] != id
  require identical(after.values, before.values.with_item_at(at, Entry {
    ..before.values[at],
    label: new_label,
  }))

  claim now.has_matches(Matches { ..matches, end: matches.end - 1 }, label, range)
  claim if is_nth(before.labels, next, id, matches.start + 1) {
    is_nth(after.labels, next, id, matches.start)
  }

  claim now.is_relabeled_from(was, label, range, new_label) and now.labels.has(new_label)

  numbers_ascend(before.labels, at, before.start(range), id)
  numbers_ascend(before.labels, at, max(next, 0), id)
  one_id_is_gone(before.labels, after.labels, at, before.end(range))
  one_id_is_gone(before.labels, after.labels, at, next)

  // Its number puts the entry in the range, so the only one that changed was a match.
  prove was.is_match(before.keys[at], label, range) by {
    numbers_ascend(before.labels, at, before.end(range), id)
    range_divides(before, range)
    keys_find_values(before)
  }
}

proof fn one_id_is_gone(was: [Int], now: [Int], at: Int, end: Int) {
  require 0 <= at < was.size, now.size == was.size, now[at] != was[at]
  require every i in 0..was.size { i == at or now[i] == was[i] }
  decreases max(end, 0)
  claim count_before(now, end, was[at]) == count_before(was, end, was[at]) - Int(at < end)

  if end > 0 { one_id_is_gone(was, now, at, end - 1) }
}

proof fn last_is_removed<K: Key + Ordered + Copy + Owned, L: Key + Copy + Owned, V: Owned>(
  was: LabelMap<K, L, V>,
  now: LabelMap<K, L, V>,
  matches: Matches,
  label: L,
  range: Range<K>,
  at: Int,
) {
  spec id = matches.label
  spec before = was.entries.all
  spec after = now.entries.all

  require was.has_matches(matches, label, range), matches.start < matches.end
  require is_nth(before.labels, at, id, matches.end - 1)
  require identical(after, before.without_label(at).without_entry(at))

  claim now.has_matches(Matches { ..matches, end: matches.end - 1 }, label, range)
  claim matches.end == 1 or now.has_number(before.key_before(at, id), id, matches.end - 2)
  claim was.is_match(before.keys[at], label, range)

  unlinked = before.without_label(at)
  previous = last_before(before.labels, at, id)
  numbers_ascend(before.labels, at, before.start(range), id)
  numbers_ascend(before.labels, at, before.end(range), id)
  range_divides(before, range)
  range_divides(after, range)
  prove after.start(range) == before.start(range) and after.end(range) == before.end(range) - 1
  one_id_is_gone(before.labels, unlinked.labels, at, before.start(range))
  one_id_is_gone(before.labels, unlinked.labels, at, before.end(range))
  after_insertion(after.labels, unlinked.labels, at, after.start(range), before.start(range), id)
  after_insertion(after.labels, unlinked.labels, at, after.end(range), before.end(range), id)
  last_is_counted(before.labels, at, id)
  if previous >= 0 {
    rank_of_key(after, previous)
    one_id_is_gone(before.labels, unlinked.labels, at, previous)

    // It's before the entry that went, so it keeps its position and its number.
    after_insertion(after.labels, unlinked.labels, at, previous, previous, id)
  }
}
