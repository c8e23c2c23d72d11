// Lemmas that turn the tree's claims, which are about positions, into the map's, which are about
// keys.

part of distinct_labels

proof fn all_are_counted(ids: [Int]) {
  claim every id in ids { count_before(ids, ids.size, id) > 0 }
}

proof fn one_id_is_replaced(was: [Int], now: [Int], at: Int) {
  require 0 <= at < was.size, now.size == was.size, was[at] >= 0, now[at] >= 0
  require every i in 0..was.size { i == at or now[i] == was[i] }
  claim every id: LabelId {
    count_before(now, now.size, id) + Int(id == was[at])
      == count_before(was, was.size, id) + Int(id == now[at])
  } by {
    unlinked = was.with_item_at(at, no_label)

    // Each list is that one with an id added.
    after_linking(unlinked, was, at, was.size, id)
    after_linking(unlinked, now, at, now.size, id)
  }
}

proof fn only_entry_is_added<K: Ordered + Copy + Owned, V: Owned>(
  shorter: Entries<K, V>,
  longer: Entries<K, V>,
  at: Int,
) {
  require is_insertion(shorter.keys, longer.keys, at),
    is_insertion(shorter.values, longer.values, at)
  require is_insertion(shorter.labels, longer.labels, at)
  claim identical(longer.get(longer.keys[at]), longer.values[at])
    and shorter.get(longer.keys[at]) is none
  claim every key: K {
    key == longer.keys[at] or identical(longer.get(key), shorter.get(key))
  }

  claim every id: LabelId {
    count_before(longer.labels, longer.size(), id)
      == count_before(shorter.labels, shorter.size(), id) + Int(id == longer.labels[at])
  } by {
    unlinked = longer.labels.with_item_at(at, no_label)
    after_insertion(shorter.labels, unlinked, at, shorter.size(), longer.size(), id)
    after_linking(unlinked, longer.labels, at, longer.size(), id)
  }
}

proof fn range_is_counted<K: Ordered + Copy + Owned, V: Owned>(
  all: Entries<K, V>,
  range: Range<K>,
  size: Int,
) {
  spec wanted = all.keys[min(all.start(range), size)..min(all.end(range), size)]

  require 0 <= size <= all.size()
  decreases size

  claim all.keys[..size].filter(key => range.has(key)) == wanted
  claim all.keys[..size].count(key => range.has(key)) == wanted.size

  range_divides(all, range)
  if size > 0 { range_is_counted(all, range, size - 1) }
}

// What the keys with the same label as the entry at `at` come to, among the first `size`.
proof fn keys_with_label<K: Key + Ordered + Copy + Owned, L: Key + Copy + Owned, V: Owned>(
  map: LabelMap<K, L, V>,
  range: Range<K>,
  at: Int,
  size: Int,
) {
  spec all = map.entries.all
  spec id = all.labels[at]
  spec start = all.start(range)
  spec end = max(min(all.end(range), size), start)
  spec keys =
    all.keys[..size].filter(key => range.has(key) and map.label_at(key) == all.values[at].label)

  require 0 <= at < all.size(), 0 <= size <= all.size()
  decreases size

  claim keys.size == all.count_in(start, end, id) and keys.last() == all.last_key_in(start, end, id)
  claim (keys.first() == all.keys[at]) == (at < end and is_first(all.labels, start, at))

  if size == 0 { return }
  last = size - 1
  keys_with_label(map, range, at, last)
  range_divides(all, range)
  keys_find_values(all)
  keys_ascend(all, at, last)
  one_more(all.labels, last, id)
  one_id_per_label(map.labels, id, all.labels[last])
}

proof fn listing_is_right<K: Key + Ordered + Copy + Owned, L: Key + Copy + Owned, V: Owned>(
  map: LabelMap<K, L, V>,
  range: Range<K>,
  found: [Summary<K, L>],
) {
  spec all = map.entries.all
  spec start = all.start(range)
  spec end = all.end(range)
  spec places = firsts(all.labels, start, end)

  require all.are_summaries(found, range, map.labels)

  claim every at, key in all.keys {
    if range.has(key) {
      any summary in found { map.label_at(key) == summary.label }
    }
  } by {
    range_divides(all, range)
    keys_find_values(all)
    label_has_first(all.labels, start, end, all.labels[at])
    prove every i, first in places {
      all.labels[first] != all.labels[at] or map.label_at(key) == found[i].label
    }
  }

  claim every i, summary in found { map.is_summary_of(range, summary) } by {
    prove summary.label == all.values[places[i]].label
    keys_with_label(map, range, places[i], all.size())
  }

  claim every j in 0..found.size {
    every i in 0..j {
      found[i].first_key < found[j].first_key and found[i].label != found[j].label
    }
  } by {
    keys_ascend(all, places[i], places[j])
    one_id_per_label(map.labels, all.labels[places[i]], all.labels[places[j]])
  }

  claim found.sum(summary => summary.count) == all.keys.count(key => range.has(key)) by {
    counts_add_up(all.labels, start, end)
    range_is_counted(all, range, all.size())
    prove every n in 0..found.size + 1 {
      found[..n].sum(summary => summary.count)
        == places[..n].sum(at => count_like(all.labels, start, end, at))
    }
  }

  firsts_differ(all.labels, start, end)
}

proof fn appearances_are_firsts<K: Key + Ordered + Copy + Owned, L: Key + Copy + Owned, V: Owned>(
  map: LabelMap<K, L, V>,
  range: Range<K>,
  size: Int,
) {
  spec all = map.entries.all

  require 0 <= size <= all.size()
  decreases size

  claim all.keys[..size].count(key => map.is_first_appearance(key, range))
    == all.firsts(range, min(size, all.end(range))).size

  if size == 0 { return }
  last = size - 1
  appearances_are_firsts(map, range, last)
  one_more_first(all.labels, all.start(range), last)
  prove map.is_first_appearance(all.keys[last], range)
      == (last < all.end(range) and is_first(all.labels, all.start(range), last)) by {
    keys_find_values(all)
    keys_with_label(map, range, last, all.size())
  }
}

proof fn firsts_are_counted<K: Key + Ordered + Copy + Owned, L: Key + Copy + Owned, V: Owned>(
  map: LabelMap<K, L, V>,
  range: Range<K>,
) {
  spec all = map.entries.all
  spec places = all.firsts(range, all.end(range))
  claim places.size == all.keys.count(key => map.is_first_appearance(key, range)) by {
    appearances_are_firsts(map, range, all.size())
  }

  claim places.size <= map.labels.size() by {
    firsts_differ(all.labels, all.start(range), all.end(range))
    no_more_ids_than_labels(map.labels, places.map(at => all.labels.get(at) else no_label))
  }
}
