// Makes several kinds of edit in a row, as a user would, and lists what's left.

import distinct_labels { Entry, LabelMap, Range, Summary }
import /test/support/answers { summary }
import ./helpers { small_log, visited }

// Each summary's label, first key, last key and count.
fn listing<K: Key + Ordered + Copy + Owned, L: Key + Copy + Owned>(
  map: LabelMap<K, L>,
  range: Range<K>,
) -> List<(L, K, K, Int)> {
  map.labels_in(range).map(each => (each.label, each.first_key, each.last_key, each.count))
}

test "emptying and refilling a copy leaves the original alone" {
  log = small_log()
  var other = copy log
  expect other.remove_matches("timeout", Range {}) == 3
  expect other.remove_matches("disk", Range {}) == 3
  expect other.remove_matches("unknown", Range {}) == 2
  expect other.size() == 0 and not other.move(10, 15)
  _ = other.put(5, "disk", "")
  expect other.labels_in(Range {}) == [summary("disk", 5, 5, 1)]
  expect log.labels_in(Range {})
    == [summary("timeout", 10, 60, 3), summary("disk", 20, 80, 3), summary("unknown", 40, 70, 2)]
}

test "storing the first key again under another label changes the order of the labels" {
  var log = small_log()
  expect log.put(10, "unknown", "z") == Entry { label: "timeout", value: "a" } and log.size() == 8
  expect log.labels_in(Range {})
    == [summary("unknown", 10, 70, 3), summary("disk", 20, 80, 3), summary("timeout", 30, 60, 2)]
}

test "a moved entry is relabeled, visited and removed as a match at its new key" {
  var log = small_log()
  expect log.move(20, 65)
  expect log.relabel_matches("disk", Range.closed(60, 70), "timeout") == 1
  expect visited(log, "timeout", Range {}, :descending, 2) == "65 b, 60 f"
  expect log.remove_matches("timeout", Range { start: :excluded(60) }) == 1
  expect log.labels_in(Range {})
    == [summary("timeout", 10, 60, 3), summary("unknown", 40, 70, 2), summary("disk", 50, 80, 2)]
}

test "a label that's none is listed like any other, and isn't mistaken for a missing key" {
  var map = LabelMap<Int, Text?>.new()
  _ = map.put(1, none, ())
  _ = map.put(2, "disk", ())
  _ = map.put(3, none, ())
  expect listing(map, Range {}) == [(none, 1, 3, 2), ("disk", 2, 2, 1)]
  expect map.relabel(1, "disk") is some(old_label) and old_label is none
  expect map.relabel(9, "disk") is none
  expect listing(map, Range {}) == [("disk", 1, 2, 2), (none, 3, 3, 1)]
}

test "keys can be lists, and the empty one is the least" {
  var map = LabelMap<List<Text>, Text>.new()
  _ = map.put(["b"], "ann", ())
  _ = map.put(["a", "b"], "bo", ())
  _ = map.put([], "bo", ())
  _ = map.put(["a"], "ann", ())
  expect listing(map, Range<List<Text>> { end: :excluded(["b"]) })
    == [("bo", [], ["a", "b"], 2), ("ann", ["a"], ["a"], 1)]
}

test "matches are relabeled between a map's first 1,024 labels and its later ones" {
  var map = LabelMap<Int, Int>.new()
  for key in 0..1100 { _ = map.put(key, key, ()) }
  expect map.relabel_matches(1050, Range {}, 3) == 1
  expect map.relabel_matches(5, Range {}, 1099) == 1
  expect map.count_labels_in(Range {}) == 1098
  expect listing(map, Range { start: :included(3) }).first_items(3)
    == [(3, 3, 1050, 2), (4, 4, 4, 1), (1099, 5, 1099, 2)]
}
