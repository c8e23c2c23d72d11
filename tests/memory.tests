// Checks that a long key costs only a few copies of itself, and that an emptied map holds nothing.
// test/memory.sh measures `edit_around`, and test/emptied_memory.sh measures `keep_emptied`.

import distinct_labels { LabelMap, Range, Summary }
import random
import sim

test "storing a long key under a rare label takes only a few copies of it" {
  var requests = LabelMap<Text, Text>.new()
  for n in 0..1000 { _ = requests.put("/admin/{n}", "error-{n}", ()) }
  for n in 0..10_000 { _ = requests.put("/cart/{n.zero_pad(5)}", "error-0", ()) }

  url = "/search?q=" + "x".repeat(100_000)
  expect sim.bytes_allocated(() => _ = requests.put(url, "too long", ())) <= 10 * url.size
}

// Where the labels are: each is everywhere, each has one run of keys, or one has all but the first
// few keys.
type Layout = mixed | runs | skewed

fn Layout.label_of(self, n: Int, size: Int, label_count: Int) -> Int {
  match self {
    :mixed => n % label_count
    :runs => n * label_count / size
    :skewed => if n < label_count { n } else { 0 }
  }
}

// Makes random edits to a map in which one key has this much padding, and returns the map's size.
// The padding changes neither the edits nor the order of the keys.
fn edit_around(size: Int, label_count: Int, layout: Layout, padding: Int) -> Int {
  var map = LabelMap<Text, Int>.new(), rng = random.new(label_count + Int(layout))
  for n in 0..size {
    _ = map.put(n.zero_pad(6), layout.label_of(n, size, label_count), ())
  }

  // It's an early key, so that most of the others can link to it.
  padded = rng.below(size / 4).zero_pad(6) + "x".repeat(padding)
  for _ in 0..size / 1000 {
    label = rng.below(label_count + 1)
    _ = map.put(padded, label, ())

    // Some others have its label for a moment.
    for _ in 0..10 {
      key = rng.below(size).zero_pad(6)
      was = map.relabel(key, label) else panic("each of these keys is stored")
      if rng.chance(0.5) { _ = map.remove(key) }
      _ = map.put(key, was, ())
    }

    if rng.chance(0.5) { _ = map.remove(padded) }
  }

  _ = map.remove(padded)
  map.size()
}

test "the edits around a long key leave the other keys in place" {
  expect edit_around(2000, each(2, 1000), each(Layout.all), 100) == 2000
}

// How a map's entries are removed: by key in some order, by label, or by one label they all get.
type Emptying = oldest_first | newest_first | scattered | by_label | relabeled

fn emptied(size: Int, label_count: Int, emptying: Emptying) -> LabelMap<Text, Text, Text> {
  var map = LabelMap<Text, Text, Text>.new()
  for n in 0..size {
    _ = map.put(n.zero_pad(6), "label {n % label_count}", "value {n}")
  }

  for n in 0..size {
    match emptying {
      :oldest_first => _ = map.remove(n.zero_pad(6))
      :newest_first => _ = map.remove((size - 1 - n).zero_pad(6))
      :scattered => _ = map.remove((n * 7919 % size).zero_pad(6))
      :by_label => _ = map.remove_matches("label {n}", Range {})
      :relabeled => _ = map.relabel_matches("label {n}", Range {}, "done")
    }
  }

  _ = map.remove_matches("done", Range {})
  map
}

// Fills and empties this many maps, one after another, and keeps them all. Returns their total
// size.
fn keep_emptied(count: Int, size: Int, label_count: Int, emptying: Emptying) -> Int {
  List.filled_by(count, _ => emptied(size, label_count, emptying)).sum(map => map.size())
}

test "each way of emptying a map leaves no entry" {
  expect keep_emptied(2, 600, each(1, 600), each(Emptying.all)) == 0
}

test "an emptied map lists just what's stored in it afterward" {
  var map = emptied(1500, 1500, each(Emptying.all))
  expect map.labels_in(Range {}) == []
  for (key, label) in [("5", "label 1499"), ("3", "label 7"), ("9", "label 1499")] {
    _ = map.put(key, label, "")
  }

  expect map.labels_in(Range {}) == [
    Summary<Text, Text> { label: "label 7", first_key: "3", last_key: "3", count: 1 },
    Summary<Text, Text> { label: "label 1499", first_key: "5", last_key: "9", count: 2 },
  ]

  expect map.summarize_matches("label 0", Range {}) is none
}
