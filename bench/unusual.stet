// Times loads that aren't like the live log, so that tuning for that one doesn't slow them unseen.

import distinct_labels { LabelMap, Range }
import random

fn report(name: Str, work: fn() -> Int) {
  start = Clock.monotonic()
  checksum = work()
  Console.print(
    "{name.pad_end(36)}{(Clock.monotonic() - start).ms().with_commas().pad_start(7)} ms  {checksum}"
  )
}

fn tiny_maps() -> Int {
  var total = 0
  for n in 0..300_000 {
    var map = LabelMap<Int, Int>.new()
    for key in 0..5 { _ = map.put(key * 7 % 5, (key + n) % 3, ()) }
    total += map.labels_in(Range.closed(1, 3)).size + map.count_labels_in(Range {})
    _ = map.remove(2)
  }

  total
}

// Stores entries under these keys, queries ranges of a few hundred and then removes them all.
fn churn<K: Key + Ordered + Copy + Owned>(
  count: Int,
  label_count: Int,
  key_of: fn(Int) -> K,
) -> Int {
  var map = LabelMap<K, Int>.new(), rng = random.new(1), total = 0
  for n in 0..count { _ = map.put(key_of(n), rng.below(label_count), ()) }
  keys = List.filled_by(count, key_of).sorted()
  for _ in 0..20_000 {
    start = rng.below(count - 1000)
    range = Range.closed(keys[start], keys[start + rng.below(1000)])
    total += map.labels_in(range).sum(summary => summary.count) + map.count_labels_in(range)
  }

  for n in 0..count { _ = map.remove(key_of(n)) }
  total
}

// Each label has one unbroken run of keys, so a range has few of the map's many labels.
fn bursts() -> Int {
  var map = LabelMap<Int, Int>.new(), rng = random.new(1), total = 0
  for key in 0..1_000_000 { _ = map.put(key, key / 500, ()) }
  for _ in 0..300_000 {
    start = rng.below(1_000_000)
    total += map.labels_in(Range.closed(start, start + 2000)).size
  }

  total
}

// Lists half of a million entries that have two labels, after storing some others before them.
fn latecomers(other_labels: Int) -> Int {
  var map = LabelMap<Int, Int>.new(), total = 0
  for key in -other_labels..0 { _ = map.put(key, key, ()) }
  for key in 0..1_000_000 { _ = map.put(key, key % 2, ()) }
  for _ in 0..100_000 {
    total += map.labels_in(Range.half_open(250_000, 750_000)).size
  }

  total
}

fn main() {
  report("maps of five entries", tiny_maps)
  report("descending keys", () => churn(500_000, 20, n => -n))
  report("scattered text keys", () => churn(200_000, 20, n => "key-{n * 7919 % 200_003}"))
  report("ascending text keys", () => churn(200_000, 20, n => "key-{n.zero_pad(6)}"))
  report("5,000 labels", () => churn(500_000, 5000, n => n))
  report("a few of 2,000 labels in each range", bursts)
  report("two labels", () => latecomers(0))
  report("two labels, after 1,000 others", () => latecomers(1000))
}
