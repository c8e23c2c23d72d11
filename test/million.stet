// Runs a million entries through each call, and prints how long a call takes. It checks the answers
// against a plain scan, and that listing a few labels is far quicker than reading their entries.
// The keys come in ascending order, as a log's do, or in random order with the argument "shuffled".

import distinct_labels { LabelMap, Range, Summary }
import random
import ./support/answers { verify }
import ./support/stopwatch { print_time, report, time_of }

const entry_count = 1_000_000
const query_count = 5

// The plain version. Each key is a position in `labels`.
fn scan(labels: [Int], start: Int, end: Int) -> List<Summary<Int, Int>> {
  var seen = Map<Int, Summary<Int, Int>>()
  for key in start..end {
    label = labels[key]
    unseen = Summary { label, first_key: key, last_key: key, count: 0 }
    edit summary = seen.get_or_insert(label, unseen)
    summary.last_key = key
    summary.count += 1
  }

  seen.values()
}

// Queries ranges of half the keys. It keeps the best times, which a busy machine affects least.
fn query(map: LabelMap<Int, Int>, labels: [Int], label_count: Int) {
  var listing = 1h, counting = 1h, scanning = 1h
  for n in 0..query_count {
    start = n * 99_991
    end = start + entry_count / 2
    range = Range.half_open(start, end)
    var listed = List<Summary<Int, Int>>(), scanned = List<Summary<Int, Int>>(), counted = 0
    counting = min(counting, time_of(() => counted = map.count_labels_in(range)))
    listing = min(listing, time_of(() => listed = map.labels_in(range)))
    scanning = min(scanning, time_of(() => scanned = scan(labels, start, end)))
    verify(listed == scanned and counted == scanned.size, "a query agrees with a scan")
    verify(map.count_entries_in(range) == end - start, "a range has an entry for each key")
  }

  print_time("labels_in", listing)
  print_time("count_labels_in", counting)
  print_time("a plain scan", scanning)
  if label_count < 10 {
    verify(max(listing, counting) * 20 < scanning, "repeats are skipped")
  }
}

fn measure(label_count: Int, is_shuffled: Bool) {
  order = if is_shuffled { "random" } else { "ascending" }
  Console.print("{label_count.with_commas()} labels, keys in {order} order")
  var rng = random.new(1), keys = List.filled_by(entry_count, key => key)
  if is_shuffled { rng.shuffle(edit keys) }

  var map = LabelMap<Int, Int>.new()
  _ = report("put", () => for key in keys { _ = map.put(key, key % label_count, ()) }, entry_count)

  labels = List.filled_by(entry_count, _ => rng.below(label_count))
  _ = report("relabel", () => for key in keys { _ = map.relabel(key, labels[key]) }, entry_count)

  query(map, labels, label_count)

  _ = report("remove", () => for key in keys { _ = map.remove(key) }, entry_count)
  verify(map.size() == 0 and map.labels_in(Range {}).is_empty(), "nothing is left")
}

fn main() {
  is_shuffled = Env.args() is ["shuffled"]
  measure(6, is_shuffled)
  measure(300, is_shuffled)
  measure(entry_count, is_shuffled)
}
