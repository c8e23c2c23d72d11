// Follows one label through a million entries, and prints how long each call takes. It checks the
// answers, and that a few matches are found far more quickly than the range's entries are read.

import distinct_labels { LabelMap, Order, Range, Summary }
import ./support/answers { summary, verify }
import ./support/stopwatch { report }

const entry_count = 1_000_000

// A query is timed this many times. An edit can only be timed once.
const tries = 5

fn follow_disk_through_noise() {
  var log = LabelMap<Int, Text>.new(), newest = List<Int>()
  for key in 0..entry_count {
    _ = log.put(key, if key % 50_000 == 7 { "disk" } else { "noise" }, ())
  }

  found = log.summarize_matches("disk", Range.half_open(8, 950_007))
  verify(found == summary("disk", 50_007, 900_007, 18), "a rare label is summarized")

  so_far = Range<Int> { end: :included(950_008) }
  log.each_match("noise", so_far, (key, _) => newest.push(key), order: :descending, limit: 3)
  verify(newest == [950_008, 950_006, 950_005], "the newest matches are visited")

  removed = log.remove_matches("noise", Range.half_open(100_000, 900_000))
  verify(removed == 799_984 and log.size() == 200_016, "the matches are removed")
  left = [summary("noise", 99_999, 900_000, 2), summary("disk", 100_007, 850_007, 16)]
  verify(log.labels_in(Range.closed(99_999, 900_000)) == left, "the other entries are left")
}

// The labels take turns. It follows the last of them through the middle of the keys.
fn measure(label_count: Int) {
  Console.print("{label_count.with_commas()} labels")
  var map = LabelMap<Int, Int>.new()
  for key in 0..entry_count { _ = map.put(key, key % label_count, ()) }
  (label, range) = (label_count - 1, Range.half_open(1000, entry_count - 1000))

  var keys = List<Int>()
  scanning = report("a scan", tries: tries, work: () => {
    keys.clear()
    map.each_in(range, (key, entry) => if entry.label == label { keys.push(key) })
  })

  expected = Summary { label, first_key: keys[0], last_key: keys[keys.size - 1], count: keys.size }
  summarizing = report(
    "summarize",
    calls: 10,
    tries: tries,
    work: () => for _ in 0..10 {
      verify(map.summarize_matches(label, range) == expected, "a summary agrees with a scan")
    },
  )

  verify(summarizing * 2 < scanning, "summarizing skips the entries")

  for order in Order.all {
    in_order = if order == :ascending { copy keys } else { keys.reversed() }
    visiting = report(
      "visit ten, {order}",
      calls: 10,
      tries: tries,
      work: () => for _ in 0..10 { visit(map, label, range, order, in_order.first_items(10)) },
    )

    verify(visiting * 2 < scanning, "a visit skips the other entries")
    _ = report(
      "visit each, {order}",
      () => visit(map, label, range, order, in_order),
      calls: keys.size,
      tries: tries,
    )
  }

  _ = report("relabel each", calls: keys.size, work: () => {
    verify(map.relabel_matches(label, range, -1) == keys.size, "the matches are relabeled")
  })

  verify(map.summarize_matches(-1, Range {}) == Summary { ..expected, label: -1 }, "no other is")
  _ = report("remove each", calls: keys.size, work: () => {
    verify(map.remove_matches(-1, Range {}) == keys.size, "the matches are removed")
  })

  verify(map.size() == entry_count - keys.size, "no other entry is removed")
}

fn visit(map: LabelMap<Int, Int>, label: Int, range: Range<Int>, order: Order, keys: [Int]) {
  var done = 0
  map.each_match(label, range, (key, _) => {
    verify(key == keys[done], "a visit agrees with a scan")
    done += 1
  }, order, keys.size)

  verify(done == keys.size, "each match is visited")
}

fn main() {
  follow_disk_through_noise()
  for label_count in [1, 6, 300, 5000, 100_000] { measure(label_count) }
}
