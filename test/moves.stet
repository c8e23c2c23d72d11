// Moves entries in a map of a million, checks the answers, and prints how long a move takes.

import distinct_labels { LabelMap, Range, Summary }
import random
import ./support/answers { summary, verify }
import ./support/stopwatch { report, time_of }

const entry_count = 1_000_000

fn move_disk_through_noise() {
  var log = LabelMap<Int, Text>.new()
  for n in 0..entry_count {
    _ = log.put(10 * n, if n == 7 { "disk" } else { "noise" }, ())
  }

  verify(log.move(70, 9_000_005), "the entry is moved")

  earlier = [summary("noise", 0, 9_000_000, 900_000)]
  verify(log.labels_in(Range.closed(0, 9_000_000)) == earlier, "it has left its old range")

  later = [summary("disk", 9_000_005, 9_000_005, 1), summary("noise", 9_000_010, 9_999_990, 99_999)]
  verify(log.labels_in(Range { start: :included(9_000_001) }) == later, "it's in its new range")
}

fn move_only_entry() {
  var map = LabelMap<Int, Int>.new()
  for n in 0..entry_count { _ = map.put(n, n, ()) }
  for n in 0..entry_count - 1 { _ = map.remove(n) }

  // These take about a hundredth of a second.
  moving = time_of(
    () => for key in 999_999..1_099_999 {
      verify(map.move(key, key + 1), "the only entry is moved")
    }
  )

  verify(moving < 1s, "its moves don't pay for labels that have gone")

  left = Summary { label: 999_999, first_key: 1_099_999, last_key: 1_099_999, count: 1 }
  verify(map.labels_in(Range {}) == [left], "it's at its last key")
}

// Each entry moves once, in random order, from an even key to a random odd one. Its value is the
// key that it should end up with.
fn measure(label_count: Int) {
  Console.print("{label_count.with_commas()} labels")
  var rng = random.new(1), order = List.filled_by(entry_count, n => n)
  rng.shuffle(edit order)
  var map = LabelMap<Int, Int, Int>.new(), new_keys = List.filled_by(entry_count, n => 2 * n + 1)
  rng.shuffle(edit new_keys)
  for n, new_key in new_keys { _ = map.put(2 * n, new_key / 2 % label_count, new_key) }
  moves = order.map(n => (2 * n, new_keys[n]))

  _ = report(
    "move",
    calls: entry_count,
    work: () => for (key, new_key) in moves {
      verify(map.move(key, new_key), "each entry is moved")
    },
  )

  verify(map.size() == entry_count, "no entry is lost")
  map.each_in(Range {}, (key, entry) => {
    verify(entry.value == key and entry.label == key / 2 % label_count, "each is at its new key")
  })
}

fn main() {
  move_disk_through_noise()
  move_only_entry()
  measure(6)
  measure(300)
  measure(entry_count)
}
