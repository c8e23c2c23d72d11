// Corrects an entry's key, as a user of the package would.

import distinct_labels { Entry, LabelMap, Range }
import /test/support/answers { summary }
import ./helpers { Log, Ticket, entries_of, small_log, visited }

test "a moved entry is under its new key, and nothing is under the old one" {
  var log = small_log()
  expect log.move(50, 55)
  expect log.get(55) == Entry { label: "disk", value: "e" } and log.get(50) is none
  expect log.labels_in(Range.closed(40, 50)) == [summary("unknown", 40, 40, 1)]
  expect log.labels_in(Range.closed(51, 70))
    == [summary("disk", 55, 55, 1), summary("timeout", 60, 60, 1), summary("unknown", 70, 70, 1)]
}

test "moving an entry before all the others makes its label the first" {
  var log = small_log()
  expect log.move(70, 5)
  expect log.labels_in(Range {})
    == [summary("unknown", 5, 40, 2), summary("timeout", 10, 60, 3), summary("disk", 20, 80, 3)]
}

test "an entry moves past the others that have its label" {
  var log = small_log()
  expect log.move(10, 90)
  expect log.labels_in(Range {})
    == [summary("disk", 20, 80, 3), summary("timeout", 30, 90, 3), summary("unknown", 40, 70, 2)]
  expect visited(log, "timeout", Range {}, :descending) == "90 a, 60 f, 30 c"
}

test "a missing key isn't moved, a move to the same key is, and neither changes anything" {
  var log = small_log()
  expect not log.move(45, 46)
  expect not log.move(45, 45)
  expect not log.move(45, 50)
  expect log.move(30, 30)
  expect entries_of(log) == entries_of(small_log())
  expect log.labels_in(Range {}) == small_log().labels_in(Range {})
}

test "an entry isn't moved onto another, whether or not they have the same label" {
  var log = small_log()
  expect not log.move(50, each(10, 20, 60, 80))
  expect entries_of(log) == entries_of(small_log())
  expect log.labels_in(Range {}) == small_log().labels_in(Range {})
}

test "a move onto the only other entry says not moved, and leaves both as they were" {
  var log = Log.new()
  _ = log.put(10, "timeout", "a")
  _ = log.put(20, "disk", "b")
  expect not log.move(10, 20)
  expect entries_of(log)
    == [(10, Entry { label: "timeout", value: "a" }), (20, Entry { label: "disk", value: "b" })]
}

test "a label's only entry keeps it, there and back" {
  var log = small_log()
  _ = log.relabel(40, "network")
  expect log.move(40, 85)
  expect log.labels_in(Range {}) == [
    summary("timeout", 10, 60, 3),
    summary("disk", 20, 80, 3),
    summary("unknown", 70, 70, 1),
    summary("network", 85, 85, 1),
  ]

  expect not log.move(40, 86)
  expect log.move(85, 40)
  expect log.get(40) == Entry { label: "network", value: "d" }
}

test "a map's only entry moves from the least Int to the greatest" {
  (least, greatest) = (Int.min_value(), Int.max_value())
  var log = Log.new()
  expect not log.move(least, greatest)
  _ = log.put(least, "dns", "a")
  expect log.move(least, greatest)
  expect log.labels_in(Range {}) == [summary("dns", greatest, greatest, 1)]
  expect entries_of(log) == [(greatest, Entry { label: "dns", value: "a" })]
}

test "a value that can't be copied is moved, under a key that has two parts" {
  var tickets = LabelMap<(Text, Int), Text, Ticket>.new()
  for n in 0..2 {
    _ = tickets.put(("monday", n), "open", Ticket { number: 100 + n })
  }

  expect not tickets.move(("monday", 1), ("monday", 0))
  expect tickets.move(("monday", 1), ("friday", 1))
  expect tickets.get(("monday", 0))?.value.number == 100 and tickets.get(("monday", 1)) is none
  expect tickets.remove(("friday", 1))?.value.number == 101
}
