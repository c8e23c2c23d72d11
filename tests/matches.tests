// Follows one label through a range, as a user of the package would.

import distinct_labels { Entry, LabelMap, Order, Range }
import /test/support/answers { summary }
import ./helpers { Log, Stopped, Ticket, entries_of, small_log, visited }

test "a label is summarized by its matches alone" {
  log = small_log()
  expect log.summarize_matches("disk", Range {}) == summary("disk", 20, 80, 3)
  expect log.summarize_matches("timeout", Range { start: :excluded(10), end: :excluded(60) })
    == summary("timeout", 30, 30, 1)
}

test "a label that has no matches has no summary" {
  log = small_log()
  expect log.summarize_matches("disk", Range.closed(21, 49)) is none
  expect log.summarize_matches("disk", Range.closed(80, 20)) is none
  expect log.summarize_matches("network", Range {}) is none
  expect Log.new().summarize_matches("disk", Range {}) is none
}

test "a visit shows every match in ascending order, unless it's asked otherwise" {
  var shown = List<Text>()
  small_log().each_match("disk", Range.closed(20, 80), (key, entry) => {
    shown.push("{key} {entry.label} {entry.value}")
  })

  expect shown == ["20 disk b", "50 disk e", "80 disk h"]
}

test "a limit counts from the end where the visit starts" {
  log = small_log()
  expect visited(log, "disk", Range {}, :ascending, 2) == "20 b, 50 e"
  expect visited(log, "disk", Range {}, :descending, 2) == "80 h, 50 e"
  expect visited(log, "disk", Range { end: :excluded(50) }, :descending, 2) == "20 b"
  expect visited(log, "disk", Range {}, :descending, Int.max_value()) == "80 h, 50 e, 20 b"
}

test "a limit of 0 or less, a backward range and an unknown label visit nothing" {
  (log, order) = (small_log(), each(Order.all))
  expect visited(log, "disk", Range {}, order, each(0, -1, Int.min_value())) == ""
  expect visited(log, "disk", Range.closed(80, 20), order) == ""
  expect visited(log, "network", Range {}, order) == ""
}

fn visit_until_30(edit shown: List<Text>, limit: Int?) {
  small_log().each_match("timeout", Range {}, (key, entry) => {
    shown.push("{key} {entry.value}")
    if key == 30 { fail Stopped { key } }
  }, :descending, limit)
}

test "a visit of matches stops at its first failure, unless its limit comes first" {
  var shown = List<Text>()
  expect visit_until_30(edit shown, none) fails Stopped { key: 30 }
  expect shown == ["60 f", "30 c"]

  shown.clear()
  visit_until_30(edit shown, 1)
  expect shown == ["60 f"]
}

test "matches that are given a label in use become one label with its entries" {
  var log = small_log()
  expect log.relabel_matches("unknown", Range { end: :included(60) }, "disk") == 1
  expect log.get(40) == Entry { label: "disk", value: "d" }
  expect log.labels_in(Range {})
    == [summary("timeout", 10, 60, 3), summary("disk", 20, 80, 4), summary("unknown", 70, 70, 1)]
  expect log.labels_in(Range.closed(30, 70))
    == [summary("timeout", 30, 60, 2), summary("disk", 40, 50, 2), summary("unknown", 70, 70, 1)]
}

test "relabeling changes nothing if the label is the same or has no matches" {
  var log = small_log()
  expect log.relabel_matches("disk", Range { start: :included(50) }, "disk") == 2
  expect log.relabel_matches("disk", Range.closed(60, 70), "network") == 0
  expect log.relabel_matches("disk", Range.closed(80, 20), "network") == 0
  expect log.relabel_matches("network", Range {}, "network") == 0
  expect entries_of(log) == entries_of(small_log()) and log.count_labels_in(Range {}) == 3

  expect log.relabel_matches("disk", Range {}, "storage") == 3
  expect log.labels_in(Range {})
    == [summary("timeout", 10, 60, 3), summary("storage", 20, 80, 3), summary("unknown", 40, 70, 2)]
}

test "removing matches leaves the label's other entries, until it has none" {
  var log = small_log()
  expect log.remove_matches("timeout", Range { end: :excluded(60) }) == 2 and log.size() == 6
  expect log.labels_in(Range {})
    == [summary("disk", 20, 80, 3), summary("unknown", 40, 70, 2), summary("timeout", 60, 60, 1)]
  expect log.remove_matches("timeout", Range {}) == 1 and log.count_labels_in(Range {}) == 2
  expect log.remove_matches("timeout", Range {}) == 0
}

test "removing changes nothing if there are no matches" {
  var log = small_log()
  expect log.remove_matches("disk", each(Range.closed(21, 49), Range.closed(80, 20))) == 0
  expect log.remove_matches("network", Range {}) == 0
  expect entries_of(log) == entries_of(small_log())
}

test "removing matches can empty a map, whose keys may be the least and greatest Ints" {
  var log = Log.new()
  for key in [Int.min_value(), Int.max_value()] { _ = log.put(key, "disk", "") }
  for key in 0..1000 { _ = log.put(key, "disk", "") }
  expect log.remove_matches("disk", Range {}) == 1002 and log.size() == 0
  expect log.put(5, "dns", "") is none and log.labels_in(Range {}) == [summary("dns", 5, 5, 1)]
}

test "matches whose values can't be copied are relabeled, lent and removed" {
  var tickets = LabelMap<Int, Text, Ticket>.new(), numbers = List<Int>()
  for key in 0..4 { _ = tickets.put(key, "open", Ticket { number: 100 + key }) }
  expect tickets.relabel_matches("open", Range.closed(1, 2), "closed") == 2
  tickets.each_match("closed", Range {}, (_, entry) => numbers.push(entry.value.number))
  expect numbers == [101, 102]
  expect tickets.remove_matches("open", Range {}) == 2 and tickets.size() == 2
}
