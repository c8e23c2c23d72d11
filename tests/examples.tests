// These tests see only what a user of the package does.

import distinct_labels { Entry, LabelMap, Range, Summary }
import ./helpers { Stopped, Ticket }

test "an entry is stored, replaced, relabeled and removed" {
  var log = LabelMap<Int, Text, Text>.new()
  expect log.put(5, "dns", "no such host") is none
  expect log.put(5, "disk", "out of space") == Entry { label: "dns", value: "no such host" }
  expect log.relabel(5, "quota") == "disk"
  expect log.get(5) == Entry { label: "quota", value: "out of space" } and log.size() == 1
  expect log.remove(5) == Entry { label: "quota", value: "out of space" }
  expect log.get(5) is none and log.size() == 0
}

test "removing or relabeling a missing key changes nothing" {
  var log = LabelMap<Int, Text>.new()
  _ = log.put(5, "dns", ())
  expect log.remove(6) is none and log.relabel(6, "disk") is none
  expect log.size() == 1 and log.get(6) is none and log.get(5)?.label == "dns"
}

test "a visit stops at its first failure" {
  var log = LabelMap<Int, Text>.new()
  for key in 0..10 { _ = log.put(key, "dns", ()) }
  expect log.each_in(Range {}, (key, _) => if key > 3 { fail Stopped { key } }) fails Stopped {
    key: 4,
  }
}

// Gives each word's position as its key.
fn log_of(words: Str) -> LabelMap<Int, Text> {
  var log = LabelMap<Int, Text>.new()
  for key, word in words.words().list() { _ = log.put(key, word, ()) }
  log
}

fn report<K: Shown>(summaries: [Summary<K, Text>]) -> Text {
  summaries.map(each => "{each.label} {each.first_key}-{each.last_key} x{each.count}").join(", ")
}

test "labels are ordered and counted by what's in the range, and not by the whole map" {
  log = log_of("dns disk dns tls disk dns tls")
  expect report(log.labels_in(Range {})) == "dns 0-5 x3, disk 1-4 x2, tls 3-6 x2"
  expect report(log.labels_in(Range.half_open(3, 6))) == "tls 3-3 x1, disk 4-4 x1, dns 5-5 x1"
  expect log.count_labels_in(Range.closed(0, 2)) == 2
}

test "a label that's on both sides of a range but not in it isn't reported" {
  expect report(log_of("dns disk disk dns").labels_in(Range.closed(1, 2))) == "disk 1-2 x2"
}

test "when a label's first entry goes, its next one takes over" {
  var log = log_of("dns disk dns disk")
  _ = log.remove(0)
  expect report(log.labels_in(Range {})) == "disk 1-3 x2, dns 2-2 x1"
  _ = log.relabel(1, "dns")
  expect report(log.labels_in(Range {})) == "dns 1-2 x2, disk 3-3 x1"
}

test "an empty map, an empty range and a backward range have no labels" {
  expect log_of("").labels_in(Range {}) == []
  log = log_of("dns disk dns")
  range = each(Range.half_open(1, 1), Range.closed(2, 0), Range.closed(3, 9))
  expect log.labels_in(range) == []
  expect log.count_labels_in(range) == 0 and log.count_entries_in(range) == 0
}

test "the least and greatest Ints are keys like any other" {
  least = Int.min_value()
  greatest = Int.max_value()
  var log = LabelMap<Int, Text>.new()
  for key in [greatest, least] { _ = log.put(key, "dns", ()) }
  expect report(log.labels_in(Range.closed(least, greatest))) == "dns {least}-{greatest} x2"
  expect report(log.labels_in(Range { start: :excluded(least) })) == "dns {greatest}-{greatest} x1"
}

test "keys can be texts" {
  var files = LabelMap<Text, Text>.new()
  for (path, owner) in [("b/y", "bo"), ("a/x", "bo"), ("b/z", "ann"), ("b/x", "ann"), ("c", "cy")] {
    _ = files.put(path, owner, ())
  }

  expect report(files.labels_in(Range<Text>.half_open("b/", "b0")))
    == "ann b/x-b/z x2, bo b/y-b/y x1"
}

test "events at the same time are kept apart by a second part of the key" {
  var log = LabelMap<(Int, Int), Text>.new()
  for sequence, (time, label) in [(7, "dns"), (7, "dns"), (8, "tls")] {
    _ = log.put((time, sequence), label, ())
  }

  expect report(log.labels_in(Range.half_open((7, 0), (8, 0)))) == "dns (7, 0)-(7, 1) x2"
}

test "editing a copy leaves the original alone" {
  log = log_of("dns disk")
  var other = copy log
  _ = other.relabel(0, "disk")
  expect log.count_labels_in(Range {}) == 2 and other.count_labels_in(Range {}) == 1
}

// This only compiles if `get` lends the stored entry.
fn label_of(tickets: LabelMap<Int, Text, Ticket>, key: Int) -> Str? { tickets.get(key)?.label }

test "a value that can't be copied is stored, lent and given back" {
  var tickets = LabelMap<Int, Text, Ticket>.new(), visited = List<Int>()
  _ = tickets.put(1, "open", Ticket { number: 7 })
  expect tickets.relabel(1, "closed") == "open" and label_of(tickets, 1) == "closed"
  tickets.each_in(Range {}, (_, entry) => visited.push(entry.value.number))
  expect visited == [7] and tickets.remove(1)?.value.number == 7
}
