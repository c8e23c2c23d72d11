#!/bin/sh
# Releases a program whose own claims rest on the package's. That proves the tree again for its types,
# and without the searches in proofs/found/, which `stet add` doesn't copy. Run this from the top folder.
set -eu

. tests/importing.sh

# Each call is under a claim. $1 is the type of the keys, and $2 and $3 are two keys.
release_with() {
  release_printing "7 (1, 1, 1) 0 true (1, 1) 0" << END
import local/distinct_labels { LabelMap, Range }

type Events = LabelMap<$1, Text, Int>

fn store(edit events: Events, key: $1) -> Int? {
  claim terminates
  claim result == 7 and events.label_at(key) == "disk"

  _ = events.put(key, "timeout", 7)
  _ = events.relabel(key, "disk")
  events.get(key)?.value
}

fn forget(edit events: Events, key: $1) {
  claim never panics
  claim events.entry_at(key) is none

  _ = events.remove(key)
}

fn correct(edit events: Events, key: $1, new_key: $1) -> Bool {
  claim terminates
  claim never panics
  claim events.size() == (old events).size()
  claim not result or events.label_at(new_key) == (old events).label_at(key)

  events.move(key, new_key)
}

fn survey(events: Events, range: Range<$1>) -> (Int, Int, Int) {
  claim terminates
  claim never panics except ["deep recursion"]
  claim result.0 <= events.size() and result.1 <= events.size()
  claim events.size() > 0 or result.2 == 0

  events.each_in(range, (_, _) => {})
  first_count = events.labels_in(range).first()?.count else 0
  (events.count_labels_in(range), events.count_entries_in(range), first_count)
}

fn archive(edit events: Events, range: Range<$1>) -> Int {
  claim terminates
  claim events.size() == (old events).size()
  claim every key: $1 { not events.is_match(key, "disk", range) }

  events.relabel_matches("disk", range, "archived")
}

fn purge(edit events: Events, range: Range<$1>) -> Int {
  claim terminates
  claim never panics
  claim events.size() == (old events).size() - result

  events.each_match("archived", range, (_, _) => {}, order: :descending, limit: 10)
  count = events.summarize_matches("archived", range)?.count else 0
  _ = events.remove_matches("archived", range)
  count
}

fn main() {
  var events = Events.new()
  value = store(edit events, $2) else 0
  counts = survey(events, Range {})
  forget(edit events, $2)
  size = events.size()
  _ = store(edit events, $2)
  is_moved = correct(edit events, $2, $3)
  followed = (archive(edit events, Range {}), purge(edit events, Range {}))
  Console.print("{value} {counts} {size} {is_moved} {followed} {events.size()}")
}
END
}

release_with Int 1400 1300
release_with Text '"14:00"' '"13:00"'
