#!/bin/sh
# Releases a program that may only panic explicitly, and that keeps every count that the
# map gives out in a type from 0 to 2^48. So it may add them up too.
set -eu

. test/support/importing.sh

release_printing "(1, 1, 1, 1, 1) (1, 1)" << 'END'
must only panic explicitly

import local/distinct_labels { LabelMap, Range }

type Events = LabelMap<Int, Text>
type Count = Int where 0 <= it <= 1 << 48

fn counts(events: Events, range: Range<Int>) -> (Count, Count, Count, Count, Count) {
  var listed: Count = 0
  for each in events.labels_in(range) { listed = each.count }
  (
    events.size(),
    events.count_entries_in(range),
    events.count_labels_in(range),
    listed,
    events.summarize_matches("disk", range)?.count else 0,
  )
}

fn edits(edit events: Events, range: Range<Int>) -> (Count, Count) {
  relabeled = events.relabel_matches("disk", range, "archived")
  (relabeled, events.remove_matches("archived", range))
}

fn main() {
  var events = Events.new()
  _ = events.put(1, "disk", ())
  Console.print("{counts(events, Range {})} {edits(edit events, Range {})}")
}
END
