#!/bin/sh
# Releases a program whose own claims rest on the package's. That proves the tree again for its types,
# and without the searches in proofs/found/, which `stet add` doesn't copy. A proof that only just
# passes for one type can fail for another, so this tries many. Run it from the top folder.
#
# Each type of key takes a few minutes. To try just one, name it, as in `slow/importer_claims.sh Int`.
set -eu

. test/support/importing.sh

only=${1:-}

# Each call is under a claim. $1, $3 and $5 are the types of the keys, the labels and the values, and
# each is followed by samples: two keys, two labels and one value.
release_with() {
  if [ -n "$only" ] && [ "$only" != "$1" ]; then return; fi
  echo "LabelMap<$1, $3, $5>"
  release_printing "true (1, 1, 1) 0 true (1, 1) 0" << END
import local/distinct_labels { LabelMap, Range }

$types

type Time = $1
type Label = $3
type Value = $5
type Events = LabelMap<Time, Label, Value>

fn store(edit events: Events, key: Time, first: Label, label: Label, take value: Value) -> Label? {
  claim terminates
  claim result == some(label) and events.label_at(key) == some(label)
  claim events.entry_at(key) is some(entry) and identical(entry.value, old value)

  _ = events.put(key, first, value)
  _ = events.relabel(key, label)
  some((try events.get(key)).label)
}

fn forget(edit events: Events, key: Time) {
  claim never panics
  claim events.entry_at(key) is none

  _ = events.remove(key)
}

fn correct(edit events: Events, key: Time, new_key: Time) -> Bool {
  claim terminates
  claim never panics
  claim events.size() == (old events).size()
  claim not result or events.label_at(new_key) == (old events).label_at(key)

  events.move(key, new_key)
}

fn survey(events: Events, range: Range<Time>) -> (Int, Int, Int) {
  claim terminates
  claim never panics except ["deep recursion"]
  claim result.0 <= events.size() and result.1 <= events.size()
  claim events.size() > 0 or result.2 == 0

  events.each_in(range, (_, _) => {})
  first_count = events.labels_in(range).first()?.count else 0
  (events.count_labels_in(range), events.count_entries_in(range), first_count)
}

fn archive(edit events: Events, range: Range<Time>, label: Label, new_label: Label) -> Int {
  claim terminates
  claim events.size() == (old events).size()
  claim label == new_label or every key: Time { not events.is_match(key, label, range) }

  events.relabel_matches(label, range, new_label)
}

fn purge(edit events: Events, range: Range<Time>, label: Label) -> Int {
  claim terminates
  claim never panics
  claim events.size() == (old events).size() - result

  events.each_match(label, range, (_, _) => {}, order: :descending, limit: 10)
  count = events.summarize_matches(label, range)?.count else 0
  _ = events.remove_matches(label, range)
  count
}

fn main() {
  keys: (Time, Time) = ($2)
  labels: (Label, Label) = ($4)
  var events = Events.new()
  is_stored = store(edit events, keys.0, labels.1, labels.0, $6) == some(labels.0)
  counts = survey(events, Range {})
  forget(edit events, keys.0)
  size = events.size()
  _ = store(edit events, keys.0, labels.1, labels.0, $6)
  is_moved = correct(edit events, keys.0, keys.1)
  archived = archive(edit events, Range {}, labels.0, labels.1)
  followed = (archived, purge(edit events, Range {}, labels.1))
  Console.print("{is_stored} {counts} {size} {is_moved} {followed} {events.size()}")
}
END
}

release_with Moment 'Moment.from_ms(5), Moment.from_ms(4)' Title '"disk", "dns"' 'Map<Text, Text>' 'Map()'
release_with Int '1400, 1300' Text '"disk", "dns"' Int 7
release_with Text '"14:00", "13:00"' Text '"disk", "dns"' Int 7
release_with Stamp 'Stamp { time: 1, host: "a" }, Stamp { time: 1, host: "b" }' \
  Cause ':code(80), :message("disk")' 'Set<Int>' 'Set()'
release_with u32 '14, 13' Color ':red, :blue' Ticket 'Ticket { number: 7 }'
release_with '(Duration, Title)' '(1s, "a"), (2s, "a")' 'Text?' '"disk", none' F64 0.5
release_with 'List<Text>' '["a"], ["a", "b"]' Stamp \
  'Stamp { time: 1, host: "a" }, Stamp { time: 2, host: "a" }' '()' '()'
release_with '[Int; 2]' '[1, 2], [1, 3]' 'List<Text>' '["a"], ["b"]' 'LabelMap<Int, Text>' 'LabelMap.new()'
