#!/bin/sh
# Releases small programs that have a claim or a `must` line, each as a new user would. Most take a
# minute, since they prove the tree again for their types. Run this from the top folder.
set -eu

. test/support/importing.sh

# A claim that rests on `remove`'s. $1 declares Events, $2 is a key and $3 is a value.
release_removal() {
  release_printing 0 << END
import local/distinct_labels { LabelMap }

$1

fn forget(edit events: Events) {
  claim never panics
  claim events.size() <= (old events).size()

  _ = events.remove($2)
}

fn main() {
  var events = Events.new()
  _ = events.put($2, "disk", $3)
  forget(edit events)
  Console.print("{events.size()}")
}
END
}

# A claim that isn't about the map. $1 declares Events, and $2 is a value.
release_recording() {
  release_printing true << END
import local/distinct_labels { LabelMap }

$1

fn record(edit events: Events, time: Int) -> Bool {
  claim result == (time >= 0)

  if time < 0 { return false }
  _ = events.put(time, "disk", $2)
  true
}

fn main() {
  var events = Events.new()
  Console.print("{record(edit events, 1)}")
}
END
}

# A sum that has to be proved not to overflow. $1 is the call that it adds one to.
release_one_more() {
  release_printing 2 << END
must only panic explicitly

import local/distinct_labels { LabelMap, Range }

fn one_more(events: LabelMap<Int, Text>) -> Int { events.$1 + 1 }

fn main() {
  var events = LabelMap<Int, Text>.new()
  _ = events.put(1, "disk", ())
  Console.print("{one_more(events)}")
}
END
}

# What README.md says to write in place of `must not panic`, and for a label of a recursive type.
release_without_panics() {
  release_printing "1 1" << 'END'
must only panic explicitly

import local/distinct_labels { LabelMap, Range }

type Route = direct(Text) | via(Text, Route)
type Events = LabelMap<Int, Route>

fn count(events: Events) -> Int {
  claim never panics

  events.count_entries_in(Range {})
}

fn purge(edit events: Events, route: Route) -> Int {
  claim never panics except ["deep values"]

  events.remove_matches(route, Range {})
}

fn main() {
  var events = Events.new()
  _ = events.put(1, :direct("a"), ())
  Console.print("{count(events)} {purge(edit events, :direct("a"))}")
}
END
}

release_removal "$stamp_type

type Events = LabelMap<Stamp, Text>" 'Stamp { time: 1, host: "a" }' '()'
release_removal 'type Events = LabelMap<Int, Text, Set<Int>>' 1 'Set()'
release_removal 'type Events = LabelMap<Moment, Text>' 'Moment.from_ms(5)' '()'

release_recording 'type Events = LabelMap<Int, Text, Map<Text, Text>>' 'Map()'
release_recording "$title_type
type Events = LabelMap<Int, Title>" '()'

release_one_more 'size()'
release_one_more 'count_entries_in(Range {})'
release_one_more 'count_labels_in(Range {})'

release_without_panics
