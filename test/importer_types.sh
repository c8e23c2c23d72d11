#!/bin/sh
# Proves an importer's claim about a new map, with every sort of type as its key, label and value. If
# Stet can't make the map's proof-only values for some type, it proves no claim that touches the map.
# slow/importer_claims.sh proves claims about all the calls, for fewer types.
set -eu

. test/support/importing.sh

# Each line has the types of a key, a label and a value.
maps='u8, Bool, F64
i128, Color, Map<Text, Text>
Char, Title, Set<Int>
(), Port, Deque<Title>
Moment, Text?, Request
Usd, Cause, Ticket
Host, Route, Filter
UserId, Stamp, LabelMap<Stamp, Title>
Stamp, UserId, Route
Span, Version, Host
Version, Span?, Span
(Duration, Title), List<Host>, Version
List<Stamp>, Box<Stamp>, Frozen<Request>
[u8; 4], Frozen<Text>, Ticket?'

new_importer << END
import local/distinct_labels { LabelMap }

$types

$(echo "$maps" | awk '
  { print "fn new_map_" NR "() -> LabelMap<" $0 "> {" }
  { print "  claim result.size() == 0\n\n  LabelMap.new()\n}\n" }
  END {
    print "fn main() {"
    for (n = 1; n <= NR; n++) print "  _ = new_map_" n "()"
    print "}"
  }')
END

stet prove
