#!/bin/sh
# Bounds the work of a move, as test/work.sh does for the other edits.
set -eu

. test/support/costs.sh

# A move doesn't pay for the entries between its two keys, or for their labels.
for call in move_rare trade_keys; do
  for arrival in ascending descending scattered; do
    at_most $call 2 "$large, arrival: :$arrival" "$small, arrival: :$arrival"
  done

  at_most $call 2 "$large, labels: 50_000" "$large, labels: 5000"
done
