#!/bin/sh
# Bounds the work of each call on the loads in tests/work.tests. `stet eval --cost` counts all that a
# call does, and its count doesn't depend on how busy the machine is.
set -eu

. test/support/costs.sh

# Thirty-two times the entries only add a level to the tree, whatever order they came in.
for call in list count_labels count_entries visit_ten get relabel replace; do
  for arrival in ascending descending scattered; do
    at_most $call 2 "$large, arrival: :$arrival" "$small, arrival: :$arrival"
  done
done

# Labels that aren't in the range make little difference.
for call in list count_labels; do
  at_most $call 2 "$large, others: :kept" "$large"
  at_most $call 2 "$large, others: :removed" "$large"
done

# Past 1,024 of them the range's own labels are hashed, which costs a fixed amount more for each.
for others in kept removed; do
  crowded="$large, labels: 300, others: :$others"
  at_most list 4 "$crowded, other_count: 1024" "$large, labels: 300"
  at_most list 2 "$crowded, other_count: 100_000" "$crowded, other_count: 1024"
done

# A query's work grows no faster than its labels do, and an edit's doesn't follow them.
at_most list 10 "$large, labels: 1000" "$large, labels: 100"
at_most count_labels 10 "$large, labels: 1000" "$large, labels: 100"
at_most list 10 "$large, labels: 50_000" "$large, labels: 5000"
at_most relabel 2 "$large, labels: 50_000" "$large, labels: 5000"
at_most replace 2 "$large, labels: 50_000" "$large, labels: 5000"
