#!/bin/sh
# Bounds the work of the calls that follow one label, as test/work.sh does for the others.
set -eu

. test/support/costs.sh

# Following one label doesn't pay for the range's other entries, for matches that it doesn't come to
# or for other labels.
for call in summarize oldest_ten newest_ten fail_at_once relabel_match replace_match; do
  for arrival in ascending descending scattered; do
    at_most $call 2 "$large, arrival: :$arrival" "$small, arrival: :$arrival"
  done

  at_most $call 2 "$large, labels: 50_000" "$large, labels: 5000"
  at_most $call 2 "$large, others: :kept, other_count: 100_000" "$large, others: :kept"
done

# A query passes over the leaves between a rare label's entries, though each has hundreds of labels.
for call in summarize oldest_ten newest_ten; do
  at_most $call 2 "$large, labels: 5000" "$large, labels: 100"
done
