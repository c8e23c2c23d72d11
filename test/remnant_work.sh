#!/bin/sh
# Bounds the work of the calls on a map that has shrunk, as test/work.sh does for one that has grown.
set -eu

. test/support/costs.sh

# No call pays for the entries and labels that have gone, however few are left.
load=Remnant
for call in move replace relabel replace_match relabel_match list summarize; do
  for size in 1 2 300; do
    at_most $call 2 "size: $size, peak: 50_000" "size: $size, peak: 2000"
  done
done

# Giving its memory back doesn't make a small map slow to empty and refill.
for call in replace replace_match; do
  at_most $call 2 "size: 1, peak: 1" "size: 2, peak: 2"
done
