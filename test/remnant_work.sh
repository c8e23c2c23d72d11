#!/bin/sh
# Bounds the work of the calls on a map that has shrunk, as test/work.sh does for one that has grown.
set -eu

. test/support/costs.sh

# Prints the load of a map that had $2 entries, each with a label of its own, and has kept the last $1.
remnant() {
  echo "size: $1, labels: $1, others: :removed, other_count: $(($2 - $1)), focus: :oldest"
}

# No call pays for the entries and labels that have gone, however few are left.
for call in move_oldest replace relabel replace_match relabel_match list_one summarize; do
  for size in 1 2 300; do
    at_most $call 2 "$(remnant $size 50000)" "$(remnant $size 2000)"
  done
done

# Giving its memory back doesn't make a small map slow to empty and refill.
for call in replace replace_match; do
  at_most $call 2 "$(remnant 1 1)" "$(remnant 2 2)"
done
