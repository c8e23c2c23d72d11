#!/bin/sh
# Checks that an emptied map holds no more memory than a new one, whatever it held and however it was
# emptied.
set -eu

. test/support/costs.sh

# Prints how many bytes one more kept map adds to the most heap that a run holds. The arguments are
# the number of entries, the number of labels and the way of emptying.
kept_bytes() {
  extra_cost heap tests/memory.tests "keep_emptied(each(2, 3), $1, $2, :$3)"
}

limit=$(kept_bytes 0 1 oldest_first)
echo "$limit bytes for a new map"

status=0
for counts in "1 1" "20000 3" "20000 1000" "20000 20000"; do
  for emptying in oldest_first newest_first scattered by_label relabeled; do
    bytes=$(kept_bytes $counts $emptying)
    echo "$bytes bytes after entries and labels of $counts, $emptying"
    if [ "$bytes" -gt "$limit" ]; then
      echo "expected at most $limit" >&2
      status=1
    fi
  done
done

exit $status
