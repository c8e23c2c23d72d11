#!/bin/sh
# Bounds how many copies of a key the map holds at once, whatever edits it has had. It makes the same
# random edits with one key short and then long, and compares the most heap that each run held.
set -eu

. test/support/costs.sh

padding=1000000

# A key is in its leaf, and may be a separator and a link. In each of these maps' two levels of
# branches it may be a last key and a least link. The caller and an edit hold a few more.
limit=12

status=0
for labels in 2 1000 3000; do
  for layout in mixed runs skewed; do
    call="edit_around(100_000, $labels, :$layout, each(1, $padding))"
    bytes=$(extra_cost heap tests/memory.tests "$call")
    copies=$(((bytes + padding / 2) / padding))
    echo "$copies copies with $labels labels, $layout"
    if [ "$copies" -gt $limit ]; then
      echo "expected at most $limit" >&2
      status=1
    fi
  done
done

exit $status
