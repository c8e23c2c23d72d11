#!/bin/sh
# Releases a program that imports the package, with types that nothing here uses. That release mustn't
# have to prove the package's claims again, as it would if a `pub` function had a `proved require`.
set -eu

. test/support/importing.sh

new_importer << 'END'
import local/distinct_labels { LabelMap, Range }

fn main() {
  var log = LabelMap<(Int, Int), Text, F64>.new()
  for n in 0..4 { _ = log.put((1400, n), "timeout", 0.5) }
  _ = log.relabel((1400, 1), "disk")
  _ = log.remove((1400, 3))
  found = log.labels_in(Range {}).map(each => "{each.label} {each.count}")
  Console.print(found.join(", "))

  _ = log.relabel_matches("timeout", Range { start: :excluded((1400, 0)) }, "disk")
  _ = log.remove_matches("timeout", Range {})
  log.each_match("disk", Range {}, (key, _) => Console.print("{key}"), order: :descending, limit: 1)
  Console.print("{log.summarize_matches("disk", Range {})?.count else 0} of {log.size()}")

  moved = (log.move((1400, 2), (1300, 2)), log.move((1400, 1), (1300, 2)))
  Console.print("{moved} {log.labels_in(Range {})[0].first_key}")
}
END

stet release > "$scratch/release" 2>&1 || { cat "$scratch/release"; exit 1; }
if grep '^Proved.* claim' "$scratch/release"; then
  echo "expected the release to prove no claims" >&2
  exit 1
fi

test "$(out/main)" = "timeout 2, disk 1
(1400, 2)
2 of 2
(true, false) (1300, 2)"
