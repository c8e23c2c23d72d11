#!/bin/sh
# Releases a program whose own claims rest on the package's. That proves the tree again for its types,
# and without the searches in proofs/found/, which `stet add` doesn't copy. Run this from the top folder.
set -eu

package=$PWD
scratch=$(mktemp -d)
trap 'rm -rf "$scratch"' EXIT

# A user has none of this machine's cached proofs either.
export STET_CACHE="$scratch/cache"

stet new "$scratch/importer" tool empty
cd "$scratch/importer"
stet add "$package" local/distinct_labels
rm -f src/main.tests
cat > src/main.stet << 'END'
import local/distinct_labels { LabelMap, Range }

fn kinds(log: LabelMap<Int, Text>, range: Range<Int>) -> Int {
  claim 0 <= result <= log.size()

  log.count_labels_in(range)
}

fn main() {
  var log = LabelMap<Int, Text>.new()
  _ = log.put(1400, "timeout", ())
  Console.print("{kinds(log, Range {})} {log.labels_in(Range {}).size}")
}
END

stet release
test "$(out/main)" = "1 1"
