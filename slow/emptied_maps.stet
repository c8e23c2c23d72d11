// Fills and empties twenty maps of a million labels, keeps them all, and checks the peak memory. It
// does so for each kind of removal. Build it with
// `stet build slow/emptied_maps.stet -o tmp/emptied`.

import distinct_labels { LabelMap, Range, Summary }
import unix
import /test/support/answers { verify }

const entry_count = 1_000_000

type Removal = by_key | by_label

fn emptied_map(removal: Removal) -> LabelMap<Int, Int> {
  var map = LabelMap<Int, Int>.new()
  for n in 0..entry_count { _ = map.put(n, n, ()) }
  for n in 0..entry_count {
    match removal {
      :by_key => _ = map.remove(n)
      :by_label => _ = map.remove_matches(n, Range {})
    }
  }

  map
}

fn refill(edit map: LabelMap<Int, Int>) {
  verify(map.size() == 0 and map.labels_in(Range {}).is_empty(), "it's empty")
  for (key, label) in [(5, 999_999), (3, 7), (9, 999_999)] { _ = map.put(key, label, ()) }

  listed = [
    Summary { label: 7, first_key: 3, last_key: 3, count: 1 },
    Summary { label: 999_999, first_key: 5, last_key: 9, count: 2 },
  ]
  verify(map.labels_in(Range {}) == listed, "it lists just its new entries")
  verify(map.summarize_matches(0, Range {}) is none, "an old label has no matches")
}

fn main() {
  for removal in Removal.all {
    var maps = List.filled_by(20, _ => emptied_map(removal))
    :ok(_, _, peak) = Process.resource_usage() else panic("the system reports the peak")
    megabytes = peak / 1_000_000
    Console.print("{removal}: a peak of {megabytes} MB")
    verify(megabytes < 300, "an emptied map gives its memory back")
    refill(edit maps[0])
  }
}
