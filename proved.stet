// A generic function is only proved for the types that something gives it. The demo's keys are
// numbers, so this file has the claims checked for texts and lists too. Users can't import it.

import ./distinct_labels { LabelMap, Order, Range }
import ./limits { map_is_full, max_entries, max_fanout, max_labels }

// The map's claims use the same constants as its code, so they'd still hold if one were changed.
// These are the numbers that README.md promises.
claim max_entries == 1 << 48 and max_labels == (1 << 32) - 1 and max_fanout == 32

pub data Found {}

// Makes the map's calls with Text keys, labels and values. A visit can't claim to end without a
// panic whatever its closure does, so this function claims that for two sample closures.
pub fn use_texts(
  edit map: LabelMap<Text, Text, Text>,
  key: Str,
  label: Str,
  value: Str,
  range: Range<Text>,
  order: Order,
  limit: Int?,
) {
  claim terminates
  claim never panics except [map_is_full, "deep recursion"]

  _ = map.put(key, label, value)
  _ = map.relabel(key, label)
  _ = map.move(key, value)
  _ = map.get(key)
  _ = map.labels_in(range)
  _ = map.count_labels_in(range)
  _ = map.count_entries_in(range)
  map.each_in(range, (other, _) => if other == key { fail Found {} })
  _ = map.summarize_matches(label, range)
  map.each_match(label, range, (other, _) => if other == key { fail Found {} }, order, limit)
  _ = map.relabel_matches(label, range, value)
  _ = map.remove_matches(label, range)
  _ = map.remove(key)
}

// Claims the same of the two visits, with Int keys and labels and no values.
pub fn visit_numbers(
  map: LabelMap<Int, Int>,
  key: Int,
  range: Range<Int>,
  order: Order,
  limit: Int?,
) {
  claim terminates
  claim never panics except ["deep recursion"]

  map.each_in(range, (other, _) => if other == key { fail Found {} })
  map.each_match(key, range, (other, _) => if other == key { fail Found {} }, order, limit)
}

// The prover finds the order of lists far harder than that of numbers or texts. Importers whose
// keys have lists need many of the proofs' steps, which `stet prove --prune` would remove without
// this.
//
// It has no claims of its own, since the calls alone have the map's claims proved for these types.
// It can't claim what `use_texts` does, because the prover gives up on showing that `each_in` ends
// when list keys have just been stored. slow/importer_claims.sh proves that in smaller functions.
pub fn use_lists(edit map: LabelMap<List<Text>, Int>, key: List<Text>, range: Range<List<Text>>) {
  _ = map.put(key, 1, ())
  _ = map.relabel(key, 1)
  _ = map.move(key, [])
  _ = map.get(key)
  _ = map.labels_in(range)
  _ = map.count_labels_in(range)
  _ = map.count_entries_in(range)
  map.each_in(range, (_, _) => {})
  _ = map.summarize_matches(1, range)
  map.each_match(1, range, (_, _) => {})
  _ = map.relabel_matches(1, range, 2)
  _ = map.remove_matches(2, range)
  _ = map.remove(key)
}
