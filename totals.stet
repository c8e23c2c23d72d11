// Adds up each label's count and last key over the pieces of a range, from left to right.

import ./labels { LabelId }
import ./leaf { Leaf }
import ./tally { Tally, dense_limit }

// Says where a key is, so that it's only read if no later piece has its label. That's the number
// of a list of keys times `dense_limit`, plus an index in that list.
type Source = Int

pub type Totals<K: Ordered + Copy + Owned> {
  key_lists: List<[K]> = [],
  counts: List<Int>,
  sources: List<Source>,
  sparse: Map<LabelId, (Int, read K)> = Map(),
}

// Every label that's added has to be less than `id_limit`.
pub fn Totals.new(id_limit: Int) -> Totals<K> {
  size = min(id_limit, dense_limit)
  Totals { counts: List.filled(size, 0), sources: List.filled(size, 0) }
}

// The count and last key of a label that has been added.
pub fn Totals.get(self, label: LabelId) -> (Int, read K) {
  if label >= dense_limit { return @sparse[label] }
  source = @sources[label]
  (@counts[label], @key_lists[source / dense_limit][source % dense_limit])
}

pub fn Totals.add_leaf<K: Ordered + Copy + Owned, V: Owned>(
  edit self,
  leaf: read Leaf<K, V>,
  start: Int,
  end: Int,
) {
  from leaf

  first_source = @key_lists.size * dense_limit
  @key_lists.push(leaf.keys)
  leaf.each_total(start, end, (label, count, last) => {
    if label < dense_limit {
      @counts[label] += count
      @sources[label] = first_source + last
    } else {
      @add_sparse(label, count, leaf.keys[last])
    }
  })
}

pub fn Totals.add_tally(edit self, tally: read Tally<K>) {
  from tally

  size = tally.counts.size
  add_counts(
    tally.counts,
    @key_lists.size * dense_limit,
    edit @counts[..size],
    edit @sources[..size],
  )
  @key_lists.push(tally.last_keys)
  for label, total in tally.sparse { @add_sparse(label, total.count, total.last_key) }
}

simd fn add_counts(more: [Int], first_source: Source, edit counts: [Int], edit sources: [Source]) {
  require counts.size == more.size, sources.size == more.size

  for label in 0..more.size {
    counts[label] += more[label]
    sources[label] = if more[label] > 0 { first_source + label } else { sources[label] }
  }
}

fn Totals.add_sparse(edit self, label: LabelId, count: Int, last_key: read K) {
  from last_key

  edit total = @sparse.get_or_insert(label, (0, last_key))
  total = (total.0 + count, last_key)
}
