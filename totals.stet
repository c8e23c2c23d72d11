// Gathers each label's first key, last key and count from the pieces of a range.

import ./labels { LabelId }
import ./leaf { Leaf }
import ./positions { Positions }
import ./range { Range }
import ./tally { Tally, block_size, dense_limit, take_run }

// Says where a last key is, so that it needn't be read if a later piece has its label. It's the
// number of a piece times `dense_limit`, plus an index among that piece's keys. This is wide
// enough, since a range has at most two rows of pieces for each level of the tree.
type KeyAt = u32

// A label's first key is `keys[at]`, which isn't read until it has had time to load.
type First<K> { label: LabelId, at: u8, keys: [K] }

pub type Totals<K: Ordered + Copy + Owned> {
  // These are in order of first appearance.
  firsts: List<First<K>> = [],
  piece_keys: List<[K]> = [],

  // These are indexed by label.
  counts: List<Int>,
  lasts: List<KeyAt>,

  // The count and last key of each label that's past the end of those.
  sparse: Map<LabelId, (Int, read K)> = Map(),
}

// Every label that's added has to be less than `id_limit`.
pub fn Totals.new(id_limit: Int) -> Totals<K> {
  size = min(id_limit, dense_limit)
  var totals = Totals<K> { counts: List.filled(size, 0), lasts: List.filled(size, 0) }
  totals.firsts.reserve(size)
  totals.piece_keys.reserve(32)
  totals
}

// Adds the range's first leaf, from the position `start` on.
pub fn Totals.start<K: Ordered + Copy + Owned, V: Owned>(
  edit self,
  leaf: read Leaf<K, V>,
  start: Int,
) {
  from leaf

  piece = @add_piece(leaf.keys)
  stretch = leaf.stretch(start, leaf.size())
  var firsts = leaf.firsts_among(start, leaf.size())
  while firsts.pop_least() is some(at) {
    leaf.keys.prefetch(at)
    (last, count) = leaf.total_in(stretch, at)
    @firsts.push(First { label: leaf.label(at), at: u8(at), keys: leaf.keys })
    @add(leaf.label(at), count, piece + last)
  }
}

// Notes the labels that first appear in a later leaf, before the position `end`.
pub fn Totals.add_firsts<K: Ordered + Copy + Owned, V: Owned>(
  edit self,
  leaf: read Leaf<K, V>,
  range: Range<K>,
  end: Int,
) {
  from leaf

  chains = leaf.chains_starting_in(range)
  var positions = Positions.new()
  for chain in chains {
    leaf.keys.prefetch(chain.first)
    positions.add(chain.first)
  }

  // The chains are in order of link, so each goes in the slot that its position calls for.
  before = @firsts.size
  @firsts.grow_by(chains.size, First { label: 0, at: 0, keys: leaf.keys })
  edit added = @firsts[before..]
  ranks = positions.ranks()
  for chain in chains {
    edit first = added[ranks.of(chain.first)]
    first.label = chain.label
    first.at = chain.first
  }

  if end < leaf.size() { @firsts.truncate(before + ranks.of(u8(end))) }
}

// These count the later pieces, which have to come from left to right.

pub fn Totals.add_leaf<K: Ordered + Copy + Owned, V: Owned>(edit self, leaf: read Leaf<K, V>) {
  from leaf

  piece = @add_piece(leaf.keys)
  for chain in leaf.chains { @add(chain.label, chain.count, piece + chain.last) }
}

pub fn Totals.add_leaf_up_to<K: Ordered + Copy + Owned, V: Owned>(
  edit self,
  leaf: read Leaf<K, V>,
  end: Int,
) {
  from leaf

  piece = @add_piece(leaf.keys)
  stretch = leaf.stretch(0, end)
  var firsts = leaf.firsts_among(0, end)
  while firsts.pop_least() is some(at) {
    (last, count) = leaf.total_in(stretch, at)
    @add(leaf.label(at), count, piece + last)
  }
}

pub fn Totals.add_tally(edit self, tally: read Tally<K>) {
  from tally

  piece = @add_piece(tally.last_keys)
  var blocks = tally.used_blocks
  while blocks != 0 {
    run = take_run(edit blocks)
    (start, end) = (run.0 * block_size, min(run.1 * block_size, tally.counts.size))
    more = tally.counts[start..end]
    add_counts(more, piece + u32(start), edit @counts[start..end], edit @lasts[start..end])
  }

  for label, total in tally.sparse { @add_sparse(label, total.count, total.last_key) }
}

simd fn add_counts(more: [Int], piece: KeyAt, edit counts: [Int], edit lasts: [KeyAt]) {
  require piece + more.size <= KeyAt.max_value(), counts.size == more.size, lasts.size == more.size

  for label in 0..more.size {
    counts[label] += more[label]
    lasts[label] = if more[label] > 0 { piece + u32(label) } else { lasts[label] }
  }
}

// Returns where its first key is.
fn Totals.add_piece(edit self, keys: [K]) -> KeyAt {
  from keys

  @piece_keys.push(keys)
  u32((@piece_keys.size - 1) * dense_limit)
}

inline fn Totals.key(self, at: KeyAt) -> read K { @piece_keys[at / dense_limit][at % dense_limit] }

inline fn Totals.add(edit self, label: LabelId, count: Int, last: KeyAt) {
  if label >= dense_limit {
    return @add_sparse(label, count, @piece_keys[last / dense_limit][last % dense_limit])
  }

  @counts[label] += count
  @lasts[label] = last
}

fn Totals.add_sparse(edit self, label: LabelId, count: Int, last_key: read K) {
  from last_key

  edit total = @sparse.get_or_insert(label, (0, last_key))
  total = (total.0 + count, last_key)
}

// Maps each label, with its first key, last key and count.
pub fn Totals.map<K: Ordered + Copy + Owned, R: Owned>(
  self,
  summarize: fn(LabelId, K, K, Int) -> R,
) -> List<R> {
  for first in @firsts {
    if @lasts.get(first.label) is some(at) {
      @piece_keys[at / dense_limit].prefetch(at % dense_limit)
    }
  }

  @firsts.map(first => {
    (count, last_key) = @total(first.label)
    summarize(first.label, first.keys[first.at], last_key, count)
  })
}

inline fn Totals.total(self, label: LabelId) -> (Int, read K) {
  if label < dense_limit { (@counts[label], @key(@lasts[label])) } else { @sparse[label] }
}
