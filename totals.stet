// Gathers each label's first key, last key and count from the pieces of a range.

import ./labels { LabelId }
import ./leaf { Leaf }
import ./positions { Positions }
import ./range { Range }
import ./tally { Tally, dense_limit }

pub type Totals<K: Ordered + Copy + Owned> {
  // Each label with its first key, in order.
  firsts: List<(LabelId, read K)> = [],

  // These are indexed by label. A last key is noted as the piece that has it, and its index among
  // that piece's keys, so it's only read if no later piece has the label.
  counts: List<Int>,
  last_pieces: List<u16>,
  last_indexes: List<u16>,
  piece_keys: List<[K]> = [],

  // The count and last key of each label that's past the end of those.
  sparse: Map<LabelId, (Int, read K)> = Map(),
}

// Every label that's added has to be less than `id_limit`.
pub fn Totals.new(id_limit: Int) -> Totals<K> {
  size = min(id_limit, dense_limit)
  var totals = Totals<K> {
    counts: List.filled(size, 0),
    last_pieces: List.filled(size, 0),
    last_indexes: List.filled(size, 0),
  }

  totals.firsts.reserve(size)
  totals.piece_keys.reserve(32)
  totals
}

// Adds the part of a leaf that the range starts with.
pub fn Totals.start<K: Ordered + Copy + Owned, V: Owned>(
  edit self,
  leaf: read Leaf<K, V>,
  start: Int,
  end: Int,
) {
  from leaf

  piece = @add_piece(leaf.keys)
  leaf.each_label_among(start, end, (label, first, last, count) => {
    leaf.keys.prefetch(first)
    @firsts.push((label, leaf.keys[first]))
    @add(label, count, piece, last)
  })
}

// Notes the labels that first appear in a later leaf, before the position `end`.
pub fn Totals.add_firsts<K: Ordered + Copy + Owned, V: Owned>(
  edit self,
  leaf: read Leaf<K, V>,
  range: Range<K>,
  end: Int,
) {
  from leaf

  var positions = Positions.new(), labels = [LabelId(0); 256]
  for chain in leaf.chains_starting_in(range) {
    positions.add(chain.first)
    labels[chain.first] = chain.label
  }

  positions.within(0, end).each(at => {
    leaf.keys.prefetch(at)
    @firsts.push((labels[at], leaf.keys[at]))
  })
}

// These count the later pieces, which have to come from left to right.

pub fn Totals.add_leaf<K: Ordered + Copy + Owned, V: Owned>(edit self, leaf: read Leaf<K, V>) {
  from leaf

  piece = @add_piece(leaf.keys)
  for chain in leaf.chains { @add(chain.label, chain.count, piece, chain.last) }
}

pub fn Totals.add_leaf_up_to<K: Ordered + Copy + Owned, V: Owned>(
  edit self,
  leaf: read Leaf<K, V>,
  end: Int,
) {
  from leaf

  piece = @add_piece(leaf.keys)
  leaf.each_label_among(0, end, (label, _, last, count) => @add(label, count, piece, last))
}

pub fn Totals.add_tally(edit self, tally: read Tally<K>) {
  from tally

  size = tally.counts.size
  piece = @add_piece(tally.last_keys)
  add_counts(
    tally.counts,
    piece,
    edit @counts[..size],
    edit @last_pieces[..size],
    edit @last_indexes[..size],
  )
  for label, total in tally.sparse { @add_sparse(label, total.count, total.last_key) }
}

simd fn add_counts(
  more: [Int],
  piece: u16,
  edit counts: [Int],
  edit pieces: [u16],
  edit indexes: [u16],
) {
  require more.size <= dense_limit
  require counts.size == more.size, pieces.size == more.size, indexes.size == more.size

  for label in 0..more.size {
    counts[label] += more[label]
    pieces[label] = if more[label] > 0 { piece } else { pieces[label] }
    indexes[label] = if more[label] > 0 { u16(label) } else { indexes[label] }
  }
}

// A range has at most two rows of children for each level of the tree, so this can't overflow.
fn Totals.add_piece(edit self, keys: [K]) -> u16 {
  from keys

  @piece_keys.push(keys)
  u16(@piece_keys.size - 1)
}

inline fn Totals.add(edit self, label: LabelId, count: Int, piece: u16, last: Int) {
  if label >= dense_limit { return @add_sparse(label, count, @piece_keys[piece][last]) }
  @counts[label] += count
  @last_pieces[label] = piece
  @last_indexes[label] = u16(last)
}

fn Totals.add_sparse(edit self, label: LabelId, count: Int, last_key: read K) {
  from last_key

  edit total = @sparse.get_or_insert(label, (0, last_key))
  total = (total.0 + count, last_key)
}

// Maps each label, with its first key, last key and count.
pub fn Totals.map<K: Ordered + Copy + Owned, R: Owned>(
  self,
  summarize: fn(LabelId, K, K, Int) -> R,
) -> List<R> {
  for (label, _) in @firsts {
    if label < dense_limit {
      @piece_keys[@last_pieces[label]].prefetch(@last_indexes[label])
    }
  }

  @firsts.map(((label, first_key)) => {
    (count, last_key) = @total(label)
    summarize(label, first_key, last_key, count)
  })
}

inline fn Totals.total(self, label: LabelId) -> (Int, read K) {
  if label >= dense_limit { return @sparse[label] }
  (@counts[label], @piece_keys[@last_pieces[label]][@last_indexes[label]])
}
