// Adds up each label's count and last key, from the pieces of a range.

part proofs/totals

import ./labeling { count_before, firsts, firsts_differ, label_has_first, last_before }
import ./entries { Entries, Span, label_in_leaf }
import ./labels { LabelId }
import ./leaf { Leaf, stretch_says }
import ./limits { max_entries }
import ./tally { Tally, block_size, dense_limit, take_run, tally_is_in_blocks }

// Says where a last key is, so that it needn't be read if a later piece has its label. It's the
// number of a piece times `dense_limit`, plus an index among that piece's keys. This is wide
// enough, since a range has at most two rows of pieces for each level of the tree.
type KeyAt = u32

pub const max_pieces = 1 << 20

// The keys of a leaf, by position, or the last keys of a tally, by label.
type Piece<K> = leaf([K]) | tally([K?])

inline fn key_in<K>(take piece: Piece<K>, index: Int) -> read K {
  match piece {
    :leaf(keys) => keys[index]
    :tally(keys) => keys[index] else panic("a label that's counted has a last key")
  }
}

pub type Totals<K: Ordered + Copy + Owned> {
  pieces: List<Piece<K>> = [],

  // These are indexed by label. They stop at `dense_limit`, so a listing clears at most 12 KB.
  counts: List<Int>,
  lasts: List<KeyAt>,

  // The count and last key of each label that's past the end of those.
  sparse: Map<LabelId, (Int, read K)> = Map(),
}

// Every label that's added has to be less than `id_limit`.
internal fn Totals.new(id_limit: Int) -> Totals<K> {
  proved require id_limit >= 0
  claim never panics
  claim result.has_room(id_limit)
  claim every label: LabelId { result.count(label) == 0 }

  size = min(id_limit, dense_limit).round_up(block_size)
  var totals = Totals<K> { counts: List.filled(size, 0), lasts: List.filled(size, 0) }
  totals.pieces.reserve(32)
  totals
}

// These count the pieces, which have to come from left to right.

internal fn Totals.add_leaf<K: Ordered + Copy + Owned, V: Owned>(edit self, leaf: read Leaf<K, V>) {
  from leaf
  proved require @can_add_leaf(leaf)
  claim never panics
  claim @has_added_leaf(old self, leaf, 0, leaf.size())

  piece = @add_piece(:leaf(leaf.keys))
  for done, chain in leaf.chains {
    invariant every label: LabelId {
      @has_added_label(
        old self,
        leaf,
        0,
        leaf.size(),
        label,
        leaf.chains[..done].any(earlier => earlier.label == label),
      )
    }

    @add(chain.label, chain.count, piece + chain.last)
  }
}

internal fn Totals.add_stretch<K: Ordered + Copy + Owned, V: Owned>(
  edit self,
  leaf: read Leaf<K, V>,
  start: Int,
  end: Int,
) {
  from leaf
  spec all = firsts(leaf.labels, start, end)
  proved require leaf.is_linked() and 0 <= start <= end <= leaf.size()
  proved require @can_add_leaf(leaf)
  claim never panics
  claim @has_added_leaf(old self, leaf, start, end)

  piece = @add_piece(:leaf(leaf.keys))
  stretch = leaf.stretch(start, end)
  var rest = leaf.firsts_among(start, end)
  spec var done = 0
  proof firsts_differ(leaf.labels, start, end)
  while rest.pop_least() is some(at) {
    decreases rest.below(256).size
    invariant @has_one_more_piece(old self)
      and @is_piece(piece, :leaf(leaf.keys))
      and 0 <= done <= all.size
      and rest.below(256) == all[done..]
    invariant every label: LabelId {
      @has_added_label(old self, leaf, start, end, label, any i in 0..done {
        leaf.labels[all[i]] == label
      })
    }

    prove at == all[done]
    proof stretch_says(leaf, stretch, start, end, at)
    (last, count) = leaf.total_in(stretch, at)
    @add(leaf.label(at), count, piece + last)
    spec done += 1
  }

  prove every label: LabelId {
    @has_added_label(
      old self,
      leaf,
      start,
      end,
      label,
      last_before(leaf.labels, end, label) >= start,
    )
  } by {
    label_has_first(leaf.labels, start, end, label)
  }
}

internal fn Totals.add_tally(edit self, tally: read Tally<K>) {
  from tally
  proved require not tally.is_dense()
  proved require @can_add_tally(tally)
  claim never panics
  claim @has_one_more_piece(old self)
  claim every label: LabelId { @has_added_tally(old self, tally, label, true) } by {
    tally_is_in_blocks(tally, label)
  }

  piece = @add_piece(:tally(tally.last_keys))
  proof blocks_fit(old self, tally)
  var blocks = tally.used_blocks
  while blocks != 0 {
    decreases blocks
    invariant every block in 0..64 {
      has_bit(tally.used_blocks, block) or not has_bit(blocks, block)
    }

    invariant @has_one_more_piece(old self) and @is_piece(piece, :tally(tally.last_keys))
    invariant every label: LabelId {
      @has_added_tally(
        old self,
        tally,
        label,
        label < dense_limit and not has_bit(blocks, label / block_size),
      )
    } by {
      tally_is_in_blocks(tally, label)
    }

    (start, end) = take_run(edit blocks)
    prove has_bit(tally.used_blocks, start) and has_bit(tally.used_blocks, end - 1)
    @add_run(tally, piece, start * block_size, min(end * block_size, tally.counts.size))
  }

  for id, total in tally.sparse {
    invariant @has_one_more_piece(old self)
    invariant every label: LabelId {
      @has_added_tally(old self, tally, label, not _rest.has(label))
    } by {
      tally_is_in_blocks(tally, label)
    }

    proof tally_is_in_blocks(tally, id)
    @add_sparse(id, total.count, total.last_key)
  }
}

// Adds the tally's labels from `start` up to `end`.
inline fn Totals.add_run(edit self, tally: Tally<K>, piece: KeyAt, start: Int, end: Int) {
  proved require not tally.is_dense() and @is_piece(piece, :tally(tally.last_keys))
  proved require 0 <= start <= end <= min(tally.counts.size, min(@counts.size, @lasts.size))
    and piece < 1 << 31
  proved require every label: LabelId {
    if start <= label < end { @can_add(label, tally.count(label)) }
  }

  claim never panics
  claim @has_pieces_of(old self)
  claim every label: LabelId {
    @has_added_tally(old self, tally, label, start <= label < end)
  }

  add_counts(
    tally.counts[start..end],
    piece + u32(start),
    edit @counts[start..end],
    edit @lasts[start..end],
  )
}

simd fn add_counts(more: [Int], piece: KeyAt, edit counts: [Int], edit lasts: [KeyAt]) {
  require piece + more.size <= KeyAt.max_value(), counts.size == more.size, lasts.size == more.size
  proved require every label in 0..more.size { 0 <= counts[label] + more[label] <= Int.max_value() }
  claim never panics
  claim every label in 0..more.size {
    counts[label] == (old counts)[label] + more[label]
      and lasts[label] == if more[label] > 0 { piece + label } else { (old lasts)[label] }
  }

  for label in 0..more.size {
    counts[label] += more[label]
    lasts[label] = if more[label] > 0 { piece + u32(label) } else { lasts[label] }
  }
}

// Returns where its first key is.
fn Totals.add_piece(edit self, keys: Piece<K>) -> KeyAt {
  from keys
  proved require @piece_count() < max_pieces
  claim never panics
  claim @is_piece(result, keys) and every label: LabelId { @has_added(old self, label, 0, none) }

  @pieces.push(keys)
  u32((@pieces.size - 1) * dense_limit)
}

inline fn Totals.add(edit self, label: LabelId, count: Int, last: KeyAt) {
  proved require @key_at(last) is not none
  proved require @has_room(label + 1) and @can_add(label, count)
  claim never panics
  claim @has_added_only(old self, label, count, @key_at(last))

  if label >= dense_limit {
    return @add_sparse(label, count, key_in(@pieces[last / dense_limit], last % dense_limit))
  }

  @counts[label] += count
  @lasts[label] = last
}

fn Totals.add_sparse(edit self, label: LabelId, count: Int, last_key: read K) {
  from last_key
  proved require label >= dense_limit
  proved require @can_add(label, count)
  claim never panics
  claim @has_added_only(old self, label, count, last_key)

  edit total = @sparse.get_or_insert(label, (0, last_key))
  total = (total.0 + count, last_key)
}

internal fn Totals.prefetch_last_key(self, label: LabelId) {
  proved require @last(label) is not none and @has_room(label + 1)
  claim never panics

  at = @lasts.get(label) else return
  match @pieces[at / dense_limit] {
    :leaf(keys) => keys.prefetch(at % dense_limit)
    :tally(keys) => keys.prefetch(at % dense_limit)
  }
}

// The count and last key of a label that has been added.
internal inline fn Totals.total(self, label: LabelId) -> (Int, read K) {
  proved require @last(label) is not none and @has_room(label + 1)
  claim never panics
  claim result.0 == @count(label) and @last(label) == result.1

  if label >= dense_limit { return @sparse[label] }
  (@counts[label], key_in(@pieces[@lasts[label] / dense_limit], @lasts[label] % dense_limit))
}
