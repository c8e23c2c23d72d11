// How many entries each label has in a subtree, and the last of their keys.

import ./labels { LabelId }

// Ids below this index lists, which a query adds up a vector at a time, and the others are hashed.
// So a tally's lists are small beside the entries that it counts, however many labels there are.
//
// A new label gets the least id that's free, and keeps it until its last entry is gone. So one that
// arrives while these are all taken stays hashed, even once the earlier labels have gone. That
// takes more memory, and a fixed amount more time whenever it's listed.
pub const dense_limit = 1024

// The lists are divided into 64 blocks, and a query only reads those that count something. So
// labels that aren't in a range add little to its listing.
pub const block_size = dense_limit / 64

pub data Total<K> { count: Int, last_key: K }

pub type Tally<K: Ordered + Copy + Owned> {
  // The ids from here on are hashed.
  limit: Int = dense_limit,

  // A label has a last key only while its count isn't 0.
  pub readonly counts: List<Int> = [],
  pub readonly last_keys: List<K?> = [],
  pub readonly sparse: Map<LabelId, Total<K>> = Map(),

  // This has a bit for each block, which is set if any of its counts isn't 0.
  pub readonly used_blocks: u64 = 0,
}
  claim @is_valid()

internal fn Tally.new() -> Tally<K> {
  claim not result.is_dense() and every label: LabelId { result.count(label) == 0 }

  Tally {}
}

// One that hashes no ids. It suits the whole tree, which has every label and is no query's piece.
internal fn Tally.dense() -> Tally<K> {
  claim every label: LabelId { result.count(label) == 0 }

  Tally { limit: Int.max_value() }
}

pub spec fn Tally.is_dense(self) -> Bool { @limit != dense_limit }

internal fn Tally.count_of(self, label: LabelId) -> Int {
  claim never panics
  claim result == @count(label)

  if label < @limit { @counts.get(label) else 0 } else { @sparse.get(label)?.count else 0 }
}

internal fn Tally.last_key(self, label: LabelId) -> read K? {
  claim never panics
  claim result == @last(label)

  if label >= @limit { return (try @sparse.get(label)).last_key }
  if label < @last_keys.size { @last_keys[label] } else { none }
}

internal fn Tally.shrink_to_fit(edit self) {
  claim identical(self, old self)

  @counts.shrink_to_fit()
  @last_keys.shrink_to_fit()
}

internal fn Tally.prefetch(self) {
  claim never panics

  var blocks = @used_blocks
  while blocks != 0 {
    decreases blocks

    (start, end) = take_run(edit blocks)
    for label in start * block_size..min(end * block_size, @counts.size) by 8 {
      @counts.prefetch(label)
    }
  }
}

// Clears the lowest run of bits that are set, and returns where it starts and ends.
internal inline fn take_run(edit bits: u64) -> (Int, Int) {
  require bits != 0
  claim 0 <= result.0 < result.1 <= 64 and bits < old bits
  claim every k in 0..64 { has_bit(bits, k) == (has_bit(old bits, k) and k >= result.1) } by bits

  claim every k in 0..64 { k >= result.1 or has_bit(old bits, k) == (k >= result.0) } by bits

  start = bits.trailing_zeros()
  carried = (bits | (bits - 1)) +% 1
  bits &= carried
  (start, carried.trailing_zeros())
}

fn mark_block(edit blocks: u64, label: LabelId, is_used: Bool) {
  claim every k in 0..64 {
    has_bit(blocks, k) == if k == label / block_size { is_used } else { has_bit(old blocks, k) }
  }

  if label >= dense_limit { return }
  bit = u64(1) << (label / block_size)
  if is_used { blocks |= bit } else { blocks &= ~bit }
}

// Counts entries that come after all of the label's others.
internal fn Tally.append(edit self, label: LabelId, count: Int, last_key: K) {
  proved require 0 < @count(label) + count <= Int.max_value()
  claim never panics
  claim @differs_at(old self, label, count, last_key)

  if label >= @limit {
    edit total = @sparse.get_or_insert(label, Total { count: 0, last_key })
    total = Total { count: total.count + count, last_key }
    return
  }

  if label >= @counts.size {
    @counts.grow_to(label + 1, 0)
    @last_keys.grow_to(label + 1, none)
  }

  if @counts[label] == 0 { mark_block(edit @used_blocks, label, true) }
  @counts[label] += count
  @last_keys[label] = last_key
}

// Counts the entries of a subtree whose keys come after all of these.
internal fn Tally.append_all(edit self, later: Tally<K>) {
  proved require every id: LabelId { @count(id) + later.count(id) <= Int.max_value() }
  claim never panics
  claim @is_dense() == (old self).is_dense()
  claim every id: LabelId { @is_sum_of(old self, later, id, true) }

  for label, count in later.counts {
    invariant @is_dense() == (old self).is_dense()
    invariant every id: LabelId { @is_sum_of(old self, later, id, id < label) }

    if later.last_keys[label] is some(key) { @append(u32(label), count, key) }
  }

  for label, total in later.sparse {
    invariant @is_dense() == (old self).is_dense()
    invariant every id: LabelId { @is_sum_of(old self, later, id, not _rest.has(id)) }

    @append(label, total.count, total.last_key)
  }
}

// Counts an entry in or out, when the label has a later one.
internal fn Tally.adjust(edit self, label: LabelId, change: Int) {
  proved require @count(label) > 0 and 0 < @count(label) + change <= Int.max_value()
  claim never panics
  claim @differs_at(old self, label, change, (old self).last(label))

  if label < @limit { @counts[label] += change } else { @sparse[label].count += change }
}

// Counts out the label's last entry, which had this link.
internal fn Tally.remove_last(edit self, label: LabelId, link: K?) {
  proved require @count(label) == 1 or (@count(label) > 1 and link is not none)
  claim never panics
  claim @differs_at(old self, label, -1, if @count(label) > 0 { link } else { none })

  if label < @limit {
    @counts[label] -= 1
    @last_keys[label] = if @counts[label] > 0 { link } else { none }
    if @counts[label] > 0 { return }
    block = @counts[label - label % block_size..].first_items(block_size)
    if block.all(count => count == 0) { mark_block(edit @used_blocks, label, false) }
  } else if @sparse[label].count > 1 and link is some(key) {
    @append(label, -1, key)
  } else {
    @sparse.swap_remove(label)
  }
}

pub spec fn Tally.count(self, label: LabelId) -> Int {
  opaque

  claim result >= 0

  if label < @limit { @counts.get(label) else 0 } else { @sparse.get(label)?.count else 0 }
}

pub spec fn Tally.last(self, label: LabelId) -> K? {
  opaque

  claim (result is none) == (@count(label) == 0)

  if @count(label) == 0 { return none }
  if label < @limit { @last_keys.get(label) else none } else { @sparse.get(label)?.last_key }
}

// The label's count has changed by this much, and it has this last key. No other label's has
// changed.
pub spec fn Tally.differs_at(self, was: Tally<K>, label: LabelId, change: Int, last: K?) -> Bool {
  @is_dense() == was.is_dense()
    and @count(label) == was.count(label) + change
    and @last(label) == last
    and every other: LabelId {
      other == label or (@count(other) == was.count(other) and @last(other) == was.last(other))
    }
}

pub spec fn Tally.is_sum_of(
  self,
  earlier: Tally<K>,
  later: Tally<K>,
  label: LabelId,
  is_added: Bool,
) -> Bool {
  @count(label) == earlier.count(label) + (if is_added { later.count(label) } else { 0 })
    and @last(label)
      == if is_added and later.count(label) > 0 { later.last(label) } else { earlier.last(label) }
}

pub spec fn Tally.uses(self, block: Int) -> Bool {
  any label, count in @counts { count > 0 and label / block_size == block }
}

spec fn Tally.is_valid(self) -> Bool {
  opaque

  @last_keys.size == @counts.size <= min(@limit, 1 << 32)
    and (every block in 0..64 {
      if has_bit(@used_blocks, block) { @uses(block) }
    })
    and dense_limit <= @limit
    and (every label, count in @counts {
      count == 0
        or (count > 0 and (label >= dense_limit or has_bit(@used_blocks, label / block_size)))
    })
    and (every label, count in @counts { (count > 0) == (@last_keys[label] is not none) })
    and every label, total in @sparse { label >= @limit and total.count > 0 }
}

// How a query reads a tally.
pub proof fn tally_is_in_blocks<K: Ordered + Copy + Owned>(tally: Tally<K>, label: LabelId) {
  require not tally.is_dense()
  claim tally.last_keys.size == tally.counts.size <= dense_limit
  claim if label < dense_limit {
    tally.count(label) == (tally.counts.get(label) else 0)
      and not tally.sparse.has(label)
      and (tally.count(label) == 0
        or (has_bit(tally.used_blocks, label / block_size)
          and tally.last(label) == tally.last_keys[label]))
  } else {
    tally.count(label) == (tally.sparse.get(label)?.count else 0)
      and tally.last(label) == tally.sparse.get(label)?.last_key
  }
}
