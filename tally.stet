// How many entries each label has in a subtree, and the last of their keys.

import masks
import ./labels { LabelId }

// Ids below this index lists, which a query adds up a vector at a time, and the others are hashed.
// So a tally's lists are small beside the entries that it counts, however many labels there are.
pub const dense_limit = 1024

// The lists are divided into 64 blocks, and a query only reads those that count something.
pub const block_size = dense_limit / 64

pub data Total<K> { count: Int, last_key: K }

pub type Tally<K: Ordered + Copy + Owned> {
  // The ids from here on are hashed.
  limit: Int = dense_limit,

  // A label's last key means nothing while its count is 0.
  pub readonly counts: List<Int> = [],
  pub readonly last_keys: List<K> = [],
  pub readonly sparse: Map<LabelId, Total<K>> = Map(),

  // This has a bit for each block, which is set if any of its counts isn't 0.
  pub readonly used_blocks: u64 = 0,
}

pub fn Tally.new() -> Tally<K> { Tally {} }

// One that hashes no ids. It suits the whole tree, which has every label and is no query's piece.
pub fn Tally.dense() -> Tally<K> { Tally { limit: Int.max_value() } }

pub spec fn Tally.is_dense(self) -> Bool { @limit != dense_limit }

pub fn Tally.last_key(self, label: LabelId) -> read K? {
  if label >= @limit { return (try @sparse.get(label)).last_key }
  if label < @counts.size and @counts[label] > 0 { @last_keys[label] } else { none }
}

pub fn Tally.shrink_to_fit(edit self) {
  @counts.shrink_to_fit()
  @last_keys.shrink_to_fit()
}

pub fn Tally.prefetch(self) {
  @each_used_run((start, end) => for label in start..end by 8 { @counts.prefetch(label) })
}

// Visits the ids of each run of blocks that count something, in ascending order.
pub inline fn Tally.each_used_run(self, visit: fn(Int, Int)) {
  var rest = @used_blocks
  while rest != 0 {
    first = masks.first_set_bit(rest)
    past_run = rest +% (u64(1) << first)
    visit(first * block_size, min(masks.first_set_bit(past_run) * block_size, @counts.size))
    rest &= past_run
  }
}

fn block_bit(label: LabelId) -> u64 {
  if label < dense_limit { u64(1) << (label / block_size) } else { 0 }
}

// Counts entries that come after all of the label's others.
pub fn Tally.append(edit self, label: LabelId, count: Int, last_key: K) {
  if label >= @limit {
    edit total = @sparse.get_or_insert(label, Total { count: 0, last_key })
    total = Total { count: total.count + count, last_key }
    return
  }

  if label >= @counts.size {
    @counts.grow_to(label + 1, 0)
    @last_keys.grow_to(label + 1, last_key)
  }

  @counts[label] += count
  @last_keys[label] = last_key
  @used_blocks |= block_bit(label)
}

// Counts the entries of a subtree whose keys come after all of these.
pub fn Tally.append_all(edit self, later: Tally<K>) {
  for label, count in later.counts {
    if count > 0 { @append(u32(label), count, later.last_keys[label]) }
  }

  for label, total in later.sparse { @append(label, total.count, total.last_key) }
}

// Counts an entry in or out, when the label has a later one.
pub fn Tally.adjust(edit self, label: LabelId, change: Int) {
  if label < @limit { @counts[label] += change } else { @sparse[label].count += change }
}

// Counts out the label's last entry, which had this link.
pub fn Tally.remove_last(edit self, label: LabelId, link: K?) {
  if label < @limit {
    @counts[label] -= 1
    if link is some(key) { @last_keys[label] = key }
    if @counts[label] > 0 { return }
    block = @counts[label - label % block_size..].first_items(block_size)
    if block.all(count => count == 0) { @used_blocks &= ~block_bit(label) }
  } else if @sparse[label].count > 1 and link is some(key) {
    @append(label, -1, key)
  } else {
    @sparse.swap_remove(label)
  }
}

// It counts just these entries, which are in order.
pub spec fn Tally.is_of<K: Key + Ordered + Copy + Owned>(self, entries: [(LabelId, K)]) -> Bool {
  @last_keys.size == @counts.size <= @limit
    and (every label, count in @counts { count == entries.count(entry => entry.0 == label) })
    and (every label, total in @sparse {
      label >= @limit and 0 < total.count == entries.count(entry => entry.0 == label)
    })
    and every (label, _) in entries {
      @last_key(label) == entries.last_where(entry => entry.0 == label)?.1
    }
}
