// A leaf of the tree, which holds a few hundred neighboring entries and their links.
//
// The entries that share a label form a chain, in which each links to the one before. Inside a leaf
// a link is a position, and takes one byte. Only a chain's first link leads out of the leaf, and
// that one is a key.

import ./labels { LabelId }
import ./range { Range }
import ./positions { Positions, at_most }

// This many entries can be counted in a byte.
pub const max_leaf_size = 255

// The part of one label's chain that's in a leaf.
pub type Chain<K> {
  // The key that its first entry links to. It means nothing unless `has_link` is true. A `K?` would
  // make a chain with Int keys half as large again.
  linked_key: K,
  has_link: Bool,
  pub readonly label: LabelId,

  // The positions of its first and last entries, and how many it has.
  pub readonly first: u8,
  pub readonly last: u8,
  pub readonly count: u8,
}

pub fn Chain.link(self) -> read K? {
  if @has_link { @linked_key } else { none }
}

// Having no link counts as having the least of all.
pub fn is_less<K: Ordered>(a: read K?, b: read K?) -> Bool {
  b is some(b_key) and if a is some(a_key) { a_key < b_key } else { true }
}

// Whether an entry with this link has nothing to follow in the range.
pub fn starts_chain<K: Ordered>(range: Range<K>, link: read K?) -> Bool {
  if link is some(key) { range.starts_after(key) } else { true }
}

pub type Leaf<K: Ordered + Copy + Owned, V: Owned> {
  // These are in order, and an entry's position is that of its key.
  pub readonly keys: List<K> = [],

  // These are in order of link, so a search reads only the ones that it reports.
  pub readonly chains: List<Chain<K>> = [],

  // These are in no order, so that an edit moves at most one of them.
  values: List<V> = [],

  // This has a bit for each of the first few hundred labels, which is set if it has a chain here.
  label_bits: [u64; 8] = [0; 8],

  // The rest is boxed so that a list of leaves is small enough to stay in the cache.
  index: Box<Index> = Box.of(Index {}),
}

// For each position, this has where its value and its chain are, and its link. A link is 1 more
// than the position that it leads to, or 0 for the first entry of a chain.
type Index {
  values: [u8; 256] = [0; 256],
  chains: [u8; 256] = [0; 256],
  links: [u8; 256] = [0; 256],
}

pub fn Leaf.new() -> Leaf<K, V> { Leaf {} }

pub fn Leaf.size(self) -> Int { @keys.size }

// Starts to load what a search reads, so that it doesn't wait for memory at each step.
pub fn Leaf.prefetch(self) {
  for at in 0..@keys.size by 8 { @keys.prefetch(at) }
  for at in 0..256 by 64 {
    @index.chains.prefetch(at)
    @index.links.prefetch(at)
  }

  @prefetch_chains()
}

// The same, for a caller that will want one of the values.
pub fn Leaf.prefetch_for_value(self) {
  @prefetch()
  for at in 0..256 by 64 { @index.values.prefetch(at) }
}

pub fn Leaf.prefetch_value(self, at: Int) { @values.prefetch(@index.values[at]) }

pub fn Leaf.prefetch_chains(self) {
  for at in 0..@chains.size by 4 { @chains.prefetch(at) }
}

pub fn Leaf.value(self, at: Int) -> edit V { @values[@index.values[at]] }

pub fn Leaf.label(self, at: Int) -> LabelId { @chains[@index.chains[at]].label }

// The key of the previous entry with the same label, wherever that is.
pub fn Leaf.link(self, at: Int) -> read K? {
  if @index.links[at] > 0 { @keys[@index.links[at] - 1] } else { @chains[@index.chains[at]].link() }
}

pub fn Leaf.ends_chain(self, at: Int) -> Bool { at == @chains[@index.chains[at]].last }

pub fn Leaf.least_link(self) -> read K? { (try @chains.first()).link() }

// The index of the label's chain. Common labels have the latest links, so it looks there first.
pub fn Leaf.find_chain(self, label: LabelId) -> Int? {
  if @label_bits.get(label / 64) is some(bits) and bits & bit_of(label) == 0 { return none }
  @chains.find_last_where(chain => chain.label == label)
}

fn bit_of(label: LabelId) -> u64 { u64(1) << (label % 64) }

fn Leaf.flip_label_bit(edit self, label: LabelId) {
  if edit @label_bits.get(label / 64) is some(bits) { bits ^= bit_of(label) }
}

// The chains that link to nothing in the range.
pub fn Leaf.chains_starting_in(self, range: Range<K>) -> [Chain<K>] {
  from self

  @chains[..@chains.find_where(chain => not starts_chain(range, chain.link())) else @chains.size]
}

// Among these positions, the first that has each label.
pub fn Leaf.firsts_among(self, start: Int, end: Int) -> Positions {
  at_most(@index.links, u8(start)).within(start, end)
}

// Calls `visit` for each label among these positions, in order of first appearance, with its first
// position, last position and count there.
pub inline fn Leaf.each_label_among(self, start: Int, end: Int, visit: fn(LabelId, Int, Int, Int)) {
  var counts = [u8(0); 256], lasts = [u8(0); 256]
  for at in start..end {
    counts[@index.chains[at]] += 1
    lasts[@index.chains[at]] = u8(at)
  }

  var firsts = @firsts_among(start, end)
  while firsts.pop_least() is some(at) {
    chain = @index.chains[at]
    visit(@chains[chain].label, at, lasts[chain], counts[chain])
  }
}

// Adds an entry that's in no chain. Call `join_chain` or `start_chain` next.
pub fn Leaf.insert(edit self, at: Int, take key: K, take value: V) {
  require 0 <= at <= @keys.size < max_leaf_size

  size = @size()
  if at < size {
    @index.values.copy_items(at, at + 1, size - at)
    @index.chains.copy_items(at, at + 1, size - at)
    @index.links.copy_items(at, at + 1, size - at)
    raise_from(edit @index.links[at + 1..=size], u8(at + 1))
    for edit chain in @chains {
      chain.first += u8(chain.first >= at)
      chain.last += u8(chain.last >= at)
    }
  }

  @index.values[at] = u8(size)
  @index.chains[at] = 0
  @keys.insert(at, key)
  @values.push(value)
}

// Takes out an entry that `leave_chain` has been called for.
pub fn Leaf.remove(edit self, at: Int) -> (K, V) {
  size = @size() - 1
  index = @index.values[at]
  moved = @index.values[..=size].find(u8(size)) else panic("each value has a position")
  @index.values[moved] = index
  if at < size {
    @index.values.copy_items(at + 1, at, size - at)
    @index.chains.copy_items(at + 1, at, size - at)
    @index.links.copy_items(at + 1, at, size - at)
    lower_above(edit @index.links[at..size], u8(at + 1))
    for edit chain in @chains {
      chain.first -= u8(chain.first > at)
      chain.last -= u8(chain.last > at)
    }
  }

  (@keys.remove(at), @values.swap_remove(index))
}

// Links an entry into the chain with this index. Returns whether it's now the chain's last.
pub fn Leaf.join_chain(edit self, at: Int, index: Int) -> Bool {
  edit chain = @chains[index]
  chain.count += 1
  @index.chains[at] = u8(index)
  if at > chain.last {
    @index.links[at] = chain.last + 1
    chain.last = u8(at)
    return true
  }

  next = at + 1 + @index.chains[at + 1..].find_or_end(u8(index))
  @index.links[at] = replace(edit @index.links[next], u8(at + 1))
  chain.first = min(chain.first, u8(at))
  false
}

// Starts a chain for an entry whose label is new to the leaf.
pub fn Leaf.start_chain(edit self, at: Int, label: LabelId, take link: K?) {
  position = u8(at)
  has_link = link is not none
  linked_key = link else copy @keys[at]
  index =
    @add_chain(Chain { linked_key, has_link, label, first: position, last: position, count: 1 })
  @index.chains[at] = index
  @index.links[at] = 0
}

// Links an entry's neighbors to each other. Returns whether it was the last of its chain.
pub fn Leaf.leave_chain(edit self, at: Int) -> Bool {
  index = @index.chains[at]
  edit chain = @chains[index]
  if chain.count == 1 {
    @remove_chain(index)
    return true
  }

  chain.count -= 1
  if at == chain.last {
    chain.last = @index.links[at] - 1
    return true
  }

  next = at + 1 + @index.chains[at + 1..].find_or_end(index)
  @index.links[next] = @index.links[at]
  if at == chain.first { chain.first = u8(next) }
  false
}

// Changes the link that leads out of the leaf from the chain with this index.
pub fn Leaf.relink(edit self, index: Int, take link: K?) {
  edit chain = @chains[index]
  chain.has_link = link is not none
  if take link is some(key) { chain.linked_key = key }

  // The chain moves past those whose links are now on the wrong side of its own.
  var target = index
  new_link = @chains[index].link()
  while target > 0 and is_less(new_link, @chains[target - 1].link()) { target -= 1 }
  while target + 1 < @chains.size and is_less(@chains[target + 1].link(), new_link) { target += 1 }
  if target == index { return }

  @chains.insert(target, @chains.remove(index))
  lower_above(edit @index.chains[..@keys.size], u8(index))
  raise_from(edit @index.chains[..@keys.size], u8(target))
  var link_to_next = @chains[target].last + 1
  while link_to_next > 0 {
    @index.chains[link_to_next - 1] = u8(target)
    link_to_next = @index.links[link_to_next - 1]
  }
}

fn Leaf.add_chain(edit self, take chain: Chain<K>) -> u8 {
  index = @chains.partition_point(other => not is_less(chain.link(), other.link()))
  if index < @chains.size { raise_from(edit @index.chains[..@keys.size], u8(index)) }
  @flip_label_bit(chain.label)
  @chains.insert(index, chain)
  u8(index)
}

fn Leaf.remove_chain(edit self, index: u8) {
  lower_above(edit @index.chains[..@keys.size], index)
  @flip_label_bit(@chains.remove(index).label)
}

// Moves the entries from `start` on to the end of a leaf whose keys are all less than theirs.
pub fn Leaf.move_entries(edit self, start: Int, edit to: Leaf<K, V>) {
  var moving = List<(K, V, LabelId, K?)>()
  for at in reverse start..@size() {
    label = @label(at)
    link = copy @link(at)
    _ = @leave_chain(at)
    (key, value) = @remove(at)
    moving.push((key, value, label, link))
  }

  while moving.pop() is some((key, value, label, link)) {
    at = to.size()
    to.insert(at, key, value)
    if to.find_chain(label) is some(index) {
      _ = to.join_chain(at, index)
    } else {
      to.start_chain(at, label, link)
    }
  }
}

// These renumber references to a list's items, after one has been inserted or removed.

simd fn raise_from(edit numbers: [u8], least: u8) {
  for edit number in numbers { number += u8(number >= least) }
}

simd fn lower_above(edit numbers: [u8], limit: u8) {
  for edit number in numbers { number -= u8(number > limit) }
}

// The map's claims are written in terms of these definitions.

pub spec data Item<K, V> { key: K, value: V, label: LabelId, link: K? }

pub spec fn Leaf.items(self) -> [Item<K, V>] {
  List.filled_by(@size(), at => Item {
    key: @keys[at],
    value: @value(at),
    label: @label(at),
    link: @link(at),
  })
}

// Each position has its own value, and is in the one chain that has its label.
pub spec fn Leaf.is_valid(self) -> Bool {
  @values.size == @size() <= max_leaf_size
    and (every index in 0..@size() { @index.values[..@size()].has(u8(index)) })
    and (every at in 0..@size() {
      @index.chains[at] < @chains.size
        and @index.links[at] == (@index.chains[..at].find_last(@index.chains[at]) else -1) + 1
    })
    and @label_bits.sum(bits => bits.count_ones())
      == @chains.count(chain => chain.label < 64 * @label_bits.size)
    and every index, chain in @chains {
      @find_chain(chain.label) == index
        and @index.chains[..@size()].find(u8(index)) == Int(chain.first)
        and @index.chains[..@size()].find_last(u8(index)) == Int(chain.last)
        and @index.chains[..@size()].count(other => other == index) == chain.count
        and (index == 0 or not is_less(chain.link(), @chains[index - 1].link()))
    }
}
