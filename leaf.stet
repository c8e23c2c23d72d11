// A leaf of the tree, which holds a few hundred neighboring entries and their links.
//
// The entries that share a label form a chain, in which each links to the one before. Inside a leaf
// a link is a position, and takes one byte. Only a chain's first link leads out of the leaf, and
// that one is a key.

part leaf_spec

import ./labeling {
  after_insertion, count_before, count_like, counted_if_present, firsts, inserted, is_first,
  is_insertion, is_linking, is_nth, is_part, last_before, last_is_counted, linking_changes,
  no_label, removed,
}
import ./labels { LabelId }
import ./range { Range }
import ./positions { Positions, at_most }

// This many entries can be counted in a byte.
pub const max_leaf_size = 255

// A leaf has a bit for each id below this, so that it can rule out a label without reading its
// chains. That many fill one 64-byte cache line, and the least ids are the ones that are used
// first.
const label_bit_count = 512
const label_word_count = label_bit_count / 64

type LabelBits = [u64; label_word_count]

// The part of one label's chain that's in a leaf.
pub type Chain<K> {
  // The key that its first entry links to.
  link: K?,
  pub readonly label: LabelId,

  // The positions of its first and last entries, and how many it has.
  pub readonly first: u8,
  pub readonly last: u8,
  pub readonly count: u8,
}

// Having no link counts as having the least of all.
internal fn is_less<K: Ordered>(a: read K?, b: read K?) -> Bool {
  b is some(b_key) and if a is some(a_key) { a_key < b_key } else { true }
}

// Whether an entry with this link has nothing to follow in the range.
internal fn starts_chain<K: Ordered>(range: Range<K>, link: read K?) -> Bool {
  if link is some(key) { range.starts_after(key) } else { true }
}

pub type Leaf<K: Ordered + Copy + Owned, V: Owned> {
  // These are in order, and an entry's position is that of its key.
  pub readonly keys: List<K> = [],

  // These are in order of link, so a search reads only the ones that it reports.
  pub readonly chains: List<Chain<K>> = [],

  // These are in no order, so that an edit moves at most one of them.
  values: List<V> = [],

  // A label's bit is set if it has a chain here.
  label_bits: LabelBits = [0; label_word_count],

  // This is boxed so that a list of leaves is small enough to stay in the cache.
  index: Box<Index> = Box.of(Index {}),

  // These are only for proofs, and say what the fields above stand for: each position's label and
  // value, and the key before the leaf that each label's chain links to.
  pub readonly labels: ProofOnly<List<Int>> = proof_only([]),
  pub readonly contents: ProofOnly<List<V>> = proof_only([]),
  pub readonly outside: ProofOnly<SpecMap<LabelId, K?>> = proof_only(SpecMap<LabelId, K?>()),
}
  claim @labels.size == @contents.size == @keys.size and @keys.size <= max_leaf_size
  claim finds_values(@index.values, @values, @contents)
  claim finds_chains(@index.chains, @chains, @labels)
  claim are_links(@index.links, @labels)
  claim are_chains(@chains, @labels)
  claim lead_outside(@chains, @outside)
  claim are_label_bits(@label_bits, @labels)

// For each position, this has where its value and its chain are, and its link. A link is 1 more
// than the position that it leads to, or 0 for the first entry of a chain.
type Index {
  values: [u8; 256] = [0; 256],
  chains: [u8; 256] = [0; 256],
  links: [u8; 256] = [0; 256],
}

// For each chain, how many of some neighboring entries it has, and the position of the last.
pub type Stretch { counts: [u8; 256] = [0; 256], lasts: [u8; 256] = [0; 256] }

internal fn Leaf.new() -> Leaf<K, V> {
  claim result.keys.size == 0

  Leaf {}
}

internal fn Leaf.size(self) -> Int { @keys.size }

// Starts to load what a search reads, so that it doesn't wait for memory at each step.
internal fn Leaf.prefetch(self) {
  for at in 0..@keys.size by 8 { @keys.prefetch(at) }
  for at in 0..256 by 64 {
    @index.chains.prefetch(at)
    @index.links.prefetch(at)
  }

  @prefetch_chains()
}

// The same, for a caller that will want one of the values.
internal fn Leaf.prefetch_for_value(self) {
  @prefetch()
  for at in 0..256 by 64 { @index.values.prefetch(at) }
}

internal fn Leaf.prefetch_value(self, at: Int) { @values.prefetch(@index.values[at]) }

internal fn Leaf.prefetch_chains(self) {
  for at in 0..@chains.size by 2 { @chains.prefetch(at) }
}

internal fn Leaf.value(self, at: Int) -> read V {
  proved require 0 <= at < @size()
  claim never panics
  claim identical(result, @contents[at])

  @values[@index.values[at]]
}

internal inline fn Leaf.edit_value(edit self, at: Int, change: fn(edit V)) {
  proved require 0 <= at < @size()

  change(edit @values[@index.values[at]])
  @contents = proof_only(@contents.with_item_at(at, @values[@index.values[at]]))
}

internal fn Leaf.label(self, at: Int) -> LabelId {
  proved require @is_linked_at(at)
  claim never panics
  claim result == @labels[at]

  @chains[@index.chains[at]].label
}

// The key of the previous entry with the same label, wherever that is.
internal fn Leaf.link(self, at: Int) -> read K? {
  proved require @is_linked_at(at)
  claim never panics
  claim result == @key_before(at, @labels[at])

  if @index.links[at] > 0 { @keys[@index.links[at] - 1] } else { @chains[@index.chains[at]].link }
}

internal fn Leaf.ends_chain(self, at: Int) -> Bool {
  proved require @is_linked_at(at)
  claim never panics
  claim result == (last_before(@labels, @size(), @labels[at]) == at)

  at == @chains[@index.chains[at]].last
}

// The position of the previous entry with the same label, if that's in this leaf.
internal fn Leaf.previous_position(self, at: Int) -> Int? {
  proved require @is_linked_at(at)
  claim never panics
  claim (result else -1) == last_before(@labels, at, @labels[at]) and result != -1

  if @index.links[at] > 0 { Int(@index.links[at]) - 1 } else { none }
}

// The same, for the next one.
internal fn Leaf.next_position(self, at: Int) -> Int? {
  proved require @is_linked() and 0 <= at < @size()
  claim never panics
  claim if result is some(next) {
    at < next < @size() and last_before(@labels, next, @labels[next]) == at
  }

  if @ends_chain(at) { return none }
  next = at + 1 + @index.chains[at + 1..].find_or_end(@index.chains[at])
  proof next_in_chain(self, @index.chains[at], at, next)
  next
}

// The position of the entry that links to this key before the leaf, if any does.
internal fn Leaf.position_after(self, key: K) -> Int? {
  claim never panics
  claim if result is some(at) { @is_linked_at(at) and @key_before(at, @labels[at]) == key }

  chain = try @chains.get(@chains.partition_point(other => is_less(other.link, key)))
  if chain.link == key { Int(chain.first) } else { none }
}

internal fn Leaf.least_link(self) -> read K? { (try @chains.first()).link }

// The index of the label's chain. Common labels have the latest links, so it looks there first.
internal fn Leaf.find_chain(self, label: LabelId) -> Int? {
  claim never panics
  claim (result is not none) == @has_label(label)
  claim if result is some(index) {
    0 <= index < @chains.size and @chains[index].label == label and @chains[index].is_of(@labels)
  }

  if @label_bits.get(label / 64) is some(bits) and bits & bit_of(label) == 0 { return none }

  @chains.find_last_where(chain => chain.label == label)
}

// How many entries have the label, from the position `start` on.
internal fn Leaf.count_from(self, start: Int, label: LabelId) -> Int {
  proved require 0 <= start <= @size()
  claim never panics
  claim result == count_before(@labels, @size(), label) - count_before(@labels, start, label)

  proof counted_if_present(@labels, start, @size(), label)
  var count = 0, at = Int(@chains[@find_chain(label) else return 0].last)
  spec var end = @size()
  while at >= start {
    decreases at + 1
    invariant start <= end <= @size() and at == last_before(@labels, end, label)
    invariant 0
      <= count
      == count_before(@labels, @size(), label) - count_before(@labels, end, label)

    proof last_is_counted(@labels, end, label)
    spec end = at
    count += 1
    at = Int(@index.links[at]) - 1
  }

  proof counted_if_present(@labels, start, end, label)
  count
}

// The position of the label's entry that this many of its others follow.
internal fn Leaf.position_from_end(self, label: LabelId, later: Int) -> Int {
  spec count = count_before(@labels, @size(), label)
  proved require 0 <= later < count
  claim never panics
  claim is_nth(@labels, result, label, count - 1 - later)

  proof last_is_counted(@labels, @size(), label)
  var at = Int(@chains[@find_chain(label) else panic("a label that's counted has a chain")].last)
  for done in 0..later {
    invariant is_nth(@labels, at, label, count - 1 - done)

    proof last_is_counted(@labels, at, label)
    at = @index.links[at] - 1
  }

  at
}

fn bit_of(label: LabelId) -> u64 { u64(1) << (label % 64) }

fn flip_label_bit(edit label_bits: LabelBits, label: LabelId) {
  claim every other in 0..label_bit_count {
    has_label_bit(label_bits, other) == (has_label_bit(old label_bits, other) != (other == label))
  }

  if edit label_bits.get(label / 64) is some(bits) { bits ^= bit_of(label) }
}

// The chains that link to nothing in the range.
internal fn Leaf.chains_starting_in(self, range: Range<K>) -> [Chain<K>] {
  from self
  claim never panics
  claim if @is_linked() { @are_starting(result, range) }

  count = @chains.find_where(chain => not starts_chain(range, chain.link)) else @chains.size
  prove every i in count..@chains.size { not starts_chain(range, @chains[i].link) } by {
    lesser_link_starts(range, @chains[count].link, @chains[i].link)
  }

  @chains[..count]
}

// Among these positions, the first that has each label.
internal fn Leaf.firsts_among(self, start: Int, end: Int) -> Positions {
  proved require @is_linked() and 0 <= start <= end <= @size()
  claim never panics
  claim result.below(256) == firsts(@labels, start, end)

  found = at_most(@index.links, u8(start)).within(start, end)
  proof members_are_firsts(found, @labels, start, end, 256)
  found
}

// Counts each chain's entries among these positions, and finds the last of them.
internal inline fn Leaf.stretch(self, start: Int, end: Int) -> Stretch {
  proved require @is_linked() and 0 <= start <= end <= @size()
  claim never panics
  claim @is_stretch(result, start, end)

  var stretch = Stretch {}
  for at in start..end {
    invariant @is_stretch(stretch, start, at)

    stretch.counts[@index.chains[at]] += 1
    stretch.lasts[@index.chains[at]] = u8(at)
  }

  stretch
}

// The last position in the stretch that has the same label as `at`, and how many have it.
internal inline fn Leaf.total_in(self, stretch: Stretch, at: Int) -> (u8, u8) {
  (stretch.lasts[@index.chains[at]], stretch.counts[@index.chains[at]])
}

// Adds an entry that's in no chain. Call `join_chain` or `start_chain` next.
internal fn Leaf.insert(edit self, at: Int, take key: K, take value: V) {
  require 0 <= at <= @keys.size < max_leaf_size
  proved require @is_linked()
  claim never panics
  claim (old self).grows_to(self, at)
  claim identical(@keys[at], key) and identical(@contents[at], value)

  spec was = self
  size = @size()
  if at < size {
    @index.values.copy_items(at, at + 1, size - at)
    @index.chains.copy_items(at, at + 1, size - at)
    @index.links.copy_items(at, at + 1, size - at)
    raise_from(edit @index.links[at + 1..=size], u8(at + 1))
    for edit chain in @chains {
      chain.first += u8(chain.first >= at)
      chain.last += u8(chain.last >= at)
    }
  }

  @index.values[at] = u8(size)
  @index.chains[at] = 0
  @keys.insert(at, key)
  @labels = proof_only(inserted(@labels, at, no_label))
  @contents = proof_only(inserted(@contents, at, value))
  @values.push(value)
  proof {
    links_shift(was.labels, @labels, at)
    chains_shift(was.chains, @chains, was.labels, @labels, at)
    bits_stay(@label_bits, was.labels, @labels, at)
  }
}

// Takes out an entry that `leave_chain` has been called for.
internal fn Leaf.remove(edit self, at: Int) -> (K, V) {
  proved require 0 <= at < @size() and @labels[at] == no_label
  claim never panics
  claim @grows_to(old self, at)
  claim identical(result.0, (old @keys)[at]) and identical(result.1, (old @contents)[at])

  spec was = self
  size = @size() - 1
  index = @index.values[at]
  proof every_value_has_a_position(self)
  moved = @index.values[..=size].find(u8(size)) else panic("each value has a position")
  @index.values[moved] = index
  if at < size {
    @index.values.copy_items(at + 1, at, size - at)
    @index.chains.copy_items(at + 1, at, size - at)
    @index.links.copy_items(at + 1, at, size - at)
    lower_above(edit @index.links[at..size], u8(at + 1))
    for edit chain in @chains {
      chain.first -= u8(chain.first > at)
      chain.last -= u8(chain.last > at)
    }
  }

  @labels = proof_only(removed(@labels, at))
  @contents = proof_only(removed(@contents, at))
  proof {
    links_shift(@labels, was.labels, at)
    chains_shift(@chains, was.chains, @labels, was.labels, at)
    bits_stay(@label_bits, @labels, was.labels, at)
  }

  (@keys.remove(at), @values.swap_remove(index))
}

// Links an entry into the chain with this index. Returns whether it's now the chain's last.
internal fn Leaf.join_chain(edit self, at: Int, index: Int) -> Bool {
  proved require @is_linked_but_for(at) and 0 <= index < @chains.size
  claim never panics
  claim (old self).links_to(self, at) and @labels[at] == (old @chains)[index].label
  claim identical(@outside, old @outside) and @least_link() == (old self).least_link()
  claim result == (last_before(@labels, @size(), @labels[at]) == at)

  spec was = self
  spec label = @chains[index].label
  @labels = proof_only(@labels.with_item_at(at, label))
  proof linking_changes(was.labels, @labels, at)
  edit chain = @chains[index]
  chain.count += 1
  @index.chains[at] = u8(index)
  if at > chain.last {
    @index.links[at] = chain.last + 1
    chain.last = u8(at)
    return true
  }

  next = at + 1 + @index.chains[at + 1..].find_or_end(u8(index))
  proof next_in_chain(was, index, at, next)
  @index.links[at] = replace(edit @index.links[next], u8(at + 1))
  chain.first = min(chain.first, u8(at))
  false
}

// Starts a chain for an entry whose label is new to the leaf.
internal fn Leaf.start_chain(edit self, at: Int, label: LabelId, take link: K?) {
  proved require @is_linked_but_for(at) and not @has_label(label)
  claim never panics
  claim (old self).links_to(self, at) and @labels[at] == label
  claim identical(@outside, (old @outside).with_entry(label, link))

  spec was = self
  proof few_chains(self)
  @labels = proof_only(@labels.with_item_at(at, label))
  @outside = proof_only(@outside.with_entry(label, link))
  proof linking_changes(was.labels, @labels, at)
  prove are_chains(@chains, @labels)
  prove count_before(@labels, @keys.size, label) == 1 by {
    counted_if_present(was.labels, 0, @keys.size, label)
  }

  prove every j in 0..@chains.size {
    every i in 0..j {
      not is_less(link, @chains[i].link) or is_less(link, @chains[j].link)
    }
  } by {
    links_chain(link, @chains[i].link, @chains[j].link)
  }

  index = @chains.partition_point(other => not is_less(link, other.link))
  if index < @chains.size { raise_from(edit @index.chains[..@keys.size], u8(index)) }
  flip_label_bit(edit @label_bits, label)

  position = u8(at)
  @chains.insert(index, Chain { link, label, first: position, last: position, count: 1 })

  @index.chains[at] = u8(index)
  @index.links[at] = 0
}

// Links an entry's neighbors to each other.
internal fn Leaf.leave_chain(edit self, at: Int) {
  proved require @is_linked() and 0 <= at < @size()
  claim never panics
  claim @links_to(old self, at) and identical(@outside, old @outside)
  claim @chains.size < old @chains.size or @least_link() == (old self).least_link()

  spec was = self
  spec label = @labels[at]
  @labels = proof_only(@labels.with_item_at(at, no_label))
  proof {
    linking_changes(@labels, was.labels, at)
    counted_if_present(@labels, 0, @keys.size, label)
  }

  index = @index.chains[at]
  edit chain = @chains[index]
  if chain.count == 1 {
    lower_above(edit @index.chains[..@keys.size], index)
    flip_label_bit(edit @label_bits, @chains.remove(index).label)
    return
  }

  chain.count -= 1
  if at == chain.last {
    chain.last = @index.links[at] - 1
    return
  }

  next = at + 1 + @index.chains[at + 1..].find_or_end(index)
  proof next_in_chain(was, index, at, next)
  @index.links[next] = @index.links[at]
  if at == chain.first { chain.first = u8(next) }
}

// Changes the link that leads out of the leaf from the chain with this index.
internal fn Leaf.relink(edit self, index: Int, take link: K?) {
  proved require 0 <= index < @chains.size
  claim never panics
  claim identical(@keys, old @keys)
    and identical(@labels, old @labels)
    and identical(@contents, old @contents)
  claim identical(@outside, (old @outside).with_entry((old @chains)[index].label, link))

  spec label = @chains[index].label
  proof few_chains(self)
  @outside = proof_only(@outside.with_entry(label, link))
  @chains[index].link = link
  target = sorted_index(@chains, index)
  if target == index { return }

  move_chain(edit @chains, index, target)
  lower_above(edit @index.chains[..@keys.size], u8(index))
  raise_from(edit @index.chains[..@keys.size], u8(target))
  var link_to_next = @chains[target].last + 1
  while link_to_next > 0 {
    decreases link_to_next
    invariant link_to_next == 0 or @labels.get(link_to_next - 1) == Int(label)
    invariant every at in 0..@keys.size {
      (@labels[at] == label and at < link_to_next)
        or finds_chain(@index.chains, @chains, @labels, at)
    }

    @index.chains[link_to_next - 1] = u8(target)
    link_to_next = @index.links[link_to_next - 1]
  }
}

// Where a chain belongs, past those whose links are on the wrong side of its own.
fn sorted_index<K: Ordered>(chains: [Chain<K>], index: Int) -> Int {
  proved require 0 <= index < chains.size
  proved require every j in 0..chains.size {
    every i in 0..j {
      i == index or j == index or not is_less(chains[j].link, chains[i].link)
    }
  }

  claim never panics
  claim 0 <= result < chains.size
  claim every j in 0..chains.size {
    every i in 0..j {
      not is_less(
        chains[moved_from(j, index, result)].link,
        chains[moved_from(i, index, result)].link,
      )
    }
  }

  var target = index
  link = chains[index].link
  while target > 0 and is_less(link, chains[target - 1].link) { target -= 1 }

  if target < index { return target }
  while target + 1 < chains.size and is_less(chains[target + 1].link, link) { target += 1 }

  target
}

fn move_chain<K>(edit chains: List<Chain<K>>, index: Int, target: Int) {
  require 0 <= index < chains.size, 0 <= target < chains.size
  claim chains.size == old chains.size
  claim every i in 0..chains.size {
    identical(chains[i], (old chains)[moved_from(i, index, target)])
  }

  chains.insert(target, chains.remove(index))
}

// Moves the entries from `start` on to the end of a leaf whose keys are all less than theirs.
internal fn Leaf.move_entries(edit self, start: Int, edit to: Leaf<K, V>) {
  proved require @is_linked() and to.is_linked() and 0 <= start <= @size()
  proved require to.size() + @size() - start <= max_leaf_size
  claim never panics
  claim @is_start_of(old self, start)
  claim to.extends(old to, old self, start, (old self).size())

  var moving = List<(K, V, LabelId, K?)>()
  size = @size()
  for at in reverse start..size {
    invariant @is_start_of(old self, at)
    invariant (old self).ends_with(moving) and moving.size == size - at

    label = @label(at)
    link = copy @link(at)
    (key, value) = @pop()
    moving.push((key, value, label, link))
  }

  while moving.pop() is some((key, value, label, link)) {
    invariant to.extends(old to, old self, start, size - moving.size)

    spec was = to
    to.push(key, value, label, link)
    proof extends_further(old to, was, to, old self, start, size - moving.size - 1)
  }
}

fn Leaf.pop(edit self) -> (K, V) {
  proved require @is_linked() and @size() > 0
  claim never panics
  claim @is_start_of(old self, (old self).size() - 1)
  claim identical(result.0, (old @keys)[@size()]) and identical(result.1, (old @contents)[@size()])

  at = @size() - 1
  @leave_chain(at)
  @remove(at)
}

fn Leaf.push(edit self, take key: K, take value: V, label: LabelId, take link: K?) {
  proved require @is_linked()
  proved require @size() < max_leaf_size
  claim never panics
  claim @follows(old self, key, value, label, link)

  at = @size()
  @insert(at, key, value)
  if @find_chain(label) is some(index) {
    _ = @join_chain(at, index)
  } else {
    @start_chain(at, label, link)
  }
}

// These renumber references to a list's items, after one has been inserted or removed.

simd fn raise_from(edit numbers: [u8], least: u8) {
  proved require every number in numbers { number < 255 }
  claim never panics
  claim every i in 0..numbers.size {
    numbers[i] == (old numbers)[i] + Int((old numbers)[i] >= least)
  }

  for edit number in numbers { number += u8(number >= least) }
}

simd fn lower_above(edit numbers: [u8], limit: u8) {
  claim never panics
  claim every i in 0..numbers.size {
    numbers[i] == (old numbers)[i] - Int((old numbers)[i] > limit)
  }

  for edit number in numbers { number -= u8(number > limit) }
}
