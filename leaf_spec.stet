// The definitions that a leaf's claims are written in terms of, and their lemmas.

part of leaf

// Each position has a value of its own.
spec fn finds_values<V: Exact>(places: [u8; 256], values: [V], contents: [V]) -> Bool {
  opaque

  values.size == contents.size <= max_leaf_size
    and (every at in 0..values.size {
      places[at] < values.size and identical(values[places[at]], contents[at])
    })
    and every j in 0..values.size {
      every i in 0..j { places[i] != places[j] }
    }
}

// Each label has one chain, and each position that has the label knows where that is.
spec fn finds_chains<K>(places: [u8; 256], chains: [Chain<K>], labels: [Int]) -> Bool {
  opaque

  (every at in 0..labels.size { finds_chain(places, chains, labels, at) })
    and every j in 0..chains.size {
      every i in 0..j { chains[i].label != chains[j].label }
    }
}

spec fn finds_chain<K>(places: [u8; 256], chains: [Chain<K>], labels: [Int], at: Int) -> Bool {
  0 <= at < min(labels.size, max_leaf_size)
    and places[at] < max_leaf_size
    and (labels[at] == no_label
      or (places[at] < chains.size and chains[places[at]].label == labels[at]))
}

spec fn are_links(links: [u8; 256], labels: [Int]) -> Bool {
  opaque

  labels.size <= max_leaf_size and every at in 0..labels.size {
    labels[at] == no_label or links[at] == last_before(labels, at, labels[at]) + 1
  }
}

pub spec fn are_chains<K>(chains: [Chain<K>], labels: [Int]) -> Bool {
  opaque

  every chain in chains { chain.is_of(labels) }
}

pub spec fn Chain.is_of(self, labels: [Int]) -> Bool {
  @first <= @last < labels.size
    and labels[@first] == @label
    and last_before(labels, @first, @label) == -1
    and last_before(labels, labels.size, @label) == @last
    and count_before(labels, labels.size, @label) == @count
}

// The chains have these links, and are in order of them.
spec fn lead_outside<K: Ordered>(chains: [Chain<K>], outside: SpecMap<LabelId, K?>) -> Bool {
  opaque

  (every chain in chains { chain.link == (outside.get(chain.label) else none) })
    and every j in 0..chains.size {
      every i in 0..j { not is_less(chains[j].link, chains[i].link) }
    }
}

spec fn are_label_bits(bits: LabelBits, labels: [Int]) -> Bool {
  opaque

  every label in 0..label_bit_count {
    has_label_bit(bits, label) == (last_before(labels, labels.size, label) >= 0)
  }
}

spec fn has_label_bit(bits: LabelBits, label: Int) -> Bool {
  opaque

  0 <= label < label_bit_count and has_bit(bits[label / 64], label % 64)
}

pub spec fn Leaf.has_label(self, label: Int) -> Bool { last_before(@labels, @size(), label) >= 0 }

pub spec fn Leaf.is_linked_at(self, at: Int) -> Bool {
  0 <= at < @size() and @labels[at] != no_label
}

pub spec fn Leaf.is_linked(self) -> Bool {
  every label in @labels { label != no_label }
}

pub spec fn Leaf.is_linked_but_for(self, unlinked_at: Int) -> Bool {
  0 <= unlinked_at < @size()
    and every at, label in @labels { (label == no_label) == (at == unlinked_at) }
}

pub spec fn Leaf.outside_link(self, label: Int) -> K? {
  if 0 <= label <= LabelId.max_value() { @outside.get(u32(label)) else none } else { none }
}

// The last key before this position that has the label, which has a chain here.
pub spec fn Leaf.key_before(self, at: Int, label: Int) -> K? {
  last = last_before(@labels, at, label)
  if last >= 0 { @keys[last] } else { @outside_link(label) }
}

// `longer` is this leaf, with an unlinked entry inserted.
pub spec fn Leaf.grows_to(self, longer: Leaf<K, V>, at: Int) -> Bool {
  is_insertion(@keys, longer.keys, at)
    and is_insertion(@labels, longer.labels, at)
    and is_insertion(@contents, longer.contents, at)
    and longer.labels[at] == no_label
    and identical(@outside, longer.outside)
    and @least_link() == longer.least_link()
}

// `linked` is this leaf, with a label for its unlinked entry.
pub spec fn Leaf.links_to(self, linked: Leaf<K, V>, at: Int) -> Bool {
  identical(@keys, linked.keys)
    and identical(@contents, linked.contents)
    and is_linking(@labels, linked.labels, at)
}

// This leaf has the first entries of `whole`.
pub spec fn Leaf.is_start_of(self, whole: Leaf<K, V>, size: Int) -> Bool {
  @size() == size
    and is_part(@keys, whole.keys, 0)
    and is_part(@labels, whole.labels, 0)
    and is_part(@contents, whole.contents, 0)
    and identical(@outside, whole.outside)
}

// This leaf has the entries of `base`, and then those of `source` from `start` up to `end`.
pub spec fn Leaf.extends(self, base: Leaf<K, V>, source: Leaf<K, V>, start: Int, end: Int) -> Bool {
  0 <= start <= end <= source.size()
    and identical(@keys, base.keys + source.keys[start..end])
    and identical(@labels, base.labels + source.labels[start..end])
    and identical(@contents, base.contents + source.contents[start..end])
    and every label in @labels {
      @outside_link(label)
        == if base.has_label(label) {
          base.outside_link(label)
        } else {
          source.key_before(start, label)
        }
    }
}

// This leaf has the entries of `was`, and then this one.
spec fn Leaf.follows(self, was: Leaf<K, V>, key: K, value: V, label: Int, link: K?) -> Bool {
  identical(@keys, was.keys + [key])
    and identical(@labels, was.labels + [label])
    and identical(@contents, was.contents + [value])
    and (was.has_label(label) or @outside_link(label) == link)
    and every other in was.labels { @outside_link(other) == was.outside_link(other) }
}

// These are its last entries, from right to left.
spec fn Leaf.ends_with(self, entries: [(K, V, LabelId, K?)]) -> Bool {
  entries.size <= @size() and every i, (key, value, label, link) in entries {
    at = @size() - 1 - i
    identical(key, @keys[at])
      and identical(value, @contents[at])
      and label == @labels[at]
      and link == @key_before(at, label)
  }
}

pub spec fn Leaf.is_stretch(self, stretch: Stretch, start: Int, end: Int) -> Bool {
  opaque

  every index in 0..@chains.size { @is_total(stretch, index, start, end) }
}

spec fn Leaf.is_total(self, stretch: Stretch, index: Int, start: Int, end: Int) -> Bool {
  if not (0 <= index < min(@chains.size, 256)) { return true }
  label = @chains[index].label
  last = last_before(@labels, end, label)
  stretch.counts[index] == count_before(@labels, end, label) - count_before(@labels, start, label)
    and (last < start or stretch.lasts[index] == last)
}

// Where the item that's now at `at` was, before one was moved from `from` to `to`.
spec fn moved_from(at: Int, from: Int, to: Int) -> Int {
  if at == to {
    from
  } else if from <= at < to {
    at + 1
  } else if to < at <= from {
    at - 1
  } else {
    at
  }
}

// The next three lemmas serve for a removal too, by reading them from right to left.

proof fn links_shift(shorter: [Int], longer: [Int], at: Int) {
  require is_insertion(shorter, longer, at), longer[at] == no_label, longer.size <= max_leaf_size
  claim every i, label in shorter {
    last = last_before(shorter, i, label)
    label == no_label or last_before(longer, i + Int(i >= at), label) == last + Int(last >= at)
  }
}

proof fn chains_shift<K>(was: [Chain<K>], now: [Chain<K>], shorter: [Int], longer: [Int], at: Int) {
  require is_insertion(shorter, longer, at), longer[at] == no_label, was.size == now.size
  require every i, chain in was {
    now[i].label == chain.label
      and now[i].count == chain.count
      and now[i].first == chain.first + Int(chain.first >= at)
      and now[i].last == chain.last + Int(chain.last >= at)
  }

  claim are_chains(was, shorter) == are_chains(now, longer)

  prove every i, chain in was { chain.is_of(shorter) == now[i].is_of(longer) } by {
    after_insertion(shorter, longer, at, shorter.size, longer.size, chain.label)
  }
}

proof fn bits_stay(bits: LabelBits, shorter: [Int], longer: [Int], at: Int) {
  require is_insertion(shorter, longer, at), longer[at] == no_label
  claim are_label_bits(bits, shorter) == are_label_bits(bits, longer)
}

// A search for a chain's index finds its next entry.
proof fn next_in_chain<K: Ordered + Copy + Owned, V: Owned>(
  leaf: Leaf<K, V>,
  index: Int,
  at: Int,
  next: Int,
) {
  require 0 <= index < leaf.chains.size, 0 <= at < leaf.chains[index].last, at < next <= 256
  require every i in at + 1..leaf.size() { leaf.labels[i] != no_label }
  require every i in at + 1..next { leaf.index.chains[i] != index }
  require next == 256 or leaf.index.chains[next] == index
  claim next <= leaf.chains[index].last and leaf.labels[next] == leaf.chains[index].label
  claim every i in at + 1..next { leaf.labels[i] != leaf.chains[index].label }
}

proof fn extends_further<K: Ordered + Copy + Owned, V: Owned>(
  base: Leaf<K, V>,
  was: Leaf<K, V>,
  now: Leaf<K, V>,
  source: Leaf<K, V>,
  start: Int,
  at: Int,
) {
  require was.extends(base, source, start, at), at < source.size()
  require now.follows(
    was,
    source.keys[at],
    source.contents[at],
    source.labels[at],
    source.key_before(at, source.labels[at]),
  )
  claim now.extends(base, source, start, at + 1)
}

// Whether the entry at this position starts a chain that links to nothing in the range.
pub spec fn Leaf.starts_at(self, range: Range<K>, at: Int) -> Bool {
  is_first(@labels, 0, at) and starts_chain(range, @outside_link(@labels[at]))
}

// These are all such chains, in any order.
pub spec fn Leaf.are_starting(self, chains: [Chain<K>], range: Range<K>) -> Bool {
  (every chain in chains {
    @starts_at(range, chain.first) and @labels[chain.first] == chain.label
  })
    and (every j in 0..chains.size {
      every i in 0..j { chains[i].first != chains[j].first }
    })
    and every at in 0..@size() {
      if @starts_at(range, at) {
        any chain in chains { chain.first == at }
      }
    }
}

proof fn links_chain<K: Ordered>(a: K?, b: K?, c: K?) {
  claim if is_less(a, b) and not is_less(c, b) { is_less(a, c) and not is_less(c, a) }
}

// If a link leads out of the range, so does any that's no greater.
proof fn lesser_link_starts<K: Ordered>(range: Range<K>, lesser: K?, link: K?) {
  claim if starts_chain(range, link) and not is_less(link, lesser) { starts_chain(range, lesser) }
}

pub proof fn least_link_starts<K: Ordered + Copy + Owned, V: Owned>(
  leaf: Leaf<K, V>,
  range: Range<K>,
) {
  require leaf.is_linked(), leaf.size() > 0
  claim starts_chain(range, leaf.least_link())
    == any at in 0..leaf.size() { leaf.starts_at(range, at) }

  prove every chain in leaf.chains {
    if starts_chain(range, chain.link) { starts_chain(range, leaf.least_link()) }
  } by {
    lesser_link_starts(range, leaf.least_link(), chain.link)
  }

  prove leaf.starts_at(range, leaf.chains[0].first) == starts_chain(range, leaf.least_link())
}

pub proof fn stretch_says<K: Ordered + Copy + Owned, V: Owned>(
  leaf: Leaf<K, V>,
  stretch: Stretch,
  start: Int,
  end: Int,
  at: Int,
) {
  spec label = leaf.labels[at]

  require leaf.is_linked(),
    leaf.is_stretch(stretch, start, end),
    0 <= start <= at < end <= leaf.size()

  claim at <= leaf.total_in(stretch, at).0 == last_before(leaf.labels, end, label)
  claim leaf.total_in(stretch, at).1 == count_like(leaf.labels, start, end, at)
}

proof fn members_are_firsts(found: Positions, labels: [Int], start: Int, end: Int, limit: Int) {
  require 0 <= start <= end, 0 <= limit <= 256
  require every at in 0..256 { found.has(at) == (at < end and is_first(labels, start, at)) }
  decreases limit
  claim found.below(limit) == firsts(labels, start, min(limit, end))

  if limit > 0 { members_are_firsts(found, labels, start, end, limit - 1) }
}

proof fn every_value_has_a_position<K: Ordered + Copy + Owned, V: Owned>(leaf: Leaf<K, V>) {
  claim every index in 0..leaf.size() {
    any at in 0..leaf.size() { leaf.index.values[at] == index }
  }

  pigeonhole_in_range(leaf.index.values[..leaf.size()], index => Int(index), 0, leaf.size())
}

// Each chain has an entry of its own.
proof fn few_chains<K: Ordered + Copy + Owned, V: Owned>(leaf: Leaf<K, V>) {
  claim leaf.chains.size <= leaf.size() - Int(not leaf.is_linked())

  pigeonhole_in_range(leaf.chains, chain => Int(chain.first), 0, leaf.size())
}
