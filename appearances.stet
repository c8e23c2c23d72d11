// Notes where each label first appears in a range, a leaf at a time from left to right.

import ./entries { Entries, Span, firsts_in_first_leaf, firsts_in_later_leaf, leaf_says }
import ./labeling { firsts }
import ./labels { LabelId }
import ./leaf { Leaf }
import ./positions { Positions, ranks_are_places }
import ./range { Range }

// A label's first key is `keys[at]`, which isn't read until it has had time to load.
pub data First<K> { label: LabelId, at: u8, keys: [K] }

// Notes the labels in the range's first leaf, from the position `start` on.
internal fn note_first_leaf<K: Ordered + Copy + Owned, V: Owned>(
  edit noted: List<First<K>>,
  leaf: read Leaf<K, V>,
  start: Int,
) {
  from leaf
  spec all = firsts(leaf.labels, start, leaf.size())
  proved require leaf.is_linked() and 0 <= start <= leaf.size() and noted.size == 0
  claim never panics
  claim has_noted(noted, [], leaf, all)

  var rest = leaf.firsts_among(start, leaf.size())
  while rest.pop_least() is some(at) {
    decreases rest.below(256).size
    invariant noted.size <= all.size and rest.below(256) == all[noted.size..]
    invariant has_noted(noted, [], leaf, all[..noted.size])

    leaf.keys.prefetch(at)
    noted.push(First { label: leaf.label(at), at: u8(at), keys: leaf.keys })
  }
}

// Notes the labels that first appear in a later leaf, before the position `end`.
internal fn note_later_leaf<K: Ordered + Copy + Owned, V: Owned>(
  edit noted: List<First<K>>,
  leaf: read Leaf<K, V>,
  range: Range<K>,
  end: Int,
  all: ProofOnly<Entries<K, V>>,
  span: ProofOnly<Span<K>>,
) {
  from leaf
  spec offset = all.rank(span.low)
  proved require all.is_later_leaf(span, leaf, range) and 0 <= end <= leaf.size()
  proved require are_noted(noted, all, all.firsts(range, offset))
  claim never panics
  claim are_noted(noted, all, all.firsts(range, offset + end))

  chains = leaf.chains_starting_in(range)
  var positions = Positions.new()
  for done, chain in chains {
    invariant positions.below(256).size == done
    invariant every at in 0..256 {
      positions.has(at) == any i in 0..done { chains[i].first == at }
    }

    leaf.keys.prefetch(chain.first)
    positions.add(chain.first)
  }

  // The chains are in order of link, so each goes at the index that its position calls for.
  proof ranks_are_places(positions, 256)
  before = noted.size
  noted.grow_by(chains.size, First { label: 0, at: 0, keys: leaf.keys })
  ranks = positions.ranks()
  for done, chain in chains {
    invariant noted.size == before + chains.size and identical(noted[..before], old noted)
    invariant every i in 0..done {
      is_noted(noted, before + positions.below(chains[i].first).size, leaf, chains[i].first)
    }

    edit first = noted[before + ranks.of(chain.first)]
    first.label = chain.label
    first.at = chain.first
  }

  prove has_noted(noted, old noted, leaf, positions.below(256))
  noted.truncate(before + ranks.of(u8(end)))
  proof firsts_in_later_leaf(all, span, leaf, range, positions, end)
  proof leaf_says(all, span, leaf)
}

// These are the labels and keys of the entries at those positions.
pub spec fn are_noted<K: Ordered + Copy + Owned, V: Owned>(
  noted: [First<K>],
  all: Entries<K, V>,
  positions: [Int],
) -> Bool {
  opaque

  noted.size == positions.size and every i, first in noted {
    all.labels.get(positions[i]) == Int(first.label)
      and all.keys.get(positions[i]) == first.keys.get(first.at)
  }
}

// The `earlier` ones are followed by the leaf's entries at these positions.
pub spec fn has_noted<K: Ordered + Copy + Owned, V: Owned>(
  noted: [First<K>],
  earlier: [First<K>],
  leaf: Leaf<K, V>,
  positions: [Int],
) -> Bool {
  noted.size == earlier.size + positions.size
    and identical(noted[..earlier.size], earlier)
    and every i, at in positions { is_noted(noted, earlier.size + i, leaf, at) }
}

spec fn is_noted<K: Ordered + Copy + Owned, V: Owned>(
  noted: [First<K>],
  index: Int,
  leaf: Leaf<K, V>,
  at: Int,
) -> Bool {
  noted.get(index) is some(first)
    and first.at == at
    and leaf.labels.get(at) == Int(first.label)
    and identical(first.keys, leaf.keys)
}

pub proof fn first_leaf_is_noted<K: Ordered + Copy + Owned, V: Owned>(
  noted: [First<K>],
  all: Entries<K, V>,
  span: Span<K>,
  leaf: Leaf<K, V>,
  start: Int,
) {
  require all.fills(span, leaf),
    0 <= start <= leaf.size(),
    has_noted(noted, [], leaf, firsts(leaf.labels, start, leaf.size()))
  claim are_noted(noted, all, firsts(all.labels, all.rank(span.low) + start, all.rank(span.high)))

  firsts_in_first_leaf(all, span, leaf, start, leaf.size())
}
