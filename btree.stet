// A B+ tree of labeled entries, in which each entry links to the previous one with its label.
//
// A branch keeps the least link under each of its children, and a tally of the labels under it. The
// nodes are kept in lists and know their parents, so an edit searches for its key just once, and
// then works upward from the leaf.

part btree_balance
part btree_links
part btree_matches
part btree_search
part btree_spec
part proofs/balance
part proofs/btree
part proofs/matches
part proofs/search

import ./appearances { First, are_noted, first_leaf_is_noted, note_first_leaf, note_later_leaf }
import ./distinct_labels { Order, Summary }
import ./entries {
  Change, Cut, Entries, Span, chains_count_firsts, change_elsewhere, change_here, change_is_tallied,
  firsts_in_first_leaf, growth_elsewhere, growth_here, growth_keeps_counts, key_before_in_leaf,
  keys_ascend, label_in_leaf, leaf_has_first, leaf_says, leaf_splits, leaves_join,
  linking_keeps_counts, range_divides, range_meets_cut, rank_divides, rank_grows, rank_of_key,
  ranks_ascend, step_unlinks, tallies_join, tally_says,
}
import ./labeling {
  after_linking, count_before, counted_if_present, firsts, firsts_grow, is_insertion, is_nth,
  last_before, last_is_counted,
}
import ./labels { LabelId, Labels }
import ./leaf { Leaf, is_less, least_link_starts, max_leaf_size, starts_chain, stretch_says }
import ./limits { Count, max_entries, max_fanout, max_height }
import ./range { Range }
import ./tally { Tally, dense_limit }
import ./totals { Totals, leaf_fits, leaf_is_covered, max_pieces, tally_fits, tally_is_covered }

// How wide the nodes may be. Tests use narrow ones, to get a deep tree from a few entries.
pub data Shape { leaf_size: Int = max_leaf_size, fanout: Int = max_fanout }
  where 2 <= leaf_size <= max_leaf_size and 3 <= fanout <= max_fanout

pub type BTree<K: Key + Ordered + Copy + Owned, V: Owned> {
  shape: Shape,

  // Only an empty tree has an empty leaf.
  leaves: List<Leaf<K, V>>,
  leaf_parents: List<Slot>,
  branches: List<Branch<K>>,

  // These indexes are no longer in use.
  free_leaves: List<Int> = [],
  free_branches: List<Int> = [],

  // The leaf that has the greatest keys.
  last_leaf: Int = 0,

  // What the tree stands for, and the keys that each leaf covers.
  pub readonly all: ProofOnly<Entries<K, V>>,
  leaf_spans: ProofOnly<List<Span<K>>>,
}

// The root is always the first branch, and the first leaf always has the least keys.
const root = 0
const first_leaf = 0

type Branch<K: Key + Ordered + Copy + Owned> {
  parent: Slot? = none,
  has_leaves: Bool,
  span: ProofOnly<Span<K>>,
  children: List<Child<K>> = [],

  // There's one between each two children. The keys to its left are less, and the rest aren't.
  separators: List<K> = [],

  // These count the entries below it.
  size: Int = 0,
  tally: Tally<K> = Tally.new(),
}

// `node` is the index of a leaf or a branch.
type Child<K> { node: Int, least_link: K? = none }

// Where a node hangs: its parent branch, and its position among that branch's children.
type Slot { branch: Int, position: Int }

// Where an entry is, or would go. It's good until the next insertion or removal.
pub type Place { leaf: Int, at: Int }

internal fn BTree.new(shape: Shape = Shape {}) -> BTree<K, V> {
  claim result.is_valid() and result.all.size() == 0

  BTree {
    shape,
    leaves: [Leaf.new()],
    leaf_parents: [Slot { branch: root, position: 0 }],
    branches: [
      Branch {
        has_leaves: true,
        span: proof_only(Span<K> { level: 1 }),
        children: [Child { node: first_leaf }],
        tally: Tally.dense(),
      },
    ],
    all: proof_only(Entries<K, V>.empty()),
    leaf_spans: proof_only([Span<K> { level: 0 }]),
  }
}

internal fn BTree.size(self) -> Int {
  claim if @is_sound() and @all.is_linked() { result == @all.size() }

  @branches[root].size
}

internal fn BTree.key(self, place: Place) -> read K {
  proved require @is_valid() and @is_taken(place)
  claim never panics
  claim identical(result, @all.keys[@position(place)])

  proof leaf_says(@all, @leaf_spans[place.leaf], @leaves[place.leaf])
  @leaves[place.leaf].keys[place.at]
}

internal fn BTree.value(self, place: Place) -> read V {
  proved require @is_valid() and @is_taken(place)
  claim never panics
  claim identical(result, @all.values[@position(place)])

  proof leaf_says(@all, @leaf_spans[place.leaf], @leaves[place.leaf])
  @leaves[place.leaf].value(place.at)
}

internal inline fn BTree.edit_value(edit self, place: Place, change: fn(edit V)) {
  spec at = (old self).position(place)
  proved require @is_valid() and @is_taken(place)
  claim @is_valid()
    and @all.size() == (old @all).size()
    and identical(@all, (old @all).with_value(at, @all.values[at]))
  claim @has_places_of(old self)

  proof leaf_says(@all, @leaf_spans[place.leaf], @leaves[place.leaf])
  @leaves[place.leaf].edit_value(place.at, change)
  @all = proof_only(@all.with_value(at, @leaves[place.leaf].contents[place.at]))
  proof value_edit_keeps(old self, self, place, @leaves[place.leaf].contents[place.at])
}

internal fn BTree.label(self, place: Place) -> LabelId {
  proved require @is_valid() and @is_taken(place)
  claim never panics
  claim result == @all.labels[@position(place)]

  proof leaf_says(@all, @leaf_spans[place.leaf], @leaves[place.leaf])
  @leaves[place.leaf].label(place.at)
}

// Returns the key's place, and whether the key is there.
internal fn BTree.find(self, key: K) -> (Place, Bool) {
  proved require @is_valid()
  claim never panics
  claim @is_found_at(result.0, key, result.1)

  // Keys often come and go at the ends.
  last = @leaves[@last_leaf]
  if last.keys.last() is some(greatest) and greatest < key {
    proof key_is_in_span(self, @last_leaf, last.size() - 1)
    return (Place { leaf: @last_leaf, at: last.size() }, false)
  }

  if @leaves[first_leaf].keys.first() is some(least) and key <= least {
    proof key_is_in_span(self, first_leaf, 0)
    return (Place { leaf: first_leaf, at: 0 }, key == least)
  }

  index = @find_leaf(other => other <= key)
  leaf = @leaves[index]
  leaf.prefetch_for_value()
  place = Place { leaf: index, at: leaf.keys.partition_point(other => other < key) }
  proof found_in_leaf(self, place, key)
  if place.at == leaf.size() or leaf.keys[place.at] != key { return (place, false) }
  leaf.prefetch_value(place.at)
  (place, true)
}

// The leaf in which the keys that `is_before` is true for come to an end.
fn BTree.find_leaf(self, is_before: fn(K) -> Bool) -> Int {
  proved require @is_wired()
  claim @is_leaf(result) and ends_in(@leaf_spans[result], is_before)

  var node = root
  loop {
    decreases @level(node)
    invariant @is_branch(node) and ends_in(@branches[node].span, is_before)

    branch = @branches[node]
    for at in 0..branch.children.size by 2 { branch.children.prefetch(at) }
    position = branch.separators.partition_point(is_before)
    proof {
      about_branch(self, node)
      about_slot(self, node, position)
    }

    node = branch.children[position].node
    if branch.has_leaves { return node }
  }
}

fn BTree.parent_of(self, branch: Int) -> Slot {
  @branches[branch].parent else panic("only the root has no parent")
}

// Adds an entry at the place that `find` gave for its key, which isn't in the tree.
internal fn BTree.insert(edit self, found: Place, take key: K, label: LabelId, take value: V) {
  spec at = (old @all).rank(:before(old key))
  proved require @is_valid() and @is_found_at(found, key, false) and @all.size() < max_entries
  claim never panics
  claim @is_valid() and identical(@all, (old @all).with_entry(key, value).with_label(at, label))

  place = @make_room(found, key)
  proof place_is_in_leaf(self, place, key)
  spec was = self
  @all = proof_only(@all.with_entry(key, value))
  @leaves[place.leaf].insert(place.at, key, value)
  proof {
    leaf_edit_keeps(was, self, place.leaf)
    growth_keeps(was, self, place)
    leaf_is_held(self, place.leaf, Change {})
  }

  @link(place, label)
}

internal fn BTree.remove(edit self, place: Place) -> V {
  spec at = (old self).position(place)
  proved require @is_valid() and @is_taken(place)
  claim never panics
  claim @is_valid() and identical(@all, (old @all).without_label(at).without_entry(at))
  claim identical(result, (old @all).values[at])

  @unlink(place)
  spec was = self
  proof leaf_says(@all, @leaf_spans[place.leaf], @leaves[place.leaf])
  @all = proof_only(@all.without_entry(at))
  (_, value) = @leaves[place.leaf].remove(place.at)
  proof {
    leaf_edit_keeps(was, self, place.leaf)
    rank_grows(@all, was.all, at, @leaf_spans[place.leaf].low)
    growth_keeps(self, was, place)
  }

  @merge_if_small(place.leaf)
  value
}

internal fn BTree.relabel(edit self, place: Place, label: LabelId) {
  spec at = (old self).position(place)
  proved require @is_valid() and @is_taken(place)
  claim never panics
  claim @is_valid() and identical(@all, (old @all).without_label(at).with_label(at, label))
  claim @is_taken(place) and @position(place) == at and @has_places_of(old self)

  if @label(place) == label { return }
  @unlink(place)
  @link(place, label)
}
