// Finds one label's entries in a range, which are its matches.
//
// A label's entries are numbered from 0, in order of key, so its matches have a run of numbers. The
// tallies turn a place into a number and a number into a place, without reading what's between.

part of btree

// The label's entries from the number `start` up to `end`. There's at least one.
pub data Matches { label: LabelId, start: Int, end: Int }

internal fn Matches.size(self) -> Int { @end - @start }

pub spec fn Matches.first_few(self, count: Int) -> Matches {
  Matches { ..self, end: min(@start + max(count, 0), @end) }
}

// The number of the match that a visit comes to after it has done this many.
internal fn Matches.number_after(self, done: Int, order: Order) -> Int {
  match order {
    :ascending => @start + done
    :descending => @end - 1 - done
  }
}

internal fn BTree.matches(self, label: LabelId, range: Range<K>) -> Matches? {
  spec wanted_start = count_before(@all.labels, @all.start(range), label)
  spec wanted_end = count_before(@all.labels, @all.end(range), label)
  proved require @is_valid()
  claim never panics
  claim if result is some(found) {
    found.label == label and wanted_start == found.start < found.end == wanted_end
  } else {
    wanted_start == wanted_end
  }

  claim BTree.count_under.calls.size <= 2 * max_fanout * @height()

  proof range_divides(@all, range)
  proof counted_if_present(@all.labels, @all.start(range), @all.end(range), label)
  if range.is_backward() { return none }
  (first, last) = (@first_leaf_of(range), @last_leaf_of(range))
  start = @number_at(Place { leaf: first, at: @start_in(first, range) }, label)
  end = @number_at(Place { leaf: last, at: @end_in(last, range) }, label)
  if start < end { Matches { label, start, end } } else { none }
}

// How many of the label's entries come before this place.
fn BTree.number_at(self, place: Place, label: LabelId) -> Int {
  proved require @is_valid() and @is_leaf(place.leaf)
  proved require 0 <= place.at <= @leaves[place.leaf].size()
  claim never panics
  claim result == count_before(@all.labels, @position(place), label)
  claim BTree.count_under.calls.size <= max_fanout * @height()

  proof {
    about_leaf(self, place.leaf)
    leaf_is_held(self, place.leaf, Change {})
    label_in_leaf(@all, @leaf_spans[place.leaf], @leaves[place.leaf], place.at, label)
    label_in_leaf(
      @all,
      @leaf_spans[place.leaf],
      @leaves[place.leaf],
      @leaves[place.leaf].size(),
      label,
    )
  }

  spec wanted = count_before(@all.labels, @position(place), label)
  var later = @leaves[place.leaf].count_from(place.at, label), parent = @leaf_parents[place.leaf]
  loop {
    decreases @depth(parent.branch)
    invariant @is_slot(parent)
      and 0 <= later == @number_before(parent.branch, parent.position + 1, label) - wanted
    invariant BTree.count_under.calls.size <= max_fanout * (@level(parent.branch) - 1)

    proof {
      about_branch(self, parent.branch)
      tally_is_bound(self, parent.branch, label)
    }

    spec offset = later + @number_before(parent.branch, @width(parent.branch), label)
    branch = @branches[parent.branch]
    var bound = branch.tally.last_key(label)
    for position in reverse parent.position + 1..branch.children.size {
      invariant 0 <= later == offset - @number_before(parent.branch, position, label)
      invariant @is_bound(bound, parent.branch, position, label)
      invariant BTree.count_under.calls.size <= max_fanout * @level(parent.branch) - position

      later += @count_under(parent.branch, position, label, edit bound)
    }

    parent = branch.parent else return branch.tally.count_of(label) - later
  }
}

// The place of the label's entry that has this number.
internal fn BTree.place_of(self, label: LabelId, number: Int) -> Place {
  proved require @is_valid() and 0 <= number < count_before(@all.labels, @all.size(), label)
  claim never panics
  claim @is_numbered(result, label, number)
  claim BTree.count_under.calls.size <= max_fanout * @height()

  proof {
    about_root(self)
    about_branch(self, root)
    tally_is_bound(self, root, label)
  }

  // `end` is the number that follows the label's last entry under the child at `position`.
  var index = root, position = @branches[root].children.size - 1
  var end = @branches[root].tally.count_of(label), bound = @branches[root].tally.last_key(label)
  loop {
    decreases (@level(index), position)
    invariant @is_branch(index) and 0 <= position < @width(index)
    invariant @number_before(index, 0, label)
      <= number
      < end
      == @number_before(index, position + 1, label)
    invariant @is_bound(bound, index, position + 1, label)
    invariant BTree.count_under.calls.size + position < max_fanout * (@height() - @level(index) + 1)

    proof about_child(self, index, position)
    count = @count_under(index, position, label, edit bound)
    if number < end - count {
      (position, end) = (position - 1, end - count)
      continue
    }

    node = @branches[index].children[position].node
    if @branches[index].has_leaves {
      proof label_in_leaf(@all, @leaf_spans[node], @leaves[node], @leaves[node].size(), label)
      at = @leaves[node].position_from_end(label, end - 1 - number)
      proof {
        label_in_leaf(@all, @leaf_spans[node], @leaves[node], at, label)
        leaf_says(@all, @leaf_spans[node], @leaves[node])
      }

      return Place { leaf: node, at }
    }

    proof tally_is_bound(self, node, label)
    (index, position) = (node, @branches[node].children.size - 1)
    bound = @branches[node].tally.last_key(label)
  }
}

// The label's count under the child at this position. Call it from right to left, with `bound`
// starting as the label's last key in the branch. That then follows the label's links, so that the
// leaves between them aren't searched: each may have a chain for every entry.
fn BTree.count_under(self, index: Int, position: Int, label: LabelId, edit bound: read K?) -> Int {
  from self
  proved require @is_valid() and @is_branch(index) and 0 <= position < @width(index)
  proved require @is_bound(bound, index, position + 1, label)
  claim never panics
  claim 0
    <= result
    == @all.count_in(@rank_at(index, position), @rank_at(index, position + 1), label)
  claim @is_bound(bound, index, position, label)

  spec start = @rank_at(index, position)
  spec end = @rank_at(index, position + 1)
  proof {
    about_child(self, index, position)
    about_slot(self, index, position)
    counted_if_present(@all.labels, start, end, label)
    rank_divides(@all, @branches[index].cut(position))
    keys_ascend(@all, last_before(@all.labels, start, label), last_before(@all.labels, end, label))
  }

  branch = @branches[index]
  key = bound else return 0
  if position > 0 and key < branch.separators[position - 1] { return 0 }
  node = branch.children[position].node
  if not branch.has_leaves {
    proof branch_is_counted(self, @all, node, label)
    return @branches[node].tally.count_of(label)
  }

  leaf = @leaves[node]
  proof label_in_leaf(@all, @leaf_spans[node], leaf, leaf.size(), label)
  chain = leaf.chains[leaf.find_chain(label) else return 0]
  proof {
    label_in_leaf(@all, @leaf_spans[node], leaf, chain.first, label)
    key_before_in_leaf(@all, @leaf_spans[node], leaf, chain.first, label)
    key_before_in_leaf(@all, @leaf_spans[node], leaf, 0, label)
  }

  bound = leaf.link(chain.first)
  chain.count
}

// Visits this many of the matches, and stops at the first call that fails.
internal fn BTree.each_match<K: Key + Ordered + Copy + Owned, V: Owned, E>(
  self,
  matches: Matches,
  order: Order,
  count: Int,
  visit: fn(K, V) fails E,
) fails E {
  proved require @is_valid() and 0 < count <= matches.size()
  proved require 0 <= matches.start
    and matches.end <= count_before(@all.labels, @all.size(), matches.label)
  claim before call_visit<K, V>(key, value, _) {
    call_visit.calls.size < count
      and @all.is_nth_with(
        matches.label,
        matches.number_after(call_visit.calls.size, order),
        key,
        value,
      )
  }

  claim before call_visit { call_visit never failed }
  claim if succeeds { call_visit.calls.size == count and call_visit never failed }
  claim before BTree.count_under {
    BTree.count_under.calls.size < max_fanout * @height() * (call_visit.calls.size + 1)
  }

  var place = @place_of(matches.label, matches.number_after(0, order))
  for done in 0..count {
    invariant call_visit.calls.size == done and call_visit never failed
    invariant BTree.count_under.calls.size <= max_fanout * @height() * max(done, 1)
    invariant @is_numbered(place, matches.label, matches.number_after(max(done - 1, 0), order))

    if done > 0 {
      place = match order {
        :ascending => @next_place(place, matches.label, matches.number_after(done, order))
        :descending => @previous_place(place)
      }
    }

    proof rank_of_key(@all, @position(place))
    call_visit(@key(place), @value(place), visit)
  }
}

// The key of the previous entry with the same label, if there is one.
internal fn BTree.previous_key(self, place: Place) -> read K? {
  proved require @is_valid() and @is_taken(place)
  claim never panics
  claim result == @all.key_before(@position(place), @all.labels[@position(place)])

  proof link_is_previous(self, place)
  @leaves[place.leaf].link(place.at)
}

// The place of the previous entry with the same label, which has to have one.
fn BTree.previous_place(self, place: Place) -> Place {
  spec label = @all.labels[@position(place)]
  spec number = count_before(@all.labels, @position(place), label)
  proved require @is_valid() and @is_taken(place) and number > 0
  claim never panics
  claim @is_taken(result) and is_nth(@all.labels, @position(result), label, number - 1)

  proof {
    link_is_previous(self, place)
    last_is_counted(@all.labels, @position(place), label)
    rank_of_key(@all, last_before(@all.labels, @position(place), label))
  }

  leaf = @leaves[place.leaf]
  if leaf.previous_position(place.at) is some(at) { return Place { leaf: place.leaf, at } }
  @find(@previous_key(place) else panic("the label has an earlier entry")).0
}

// The place of the label's entry that has this number, given that of the one before it.
internal fn BTree.next_place(self, place: Place, label: LabelId, number: Int) -> Place {
  proved require @is_valid() and @is_numbered(place, label, number - 1)
  proved require number < count_before(@all.labels, @all.size(), label)
  claim never panics
  claim @is_numbered(result, label, number)
  claim BTree.count_under.calls.size <= max_fanout * @height()

  proof link_is_previous(self, place)
  leaf = @leaves[place.leaf]
  if leaf.next_position(place.at) is some(at) {
    proof link_makes_next(self, place, Place { leaf: place.leaf, at })
    return Place { leaf: place.leaf, at }
  }

  // A search from the root may count the label in a whole row of leaves, so it's only for moving on
  // to another branch.
  proof about_leaf(self, place.leaf)
  parent = @leaf_parents[place.leaf]
  branch = @branches[parent.branch]
  if branch.tally.last_key(label) != leaf.keys[place.at] {
    for position in parent.position + 1..branch.children.size {
      proof about_child(self, parent.branch, position)
      node = branch.children[position].node
      if @leaves[node].position_after(leaf.keys[place.at]) is some(at) {
        proof link_makes_next(self, place, Place { leaf: node, at })
        return Place { leaf: node, at }
      }
    }
  }

  @place_of(label, number)
}

pub spec fn BTree.is_numbered(self, place: Place, label: LabelId, number: Int) -> Bool {
  @is_taken(place) and is_nth(@all.labels, @position(place), label, number)
}
