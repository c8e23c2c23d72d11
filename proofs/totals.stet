// What totals stand for, and how each kind of piece extends them.

part of totals

pub spec fn Totals.count(self, label: LabelId) -> Int {
  opaque

  if label < dense_limit { @counts.get(label) else 0 } else { @sparse.get(label)?.0 else 0 }
}

// This means nothing until the label has been added.
pub spec fn Totals.last(self, label: LabelId) -> K? {
  opaque

  if label < dense_limit { @key_at(try @lasts.get(label)) } else { @sparse.get(label)?.1 }
}

spec fn Totals.key_at(self, at: KeyAt) -> K? {
  match try @pieces.get(at / dense_limit) {
    :leaf(keys) => keys.get(at % dense_limit)
    :tally(keys) => try keys.get(at % dense_limit)
  }
}

spec fn Totals.is_piece(self, piece: KeyAt, keys: Piece<K>) -> Bool {
  piece % dense_limit == 0
    and piece / dense_limit < @pieces.size
    and identical(@pieces[piece / dense_limit], keys)
}

pub spec fn Totals.piece_count(self) -> Int { @pieces.size }

// They have a place for each id that's less than the limit.
pub spec fn Totals.has_room(self, id_limit: Int) -> Bool {
  @counts.size == @lasts.size
    and min(id_limit, dense_limit) <= @counts.size <= dense_limit
    and @counts.size % block_size == 0
}

spec fn Totals.can_add(self, label: LabelId, count: Int) -> Bool {
  0 <= @count(label) + count <= Int.max_value()
}

pub spec fn Totals.can_add_leaf<K: Ordered + Copy + Owned, V: Owned>(
  self,
  leaf: Leaf<K, V>,
) -> Bool {
  @piece_count() < max_pieces
    and (every label in leaf.labels { @has_room(label + 1) })
    and every label: LabelId { 0 <= @count(label) <= max_entries }
}

pub spec fn Totals.can_add_tally(self, tally: Tally<K>) -> Bool {
  @piece_count() < max_pieces and @has_room(0) and every label: LabelId {
    @can_add(label, tally.count(label)) and (tally.count(label) == 0 or @has_room(label + 1))
  }
}

spec fn Totals.has_pieces_of(self, was: Totals<K>) -> Bool {
  identical(@pieces, was.pieces)
    and @counts.size == was.counts.size
    and @lasts.size == was.lasts.size
}

pub spec fn Totals.has_one_more_piece(self, was: Totals<K>) -> Bool {
  @piece_count() == was.piece_count() + 1
    and @counts.size == was.counts.size
    and @lasts.size == was.lasts.size
}

// They have the count and last key of each label from `start` up to `end`.
pub spec fn Totals.cover<K: Ordered + Copy + Owned, V: Owned>(
  self,
  all: Entries<K, V>,
  start: Int,
  end: Int,
) -> Bool {
  opaque

  0 <= start <= end <= all.size() and every label: LabelId { @cover_label(all, start, end, label) }
}

pub spec fn Totals.cover_label<K: Ordered + Copy + Owned, V: Owned>(
  self,
  all: Entries<K, V>,
  start: Int,
  end: Int,
  label: LabelId,
) -> Bool {
  @count(label) == all.count_in(start, end, label)
    and (last_before(all.labels, end, label) < start or @last(label) == all.key_before(end, label))
}

pub spec fn Totals.has_added(self, was: Totals<K>, label: LabelId, count: Int, last: K?) -> Bool {
  @count(label) == was.count(label) + count
    and if (last else was.last(label)) is some(key) { @last(label) == key } else { true }
}

spec fn Totals.has_added_only(self, was: Totals<K>, label: LabelId, count: Int, last: K?) -> Bool {
  @has_pieces_of(was)
    and @has_added(was, label, count, last)
    and every other: LabelId { other == label or @has_added(was, other, 0, none) }
}

pub spec fn Totals.has_added_tally(
  self,
  was: Totals<K>,
  tally: Tally<K>,
  label: LabelId,
  is_done: Bool,
) -> Bool {
  if is_done {
    @has_added(was, label, tally.count(label), tally.last(label))
  } else {
    @has_added(was, label, 0, none)
  }
}

pub spec fn Totals.has_added_leaf<K: Ordered + Copy + Owned, V: Owned>(
  self,
  was: Totals<K>,
  leaf: Leaf<K, V>,
  start: Int,
  end: Int,
) -> Bool {
  @has_one_more_piece(was) and every label: LabelId {
    @has_added_label(was, leaf, start, end, label, last_before(leaf.labels, end, label) >= start)
  }
}

spec fn Totals.has_added_label<K: Ordered + Copy + Owned, V: Owned>(
  self,
  was: Totals<K>,
  leaf: Leaf<K, V>,
  start: Int,
  end: Int,
  label: LabelId,
  is_done: Bool,
) -> Bool {
  if not is_done { return @has_added(was, label, 0, none) }
  count = count_before(leaf.labels, end, label) - count_before(leaf.labels, start, label)
  @has_added(was, label, count, leaf.keys.get(last_before(leaf.labels, end, label)))
}

pub proof fn leaf_is_covered<K: Ordered + Copy + Owned, V: Owned>(
  was: Totals<K>,
  now: Totals<K>,
  all: Entries<K, V>,
  start: Int,
  span: Span<K>,
  leaf: Leaf<K, V>,
  from: Int,
  to: Int,
) {
  spec offset = all.rank(span.low)

  require all.fills(span, leaf), 0 <= from <= to <= leaf.size()
  require was.cover(all, start, offset + from), now.has_added_leaf(was, leaf, from, to)

  claim now.cover(all, start, offset + to)

  prove every label: LabelId { now.cover_label(all, start, offset + to, label) } by {
    label_in_leaf(all, span, leaf, from, label)
    label_in_leaf(all, span, leaf, to, label)
  }
}

pub proof fn tally_is_covered<K: Ordered + Copy + Owned, V: Owned>(
  was: Totals<K>,
  now: Totals<K>,
  all: Entries<K, V>,
  start: Int,
  middle: Int,
  end: Int,
  tally: Tally<K>,
) {
  require was.cover(all, start, middle), all.tallies(middle, end, tally)
  require every label: LabelId { now.has_added_tally(was, tally, label, true) }
  claim now.cover(all, start, end)
}

proof fn blocks_fit<K: Ordered + Copy + Owned>(totals: Totals<K>, tally: Tally<K>) {
  require totals.can_add_tally(tally)
  claim every block in 0..64 {
    if has_bit(tally.used_blocks, block) {
      block * block_size < tally.counts.size and (block + 1) * block_size <= totals.counts.size
    }
  }
}

pub proof fn leaf_fits<K: Ordered + Copy + Owned, V: Owned>(
  totals: Totals<K>,
  all: Entries<K, V>,
  start: Int,
  end: Int,
  id_limit: Int,
  span: Span<K>,
  leaf: Leaf<K, V>,
) {
  require totals.cover(all, start, end),
    totals.has_room(id_limit),
    totals.piece_count() < max_pieces
  require all.has_ids_below(id_limit), all.fills(span, leaf)
  claim totals.can_add_leaf(leaf)
}

pub proof fn tally_fits<K: Ordered + Copy + Owned, V: Owned>(
  totals: Totals<K>,
  all: Entries<K, V>,
  start: Int,
  middle: Int,
  end: Int,
  id_limit: Int,
  tally: Tally<K>,
) {
  require totals.cover(all, start, middle),
    totals.has_room(id_limit),
    totals.piece_count() < max_pieces
  require all.has_ids_below(id_limit), all.tallies(middle, end, tally)
  claim totals.can_add_tally(tally)
}
