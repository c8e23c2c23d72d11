// Gives each label that's in use a small number, so that the tree never hashes or compares labels.

import ./limits { map_is_full, max_labels }

// This is wide enough for as many keys as a Map can hold.
pub type LabelId = u32

type Usage { id: LabelId, entry_count: Int }

pub type Labels<L: Key + Copy + Owned> {
  usages: Map<L, Usage> = Map(),

  // Where each id's label is in `usages`, if the id is in use.
  positions: List<u32> = [],

  // The least is reused first, since a tally is quickest for small ids.
  free_ids: Heap<LabelId> = Heap(),
}
  claim @is_valid()

internal fn Labels.new() -> Labels<L> {
  claim every id: LabelId { result.entry_count(id) == 0 }

  Labels {}
}

// The number of labels that are in use.
internal fn Labels.size(self) -> Int { @usages.size }

// Every id is less than this.
internal fn Labels.id_limit(self) -> Int { @positions.size }

internal fn Labels.label(self, id: LabelId) -> read L {
  proved require @label_of(id) is not none
  claim never panics
  claim @label_of(id) == result

  @usages.key_at(@positions[id])
}

// The label's id, or none if it isn't in use.
internal fn Labels.id_of(self, label: L) -> LabelId? {
  claim never panics
  claim every id: LabelId { (result == id) == (@label_of(id) == label) }

  @usages.get(label)?.id
}

// Counts one more entry with this label, and returns the label's id. Tests pass a small limit on
// the number of labels.
internal fn Labels.acquire(edit self, label: L, limit: LabelId = max_labels) -> LabelId {
  proved require every id: LabelId { @entry_count(id) < Int.max_value() }
  claim never panics except [map_is_full]
  claim before map_is_full() { (old self).size() >= limit and not (old self).has(label) }
  claim @label_of(result) == label
  claim every id: LabelId {
    @entry_count(id) == (old self).entry_count(id) + Int(id == result)
  }

  claim every id: LabelId {
    if (old self).label_of(id) is some(was) { @label_of(id) == was }
  }

  if @usages.size >= limit and not @usages.has(label) { map_is_full() }
  id = @free_ids.peek() else u32(@positions.size)
  position = @usages.position_or_insert(label, Usage { id, entry_count: 0 })
  edit usage = @usages.value_at(position)
  if usage.entry_count == 0 {
    if @free_ids.pop((a, b) => a < b) is none { @positions.push(0) }
    @positions[id] = u32(position)
  }

  usage.entry_count += 1
  usage.id
}

// Counts one entry fewer with this label, and forgets the label if that was its last.
internal fn Labels.release(edit self, id: LabelId) {
  proved require @entry_count(id) > 0
  claim never panics
  claim every other: LabelId {
    @entry_count(other) == (old self).entry_count(other) - Int(other == id)
  }

  claim every other: LabelId {
    if @entry_count(other) > 0 { @label_of(other) == (old self).label_of(other) }
  }

  position = @positions[id]
  edit usage = @usages.value_at(position)
  usage.entry_count -= 1
  if usage.entry_count > 0 { return }

  // The Map's last label moves into the gap.
  @positions[@usages.value_at(@usages.size - 1).id] = position
  _ = @usages.swap_remove(copy @usages.key_at(position))
  @free_ids.push(id, (a, b) => a < b)
}

// The label that has this id, if any does.
pub spec fn Labels.label_of(self, id: Int) -> L? {
  if @is_in_use(id) { @usages.entry_list()[@positions[id]].key } else { none }
}

pub spec fn Labels.has(self, label: L) -> Bool {
  any id: LabelId { @label_of(id) == label }
}

pub spec fn Labels.entry_count(self, id: Int) -> Int {
  if @is_in_use(id) { @usages.entry_list()[@positions[id]].value.entry_count } else { 0 }
}

spec fn Labels.is_in_use(self, id: Int) -> Bool {
  0 <= id < @positions.size
    and @positions[id] < @usages.size
    and @usages.entry_list()[@positions[id]].value.id == id
}

// Each label has an entry and an id of its own. Each other id is free, just once.
spec fn Labels.is_valid(self) -> Bool {
  opaque

  free = @free_ids.unordered()
  (every position, entry in @usages.entry_list() {
    entry.value.entry_count > 0
      and entry.value.id < @positions.size
      and @positions[entry.value.id] == position
  })
    and (every id in free { id < @positions.size and not @is_in_use(id) })
    and free.all_distinct(id => id)
    and @usages.size + free.size == @positions.size <= max_labels
}

pub proof fn one_id_per_label<L: Key + Copy + Owned>(labels: Labels<L>, a: Int, b: Int) {
  claim if labels.label_of(a) is some(label) and labels.label_of(b) == label { a == b }
}

pub proof fn no_more_ids_than_labels<L: Key + Copy + Owned>(labels: Labels<L>, ids: [Int]) {
  require ids.all_distinct(id => id), every id in ids { labels.label_of(id) is not none }
  claim ids.size <= labels.size()

  pigeonhole_in_range(ids, id => Int(labels.positions.get(id) else 0), 0, labels.size())
}
