// Gives each label that's in use a small number, so that the tree never hashes or compares labels.

// This is wide enough for as many keys as a Map can hold.
pub type LabelId = u32

type Usage { id: LabelId, entry_count: Int }

pub type Labels<L: Key + Copy + Owned> {
  usages: Map<L, Usage> = Map(),

  // Where each id's label is in `usages`, if the id is in use.
  positions: List<u32> = [],

  // The least is reused first, since a tally is quickest for small ids.
  free_ids: Heap<LabelId> = Heap(),
}

pub fn Labels.new() -> Labels<L> { Labels {} }

// The number of labels that are in use.
pub fn Labels.size(self) -> Int { @usages.size }

// Every id is less than this.
pub fn Labels.id_limit(self) -> Int { @positions.size }

pub fn Labels.label(self, id: LabelId) -> read L { @usages.key_at(@positions[id]) }

// Counts one more entry with this label, and returns the label's id.
pub fn Labels.acquire(edit self, label: L) -> LabelId {
  id = @free_ids.peek() else u32(@positions.size)
  position = @usages.position_or_insert(label, Usage { id, entry_count: 0 })
  edit usage = @usages.value_at(position)
  if usage.entry_count == 0 {
    if @free_ids.pop((a, b) => a < b) is none { @positions.push(0) }
    @positions[id] = u32(position)
  }

  usage.entry_count += 1
  usage.id
}

// Counts one entry fewer with this label, and forgets the label if that was its last.
pub fn Labels.release(edit self, id: LabelId) {
  position = @positions[id]
  edit usage = @usages.value_at(position)
  usage.entry_count -= 1
  if usage.entry_count > 0 { return }

  // The Map's last label moves into the gap.
  @positions[@usages.value_at(@usages.size - 1).id] = position
  _ = @usages.swap_remove(copy @usages.key_at(position))
  @free_ids.push(id, (a, b) => a < b)
}

// It has just the labels of these entries, with their ids and counts, and every other id is free.
pub spec fn Labels.counts(self, entries: [(LabelId, L)]) -> Bool {
  @usages.size + @free_ids.unordered().size == @positions.size
    and (every (id, label) in entries { @usages.get(label)?.id == id })
    and (every label, usage in @usages {
      @positions.get(usage.id) is some(position)
        and @usages.position(label) == Int(position)
        and 0 < usage.entry_count == entries.count(entry => entry.0 == usage.id)
    })
    and every id in 0..@positions.size {
      @free_ids.unordered().has(u32(id)) or entries.any(entry => entry.0 == id)
    }
}
