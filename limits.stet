// The limits that the map's claims are written in terms of. README.md gives them to users, and
// proved.stet holds them to its numbers.

import ./labels { LabelId }

// No machine has the memory for more, and it keeps every sum of counts far from overflowing.
pub const max_entries = 1 << 48

// Each label needs an id, and the number of ids has to fit in that type too.
pub const max_labels = LabelId.max_value()

// The most children that a branch has. A wider one makes the tree shallower, but a query may have
// to add up that many subtrees on each level.
pub const max_fanout = 32

// The most levels of branches. A tree that has h of them has at least 2^(h - 1) entries, so one
// more would take more than `max_entries`.
pub const max_height = 49

// Each count that a user gets is converted to this, and claims the same limits. That makes the
// claim quick to prove, without the tree's, which it has to be for a user's guard to rest on it.
pub type Count = Int where 0 <= it <= max_entries

// This is the only panic that an edit can end in.
internal fn map_is_full() -> never {
  panic("a map holds at most 2^48 entries and 2^32 - 1 labels")
}
