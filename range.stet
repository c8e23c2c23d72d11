// A range of keys. Each end may include its key, exclude it or be left open.

pub type Bound<K> = unbounded | included(K) | excluded(K)

// `Range {}` holds every key, and `Range { start: :excluded(k) }` every key after k. A range that
// ends before it starts holds none.
pub data Range<K: Ordered> { start: Bound<K> = :unbounded, end: Bound<K> = :unbounded }

// The keys from `start` up to `end`, without `end`, as in `start..end`.
pub fn Range.half_open(take start: K, take end: K) -> Range<K> {
  claim every key: K { result.has(key) == (old start <= key < old end) }

  Range { start: :included(start), end: :excluded(end) }
}

// The keys from `start` to `end`, with both, as in `start..=end`.
pub fn Range.closed(take start: K, take end: K) -> Range<K> {
  claim every key: K { result.has(key) == (old start <= key <= old end) }

  Range { start: :included(start), end: :included(end) }
}

pub fn Range.has(self, key: K) -> Bool {
  claim result
    == not ((@start is :included(a) and key < a)
      or (@start is :excluded(b) and key <= b)
      or (@end is :included(c) and key > c)
      or (@end is :excluded(d) and key >= d))

  not @starts_after(key) and not @ends_before(key)
}

// Whether the key is too small to be in the range.
pub fn Range.starts_after(self, key: K) -> Bool {
  match @start {
    :unbounded => false
    :included(start) => key < start
    :excluded(start) => key <= start
  }
}

// Whether the key is too large to be in the range.
pub fn Range.ends_before(self, key: K) -> Bool {
  match @end {
    :unbounded => false
    :included(end) => end < key
    :excluded(end) => end <= key
  }
}

// Whether its start comes after its end, so that a key could be too small and too large at once.
internal fn Range.is_backward(self) -> Bool {
  claim every key: K { result or not (@starts_after(key) and @ends_before(key)) }
  claim every key: K { not (result and @has(key)) }

  match @start {
    :unbounded => false
    :included(start) | :excluded(start) => @ends_before(start)
  }
}
