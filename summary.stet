// One label's entries in a range: the first and last of their keys, and how many there are.
pub data Summary<K, L> { label: L, first_key: K, last_key: K, count: Int }
