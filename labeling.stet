// Definitions and lemmas about a list of label ids, with one for each entry in order of key. The
// claims on leaves, tallies and the tree are all written in these terms.

// An unlinked entry has this in place of an id, while it's being added, removed or relabeled.
pub const no_label = -1

// The position of the label's last entry before `end`, or -1 if there's none.
pub spec fn last_before(labels: [Int], end: Int, label: Int) -> Int {
  opaque

  decreases max(end, 0)
  claim -1 <= result < min(max(end, 0), labels.size)
  claim result == -1 or labels[result] == label
  claim every at in result + 1..min(end, labels.size) { labels[at] != label }

  if end <= 0 { return -1 }
  if end <= labels.size and labels[end - 1] == label {
    end - 1
  } else {
    last_before(labels, end - 1, label)
  }
}

// The number of entries before `end` that have the label.
pub spec fn count_before(labels: [Int], end: Int, label: Int) -> Int {
  opaque

  decreases max(end, 0)
  claim 0 <= result <= max(end, 0)

  if end <= 0 { return 0 }
  count_before(labels, end - 1, label) + Int(end <= labels.size and labels[end - 1] == label)
}

// The entry at this position has the label, and so do `n` before it.
pub spec fn is_nth(labels: [Int], at: Int, label: Int, n: Int) -> Bool {
  labels.get(at) == label and count_before(labels, at, label) == n
}

// `longer` is `shorter` with one more item, at this position.
pub spec fn is_insertion<T: Exact>(shorter: [T], longer: [T], at: Int) -> Bool {
  0 <= at <= shorter.size
    and longer.size == shorter.size + 1
    and (every i in 0..at { identical(longer[i], shorter[i]) })
    and (every i in at..shorter.size { identical(longer[i + 1], shorter[i]) })
    and (every i in at + 1..longer.size { identical(longer[i], shorter[i - 1]) })
}

// `part` is the stretch of `whole` that begins at `start`.
pub spec fn is_part<T: Exact>(part: [T], whole: [T], start: Int) -> Bool {
  0 <= start
    and start + part.size <= whole.size
    and identical(part, whole[start..start + part.size])
}

pub proof fn counted_if_present(labels: [Int], start: Int, end: Int, label: Int) {
  require 0 <= start <= end
  decreases end
  claim 0 <= count_before(labels, end, label) - count_before(labels, start, label) <= end - start
  claim (count_before(labels, end, label) > count_before(labels, start, label))
    == (last_before(labels, end, label) >= start)
  claim last_before(labels, end, label) >= start
    or last_before(labels, end, label) == last_before(labels, start, label)

  if start < end { counted_if_present(labels, start, end - 1, label) }
}

// The label's last entry before `end` is the last that's counted there.
pub proof fn last_is_counted(labels: [Int], end: Int, label: Int) {
  spec last = last_before(labels, end, label)

  decreases max(end, 0)

  claim count_before(labels, end, label)
    == if last < 0 { 0 } else { count_before(labels, last, label) + 1 }

  if end > 0 { last_is_counted(labels, end - 1, label) }
}

// An entry is before a position just when its number is less than the count there.
pub proof fn numbers_ascend(labels: [Int], at: Int, end: Int, label: Int) {
  require 0 <= end, labels.get(at) == label
  claim (at < end) == (count_before(labels, at, label) < count_before(labels, end, label))
}

pub proof fn one_more(labels: [Int], at: Int, label: Int) {
  spec is_match = at < labels.size and labels[at] == label

  require 0 <= at

  claim count_before(labels, at + 1, label) == count_before(labels, at, label) + Int(is_match)
  claim last_before(labels, at + 1, label)
    == if is_match { at } else { last_before(labels, at, label) }
}

// `linked` is `unlinked`, but for giving a label to the unlinked entry at this position.
pub spec fn is_linking(unlinked: [Int], linked: [Int], at: Int) -> Bool {
  0 <= at < unlinked.size == linked.size
    and unlinked[at] == no_label
    and every i in 0..unlinked.size { i == at or unlinked[i] == linked[i] }
}

pub proof fn after_linking(unlinked: [Int], linked: [Int], at: Int, end: Int, label: Int) {
  spec is_added = at < end and linked[at] == label

  require is_linking(unlinked, linked, at), label >= 0
  decreases max(end, 0)

  claim count_before(linked, end, label) == count_before(unlinked, end, label) + Int(is_added)
  claim last_before(linked, end, label)
    == max(last_before(unlinked, end, label), if is_added { at } else { -1 })

  if end > 0 { after_linking(unlinked, linked, at, end - 1, label) }
}

// A boundary between two entries moves from `was` to `now` when one is inserted at `at`.
pub spec fn is_shifted(was: Int, now: Int, at: Int) -> Bool {
  (now == was and was <= at) or (now == was + 1 and was >= at)
}

pub proof fn after_insertion(
  shorter: [Int],
  longer: [Int],
  at: Int,
  was: Int,
  now: Int,
  label: Int,
) {
  spec last = last_before(shorter, was, label)

  require is_insertion(shorter, longer, at), longer[at] != label, is_shifted(was, now, at)
  decreases max(now, 0)

  claim count_before(longer, now, label) == count_before(shorter, was, label)
  claim last_before(longer, now, label) == last + Int(last >= at)

  if now == at + 1 {
    after_insertion(shorter, longer, at, at, at, label)
  } else if now > 0 {
    after_insertion(shorter, longer, at, was - 1, now - 1, label)
  }
}

pub proof fn within_part(part: [Int], whole: [Int], start: Int, end: Int, label: Int) {
  require is_part(part, whole, start), 0 <= end <= part.size
  decreases end
  claim count_before(part, end, label)
    == count_before(whole, start + end, label) - count_before(whole, start, label)
  claim last_before(part, end, label) == max(last_before(whole, start + end, label) - start, -1)

  if end > 0 { within_part(part, whole, start, end - 1, label) }
}

pub spec fn inserted<T: Exact>(items: [T], at: Int, item: T) -> [T] {
  opaque

  require 0 <= at <= items.size
  claim is_insertion(items, result, at) and identical(result[at], item)

  items[..at] + [item] + items[at..]
}

pub spec fn removed<T: Exact>(items: [T], at: Int) -> [T] {
  opaque

  require 0 <= at < items.size
  claim is_insertion(result, items, at)

  items.without(at)
}

pub proof fn linking_changes(unlinked: [Int], linked: [Int], at: Int) {
  require is_linking(unlinked, linked, at)
  claim every label in 0..1 << 32 {
    count_before(linked, unlinked.size, label)
      == count_before(unlinked, unlinked.size, label) + Int(linked[at] == label)
  }

  claim every label in 0..1 << 32 {
    every end in 0..unlinked.size + 1 {
      last_before(linked, end, label) == max(
        last_before(unlinked, end, label),
        if at < end and linked[at] == label { at } else { -1 },
      )
    }
  }
}

// Whether no earlier entry from `start` on has this one's label.
pub spec fn is_first(labels: [Int], start: Int, at: Int) -> Bool {
  max(start, 0) <= at < labels.size and last_before(labels, at, labels[at]) < start
}

// Among the positions from `start` up to `end`, the first that has each label, in order.
pub spec fn firsts(labels: [Int], start: Int, end: Int) -> [Int] {
  opaque

  decreases max(end - start, 0)
  claim result.size <= max(end - start, 0)
  claim every at in result { max(start, 0) <= at < min(end, labels.size) }

  if end <= start { return [] }
  firsts(labels, start, end - 1) + if is_first(labels, start, end - 1) { [end - 1] } else { [] }
}

pub proof fn one_more_first(labels: [Int], start: Int, at: Int) {
  claim firsts(labels, start, at + 1)
    == firsts(labels, start, at) + if is_first(labels, start, at) { [at] } else { [] }
}

pub proof fn firsts_differ(labels: [Int], start: Int, end: Int) {
  spec found = firsts(labels, start, end)

  decreases max(end - start, 0)

  claim every at in found { is_first(labels, start, at) }
  claim every j in 0..found.size {
    every i in 0..j { found[i] < found[j] and labels[found[i]] != labels[found[j]] }
  }

  if start < end { firsts_differ(labels, start, end - 1) }
}

pub proof fn label_has_first(labels: [Int], start: Int, end: Int, label: Int) {
  require 0 <= start
  decreases max(end - start, 0)
  claim (last_before(labels, end, label) >= start)
    == any at in firsts(labels, start, end) { labels[at] == label }

  if start < end { label_has_first(labels, start, end - 1, label) }
}

pub proof fn firsts_grow(labels: [Int], start: Int, middle: Int, end: Int) {
  require middle <= end
  decreases end - middle
  claim firsts(labels, start, middle).is_prefix_of(firsts(labels, start, end))

  if middle < end { firsts_grow(labels, start, middle, end - 1) }
}

pub proof fn counts_add_up(labels: [Int], start: Int, end: Int) {
  require 0 <= start <= end <= labels.size
  decreases end
  claim firsts(labels, start, end).sum(at => count_like(labels, start, end, at)) == end - start

  if start == end { return }
  last = end - 1
  earlier = firsts(labels, start, last)
  counts_add_up(labels, start, last)
  firsts_differ(labels, start, last)
  label_has_first(labels, start, last, labels[last])

  if earlier.find_where(at => labels.get(at) == labels[last]) is some(i) {
    sum_differs_at(
      earlier,
      i,
      at => count_like(labels, start, end, at),
      at => count_like(labels, start, last, at),
    )
  } else {
    sum_same(
      earlier,
      at => count_like(labels, start, end, at),
      at => count_like(labels, start, last, at),
    )
    counted_if_present(labels, start, last, labels[last])
  }
}

// How many entries from `start` up to `end` have the same label as the one at `at`.
pub spec fn count_like(labels: [Int], start: Int, end: Int, at: Int) -> Int {
  label = labels.get(at) else return 0
  count_before(labels, end, label) - count_before(labels, start, label)
}
