// Definitions and lemmas about a list of label ids, with one for each entry in order of key. The
// claims on leaves, tallies and the tree are all written in these terms.

// An entry has this in place of an id while it's being added, removed or relabeled.
pub const unlinked = -1

// The position of the label's last entry before `end`, or -1 if there's none.
pub spec fn last_before(labels: [Int], end: Int, label: Int) -> Int {
  opaque

  decreases max(end, 0)
  claim -1 <= result < min(max(end, 0), labels.size)
  claim result == -1 or labels[result] == label
  claim every at in result + 1..min(end, labels.size) { labels[at] != label }

  if end <= 0 { return -1 }
  if end <= labels.size and labels[end - 1] == label {
    end - 1
  } else {
    last_before(labels, end - 1, label)
  }
}

// The number of entries before `end` that have the label.
pub spec fn count_before(labels: [Int], end: Int, label: Int) -> Int {
  opaque

  decreases max(end, 0)
  claim 0 <= result <= max(end, 0)

  if end <= 0 { return 0 }
  count_before(labels, end - 1, label) + Int(end <= labels.size and labels[end - 1] == label)
}

// `longer` is `shorter` with one more item, at this position.
pub spec fn is_insertion<T: Exact>(shorter: [T], longer: [T], at: Int) -> Bool {
  0 <= at <= shorter.size
    and longer.size == shorter.size + 1
    and (every i in 0..at { identical(longer[i], shorter[i]) })
    and (every i in at..shorter.size { identical(longer[i + 1], shorter[i]) })
    and (every i in at + 1..longer.size { identical(longer[i], shorter[i - 1]) })
}

// `part` is the stretch of `whole` that begins at `start`.
pub spec fn is_part<T: Exact>(part: [T], whole: [T], start: Int) -> Bool {
  0 <= start
    and start + part.size <= whole.size
    and identical(part, whole[start..start + part.size])
}

pub proof fn counted_if_present(labels: [Int], start: Int, end: Int, label: Int) {
  require 0 <= start <= end
  decreases end
  claim 0 <= count_before(labels, end, label) - count_before(labels, start, label) <= end - start
  claim (count_before(labels, end, label) > count_before(labels, start, label))
    == (last_before(labels, end, label) >= start)
  claim last_before(labels, end, label) >= start
    or last_before(labels, end, label) == last_before(labels, start, label)

  if start < end {
    counted_if_present(labels, start, end - 1, label)
    one_more(labels, end - 1, label)
  }
}

pub proof fn one_more(labels: [Int], at: Int, label: Int) {
  spec is_match = at < labels.size and labels[at] == label

  require 0 <= at

  claim count_before(labels, at + 1, label) == count_before(labels, at, label) + Int(is_match)
  claim last_before(labels, at + 1, label)
    == if is_match { at } else { last_before(labels, at, label) }

  unfold count_before(labels, at + 1, label)
  unfold last_before(labels, at + 1, label)
}

// `linked` is `loose`, but for giving a label to the unlinked entry at this position.
pub spec fn is_linking(loose: [Int], linked: [Int], at: Int) -> Bool {
  0 <= at < loose.size == linked.size
    and loose[at] == unlinked
    and every i in 0..loose.size { i == at or loose[i] == linked[i] }
}

pub proof fn after_linking(loose: [Int], linked: [Int], at: Int, end: Int, label: Int) {
  spec is_added = at < end and linked[at] == label

  require is_linking(loose, linked, at), label >= 0
  decreases max(end, 0)

  claim count_before(linked, end, label) == count_before(loose, end, label) + Int(is_added)
  claim last_before(linked, end, label)
    == max(last_before(loose, end, label), if is_added { at } else { -1 })

  if end > 0 {
    after_linking(loose, linked, at, end - 1, label)
    one_more(loose, end - 1, label)
    one_more(linked, end - 1, label)
  }
}

// A boundary between two entries moves from `was` to `now` when one is inserted at `at`.
pub spec fn is_shifted(was: Int, now: Int, at: Int) -> Bool {
  (now == was and was <= at) or (now == was + 1 and was >= at)
}

pub proof fn after_insertion(
  shorter: [Int],
  longer: [Int],
  at: Int,
  was: Int,
  now: Int,
  label: Int,
) {
  spec last = last_before(shorter, was, label)

  require is_insertion(shorter, longer, at), longer[at] != label, is_shifted(was, now, at)
  decreases max(now, 0)

  claim count_before(longer, now, label) == count_before(shorter, was, label)
  claim last_before(longer, now, label) == last + Int(last >= at)

  if now == at + 1 {
    after_insertion(shorter, longer, at, at, at, label)
    one_more(longer, at, label)
  } else if now > 0 {
    after_insertion(shorter, longer, at, was - 1, now - 1, label)
    one_more(shorter, was - 1, label)
    one_more(longer, now - 1, label)
  }
}

pub proof fn within_part(part: [Int], whole: [Int], start: Int, end: Int, label: Int) {
  require is_part(part, whole, start), 0 <= end <= part.size
  decreases end
  claim count_before(part, end, label)
    == count_before(whole, start + end, label) - count_before(whole, start, label)
  claim last_before(part, end, label) == max(last_before(whole, start + end, label) - start, -1)

  if end > 0 {
    within_part(part, whole, start, end - 1, label)
    one_more(part, end - 1, label)
    one_more(whole, start + end - 1, label)
  }
}

pub spec fn inserted<T: Exact>(items: [T], at: Int, item: T) -> [T] {
  opaque

  require 0 <= at <= items.size
  claim is_insertion(items, result, at) and identical(result[at], item)

  items[..at] + [item] + items[at..]
}

pub spec fn removed<T: Exact>(items: [T], at: Int) -> [T] {
  opaque

  require 0 <= at < items.size
  claim is_insertion(result, items, at)

  items.without(at)
}

pub proof fn linking_changes(loose: [Int], linked: [Int], at: Int) {
  require is_linking(loose, linked, at)
  claim every label in 0..1 << 32 {
    count_before(linked, loose.size, label)
      == count_before(loose, loose.size, label) + Int(linked[at] == label)
  } by {
    after_linking(loose, linked, at, loose.size, label)
  }

  claim every label in 0..1 << 32 {
    every end in 0..loose.size + 1 {
      last_before(linked, end, label) == max(
        last_before(loose, end, label),
        if at < end and linked[at] == label { at } else { -1 },
      )
    }
  } by {
    after_linking(loose, linked, at, end, label)
  }
}

pub proof fn part_shifts<T: Exact>(part: [T], shorter: [T], longer: [T], at: Int, was: Int, now: Int) {
  require is_insertion(shorter, longer, at), 0 <= was, was + part.size <= shorter.size
  require is_shifted(was, now, at), is_shifted(was + part.size, now + part.size, at)
  claim is_part(part, shorter, was) == is_part(part, longer, now)

  prove identical(shorter[was..was + part.size], longer[now..now + part.size])
}

pub proof fn part_grows<T: Exact>(small: [T], large: [T], shorter: [T], longer: [T], at: Int, start: Int) {
  require is_insertion(shorter, longer, at), is_insertion(small, large, at - start), 0 <= start
  require identical(large[at - start], longer[at])
  claim if is_part(small, shorter, start) { is_part(large, longer, start) }
  claim if is_part(large, longer, start) { is_part(small, shorter, start) }
}
