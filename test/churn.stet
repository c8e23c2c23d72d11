// Compares a full-size map with a plain list as it grows, churns, shrinks and grows again. Its
// labels drift, so ids on both sides of 1,024 are freed and reused all the time.

import distinct_labels { Entry, LabelMap, Order, Range, Summary }
import random
import ./support/answers { verify }

const slot_count = 400_000

// Two levels of branches hold no more than this.
const two_levels = 32 * 32 * 255

// Each slot stands for one key, and they're in order.
type Trial<K: Key + Ordered + Copy + Owned> {
  keys: List<K>,
  slots: List<Entry<Int, Int>?> = List.filled(slot_count, none),
  map: LabelMap<K, Int, Int> = LabelMap.new(),
  rng: random.Rng = random.new(1),
  edits: Int = 0,
}

// A few labels are everywhere. The others each belong to a stretch of keys, for a while.
fn Trial.any_label(edit self, slot: Int) -> Int {
  if @rng.chance(0.5) { return -@rng.next().trailing_zeros() }
  @edits / 200_000 * 10_000 + (slot + @rng.below(2000)) / 250
}

fn Trial.put(edit self, slot: Int) {
  entry = Entry { label: @any_label(slot), value: @edits }
  replaced = @map.put(@keys[slot], entry.label, entry.value)
  verify(replaced == replace(edit @slots[slot], entry), "put returns what it replaces")
  @count_edit()
}

fn Trial.relabel(edit self, slot: Int) {
  label = @any_label(slot)
  verify(@map.relabel(@keys[slot], label) == @slots[slot]?.label, "relabel returns the old label")
  if edit @slots[slot] is some(entry) { entry.label = label }
  @count_edit()
}

fn Trial.remove(edit self, slot: Int) {
  verify(@map.remove(@keys[slot]) == @slots[slot].take(), "remove returns the entry")
  @count_edit()
}

// The new key may be the same, close by or far away, and it's often taken.
fn Trial.move(edit self, slot: Int) {
  new_slot = (slot + @rng.below(slot_count >> @rng.below(18))) % slot_count
  can_move = @slots[slot] is not none and (new_slot == slot or @slots[new_slot] is none)
  verify(@map.move(@keys[slot], @keys[new_slot]) == can_move, "move says whether it moved")
  if can_move { @slots.swap(slot, new_slot) }
  @count_edit()
}

fn Trial.count_edit(edit self) {
  @edits += 1
  if @edits % 2000 > 0 { return }
  width = slot_count >> @rng.below(14)
  start = @rng.below(slot_count - width + 1)
  @compare(start, start + width - 1)
}

// Relabels or removes one label's entries among some of the slots. It's the label of one of them.
fn Trial.edit_matches(edit self) {
  width = slot_count >> @rng.below(14)
  start = @rng.below(slot_count - width + 1)
  label = @slots[start + @rng.below(width)]?.label else return
  range = Range.closed(@keys[start], @keys[start + width - 1])
  matches = @matches(label, start, start + width - 1)
  if @rng.chance(0.8) {
    new_label = @any_label(start)
    verify(@map.relabel_matches(label, range, new_label) == matches.size, "matches are relabeled")
    for slot in matches {
      if edit @slots[slot] is some(entry) { entry.label = new_label }
    }
  } else {
    verify(@map.remove_matches(label, range) == matches.size, "matches are removed")
    for slot in matches { @slots[slot] = none }
  }

  @compare(max(start - 1000, 0), min(start + width + 1000, slot_count - 1))
}

fn Trial.matches(self, label: Int, first: Int, last: Int) -> List<Int> {
  var found = List<Int>()
  for slot in first..=last {
    if @slots[slot]?.label == label { found.push(slot) }
  }

  found
}

fn Trial.compare(self, first: Int, last: Int) {
  var seen = Map<Int, Summary<K, Int>>(), filled = List<Int>()
  for slot in first..=last {
    label = @slots[slot]?.label else continue
    key = @keys[slot]
    edit summary =
      seen.get_or_insert(label, Summary { label, first_key: key, last_key: key, count: 0 })
    summary.last_key = key
    summary.count += 1
    filled.push(slot)
  }

  range = Range.closed(@keys[first], @keys[last])
  verify(@map.labels_in(range) == seen.values(), "a listing agrees with a scan")
  verify(@map.count_labels_in(range) == seen.size, "the labels are counted")
  verify(@map.count_entries_in(range) == filled.size, "the entries are counted")
  verify(@map.get(@keys[first]) == @slots[first], "get returns what's stored")

  var visits = 0
  @map.each_in(range, (key, entry) => {
    slot = filled[visits]
    verify(key == @keys[slot] and @slots[slot] == entry, "entries are visited in order")
    visits += 1
  })

  verify(visits == filled.size, "every entry is visited")

  // The first labels to appear tend to be common, and the last ones rare.
  for summary in seen.values().first_items(2) { @compare_matches(summary, first, last) }
  for summary in seen.values().last_items(2) { @compare_matches(summary, first, last) }
}

fn Trial.compare_matches(self, summary: Summary<K, Int>, first: Int, last: Int) {
  range = Range.closed(@keys[first], @keys[last])
  verify(@map.summarize_matches(summary.label, range) == summary, "a summary agrees with a scan")

  matches = @matches(summary.label, first, last)
  for order in Order.all {
    var visits = 0
    @map.each_match(summary.label, range, (key, entry) => {
      slot = matches[if order == :ascending { visits } else { matches.size - 1 - visits }]
      verify(key == @keys[slot] and @slots[slot] == entry, "matches are visited in order")
      visits += 1
    }, order)

    verify(visits == matches.size, "every match is visited")
  }
}

fn Trial.run(edit self) {
  var shuffled = List.filled_by(slot_count, slot => slot)
  @rng.shuffle(edit shuffled)
  for slot in shuffled[..slot_count * 3 / 4] { @put(slot) }
  verify(@map.size() > two_levels, "the tree has three levels of branches")
  verify(@map.count_labels_in(Range {}) > 2048, "many ids are past 1,024")

  for slot in 0..slot_count {
    match @rng.below(4) {
      0 => @remove(slot)
      1 => @relabel(slot)
      else => @put(slot)
    }
  }

  for slot in shuffled { @move(slot) }
  @compare(0, slot_count - 1)

  // It's emptied from each end, and then thinned out until a leaf could hold what's left.
  for n in 0..slot_count / 4 {
    @remove(n)
    @remove(slot_count - 1 - n)
  }

  for slot in shuffled[100..] { @remove(slot) }
  @compare(0, slot_count - 1)

  for slot in reverse 0..slot_count { @put(slot) }
  @compare(0, slot_count - 1)
  verify(@map.size() == slot_count, "every key is stored")

  for _ in 0..300 { @edit_matches() }
  @compare(0, slot_count - 1)
}

fn main() {
  var numbers = Trial<Int> { keys: List.filled_by(slot_count, slot => 3 * slot - slot_count) }
  numbers.run()
  var texts = Trial<Text> { keys: List.filled_by(slot_count, slot => "{slot}").sorted() }
  texts.run()
}
