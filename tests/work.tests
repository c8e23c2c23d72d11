// The loads whose work is counted by test/work.sh and the other scripts whose names end that way.

import distinct_labels { LabelMap, Order, Range }
import ./helpers { Stopped }

// The order in which the keys are stored.
type Arrival = ascending | descending | scattered

// What happened before the entries were stored: other labels may have come, and gone again.
type Others = absent | kept | removed

// Which entries the calls are about. When they're spread, each has a key of its own, and a range of
// half the entries. Otherwise each has the oldest key and every entry, which suits a tiny map.
type Focus = spread | oldest

// A map that has the keys from 0 up to `size`, whose labels take turns, and where to call it.
data Load {
  size: Int,
  labels: Int = 2,
  arrival: Arrival = :ascending,
  others: Others = :absent,
  other_count: Int = 1000,
  focus: Focus = :spread,
}

type Call =
  | list
  | list_one
  | count_labels
  | count_entries
  | visit_ten
  | get
  | relabel
  | replace
  | summarize
  | oldest_ten
  | newest_ten
  | fail_at_once
  | relabel_match
  | replace_match
  | move_oldest
  | move_rare
  | trade_keys

// The key and the range that the nth call is about.
fn Load.target(self, n: Int) -> (Int, Range<Int>) {
  if @focus == :oldest { return (0, Range {}) }
  key = 1 + n * 104_729 % (@size / 2 - 1)
  (key, Range.half_open(key, key + @size / 2))
}

// An entry that's in every call's range, and whose label no other has. A load that's focused on its
// oldest entry needs as many labels as entries for that.
fn Load.rare_key(self) -> Int {
  if @focus == :oldest { 0 } else { @size / 2 }
}

// The label -1 is rare, so a search has to find it, and a count can't stop at the first leaf.
fn Load.label_of(self, key: Int) -> Int {
  if @focus == :spread and key == @rare_key() { -1 } else { key % @labels }
}

fn Load.build(self) -> LabelMap<Int, Int> {
  var map = LabelMap<Int, Int>.new()
  if @others != :absent {
    for key in -1 - @other_count..-1 { _ = map.put(key, key, ()) }
  }

  for n in 0..@size {
    key = match @arrival {
      :ascending => n
      :descending => @size - 1 - n
      :scattered => n * 7919 % @size
    }

    _ = map.put(key, @label_of(key), ())
  }

  if @others == :removed {
    for key in -1 - @other_count..-1 { _ = map.remove(key) }
  }

  map
}

// Builds the map, and makes the call this many times. Returns the sum of what the calls came to.
fn Load.run(self, call: Call, times: Int) -> Int {
  var map = @build(), total = 0
  rare_key = @rare_key()
  rare = @label_of(rare_key)
  for n in 0..times {
    (key, range) = @target(n)
    total += match call {
      :list => map.labels_in(range).size
      :list_one => map.labels_in(Range.closed(key, key)).size
      :count_labels => map.count_labels_in(range)
      :count_entries => map.count_entries_in(range)
      :visit_ten => {
        var visits = 0
        map.each_in(Range.half_open(key, key + 10), (_, _) => visits += 1)
        visits
      }
      :get => Int(map.get(key) is not none)
      :relabel => Int(map.relabel(key, -1) is some(was) and map.relabel(key, was) == -1)
      :replace => Int(map.remove(key) is some(was) and map.put(key, was.label, ()) is none)

      // These follow the label 0, which is as common as any.
      :summarize => Int(map.summarize_matches(0, range) is not none)
      :oldest_ten => visit_ten_matches(map, range, :ascending)
      :newest_ten => visit_ten_matches(map, range, :descending)
      :fail_at_once => {
        var failures = 0
        map.each_match(0, range, (at, _) => fail Stopped { key: at }) catch _ { failures += 1 }
        failures
      }

      // These follow the rare label, which has one match among all the range's entries.
      :relabel_match => map.relabel_matches(rare, range, -2) * map.relabel_matches(-2, range, rare)
      :replace_match => map.remove_matches(rare, range) * Int(map.put(rare_key, rare, ()) is none)

      // This moves an entry past all the others, and leaves it there.
      :move_oldest => Int(map.move(n, @size + n))

      // These move entries past half of the others or so, by way of the free key -1.
      :move_rare => Int(map.move(rare_key, -1) and map.move(-1, rare_key))
      :trade_keys => {
        far = key + @size / 2
        Int(map.move(far, -1) and map.move(key, far) and map.move(-1, key))
      }
    }
  }

  total
}

fn visit_ten_matches(map: LabelMap<Int, Int>, range: Range<Int>, order: Order) -> Int {
  var visits = 0
  map.each_match(0, range, (_, _) => visits += 1, order, limit: 10)
  visits
}

// What one call comes to among 100 entries. A query gives how much it found, and the others 1.
table answer_among_100(call: Call) -> Int {
  :list or :count_labels                   => 3
  :count_entries                           => 50
  :visit_ten or :oldest_ten or :newest_ten => 10
  else                                     => 1
}

test "each load makes the calls that it's meant to" {
  load = Load { size: 100, arrival: each(Arrival.all), others: each(Others.all) }
  call = each(Call.all)
  expect load.run(call, 2) == 2 * answer_among_100(call)
}

test "a load that has shrunk to a few entries makes the calls that it's meant to" {
  size = each(1, 2, 50)
  load = Load { size, labels: size, others: :removed, other_count: 100 - size, focus: :oldest }
  call: Call =
    each(:move_oldest, :replace, :relabel, :replace_match, :relabel_match, :list_one, :summarize)
  expect load.run(call, 3) == 3
}
