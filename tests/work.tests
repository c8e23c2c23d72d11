// The loads whose work is counted by test/work.sh and the other scripts whose names end that way.

import distinct_labels { LabelMap, Range }
import ./helpers { Stopped }

type Order = ascending | descending | scattered

// What happened before the entries were stored: other labels may have come, and gone again.
type Others = absent | kept | removed

type Call =
  | list
  | count_labels
  | count_entries
  | visit_ten
  | get
  | relabel
  | replace
  | summarize
  | oldest_ten
  | newest_ten
  | fail_at_once
  | relabel_match
  | replace_match
  | move_rare
  | trade_keys

data Load {
  size: Int,
  labels: Int = 2,
  order: Order = :ascending,
  others: Others = :absent,
  other_count: Int = 1000,
}

// The label -1 is rare, so a search has to find it, and a count can't stop at the first leaf.
fn Load.label_of(self, key: Int) -> Int {
  if key == @size / 2 { -1 } else { key % @labels }
}

fn Load.build(self) -> LabelMap<Int, Int> {
  var map = LabelMap<Int, Int>.new()
  if @others != :absent {
    for key in -1 - @other_count..-1 { _ = map.put(key, key, ()) }
  }

  for n in 0..@size {
    key = match @order {
      :ascending => n
      :descending => @size - 1 - n
      :scattered => n * 7919 % @size
    }

    _ = map.put(key, @label_of(key), ())
  }

  if @others == :removed {
    for key in -1 - @other_count..-1 { _ = map.remove(key) }
  }

  map
}

// Builds the map, and makes the call this many times. A range has half of the entries.
fn Load.run(self, call: Call, times: Int) -> Int {
  var map = @build(), total = 0
  for n in 0..times {
    key = 1 + n * 104_729 % (@size / 2 - 1)
    range = Range.half_open(key, key + @size / 2)
    total += match call {
      :list => map.labels_in(range).size
      :count_labels => map.count_labels_in(range)
      :count_entries => map.count_entries_in(range)
      :visit_ten => {
        var visits = 0
        map.each_in(Range.half_open(key, key + 10), (_, _) => visits += 1)
        visits
      }
      :get => Int(map.get(key) is not none)
      :relabel => Int(map.relabel(key, -1) is some(was) and map.relabel(key, was) == -1)
      :replace => Int(map.remove(key) is some(was) and map.put(key, was.label, ()) is none)

      // These follow the label 0, which is as common as any.
      :summarize => Int(map.summarize_matches(0, range) is not none)
      :oldest_ten | :newest_ten => {
        var visits = 0
        map.each_match(
          0,
          range,
          (_, _) => visits += 1,
          if call == :oldest_ten { :ascending } else { :descending },
          10,
        )
        visits
      }
      :fail_at_once => {
        map.each_match(0, range, (at, _) => fail Stopped { key: at }) catch _ { total += 1 }
        0
      }

      // These follow the rare label, which has one match among all the range's entries.
      :relabel_match => map.relabel_matches(-1, range, -2) * map.relabel_matches(-2, range, -1)
      :replace_match => map.remove_matches(-1, range) * Int(map.put(@size / 2, -1, ()) is none)

      // These move entries past half of the others or so, by way of the free key -1.
      :move_rare => Int(map.move(@size / 2, -1) and map.move(-1, @size / 2))
      :trade_keys => {
        far = key + @size / 2
        Int(map.move(far, -1) and map.move(key, far) and map.move(-1, key))
      }
    }
  }

  total
}

test "each load makes the calls that it's meant to" {
  load = Load { size: 100, order: each(Order.all), others: each(Others.all) }
  expect Call.all.map(call => load.run(call, 2))
    == [6, 6, 100, 20, 2, 2, 2, 2, 20, 20, 2, 2, 2, 2, 2]
}

// A map that had `peak` entries, each with a label of its own, and has kept just the last `size`.
data Remnant { size: Int, peak: Int }

type RemnantCall = move | replace | relabel | replace_match | relabel_match | list | summarize

// Builds the map, and makes the call this many times. Each is about the oldest entry.
fn Remnant.run(self, call: RemnantCall, times: Int) -> Int {
  var map = LabelMap<Int, Int>.new(), total = 0
  oldest = @peak - @size
  for key in 0..@peak { _ = map.put(key, key, ()) }
  for key in 0..oldest { _ = map.remove(key) }

  for n in 0..times {
    total += match call {
      :move => Int(map.move(oldest + n, @peak + n))
      :replace => Int(map.remove(oldest) is not none and map.put(oldest, oldest, ()) is none)
      :relabel => Int(map.relabel(oldest, -1) == oldest and map.relabel(oldest, oldest) == -1)
      :replace_match =>
        map.remove_matches(oldest, Range {}) * Int(map.put(oldest, oldest, ()) is none)
      :relabel_match =>
        map.relabel_matches(oldest, Range {}, -1) * map.relabel_matches(-1, Range {}, oldest)
      :list => map.labels_in(Range.closed(oldest, oldest)).size
      :summarize => Int(map.summarize_matches(oldest, Range {}) is not none)
    }
  }

  total
}

test "each remnant makes the calls that it's meant to" {
  expect Remnant { size: each(1, 2, 50), peak: 100 }.run(each(RemnantCall.all), 3) == 3
}
