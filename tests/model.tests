// Compares the package with a plain model, which is written from SPEC.md and shares none of its
// code.

import distinct_labels { Bound, Entry, LabelMap, Range, Summary }
import random

// With so few keys and labels, two steps often name the same one.
type FewKeys = Int where 0 <= it < 12
type Color = red | green | blue | gray
type Step = put(Color, Int) | remove | relabel(Color)

type Subject = LabelMap<Int, Color, Int>
type Model = Map<Int, Entry<Color, Int>>

fn take_step(edit map: Subject, edit model: Model, key: Int, step: Step) {
  match step {
    :put(label, value) => {
      expect map.put(key, label, value) == model.get(key)
      model[key] = Entry { label, value }
    }
    :remove => expect map.remove(key) == model.swap_remove(key)
    :relabel(label) => {
      expect map.relabel(key, label) == model.get(key)?.label
      if edit model.get(key) is some(entry) { entry.label = label }
    }
  }

  expect map.size() == model.size
}

fn keys_between(model: Model, start: Bound<Int>, end: Bound<Int>) -> List<Int> {
  var keys = model.keys().sorted()
  if start is :included(low) { keys.retain(key => key >= low) }
  if start is :excluded(low) { keys.retain(key => key > low) }
  if end is :included(high) { keys.retain(key => key <= high) }
  if end is :excluded(high) { keys.retain(key => key < high) }
  keys
}

// Reads every entry, and relies on a Map keeping the order in which its keys were added.
fn summaries(model: Model, keys: [Int]) -> List<Summary<Int, Color>> {
  var seen = Map<Color, Summary<Int, Color>>()
  for key in keys {
    label = model[key].label
    edit summary =
      seen.get_or_insert(label, Summary { label, first_key: key, last_key: key, count: 0 })
    summary.last_key = key
    summary.count += 1
  }

  seen.values()
}

fn compare(map: Subject, model: Model, start: Bound<Int>, end: Bound<Int>) {
  range = Range<Int> { start, end }
  keys = keys_between(model, start, end)
  var visited = List<(Int, Entry<Color, Int>)>()
  map.each_in(range, (key, entry) => visited.push((key, entry)))
  expect visited == keys.map(key => (key, model[key]))
  expect map.count_entries_in(range) == keys.size

  reported = map.labels_in(range)
  expect reported == summaries(model, keys)
  expect reported.sum(summary => summary.count) == keys.size
  expect map.count_labels_in(range) == reported.size
}

fn every_bound() -> List<Bound<Int>> {
  var bounds: List<Bound<Int>> = [:unbounded]
  for key in -1..=12 { bounds.extend([:included(key), :excluded(key)]) }
  bounds
}

test "after any edits, every range agrees with the model" (steps: List<(FewKeys, Step)>) {
  var map = Subject.new(), model = Model()
  for (key, step) in steps {
    take_step(edit map, edit model, key, step)
    for other in 0..12 { expect map.get(other) == model.get(other) }
  }

  bounds = every_bound()
  for start in bounds {
    for end in bounds { compare(map, model, start, end) }
  }
}

// Generated lists of steps are short, so this builds trees that are many levels deep. The map
// grows, churns and then shrinks, and gray is rare enough to come and go.
test "a long run of edits on a larger map agrees with the model" {
  var rng = random.new(each(0..3)), map = Subject.new(), model = Model()
  for removals in [0.1, 0.5, 0.95] {
    for value in 0..1200 {
      key = rng.below(400)
      label = if rng.chance(0.01) { Color.gray } else { Color.all[rng.below(3)] }
      step: Step = if rng.chance(removals) {
        :remove
      } else if rng.chance(0.3) {
        :relabel(label)
      } else {
        :put(label, value)
      }

      take_step(edit map, edit model, key, step)
      if value % 10 == 0 {
        compare(map, model, :included(key - rng.below(200)), :excluded(key + rng.below(200)))
      }
    }
  }
}
