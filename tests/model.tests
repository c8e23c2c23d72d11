// Compares the package with a plain model, which is written from SPEC.md and shares none of its
// code.

import distinct_labels { Bound, Entry, LabelMap, Range }

// With so few keys and labels, two steps often name the same one.
type FewKeys = Int where 0 <= it < 12
type Color = red | green | blue | gray
type Step = put(FewKeys, Color, Int) | remove(FewKeys) | relabel(FewKeys, Color)

type Subject = LabelMap<Int, Color, Int>
type Model = Map<Int, Entry<Color, Int>>

fn take_step(edit map: Subject, edit model: Model, step: Step) {
  match step {
    :put(key, label, value) => {
      expect map.put(key, label, value) == model.get(key)
      model[key] = Entry { label, value }
    }
    :remove(key) => expect map.remove(key) == model.swap_remove(key)
    :relabel(key, label) => {
      expect map.relabel(key, label) == model.get(key)?.label
      if edit model.get(key) is some(entry) { entry.label = label }
    }
  }

  expect map.size() == model.size
}

fn keys_between(model: Model, start: Bound<Int>, end: Bound<Int>) -> List<Int> {
  var keys = model.keys().sorted()
  if start is :included(low) { keys.retain(key => key >= low) }
  if start is :excluded(low) { keys.retain(key => key > low) }
  if end is :included(high) { keys.retain(key => key <= high) }
  if end is :excluded(high) { keys.retain(key => key < high) }
  keys
}

fn compare(map: Subject, model: Model, start: Bound<Int>, end: Bound<Int>) {
  range = Range<Int> { start, end }
  keys = keys_between(model, start, end)
  var visited = List<(Int, Entry<Color, Int>)>()
  map.each_in(range, (key, entry) => visited.push((key, entry)))
  expect visited == keys.map(key => (key, model[key]))
  expect map.count_entries_in(range) == keys.size
}

fn every_bound() -> List<Bound<Int>> {
  var bounds: List<Bound<Int>> = [:unbounded]
  for key in -1..=12 { bounds.extend([:included(key), :excluded(key)]) }
  bounds
}

test "after any edits, every range agrees with the model" (steps: List<Step>) {
  var map = Subject.new(), model = Model()
  for step in steps {
    take_step(edit map, edit model, step)
    for key in 0..12 { expect map.get(key) == model.get(key) }
  }

  bounds = every_bound()
  for start in bounds {
    for end in bounds { compare(map, model, start, end) }
  }
}
