// Compares the package with a plain model, which is written from SPEC.md and shares none of its
// code.

import distinct_labels { Bound, Entry, LabelMap, Order, Range, Summary }
import random

// With so few keys and labels, two steps often name the same one.
type FewKeys = Int where 0 <= it < 12
type Color = red | green | blue | gray
type Step<L> = put(L, Int) | remove | relabel(L)

// What's done to all of one label's matches.
type Sweep<L> = relabel(L) | remove

type Subject<K: Key + Ordered + Copy + Owned, L: Key + Copy + Owned> = LabelMap<K, L, Int>
type Model<K: Key, L> = Map<K, Entry<L, Int>>

fn take_step<K: Key + Ordered + Copy + Owned, L: Key + Copy + Owned>(
  edit map: Subject<K, L>,
  edit model: Model<K, L>,
  key: K,
  step: Step<L>,
) {
  match step {
    :put(label, value) => {
      expect map.put(key, label, value) == model.get(key)
      model[key] = Entry { label, value }
    }
    :remove => expect map.remove(key) == model.swap_remove(key)
    :relabel(label) => {
      expect map.relabel(key, label) == model.get(key)?.label
      if edit model.get(key) is some(entry) { entry.label = label }
    }
  }

  expect map.size() == model.size
}

// The model takes the entry out, and stores it again unless that would replace another.
fn move<K: Key + Ordered + Copy + Owned, L: Key + Copy + Owned>(
  edit map: Subject<K, L>,
  edit model: Model<K, L>,
  key: K,
  new_key: K,
) {
  is_moved = map.move(key, new_key)
  if model.swap_remove(key) is some(entry) {
    is_free = not model.has(new_key)
    model[if is_free { new_key } else { key }] = entry
    expect is_moved == is_free
  } else {
    expect not is_moved
  }

  expect map.size() == model.size
  expect map.get(key) == model.get(key) and map.get(new_key) == model.get(new_key)
}

// The model edits the matches one at a time.
fn sweep<K: Key + Ordered + Copy + Owned, L: Key + Copy + Owned>(
  edit map: Subject<K, L>,
  edit model: Model<K, L>,
  label: L,
  range: Range<K>,
  change: Sweep<L>,
) {
  matches = keys_between(model, range.start, range.end).filter(key => model[key].label == label)
  match change {
    :relabel(new_label) => {
      expect map.relabel_matches(label, range, new_label) == matches.size
      for key in matches { model[key].label = new_label }
    }
    :remove => {
      expect map.remove_matches(label, range) == matches.size
      for key in matches { model.swap_remove(key) }
    }
  }

  expect map.size() == model.size
}

fn keys_between<K: Key + Ordered + Copy + Owned, L>(
  model: Model<K, L>,
  start: Bound<K>,
  end: Bound<K>,
) -> List<K> {
  var keys = model.keys().sorted()
  if start is :included(low) { keys.retain(key => key >= low) }
  if start is :excluded(low) { keys.retain(key => key > low) }
  if end is :included(high) { keys.retain(key => key <= high) }
  if end is :excluded(high) { keys.retain(key => key < high) }
  keys
}

// Reads every entry, and relies on a Map keeping the order in which its keys were added.
fn summaries<K: Key + Ordered + Copy + Owned, L: Key + Copy + Owned>(
  model: Model<K, L>,
  keys: [K],
) -> List<Summary<K, L>> {
  var seen = Map<L, Summary<K, L>>()
  for key in keys {
    label = model[key].label
    edit summary =
      seen.get_or_insert(label, Summary { label, first_key: key, last_key: key, count: 0 })
    summary.last_key = key
    summary.count += 1
  }

  seen.values()
}

fn compare<K: Key + Ordered + Copy + Owned, L: Key + Copy + Owned>(
  map: Subject<K, L>,
  model: Model<K, L>,
  start: Bound<K>,
  end: Bound<K>,
) {
  range = Range<K> { start, end }
  keys = keys_between(model, start, end)
  var visited = List<(K, Entry<L, Int>)>()
  map.each_in(range, (key, entry) => visited.push((key, entry)))
  expect visited == keys.map(key => (key, model[key]))
  expect map.count_entries_in(range) == keys.size

  reported = map.labels_in(range)
  expect reported == summaries(model, keys)
  expect reported.sum(summary => summary.count) == keys.size
  expect map.count_labels_in(range) == reported.size

  // These labels are from all over the map, so some have no matches.
  for entry in model.values().first_items(4) {
    compare_matches(map, model, entry.label, range, keys)
  }
}

// `keys` has all of the range's keys.
fn compare_matches<K: Key + Ordered + Copy + Owned, L: Key + Copy + Owned>(
  map: Subject<K, L>,
  model: Model<K, L>,
  label: L,
  range: Range<K>,
  keys: [K],
) {
  matches = keys.filter(key => model[key].label == label)
  expect map.summarize_matches(label, range) == summaries(model, matches).first()
  for order in Order.all {
    in_order = if order == :ascending { matches } else { matches.reversed() }
    expected = in_order.map(key => (key, model[key]))
    var all = List<(K, Entry<L, Int>)>(), first_two = List<(K, Entry<L, Int>)>()
    map.each_match(label, range, (key, entry) => all.push((key, entry)), order)
    map.each_match(label, range, (key, entry) => first_two.push((key, entry)), order, limit: 2)
    expect all == expected and first_two == expected.first_items(2)
  }
}

fn every_bound() -> List<Bound<Int>> {
  var bounds: List<Bound<Int>> = [:unbounded]
  for key in -1..=12 { bounds.extend([:included(key), :excluded(key)]) }
  bounds
}

test "after any edits, every range agrees with the model" (steps: List<(FewKeys, Step<Color>)>) {
  var map = Subject<Int, Color>.new(), model = Model<Int, Color>()
  for (key, step) in steps {
    take_step(edit map, edit model, key, step)
    for other in 0..12 { expect map.get(other) == model.get(other) }
  }

  bounds = every_bound()
  for start in bounds {
    for end in bounds { compare(map, model, start, end) }
  }
}

test "after any edits of matches, the map agrees with the model" (
  colors: List<Color>,
  sweeps: List<(Color, Bound<FewKeys>, Bound<FewKeys>, Sweep<Color>)>,
) {
  var map = Subject<Int, Color>.new(), model = Model<Int, Color>()
  for key, color in colors { take_step(edit map, edit model, key, :put(color, key)) }
  for (color, start, end, change) in sweeps {
    range = Range<Int> { start: widened(start), end: widened(end) }
    sweep(edit map, edit model, color, range, change)
    compare(map, model, range.start, range.end)
    compare(map, model, :unbounded, :unbounded)
  }
}

test "after any moves among other edits, the map agrees with the model" (
  colors: List<Color>,
  steps: List<(FewKeys, FewKeys, Step<Color>?)>,
) {
  var map = Subject<Int, Color>.new(), model = Model<Int, Color>()
  for n, color in colors { take_step(edit map, edit model, 2 * n, :put(color, n)) }
  for (key, new_key, next) in steps {
    move(edit map, edit model, key, new_key)
    compare(map, model, :included(min(key, new_key)), :excluded(max(key, new_key)))
    compare(map, model, :unbounded, :unbounded)
    if next is some(step) { take_step(edit map, edit model, new_key, step) }
  }
}

fn widened(bound: Bound<FewKeys>) -> Bound<Int> {
  match bound {
    :unbounded => :unbounded
    :included(key) => :included(key)
    :excluded(key) => :excluded(key)
  }
}

// Generated lists of steps are short, so this builds trees that are many levels deep. The map
// grows, churns and then shrinks, and gray is rare enough to come and go.
test "a long run of edits on a larger map agrees with the model" {
  var rng = random.new(each(0..3)), map = Subject<Int, Color>.new(), model = Model<Int, Color>()
  for removals in [0.1, 0.5, 0.95] {
    for value in 0..1200 {
      key = rng.below(400)
      label = if rng.chance(0.01) { Color.gray } else { Color.all[rng.below(3)] }
      step: Step<Color> = if rng.chance(removals) {
        :remove
      } else if rng.chance(0.3) {
        :relabel(label)
      } else {
        :put(label, value)
      }

      take_step(edit map, edit model, key, step)
      if value % 10 == 0 {
        compare(map, model, :included(key - rng.below(200)), :excluded(key + rng.below(200)))
      }
    }
  }
}

// Low numbers are far more common than high ones.
fn any_label(edit rng: random.Rng, label_count: Int) -> Text {
  bound = rng.below(label_count) + 1
  "error-{rng.below(bound)}"
}

// Events come in order, apart from a few that are late, and the oldest go once the log is full.
test "a live log agrees with the model" {
  set_time_limit(120s)
  label_count = each(1, 6, 300, 5000)
  window = 6000
  var rng = random.new(label_count), map = Subject<Int, Text>.new(), model = Model<Int, Text>()
  for now in 0..2 * window {
    time = if rng.chance(0.1) { 2 * (now - rng.below(600)) - 1 } else { 2 * now }
    take_step(edit map, edit model, time, :put(any_label(edit rng, label_count), now))
    for old_time in [2 * (now - window) - 1, 2 * (now - window)] {
      take_step(edit map, edit model, old_time, :remove)
    }

    anywhere = 2 * (now - rng.below(window))
    if now % 10 == 0 {
      take_step(edit map, edit model, anywhere, :relabel(any_label(edit rng, label_count)))
    }

    if now % 20 == 5 { take_step(edit map, edit model, anywhere, :remove) }
    if now % 500 == 0 {
      reach = 8 << rng.below(12)
      compare(map, model, :excluded(anywhere - reach), :included(anywhere + reach))
    }
  }

  compare(map, model, :unbounded, :unbounded)
}

// These keys are of every length, some start with others, and they aren't all ASCII.
fn any_text(edit rng: random.Rng) -> Text {
  var text = ""
  for _ in 0..rng.below(7) { text.add(["a", "b", "Z", "é"][rng.below(4)]) }
  text
}

fn any_bound(edit rng: random.Rng) -> Bound<Text> {
  match rng.below(5) {
    0 => :unbounded
    1 | 2 => :included(any_text(edit rng))
    else => :excluded(any_text(edit rng))
  }
}

test "a map with text keys agrees with the model as its leaves split and merge" {
  set_time_limit(120s)
  label_count = each(3, 2000)
  var rng = random.new(label_count), map = Subject<Text, Text>.new(), model = Model<Text, Text>()
  for value in 0..3000 {
    key = any_text(edit rng)
    label = any_label(edit rng, label_count)
    take_step(
      edit map,
      edit model,
      key,
      if value % 5 == 0 { :relabel(label) } else { :put(label, value) },
    )
    if value % 100 == 0 {
      compare(map, model, any_bound(edit rng), any_bound(edit rng))
    }
  }

  expect map.size() > 2 * 255
  for n, key in model.keys() {
    expect map.get(key) == model.get(key)
    take_step(edit map, edit model, key, :remove)
    if n % 30 == 0 {
      compare(map, model, any_bound(edit rng), any_bound(edit rng))
    }
  }
}

test "edits of matches that span many leaves agree with the model" {
  set_time_limit(120s)
  label_count = each(3, 40)
  var rng = random.new(label_count), map = Subject<Text, Text>.new(), model = Model<Text, Text>()
  for _ in 0..30 {
    for value in 0..500 {
      step = Step<Text>.put(any_label(edit rng, label_count), value)
      take_step(edit map, edit model, any_text(edit rng), step)
    }

    range = Range<Text> { start: any_bound(edit rng), end: any_bound(edit rng) }
    new_label = any_label(edit rng, label_count + 1)
    change: Sweep<Text> = if rng.chance(0.5) { :relabel(new_label) } else { :remove }
    sweep(edit map, edit model, any_label(edit rng, label_count), range, change)
    compare(map, model, :unbounded, :unbounded)
    compare(map, model, any_bound(edit rng), any_bound(edit rng))
  }

  expect map.size() > 2 * 255
}

// Leaves empty and merge where the entries were, and fill and split where they go.
test "moving every entry far away and back agrees with the model" {
  set_time_limit(120s)
  label_count = each(3, 2000)
  var rng = random.new(label_count), map = Subject<Text, Text>.new(), model = Model<Text, Text>()
  for value in 0..3000 {
    step = Step<Text>.put(any_label(edit rng, label_count), value)
    take_step(edit map, edit model, any_text(edit rng), step)
  }

  expect map.size() > 2 * 255
  for prefix in ["Y", "éa", ""] {
    for n, key in model.keys().sorted() {
      move(edit map, edit model, key, "{prefix}{any_text(edit rng)}")
      if n % 100 == 0 {
        compare(map, model, any_bound(edit rng), any_bound(edit rng))
      }
    }

    compare(map, model, :unbounded, :unbounded)
  }
}
