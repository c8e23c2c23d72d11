type FewKeys = Int where 0 <= it < 12
type Color = red | green | blue

// An edit with no color removes its key.
test "nothing is kept for a label that has gone" (edits: List<(FewKeys, Color?)>) {
  var map = LabelMap<Int, Color>.new()
  for (key, color) in edits {
    if color is some(label) { _ = map.put(key, label, ()) } else { _ = map.remove(key) }

    var in_use = Set<Color>()
    map.each_in(Range {}, (other, entry) => {
      in_use.add(entry.label)
      expect map.labels.label(map.entries.label(map.entries.find(other).0)) == entry.label
    })

    expect map.labels.size() == in_use.size and map.labels.id_limit() <= Color.all.size
  }
}

test "editing matches keeps only the labels that have entries" {
  var map = LabelMap<Int, Color>.new()
  for key in 0..3 { _ = map.put(key, :red, ()) }
  expect map.relabel_matches(:red, Range.closed(5, 9), :green) == 0
  expect map.relabel_matches(:blue, Range {}, :green) == 0
  expect map.labels.size() == 1 and map.labels.id_limit() == 1

  expect map.relabel_matches(:red, Range {}, :green) == 3
  expect map.labels.size() == 1 and map.labels.id_of(:red) is none
  expect map.remove_matches(:green, Range {}) == 3 and map.labels.size() == 0
}
