type FewKeys = Int where 0 <= it < 12
type Color = red | green | blue

// An edit with no color removes its key.
test "each entry links to the previous one with its label" (edits: List<(FewKeys, Color?)>) {
  var map = LabelMap<Int, Color>.new()
  for (key, color) in edits {
    if color is some(label) { _ = map.put(key, label, ()) } else { _ = map.remove(key) }

    var latest = Map<Color, Int>()
    map.entries.each_in(Range {}, item => {
      expect item.link == latest.get(item.value.label)
      latest[item.value.label] = item.key
    })

    // Nothing is kept for a label or a key that has gone.
    expect map.keys_by_label.size == latest.size
    expect map.keys_by_label.values().sum(keys => keys.size()) == map.size()
  }
}
