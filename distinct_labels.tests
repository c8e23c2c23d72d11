type FewKeys = Int where 0 <= it < 12
type Color = red | green | blue

// An edit with no color removes its key.
test "nothing is kept for a label that has gone" (edits: List<(FewKeys, Color?)>) {
  var map = LabelMap<Int, Color>.new()
  for (key, color) in edits {
    if color is some(label) { _ = map.put(key, label, ()) } else { _ = map.remove(key) }

    var in_use = Set<Color>()
    map.each_in(Range {}, (other, entry) => {
      in_use.add(entry.label)
      expect map.labels.label(map.entries.label(map.entries.find(other).0)) == entry.label
    })

    expect map.labels.size() == in_use.size and map.labels.id_limit() <= Color.all.size
  }
}
