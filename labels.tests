type FewLabels = Int where 0 <= it < 6

test "a label keeps its id while it's in use, and a new one gets the least that's free" (
  steps: List<(FewLabels, Bool)>,
) {
  var labels = Labels<Int>.new(), ids = Map<Int, LabelId>(), entries = List<Int>()
  for (label, is_added) in steps {
    if is_added {
      var least_free: LabelId = 0
      while ids.values().has(least_free) { least_free += 1 }
      expect labels.acquire(label) == ids.get_or_insert(label, least_free)
      entries.push(label)
    } else if entries.find(label) is some(at) {
      labels.release(ids[label])
      entries.remove(at)
      if not entries.has(label) { ids.swap_remove(label) }
    }

    expect labels.size() == ids.size
    for other, id in ids { expect labels.label(id) == other and id < labels.id_limit() }
  }
}

test "a table that was full has room again once a label has gone" {
  var labels = Labels<Text>.new()
  dns = labels.acquire("dns", limit: 2)
  _ = labels.acquire("disk", limit: 2)
  labels.release(dns)
  expect labels.acquire("tls", limit: 2) == dns
}

test "the label that fills a table can still be given to more entries" {
  var labels = Labels<Text>.new()
  _ = labels.acquire("dns", limit: 2)
  disk = labels.acquire("disk", limit: 2)
  expect labels.acquire("disk", limit: 2) == disk and labels.size() == 2
}
