// These tests see only what a user of the package does.

import distinct_labels { Entry, LabelMap, Range }

test "an entry is stored, replaced, relabeled and removed" {
  var log = LabelMap<Int, Text, Text>.new()
  expect log.put(5, "dns", "no such host") is none
  expect log.put(5, "disk", "out of space") == Entry { label: "dns", value: "no such host" }
  expect log.relabel(5, "quota") == "disk"
  expect log.get(5) == Entry { label: "quota", value: "out of space" } and log.size() == 1
  expect log.remove(5) == Entry { label: "quota", value: "out of space" }
  expect log.get(5) is none and log.size() == 0
}

test "removing or relabeling a missing key changes nothing" {
  var log = LabelMap<Int, Text>.new()
  _ = log.put(5, "dns", ())
  expect log.remove(6) is none and log.relabel(6, "disk") is none
  expect log.size() == 1 and log.get(6) is none and log.get(5)?.label == "dns"
}

data Stopped { key: Int }

test "a visit stops at its first failure" {
  var log = LabelMap<Int, Text>.new()
  for key in 0..10 { _ = log.put(key, "dns", ()) }
  expect log.each_in(Range {}, (key, _) => if key > 3 { fail Stopped { key } }) fails Stopped {
    key: 4,
  }
}
