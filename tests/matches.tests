// Follows one label through a range, as a user of the package would.

import distinct_labels { LabelMap, Range, Summary }

type Log = LabelMap<Int, Text, Text>

// The keys are 10 to 80, and the values "a" to "h".
fn small_log() -> Log {
  var log = Log.new()
  for n, label in "timeout disk timeout unknown disk timeout unknown disk".words().list() {
    _ = log.put(10 * (n + 1), label, "abcdefgh"[n..n + 1])
  }

  log
}

fn summary(label: Str, first_key: Int, last_key: Int, count: Int) -> Summary<Int, Text> {
  Summary { label, first_key, last_key, count }
}

test "a label is summarized by its matches alone" {
  log = small_log()
  expect log.summarize_matches("disk", Range {}) == summary("disk", 20, 80, 3)
  expect log.summarize_matches("timeout", Range { start: :excluded(10), end: :excluded(60) })
    == summary("timeout", 30, 30, 1)
}

test "a label that has no matches has no summary" {
  log = small_log()
  expect log.summarize_matches("disk", Range.closed(21, 49)) is none
  expect log.summarize_matches("disk", Range.closed(80, 20)) is none
  expect log.summarize_matches("network", Range {}) is none
  expect Log.new().summarize_matches("disk", Range {}) is none
}
