// A small log for the examples to start from, and ways to read it back.

import distinct_labels { Entry, LabelMap, Order, Range, Summary }

pub type Log = LabelMap<Int, Text, Text>

// The keys are 10 to 80, and the values "a" to "h".
pub fn small_log() -> Log {
  var log = Log.new()
  for n, label in "timeout disk timeout unknown disk timeout unknown disk".words().list() {
    _ = log.put(10 * (n + 1), label, "abcdefgh"[n..n + 1])
  }

  log
}

pub fn summary(label: Str, first_key: Int, last_key: Int, count: Int) -> Summary<Int, Text> {
  Summary { label, first_key, last_key, count }
}

pub fn visited(log: Log, label: Str, range: Range<Int>, order: Order, limit: Int? = none) -> Text {
  var shown = List<Text>()
  log.each_match(label, range, (key, entry) => shown.push("{key} {entry.value}"), order, limit)
  shown.join(", ")
}

pub fn entries_of(log: Log) -> List<(Int, Entry<Text, Text>)> {
  var entries = List<(Int, Entry<Text, Text>)>()
  log.each_in(Range {}, (key, entry) => entries.push((key, entry)))
  entries
}
