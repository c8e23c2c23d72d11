// What these tests share: a small log to start from, ways to read it back, and two sample types.

import distinct_labels { Entry, LabelMap, Order, Range }

pub type Log = LabelMap<Int, Text, Text>

// A value that can't be copied.
pub unique type Ticket { pub number: Int }

// What a visit fails with.
pub data Stopped { key: Int }

// The keys are 10 to 80, and the values "a" to "h".
pub fn small_log() -> Log {
  var log = Log.new()
  for n, label in "timeout disk timeout unknown disk timeout unknown disk".words().list() {
    _ = log.put(10 * (n + 1), label, "abcdefgh"[n..n + 1])
  }

  log
}

pub fn visited(log: Log, label: Str, range: Range<Int>, order: Order, limit: Int? = none) -> Text {
  var shown = List<Text>()
  log.each_match(label, range, (key, entry) => shown.push("{key} {entry.value}"), order, limit)
  shown.join(", ")
}

pub fn entries_of(log: Log) -> List<(Int, Entry<Text, Text>)> {
  var entries = List<(Int, Entry<Text, Text>)>()
  log.each_in(Range {}, (key, entry) => entries.push((key, entry)))
  entries
}
