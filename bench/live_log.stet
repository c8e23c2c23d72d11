// Times a live log of a million events, first with six labels and then with three hundred. It
// prints a checksum of every answer, and logs where the time went. An argument says how many times
// to repeat it, and a second one picks a single number of labels.

import distinct_labels { LabelMap, Range }
import random

const full_size = 1_000_000
const max_delay = 4000

// The work is mixed in rounds, and each round has this many new events.
const round_size = 200

type EventLog = LabelMap<Int, Text, Int>

type Load {
  log: EventLog = EventLog.new(),
  rng: random.Rng = random.new(1),
  labels: List<Text>,

  // Each label's position is here as often as the label is common.
  draws: List<u16>,

  // The log has the events from `oldest` up to `next`, apart from those that are late or removed.
  oldest: Int = 0,
  next: Int = 0,

  // The late events that will arrive with each of the next few thousand.
  delayed: List<List<Int>> = List.filled(max_delay, []),
  checksum: Int = 0,
}

// The nth most common label is 1/n as common as the first.
fn Load.new(label_count: Int) -> Load {
  draws = List.filled_by(label_count, n => n).flat_map(n => List.filled(3000 / (n + 1), u16(n)))
  Load { labels: List.filled_by(label_count, n => "error-{n}"), draws }
}

fn time_of(event: Int) -> Int { 1_700_000_000_000 + event * 10 + event * 7 % 10 }

fn Load.any_label(edit self) -> Int { @draws[@rng.below(@draws.size)] }

fn Load.any_time(edit self) -> Int { time_of(@oldest + @rng.below(@next - @oldest)) }

fn Load.note(edit self, answer: Int) { @checksum = @checksum *% 31 +% answer }

fn Load.store(edit self, event: Int) {
  label = @any_label()
  _ = @log.put(time_of(event), @labels[label], event)
}

fn Load.add_event(edit self) {
  if @rng.below(10) == 0 {
    arrival = @next + 1 + @rng.below(max_delay - 1)
    @delayed[arrival % max_delay].push(@next)
  } else {
    @store(@next)
  }

  while @delayed[@next % max_delay].pop() is some(event) { @store(event) }
  @next += 1
}

// Ranges of 100 to 1,000 events are as common as those of 1,000 to 10,000, and so on.
fn Load.query(edit self) {
  size = @next - @oldest
  width = (100.0 * (F64(size) / 100.0).pow(@rng.float())).to_int_clamped(1, size)
  start = @oldest + @rng.below(size - width + 1)
  range = Range.half_open(time_of(start), time_of(start + width))
  for summary in @log.labels_in(range) {
    @note(summary.label.size + summary.first_key + 3 * summary.last_key + summary.count)
  }

  @note(@log.count_labels_in(range))
}

fn Load.relabel(edit self) {
  time = @any_time()
  label = @any_label()
  @note(@log.relabel(time, @labels[label])?.size else -1)
}

fn Load.remove(edit self, time: Int) { @note(@log.remove(time)?.value else -1) }

fn timed(edit times: Map<Text, Duration>, name: Str, calls: Int, call: fn()) {
  start = Clock.monotonic()
  for _ in 0..calls { call() }
  times.get_or_insert(name, 0s) += Clock.monotonic() - start
}

fn run(label_count: Int) {
  var load = Load.new(label_count), times = Map<Text, Duration>()
  rounds = full_size / round_size
  for _ in 0..rounds {
    timed(edit times, "fill", round_size, () => load.add_event())
    timed(edit times, "query", 10, () => load.query())
  }

  for _ in 0..rounds {
    timed(edit times, "query", 10, () => load.query())
    timed(edit times, "relabel", 20, () => load.relabel())
    timed(edit times, "remove", 10, () => load.remove(load.any_time()))
  }

  timed(edit times, "slide", full_size / 2, () => {
    load.remove(time_of(load.oldest))
    load.oldest += 1
    load.add_event()
  })

  Console.print("{label_count} labels: {load.log.size()} events, checksum {load.checksum}")
  parts = times.map((name, time) => "{name} {time.ms()}").join(", ")
  Log.line("{label_count} labels: {times.values().sum(time => time.ms())} ms: {parts}")
}

fn main() {
  numbers = Env.args().map(arg => arg.to_int() else panic("the arguments are numbers"))
  label_counts: List<Int> = if numbers.get(1) is some(count) { [count] } else { [6, 300] }
  for _ in 0..(numbers.first() else 1) {
    for label_count in label_counts { run(label_count) }
  }
}
