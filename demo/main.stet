// Logs a million errors from one afternoon, and asks which kinds occurred when.

import distinct_labels { LabelMap, Range }

type Kind = timeout | refused | bad_gateway | disk_full | certificate | out_of_memory

// The keys are milliseconds since midnight.
type ErrorLog = LabelMap<Int, Kind>

fn at(hour: Int, minute: Int) -> Int { (hour * 60 + minute) * 60_000 }

fn clock(time: Int) -> Text {
  seconds = time / 1000
  "{seconds / 3600}:{(seconds / 60 % 60).zero_pad(2)}:{(seconds % 60).zero_pad(2)}"
}

fn afternoon(events: Int) -> ErrorLog {
  var log = ErrorLog.new()
  for n in 0..events {
    time = at(13, 0) + n * (at(18, 0) - at(13, 0)) / events
    _ = log.put(time, kind_of(n, time), ())
  }

  // One event in a million is found as quickly as the common ones.
  _ = log.put(at(15, 42), :out_of_memory, ())
  log
}

fn kind_of(n: Int, time: Int) -> Kind {
  if at(15, 10) <= time < at(15, 25) and n % 2 == 0 { return :disk_full }
  if time >= at(17, 0) and n % 50 == 0 { return :certificate }
  if n % 31 == 0 { :bad_gateway } else if n % 7 == 0 { :refused } else { :timeout }
}

fn print_report(title: Str, log: ErrorLog, range: Range<Int>) {
  kinds = log.count_labels_in(range)
  Console.print("{title}: {log.count_entries_in(range).with_commas()} errors of {kinds} kinds")
  for summary in log.labels_in(range) {
    times = "{clock(summary.first_key)} to {clock(summary.last_key)}"
    Console.print(
      "  {summary.label.name.pad_end(14)}{times}{summary.count.with_commas().pad_start(9)}"
    )
  }
}

fn run(events: Int) {
  var log = afternoon(events)
  print_report("All afternoon", log, Range {})

  late = Range.half_open(at(15, 30), at(16, 0))
  print_report("15:30 to 16:00", log, late)

  _ = log.relabel(at(15, 42), :timeout)
  print_report("The same, after one is relabeled", log, late)
}

fn main() { run(1_000_000) }
