// Times calls, for the programs that run the package at full size.

pub fn time_of(work: fn()) -> Duration {
  start = Clock.monotonic()
  work()
  Clock.monotonic() - start
}

// Prints the average time of a call, given the total for this many.
pub fn print_time(name: Str, total: Duration, calls: Int = 1) {
  micros = F64(total.micros()) / F64(calls)
  Console.print("  {name.pad_end(24)}{micros.to_fixed(2).pad_start(10)} us")
}

// Prints the time of one of the work's calls, and returns that of them all. With several tries it
// takes the best, which a busy machine affects least.
pub fn report(name: Str, work: fn(), calls: Int = 1, tries: Int = 1) -> Duration {
  var best = 1h
  for _ in 0..tries { best = min(best, time_of(work)) }
  print_time(name, best, calls)
  best
}
