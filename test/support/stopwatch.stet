// Compares one time with another from the same run, so that the machine's speed doesn't matter.

fn time_of<E>(work: fn() fails E) -> Duration {
  start = Clock.monotonic()
  work()
  Clock.monotonic() - start
}

// For a figure that's only measured, and has no limit.
pub fn print_time(name: Str, work: fn()) { Console.print("{name}: took {time_of(work)}") }

// Stops unless the work takes at most `ratio` times as long as the baseline. A busy machine can
// slow any one run, so there are three tries, and each times both.
pub fn check_ratio<E>(name: Str, ratio: Size, baseline: fn() fails E, work: fn() fails E) {
  for _ in 0..3 {
    (allowed, taken) = (time_of(baseline) * ratio, time_of(work))
    Console.print("{name}: took {taken}, and may take {allowed}")
    if taken <= allowed { return }
  }

  panic("too slow")
}
