// Times requests. A script holds one time against another, so the machine's speed doesn't matter.

// Other work on the machine may hold up any one try.
const tries = 3

fn time_of<E>(request: fn() fails E) -> Duration {
  start = Clock.monotonic()
  request()
  Clock.monotonic() - start
}

// Times the two in turn, so that they meet the same load.
pub fn is_fast<E>(request: fn() fails E, baseline: fn() fails E, max_slowdown: Int) -> Bool {
  for _ in 0..tries {
    if time_of(request) < time_of(baseline) * max_slowdown { return true }
  }

  false
}

// For a request whose baseline can't be timed beside it.
pub fn best_time<E>(request: fn() fails E) -> Duration {
  var best = time_of(request)
  for _ in 1..tries { best = min(best, time_of(request)) }
  best
}
