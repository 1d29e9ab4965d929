// Fails if any call is too slow on any of the sample updates. test/speed.sh runs it, optimized.

import repainter
import ./samples { Update, updates }

// The best of many tries isn't thrown off by a busy machine.
fn best_time<T, E>(tries: Int, call: fn() -> T fails E) -> Duration {
  var best = 1h
  for _ in 0..tries {
    start = Clock.monotonic()
    _ = call()
    best = min(best, Clock.monotonic() - start)
  }

  best
}

fn is_in_time(rows: Size, columns: Size, tries: Int, limit: Duration) -> Bool {
  var slowest: (Duration, Text) = (0s, "")
  for Update { name, before, wanted, typing } in updates(rows, columns, 0) {
    stream = repainter.encode(before, wanted, typing)
    if typing.is_empty() and repainter.apply(before, stream) != wanted {
      panic("a stream gave the wrong screen")
    }

    for (call, time) in [
      ("encode", best_time(tries, () => repainter.encode(before, wanted, typing))),
      ("repaint", best_time(tries, () => repainter.repaint(wanted, typing))),
      ("apply", best_time(tries, () => repainter.apply(before, stream))),
    ] {
      if time > slowest.0 { slowest = (time, "{call} on {name}") }
    }
  }

  Console.print("{rows} rows of {columns}: {slowest.1} took {slowest.0}, of {limit} allowed")
  slowest.0 <= limit
}

fn main() -> u8 {
  results = [
    is_in_time(24, 80, tries: 200, limit: 250us),
    is_in_time(43, 132, tries: 200, limit: 750us),

    // These catch work that grows faster than the number of cells.
    is_in_time(1000, 1000, tries: 2, limit: 2s),
    is_in_time(30_000, 32, tries: 2, limit: 2s),
    is_in_time(4, 250_000, tries: 2, limit: 2s),
  ]

  if results.has(false) { 1 } else { 0 }
}
