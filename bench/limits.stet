// Fails if any call is too slow on any of the sample updates. test/speed.sh runs it, optimized.

import repainter
import ./samples {
  Update, doubled_letters, hostile, long_fields, moved, patterned, tiled, typical, unknown_cells,
}

// A busy machine can run at half speed for seconds on end.
const patience = 20s

// Returns the best of many tries. If none is inside the limit, it waits for a quieter moment.
fn best_time<T, E>(tries: Int, limit: Duration, call: fn() -> T fails E) -> Duration {
  var best = 1h, tried = 0
  deadline = Clock.monotonic() + patience
  while tried < tries or (best > limit and Clock.monotonic() < deadline) {
    tried += 1
    start = Clock.monotonic()
    _ = call()
    best = min(best, Clock.monotonic() - start)
  }

  best
}

fn is_in_time(updates: [Update], tries: Int, limit: Duration) -> Bool {
  var slowest: (Duration, Text) = (0s, "")
  for Update { name, before, wanted, typing, .. } in updates {
    stream = repainter.encode(before, wanted, typing)
    if typing.is_empty() and repainter.apply(before, stream) != wanted {
      panic("a stream gave the wrong screen")
    }

    for (call, time) in [
      ("encode", best_time(tries, limit, () => repainter.encode(before, wanted, typing))),
      ("repaint", best_time(tries, limit, () => repainter.repaint(wanted, typing))),
      (
        "encode, leaving the cursor,",
        best_time(tries, limit, () => {
          repainter.encode(before, wanted, typing, leave_cursor: true)
        }),
      ),
      ("apply", best_time(tries, limit, () => repainter.apply(before, stream))),
    ] {
      if time > slowest.0 { slowest = (time, "{call} on {name}") }
    }
  }

  (rows, columns) = (updates[0].wanted.rows(), updates[0].wanted.columns)
  Console.print("{rows} rows of {columns}: {slowest.1} took {slowest.0}, of {limit} allowed")
  slowest.0 <= limit
}

fn every_sample(rows: Size, columns: Size) -> List<Update> {
  typical(rows, columns, 0)
    + hostile(rows, columns, 0)
    + long_fields(rows, columns)
    + moved(rows, columns)
}

fn is_in_time_with_blocks(updates: [Update], tries: Int, limit: Duration) -> Bool {
  var slowest: (Duration, Text) = (0s, "")
  (rows, columns) = (updates[0].wanted.rows(), updates[0].wanted.columns)
  for Update { name, before, wanted, typing, unknown } in updates {
    stream = repainter.encode(before, wanted, typing, allow_blocks: true, unknown: unknown)
    if typing.is_empty() and repainter.apply(before, stream) != wanted {
      panic("a stream gave the wrong screen")
    }

    time = best_time(tries, limit, () => {
      repainter.encode(before, wanted, typing, allow_blocks: true, unknown: unknown)
    })

    if time > slowest.0 { slowest = (time, name) }
  }

  Console.print(
    "{rows} rows of {columns}, with blocks: {slowest.1} took {slowest.0}, of {limit} allowed"
  )
  slowest.0 <= limit
}

// Blocks are allowed, since that only adds to the work.
fn is_in_time_with_unknown(updates: [Update], tries: Int, limit: Duration) -> Bool {
  var slowest: (Duration, Text) = (0s, "")
  (rows, columns) = (updates[0].wanted.rows(), updates[0].wanted.columns)
  for (lost, unknown) in unknown_cells(rows, columns) {
    for Update { name, before, wanted, typing, .. } in updates {
      time = best_time(tries, limit, () => {
        repainter.encode(before, wanted, typing, allow_blocks: true, unknown: unknown)
      })

      if time > slowest.0 { slowest = (time, "{name}, and {lost} unknown,") }
    }
  }

  Console.print("{rows} rows of {columns}: {slowest.1} took {slowest.0}, of {limit} allowed")
  slowest.0 <= limit
}

// Most limits are about three times the usual time or more, to leave room for a slower machine. But
// NOTES.md allows no more than a millisecond, up to 62 rows of 160.
fn main() -> u8 {
  patterns = List.filled_by(400, i => patterned(62, 160, u64(i)))
  tiles = patterns[..100].chunks(2).list().flat_map(pair => tiled(pair[0], pair[1]))
  var results: List<Bool> = [
    is_in_time(typical(24, 80, 0), tries: 1000, limit: 100us),
    is_in_time(hostile(24, 80, 0), tries: 500, limit: 400us),
    is_in_time(typical(43, 132, 0), tries: 500, limit: 300us),
    is_in_time(hostile(43, 132, 0), tries: 200, limit: 1ms),
    is_in_time(typical(62, 160, 0), tries: 200, limit: 500us),
    is_in_time(hostile(62, 160, 0), tries: 200, limit: 1ms),
    is_in_time(long_fields(62, 160), tries: 200, limit: 1ms),
    is_in_time_with_blocks(every_sample(24, 80), tries: 100, limit: 700us),
    is_in_time_with_blocks(every_sample(43, 132), tries: 100, limit: 1ms),
    is_in_time_with_blocks(every_sample(62, 160), tries: 100, limit: 1ms),
    is_in_time_with_blocks(doubled_letters(), tries: 150, limit: 1ms),
    is_in_time_with_blocks(patterns, tries: 5, limit: 1ms),
    is_in_time_with_blocks(tiles, tries: 5, limit: 1ms),
    is_in_time_with_unknown(every_sample(24, 80), tries: 20, limit: 700us),
    is_in_time_with_unknown(every_sample(62, 160), tries: 20, limit: 1ms),

    // This is the largest screen that's searched for blocks.
    is_in_time_with_blocks(every_sample(256, 256), tries: 2, limit: 100ms),
  ]

  // These catch work that grows faster than the number of cells.
  for (rows, columns) in [(1000, 1000), (30_000, 32), (4, 250_000)] {
    updates = typical(rows, columns, 0) + hostile(rows, columns, 0)
    results.push(is_in_time(updates, tries: 2, limit: 2s))
    results.push(is_in_time_with_unknown(updates, tries: 1, limit: 2s))
  }

  if results.has(false) { 1 } else { 0 }
}
