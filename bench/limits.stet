// Fails if any call is too slow on any of the sample updates. test/speed.sh runs it, optimized.

import repainter { Field }
import ./samples {
  Update, doubled_letters, hostile, long_fields, moved, patterned, tiled, typical, unknown_cells,
}

// A busy machine can run at half speed for seconds on end.
const patience = 20s

// A call that's timed on an update. Each is given the update's fields, but only `with_blocks` is
// given its unknown cells.
type Call =
  | encode
  | leaving_cursor
  | repaint
  | apply  // It's given `encode`'s stream.
  | with_blocks
  | with_unknown(Text, List<Field>)  // It allows blocks too, since that only adds to the work.

const plain_calls: List<Call> = [:encode, :repaint, :leaving_cursor, :apply]

fn unknown_calls(rows: Size, columns: Size) -> List<Call> {
  unknown_cells(rows, columns).map(((name, stretches)) => Call.with_unknown(name, stretches))
}

fn Call.title(self) -> Text {
  match self {
    :encode => "encode"
    :leaving_cursor => "encode, leaving the cursor,"
    :repaint => "repaint"
    :apply => "apply"
    :with_blocks => "encode, with blocks,"
    :with_unknown(name, _) => "encode, with blocks and {name} unknown,"
  }
}

// Returns the stream that a call makes, or is given.
fn Call.stream(self, update: Update) -> List<u8> {
  Update { before, wanted, typing, unknown, .. } = update
  match self {
    :encode | :apply => repainter.encode(before, wanted, typing)
    :leaving_cursor => repainter.encode(before, wanted, typing, leave_cursor: true)
    :repaint => repainter.repaint(wanted, typing)
    :with_blocks => repainter.encode(before, wanted, typing, allow_blocks: true, unknown: unknown)
    :with_unknown(_, stretches) =>
      repainter.encode(before, wanted, typing, allow_blocks: true, unknown: stretches)
  }
}

// Every call's stream has to give the wanted screen, unless some cells are being typed in.
fn Call.check(self, update: Update, stream: [u8]) {
  if not update.typing.is_empty() { return }
  var expected = copy update.wanted
  if self is :leaving_cursor {
    expected.move_cursor(update.before.cursor().row, update.before.cursor().column)
  }

  if repainter.apply(update.before, stream) != expected { panic("a stream gave the wrong screen") }
}

// The check isn't part of the time.
fn Call.checked_time(self, update: Update, tries: Int, limit: Duration) -> Duration {
  stream = @stream(update)
  @check(update, stream)
  if self is :apply {
    best_time(tries, limit, () => repainter.apply(update.before, stream))
  } else {
    best_time(tries, limit, () => @stream(update))
  }
}

// Returns the best of many tries. If none is inside the limit, it waits for a quieter moment.
fn best_time<T, E>(tries: Int, limit: Duration, call: fn() -> T fails E) -> Duration {
  var best = 1h, tried = 0
  deadline = Clock.monotonic() + patience
  while tried < tries or (best > limit and Clock.monotonic() < deadline) {
    tried += 1
    start = Clock.monotonic()
    _ = call()
    best = min(best, Clock.monotonic() - start)
  }

  best
}

// Times each call on each update, and prints the slowest.
fn is_in_time(updates: [Update], calls: [Call], tries: Int, limit: Duration) -> Bool {
  var slowest: (Duration, Text) = (0s, "")
  for update in updates {
    for call in calls {
      time = call.checked_time(update, tries, limit)
      if time > slowest.0 { slowest = (time, "{call.title()} on {update.name}") }
    }
  }

  (rows, columns) = (updates[0].wanted.rows(), updates[0].wanted.columns)
  Console.print("{rows} rows of {columns}: {slowest.1} took {slowest.0}, of {limit} allowed")
  slowest.0 <= limit
}

fn every_sample(rows: Size, columns: Size) -> List<Update> {
  typical(rows, columns, 0)
    + hostile(rows, columns, 0)
    + long_fields(rows, columns)
    + moved(rows, columns)
}

// Most limits are about three times the usual time or more, to leave room for a slower machine. But
// NOTES.md allows no more than a millisecond, up to 62 rows of 160.
fn main() -> u8 {
  patterns = List.filled_by(400, i => patterned(62, 160, u64(i)))
  tiles = patterns[..100].chunks(2).list().flat_map(pair => tiled(pair[0], pair[1]))
  var results: List<Bool> = [
    is_in_time(typical(24, 80, 0), plain_calls, tries: 1000, limit: 100us),
    is_in_time(hostile(24, 80, 0), plain_calls, tries: 500, limit: 400us),
    is_in_time(typical(43, 132, 0), plain_calls, tries: 500, limit: 300us),
    is_in_time(hostile(43, 132, 0), plain_calls, tries: 200, limit: 1ms),
    is_in_time(typical(62, 160, 0), plain_calls, tries: 200, limit: 500us),
    is_in_time(hostile(62, 160, 0), plain_calls, tries: 200, limit: 1ms),
    is_in_time(long_fields(62, 160), plain_calls, tries: 200, limit: 1ms),
    is_in_time(every_sample(24, 80), [:with_blocks], tries: 100, limit: 700us),
    is_in_time(every_sample(43, 132), [:with_blocks], tries: 100, limit: 1ms),
    is_in_time(every_sample(62, 160), [:with_blocks], tries: 100, limit: 1ms),
    is_in_time(doubled_letters(), [:with_blocks], tries: 150, limit: 1ms),
    is_in_time(patterns, [:with_blocks], tries: 5, limit: 1ms),
    is_in_time(tiles, [:with_blocks], tries: 5, limit: 1ms),
    is_in_time(every_sample(24, 80), unknown_calls(24, 80), tries: 20, limit: 700us),
    is_in_time(every_sample(62, 160), unknown_calls(62, 160), tries: 20, limit: 1ms),

    // This is the largest screen that's searched for blocks.
    is_in_time(every_sample(256, 256), [:with_blocks], tries: 2, limit: 100ms),
  ]

  // These catch work that grows faster than the number of cells.
  for (rows, columns) in [(1000, 1000), (30_000, 32), (4, 250_000)] {
    updates = typical(rows, columns, 0) + hostile(rows, columns, 0)
    results.push(is_in_time(updates, plain_calls, tries: 2, limit: 2s))
    results.push(is_in_time(updates, unknown_calls(rows, columns), tries: 1, limit: 2s))
  }

  if results.has(false) { 1 } else { 0 }
}
