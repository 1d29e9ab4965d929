// Catches a change that makes the encoder many times slower, and runs a screen of a million cells.
// bench/main.stet has the real times.

import random
import repainter { Screen }

// A hostile screen takes about half a millisecond here, since scripts aren't optimized. The rest is
// room for a slower machine.
const time_limit = 3ms

// With so few kinds of cell, branches are hard to predict and no plan can be ruled out.
fn noise(rows: Size, columns: Size, seed: Int) -> Screen {
  var rng = random.new(u64(seed))
  characters = List.filled_by(rows * columns, _ => u8(32 + rng.below(3)))
  Screen.from_grids(columns, characters, List.filled_by(rows * columns, _ => u8(rng.below(8) / 7)))
}

fn time_update(rows: Size, columns: Size, seed: Int) -> Duration {
  (before, wanted) = (noise(rows, columns, seed), noise(rows, columns, seed + 1))
  start = Clock.monotonic()
  stream = repainter.encode(before, wanted)
  elapsed = Clock.monotonic() - start
  if repainter.apply(before, stream) != wanted { panic("a stream gave the wrong screen") }
  elapsed
}

fn main() -> u8 {
  // The best of many tries isn't thrown off by a busy machine.
  var fastest = time_update(24, 80, 0)
  for seed in 1..100 { fastest = min(fastest, time_update(24, 80, seed)) }
  Console.print("24 rows of 80 took {fastest}, and 1000 of 1000 took {time_update(1000, 1000, 0)}")
  if fastest < time_limit { 0 } else { 1 }
}
