// Compares the package with the plain encoder and decoder, on as many generated scenes as it's
// told to. Tests run vector code a lane at a time, so it takes a build of this to try the real
// instructions. test/vectors.sh runs it.

import random
import ../generators/moves { random_moves, random_scroll }
import ../generators/scenes { Scene, random_scene, text_scene }
import ../generators/tables { random_table }
import ./model
import ./plain
import /bench/samples { Update, patterned }
import /repainter { Screen }

// The largest are too big for the quick search, or have orders that reach the longest count.
const rare_shapes = [(24, 80), (43, 132), (150, 5), (100, 160), (2, 6400), (1, 16_001), (130, 130)]

fn scene_number(seed: Int) -> Scene {
  if seed % 50 == 0 {
    (rows, columns) = rare_shapes[seed / 50 % rare_shapes.size]
    return text_scene(u64(seed), rows, columns)
  }

  if seed % 10 == 1 { return random_table(u64(seed)).scene }
  if seed % 20 == 3 {
    return random_moves(u64(seed), 24, 80, 1 + seed % 3, 2).scene
  }

  if seed % 20 == 7 {
    (rows, columns) = if seed % 100 == 7 { (62, 160) } else { (6, 80) }
    Update { before, wanted, typing, .. } = patterned(rows, columns, u64(seed))
    return Scene { before, wanted, typing }
  }

  if seed % 20 == 5 { return random_scroll(u64(seed), 24, 132, seed % 31) }
  if seed % 2 == 0 { return random_scene(u64(seed), 20, 90) }
  text_scene(u64(seed), 1 + seed % 13, 1 + seed % 199)
}

fn decoders_agree(before: Screen, stream: [u8]) -> Bool {
  expected = model.obey(before, stream)
  after = repainter.apply(before, stream) catch _ { return expected is none }
  expected?.cells == model.cells_of(after) and expected?.cursor == after.cursor_index
}

// There's no plain search for blocks. So what's found is obeyed by the plain decoder, and has to
// give what the stream without blocks does. It's sent if it's the shorter.
fn blocks_agree(scene: Scene, without: [u8]) -> Bool {
  Scene { before, wanted, typing, leave_cursor, unknown } = scene
  sent = repainter.encode(before, wanted, typing, leave_cursor, allow_blocks: true, unknown)
  found = scene.stream_with_blocks()
  stream = found else return sent == without
  (after, expected) = (model.obey(before, stream), model.obey(before, without))
  after?.cells == expected?.cells
    and after?.cursor == expected?.cursor
    and decoders_agree(before, stream)
    and sent == if stream.size < without.size { stream[..] } else { without }
}

// Returns the name of a call that disagrees with its plain version.
fn disagreement(scene: Scene, seed: Int) -> Str? {
  Scene { before, wanted, typing, leave_cursor, unknown } = scene
  var stream = repainter.encode(before, wanted, typing, leave_cursor, unknown: unknown)
  if stream != plain.encode(scene) { return "encode" }
  if repainter.repaint(wanted, typing, leave_cursor) != plain.repaint(scene) { return "repaint" }

  if not decoders_agree(before, stream) { return "apply" }
  if not blocks_agree(scene, stream) { return "encode, with blocks," }

  var rng = random.new(u64(seed))
  if not stream.is_empty() { stream[rng.below(stream.size)] = u8(rng.below(256)) }
  if decoders_agree(before, stream) { none } else { "apply, given a damaged stream," }
}

fn main() -> u8 {
  count = Env.args().first()?.to_int() else {
    Log.line("usage: compare COUNT")
    return 2
  }

  for seed in 0..count {
    scene = scene_number(seed)
    if disagreement(scene, seed) is some(call) {
      Console.print("{call} disagrees with the plain version on scene {seed}")
      return 1
    }

    if seed % 3 == 0 and disagreement(scene.with_unknown(u64(seed)), seed) is some(call) {
      Console.print("{call} disagrees with the plain version on scene {seed}, with unknown cells")
      return 1
    }
  }

  Console.print("{count} scenes agree")
  0
}
