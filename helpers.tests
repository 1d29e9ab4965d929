// Helpers that the tests of several modules share.

import ./generators/moves { random_moves, random_scroll }
import ./generators/scenes { Scene, random_scene, text_scene }
import ./reference/model
import ./reference/plain
import ./repainter { encode }
import ./screen { Field, Screen }
import ./wire { Block, Order }

// Returns a screen with these rows, all in attribute 0.
pub fn screen_of(rows: [Str]) -> Screen {
  var made = Screen.new(rows.size, rows[0].size)
  for row, text in rows { made.put(row, 0, text) }
  made
}

pub fn stream_of(orders: [Order]) -> List<u8> {
  var stream = List<u8>()
  for order in orders { wire.put(edit stream, order) }
  stream
}

// Returns the order that copies a block. Each pair is rows and then columns.
pub fn block_copy(to: (Int, Int), size: (Int, Int), from: (Int, Int)) -> Order {
  :copy_block(Block {
    row: to.0,
    column: to.1,
    height: size.0,
    width: size.1,
    from_row: from.0,
    from_column: from.1,
  })
}

// Returns the words that a call fails with, if it does.
pub fn refusal<T, E: Shown>(call: fn() -> T fails E) -> Text? {
  _ = call() catch problem { return "{problem}" }
  none
}

// Tries each kind of generated scene. The one that scrolls has this many fields.
pub fn any_scene(seed: u64, field_count: Int) -> Scene {
  each(
    random_scene(seed, 10, 90),
    text_scene(seed, 6, 80),
    random_moves(seed, 12, 70, 1, 2).scene,
    random_scroll(seed, 12, 70, field_count),
  )
}

pub fn send(scene: Scene, allow_blocks: Bool = false) -> List<u8> {
  Scene { before, wanted, typing, leave_cursor, unknown } = scene
  encode(before, wanted, typing, leave_cursor, allow_blocks, unknown)
}

// Tries an update with blocks and without. The check would hide a slip by sending a longer stream.
// So this compares with the plain encoder, which has no stand-ins, and also asks the search for
// blocks itself.
pub fn expect_every_rule(scene: Scene) {
  without = send(scene, allow_blocks: false)
  expect_correct(scene, without)
  expect without == plain.encode(scene)

  found = scene.stream_with_blocks()
  if found is some(with_blocks) { expect_correct(scene, with_blocks) }
  expect send(scene, allow_blocks: true)
    == if found is some(shorter) and shorter.size < without.size { shorter } else { without }
}

// Plays a stream on a terminal where someone has typed and moved the cursor since the host last
// looked. The typed cells must be untouched, and all else as it's wanted. If any cells are unknown,
// that has to hold with two different things in them.
pub fn expect_correct(scene: Scene, stream: [u8]) {
  expect_correct_with(scene, stream, '#', 9)
  if not scene.unknown.is_empty() { expect_correct_with(scene, stream, ' ', 0) }
}

fn expect_correct_with(scene: Scene, stream: [u8], character: u8, attribute: u8) {
  is_typed = model.typed_cells(scene)
  var shown = copy scene.before, expected = copy scene.wanted
  for Field { row, column, length } in scene.unknown {
    shown.fill(row * shown.columns + column, length, character, attribute)
  }

  for cell, typed in is_typed {
    if typed {
      shown.write(cell, "?", 99)
      expected.write(cell, "?", 99)
      shown.cursor_index = cell
    }
  }

  if scene.leave_cursor { expected.cursor_index = shown.cursor_index }
  after = model.obey(shown, stream) else panic("the stream was refused")
  expect after.cells == model.cells_of(expected) and after.cursor == expected.cursor_index
  for cell, typed in is_typed { expect not (typed and after.touched[cell]) }
}
