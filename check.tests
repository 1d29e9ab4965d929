import random
import ./helpers { block_copy, screen_of, stream_of }
import ./reference/model
import ./reference/plain
import ./reference/scenes { Scene, random_scene, text_scene }
import ./screen { Field }
import ./wire { Order }

fn passes(scene: Scene, stream: [u8], allow_blocks: Bool = false) -> Bool {
  Scene { before, wanted, leave_cursor, .. } = scene
  mends(stream, before, wanted, scene.typed(), leave_cursor, allow_blocks, scene.unknown_set())
}

// The claims would hold if the check passed nothing.
test "the check passes the stream of every plan" (seed: u64) {
  scene = each(random_scene(seed, 10, 90), text_scene(seed, 6, 80))
  for stream in plain.streams(scene) { expect passes(scene, stream) }
  expect repaints(plain.repaint(scene), scene.wanted, scene.typed(), scene.leave_cursor)
}

test "an order that covers a typed cell fails the check, even if it changes nothing" {
  shown = screen_of(["   ", "   ", "   "])
  order: Order =
    each(:write("   ".bytes), :repeat(3, ' '), :erase(3), :copy_old_row(0), :copy_row_above(1))

  stream = stream_of([:jump_forward(3), order, :jump_back(6)])
  typing = [Field { row: 1, column: each(0..3), length: 1 }]
  expect passes(Scene { before: shown, wanted: shown }, stream)
  expect not passes(Scene { before: shown, wanted: shown, typing }, stream)
}

test "a copy from a typed cell fails the check" {
  scene = Scene { before: screen_of(["ab", "cd"]), wanted: screen_of(["ab", "ab"]) }
  order: Order = each(:copy_old_row(-1), :copy_row_above(1))
  stream = stream_of([:jump_forward(2), order, :jump_back(4)])
  expect passes(scene, stream)
  expect not passes(Scene { ..scene, typing: [Field { row: 0, column: 1, length: 1 }] }, stream)
}

test "a block fails the check just if it covers a typed cell or copies from one" {
  shown = Screen.new(5, 6)
  stream = stream_of([block_copy(to: (0, 1), size: (2, 2), from: (3, 3))])
  (row, column) = (each(0..5), each(0..6))
  is_used = (row < 2 and 1 <= column < 3) or (row >= 3 and 3 <= column < 5)
  typing = [Field { row, column, length: 1 }]
  expect passes(Scene { before: shown, wanted: shown, typing }, stream, allow_blocks: true)
    == not is_used
}

test "a block fails the check unless it's allowed, even if it's all painted over" {
  shown = screen_of(["ab"])
  scene = Scene { before: shown, wanted: shown }
  block = block_copy(to: (0, 0), size: (1, 1), from: (0, 1))
  stream = stream_of([block, :write("ab".bytes), :jump_back(2)])
  expect passes(scene, stream, allow_blocks: true)
  expect not passes(scene, stream, allow_blocks: false)
  expect not repaints(stream, shown, scene.typed(), leave_cursor: false)
}

test "the check tells leaving the cursor from placing it, though both screens have it in one place" {
  scene = Scene {
    before: screen_of(["ab"]),
    wanted: screen_of(["ab"]),
    leave_cursor: each(false, true),
  }

  expect passes(scene, stream_of([:leave_cursor])) == scene.leave_cursor
  expect passes(scene, []) == not scene.leave_cursor
}

test "a repaint that leaves a cell out fails the check, whatever is wanted there" {
  var wanted = screen_of(["ab"])
  wanted.put(0, 1, [each(u8(0), 1, ' ')])
  typed = CellSet.new([], wanted)
  expect repaints(
    stream_of([:write(wanted.characters), :jump_back(2)]),
    wanted,
    typed,
    leave_cursor: false,
  )
  expect not repaints(
    stream_of([:write("a".bytes), :jump_back(1)]),
    wanted,
    typed,
    leave_cursor: false,
  )
}

test "a damaged stream only passes the check if it's still right" (seed: u64) {
  scene = random_scene(seed, 6, 40)
  var rng = random.new(seed), stream = plain.encode(scene)
  if not stream.is_empty() { stream[rng.below(stream.size)] ^= u8(1) << rng.below(8) }
  if passes(scene, stream) {
    helpers.expect_correct(scene, stream)
  } else if scene.typing.is_empty() {
    // It's wrong on a terminal that has its cursor in one corner or the other.
    expect [0, scene.before.cell_count() - 1].any(cursor => {
      var shown = copy scene.before
      shown.cursor_index = cursor
      after = model.obey(shown, stream)
      after?.cells != model.cells_of(scene.wanted)
        or after?.cursor != (if scene.leave_cursor { cursor } else { scene.wanted.cursor_index })
    })
  }
}

test "a stream that's wrong or too long is replaced by a full repaint, and no other is" {
  (before, wanted) = (screen_of(["abcd"]), screen_of(["wxyz"]))
  typed = CellSet.new([], wanted)
  (leave_cursor, last): (Bool, Order) = each((false, :jump_back(4)), (true, :leave_cursor))
  full = fallback.repaint(wanted, typed, leave_cursor)
  right = stream_of([:write("wxyz".bytes), last])
  idle = stream_of([:set_attribute(0)])
  expect full.size == right.size + 2

  for stream in [right, right + idle + idle] {
    expect vetted_update(stream, before, wanted, typed, leave_cursor) == stream
    expect vetted_repaint(stream, wanted, typed, leave_cursor) == stream
  }

  for stream in [List<u8>(), copy right[..3], right + idle + idle + idle] {
    expect vetted_update(stream, before, wanted, typed, leave_cursor) == full
    expect vetted_repaint(stream, wanted, typed, leave_cursor) == full
  }
}

test "a stream with blocks is dropped if it's wrong" {
  (before, wanted) = (screen_of(["abcdefgh"]), screen_of(["bcdefghh"]))
  typed = CellSet.new([], wanted)
  right = stream_of([block_copy(to: (0, 0), size: (1, 7), from: (0, 1))])
  wrong = stream_of([block_copy(to: (0, 0), size: (1, 6), from: (0, 1))])
  expect vetted_blocks(right, before, wanted, typed, leave_cursor: false) == right
  expect vetted_blocks(wrong, before, wanted, typed, leave_cursor: false) is none
}

test "a stream that leaves an unknown cell as it was fails the check, unless that's typed in" {
  shown = screen_of(["abc"])
  (field, stream) = (Field { row: 0, column: each(0..3), length: 1 }, List<u8>())
  scene = Scene { before: shown, wanted: shown, unknown: [field] }
  expect not passes(scene, stream)
  expect passes(Scene { ..scene, typing: [field] }, stream)
  expect passes(scene, stream_of([:write("abc".bytes), :jump_back(3)]))
}

test "a copy from an unknown cell only passes the check if it's then painted over" {
  unknown = [Field { row: 0, column: 1, length: 1 }]
  scene = Scene { before: screen_of(["ab", "cd"]), wanted: screen_of(["ab", "ab"]), unknown }
  copying = each(
    stream_of([:jump_forward(2), :copy_old_row(-1), :jump_back(3)]),
    stream_of([:jump_forward(2), :copy_row_above(1), :jump_back(3)]),
    stream_of([block_copy(to: (1, 0), size: (1, 2), from: (0, 0)), :jump_forward(1)]),
  )

  source_mended = copying + stream_of([:write("b".bytes), :jump_back(2)])
  both_mended = source_mended + stream_of([:jump_forward(3), :write("b".bytes), :jump_back(4)])
  expect passes(Scene { ..scene, unknown: [] }, source_mended, allow_blocks: true)
  expect not passes(scene, source_mended, allow_blocks: true)
  expect passes(scene, both_mended, allow_blocks: true)
}

test "a stream that relies on an unknown cell isn't sent" {
  shown = screen_of(["ab"])
  typed = CellSet.new([], shown)
  unknown = CellSet.unless_empty([Field { row: 0, column: 1, length: 1 }], shown)
  expect vetted_update([], shown, shown, typed, leave_cursor: false, unknown)
    == fallback.repaint(shown, typed, leave_cursor: false)
  expect vetted_blocks([], shown, shown, typed, leave_cursor: false, unknown) is none
}
