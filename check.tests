import random
import ./generators/scenes { Scene, random_scene, text_scene }
import ./helpers { block_copy, screen_of, stream_of }
import ./reference/model
import ./reference/plain
import ./screen { Field }
import ./wire { Order }

fn passes(scene: Scene, stream: [u8], allow_blocks: Bool = false) -> Bool {
  is_right_update(stream, scene.change(), allow_blocks)
}

// The claims would hold if the check passed nothing.
test "the check passes the stream of every plan" (seed: u64) {
  scene = each(random_scene(seed, 10, 90), text_scene(seed, 6, 80))
  for stream in plain.streams(scene) { expect passes(scene, stream) }
  expect is_right_repaint(plain.repaint(scene), scene.goal())
}

test "an order that covers a typed cell fails the check, even if it changes nothing" {
  shown = screen_of(["   ", "   ", "   "])
  order: Order =
    each(:write("   ".bytes), :repeat(3, ' '), :erase(3), :copy_old_row(0), :copy_row_above(1))

  stream = stream_of([:jump_forward(3), order, :jump_back(6)])
  typing = [Field { row: 1, column: each(0..3), length: 1 }]
  expect passes(Scene { before: shown, wanted: shown }, stream)
  expect not passes(Scene { before: shown, wanted: shown, typing }, stream)
}

test "a copy from a typed cell fails the check" {
  scene = Scene { before: screen_of(["ab", "cd"]), wanted: screen_of(["ab", "ab"]) }
  order: Order = each(:copy_old_row(-1), :copy_row_above(1))
  stream = stream_of([:jump_forward(2), order, :jump_back(4)])
  expect passes(scene, stream)
  expect not passes(Scene { ..scene, typing: [Field { row: 0, column: 1, length: 1 }] }, stream)
}

test "a block fails the check just if it covers a typed cell or copies from one" {
  shown = Screen.new(5, 6)
  stream = stream_of([block_copy(to: (0, 1), size: (2, 2), from: (3, 3))])
  (row, column) = (each(0..5), each(0..6))
  is_used = (row < 2 and 1 <= column < 3) or (row >= 3 and 3 <= column < 5)
  typing = [Field { row, column, length: 1 }]
  expect passes(Scene { before: shown, wanted: shown, typing }, stream, allow_blocks: true)
    == not is_used
}

test "a block fails the check unless it's allowed, even if it's all painted over" {
  shown = screen_of(["ab"])
  scene = Scene { before: shown, wanted: shown }
  block = block_copy(to: (0, 0), size: (1, 1), from: (0, 1))
  stream = stream_of([block, :write("ab".bytes), :jump_back(2)])
  expect passes(scene, stream, allow_blocks: true)
  expect not passes(scene, stream, allow_blocks: false)
  expect not is_right_repaint(stream, scene.goal())
}

test "the check tells leaving the cursor from placing it, though both screens have it in one place" {
  scene = Scene {
    before: screen_of(["ab"]),
    wanted: screen_of(["ab"]),
    leave_cursor: each(false, true),
  }

  expect passes(scene, stream_of([:leave_cursor])) == scene.leave_cursor
  expect passes(scene, []) == not scene.leave_cursor
}

test "a repaint that leaves a cell out fails the check, whatever is wanted there" {
  var wanted = screen_of(["ab"])
  wanted.put(0, 1, [each(u8(0), 1, ' ')])
  goal = Goal { wanted, typed: CellSet.new([], wanted), leave_cursor: false }
  expect is_right_repaint(stream_of([:write(wanted.characters), :jump_back(2)]), goal)
  expect not is_right_repaint(stream_of([:write("a".bytes), :jump_back(1)]), goal)
}

test "a damaged stream only passes the check if it's still right" (seed: u64) {
  scene = random_scene(seed, 6, 40)
  var rng = random.new(seed), stream = plain.encode(scene)
  if not stream.is_empty() { stream[rng.below(stream.size)] ^= u8(1) << rng.below(8) }
  if passes(scene, stream) {
    helpers.expect_correct(scene, stream)
  } else if scene.typing.is_empty() {
    // It's wrong on a terminal that has its cursor in one corner or the other.
    expect [0, scene.before.cell_count() - 1].any(cursor => {
      var shown = copy scene.before
      shown.cursor_index = cursor
      after = model.obey(shown, stream)
      after?.cells != model.cells_of(scene.wanted)
        or after?.cursor != (if scene.leave_cursor { cursor } else { scene.wanted.cursor_index })
    })
  }
}

fn vetted_update(scene: Scene, stream: [u8]) -> List<u8> {
  vetted(stream, passes(scene, stream), scene.goal())
}

test "a stream that's wrong or too long is replaced by a full repaint, and no other is" {
  (before, wanted) = (screen_of(["abcd"]), screen_of(["wxyz"]))
  (leave_cursor, last): (Bool, Order) = each((false, :jump_back(4)), (true, :leave_cursor))
  scene = Scene { before, wanted, leave_cursor }
  goal = scene.goal()
  full = fallback.repaint(goal)
  right = stream_of([:write("wxyz".bytes), last])
  idle = stream_of([:set_attribute(0)])
  expect full.size == right.size + 2

  for stream in [right, right + idle + idle] {
    expect vetted_update(scene, stream) == stream
    expect vetted(stream, is_right_repaint(stream, goal), goal) == stream
  }

  for stream in [List<u8>(), copy right[..3], right + idle + idle + idle] {
    expect vetted_update(scene, stream) == full
    expect vetted(stream, is_right_repaint(stream, goal), goal) == full
  }
}

test "a stream with blocks fails the check if it's wrong" {
  scene = Scene { before: screen_of(["abcdefgh"]), wanted: screen_of(["bcdefghh"]) }
  right = stream_of([block_copy(to: (0, 0), size: (1, 7), from: (0, 1))])
  wrong = stream_of([block_copy(to: (0, 0), size: (1, 6), from: (0, 1))])
  expect passes(scene, right, allow_blocks: true)
  expect fallback.or_shorter(right, scene.goal()) == right
  expect not passes(scene, wrong, allow_blocks: true)
}

test "a stream that leaves an unknown cell as it was fails the check, unless that's typed in" {
  shown = screen_of(["abc"])
  (field, stream) = (Field { row: 0, column: each(0..3), length: 1 }, List<u8>())
  scene = Scene { before: shown, wanted: shown, unknown: [field] }
  expect not passes(scene, stream)
  expect passes(Scene { ..scene, typing: [field] }, stream)
  expect passes(scene, stream_of([:write("abc".bytes), :jump_back(3)]))
}

test "a copy from an unknown cell only passes the check if it's then painted over" {
  unknown = [Field { row: 0, column: 1, length: 1 }]
  scene = Scene { before: screen_of(["ab", "cd"]), wanted: screen_of(["ab", "ab"]), unknown }
  copying = each(
    stream_of([:jump_forward(2), :copy_old_row(-1), :jump_back(3)]),
    stream_of([:jump_forward(2), :copy_row_above(1), :jump_back(3)]),
    stream_of([block_copy(to: (1, 0), size: (1, 2), from: (0, 0)), :jump_forward(1)]),
  )

  source_mended = copying + stream_of([:write("b".bytes), :jump_back(2)])
  both_mended = source_mended + stream_of([:jump_forward(3), :write("b".bytes), :jump_back(4)])
  expect passes(Scene { ..scene, unknown: [] }, source_mended, allow_blocks: true)
  expect not passes(scene, source_mended, allow_blocks: true)
  expect passes(scene, both_mended, allow_blocks: true)
}

test "a stream that relies on an unknown cell isn't sent" {
  shown = screen_of(["ab"])
  scene = Scene { before: shown, wanted: shown, unknown: [Field { row: 0, column: 1, length: 1 }] }
  expect vetted_update(scene, []) == fallback.repaint(scene.goal())
  expect not passes(scene, [], allow_blocks: true)
}
