import random
import ./generators/scenes { random_scene }
import ./helpers { block_copy, refusal, screen_of, stream_of }
import ./reference/model
import ./repainter { apply }
import ./screen { Position }

test "an empty stream only sends the cursor home" {
  var before = screen_of(["ab", "cd"])
  before.move_cursor(1, 1)
  expect apply(before, []) == screen_of(["ab", "cd"])
}

test "painting uses the current attribute, and runs on into the next row" {
  stream = stream_of([
    :write("a".bytes),
    :set_attribute(9),
    :jump_forward(1),
    :repeat(3, 'b'),
    :erase(2),
    :jump_back(3),
  ])

  after = apply(screen_of(["....", "...."]), stream)
  expect after.characters == "a.bbb  .".bytes
  expect after.attributes == [0, 0, 9, 9, 9, 9, 9, 0]
  expect after.cursor() == Position { row: 1, column: 0 }
}

test "old rows can be swapped, with their attributes" {
  var before = screen_of(["ab", "cd", "ef"])
  before.put(0, 0, "a", attribute: 3)
  after = apply(before, stream_of([:jump_forward(1), :copy_old_row(1), :copy_old_row(-1)]))
  expect after.characters == "cdabef".bytes and after.attributes == [0, 0, 3, 0, 0, 0]
  expect after.cursor() == Position { row: 2, column: 0 }
}

test "a row above is copied as it is now" {
  stream = stream_of([:set_attribute(3), :write("x".bytes), :jump_forward(2), :copy_row_above(1)])
  after = apply(screen_of(["ab", "cd", "ef"]), stream)
  expect after.characters == "xbxbef".bytes and after.attributes == [3, 0, 3, 0, 0, 0]
}

test "an order that reaches outside the screen is refused" {
  before = screen_of(["ab", "cd"])
  order: wire.Order = each(
    :jump_forward(3),
    :jump_back(3),
    :write("xyz".bytes),
    :repeat(3, 'x'),
    :erase(3),
    :copy_old_row(1),
    :copy_old_row(-2),
    :copy_row_above(2),
  )

  expect apply(before, stream_of([:jump_forward(2), order])) fails :off_screen(1)
}

test "the cursor may pass the last cell, but can't copy there or stay there" {
  before = screen_of(["ab", "cd"])
  expect apply(before, stream_of([:erase(4), :jump_back(4)])) == Screen.new(2, 2)
  expect apply(before, stream_of([:erase(4), :copy_row_above(1)])) fails :off_screen(1)
  expect apply(before, stream_of([:erase(4)])) fails :cursor_past_end
}

test "a refusal says in words what the first fault is" {
  (stream, words): (List<u8>, Str) = each(
    ([0x00, 0x41, 0x78], "the order at byte 1 is incomplete"),
    ([0x00, 0xb1, 0x00], "the order at byte 1 sets an attribute above 255"),
    ([0x00, 0x83], "the order at byte 1 reaches outside the screen"),
    ([0x83], "the stream leaves the cursor past the last cell"),
    ([0x84, 0xb1, 0x00], "the order at byte 0 reaches outside the screen"),
  )

  expect refusal(() => apply(screen_of(["ab", "cd"]), stream)) == words
}

test "a stream may leave the cursor alone twice" {
  var before = screen_of(["ab", "cd"]), expected = screen_of(["xb", "cd"])
  before.move_cursor(1, 0)
  expected.move_cursor(1, 0)
  expect apply(before, [0xbf, 0xff, 0x40, 0x78, 0xbf, 0xff]) == expected
}

test "an order that leaves the cursor alone can come anywhere, and doesn't disturb the others" {
  var before = screen_of(["ab", "cd"])
  before.move_cursor(each(0, 1), each(0, 1))

  // These end past the last cell.
  var orders: List<wire.Order> = [:set_attribute(3), :jump_forward(2), :write("xy".bytes)]
  orders.insert(each(0..=3), :leave_cursor)
  after = apply(before, stream_of(orders))
  expect after.characters == "abxy".bytes and after.attributes == [0, 0, 3, 3]
  expect after.cursor() == before.cursor()
}

test "characters that look like the order to leave the cursor alone are just characters" {
  after = apply(screen_of(["abcd"]), stream_of([:write(stream_of([:leave_cursor]))]))
  expect after.characters == [0xbf, 0xff, 'c', 'd'] and after.cursor_index == 2
}

fn two_rows_of_four() -> Screen {
  Screen.from_grids(4, copy "abcdefgh".bytes, [1, 2, 3, 4, 5, 6, 7, 8])
}

test "a block is copied as it was before the stream, even over its own source" {
  stream = stream_of([:write("Z".bytes), block_copy(to: (0, 1), size: (2, 3), from: (0, 0))])
  after = apply(two_rows_of_four(), stream)
  expect after.characters == "Zabceefg".bytes and after.attributes == [0, 1, 2, 3, 5, 5, 6, 7]
  expect apply(two_rows_of_four(), stream[..stream.size - 1]) fails :truncated(2)
}

test "a block is refused if it or its source leaves the screen" {
  (to, from) = each(((0, 2), (0, 0)), ((0, 1), (0, 2)), ((1, 1), (0, 0)), ((0, 1), (1, 0)))
  stream = stream_of([:write("Z".bytes), block_copy(to, size: (2, 3), from)])
  expect apply(two_rows_of_four(), stream) fails :off_screen(2)
}

test "a block doesn't wrap into the next row, though there's room there" {
  (to, from) = each(((0, 3), (0, 0)), ((0, 0), (0, 3)), ((0, 4), (0, 0)))
  expect apply(
    two_rows_of_four(),
    stream_of([block_copy(to, size: (1, 2), from)]),
  ) fails :off_screen(0)
}

test "a block copy leaves the cursor and the attribute as they were" {
  order = block_copy(to: (1, 0), size: (1, 2), from: (0, 2))
  stream = stream_of([:set_attribute(9), :jump_forward(1), order, :write("x".bytes)])
  after = apply(two_rows_of_four(), stream)
  expect after.characters == "axcdcdgh".bytes and after.attributes == [1, 9, 3, 4, 3, 4, 7, 8]
  expect after.cursor_index == 2
}

test "a row above has what a block brought to it, and an old row doesn't" {
  (row_copy, middle): (u8, Str) = each((0xe0, "ef"), (0xc1, "ab"))
  var expected = screen_of(["ef", middle, "ef"])
  expected.move_cursor(2, 0)
  expect apply(screen_of(["ab", "cd", "ef"]), [0xb8, 0, 0, 0, 1, 2, 0, 0x01, row_copy]) == expected
}

test "a block that begins in row 255 may go on below it, if the screen does" {
  stream: List<u8> = [0xb8, 0xff, 0, 1, 0, 0, 0]
  var before = Screen.new(257, 1), too_short = Screen.new(256, 1)
  before.put(0, 0, "ab")
  too_short.put(0, 0, "ab")
  var expected = copy before
  expected.put(255, 0, "ab")
  expect apply(before, stream) == expected
  expect refusal(() => apply(too_short, stream)) == "the order at byte 0 reaches outside the screen"
}

fn expect_same_as_model(before: Screen, stream: [u8]) {
  expected = model.obey(before, stream)
  after = apply(before, stream) catch _ {
    expect expected is none
    return
  }

  expect expected?.cells == model.cells_of(after) and expected?.cursor == after.cursor_index
}

test "the decoder agrees with a plain one on any bytes" (seed: u64, bytes: List<u8>) {
  before = random_scene(seed, 12, 12).before

  // Most random bytes soon leave the screen, so the operands are also made small.
  for mask in [u8(0xff), 0xe3] {
    for size in 0..=bytes.size {
      expect_same_as_model(before, bytes[..size].map(b => b & mask))
    }
  }
}

// The counts are around those at which an order stops having a shortcut, and the streams are long
// enough to need several tables of them.
test "the decoder agrees with a plain one on long streams, whole, cut short or damaged" (
  seed: u64,
) {
  var rng = random.new(seed), stream = List<u8>(), cursor = 0
  before = random_scene(seed, 12, 200).before
  for _ in 0..rng.below(200) {
    count = [1, 2, 5, 16, 17, 63, 64, 65, 127, 128, 129, 257][rng.below(12)]
    text = rng.bytes(count)
    (order, distance): (wire.Order, Int) = match rng.below(7) {
      0 => (:jump_forward(count), count)
      1 => (:jump_back(count), -count)
      2 => (:write(text), count)
      3 => (:repeat(count, text[0]), count)
      4 => (:erase(count), count)
      5 => (:set_attribute(text[0] >> rng.below(8)), 0)
      else => (:copy_old_row(0), before.columns - cursor % before.columns)
    }

    if not (0 <= cursor + distance < before.cell_count()) { continue }
    wire.put(edit stream, order)
    cursor += distance
  }

  expect apply(before, stream).cursor_index == cursor
  expect_same_as_model(before, stream)
  expect_same_as_model(before, stream + stream_of([:leave_cursor]))
  expect_same_as_model(before, stream_of([:leave_cursor]) + stream)
  expect_same_as_model(before, stream[..rng.below(stream.size + 1)])
  if not stream.is_empty() { stream[rng.below(stream.size)] = u8(rng.below(256)) }
  expect_same_as_model(before, stream)
}

// The highest attribute is also what a shortcut has if it sets none.
test "every attribute can be set, in front of each kind of order" {
  before = screen_of(["abcdefgh", "ijklmnop"])
  order: wire.Order = each(:write("xy".bytes), :repeat(3, 'x'), :erase(2), :jump_forward(4))
  for attribute in 0..256 {
    orders: List<wire.Order> = [:set_attribute(7), :erase(1), :set_attribute(u8(attribute)), order]
    expect_same_as_model(before, stream_of(orders + [:erase(1)]))
  }
}

test "the decoder agrees with a plain one on blocks that fit, and ones that just don't" (
  seed: u64,
) {
  var rng = random.new(seed), stream = List<u8>()
  before = random_scene(seed, 12, 90).before
  (rows, columns) = (before.rows(), before.columns)
  for _ in 0..3 {
    size = (rng.between(1, rows), rng.between(1, columns))
    corners =
      List.filled_by(2, _ => (rng.below(rows - size.0 + 2), rng.below(columns - size.1 + 2)))
    stream.extend(stream_of([
      :set_attribute(5),
      block_copy(corners[0], size, corners[1]),
      :erase(1),
    ]))
    expect_same_as_model(before, stream)
  }
}

test "a block can be the whole screen, or go from corner to corner" {
  set_time_limit(120s)
  (rows, columns) = each((62, 160), (256, 256))
  var rng = random.new(1)
  before = Screen.from_grids(columns, rng.bytes(rows * columns), rng.bytes(rows * columns))
  whole = block_copy(to: (0, 0), size: (rows, columns), from: (0, 0))
  expect apply(before, stream_of([:erase(9), whole, :leave_cursor])) == before

  first = (0, 0)
  last = (rows - 1, columns - 1)
  after =
    apply(before, stream_of([block_copy(first, (1, 1), last), block_copy(last, (1, 1), first)]))
  var swapped = model.cells_of(before)
  swapped.swap(0, rows * columns - 1)
  expect model.cells_of(after) == swapped
}
