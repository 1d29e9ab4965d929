import ./helpers { block_copy }

fn bytes_of(order: Order) -> List<u8> {
  var stream = List<u8>()
  put(edit stream, order)
  stream
}

test "the format, worked by hand" {
  expect bytes_of(:jump_forward(1)) == [0x00]
  expect bytes_of(:jump_forward(16)) == [0x0f]
  expect bytes_of(:jump_forward(17)) == [0x10, 0x10]
  expect bytes_of(:jump_back(4096)) == [0x3f, 0xff]
  expect bytes_of(:write("hi".bytes)) == [0x41, 'h', 'i']
  expect bytes_of(:repeat(80, '-')) == [0x70, 79, '-']
  expect bytes_of(:erase(3)) == [0x82]
  expect bytes_of(:set_attribute(15)) == [0xaf]
  expect bytes_of(:set_attribute(255)) == [0xb0, 0xff]
  expect bytes_of(:copy_old_row(1)) == [0xc2]
  expect bytes_of(:copy_old_row(-8)) == [0xcf]
  expect bytes_of(:copy_old_row(8)) == [0xd0, 0x10]
  expect bytes_of(:copy_row_above(2)) == [0xe1]
  expect bytes_of(:leave_cursor) == [0xbf, 0xff]
  expect bytes_of(block_copy(to: (2, 7), size: (19, 73), from: (3, 8)))
    == [0xb8, 2, 7, 18, 72, 3, 8]
}

fn expect_round_trip(order: Order) {
  stream = bytes_of(order)
  expect read_order(stream, 0) == (order, stream.size)
  if stream.size > 1 {
    expect read_order(stream[..stream.size - 1], 0) fails :truncated(0)
  }
}

test "every order reads back, and is refused if it's cut short" {
  characters = List.filled_by(max_count, i => u8(i % 251))
  expect_round_trip(:leave_cursor)
  for count in 1..=max_count {
    expect_round_trip(:jump_forward(count))
    expect_round_trip(:jump_back(count))
    expect_round_trip(:write(characters[..count]))
    expect_round_trip(:repeat(count, u8(count % 256)))
    expect_round_trip(:erase(count))
    expect_round_trip(:set_attribute(u8(count % 256)))
    expect_round_trip(:copy_old_row(count - 1 - max_count / 2))
    expect_round_trip(:copy_row_above(count))
  }
}

test "every block copy reads back, and is refused wherever it's cut short" (block: Block) {
  stream = bytes_of(:copy_block(block))
  expect read_order(stream, 0) == (:copy_block(block), block_order_size)
  for size in 1..stream.size { expect read_order(stream[..size], 0) fails :truncated(0) }

  // To a terminal that doesn't know the order, it sets a bad attribute.
  operand = Int(stream[0] & 15) * 256 + stream[1]
  expect stream[0] >> 4 == 0xb and 255 < operand < leave_cursor_operand
}

test "a small operand may have a long header" {
  expect read_order([0x90, 0x02], 0) == (:erase(3), 2)
}

test "an attribute must fit in a byte" {
  expect read_order([0x00, 0xb1, 0x00], 1) fails :bad_attribute(1)
  expect read_order([0x00, 0xbf, 0xfe], 1) fails :bad_attribute(1)
}
