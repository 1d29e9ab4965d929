// The orders that a terminal obeys, and their bytes.
//
// An order begins with a header, which has an opcode (o) and an operand (n):
//
//   ooo0nnnn            for an operand from 0 to 15
//   ooo1nnnn nnnnnnnn   for one up to 4095, high bits first
//
// A count is sent as one less than itself. A write is followed by its characters, and a repeat by
// its one character. The order that leaves the cursor alone has no opcode of its own. It's sent as
// if it set the attribute to 4095, which no cell can have. Nor has a block copy, whose first
// byte would set an attribute of 2048 or more. Six more follow it, one for each number of a Block.

must not panic

// The largest counts that a header of one byte, and of two, can hold.
pub const max_short_count = 16
pub const max_count = 4096

pub type Count = Int where 1 <= it <= max_count
pub type RowOffset = Int where -max_count / 2 <= it < max_count / 2

pub type Operand = Int where 0 <= it < max_count

// A block's corners are in the first this many rows and columns, and it's no taller or wider.
pub const block_reach = 256

pub type BlockPlace = Int where 0 <= it < block_reach
pub type BlockExtent = Int where 1 <= it <= block_reach

// A rectangle of cells, with the top left corners of where it goes and where it comes from.
pub data Block {
  row: BlockPlace,
  column: BlockPlace,
  height: BlockExtent,
  width: BlockExtent,
  from_row: BlockPlace,
  from_column: BlockPlace,
}

// A write, a repeat or an erase paints cells from the cursor on, in the current attribute, and
// leaves the cursor just after them. A row copy replaces the whole row that the cursor is in, and
// leaves the cursor at the start of the next. A block copy neither uses the cursor nor moves it.
pub type Order =
  | jump_forward(Count)
  | jump_back(Count)
  | write([u8])  // Has from 1 to max_count characters.
  | repeat(Count, u8)
  | erase(Count)  // Paints spaces.
  | set_attribute(u8)
  | copy_old_row(RowOffset)  // Copies the row this far down, as it was before the stream began.
  | copy_row_above(Count)  // Copies the row this far up, as it is now.
  | copy_block(Block)  // Copies cells as they were before the stream began.
  | leave_cursor  // When the stream ends, the cursor goes back to where it was before it.

pub table Opcode {
  jump_forward
  jump_back
  write
  repeat
  erase
  set_attribute
  copy_old_row
  copy_row_above
}

pub const long_flag = 0x10

const leave_cursor_operand = 4095

const block_header = 0xb8
pub const block_order_size = 7

// The number is the offset in the stream of the order that was refused.
pub type BadStream = truncated(Size) | bad_attribute(Size) | off_screen(Size) | cursor_past_end

BadStream is Shown {
  fn text(self) -> Text {
    match self {
      :truncated(offset) => "the order at byte {offset} is incomplete"
      :bad_attribute(offset) => "the order at byte {offset} sets an attribute above 255"
      :off_screen(offset) => "the order at byte {offset} reaches outside the screen"
      :cursor_past_end => "the stream leaves the cursor past the last cell"
    }
  }
}

// Returns the first byte of an order whose operand is 0.
pub inline fn header_of(opcode: Opcode) -> u8 { u8(Int(opcode) * 32) }

pub fn header_size(count: Int) -> Int {
  if count <= max_short_count { 1 } else { 2 }
}

// Adds an order to a stream, in its shortest form.
pub inline fn put(edit stream: List<u8>, order: Order) {
  require if order is :write(characters) { 1 <= characters.size <= max_count }
  claim stream == old stream + bytes_for(order)

  match order {
    :jump_forward(count) => put_header(edit stream, :jump_forward, count - 1)
    :jump_back(count) => put_header(edit stream, :jump_back, count - 1)
    :write(characters) => {
      put_header(edit stream, :write, characters.size - 1)
      stream.extend(characters)
    }
    :repeat(count, character) => {
      put_header(edit stream, :repeat, count - 1)
      stream.push(character)
    }
    :erase(count) => put_header(edit stream, :erase, count - 1)
    :set_attribute(attribute) => put_header(edit stream, :set_attribute, attribute)
    :copy_old_row(offset) => put_header(edit stream, :copy_old_row, to_zigzag(offset))
    :copy_row_above(count) => put_header(edit stream, :copy_row_above, count - 1)
    :copy_block(Block { row, column, height, width, from_row, from_column }) => {
      stream.extend([block_header, u8(row), u8(column), u8(height - 1), u8(width - 1)])
      stream.extend([u8(from_row), u8(from_column)])
    }
    :leave_cursor => put_header(edit stream, :set_attribute, leave_cursor_operand)
  }
}

pub inline fn put_header(edit stream: List<u8>, opcode: Opcode, operand: Operand) {
  if operand < max_short_count {
    stream.push(u8(Int(header_of(opcode)) + operand))
  } else {
    stream.push(u8(Int(header_of(opcode)) + long_flag + operand / 256))
    stream.push(u8(operand % 256))
  }
}

pub spec fn bytes_for(order: Order) -> [u8] {
  match order {
    :jump_forward(count) => header_for(0, count - 1)
    :jump_back(count) => header_for(1, count - 1)
    :write(characters) => header_for(2, characters.size - 1) + characters
    :repeat(count, character) => header_for(3, count - 1) + [character]
    :erase(count) => header_for(4, count - 1)
    :set_attribute(attribute) => header_for(5, attribute)
    :copy_old_row(offset) => header_for(6, to_zigzag(offset))
    :copy_row_above(count) => header_for(7, count - 1)
    :copy_block(Block { row, column, height, width, from_row, from_column }) => [
      0xb8,
      u8(row),
      u8(column),
      u8(height - 1),
      u8(width - 1),
      u8(from_row),
      u8(from_column),
    ]
    :leave_cursor => header_for(5, 4095)
  }
}

spec fn header_for(opcode: Int, operand: Int) -> [u8] {
  if not (0 <= opcode < 8 and 0 <= operand < max_count) { return [] }
  if operand < 16 { return [u8(opcode * 32 + operand)] }
  [u8(opcode * 32 + 16 + operand / 256), u8(operand % 256)]
}

// Returns the order that begins at an offset, and the offset of the next.
pub inline fn read_order(stream: [u8], offset: Size) -> (Order, Size) fails BadStream {
  require offset < stream.size
  claim if succeeds { offset < result.1 <= stream.size }

  header = Int(stream[offset])
  var operand: Operand = header % 16, end: Size = offset + 1
  if header % 32 >= long_flag {
    low_bits = stream.get(end) else fail :truncated(offset)
    operand = (header % 16) * 256 + low_bits
    end += 1
  }

  count = operand + 1
  match Opcode.all[header / 32] {
    :jump_forward => (:jump_forward(count), end)
    :jump_back => (:jump_back(count), end)
    :write => (:write(stream.slice(end, end + count) else fail :truncated(offset)), end + count)
    :repeat => (:repeat(count, stream.get(end) else fail :truncated(offset)), end + 1)
    :erase => (:erase(count), end)
    :set_attribute if operand == leave_cursor_operand => (:leave_cursor, end)
    :set_attribute if header == block_header =>
      (:copy_block(read_block(stream, offset)), offset + block_order_size)
    :set_attribute => (:set_attribute(u8.of(operand) else fail :bad_attribute(offset)), end)
    :copy_old_row => (:copy_old_row(from_zigzag(operand)), end)
    :copy_row_above => (:copy_row_above(count), end)
  }
}

inline fn read_block(stream: [u8], offset: Size) -> Block fails BadStream {
  bytes = stream.slice(offset, offset + block_order_size) else fail :truncated(offset)
  Block {
    row: bytes[1],
    column: bytes[2],
    height: Int(bytes[3]) + 1,
    width: Int(bytes[4]) + 1,
    from_row: bytes[5],
    from_column: bytes[6],
  }
}

// The offsets 0, -1, 1, -2, 2… are sent as 0, 1, 2, 3, 4…
pub fn to_zigzag(offset: RowOffset) -> Operand {
  claim from_zigzag(result) == offset

  if offset < 0 { -2 * offset - 1 } else { 2 * offset }
}

fn from_zigzag(operand: Operand) -> RowOffset {
  if operand % 2 == 1 { -(operand + 1) / 2 } else { operand / 2 }
}
