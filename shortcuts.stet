// Decodes the usual orders without a branch that depends on which they are.
//
// Where an order begins isn't known until the one before has been read. So vectors first work out
// what an order would do at every offset, and then each real one takes only a few lookups.

import ./screen { space }
import ./wire { Opcode }

const lane_count = 64
const table_size = 4 * lane_count

type Lanes = [u8; lane_count]

// The terminal's state between orders.
pub data Pen { offset: Size, cursor: Size, attribute: u8 }

// What the order at each offset in start..end of one stream would do. An order that sets an
// attribute is taken together with the next.
pub type Shortcuts {
  start: Size = 0,
  end: Size = 0,
  sizes: [u8; table_size] = [0; table_size],  // This is 0 if there's no shortcut.
  moved: [i8; table_size] = [0; table_size],
  painted: [u8; table_size] = [0; table_size],
  written: [u8; table_size] = [0; table_size],
  fills: [u8; table_size] = [0; table_size],
  attributes: [u8; table_size] = [0; table_size],
}

const same_attribute: u8 = 255

const opcode_bits: u8 = 0xe0
const long_flag: u8 = wire.long_flag

// Returns the first byte of an order whose operand is 0.
inline fn header_of(opcode: Opcode) -> u8 { u8(Int(opcode) * 32) }

pub fn Shortcuts.new() -> Shortcuts { Shortcuts {} }

pub fn may_have(header: u8) -> Bool { header <= header_of(:set_attribute) + long_flag }

// Obeys orders until the stream ends, or one has no shortcut or might have to be refused.
pub simd fn Shortcuts.follow(
  edit self,
  stream: [u8],
  edit characters: [u8],
  edit attributes: [u8],
  from: Pen,
) -> Pen {
  require attributes.size == characters.size
  require from.offset <= stream.size, from.cursor <= characters.size
  claim from.offset <= result.offset <= stream.size, result.cursor <= characters.size

  var offset = from.offset, cursor = from.cursor, attribute = from.attribute
  while offset < stream.size {
    if not (@start <= offset < min(@end, @start + table_size)) { @look_ahead(stream, offset) }
    (start, end) = (@start, min(@end, @start + table_size))
    while offset < end {
      i = offset - start
      (next_offset, next_cursor) = (offset + @sizes[i], cursor + @moved[i])
      (painted, written) = (Int(@painted[i]), Int(@written[i]))
      if next_offset == offset
          or next_offset > stream.size
          or written > next_offset
          or written > lane_count
          or painted > lane_count
          or not (0 <= next_cursor <= characters.size)
          or cursor + painted > characters.size {
        return Pen { offset, cursor, attribute }
      }

      // With AVX-512, each of these copies is one masked load or store. It's the loop over `pens`
      // that gets this function a version for it.
      attribute = if @attributes[i] == same_attribute { attribute } else { @attributes[i] }
      var text = [@fills[i]; lane_count], pens: Lanes = [0; lane_count]
      for k in 0..lane_count { pens[k] = attribute }
      text[..written].copy_from(stream[next_offset - written..next_offset])
      characters[cursor..cursor + painted].copy_from(text[..painted])
      attributes[cursor..cursor + painted].copy_from(pens[..painted])
      (offset, cursor) = (next_offset, next_cursor)
    }
  }

  Pen { offset, cursor, attribute }
}

// There are shortcuts for painting up to a vector's worth of cells, and for jumps that fit an i8.
inline fn Shortcuts.look_ahead(edit self, stream: [u8], start: Size) {
  require start < stream.size
  claim @start == start, start < @end <= stream.size

  (@start, @end) = (start, min(start + table_size, stream.size))
  for base in 0..@end - start by lane_count {
    at = start + base
    (first, second) = (load(stream, at), load(stream, at + 1))
    (third, fourth, fifth) = (load(stream, at + 2), load(stream, at + 3), load(stream, at + 4))
    for k in 0..lane_count {
      sets_low = first[k] & 0xf0 == header_of(:set_attribute)
      sets_high =
        (first[k] == header_of(:set_attribute) + long_flag) & (second[k] != same_attribute)
      header = if sets_low { second[k] } else if sets_high { third[k] } else { first[k] }
      next = if sets_low { third[k] } else if sets_high { fourth[k] } else { second[k] }
      after_next = if sets_low { fourth[k] } else if sets_high { fifth[k] } else { third[k] }
      attribute_size: u8 = if sets_low { 1 } else if sets_high { 2 } else { 0 }
      (opcode, is_long) = (header & opcode_bits, header & long_flag != 0)
      operand = if is_long { next } else { header & 15 }
      paints = opcode >= header_of(:write)
      limit: u8 = if paints { lane_count } else { 127 }
      is_usual =
        (opcode <= header_of(:erase)) & (header & ~opcode_bits <= long_flag) & (operand < limit)

      count = if is_usual { operand + 1 } else { 0 }
      written = if opcode == header_of(:write) { count } else { 0 }
      size = attribute_size + 1 + u8(is_long) + u8(opcode == header_of(:repeat)) + written
      @sizes[base + k] = if is_usual { size } else { 0 }
      @moved[base + k] = if opcode == header_of(:jump_back) { -i8(count) } else { i8(count) }
      @painted[base + k] = if paints { count } else { 0 }
      @written[base + k] = written
      @fills[base + k] = if opcode == header_of(:erase) {
        space
      } else if is_long {
        after_next
      } else {
        next
      }

      @attributes[base + k] = if sets_low {
        first[k] & 15
      } else if sets_high {
        second[k]
      } else {
        same_attribute
      }
    }
  }
}

// Returns the bytes from `start` on, followed by zeros if there aren't enough.
inline fn load(bytes: [u8], start: Int) -> Lanes {
  require start >= 0

  var lanes: Lanes = [0; lane_count]
  from = min(start, bytes.size)
  count = min(bytes.size - from, lane_count)
  lanes[..count].copy_from(bytes[from..from + count])
  lanes
}
