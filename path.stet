// The orders of a stream, without their characters and attributes, and how those are filled in.

import arrays
import cpu/simd512
import ./bitmap { word_size }
import ./screen { Screen }
import ./survey
import ./wire { Opcode, max_count, max_short_count }

// An order's opcode and operand, laid out as in a long header but without its flag.
pub type Step = u16

const opcode_shift = 13
const long_flag: u16 = 0x1000

// Searches find the last step first, so that's how they're kept. The size is in bytes, and leaves
// out the orders that set attributes.
pub data Path { reversed_steps: List<Step> = [], size: Int = 0 }

// Cells to be painted from left to right. The cursor has to go from one end to the other.
pub data Stretch { from: Size, to: Size }

// How an order moves the cursor and what follows its header. A mask has all its bits set, or none.
data Effect {
  direction: i8 = 1,
  next_row_mask: i8 = 0,
  paint_mask: u8 = 0,
  text_mask: i8 = 0,
  extra_bytes: i32 = 0,
}

const effects: [Effect; 8] = arrays.filled_by(i => match Opcode.all[i] {
  :jump_forward => Effect {}
  :jump_back => Effect { direction: -1 }
  :write => Effect { paint_mask: 255, text_mask: -1 }
  :repeat => Effect { paint_mask: 255, extra_bytes: 1 }
  :erase => Effect { paint_mask: 255 }
  :set_attribute => Effect { direction: 0 }
  :copy_old_row | :copy_row_above => Effect { direction: 0, next_row_mask: -1 }
})

pub inline fn step(opcode: Opcode, count: wire.Count) -> Step {
  u16((Int(opcode) << opcode_shift) + (count - 1))
}

pub inline fn Path.prepend(edit self, opcode: Opcode, count: wire.Count) {
  @reversed_steps.push(step(opcode, count))
  @size += wire.header_size(count) + (if opcode == :write { count } else { Int(opcode == :repeat) })
}

// Of the orders for a very long jump, the last is the short one.
pub inline fn Path.prepend_jump(edit self, from: Size, to: Size) {
  opcode = if from < to { Opcode.jump_forward } else { Opcode.jump_back }
  var distance = (to - from).abs()
  while distance > 0 {
    count = ((distance - 1) & (max_count - 1)) + 1
    @prepend(opcode, count)
    distance -= count
  }
}

// Adds the orders to a stream that has left the cursor at `start`, with attribute 0.
pub simd fn Path.write(self, wanted: Screen, start: Size, edit stream: List<u8>) {
  simd512.enable()

  // There's room for an attribute before each order, and for a whole vector after the last.
  var end = stream.size
  stream.grow_by(@size + 2 * @reversed_steps.size + word_size + 4, 0)
  (characters, attributes, columns) = (wanted.characters[..], wanted.attributes[..], wanted.columns)
  edit bytes = stream[..]
  var cursor: Int = start, attribute: u8 = 0

  // The orders come in no pattern. So every part of one is stored, and `end` moves past those that
  // it really has.
  for code in reverse @reversed_steps {
    (effect, count) = (effects[code >> opcode_shift], Int(code & 0xfff) + 1)
    text_size = (count & effect.text_mask) + effect.extra_bytes
    change = (attributes[min(cursor, attributes.size - 1)] ^ attribute) & effect.paint_mask
    attribute ^= change
    end += put_header(edit bytes, end, step(:set_attribute, Int(attribute) + 1)) * Int(change != 0)
    end += put_header(edit bytes, end, code)
    if text_size <= word_size and cursor + word_size <= characters.size {
      bytes[end..end + word_size].copy_from(survey.load(characters, cursor))
    } else {
      bytes[end..end + text_size].copy_from(characters[cursor..cursor + text_size])
    }

    end += text_size
    cursor += count * effect.direction + (columns & effect.next_row_mask)
  }

  stream.truncate(end)
}

// Always stores two bytes, and returns how many the header takes.
inline fn put_header(edit bytes: [u8], at: Size, code: Step) -> Int {
  is_long = code & 0xfff >= max_short_count
  bytes.store_be16(at, if is_long { code | long_flag } else { code | (code <<% 8) })
  1 + Int(is_long)
}
