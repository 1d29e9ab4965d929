// Decodes the usual orders without a branch that depends on which they are.
//
// Where an order begins isn't known until the one before has been read. So vectors first work out
// what an order would do at every offset, and then each real one takes only a few lookups.

part proofs/shortcuts

import ./cell_set { CellSet, list_of }
import ./effect { Effect, Source }
import ./screen { space }
import ./wire { header_of }

const lane_count = 64
const table_size = 4 * lane_count

type Lanes = [u8; lane_count]

// The terminal's state between orders.
pub data Pen { offset: Size, cursor: Size, attribute: u8, leaves_cursor: Bool, has_block: Bool }

pub spec fn Pen.is_at(self, so_far: Effect) -> Bool {
  @offset == so_far.offset
    and @cursor == so_far.cursor
    and @attribute == so_far.attribute
    and @leaves_cursor == so_far.leaves_cursor
    and @has_block == so_far.has_block
}

// What an order would do. One that sets an attribute is taken together with the next.
data Shortcut {
  size: u8,  // This is 0 if there's no shortcut.
  moved: i8,
  painted: u8,
  written: u8,
  fill: u8,
  attribute: u8,
}

// The shortcut at each offset in start..end of one stream.
pub type Shortcuts {
  start: Size = 0,
  end: Size = 0,
  sizes: [u8; table_size] = [0; table_size],
  moved: [i8; table_size] = [0; table_size],
  painted: [u8; table_size] = [0; table_size],
  written: [u8; table_size] = [0; table_size],
  fills: [u8; table_size] = [0; table_size],
  attributes: [u8; table_size] = [0; table_size],
}

const same_attribute: u8 = 255

const opcode_bits: u8 = 0xe0
const long_flag: u8 = wire.long_flag

pub fn Shortcuts.new() -> Shortcuts { Shortcuts {} }

pub fn may_have(header: u8) -> Bool { header <= header_of(:set_attribute) + long_flag }

// Obeys orders until the stream ends, or one has no shortcut or might have to be refused.
pub simd fn Shortcuts.follow(
  edit self,
  stream: [u8],
  edit characters: [u8],
  edit attributes: [u8],
  typed: read CellSet?,
  from: Pen,
  edit so_far: ProofOnly<Effect>,
) -> Pen {
  require attributes.size == characters.size
  require from.offset <= stream.size, from.cursor <= characters.size
  require if typed is some(cells) { cells.cell_count == characters.size }
  claim from.offset <= result.offset <= stream.size, result.cursor <= characters.size
  proved require @describes(stream), from.is_at(so_far), so_far.cells.size == characters.size
  claim @describes(stream), result.is_at(so_far)
  claim so_far.obey_rest(stream) == (old so_far).obey_rest(stream)
  spec earlier = Snapshot {
    effect: old so_far,
    characters: old characters,
    attributes: old attributes,
  }

  claim earlier.leads_to(so_far, characters, attributes, list_of(typed))

  var offset = from.offset, cursor = from.cursor, attribute = from.attribute
  while offset < stream.size {
    // Going on from here by the table of orders ends just as going on from `from` would.
    invariant so_far.obey_rest(stream) == (old so_far).obey_rest(stream)
    invariant @describes(stream) and Pen { ..from, offset, cursor, attribute }.is_at(so_far)
    invariant earlier.leads_to(so_far, characters, attributes, list_of(typed))

    if not (@start <= offset < min(@end, @start + table_size)) { @look_ahead(stream, offset) }
    (start, end) = (@start, min(@end, @start + table_size))
    while offset < end {
      invariant @describes(stream) and Pen { ..from, offset, cursor, attribute }.is_at(so_far)
      invariant earlier.leads_to(so_far, characters, attributes, list_of(typed))

      i = offset - start
      (next_offset, next_cursor) = (offset + @sizes[i], cursor + @moved[i])
      (painted, written) = (Int(@painted[i]), Int(@written[i]))
      if next_offset == offset
          or next_offset > stream.size
          or written > next_offset
          or written > lane_count
          or painted > lane_count
          or not (0 <= next_cursor <= characters.size)
          or cursor + painted > characters.size
          or (typed is some(cells) and cells.any_of(cursor, painted)) {
        return Pen { ..from, offset, cursor, attribute }
      }

      spec taken = @entry(i)
      proof shortcut_is_right(stream, so_far, taken)
      so_far = proof_only(taken.effect(stream, so_far))

      // With AVX-512, each of these copies is one masked load or store. It's the loop over `pens`
      // that gets this function a version for it.
      attribute = if @attributes[i] == same_attribute { attribute } else { @attributes[i] }
      var text = [@fills[i]; lane_count], pens: Lanes = [0; lane_count]
      for k in 0..lane_count { pens[k] = attribute }
      text[..written].copy_from(stream[next_offset - written..next_offset])
      characters[cursor..cursor + painted].copy_from(text[..painted])
      attributes[cursor..cursor + painted].copy_from(pens[..painted])
      (offset, cursor) = (next_offset, next_cursor)
    }
  }

  Pen { ..from, offset, cursor, attribute }
}

inline fn Shortcuts.look_ahead(edit self, stream: [u8], start: Size) {
  require start < stream.size
  claim @start == start, start < @end <= stream.size
  claim @describes(stream)

  (@start, @end) = (start, min(start + table_size, stream.size))
  for base in 0..@end - start by lane_count {
    invariant every i in 0..min(base, table_size) { @entry(i) == shortcut_at(stream, start + i) }

    at = start + base
    (first, second) = (load(stream, at), load(stream, at + 1))
    (third, fourth, fifth) = (load(stream, at + 2), load(stream, at + 3), load(stream, at + 4))
    for k in 0..lane_count {
      found = shortcut(first[k], second[k], third[k], fourth[k], fifth[k])
      @sizes[base + k] = found.size
      @moved[base + k] = found.moved
      @painted[base + k] = found.painted
      @written[base + k] = found.written
      @fills[base + k] = found.fill
      @attributes[base + k] = found.attribute
    }
  }
}

// There are shortcuts for painting up to a vector's worth of cells, and for jumps that fit an i8.
inline fn shortcut(first: u8, second: u8, third: u8, fourth: u8, fifth: u8) -> Shortcut {
  sets_low = first & 0xf0 == header_of(:set_attribute)
  sets_high = (first == header_of(:set_attribute) + long_flag) & (second != same_attribute)
  header = if sets_low { second } else if sets_high { third } else { first }
  next = if sets_low { third } else if sets_high { fourth } else { second }
  after_next = if sets_low { fourth } else if sets_high { fifth } else { third }
  attribute_size: u8 = if sets_low { 1 } else if sets_high { 2 } else { 0 }
  (opcode, is_long) = (header & opcode_bits, header & long_flag != 0)
  operand = if is_long { next } else { header & 15 }
  paints = opcode >= header_of(:write)
  limit: u8 = if paints { lane_count } else { 127 }
  is_usual =
    (opcode <= header_of(:erase)) & (header & ~opcode_bits <= long_flag) & (operand < limit)

  count = if is_usual { operand + 1 } else { 0 }
  written = if opcode == header_of(:write) { count } else { 0 }
  size = attribute_size + 1 + u8(is_long) + u8(opcode == header_of(:repeat)) + written
  Shortcut {
    size: if is_usual { size } else { 0 },
    moved: if opcode == header_of(:jump_back) { -i8(count) } else { i8(count) },
    painted: if paints { count } else { 0 },
    written,
    fill: if opcode == header_of(:erase) { space } else if is_long { after_next } else { next },
    attribute: if sets_low { first & 15 } else if sets_high { second } else { same_attribute },
  }
}

// Returns the bytes from `start` on, followed by zeros if there aren't enough.
inline fn load(bytes: [u8], start: Int) -> Lanes {
  require start >= 0
  claim every k in 0..lane_count { result[k] == byte_at(bytes, start + k) }

  var lanes: Lanes = [0; lane_count]
  from = min(start, bytes.size)
  count = min(bytes.size - from, lane_count)
  lanes[..count].copy_from(bytes[from..from + count])
  lanes
}

// Whether the table is right for this stream.
pub spec fn Shortcuts.describes(self, stream: [u8]) -> Bool {
  every i in 0..min(@end - @start, table_size) { @entry(i) == shortcut_at(stream, @start + i) }
}

pub spec data Snapshot { effect: Effect, characters: [u8], attributes: [u8] }

// Whether the grids have since changed just as the effect has, which has only painted untyped
// cells.
pub spec fn Snapshot.leads_to(
  self,
  now: Effect,
  characters: [u8],
  attributes: [u8],
  typed: [Bool],
) -> Bool {
  size = @effect.cells.size
  now.columns == @effect.columns
    and now.cells.size == size
    and @characters.size == @attributes.size == characters.size == attributes.size == size
    and every cell in 0..size {
      is_painted = now.cells[cell] == :painted(characters[cell], attributes[cell])
      is_as_it_was = now.cells[cell] == @effect.cells[cell]
        and characters[cell] == @characters[cell]
        and attributes[cell] == @attributes[cell]
      is_as_it_was or (is_painted and typed.get(cell) != true)
    }
}
