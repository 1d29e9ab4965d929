// Looks over the new screen once, and notes as bitmaps all that the encoder needs to know about it.

import masks
import cpu/simd512
import ./bitmap { WordCells, word_size }
import ./screen { Cells, Field, OffScreen, Position, Screen, space }

// A bit for each of 64 cells. Those past the end of the screen count as typed. A typed cell has no
// other bit, apart from `novel`, and neither does the cell after it have `joined` or `repeats`.
pub data Block {
  typed: u64,
  inked: u64,  // It isn't blank.
  spaces: u64,
  joined: u64,   // It has the attribute of the cell before, so one write can cover both.
  repeats: u64,  // It has that cell's character too.
  novel: u64,    // It has a new attribute, or a new character other than a space.
}

// There's a block for the place just past the last cell, and then a spare one, so that a window can
// begin anywhere.
pub data Survey { blocks: List<Block>, row_has_typing: List<Bool> }

// The bytes of 64 cells.
pub type Vector = [u8; word_size]

const off_screen = Block {
  typed: u64.max_value(),
  inked: 0,
  spaces: 0,
  joined: 0,
  repeats: 0,
  novel: 0,
}

pub fn Survey.new(wanted: Screen, typing: [Field]) -> Survey fails OffScreen {
  var survey = Survey {
    blocks: describe(wanted.cells()),
    row_has_typing: List.filled(wanted.rows(), false),
  }

  for field in typing {
    start = wanted.index_of(Position { row: field.row, column: field.column }, field.length)
    if field.length == 0 { continue }
    survey.mark_typed(start, start + field.length)
    var row = field.row
    while row * wanted.columns < start + field.length {
      survey.row_has_typing[row] = true
      row += 1
    }
  }

  survey
}

fn Survey.mark_typed(edit self, start: Size, end: Size) {
  for index in start / word_size..=end / word_size {
    edit block = @blocks[index]
    (typed, cut_off) = (bitmap.span(index, start, end), bitmap.span(index, start, end + 1))
    block.typed |= typed
    block.inked &= ~typed
    block.spaces &= ~typed
    block.joined &= ~cut_off
    block.repeats &= ~cut_off
  }
}

simd fn describe(cells: Cells) -> List<Block> {
  simd512.enable()

  // A blank is taken to come before the first cell.
  size = cells.characters.size
  var same_character = u64(cells.characters[0] == space)
  var same_attribute = u64(cells.attributes[0] == 0)
  var blocks = List<Block>(), start: Size = 0
  blocks.reserve_exact(size / word_size + 2)
  while start + word_size < size {
    blocks.push(
      describe_block(cells, start, word_size, word_size, edit same_character, edit same_attribute)
    )
    start += word_size
  }

  left = size - start
  blocks.push(
    describe_block(cells, start, left, left - 1, edit same_character, edit same_attribute)
  )
  blocks.grow_to(size / word_size + 2, off_screen)
  blocks
}

// Describes `count` cells, of which `followed` have another after them. The two flags say whether
// the first is like the cell before it, and are left saying that of the next block's first.
inline fn describe_block(
  cells: Cells,
  start: Size,
  count: WordCells,
  followed: WordCells,
  edit same_character: u64,
  edit same_attribute: u64,
) -> Block {
  (characters, attributes) =
    (load_some(cells.characters, start, count), load_some(cells.attributes, start, count))
  like_next = ~unequal(characters, load_some(cells.characters, start + 1, followed))
  joined_to_next = ~unequal(attributes, load_some(cells.attributes, start + 1, followed))
  (alike, joined) = ((like_next <<% 1) | same_character, (joined_to_next <<% 1) | same_attribute)
  (same_character, same_attribute) = (like_next >> 63, joined_to_next >> 63)

  on_screen = bitmap.first_bits(count)
  spaces = masks.bitmask_x64(k => characters[k] == space)
  Block {
    typed: ~on_screen,
    inked: (~spaces | masks.bitmask_x64(k => attributes[k] != 0)) & on_screen,
    spaces: spaces & on_screen,
    joined: joined & on_screen,
    repeats: joined & alike & on_screen,
    novel: ~((spaces | alike) & joined),
  }
}

// Returns the cells that a terminal has wrong, leaving out the typed ones.
pub simd fn Survey.stale_cells(self, shown: Screen, wanted: Screen) -> List<u64> {
  require shown.cell_count() == wanted.cell_count()

  simd512.enable()
  (from, to, whole) = (shown.cells(), wanted.cells(), wanted.cell_count() / word_size)
  var stale = List.filled(@blocks.size, u64(0))
  for index in 0..whole {
    stale[index] = differences(from, to, index * word_size) & ~@blocks[index].typed
  }

  (start, left) = (whole * word_size, wanted.cell_count() % word_size)
  stale[whole] = ~@blocks[whole].typed
    & (unequal(load_some(from.characters, start, left), load_some(to.characters, start, left))
      | unequal(load_some(from.attributes, start, left), load_some(to.attributes, start, left)))
  stale
}

// Returns the cells that are wrong once the screen has been cleared.
pub fn Survey.inked_cells(self) -> List<u64> { @blocks.map(block => block.inked) }

// Returns a bit for each of the 64 cells from `start` on that differs.
pub inline fn differences(a: Cells, b: Cells, start: Size) -> u64 {
  require start + word_size <= a.characters.size, start + word_size <= b.characters.size

  masks.bitmask_x64(k => {
    (a.characters[start + k] != b.characters[start + k])
      | (a.attributes[start + k] != b.attributes[start + k])
  })
}

pub inline fn unequal(a: Vector, b: Vector) -> u64 { masks.bitmask_x64(k => a[k] != b[k]) }

pub inline fn load(bytes: [u8], start: Size) -> Vector { load_some(bytes, start, word_size) }

// Returns `count` bytes, followed by zeros.
inline fn load_some(bytes: [u8], start: Size, count: WordCells) -> Vector {
  var vector: Vector = [0; word_size]
  vector[..count].copy_from(bytes[start..start + count])
  vector
}
