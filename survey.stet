// Looks over the screens once, and notes as bitmaps all that the encoder needs to know about them.

import masks
import ./bitmap { Band, WordCells, band, band_at, band_size, word_size }
import ./request { Goal }
import ./screen { Cells, Extent, Screen, max_cell_count, space }
import ./wire

// A typed cell is in no other bitmap, apart from `novel` and `high`, and nor is the cell after it
// in `joined` or `repeats`. Cells past the end of the screen count as typed.
pub data Survey {
  cell_count: Size,
  columns: Extent,
  typed: [u64],
  changed: List<u64>,  // It differs from the old screen.
  inked: List<u64>,    // It isn't blank.
  spaces: List<u64>,
  joined: List<u64>,   // It has the attribute of the cell before, so one write can cover both.
  repeats: List<u64>,  // It has that cell's character too.
  novel: List<u64>,    // It has a new attribute, or a new character other than a space.
  high: List<u64>,     // It takes two bytes to set its attribute.
  row_has_typing: List<Bool>,
  cursor: Size?,  // Where it has to end, unless it's to be left alone.
}
  where typed.size == bitmap.size_for(cell_count),
    row_has_typing.size * columns == cell_count,
    1 <= cell_count <= max_cell_count,
    (cursor else 0) < cell_count,
    changed.size == typed.size,
    inked.size == typed.size,
    spaces.size == typed.size,
    joined.size == typed.size,
    repeats.size == typed.size,
    novel.size == typed.size,
    high.size == typed.size

// The bytes of 64 cells.
pub type Vector = [u8; word_size]

pub fn Survey.new(before: Screen, goal: Goal) -> Survey {
  require before.cell_count() == goal.wanted.cell_count()
  claim result.cell_count == goal.wanted.cell_count() and result.columns == goal.wanted.columns

  wanted = goal.wanted
  (size, typed) = (wanted.cell_count(), goal.typed.words[..])
  var row_has_typing = List.filled(wanted.rows(), false), cell = goal.typed.first_in(0, size)
  while cell < size {
    row = cell / wanted.columns
    row_has_typing[row] = true
    cell = goal.typed.first_in((row + 1) * wanted.columns, size)
  }

  var survey = Survey {
    cell_count: size,
    columns: wanted.columns,
    changed: List.filled(typed.size, u64(0)),
    inked: List.filled(typed.size, u64(0)),
    spaces: List.filled(typed.size, u64(0)),
    joined: List.filled(typed.size, u64(0)),
    repeats: List.filled(typed.size, u64(0)),
    novel: List.filled(typed.size, u64(0)),
    high: List.filled(typed.size, u64(0)),
    typed,
    row_has_typing,
    cursor: if goal.leave_cursor { none } else { wanted.cursor_index },
  }

  survey.describe(before.cells(), wanted.cells())
  survey
}

simd fn Survey.describe(edit self, before: Cells, wanted: Cells) {
  require before.characters.size == wanted.characters.size
  require 1 <= wanted.characters.size <= @typed.size * word_size

  last = (wanted.characters.size - 1) / word_size
  for index in 0..last { @compare(before, wanted, index, word_size, word_size) }
  left = wanted.characters.size - last * word_size
  @compare(before, wanted, last, left, left - 1)

  // A blank is taken to come before the first cell.
  var last_alike = band(_ => u64(wanted.characters[0] == space) << 63)
  var last_joined = band(_ => u64(wanted.attributes[0] == 0) << 63), last_typed = band(_ => 0)
  for base in 0..@typed.size / band_size {
    at = base * band_size
    (like_next, joined_to_next) = (band_at(@repeats, at), band_at(@joined, at))
    (typed, spaces) = (band_at(@typed, at), band_at(@spaces, at))
    alike = bitmap.following(like_next, last_alike)
    joined = bitmap.following(joined_to_next, last_joined)
    after_typed = bitmap.following(typed, last_typed)
    for k in 0..band_size { @changed[at + k] &= ~typed[k] }
    for k in 0..band_size { @inked[at + k] = (@inked[at + k] | ~spaces[k]) & ~typed[k] }
    for k in 0..band_size { @spaces[at + k] = spaces[k] & ~typed[k] }
    for k in 0..band_size { @joined[at + k] = joined[k] & ~(typed[k] | after_typed[k]) }
    for k in 0..band_size {
      @repeats[at + k] = alike[k] & joined[k] & ~(typed[k] | after_typed[k])
    }

    for k in 0..band_size { @novel[at + k] = ~((spaces[k] | alike[k]) & joined[k]) }
    (last_alike, last_joined, last_typed) = (like_next, joined_to_next, typed)
  }
}

// Compares the bytes of a word's `count` cells, of which `followed` have another after them. For
// now, `joined` and `repeats` say if the next cell has the same attribute and the same character,
// and `inked` only looks at the attribute.
inline fn Survey.compare(
  edit self,
  before: Cells,
  wanted: Cells,
  index: Size,
  count: WordCells,
  followed: WordCells,
) {
  start = index * word_size
  (characters, attributes) =
    (load_some(wanted.characters, start, count), load_some(wanted.attributes, start, count))
  @changed[index] = few_differences(before, wanted, start, count)
  @repeats[index] = equal(characters, load_some(wanted.characters, start + 1, followed))
  @joined[index] = equal(attributes, load_some(wanted.attributes, start + 1, followed))
  @spaces[index] = masks.bitmask_x64(k => characters[k] == space)
  @inked[index] = masks.bitmask_x64(k => attributes[k] != 0)
  @high[index] = masks.bitmask_x64(k => attributes[k] >= wire.max_short_count)
}

// Returns the cells of a band that are like the one before them or the one after.
pub inline fn Survey.in_runs(self, at: Size) -> Band {
  require at + band_size < @repeats.size

  (repeats, later) = (band_at(@repeats, at), band_at(@repeats, at + 1))
  band(k => repeats[k] | (repeats[k] >> 1) | (later[k] <<% 63))
}

// Returns how many of some cells change the attribute, or begin their part of a run. Those are the
// slowest to code.
pub simd fn Survey.count_breaks(self, cells: [u64]) -> Int {
  require cells.size == @typed.size

  bitmap.count(List.filled_by(cells.size, i => {
    in_runs = @repeats[i] | (@repeats[i] >> 1)
    cells[i] & (~@joined[i] | (in_runs & ~(@repeats[i] & (cells[i] <<% 1))))
  }))
}

// Reduces a cell to one byte. Small attributes go in the top bits, which vary least in text.
pub inline fn digest(character: u8, attribute: u8) -> u8 { character ^ attribute.reverse_bits() }

inline fn equal(a: Vector, b: Vector) -> u64 { masks.bitmask_x64(k => a[k] == b[k]) }

// Returns a bit for each of the 64 cells from `start` on that differs.
pub inline fn differences(a: Cells, b: Cells, start: Size) -> u64 {
  require start + word_size <= a.characters.size, start + word_size <= b.characters.size

  masks.bitmask_x64(k => {
    (a.characters[start + k] != b.characters[start + k])
      | (a.attributes[start + k] != b.attributes[start + k])
  })
}

// The same, for up to 64 cells.
pub inline fn few_differences(a: Cells, b: Cells, start: Size, count: WordCells) -> u64 {
  require start + count <= a.characters.size, start + count <= b.characters.size

  unequal(load_some(a.characters, start, count), load_some(b.characters, start, count))
    | unequal(load_some(a.attributes, start, count), load_some(b.attributes, start, count))
}

inline fn unequal(a: Vector, b: Vector) -> u64 { masks.bitmask_x64(k => a[k] != b[k]) }

pub inline fn load(bytes: [u8], start: Size) -> Vector {
  require start + word_size <= bytes.size

  load_some(bytes, start, word_size)
}

// Returns `count` bytes, followed by zeros.
pub inline fn load_some(bytes: [u8], start: Size, count: WordCells) -> Vector {
  require start + count <= bytes.size

  var vector: Vector = [0; word_size]
  vector[..count].copy_from(bytes[start..start + count])
  vector
}
