// The cells that a list of fields covers. An update has one such set for the cells that are being
// typed in, and may have another for those whose contents the host doesn't know.

import masks
import ./bitmap { WordCells, word_size }
import ./promises
import ./screen { Field, OffScreen, Position, Screen }

// In the bitmap, cells past the end of the screen count as in the set.
pub type CellSet { pub readonly cell_count: Size, pub readonly words: List<u64> }
  where words.size == bitmap.size_for(cell_count)

pub fn CellSet.new(fields: [Field], shown: Screen) -> CellSet fails OffScreen {
  claim fails == any field in fields { not promises.is_on_screen(field, shown) }
  claim if succeeds {
    result.cell_count == shown.cell_count()
      and result.list() == promises.covered_cells(fields, shown)
  }

  size = shown.cell_count()
  var words = bitmap.new(size)
  words[size / word_size..].fill(u64.max_value())
  words[size / word_size] = ~bitmap.first_bits(size % word_size)

  // A long field takes no longer than a short one. Only its first word is filled in at once, and
  // `ends` says how far the fields that begin in each word go.
  var ends = List.filled(words.size, Size(0))
  for done, field in fields {
    invariant every cell in 0..size {
      (bitmap.is_set(words[cell / word_size], cell) or runs_on_to(ends, cell))
        == promises.is_covered(cell, fields[..done], shown)
    }

    start = shown.index_of(Position { row: field.row, column: field.column }, field.length)
    index = start / word_size
    words[index] |= bitmap.first_bits(min(field.length, word_size)) <<% (start % word_size)
    ends[index] = max(ends[index], start + field.length)
  }

  if not fields.is_empty() { fill_in(edit words, ends) }
  CellSet { cell_count: size, words }
}

// The same, but returns none if the fields have no cells.
pub fn CellSet.unless_empty(fields: [Field], shown: Screen) -> CellSet? fails OffScreen {
  claim fails == any field in fields { not promises.is_on_screen(field, shown) }
  claim if succeeds {
    if result is some(cells) {
      cells.cell_count == shown.cell_count()
        and cells.list() == promises.covered_cells(fields, shown)
    } else {
      not promises.covered_cells(fields, shown).has(true)
    }
  }

  if fields.is_empty() { return none }
  cells = CellSet.new(fields, shown)
  if cells.first_in(0, cells.cell_count) == cells.cell_count { return none }
  cells
}

// Whether a field that began in an earlier word goes on to a cell.
spec fn runs_on_to(ends: [Size], cell: Int) -> Bool {
  any index in 0..ends.size { index < cell / word_size and cell < ends[index] }
}

inline fn fill_in(edit words: [u64], ends: [Size]) {
  require ends.size == words.size
  claim every cell in 0..words.size * word_size {
    bitmap.is_set(words[cell / word_size], cell)
      == (bitmap.is_set((old words)[cell / word_size], cell) or runs_on_to(ends, cell))
  }

  var end: Size = 0
  for index in 0..words.size {
    invariant every earlier in 0..index { ends[earlier] <= end }
    invariant end == 0 or any earlier in 0..index { ends[earlier] == end }

    // The words before this one have gained just the cells that an earlier word's field runs on to.
    invariant every cell in 0..words.size * word_size {
      bitmap.is_set(words[cell / word_size], cell)
        == (bitmap.is_set((old words)[cell / word_size], cell)
          or (cell / word_size < index and runs_on_to(ends, cell)))
    }

    words[index] |= bitmap.first_bits((end - index * word_size).clamp(0, word_size))
    end = max(end, ends[index])
  }
}

pub spec fn CellSet.list(self) -> [Bool] {
  range_list(0, @cell_count).map(cell => bitmap.is_set(@words.get(cell / word_size) else 0, cell))
}

// Where a set is optional, none means that it has no cells.
pub spec fn list_of(set: read CellSet?) -> [Bool] {
  if set is some(cells) { cells.list() } else { [] }
}

pub inline fn CellSet.has(self, cell: Size) -> Bool {
  require cell < @cell_count
  claim result == @list()[cell]

  bitmap.has(@words, cell)
}

// Returns the set's first cell in start..end, or else `end`.
pub inline fn CellSet.first_in(self, start: Size, end: Size) -> Size {
  require start <= end <= @cell_count
  claim start <= result <= end, result == end or @list()[result]
  claim every cell in start..result { not @list()[cell] }

  bitmap.first_in(start, end, i => @words[i])
}

// Returns the first cell from `start` on that isn't in the set, or else the number of cells.
pub inline fn CellSet.next_outside(self, start: Size) -> Size {
  require start <= @cell_count
  claim start <= result <= @cell_count, result == @cell_count or not @list()[result]
  claim every cell in start..result { @list()[cell] }

  bitmap.first_in(start, @cell_count, i => ~@words[i])
}

// Whether any of a few cells is in the set.
pub inline fn CellSet.any_of(self, start: Size, count: WordCells) -> Bool {
  require start + count <= @cell_count
  claim result or every cell in start..start + count { not @list()[cell] }

  bitmap.window(@words, start) & bitmap.first_bits(count) != 0
}

pub simd fn CellSet.count_outside(self) -> Size {
  claim result == @list().count(is_in => not is_in)

  var count: Size = 0
  for index in 0..@cell_count.ceil_div(word_size) {
    invariant count == @list()[..min(index * word_size, @cell_count)].count(is_in => not is_in)

    size = min(@cell_count - index * word_size, word_size)
    proof counts_clear_bits(@words[index], @list()[index * word_size..][..size])
    count += (~@words[index] & bitmap.first_bits(size)).count_ones()
  }

  count
}

proof fn counts_clear_bits(word: u64, bits: [Bool]) {
  require bits.size <= word_size, every k, bit in bits { bit == has_bit(word, k) }
  decreases bits.size
  claim (~word & bitmap.first_bits(bits.size)).count_ones() == bits.count(bit => not bit)

  if bits.size > 0 {
    counts_clear_bits(word, bits[..bits.size - 1])
    counts_one_more(~word, bits.size - 1)
  }
}

proof fn counts_one_more(word: u64, size: masks.Lane64) {
  claim (word & bitmap.first_bits(size + 1)).count_ones()
    == (word & bitmap.first_bits(size)).count_ones() + Int(has_bit(word, size))
}

// Returns the rows that have cells both in the set and outside it, from top to bottom.
pub fn CellSet.partial_rows(self, shown: Screen) -> List<Size> {
  require shown.cell_count() == @cell_count

  var found = List<Size>()
  for row in 0..shown.rows() {
    (start, end) = (row * shown.columns, (row + 1) * shown.columns)
    first_outside = bitmap.first_in(start, end, i => ~@words[i])
    if first_outside < end and @first_in(start, end) < end { found.push(row) }
  }

  found
}

// A character and an attribute.
pub type Look = (u8, u8)

pub spec fn look_at(shown: Screen, cell: Int) -> Look {
  require 0 <= cell < shown.characters.size

  (shown.characters[cell], shown.attributes[cell])
}

// Returns a screen like this one, but with a new look in each of the set's cells.
pub inline fn CellSet.paint(self, shown: Screen, look_of: fn(Size) -> Look) -> Screen {
  require shown.cell_count() == @cell_count
  claim result.columns == shown.columns and result.cell_count() == shown.cell_count()
  claim result.cursor_index == shown.cursor_index
  claim every cell in 0..shown.cell_count() {
    look_at(result, cell) == if @list()[cell] { look_of(cell) } else { look_at(shown, cell) }
  }

  var painted = copy shown, start = @first_in(0, @cell_count)
  while start < @cell_count {
    invariant painted.columns == shown.columns and painted.cell_count() == shown.cell_count()
    invariant start == @cell_count or @list()[start]
    invariant every other in 0..shown.cell_count() {
      look_at(painted, other)
        == if other < start and @list()[other] { look_of(other) } else { look_at(shown, other) }
    }

    decreases @cell_count - start

    end = @next_outside(start)
    for cell in start..end {
      invariant painted.columns == shown.columns and painted.cell_count() == shown.cell_count()
      invariant every other in 0..shown.cell_count() {
        look_at(painted, other)
          == if other < cell and @list()[other] { look_of(other) } else { look_at(shown, other) }
      }

      (character, attribute) = look_of(cell)
      painted.set(cell, character, attribute)
    }

    start = @first_in(end, @cell_count)
  }

  painted
}
