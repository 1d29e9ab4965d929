// The cells that are being typed in.

import masks
import ./bitmap { WordCells, word_size }
import ./promises
import ./screen { Field, OffScreen, Position, Screen }

// In the bitmap, cells past the end of the screen count as typed.
pub type TypedCells { pub readonly cell_count: Size, pub readonly words: List<u64> }
  where words.size == bitmap.size_for(cell_count)

pub fn TypedCells.new(typing: [Field], shown: Screen) -> TypedCells fails OffScreen {
  claim fails == any field in typing { not promises.is_on_screen(field, shown) }
  claim if succeeds {
    result.cell_count == shown.cell_count() and result.list() == promises.typed_cells(typing, shown)
  }

  size = shown.cell_count()
  var words = bitmap.new(size)
  words[size / word_size..].fill(u64.max_value())
  words[size / word_size] = ~bitmap.first_bits(size % word_size)

  // A long field takes no longer than a short one. Only its first word is filled in at once, and
  // `ends` says how far the fields that begin in each word go.
  var ends = List.filled(words.size, Size(0))
  for done, field in typing {
    invariant every cell in 0..size {
      (bitmap.is_set(words[cell / word_size], cell) or runs_on_to(ends, cell))
        == promises.is_typed(cell, typing[..done], shown)
    }

    start = shown.index_of(Position { row: field.row, column: field.column }, field.length)
    index = start / word_size
    words[index] |= bitmap.first_bits(min(field.length, word_size)) <<% (start % word_size)
    ends[index] = max(ends[index], start + field.length)
  }

  if not typing.is_empty() { fill_in(edit words, ends) }
  TypedCells { cell_count: size, words }
}

// Whether a field that began in an earlier word goes on to a cell.
spec fn runs_on_to(ends: [Size], cell: Int) -> Bool {
  any index in 0..ends.size { index < cell / word_size and cell < ends[index] }
}

inline fn fill_in(edit words: [u64], ends: [Size]) {
  require ends.size == words.size
  claim every cell in 0..words.size * word_size {
    bitmap.is_set(words[cell / word_size], cell)
      == (bitmap.is_set((old words)[cell / word_size], cell) or runs_on_to(ends, cell))
  }

  var end: Size = 0
  for index in 0..words.size {
    invariant every earlier in 0..index { ends[earlier] <= end }
    invariant end == 0 or any earlier in 0..index { ends[earlier] == end }

    // The words before this one have gained just the cells that an earlier word's field runs on to.
    invariant every cell in 0..words.size * word_size {
      bitmap.is_set(words[cell / word_size], cell)
        == (bitmap.is_set((old words)[cell / word_size], cell)
          or (cell / word_size < index and runs_on_to(ends, cell)))
    }

    words[index] |= bitmap.first_bits((end - index * word_size).clamp(0, word_size))
    end = max(end, ends[index])
  }
}

pub spec fn TypedCells.list(self) -> [Bool] {
  range_list(0, @cell_count).map(cell => bitmap.is_set(@words.get(cell / word_size) else 0, cell))
}

pub inline fn TypedCells.has(self, cell: Size) -> Bool {
  require cell < @cell_count
  claim result == @list()[cell]

  bitmap.has(@words, cell)
}

// Returns the first typed cell in start..end, or else `end`.
pub inline fn TypedCells.first_in(self, start: Size, end: Size) -> Size {
  require start <= end <= @cell_count
  claim start <= result <= end, result == end or @list()[result]
  claim every cell in start..result { not @list()[cell] }

  bitmap.first_in(start, end, i => @words[i])
}

// Returns the first cell from `start` on that isn't typed in, or else the number of cells.
pub inline fn TypedCells.next_free(self, start: Size) -> Size {
  require start <= @cell_count
  claim start <= result <= @cell_count, result == @cell_count or not @list()[result]
  claim every cell in start..result { @list()[cell] }

  bitmap.first_in(start, @cell_count, i => ~@words[i])
}

// Whether any of a few cells is typed in.
pub inline fn TypedCells.any_of(self, start: Size, count: WordCells) -> Bool {
  require start + count <= @cell_count
  claim result or every cell in start..start + count { not @list()[cell] }

  bitmap.window(@words, start) & bitmap.first_bits(count) != 0
}

pub simd fn TypedCells.free_count(self) -> Size {
  claim result == @list().count(is_typed => not is_typed)

  var count: Size = 0
  for index in 0..@cell_count.ceil_div(word_size) {
    invariant count
      == @list()[..min(index * word_size, @cell_count)].count(is_typed => not is_typed)

    size = min(@cell_count - index * word_size, word_size)
    proof counts_clear_bits(@words[index], @list()[index * word_size..][..size])
    count += (~@words[index] & bitmap.first_bits(size)).count_ones()
  }

  count
}

proof fn counts_clear_bits(word: u64, bits: [Bool]) {
  require bits.size <= word_size, every k, bit in bits { bit == has_bit(word, k) }
  decreases bits.size
  claim (~word & bitmap.first_bits(bits.size)).count_ones() == bits.count(bit => not bit)

  if bits.size > 0 {
    counts_clear_bits(word, bits[..bits.size - 1])
    counts_one_more(~word, bits.size - 1)
  }
}

proof fn counts_one_more(word: u64, size: masks.Lane64) {
  claim (word & bitmap.first_bits(size + 1)).count_ones()
    == (word & bitmap.first_bits(size)).count_ones() + Int(has_bit(word, size))
}

// Where it's optional, none means that no cell is typed in.
pub spec fn list_of(typed: read TypedCells?) -> [Bool] {
  if typed is some(cells) { cells.list() } else { [] }
}
