// The cells that are being typed in.

import ./bitmap { WordCells, word_size }
import ./promises
import ./screen { Field, OffScreen, Position, Screen }

// In the bitmap, cells past the end of the screen count as typed.
pub type TypedCells { pub readonly cell_count: Size, pub readonly words: List<u64> }
  where words.size == bitmap.size_for(cell_count)

pub fn TypedCells.new(typing: [Field], shown: Screen) -> TypedCells fails OffScreen {
  claim fails == any field in typing { not promises.is_on_screen(field, shown) }
  claim if succeeds {
    result.cell_count == shown.cell_count() and result.list() == promises.typed_cells(typing, shown)
  }

  size = shown.cell_count()
  var words = bitmap.new(size)
  words[size / word_size..].fill(u64.max_value())
  words[size / word_size] = ~bitmap.first_bits(size % word_size)
  for done, field in typing {
    invariant every earlier in typing[..done] { promises.is_on_screen(earlier, shown) }
    invariant every cell in 0..size {
      bitmap.is_set(words[cell / word_size], cell) == promises.is_typed(cell, typing[..done], shown)
    }

    start = shown.index_of(Position { row: field.row, column: field.column }, field.length)
    bitmap.add(edit words, start, start + field.length)
  }

  TypedCells { cell_count: size, words }
}

pub spec fn TypedCells.list(self) -> [Bool] {
  range_list(0, @cell_count).map(cell => bitmap.is_set(@words.get(cell / word_size) else 0, cell))
}

pub inline fn TypedCells.has(self, cell: Size) -> Bool {
  require cell < @cell_count
  claim result == @list()[cell]

  bitmap.has(@words, cell)
}

// Returns the first typed cell in start..end, or else `end`.
pub inline fn TypedCells.first_in(self, start: Size, end: Size) -> Size {
  require start <= end <= @cell_count
  claim start <= result <= end, result == end or @list()[result]
  claim every cell in start..result { not @list()[cell] }

  bitmap.first_in(start, end, i => @words[i])
}

// Returns the first cell from `start` on that isn't typed in, or else the number of cells.
pub inline fn TypedCells.next_free(self, start: Size) -> Size {
  require start <= @cell_count
  claim start <= result <= @cell_count, result == @cell_count or not @list()[result]
  claim every cell in start..result { @list()[cell] }

  bitmap.first_in(start, @cell_count, i => ~@words[i])
}

// Whether any of a few cells is typed in.
pub inline fn TypedCells.any_of(self, start: Size, count: WordCells) -> Bool {
  require start + count <= @cell_count
  claim result or every cell in start..start + count { not @list()[cell] }

  bitmap.window(@words, start) & bitmap.first_bits(count) != 0
}

pub fn TypedCells.free_count(self) -> Size {
  claim result == @list().count(is_typed => not is_typed)

  var count: Size = 0, done: Size = 0
  while done < @cell_count {
    invariant count <= done <= @cell_count
      and count == @list()[..done].count(is_typed => not is_typed)
    decreases @cell_count - done

    start = @next_free(done)
    end = @first_in(start, @cell_count)
    prove @list()[done..start].count(is_typed => not is_typed) == 0
    prove @list()[start..end].count(is_typed => not is_typed) == end - start
    (count, done) = (count + end - start, end)
  }

  count
}

// Where it's optional, none means that no cell is typed in.
pub spec fn list_of(typed: read TypedCells?) -> [Bool] {
  if typed is some(cells) { cells.list() } else { [] }
}
