// What a terminal shows: a grid of characters, a grid of attributes, and a cursor.

// The character of a blank cell.
pub const space: u8 = ' '

// No list can hold more than this.
pub const max_cell_count = 1 << 48

// A number of rows or columns. A screen needs at least one cell, for its cursor.
pub type Extent = Size where it >= 1

// Rows and columns count from 0, at the top left corner.
pub data Position { row: Int, column: Int }

// Cells that follow one another. A long field runs on into the next row.
pub data Field { row: Int, column: Int, length: Int }

// Both grids are stored row after row. A cell's index is its place in them.
pub type Screen {
  pub readonly columns: Extent,
  pub readonly characters: List<u8>,
  pub readonly attributes: List<u8>,
  internal cursor_index: Size,
}
  where attributes.size == characters.size,
    columns <= characters.size,
    characters.size % columns == 0,
    cursor_index < characters.size

pub Screen is Equal

// A borrowed stretch of both grids.
internal data Cells { characters: [u8], attributes: [u8] } where attributes.size == characters.size

// Some cells, starting here, aren't all on the screen.
pub data OffScreen { start: Position }

OffScreen is Shown {
  fn text(self) -> Text {
    "the cells from row {@start.row}, column {@start.column} don't fit on the screen"
  }
}

pub data NotAGrid {}

NotAGrid is Shown {
  fn text(self) -> Text {
    "the grids must be the same size, and have one or more whole rows"
  }
}

// Returns a screen of spaces with attribute 0, whose cursor is in the top left corner.
pub fn Screen.new(rows: Extent, columns: Extent) -> Screen {
  require rows * columns <= Int.max_value()
  claim result.columns == columns and result.cell_count() == rows * columns
  claim result.characters.all(c => c == ' ') and result.attributes.all(a => a == 0)
  claim result.cursor_index == 0

  Screen {
    columns,
    characters: List.filled(rows * columns, space),
    attributes: List.filled(rows * columns, u8(0)),
    cursor_index: 0,
  }
}

// Makes a screen from grids that are stored row after row. Its cursor is in the top left corner.
pub fn Screen.from_grids(
  columns: Extent,
  take characters: List<u8>,
  take attributes: List<u8>,
) -> Screen fails NotAGrid {
  claim succeeds == (attributes.size == characters.size > 0 and characters.size % columns == 0)
  claim if succeeds {
    result.columns == columns
      and result.characters == characters
      and result.attributes == attributes
      and result.cursor_index == 0
  }

  has_whole_rows = characters.size >= columns and characters.size % columns == 0
  if not has_whole_rows or attributes.size != characters.size { fail NotAGrid {} }
  Screen { columns, characters, attributes, cursor_index: 0 }
}

pub fn Screen.rows(self) -> Size { @characters.size / @columns }

pub fn Screen.cell_count(self) -> Size { @characters.size }

pub fn Screen.cursor(self) -> Position {
  claim 0 <= result.column < @columns and result.row * @columns + result.column == @cursor_index

  Position { row: @cursor_index / @columns, column: @cursor_index % @columns }
}

pub fn Screen.move_cursor(edit self, row: Int, column: Int) fails OffScreen {
  claim succeeds == (0 <= row < @rows() and 0 <= column < @columns)
  claim if succeeds { @cursor() == Position { row, column } } else { self == old self }
  claim @columns == old @columns
    and @characters == old @characters
    and @attributes == old @attributes

  @cursor_index = @index_of(Position { row, column }, 1)
}

// Puts one byte of the text in each cell, and runs on into the next row if the text is long. The
// cursor stays where it is. If the text doesn't fit on the screen, nothing changes.
pub fn Screen.put(edit self, row: Int, column: Int, text: [u8], attribute: u8 = 0) fails OffScreen {
  spec start = row * (old @columns) + column
  claim succeeds
    == (0 <= row < @rows() and 0 <= column < @columns and start + text.size <= @cell_count())
  claim @columns == old @columns
    and @cell_count() == (old self).cell_count()
    and @cursor_index == old @cursor_index
  claim every cell in 0..@cell_count() {
    if succeeds and start <= cell < start + text.size {
      @characters[cell] == text[cell - start] and @attributes[cell] == attribute
    } else {
      @characters[cell] == (old @characters)[cell] and @attributes[cell] == (old @attributes)[cell]
    }
  }

  @write(@index_of(Position { row, column }, text.size), text, attribute)
}

// Returns a screen of the same shape, with one character in every cell.
internal fn Screen.filled_with(self, character: u8) -> Screen {
  claim result.columns == @columns and result.characters.size == @characters.size

  Screen {
    columns: @columns,
    characters: List.filled(@cell_count(), character),
    attributes: List.filled(@cell_count(), u8(0)),
    cursor_index: 0,
  }
}

internal fn Screen.cells(self) -> Cells {
  Cells { characters: @characters, attributes: @attributes }
}

internal fn Cells.part(self, start: Int, end: Int) -> Cells {
  require 0 <= start <= end <= @characters.size

  Cells { characters: @characters[start..end], attributes: @attributes[start..end] }
}

// Returns the index of a cell, if there's room for `length` cells from there on.
internal fn Screen.index_of(self, start: Position, length: Int) -> Size fails OffScreen {
  claim if succeeds {
    result < @characters.size and 0 <= length <= @characters.size - result
  }

  // Dividing before any test lets a caller's loop do it just once.
  rows = @rows()
  is_on_screen = 0 <= start.row < rows and 0 <= start.column < @columns
  if not is_on_screen { fail OffScreen { start } }
  index = start.row * @columns + start.column
  if length < 0 or length > @cell_count() - index { fail OffScreen { start } }
  index
}

internal fn Screen.write(edit self, start: Size, text: [u8], attribute: u8) {
  require start + text.size <= @characters.size

  @characters[start..start + text.size].copy_from(text)
  @attributes[start..start + text.size].fill(attribute)
}

internal fn Screen.fill(edit self, start: Size, count: Size, character: u8, attribute: u8) {
  require start + count <= @characters.size

  @characters[start..start + count].fill(character)
  @attributes[start..start + count].fill(attribute)
}

internal inline fn Screen.set(edit self, cell: Size, character: u8, attribute: u8) {
  require cell < @characters.size

  @characters[cell] = character
  @attributes[cell] = attribute
}

// Copies a row of another screen. `from` and `to` are the indexes of the rows' first cells.
internal fn Screen.copy_row_of(edit self, source: Screen, from: Size, to: Size) {
  require from + @columns <= source.characters.size, to + @columns <= @characters.size

  @copy_cells_of(source, from, to, @columns)
}

internal inline fn Screen.copy_cells_of(
  edit self,
  source: Screen,
  from: Size,
  to: Size,
  count: Size,
) {
  require from + count <= source.characters.size, to + count <= @characters.size

  @characters[to..to + count].copy_from(source.characters[from..from + count])
  @attributes[to..to + count].copy_from(source.attributes[from..from + count])
}

internal fn Screen.copy_row(edit self, from: Size, to: Size) {
  require from + @columns <= @characters.size, to + @columns <= @characters.size

  @characters.copy_items(from, to, @columns)
  @attributes.copy_items(from, to, @columns)
}

// Lends the characters and the attributes.
internal inline fn Screen.edit_grids<T>(edit self, f: fn(edit [u8], edit [u8]) -> T) -> T {
  f(edit @characters, edit @attributes)
}
