// What a stream does to a terminal, for claims to use. This is README.md's table of orders, and it
// calls none of the package's code.
//
// A stream does the same whatever the terminal shows. So its effect is stated as where each cell's
// contents come from, which tells a cell that's left alone from one that's painted as it was.

import ./screen { Screen }
import ./wire { BadStream }

pub spec type Source =
  | untouched
  | painted(u8, u8)  // A character and an attribute.
  | old_cell(Int)    // A copy of what this cell held before the stream.

// The effect of the orders before `offset`.
pub spec data Effect {
  columns: Int,
  cells: [Source],
  cursor: Int,
  attribute: u8,
  leaves_cursor: Bool,
  has_block: Bool,
  offset: Int,
} where columns >= 1, 0 <= cursor <= cells.size, offset >= 0

// The number is the offset of the order that's refused.
pub spec type Outcome =
  | obeyed(Effect)
  | truncated(Int)
  | bad_attribute(Int)
  | off_screen(Int)
  | cursor_past_end

// Returns what a whole stream does to any screen of this one's shape.
pub spec fn outcome(stream: [u8], shape: Screen) -> Outcome {
  last = at_start(shape).obey_rest(stream)
  if last is :obeyed(effect) and effect.cursor == effect.cells.size and not effect.leaves_cursor {
    :cursor_past_end
  } else {
    last
  }
}

pub spec fn at_start(shape: Screen) -> Effect {
  cells = range_list(0, shape.characters.size).map(_ => Source.untouched)
  Effect {
    columns: shape.columns,
    cells,
    cursor: 0,
    attribute: 0,
    leaves_cursor: false,
    has_block: false,
    offset: 0,
  }
}

pub spec fn Effect.obey_rest(self, stream: [u8]) -> Outcome {
  decreases stream.size - @offset

  if @offset >= stream.size { return :obeyed(self) }
  next = @obey_next(stream)
  if next is :obeyed(effect) { effect.obey_rest(stream) } else { next }
}

pub spec fn Effect.obey_next(self, stream: [u8]) -> Outcome {
  require @offset < stream.size
  claim if result is :obeyed(effect) {
    @offset < effect.offset <= stream.size
      and effect.columns == @columns
      and effect.cells.size == @cells.size
  }

  header = Int(stream[@offset])
  is_long = header % 32 >= 16
  end = @offset + if is_long { 2 } else { 1 }
  if end > stream.size { return :truncated(@offset) }
  n = if is_long { header % 16 * 256 + stream[@offset + 1] } else { header % 16 }
  match header / 32 {
    0 => @jump(n + 1, end)
    1 => @jump(-(n + 1), end)
    2 if end + n + 1 <= stream.size => @paint(stream[end..end + n + 1], end + n + 1)
    3 if end < stream.size => @paint(repeated_byte(stream[end], n + 1), end + 1)
    2 | 3 => :truncated(@offset)
    4 => @paint(repeated_byte(' ', n + 1), end)
    5 if n <= 255 => :obeyed(Effect { ..self, attribute: u8(n), offset: end })
    5 if n == 4095 => :obeyed(Effect { ..self, leaves_cursor: true, offset: end })
    5 if header == 0xb8 => @copy_block(stream)
    5 => :bad_attribute(@offset)
    6 => @copy_row(if n % 2 == 0 { n / 2 } else { -(n + 1) / 2 }, is_old: true, end)
    else => @copy_row(-(n + 1), is_old: false, end)
  }
}

// In these, `next` is the offset of the next order.
pub spec fn Effect.jump(self, distance: Int, next: Int) -> Outcome {
  require next >= 0

  if not (0 <= @cursor + distance <= @cells.size) { return :off_screen(@offset) }
  :obeyed(Effect { ..self, cursor: @cursor + distance, offset: next })
}

pub spec fn Effect.paint(self, characters: [u8], next: Int) -> Outcome {
  require next >= 0

  @replace(@cursor, characters.map(character => Source.painted(character, @attribute)), next)
}

pub spec fn Effect.copy_row(self, rows_down: Int, is_old: Bool, next: Int) -> Outcome {
  require next >= 0

  row_start = @cursor - @cursor % @columns
  from = row_start + rows_down * @columns
  if from < 0 or from + @columns > @cells.size { return :off_screen(@offset) }
  row = range_list(from, from + @columns).map(cell => {
    source = @cells.get(cell) else Source.untouched
    if is_old or source is :untouched { Source.old_cell(cell) } else { source }
  })

  @replace(row_start, row, next)
}

pub spec fn Effect.copy_block(self, stream: [u8]) -> Outcome {
  if @offset + 7 > stream.size { return :truncated(@offset) }
  (row, column) = (Int(stream[@offset + 1]), Int(stream[@offset + 2]))
  (height, width) = (Int(stream[@offset + 3]) + 1, Int(stream[@offset + 4]) + 1)
  (from_row, from_column) = (Int(stream[@offset + 5]), Int(stream[@offset + 6]))
  if max(column, from_column) + width > @columns
      or (max(row, from_row) + height) * @columns > @cells.size {
    return :off_screen(@offset)
  }

  distance = (from_row - row) * @columns + from_column - column
  cells = range_list(0, @cells.size).map(cell => {
    if is_inside(cell, @columns, row, column, height, width) {
      Source.old_cell(cell + distance)
    } else {
      @cells.get(cell) else Source.untouched
    }
  })

  :obeyed(Effect { ..self, cells, has_block: true, offset: @offset + 7 })
}

pub spec fn is_inside(
  cell: Int,
  columns: Int,
  row: Int,
  column: Int,
  height: Int,
  width: Int,
) -> Bool {
  require columns >= 1

  row <= cell / columns < row + height and column <= cell % columns < column + width
}

pub spec fn Effect.replace(self, start: Int, sources: [Source], next: Int) -> Outcome {
  require start >= 0, next >= 0

  end = start + sources.size
  if end > @cells.size { return :off_screen(@offset) }
  cells = @cells[..start] + sources + @cells[end..]
  :obeyed(Effect { ..self, cells, cursor: end, offset: next })
}

// Whether a cell with this source holds this character and attribute, if the terminal showed
// `before` when the stream began.
pub spec fn gives(source: Source, cell: Int, before: Screen, character: u8, attribute: u8) -> Bool {
  match source {
    :untouched => has_cell(before, cell, character, attribute)
    :painted(new_character, new_attribute) =>
      character == new_character and attribute == new_attribute
    :old_cell(from) => has_cell(before, from, character, attribute)
  }
}

pub spec fn has_cell(shown: Screen, cell: Int, character: u8, attribute: u8) -> Bool {
  0 <= cell < shown.characters.size
    and shown.characters[cell] == character
    and shown.attributes[cell] == attribute
}

// Whether this effect turns one screen's grids into the other's.
pub spec fn Effect.turns(self, before: Screen, after: Screen) -> Bool {
  before.columns == after.columns == @columns
    and before.characters.size == after.characters.size == @cells.size
    and every cell in 0..@cells.size {
      gives(@cells[cell], cell, before, after.characters[cell], after.attributes[cell])
    }
}

// Returns where the cursor ends, on a terminal that showed `before` when the stream began.
pub spec fn Effect.last_cursor(self, before: Screen) -> Int {
  if @leaves_cursor { before.cursor_index } else { @cursor }
}

pub spec fn refusal(problem: BadStream) -> Outcome {
  match problem {
    :truncated(offset) => :truncated(offset)
    :bad_attribute(offset) => :bad_attribute(offset)
    :off_screen(offset) => :off_screen(offset)
    :cursor_past_end => :cursor_past_end
  }
}
