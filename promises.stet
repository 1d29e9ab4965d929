// What the package promises of a stream, for claims to use. It calls none of the package's coding.

import ./effect { Effect, Source }
import ./screen { Field, Screen }

pub spec fn is_on_screen(field: Field, shown: Screen) -> Bool {
  0 <= field.row
    and 0 <= field.column < shown.columns
    and start_of(field, shown) < shown.characters.size
    and 0 <= field.length <= shown.characters.size - start_of(field, shown)
}

pub spec fn start_of(field: Field, shown: Screen) -> Int {
  field.row * shown.columns + field.column
}

// Both the typed cells and the unknown ones are named by a list of fields.
pub spec fn is_covered(cell: Int, fields: [Field], shown: Screen) -> Bool {
  any field in fields { 0 <= cell - start_of(field, shown) < field.length }
}

// Says of each cell whether it's in one of the fields.
pub spec fn covered_cells(fields: [Field], shown: Screen) -> [Bool] {
  range_list(0, shown.characters.size).map(cell => is_covered(cell, fields, shown))
}

// Whether a stream brings a terminal from `before` to `wanted`. No order may paint a typed cell or
// copy over it, and nothing that's been typed may end up anywhere else.
pub spec fn updates(
  stream: [u8],
  before: Screen,
  wanted: Screen,
  typed: [Bool],
  leave_cursor: Bool,
  allow_blocks: Bool,
) -> Bool {
  effect.outcome(stream, wanted) is :obeyed(done)
    and ends_as_asked(done, wanted, leave_cursor)
    and (allow_blocks or not done.has_block)
    and spares(done.cells, typed)
    and every cell, source in done.cells {
      typed.get(cell) == true or shows(source, cell, before, wanted)
    }
}

// The same, for a terminal that may show anything, and may not know the order that copies a block.
pub spec fn repaints(stream: [u8], wanted: Screen, typed: [Bool], leave_cursor: Bool) -> Bool {
  effect.outcome(stream, wanted) is :obeyed(done)
    and ends_as_asked(done, wanted, leave_cursor)
    and not done.has_block
    and every cell, source in done.cells {
      if typed.get(cell) == true {
        source is :untouched
      } else {
        is_painted_as(source, cell, wanted)
      }
    }
}

// Whether a stream leaves nothing that an unknown cell held, except in a typed cell.
pub spec fn mends(stream: [u8], shape: Screen, typed: [Bool], unknown: [Bool]) -> Bool {
  effect.outcome(stream, shape) is :obeyed(done) and every cell, source in done.cells {
    typed.get(cell) == true or is_known(source, cell, unknown)
  }
}

pub spec fn is_known(source: Source, cell: Int, unknown: [Bool]) -> Bool {
  match source {
    :untouched => unknown.get(cell) != true
    :painted(_, _) => true
    :old_cell(from) => unknown.get(from) != true
  }
}

// Whether the cursor is left alone if the host asked for that, and otherwise put where it's wanted.
pub spec fn ends_as_asked(done: Effect, wanted: Screen, leave_cursor: Bool) -> Bool {
  done.leaves_cursor == leave_cursor and (leave_cursor or done.cursor == wanted.cursor_index)
}

pub spec fn spares(cells: [Source], typed: [Bool]) -> Bool {
  every cell, source in cells {
    (typed.get(cell) != true or source is :untouched)
      and not (source is :old_cell(from) and typed.get(from) == true)
  }
}

pub spec fn shows(source: Source, cell: Int, before: Screen, wanted: Screen) -> Bool {
  0 <= cell < wanted.characters.size
    and effect.gives(source, cell, before, wanted.characters[cell], wanted.attributes[cell])
}

pub spec fn is_painted_as(source: Source, cell: Int, wanted: Screen) -> Bool {
  0 <= cell < wanted.characters.size
    and source == :painted(wanted.characters[cell], wanted.attributes[cell])
}

// The bytes that it takes to clear the screen and repaint it, with no cleverness: erase each
// stretch of untyped cells, write each stretch that has one attribute, and then place the cursor.
// Leaving the cursor alone takes 2 bytes in place of that last jump.
pub spec fn full_repaint_size(wanted: Screen, typed: [Bool], leave_cursor: Bool) -> Int {
  size_from_clearing(wanted, typed, leave_cursor, cell: 0, cursor: 0)
}

pub spec fn size_from_clearing(
  wanted: Screen,
  typed: [Bool],
  leave_cursor: Bool,
  cell: Int,
  cursor: Int,
) -> Int {
  decreases typed.size - cell

  is_typed_here =
    typed.get(cell) else return size_from_writing(wanted, typed, leave_cursor, 0, cursor, 0)
  if is_typed_here {
    return size_from_clearing(wanted, typed, leave_cursor, cell + 1, cursor)
  }

  end = stretch_end([], typed, cell, cell + 1)
  jump_size(cursor, cell)
    + header_size(end - cell)
    + size_from_clearing(wanted, typed, leave_cursor, end, end)
}

pub spec fn size_from_writing(
  wanted: Screen,
  typed: [Bool],
  leave_cursor: Bool,
  cell: Int,
  cursor: Int,
  attribute: u8,
) -> Int {
  decreases typed.size - cell

  is_typed_here = typed.get(cell) else {
    return if leave_cursor { 2 } else { jump_size(cursor, wanted.cursor_index) }
  }

  if is_typed_here {
    return size_from_writing(wanted, typed, leave_cursor, cell + 1, cursor, attribute)
  }

  end = stretch_end(wanted.attributes, typed, cell, cell + 1)
  next = wanted.attributes.get(cell) else 0
  jump_size(cursor, cell)
    + (if next == attribute { 0 } else { header_size(next + 1) })
    + header_size(end - cell)
    + (end - cell)
    + size_from_writing(wanted, typed, leave_cursor, end, end, next)
}

// One order goes on until a typed cell, its longest count or any change in the given attributes.
pub spec fn stretch_end(attributes: [u8], typed: [Bool], start: Int, end: Int) -> Int {
  decreases typed.size - end
  claim end <= result <= max(end, typed.size)

  goes_on =
    typed.get(end) == false and end - start < 4096 and attributes.get(end) == attributes.get(start)
  if goes_on { stretch_end(attributes, typed, start, end + 1) } else { end }
}

pub spec fn jump_size(from: Int, to: Int) -> Int {
  distance = (to - from).abs()
  distance / 4096 * 2 + if distance % 4096 == 0 { 0 } else { header_size(distance % 4096) }
}

pub spec fn header_size(count: Int) -> Int {
  if count <= 16 { 1 } else { 2 }
}
