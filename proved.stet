// The rules from a student's side: what a terminal shows once it has obeyed a stream, whatever has
// been typed on it, whatever its unknown cells hold and wherever its cursor is.

import ./cell_set { CellSet }
import ./promises { is_covered }
import ./repainter { Field, Screen, apply, encode, repaint }
import ./stand_in

pub proof fn an_update_arrives(
  before: Screen,
  wanted: Screen,
  typing: [Field],
  leave_cursor: Bool,
  allow_blocks: Bool,
  unknown: [Field],
  shown: Screen,
) {
  require is_same_shape(shown, before)
  require every cell in 0..before.cell_count() {
    is_covered(cell, typing, before)
      or is_covered(cell, unknown, before)
      or has_same_cell(shown, before, cell)
  }

  claim if encode(before, wanted, typing, leave_cursor, allow_blocks, unknown) returns stream {
    is_right(apply(shown, stream), shown, wanted, typing, leave_cursor)
  }
}

pub proof fn allowing_blocks_never_costs_a_byte(
  before: Screen,
  wanted: Screen,
  typing: [Field],
  leave_cursor: Bool,
  unknown: [Field],
) {
  claim if encode(
    before,
    wanted,
    typing,
    leave_cursor,
    allow_blocks: false,
    unknown,
  ) returns plain {
    encode(before, wanted, typing, leave_cursor, allow_blocks: true, unknown).size <= plain.size
  }
}

pub proof fn what_an_unknown_cell_had_is_ignored(
  before: Screen,
  other: Screen,
  wanted: Screen,
  typing: [Field],
  leave_cursor: Bool,
  allow_blocks: Bool,
  unknown: [Field],
) {
  require is_same_shape(other, before), other.cursor_index == before.cursor_index
  require every cell in 0..before.cell_count() {
    is_covered(cell, unknown, before) or has_same_cell(other, before, cell)
  }

  claim if encode(before, wanted, typing, leave_cursor, allow_blocks, unknown) returns stream {
    encode(other, wanted, typing, leave_cursor, allow_blocks, unknown) == stream
  }

  // Once the stand-ins are in, the two calls have the same screen to work from.
  if not is_same_shape(before, wanted) { return }
  if CellSet.new(typing, wanted) returns typed
      and CellSet.unless_empty(unknown, wanted) returns cells {
    if cells is some(unknown_cells) {
      prove stand_in.put_in(other, wanted, typed, unknown_cells)
        == stand_in.put_in(before, wanted, typed, unknown_cells)
    } else {
      prove other == before
    }
  }
}

pub proof fn a_repaint_arrives(wanted: Screen, typing: [Field], leave_cursor: Bool, shown: Screen) {
  require is_same_shape(shown, wanted)
  claim if repaint(wanted, typing, leave_cursor) returns stream {
    is_right(apply(shown, stream), shown, wanted, typing, leave_cursor)
  }
}

// The typed cells are as the student left them, and so is the cursor if the host asked for that.
// Everything else is as the host wants it.
spec fn is_right(
  after: Screen,
  shown: Screen,
  wanted: Screen,
  typing: [Field],
  leave_cursor: Bool,
) -> Bool {
  is_same_shape(after, wanted)
    and after.cursor_index == (if leave_cursor { shown } else { wanted }).cursor_index
    and every cell in 0..wanted.cell_count() {
      has_same_cell(after, if is_covered(cell, typing, wanted) { shown } else { wanted }, cell)
    }
}

spec fn is_same_shape(a: Screen, b: Screen) -> Bool {
  a.columns == b.columns and a.cell_count() == b.cell_count()
}

spec fn has_same_cell(a: Screen, b: Screen, cell: Int) -> Bool {
  a.characters.get(cell) == b.characters.get(cell)
    and a.attributes.get(cell) == b.attributes.get(cell)
}
