// The terminal's decoder.

import ./screen { Screen, space }
import ./shortcuts { Pen, Shortcuts }
import ./wire { BadStream }

// Every stream begins with the cursor in the top left corner and the attribute at 0. The cursor may
// rest just past the last cell between orders, but not at the end.
pub fn apply(before: Screen, stream: [u8]) -> Screen fails BadStream {
  claim never panics
  claim terminates
  claim if succeeds {
    result.columns == before.columns and result.characters.size == before.characters.size
  }

  var after = copy before, cursor: Size = 0, attribute: u8 = 0, offset: Size = 0
  var ahead = Shortcuts.new()
  while offset < stream.size {
    if shortcuts.may_have(stream[offset]) {
      pen = after.edit_grids((edit characters, edit attributes) => {
        ahead.follow(stream, edit characters, edit attributes, Pen { offset, cursor, attribute })
      })

      (offset, cursor, attribute) = (pen.offset, pen.cursor, pen.attribute)
      if offset == stream.size { break }
    }

    // Any order can be obeyed here, and this is the only place that refuses one.
    (order, next_offset) = wire.read_order(stream, offset)
    row_start = cursor - cursor % before.columns
    next_cursor = match order {
      :jump_forward(count) | :repeat(count, _) | :erase(count) => cursor + count
      :jump_back(count) => cursor - count
      :write(characters) => cursor + characters.size
      :set_attribute(_) => cursor
      :copy_old_row(_) | :copy_row_above(_) => row_start + before.columns
    }

    if not (0 <= next_cursor <= before.cell_count()) { fail :off_screen(offset) }
    match order {
      :jump_forward(_) | :jump_back(_) => {}
      :write(characters) => after.write(cursor, characters, attribute)
      :repeat(count, character) => after.fill(cursor, count, character, attribute)
      :erase(count) => after.fill(cursor, count, space, attribute)
      :set_attribute(chosen) => attribute = chosen
      :copy_old_row(rows_down) => {
        source = row_below(before, row_start, rows_down) else fail :off_screen(offset)
        after.copy_row_of(before, source, row_start)
      }
      :copy_row_above(rows_up) => {
        source = row_below(before, row_start, -rows_up) else fail :off_screen(offset)
        after.copy_row(source, row_start)
      }
    }

    cursor = next_cursor
    offset = next_offset
  }

  if cursor == before.cell_count() { fail :cursor_past_end }
  after.cursor_index = cursor
  after
}

// Returns the index of the first cell of another row, if the screen has that row.
fn row_below(shown: Screen, row_start: Size, rows_down: Int) -> Size? {
  require row_start <= shown.characters.size, -wire.max_count <= rows_down <= wire.max_count

  start = row_start + rows_down * shown.columns
  if 0 <= start <= shown.cell_count() - shown.columns { start } else { none }
}
