// The terminal's decoder.

import ./cell_set { CellSet, list_of }
import ./effect { Effect }
import ./promises { spares }
import ./screen { Screen, space }
import ./shortcuts { Pen, Shortcuts }
import ./wire { BadStream, Block }

// A host can't tell from one screen whether its cursor was left alone, or put where it already was.
// Nor can it tell whether a block was copied.
pub data Played { shown: Screen, leaves_cursor: Bool, has_block: Bool }

// Every stream begins with the cursor in the top left corner and the attribute at 0. The cursor may
// rest just past the last cell between orders, but not at the end, unless it's then put back.
//
// A host that's checking a stream passes the typed cells. They then count as off the screen, for
// an order that paints them, copies over them or copies from them.
pub fn play(before: Screen, stream: [u8], typed: read CellSet? = none) -> Played fails BadStream {
  require if typed is some(cells) { cells.cell_count == before.cell_count() }
  claim never panics
  claim terminates
  spec outcome = effect.outcome(stream, before)
  claim if succeeds {
    outcome is :obeyed(done)
      and done.turns(before, result.shown)
      and result.shown.cursor_index == done.last_cursor(before)
      and result.leaves_cursor == done.leaves_cursor
      and result.has_block == done.has_block
      and spares(done.cells, list_of(typed))
  }

  claim if typed is none and fails problem { outcome == effect.refusal(problem) }

  var after = copy before, ahead = Shortcuts.new()
  var pen = Pen { offset: 0, cursor: 0, attribute: 0, leaves_cursor: false, has_block: false }
  var so_far: ProofOnly<Effect> = proof_only(effect.at_start(before))
  while pen.offset < stream.size {
    invariant so_far.turns(before, after) and pen.is_at(so_far) and ahead.describes(stream)
    invariant so_far.obey_rest(stream) == effect.at_start(before).obey_rest(stream)

    // No order so far has covered a typed cell, or brought one's contents anywhere else.
    invariant spares(so_far.cells, list_of(typed))
    decreases stream.size - pen.offset

    if shortcuts.may_have(stream[pen.offset]) {
      pen = after.edit_grids((edit characters, edit attributes) => {
        ahead.follow(stream, edit characters, edit attributes, typed, pen, edit so_far)
      })

      if pen.offset == stream.size { break }
    }

    pen = obey(before, stream, edit after, typed, pen, so_far)
    so_far = proof_only(if so_far.obey_next(stream) is :obeyed(next) { next } else { so_far })
  }

  last_cursor = if pen.leaves_cursor { before.cursor_index } else { pen.cursor }
  if last_cursor == before.cell_count() { fail :cursor_past_end }
  after.cursor_index = last_cursor
  Played { shown: after, leaves_cursor: pen.leaves_cursor, has_block: pen.has_block }
}

// Obeys the next order, of any kind. This is the only place that refuses one.
inline fn obey(
  before: Screen,
  stream: [u8],
  edit after: Screen,
  typed: read CellSet?,
  pen: Pen,
  so_far: ProofOnly<Effect>,
) -> Pen fails BadStream {
  require pen.offset < stream.size
  proved require so_far.turns(before, after) and pen.is_at(so_far)
  proved require spares(so_far.cells, list_of(typed))
  proved require if typed is some(cells) { cells.cell_count == before.cell_count() }
  spec next = so_far.obey_next(stream)
  claim if succeeds {
    next is :obeyed(now)
      and now.turns(before, after)
      and result.is_at(now)
      and spares(now.cells, list_of(typed))
  }

  claim if typed is none and fails problem { next == effect.refusal(problem) }

  Pen { offset, cursor, attribute, .. } = pen
  (order, next_offset) = wire.read_order(stream, offset)
  row_start = cursor - cursor % before.columns
  next_cursor = match order {
    :jump_forward(count) | :repeat(count, _) | :erase(count) => cursor + count
    :jump_back(count) => cursor - count
    :write(characters) => cursor + characters.size
    :set_attribute(_) | :copy_block(_) | :leave_cursor => cursor
    :copy_old_row(_) | :copy_row_above(_) => row_start + before.columns
  }

  if not (0 <= next_cursor <= before.cell_count()) { fail :off_screen(offset) }
  first_painted = match order {
    :jump_forward(_) | :jump_back(_) | :set_attribute(_) | :copy_block(_) | :leave_cursor =>
      next_cursor
    :write(_) | :repeat(_, _) | :erase(_) => cursor
    :copy_old_row(_) | :copy_row_above(_) => row_start
  }

  if has_typed(typed, first_painted, next_cursor) { fail :off_screen(offset) }
  match order {
    :jump_forward(_) | :jump_back(_) => {}
    :write(characters) => after.write(cursor, characters, attribute)
    :repeat(count, character) => after.fill(cursor, count, character, attribute)
    :erase(count) => after.fill(cursor, count, space, attribute)
    :set_attribute(chosen) => return Pen { ..pen, offset: next_offset, attribute: chosen }
    :leave_cursor => return Pen { ..pen, offset: next_offset, leaves_cursor: true }
    :copy_old_row(rows_down) => {
      source = row_below(before, typed, row_start, rows_down) else fail :off_screen(offset)
      after.copy_row_of(before, source, row_start)
    }
    :copy_row_above(rows_up) => {
      source = row_below(before, typed, row_start, -rows_up) else fail :off_screen(offset)
      after.copy_row(source, row_start)
    }
    :copy_block(block) => {
      if not copy_block(before, edit after, typed, block) { fail :off_screen(offset) }
      return Pen { ..pen, offset: next_offset, has_block: true }
    }
  }

  Pen { ..pen, offset: next_offset, cursor: next_cursor }
}

// Returns false if the block or its source leaves the screen, or has a typed cell.
fn copy_block(before: Screen, edit after: Screen, typed: read CellSet?, block: Block) -> Bool {
  require after.columns == before.columns, after.cell_count() == before.cell_count()
  proved require if typed is some(cells) { cells.cell_count == before.cell_count() }
  spec fits = max(block.column, block.from_column) + block.width <= before.columns
    and (max(block.row, block.from_row) + block.height) * before.columns <= before.cell_count()
  claim if result { fits } else { not fits or typed is not none }
  claim after.columns == before.columns and after.cell_count() == before.cell_count()
  claim if result {
    has_copied(block, block.height, before, old after, after, list_of(typed))
  }

  Block { row, column, height, width, from_row, from_column } = block
  if max(column, from_column) + width > before.columns
      or max(row, from_row) + height > before.rows() {
    return false
  }

  for i in 0..height {
    // The rows so far are copied, and no other cell has changed.
    invariant has_copied(block, i, before, old after, after, list_of(typed))

    (from, to) =
      ((from_row + i) * before.columns + from_column, (row + i) * before.columns + column)
    if has_typed(typed, from, from + width) or has_typed(typed, to, to + width) { return false }
    after.copy_cells_of(before, from, to, width)
  }

  true
}

// Whether a block's first rows have been copied, from and to untyped cells, and nothing else has
// changed since `earlier`.
spec fn has_copied(
  block: Block,
  rows: Int,
  before: Screen,
  earlier: Screen,
  after: Screen,
  typed: [Bool],
) -> Bool {
  distance = (block.from_row - block.row) * before.columns + block.from_column - block.column
  every cell in 0..after.characters.size {
    if effect.is_inside(cell, before.columns, block.row, block.column, rows, block.width) {
      effect.has_cell(before, cell + distance, after.characters[cell], after.attributes[cell])
        and typed.get(cell) != true
        and typed.get(cell + distance) != true
    } else {
      effect.has_cell(earlier, cell, after.characters[cell], after.attributes[cell])
    }
  }
}

// Returns the index of the first cell of another row, if the screen has that row and it can be
// used.
inline fn row_below(shown: Screen, typed: read CellSet?, row_start: Size, rows_down: Int) -> Size? {
  require row_start <= shown.characters.size, -wire.max_count <= rows_down <= wire.max_count

  start = row_start + rows_down * shown.columns
  if not (0 <= start <= shown.cell_count() - shown.columns) { return none }
  if has_typed(typed, start, start + shown.columns) { none } else { start }
}

inline fn has_typed(typed: read CellSet?, start: Size, end: Size) -> Bool {
  typed is some(cells) and cells.first_in(start, end) < end
}
