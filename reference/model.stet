// Slow, plain versions to test against. They follow the format's description, and call none of the
// package's coding or decoding.

import ../generators/scenes { Scene }
import ../generators/tables { Table }
import /screen { Field, Screen }

const never_reached = 1 << 40

fn header_bytes(operand: Int) -> Int {
  if operand < 16 { 1 } else { 2 }
}

fn jump_bytes(distance: Int) -> Int {
  var bytes = 0
  for done in 0..distance by 4096 { bytes += header_bytes(min(distance - done, 4096) - 1) }
  bytes
}

// Returns the size of the shortest stream that paints from left to right, with no copies, and then
// jumps to the cursor or leaves it alone. It tries every order from every place, with every
// attribute.
pub fn shortest_size(scene: Scene, start: Int = 0) -> Int {
  (before, wanted, is_typed) = (scene.before, scene.wanted, typed_cells(scene))
  (size, is_unknown) = (wanted.cell_count(), unknown_cells(scene))
  is_right = List.filled_by(size, i => {
    if is_typed[i] { return true }
    if is_unknown[i] { return false }
    before.characters[i] == wanted.characters[i] and before.attributes[i] == wanted.attributes[i]
  })

  pens = Set.of([u8(0)] + wanted.attributes).keys()
  var costs = List.filled(size + 1, List.filled(pens.size, never_reached))
  var best = never_reached
  for place in 0..=size {
    edit here = costs[place]
    if not is_right[..place].has(false) {
      here[0] = min(here[0], jump_bytes((start - place).abs()))
    }

    cheapest = here.min() else never_reached
    for pen, attribute in pens {
      here[pen] = min(here[pen], cheapest + header_bytes(attribute))
    }

    if not is_right[place..].has(false) {
      ending = if scene.leave_cursor { 2 } else { jump_bytes((wanted.cursor_index - place).abs()) }
      best = min(best, cheapest + ending)
    }

    for pen, attribute in pens {
      var can_jump = true, can_write = true, can_repeat = true
      for end in place + 1..=min(size, place + 4096) {
        (cell, count) = (end - 1, end - place)
        can_jump = can_jump and is_right[cell]
        can_write = can_write and wanted.attributes[cell] == attribute and not is_typed[cell]
        can_repeat =
          can_repeat and can_write and wanted.characters[cell] == wanted.characters[place]
        if not can_jump and not can_write { break }

        payload = if can_jump or (can_repeat and wanted.characters[cell] == ' ') {
          0
        } else if can_repeat {
          1
        } else {
          count
        }

        costs[end][pen] =
          min(costs[end][pen], costs[place][pen] + header_bytes(count - 1) + payload)
      }
    }
  }

  best
}

// Returns the size of the shortest such stream that first erases all but the typed cells.
pub fn clear_and_paint_size(scene: Scene) -> Int {
  is_typed = typed_cells(scene)
  var size = 0, cursor = 0, run_start = 0
  for cell in 0..=is_typed.size {
    if cell < is_typed.size and not is_typed[cell] { continue }
    if cell > run_start {
      // An erase costs the same as a jump across its cells.
      size += jump_bytes(run_start - cursor) + jump_bytes(cell - run_start)
      cursor = cell
    }

    run_start = cell + 1
  }

  blank = Screen.new(scene.wanted.rows(), scene.wanted.columns)
  size + shortest_size(Scene { ..scene, before: blank, unknown: [] }, start: cursor)
}

// Returns the size of the shortest such stream that paints over all but the typed cells.
pub fn paint_all_size(scene: Scene) -> Int {
  wanted = scene.wanted
  opposite = Screen.from_grids(wanted.columns, wanted.characters.map(c => ~c), wanted.attributes)
  shortest_size(Scene { ..scene, before: opposite })
}

// Returns the size of a stream that empties a table's first row, and copies it to each of the
// others.
pub fn copy_down_size(emptied: Table) -> Int {
  Table { scene, top, count, step, label_size, .. } = emptied
  columns = scene.wanted.columns
  var begun = copy scene.before
  begun.copy_row_of(scene.wanted, top * columns, top * columns)
  begun.cursor_index = (top + step) * columns

  // A label is put right by jumping back, writing it and going on to the next row of figures.
  between = if label_size > 0 { 2 + 1 + label_size + 2 } else { jump_bytes((step - 1) * columns) }
  last = if label_size > 0 { 2 + 1 + label_size } else { 0 }
  shortest_size(Scene { before: scene.before, wanted: begun })
    + (count - 1)
    + (count - 2) * between
    + last
    + 2
}

pub fn typed_cells(scene: Scene) -> List<Bool> { cells_in(scene.typing, scene.wanted) }

pub fn unknown_cells(scene: Scene) -> List<Bool> { cells_in(scene.unknown, scene.wanted) }

fn cells_in(fields: [Field], shown: Screen) -> List<Bool> {
  List.filled_by(shown.cell_count(), i => {
    fields.any(field => 0 <= i - (field.row * shown.columns + field.column) < field.length)
  })
}

// A terminal that remembers which cells were painted. Each cell is a character and an attribute.
pub data Terminal { cells: List<(u8, u8)>, cursor: Int, touched: List<Bool> }

pub fn cells_of(shown: Screen) -> List<(u8, u8)> {
  List.filled_by(shown.cell_count(), i => (shown.characters[i], shown.attributes[i]))
}

fn cell_at(shown: Screen, row: Int, column: Int) -> Int? {
  if row < shown.rows() and column < shown.columns { row * shown.columns + column } else { none }
}

// Obeys a stream a cell at a time. Returns none if it should be refused.
pub fn obey(before: Screen, stream: [u8]) -> Terminal? {
  (old_cells, size, width) = (cells_of(before), before.cell_count(), before.columns)
  var cells = copy old_cells, touched = List.filled(size, false)
  var cursor = 0, pen: u8 = 0, input = stream.reversed(), leaves_cursor = false
  while input.pop() is some(header) {
    var operand = Int(header & 15)
    if header & 16 != 0 { operand = operand * 256 + (try input.pop()) }
    var painted = List<(u8, u8)>()
    match header >> 5 {
      0 => cursor += operand + 1
      1 => cursor -= operand + 1
      2 => for _ in 0..=operand { painted.push((try input.pop(), pen)) }
      3 => painted = List.filled(operand + 1, (try input.pop(), pen))
      4 => painted = List.filled(operand + 1, (u8(32), pen))
      5 if operand == 4095 => leaves_cursor = true
      5 if header == 0xb8 => {
        (top, left) = (operand % 256, Int(try input.pop()))
        (last_row, last_column) = (Int(try input.pop()), Int(try input.pop()))
        (from_top, from_left) = (Int(try input.pop()), Int(try input.pop()))
        for row in 0..=last_row {
          for column in 0..=last_column {
            to = try cell_at(before, top + row, left + column)
            cells[to] = old_cells[try cell_at(before, from_top + row, from_left + column)]
            touched[to] = true
          }
        }
      }
      5 => pen = try u8.of(operand)
      6 => {
        row = cursor / width + if operand % 2 == 0 { operand / 2 } else { -1 - operand / 2 }
        for column in 0..width { painted.push(try old_cells.get(row * width + column)) }
        cursor -= cursor % width
      }
      else => {
        row = cursor / width - 1 - operand
        for column in 0..width { painted.push(try cells.get(row * width + column)) }
        cursor -= cursor % width
      }
    }

    if cursor < 0 or cursor + painted.size > size { return none }
    for cell in painted {
      cells[cursor] = cell
      touched[cursor] = true
      cursor += 1
    }
  }

  if leaves_cursor { cursor = before.cursor_index }
  if cursor == size { none } else { Terminal { cells, cursor, touched } }
}
