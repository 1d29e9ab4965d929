// The cells whose contents the host doesn't know.

import ./bitmap
import ./promises
import ./screen { Field, OffScreen, Screen }
import ./typed { TypedCells }

// They're named and stored just as the typed ones are.
pub type UnknownCells { pub readonly cells: TypedCells }

// Returns none if the stretches have no cells.
pub fn UnknownCells.of(stretches: [Field], shown: Screen) -> UnknownCells? fails OffScreen {
  claim fails == any stretch in stretches { not promises.is_on_screen(stretch, shown) }
  claim if succeeds {
    if result is some(lost) {
      lost.cells.cell_count == shown.cell_count()
        and lost.cells.list() == promises.unknown_cells(stretches, shown)
    } else {
      not promises.unknown_cells(stretches, shown).has(true)
    }
  }

  if stretches.is_empty() { return none }
  cells = TypedCells.new(stretches, shown)
  if cells.first_in(0, cells.cell_count) == cells.cell_count { return none }
  UnknownCells { cells }
}

// Where it's optional, none means that no cell is unknown.
pub spec fn list_of(unknown: read UnknownCells?) -> [Bool] {
  if unknown is some(lost) { lost.cells.list() } else { [] }
}

// Returns the rows that have both unknown cells and known ones, from top to bottom.
pub fn UnknownCells.partial_rows(self, shown: Screen) -> List<Size> {
  require shown.cell_count() == @cells.cell_count

  var found = List<Size>()
  for row in 0..shown.rows() {
    (start, end) = (row * shown.columns, (row + 1) * shown.columns)
    first_known = bitmap.first_in(start, end, i => ~@cells.words[i])
    if first_known < end and @cells.first_in(start, end) < end { found.push(row) }
  }

  found
}

// A character and an attribute.
pub type Look = (u8, u8)

pub spec fn look_at(shown: Screen, cell: Int) -> Look {
  require 0 <= cell < shown.characters.size

  (shown.characters[cell], shown.attributes[cell])
}

// Returns a screen like this one, but with a new look in each unknown cell.
pub inline fn UnknownCells.paint(self, shown: Screen, look_of: fn(Size) -> Look) -> Screen {
  require shown.cell_count() == @cells.cell_count
  claim result.columns == shown.columns and result.cell_count() == shown.cell_count()
  claim result.cursor_index == shown.cursor_index
  claim every cell in 0..shown.cell_count() {
    look_at(result, cell) == if @cells.list()[cell] { look_of(cell) } else { look_at(shown, cell) }
  }

  var painted = copy shown, start = @cells.first_in(0, @cells.cell_count)
  while start < @cells.cell_count {
    invariant painted.columns == shown.columns and painted.cell_count() == shown.cell_count()
    invariant start == @cells.cell_count or @cells.list()[start]
    invariant every other in 0..shown.cell_count() {
      look_at(painted, other)
        == if other < start and @cells.list()[other] {
          look_of(other)
        } else {
          look_at(shown, other)
        }
    }

    decreases @cells.cell_count - start

    end = @cells.next_free(start)
    for cell in start..end {
      invariant painted.columns == shown.columns and painted.cell_count() == shown.cell_count()
      invariant every other in 0..shown.cell_count() {
        look_at(painted, other)
          == if other < cell and @cells.list()[other] {
            look_of(other)
          } else {
            look_at(shown, other)
          }
      }

      (character, attribute) = look_of(cell)
      painted.set(cell, character, attribute)
    }

    start = @cells.first_in(end, @cells.cell_count)
  }

  painted
}

// Returns a screen like this one, but with another character in each unknown cell.
pub fn UnknownCells.garble(self, shown: Screen) -> Screen {
  require shown.cell_count() == @cells.cell_count
  claim result.columns == shown.columns and result.cell_count() == shown.cell_count()
  claim every cell in 0..shown.cell_count() {
    not @cells.list()[cell] or result.characters[cell] != shown.characters[cell]
  }

  @paint(shown, cell => (~shown.characters[cell], 0))
}
