// The cells whose contents the host doesn't know.

import ./screen { Field, OffScreen, Screen }
import ./typed { TypedCells }

// They're named and stored just as the typed ones are.
pub type UnknownCells { pub readonly cells: TypedCells }

// Returns none if the stretches have no cells.
pub fn UnknownCells.of(stretches: [Field], shown: Screen) -> UnknownCells? fails OffScreen {
  if stretches.is_empty() { return none }
  cells = TypedCells.new(stretches, shown)
  if cells.first_in(0, cells.cell_count) == cells.cell_count { return none }
  UnknownCells { cells }
}

// A character and an attribute.
pub type Look = (u8, u8)

// Returns a screen like this one, but with a new look in each unknown cell.
pub inline fn UnknownCells.paint(self, shown: Screen, look_of: fn(Size) -> Look) -> Screen {
  require shown.cell_count() == @cells.cell_count

  var painted = copy shown, start = @cells.first_in(0, @cells.cell_count)
  while start < @cells.cell_count {
    end = @cells.next_free(start)
    for cell in start..end {
      (character, attribute) = look_of(cell)
      painted.set(cell, character, attribute)
    }

    start = @cells.first_in(end, @cells.cell_count)
  }

  painted
}

// Returns a screen like this one, but with another character in each unknown cell.
pub fn UnknownCells.garble(self, shown: Screen) -> Screen {
  require shown.cell_count() == @cells.cell_count

  @paint(shown, cell => (~shown.characters[cell], 0))
}
