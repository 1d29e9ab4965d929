// The cells whose contents the host doesn't know.

import ./screen { Field, OffScreen, Screen }
import ./typed { TypedCells }

// They're named and stored just as the typed ones are.
pub type UnknownCells { pub readonly cells: TypedCells }

// Returns none if the stretches have no cells.
pub fn UnknownCells.of(stretches: [Field], shown: Screen) -> UnknownCells? fails OffScreen {
  if stretches.is_empty() { return none }
  cells = TypedCells.new(stretches, shown)
  if cells.first_in(0, cells.cell_count) == cells.cell_count { return none }
  UnknownCells { cells }
}

// Returns a screen like this one, but with another character in each unknown cell.
pub fn UnknownCells.garble(self, shown: Screen) -> Screen {
  require shown.cell_count() == @cells.cell_count

  var garbled = copy shown
  garbled.edit_grids((edit characters, edit _attributes) => {
    for cell, edit character in characters { character ^= u8(@cells.has(cell)) }
  })

  garbled
}
