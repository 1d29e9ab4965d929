// Lets the encoder deal with unknown cells as it does with wrong ones.
//
// Each is taken to hold a stand-in, which is a character and an attribute that no cell is wanted to
// have. So it's stale, and so is any cell that it's copied to, and the encoder weighs and paints
// those like any others.
//
// A screen of 65,536 cells or more may want every such pair. The stand-in is then only unlike the
// cells that a row copy could bring it to. A block could bring it to its match, but the check would
// drop that stream.

import ./bitmap { word_size }
import ./cell_set { CellSet, Look, look_at }
import ./rows { reach }
import ./screen { Screen }

const look_count = 256 * 256

// Returns the old screen, with a stand-in in each unknown cell.
pub fn put_in(before: Screen, wanted: Screen, typed: CellSet, unknown: CellSet) -> Screen {
  require before.cell_count() == wanted.cell_count() == typed.cell_count == unknown.cell_count
  claim result.columns == before.columns and result.cell_count() == before.cell_count()
  claim result.cursor_index == before.cursor_index
  claim every cell in 0..before.cell_count() {
    look_at(result, cell)
      == if unknown.list()[cell] {
        look_for(cell, wanted, unused_look(wanted, typed))
      } else {
        look_at(before, cell)
      }
  }

  unused = unused_look(wanted, typed)
  unknown.paint(before, cell => look_for(cell, wanted, unused))
}

inline fn look_for(cell: Size, wanted: Screen, unused: Look?) -> Look {
  require cell < wanted.cell_count()

  unused else (unused_in_reach(wanted, cell), 0)
}

// Typed cells don't count, as what the host has in them mustn't affect the stream.
fn unused_look(wanted: Screen, typed: CellSet) -> Look? {
  require wanted.cell_count() == typed.cell_count

  var used = bitmap.new(look_count)
  for cell, character in wanted.characters {
    number = 256 * Int(wanted.attributes[cell]) + character
    used[number / word_size] |= u64(not typed.has(cell)) << (number % word_size)
  }

  number = bitmap.first_in(0, look_count, i => ~used[i])
  if number == look_count { none } else { (u8(number % 256), u8(number / 256)) }
}

// Returns a character that isn't wanted in a cell's column, as far each way as rows are copied.
// That's fewer cells than there are characters.
fn unused_in_reach(wanted: Screen, cell: Size) -> u8 {
  require cell < wanted.cell_count()

  var is_used = [false; 256]
  for rows_down in -reach..reach + 1 {
    invariant is_used.count(used => used) <= rows_down + reach

    if wanted.characters.get(cell + rows_down * wanted.columns) is some(character) {
      is_used[character] = true
    }
  }

  u8(is_used.find(false) else never)
}
