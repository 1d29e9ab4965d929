// Finds a short stream of orders that turns one text terminal screen into the next.

pub module

import ./effect
import ./encoder
import ./screen
import ./terminal
import ./typed { TypedCells }
import ./wire

pub type Screen = screen.Screen
pub type Extent = screen.Extent
pub type Position = screen.Position
pub type Field = screen.Field
pub type OffScreen = screen.OffScreen
pub type NotAGrid = screen.NotAGrid
pub type BadStream = wire.BadStream

pub data DifferentSizes {}

DifferentSizes is Shown {
  fn text(self) -> Text {
    "the old and new screens must have the same rows and columns"
  }
}

// Returns the orders that turn what a terminal shows into the screen that's wanted.
//
// No order touches a cell that's in one of the `typing` fields, and it doesn't matter what either
// screen or the terminal has there. The fields may overlap, and be in any order.
pub fn encode(before: Screen, wanted: Screen, typing: [Field] = []) -> List<u8>
    fails DifferentSizes | OffScreen {
  tested claim if succeeds { paints(before, result, wanted, typing) }
  tested claim if succeeds { result.size <= repaint(wanted, typing).size }

  if before.columns != wanted.columns or before.rows() != wanted.rows() { fail DifferentSizes {} }
  encoder.encode(before, wanted, TypedCells.new(typing, wanted))
}

// Returns the orders that clear the screen and repaint it, apart from the `typing` fields. They
// work whatever the terminal shows, so send them when it has just connected or has lost a stream.
pub fn repaint(wanted: Screen, typing: [Field] = []) -> List<u8> fails OffScreen {
  encoder.repaint(wanted, TypedCells.new(typing, wanted))
}

// The terminal's decoder. Returns what a terminal shows once it has obeyed a whole stream.
pub fn apply(before: Screen, stream: [u8]) -> Screen fails BadStream {
  claim never panics
  claim terminates

  // It obeys the table of orders, and refuses a stream just where and why the table does.
  spec outcome = effect.outcome(stream, before)
  claim if succeeds {
    outcome is :obeyed(done) and done.turns(before, result) and result.cursor_index == done.cursor
  }

  claim if fails problem { outcome == effect.refusal(problem) }

  terminal.apply(before, stream)
}

// Whether a stream leaves the typed cells as they were, and everything else as it's wanted.
spec fn paints(before: Screen, stream: [u8], wanted: Screen, typing: [Field]) -> Bool {
  after = apply(before, stream) catch _ { return false }
  after.cursor_index == wanted.cursor_index and every cell in 0..wanted.cell_count() {
    is_typed = any field in typing {
      0 <= cell - (field.row * wanted.columns + field.column) < field.length
    }

    expected = if is_typed { before } else { wanted }
    after.characters[cell] == expected.characters[cell]
      and after.attributes[cell] == expected.attributes[cell]
  }
}
