// Finds a short stream of orders that turns one text terminal screen into the next.

pub module

import ./screen
import ./terminal
import ./wire

pub type Extent = screen.Extent

pub type Screen = screen.Screen
pub type Position = screen.Position
pub type OffScreen = screen.OffScreen
pub type NotAGrid = screen.NotAGrid
pub type BadStream = wire.BadStream

// The terminal's decoder. Returns what a terminal shows once it has obeyed a whole stream.
pub fn apply(before: Screen, stream: [u8]) -> Screen fails BadStream {
  terminal.apply(before, stream)
}
