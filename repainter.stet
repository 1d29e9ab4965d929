// Finds a short stream of orders that turns one text terminal screen into the next.

pub module

import ./screen

pub type Extent = screen.Extent

pub type Screen = screen.Screen
pub type Position = screen.Position
pub type OffScreen = screen.OffScreen
pub type NotAGrid = screen.NotAGrid
