// Finds a short stream of orders that turns one text terminal screen into the next.

pub module

// One host serves every classroom, so a panic would stop them all.
must not panic

import ./cell_set { CellSet }
import ./check
import ./effect
import ./encoder
import ./fallback
import ./promises
import ./request { Change, Goal }
import ./screen
import ./stand_in
import ./terminal
import ./wire

pub type Screen = screen.Screen
pub type Extent = screen.Extent
pub type Position = screen.Position
pub type Field = screen.Field
pub type OffScreen = screen.OffScreen
pub type NotAGrid = screen.NotAGrid
pub type BadStream = wire.BadStream

pub data DifferentSizes {}

DifferentSizes is Shown {
  fn text(self) -> Text {
    "the old and new screens must have the same rows and columns"
  }
}

// Returns the orders that turn what a terminal shows into the screen that's wanted.
//
// No order touches a cell that's in one of the `typing` fields, and it doesn't matter what either
// screen or the terminal has there. The fields may overlap, and be in any order.
//
// With `leave_cursor`, the terminal's cursor ends where it was just before the stream, and not
// where `wanted` has it. Ask for that while a student is typing.
//
// With `allow_blocks`, the stream may copy blocks of text that have moved, if that makes it
// shorter. Only ask for that if the terminal knows the order, as an older one would refuse the
// stream.
//
// It doesn't matter what `before` or the terminal has in the `unknown` stretches, which are given
// as fields are. Each of their cells is put right, unless it's being typed in.
pub fn encode(
  before: Screen,
  wanted: Screen,
  typing: [Field] = [],
  leave_cursor: Bool = false,
  allow_blocks: Bool = false,
  unknown: [Field] = [],
) -> List<u8> fails DifferentSizes | OffScreen {
  claim never panics
  claim terminates
  spec typed = promises.covered_cells(typing, wanted)
  spec is_same_shape =
    before.columns == wanted.columns and before.cell_count() == wanted.cell_count()
  claim succeeds
    == (is_same_shape
      and (every field in typing { promises.is_on_screen(field, wanted) })
      and every stretch in unknown { promises.is_on_screen(stretch, wanted) })
  claim if succeeds {
    promises.updates(result, before, wanted, typed, leave_cursor, allow_blocks)
      and promises.mends(result, wanted, typed, promises.covered_cells(unknown, wanted))
  }

  claim if succeeds {
    result.size <= promises.full_repaint_size(wanted, typed, leave_cursor)
  }

  tested claim if succeeds { result.size <= repaint(wanted, typing, leave_cursor).size }

  if before.columns != wanted.columns or before.cell_count() != wanted.cell_count() {
    fail DifferentSizes {}
  }

  goal = Goal { wanted, typed: CellSet.new(typing, wanted), leave_cursor }
  unknown_cells = CellSet.unless_empty(unknown, wanted)
    else return update(Change { before, goal, unknown: none }, allow_blocks)
  assumed = stand_in.put_in(before, wanted, goal.typed, unknown_cells)
  update(Change { before: assumed, goal, unknown: unknown_cells }, allow_blocks)
}

// Any unknown cells of the old screen have their stand-ins by now.
fn update(change: Change, allow_blocks: Bool) -> List<u8> {
  claim change.is_made_by(result, allow_blocks)
  claim result.size <= change.goal.full_repaint_size()

  stream = encoder.encode(change) catch _ { fallback.repaint(change.goal) }
  if allow_blocks {
    found = encoder.encode_with_blocks(change, stream.size) catch _ { none }
    if take found is some(shorter)
        and shorter.size < stream.size
        and check.is_right_update(shorter, change, allow_blocks: true) {
      return fallback.or_shorter(shorter, change.goal)
    }
  }

  is_right = check.is_right_update(stream, change, allow_blocks: false)
  check.vetted(stream, is_right, change.goal)
}

// Returns the orders that clear the screen and repaint it, apart from the `typing` fields. They
// work whatever the terminal shows, so send them when it has just connected or has lost a stream.
// `leave_cursor` is as for `encode`.
pub fn repaint(wanted: Screen, typing: [Field] = [], leave_cursor: Bool = false) -> List<u8>
    fails OffScreen {
  claim never panics
  claim terminates
  spec typed = promises.covered_cells(typing, wanted)
  claim succeeds == every field in typing { promises.is_on_screen(field, wanted) }
  claim if succeeds { promises.repaints(result, wanted, typed, leave_cursor) }
  claim if succeeds {
    result.size <= promises.full_repaint_size(wanted, typed, leave_cursor)
  }

  goal = Goal { wanted, typed: CellSet.new(typing, wanted), leave_cursor }
  stream = encoder.repaint(goal) catch _ { fallback.repaint(goal) }
  is_right = check.is_right_repaint(stream, goal)
  check.vetted(stream, is_right, goal)
}

// The terminal's decoder. Returns what a terminal shows once it has obeyed a whole stream.
pub fn apply(before: Screen, stream: [u8]) -> Screen fails BadStream {
  claim never panics
  claim terminates

  // It obeys the table of orders, and refuses a stream just where and why the table does.
  spec outcome = effect.outcome(stream, before)
  claim if succeeds {
    outcome is :obeyed(done)
      and done.turns(before, result)
      and result.cursor_index == done.last_cursor(before)
  }

  claim if fails problem { outcome == effect.refusal(problem) }

  terminal.play(before, stream).shown
}
