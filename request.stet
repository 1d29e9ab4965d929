// What a host has asked for, once its arguments are known to fit together.

import ./cell_set { CellSet, list_of }
import ./promises
import ./screen { Screen }

// How a terminal has to end up. That's all that a repaint needs.
pub data Goal { wanted: read Screen, typed: CellSet, leave_cursor: Bool }
  where typed.cell_count == wanted.cell_count()

// A goal, and what the terminal shows outside its typed cells and any unknown ones.
pub data Change { before: read Screen, goal: Goal, unknown: CellSet? }
  where before.columns == goal.wanted.columns,
    before.cell_count() == goal.wanted.cell_count(),
    (unknown?.cell_count else before.cell_count()) == before.cell_count()

pub spec fn Goal.full_repaint_size(self) -> Int {
  promises.full_repaint_size(@wanted, @typed.list(), @leave_cursor)
}

pub spec fn Goal.is_repainted_by(self, stream: [u8]) -> Bool {
  promises.repaints(stream, @wanted, @typed.list(), @leave_cursor)
}

pub spec fn Change.is_made_by(self, stream: [u8], allow_blocks: Bool) -> Bool {
  typed = @goal.typed.list()
  promises.updates(stream, @before, @goal.wanted, typed, @goal.leave_cursor, allow_blocks)
    and promises.mends(stream, @goal.wanted, typed, list_of(@unknown))
}
