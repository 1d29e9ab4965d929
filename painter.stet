// Turns a plan for an update into its stream.

import ./bitmap
import ./copies { RowCopy }
import ./frontier
import ./path { Path, Stretch }
import ./pieces { Trail }
import ./screen { Screen }
import ./survey { Survey }
import ./wire { max_count }

// The orders that clear the screen, if any, and where they leave the cursor.
pub data Opening { orders: List<u8> = [], cursor: Size = 0 }

// The stale cells are what's left to paint, after the opening and the copies.
pub data Plan { opening: read Opening, copies: [RowCopy], stale: [u64] }

// The way from one copy to the next: a jump to a stretch, across it, and a jump to the goal.
data Leg { cursor: Size, stretch: Stretch, goal: Size }

// Blanks every cell that isn't being typed in.
pub fn clear(facts: Survey, cell_count: Size) -> Opening {
  var opening = Opening {}, start = bitmap.first_in(0, cell_count, i => ~facts.typed[i])
  while start < cell_count {
    end = bitmap.first_in(start, min(start + max_count, cell_count), i => facts.typed[i])
    for from in opening.cursor..start by max_count {
      wire.put(edit opening.orders, :jump_forward(min(start - from, max_count)))
    }

    wire.put(edit opening.orders, :erase(end - start))
    opening.cursor = end
    start = bitmap.first_in(end, cell_count, i => ~facts.typed[i])
  }

  opening
}

pub simd fn Plan.stream(self, wanted: Screen, facts: Survey) -> List<u8> {
  var found = Path {}, trail = Trail.new()
  found.reversed_steps.reserve(64)
  for index in reverse 0..=@copies.size {
    if @copies.get(index) is some(row_copy) { found.prepend(row_copy.opcode, row_copy.operand + 1) }
    leg = @leg(index, wanted)
    found.prepend_jump(leg.stretch.to, leg.goal)
    if leg.stretch.from < leg.stretch.to
        and not trail.search(facts, @stale, leg.stretch, edit found) {
      frontier.search(facts, @stale, leg.stretch, edit found)
    }

    found.prepend_jump(leg.cursor, leg.stretch.from)
  }

  var stream = copy @opening.orders
  found.write(wanted, @opening.cursor, edit stream)
  stream
}

// Returns the size of the plan's stream, or none if there's no quick way to tell.
pub simd fn Plan.size(self, wanted: Screen, facts: Survey) -> Int? {
  var size = @opening.orders.size, attribute: u8 = 0
  for row_copy in @copies { size += wire.header_size(row_copy.operand + 1) }
  for index in 0..=@copies.size {
    Leg { cursor, stretch, goal } = @leg(index, wanted)
    size += jump_size((stretch.from - cursor).abs()) + jump_size((goal - stretch.to).abs())
    if stretch.from < stretch.to {
      size += try pieces.measure(facts, @stale, stretch, wanted.attributes, edit attribute)
    }
  }

  size
}

inline fn jump_size(distance: Size) -> Int {
  rest = distance % max_count
  2 * (distance / max_count) + Int(rest > 0) + Int(rest > wire.max_short_count)
}

// Returns the leg that ends at a copy, or after the last of them, the one that ends the stream. It
// includes the row that has just been copied, to repair it.
inline fn Plan.leg(self, index: Size, wanted: Screen) -> Leg {
  start = if index == 0 { 0 } else { @copies[index - 1].row * wanted.columns }
  cursor = if index == 0 { @opening.cursor } else { start + wanted.columns }
  is_last = index == @copies.size
  end = if is_last { wanted.cell_count() } else { @copies[index].row * wanted.columns }
  goal = if is_last { wanted.cursor_index } else { end }
  first = bitmap.first_in(start, end, i => @stale[i])
  if first == end {
    return Leg { cursor, stretch: Stretch { from: cursor, to: cursor }, goal }
  }

  to = bitmap.after_last_in(max(first, goal), end, i => @stale[i])
  Leg { cursor, stretch: Stretch { from: min(cursor, first), to }, goal }
}
