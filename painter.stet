// Finds the fewest bytes that put a stretch of cells right, working from left to right.
//
// It's a shortest path over the cursor's places. For each place it keeps the cheapest way to get
// there with no stale cell left behind. Three facts make that take constant time for each cell:
//
// - Attributes can be left out of the search. An order that paints no stale cell is no cheaper than
//   a jump, so every best path sets the same attributes: those of the stale cells, in turn.
// - Getting further never costs less. So a jump, a repeat or an erase should start as early as it
//   can, and there's just one start to try for each size of header.
// - Headers differ by at most a byte. So a write should start wherever its characters would bring
//   the total lowest, and at the last such place if there's a tie.

import ./comparison { Mark }
import ./screen { Screen, space }
import ./wire { max_count, max_short_count }

// Of two moves that cost the same, the earlier one here is chosen. Jumps have to come first, or an
// erase of correct cells might be chosen, and then need an attribute that wasn't counted.
table Move {
  jump
  erase
  write
  repeat
}

// The cost in bytes of a path, and then its last move and how many cells that covers. They're
// packed in that order, so that `min` picks the better of two steps without a branch.
type Step = Int

const move_shift = 12
const cost_shift = 14
const one_byte: Step = 1 << cost_shift
const unreachable: Step = Int.max_value()
const no_attribute = -1

// A stream that's being written, and the state that it leaves the terminal in.
pub type Painter {
  pub readonly stream: List<u8> = [],
  cursor: Size = 0,
  attribute: u8 = 0,
  steps: List<Step> = [],  // Scratch space, as is path.
  path: List<Step> = [],
}

pub fn Painter.new() -> Painter { Painter {} }

// Blanks every cell that isn't being typed in.
pub fn Painter.clear(edit self, marks: [Mark]) {
  var start = 0
  while start < marks.size {
    reach = marks[start..min(start + max_count, marks.size)]
    count = reach.find(:typed) else reach.size
    if count > 0 {
      @jump_to(start)
      @use_attribute(0)
      wire.put(edit @stream, :erase(count))
      @cursor += count
    }

    start += max(count, 1)
  }
}

// Sends a copy order, for the row that begins at the cursor.
pub fn Painter.copy_row(edit self, order: wire.Order, columns: Size) {
  wire.put(edit @stream, order)
  @cursor += columns
}

// Paints the stale cells from start up to end, and leaves the cursor at goal.
pub fn Painter.paint(edit self, wanted: Screen, marks: [Mark], start: Size, end: Size, goal: Size) {
  require marks.size == wanted.cell_count(), start <= @cursor, start <= end, goal <= end

  stretch = marks[start..end]
  if stretch.find(:stale) is some(first)
      and stretch.find_last_where(mark => mark == :stale) is some(last) {
    @jump_to(min(@cursor, start + first))
    (from, to) = (@cursor, max(start + last + 1, goal))
    @steps.grow_to(to - from + 1, 0)
    steps_end = to - from + 1
    find_steps(
      wanted.characters[from..to],
      wanted.attributes[from..to],
      marks[from..to],
      edit @steps[..steps_end],
    )

    @follow_steps(wanted, to - from)
  }

  @jump_to(goal)
}

fn Painter.jump_to(edit self, goal: Size) {
  while @cursor != goal {
    count = min((goal - @cursor).abs(), max_count)
    if goal > @cursor {
      wire.put(edit @stream, :jump_forward(count))
      @cursor += count
    } else {
      wire.put(edit @stream, :jump_back(count))
      @cursor -= count
    }
  }
}

fn Painter.use_attribute(edit self, attribute: u8) {
  if attribute != @attribute { wire.put(edit @stream, :set_attribute(attribute)) }
  @attribute = attribute
}

// Sends the orders of the best path across the next `distance` cells.
fn Painter.follow_steps(edit self, wanted: Screen, distance: Size) {
  var place = distance
  while place > 0 {
    @path.push(@steps[place])
    place -= count_of(@steps[place])
  }

  while @path.pop() is some(step) {
    (move, count) = (move_of(step), count_of(step))
    if move != :jump { @use_attribute(wanted.attributes[@cursor]) }
    wire.put(edit @stream, match move {
      :jump => :jump_forward(count)
      :erase => :erase(count)
      :repeat => :repeat(count, wanted.characters[@cursor])
      :write => :write(wanted.characters[@cursor..@cursor + count])
    })

    @cursor += count
  }
}

// Sets steps[n] to the best way across the first n cells.
fn find_steps(characters: [u8], attributes: [u8], marks: [Mark], edit steps: [Step]) {
  require characters.size == marks.size, attributes.size == marks.size, steps.size == marks.size + 1

  // The earliest starts of a jump and of a repeat across this cell, and the best start of a write.
  var jump_start = 0, repeat_start = 0, write_start = 0
  var run_attribute = no_attribute
  steps[0] = 0
  for cell, mark in marks {
    end = cell + 1
    var best = unreachable
    if mark == :stale { jump_start = end } else { best = best_run(steps, :jump, jump_start, end) }

    if mark == :typed {
      steps[end] = best
      run_attribute = no_attribute
      continue
    }

    if attributes[cell] != run_attribute {
      (repeat_start, write_start, run_attribute) = (cell, cell, attributes[cell])
    } else {
      if characters[cell] != characters[cell - 1] { repeat_start = cell }
      if excess(steps, cell) <= excess(steps, write_start) { write_start = cell }
      if end - write_start > max_count {
        write_start = best_write_start(steps, write_start + 1, end)
      }
    }

    if characters[cell] == space {
      best = min(best, best_run(steps, :erase, repeat_start, end))
    } else {
      best = min(best, best_run(steps, :repeat, repeat_start, end) + one_byte)
    }

    length = end - write_start
    write_size = wire.header_size(length) + length
    steps[end] = min(best, step_after(steps[write_start], :write, length) + write_size * one_byte)
  }
}

// Returns the best step that ends with a move whose only cost is its header.
inline fn best_run(steps: [Step], move: Move, earliest: Int, end: Int) -> Step {
  short_start = max(earliest, end - max_short_count)
  long_start = max(earliest, end - max_count)
  min(
    step_after(steps[short_start], move, end - short_start) + one_byte,
    step_after(steps[long_start], move, end - long_start) + 2 * one_byte,
  )
}

// Returns how much more it costs to reach a place than a byte for each cell.
inline fn excess(steps: [Step], place: Int) -> Int { (steps[place] >> cost_shift) - place }

// This scan is only needed when the best start falls out of reach. The next best has a higher
// excess, and a write adds at most two to that, so there are only a few scans in every max_count
// cells.
fn best_write_start(steps: [Step], earliest: Int, end: Int) -> Int {
  var best = earliest
  for place in earliest..end {
    if excess(steps, place) <= excess(steps, best) { best = place }
  }

  best
}

// Returns a step that has the cost of the one before it. The caller adds the move's own.
inline fn step_after(before: Step, move: Move, count: Int) -> Step {
  (before & -one_byte) | (Int(move) << move_shift) | (count - 1)
}

fn move_of(step: Step) -> Move { Move.all[(step >> move_shift) & 3] }

fn count_of(step: Step) -> wire.Count { (step & (max_count - 1)) + 1 }
