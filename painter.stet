// Finds the fewest bytes that put a stretch of cells right, working from left to right.
//
// It's a shortest path over the cursor's places. For each place it keeps the cheapest way to get
// there with no stale cell left behind. Three facts make that take constant time for each cell:
//
// - Attributes can be left out of the search. An order that paints no stale cell is no cheaper than
//   a jump, so a best path only needs the attributes of the stale cells, in turn.
// - Getting further never costs less. So a jump, a repeat or an erase should start as early as it
//   can, and there's just one start to try for each size of header.
// - Headers differ by at most a byte. So a write should start wherever its characters would bring
//   the total lowest, and at the last such place if there's a tie.

import ./screen { Screen, space }
import ./wire { max_count, max_short_count }

// A typed cell is neither right nor wrong, and can only be jumped over.
pub type Mark = correct | stale | typed

// Of two moves that cost the same, the earlier one here is chosen. Jumps have to come first, or an
// erase of correct cells might be chosen, and then need an attribute that wasn't counted.
table Move {
  jump
  erase
  write
  repeat
}

// The cost in bytes of a path, and then its last move and how many cells that covers. They're
// packed in that order, so that `min` picks the better of two steps without a branch.
type Step = Int

const move_shift = 12
const cost_shift = 14
const one_byte: Step = 1 << cost_shift
const no_attribute = -1

// A stream that's being written, and the state that it leaves the terminal in.
pub type Painter {
  pub readonly stream: List<u8> = [],
  cursor: Size = 0,
  attribute: u8 = 0,
  steps: List<Step> = [],  // Scratch space, as is path.
  path: List<Step> = [],
}

pub fn Painter.new() -> Painter { Painter {} }

// Blanks every cell that isn't being typed in.
pub fn Painter.clear(edit self, marks: [Mark]) {
  var start = 0
  while start < marks.size {
    reach = marks[start..min(start + max_count, marks.size)]
    count = reach.find(:typed) else reach.size
    if count > 0 {
      @jump_to(start)
      @use_attribute(0)
      wire.put(edit @stream, :erase(count))
      @cursor += count
    }

    start += max(count, 1)
  }
}

// Sends a copy order, for the row that begins at the cursor.
pub fn Painter.copy_row(edit self, order: wire.Order, columns: Size) {
  wire.put(edit @stream, order)
  @cursor += columns
}

// Paints the stale cells from start up to end, and leaves the cursor at goal.
pub fn Painter.paint(edit self, wanted: Screen, marks: [Mark], start: Size, end: Size, goal: Size) {
  require marks.size == wanted.cell_count(), start <= @cursor, start <= end, goal <= end

  stretch = marks[start..end]
  if stretch.find(:stale) is some(first)
      and stretch.find_last_where(mark => mark == :stale) is some(last) {
    @jump_to(min(@cursor, start + first))
    (from, to) = (@cursor, max(start + last + 1, goal))
    @steps.grow_to(to - from + 1, 0)
    steps_end = to - from + 1
    find_steps(
      wanted.characters[from..to],
      wanted.attributes[from..to],
      marks[from..to],
      edit @steps[..steps_end],
    )

    @follow_steps(wanted, to - from)
  }

  @jump_to(goal)
}

fn Painter.jump_to(edit self, goal: Size) {
  while @cursor != goal {
    decreases (goal - @cursor).abs()

    count = min((goal - @cursor).abs(), max_count)
    if goal > @cursor {
      wire.put(edit @stream, :jump_forward(count))
      @cursor += count
    } else {
      wire.put(edit @stream, :jump_back(count))
      @cursor -= count
    }
  }
}

fn Painter.use_attribute(edit self, attribute: u8) {
  if attribute != @attribute { wire.put(edit @stream, :set_attribute(attribute)) }
  @attribute = attribute
}

// Sends the orders of the best path across the next `distance` cells.
fn Painter.follow_steps(edit self, wanted: Screen, distance: Size) {
  var place = distance
  while place > 0 {
    @path.push(@steps[place])
    place -= count_of(@steps[place])
  }

  while @path.pop() is some(step) {
    (move, count) = (move_of(step), count_of(step))
    if move != :jump { @use_attribute(wanted.attributes[@cursor]) }
    wire.put(edit @stream, match move {
      :jump => :jump_forward(count)
      :erase => :erase(count)
      :repeat => :repeat(count, wanted.characters[@cursor])
      :write => :write(wanted.characters[@cursor..@cursor + count])
    })

    @cursor += count
  }
}

// Sets steps[n] to the best way across the first n cells.
fn find_steps(characters: [u8], attributes: [u8], marks: [Mark], edit steps: [Step]) {
  require characters.size == marks.size, attributes.size == marks.size, steps.size == marks.size + 1

  // The earliest starts of a jump and of a repeat across this cell, and the best start of a write.
  var jump_start = 0, repeat_start = 0, write_start = 0, write_excess = 0
  var run_attribute = no_attribute, run_character = space, best: Step = 0
  steps[0] = best
  for cell, mark in marks {
    (end, character, attribute) = (cell + 1, characters[cell], Int(attributes[cell]))
    cell_excess = cost_of(best) - cell
    if attribute != run_attribute {
      (repeat_start, write_start, write_excess) = (cell, cell, cell_excess)
    }

    if character != run_character { repeat_start = cell }
    if cell_excess <= write_excess { (write_start, write_excess) = (cell, cell_excess) }
    (run_attribute, run_character) =
      (if mark == :typed { no_attribute } else { attribute }, character)

    if mark == :stale {
      if end - write_start > max_count {
        write_start = best_write_start(steps, end - max_count, end)
        write_excess = excess(steps, write_start)
      }

      length = end - write_start
      best = make_step(write_excess + end + wire.header_size(length), :write, length)
      if repeat_start < cell or character == space {
        best = min(best, best_fill(steps, character, repeat_start, end))
      }

      jump_start = end
    } else {
      // A write that ends on a correct cell is no better than one that stops short and jumps.
      best = best_run(steps, :jump, jump_start, end)
      if repeat_start < jump_start and mark == :correct {
        best = min(best, best_fill(steps, character, repeat_start, end))
      }
    }

    steps[end] = best
  }
}

// Returns the best step that ends with an erase or a repeat.
inline fn best_fill(steps: [Step], character: u8, earliest: Int, end: Int) -> Step {
  if character == space { return best_run(steps, :erase, earliest, end) }
  best_run(steps, :repeat, earliest, end) + one_byte
}

// Returns the best step that ends with a move whose only cost is its header.
inline fn best_run(steps: [Step], move: Move, earliest: Int, end: Int) -> Step {
  if end - earliest <= max_short_count {
    return make_step(cost_of(steps[earliest]) + 1, move, end - earliest)
  }

  long_start = max(earliest, end - max_count)
  min(
    make_step(cost_of(steps[end - max_short_count]) + 1, move, max_short_count),
    make_step(cost_of(steps[long_start]) + 2, move, end - long_start),
  )
}

// Returns how much more it costs to reach a place than a byte for each cell.
inline fn excess(steps: [Step], place: Int) -> Int { cost_of(steps[place]) - place }

// This scan is only needed when the best start falls out of reach. The next best has a higher
// excess, and a write adds at most two to that, so there are only a few scans in every max_count
// cells.
fn best_write_start(steps: [Step], earliest: Int, end: Int) -> Int {
  var best = earliest
  for place in earliest..end {
    if excess(steps, place) <= excess(steps, best) { best = place }
  }

  best
}

inline fn make_step(cost: Int, move: Move, count: Int) -> Step {
  (cost * one_byte) | (Int(move) << move_shift) | (count - 1)
}

inline fn cost_of(step: Step) -> Int { step >> cost_shift }

fn move_of(step: Step) -> Move { Move.all[(step >> move_shift) & 3] }

fn count_of(step: Step) -> wire.Count { (step & (max_count - 1)) + 1 }
