// Clears and repaints a screen with no cleverness. It's what is sent if the encoder ever goes
// wrong.

part proofs/fallback

import ./cell_set { CellSet }
import ./effect { Effect, Outcome }
import ./promises { size_from_clearing, size_from_writing }
import ./request { Goal }
import ./screen { Screen }
import ./wire { Order, max_count }

// A stream, and the state that it leaves a terminal in.
type Writer {
  stream: List<u8> = [],
  cursor: Size = 0,
  attribute: u8 = 0,
  so_far: ProofOnly<Effect>,
}

pub fn repaint(goal: Goal) -> List<u8> {
  claim goal.is_repainted_by(result)
  claim result.size == goal.full_repaint_size()

  Goal { wanted, typed, leave_cursor } = goal
  var writer = Writer { so_far: proof_only(effect.at_start(wanted)) }
  writer.clear(wanted, typed, leave_cursor)
  writer.paint(wanted, typed, leave_cursor)
  writer.stream
}

// Returns a stream, or else the fallback's if that's shorter.
pub fn or_shorter(take stream: List<u8>, goal: Goal) -> List<u8> {
  claim result == stream or goal.is_repainted_by(result)
  claim result.size == min(stream.size, goal.full_repaint_size())

  // Nearly every stream has fewer bytes than the screen has cells.
  proof clearing_takes(goal.wanted, goal.typed.list(), goal.leave_cursor, 0, 0)
  if stream.size <= goal.typed.count_outside() { return stream }
  full = repaint(goal)
  if stream.size <= full.size { stream } else { full }
}

fn Writer.clear(edit self, wanted: Screen, typed: CellSet, _leave_cursor: Bool) {
  require typed.cell_count == wanted.cell_count()
  proved require @has_painted(wanted, typed.list(), 0) and @attribute == 0
  claim @has_painted(wanted, typed.list(), 0) and @attribute == 0
  claim @so_far.leaves_cursor == (old @so_far).leaves_cursor
  spec total =
    old @stream.size + size_from_clearing(wanted, typed.list(), _leave_cursor, 0, old @cursor)
  claim @stream.size + size_from_writing(wanted, typed.list(), _leave_cursor, 0, @cursor, 0)
    == total

  var done: Size = 0
  loop {
    // Clearing only has to spare the typed cells, since the rest are all painted afterward.
    invariant @has_painted(wanted, typed.list(), 0)
    invariant @stream.size + size_from_clearing(wanted, typed.list(), _leave_cursor, done, @cursor)
      == total
    decreases typed.cell_count - done

    start = typed.next_outside(done)
    proof clearing_skips(wanted, typed.list(), _leave_cursor, done, start, @cursor)
    if start == typed.cell_count { return }
    end = typed.first_in(start, min(start + max_count, typed.cell_count))
    proof stretch_ends([], typed.list(), start, start + 1, end)
    @jump_to(start, wanted)
    @put(:erase(end - start), wanted)
    done = end
  }
}

fn Writer.paint(edit self, wanted: Screen, typed: CellSet, leave_cursor: Bool) {
  require typed.cell_count == wanted.cell_count()
  proved require @has_painted(wanted, typed.list(), 0) and not @so_far.leaves_cursor
  claim @has_painted(wanted, typed.list(), typed.cell_count)
  claim promises.ends_as_asked(@so_far, wanted, leave_cursor)
  spec total = old @stream.size
    + size_from_writing(wanted, typed.list(), leave_cursor, 0, old @cursor, old @attribute)
  claim @stream.size == total

  var done: Size = 0
  loop {
    invariant @has_painted(wanted, typed.list(), done) and done <= typed.cell_count
    invariant @stream.size
        + size_from_writing(wanted, typed.list(), leave_cursor, done, @cursor, @attribute)
      == total
    decreases typed.cell_count - done

    start = typed.next_outside(done)
    proof writing_skips(wanted, typed.list(), leave_cursor, done, start, @cursor, @attribute)
    if start == typed.cell_count { break }
    end = write_end(wanted, typed, start)
    @jump_to(start, wanted)
    attribute = wanted.attributes[start]
    if attribute != @attribute { @put(:set_attribute(attribute), wanted) }
    @put(:write(wanted.characters[start..end]), wanted)
    done = end
  }

  if leave_cursor { @put(:leave_cursor, wanted) } else { @jump_to(wanted.cursor_index, wanted) }
}

inline fn write_end(wanted: Screen, typed: CellSet, start: Size) -> Size {
  require start < typed.cell_count == wanted.cell_count()
  proved require not typed.list()[start]
  claim start < result <= min(start + max_count, typed.cell_count)
  claim every cell in start..result {
    not typed.list()[cell] and wanted.attributes[cell] == wanted.attributes[start]
  }

  claim result == promises.stretch_end(wanted.attributes, typed.list(), start, start + 1)

  var end = start + 1
  while end < min(start + max_count, typed.cell_count)
      and wanted.attributes[end] == wanted.attributes[start]
      and not typed.has(end) {
    end += 1
  }

  end
}

fn Writer.jump_to(edit self, goal: Size, shape: Screen) {
  require goal <= shape.cell_count()
  proved require @is_obeyed(shape)
  claim @is_obeyed(shape) and @so_far.cells == (old @so_far).cells
  claim @cursor == goal and @attribute == old @attribute
  claim @so_far.leaves_cursor == (old @so_far).leaves_cursor
  claim @stream.size == old @stream.size + promises.jump_size(old @cursor, goal)

  while @cursor != goal {
    invariant @stream.size + promises.jump_size(@cursor, goal)
      == old @stream.size + promises.jump_size(old @cursor, goal)
    decreases max(goal - @cursor, @cursor - goal)

    count = min(max(goal - @cursor, @cursor - goal), max_count)
    if @cursor < goal { @put(:jump_forward(count), shape) } else { @put(:jump_back(count), shape) }
  }
}

inline fn Writer.put(edit self, order: Order, _shape: Screen) {
  proved require @is_obeyed(_shape) and meaning(order, @so_far) is :obeyed(_)
  claim @is_obeyed(_shape) and meaning(order, old @so_far) == :obeyed(@so_far)

  spec earlier = @stream
  wire.put(edit @stream, order)
  proof reads_back(earlier, order, @stream, @so_far)
  proof more_is_obeyed_later(earlier, @stream, effect.at_start(_shape), @so_far)
  @so_far = proof_only(if meaning(order, @so_far) is :obeyed(next) { next } else { @so_far })
  match order {
    :jump_forward(count) | :erase(count) => @cursor += count
    :jump_back(count) => @cursor -= count
    :write(characters) => @cursor += characters.size
    :set_attribute(attribute) => @attribute = attribute
    :leave_cursor => {}
    :repeat(_, _) | :copy_old_row(_) | :copy_row_above(_) | :copy_block(_) => never
  }
}
