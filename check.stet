// Checks a stream before it's sent, by playing it on the terminal's own decoder.

import ./bitmap { word_size }
import ./cell_set { CellSet }
import ./fallback
import ./promises
import ./request { Change, Goal }
import ./screen { Screen }
import ./survey
import ./terminal

// Returns the encoder's stream, given what the check said of it. One that's wrong or too long is
// replaced by the fallback's.
pub fn vetted(take stream: List<u8>, is_right: Bool, goal: Goal) -> List<u8> {
  claim (is_right and result == stream) or goal.is_repainted_by(result)
  spec full_size = goal.full_repaint_size()
  claim result.size == if is_right { min(stream.size, full_size) } else { full_size }

  if is_right { fallback.or_shorter(stream, goal) } else { fallback.repaint(goal) }
}

// If a stream leaves an unknown cell's contents anywhere, it can't be right for two old screens
// that differ in every such cell.
pub fn is_right_update(stream: [u8], change: Change, allow_blocks: Bool) -> Bool {
  claim if result { change.is_made_by(stream, allow_blocks) }

  if not reaches(stream, change.before, change.goal, allow_blocks) { return false }
  unknown = change.unknown else return true
  reaches(stream, garble(change.before, unknown), change.goal, allow_blocks)
}

// Returns a screen like this one, but with another character in each unknown cell.
fn garble(shown: Screen, unknown: CellSet) -> Screen {
  require shown.cell_count() == unknown.cell_count
  claim result.columns == shown.columns and result.cell_count() == shown.cell_count()
  claim every cell in 0..shown.cell_count() {
    not unknown.list()[cell] or result.characters[cell] != shown.characters[cell]
  }

  unknown.paint(shown, cell => (~shown.characters[cell], 0))
}

// A cell that a stream doesn't paint keeps a character of the background. That can't pass for the
// wanted one if the screen has no such character, or on two different backgrounds.
pub fn is_right_repaint(stream: [u8], goal: Goal) -> Bool {
  claim if result { goal.is_repainted_by(stream) }

  reaches(stream, goal.wanted.filled_with(0), goal, allow_blocks: false)
    and (not goal.wanted.characters.has(0)
      or reaches(stream, goal.wanted.filled_with(1), goal, allow_blocks: false))
}

// Whether a stream reaches the goal on a terminal that shows `before`.
fn reaches(stream: [u8], before: Screen, goal: Goal, allow_blocks: Bool) -> Bool {
  require before.columns == goal.wanted.columns, before.cell_count() == goal.wanted.cell_count()
  claim if result {
    promises.updates(
      stream,
      before,
      goal.wanted,
      goal.typed.list(),
      goal.leave_cursor,
      allow_blocks,
    )
  }

  Goal { wanted, typed, leave_cursor } = goal
  played = terminal.play(before, stream, typed) catch _ { return false }
  played.leaves_cursor == leave_cursor
    and (allow_blocks or not played.has_block)
    and (leave_cursor or played.shown.cursor_index == wanted.cursor_index)
    and agree(played.shown, wanted, typed)
}

// Whether two screens have the same cells, apart from typed ones.
simd fn agree(a: Screen, b: Screen, typed: CellSet) -> Bool {
  require a.cell_count() == b.cell_count() == typed.cell_count
  claim if result {
    every cell in 0..a.cell_count() { agree_at(a, b, typed.list(), cell) }
  }

  whole_words = a.cell_count() / word_size
  for index in 0..whole_words {
    invariant every cell in 0..index * word_size { agree_at(a, b, typed.list(), cell) }

    differing = survey.differences(a.cells(), b.cells(), index * word_size)
    if differing & ~typed.words[index] != 0 { return false }
  }

  (start, count) = (whole_words * word_size, a.cell_count() % word_size)
  differing = survey.few_differences(a.cells(), b.cells(), start, count)
  differing & ~typed.words[whole_words] == 0
}

spec fn agree_at(a: Screen, b: Screen, typed: [Bool], cell: Int) -> Bool {
  typed.get(cell) == true
    or (a.characters.get(cell) == b.characters.get(cell)
      and a.attributes.get(cell) == b.attributes.get(cell))
}
