// Checks a stream before it's sent, by playing it on the terminal's own decoder.

import ./bitmap { word_size }
import ./cell_set { CellSet, list_of }
import ./fallback
import ./promises
import ./screen { Screen }
import ./survey
import ./terminal

// Returns the encoder's stream if it keeps every promise, and otherwise the fallback's.
pub fn vetted_update(
  take stream: List<u8>,
  before: Screen,
  wanted: Screen,
  typed: CellSet,
  leave_cursor: Bool,
  unknown: read CellSet? = none,
) -> List<u8> {
  require before.columns == wanted.columns
  require before.cell_count() == wanted.cell_count() == typed.cell_count
  require if unknown is some(set) { set.cell_count == typed.cell_count }
  claim promises.updates(result, before, wanted, typed.list(), leave_cursor, allow_blocks: false)
  claim promises.mends(result, wanted, typed.list(), list_of(unknown))
  spec full_size = promises.full_repaint_size(wanted, typed.list(), leave_cursor)
  claim min(stream.size, full_size) <= result.size <= full_size

  if not mends(stream, before, wanted, typed, leave_cursor, allow_blocks: false, unknown) {
    return fallback.repaint(wanted, typed, leave_cursor)
  }

  fallback.or_shorter(stream, wanted, typed, leave_cursor)
}

// The same for a stream that copies blocks, except that a wrong one gives none.
pub fn vetted_blocks(
  take stream: List<u8>,
  before: Screen,
  wanted: Screen,
  typed: CellSet,
  leave_cursor: Bool,
  unknown: read CellSet? = none,
) -> List<u8>? {
  require before.columns == wanted.columns
  require before.cell_count() == wanted.cell_count() == typed.cell_count
  require if unknown is some(set) { set.cell_count == typed.cell_count }
  claim if result is some(vetted) {
    promises.updates(vetted, before, wanted, typed.list(), leave_cursor, allow_blocks: true)
      and promises.mends(vetted, wanted, typed.list(), list_of(unknown))
      and vetted.size
        == min(stream.size, promises.full_repaint_size(wanted, typed.list(), leave_cursor))
  }

  if not mends(stream, before, wanted, typed, leave_cursor, allow_blocks: true, unknown) {
    return none
  }

  fallback.or_shorter(stream, wanted, typed, leave_cursor)
}

pub fn vetted_repaint(
  take stream: List<u8>,
  wanted: Screen,
  typed: CellSet,
  leave_cursor: Bool,
) -> List<u8> {
  require wanted.cell_count() == typed.cell_count
  claim promises.repaints(result, wanted, typed.list(), leave_cursor)
  claim result.size <= promises.full_repaint_size(wanted, typed.list(), leave_cursor)

  if not repaints(stream, wanted, typed, leave_cursor) {
    return fallback.repaint(wanted, typed, leave_cursor)
  }

  fallback.or_shorter(stream, wanted, typed, leave_cursor)
}

// If a stream leaves an unknown cell's contents anywhere, it can't be right for two old screens
// that differ in every such cell.
fn mends(
  stream: [u8],
  before: Screen,
  wanted: Screen,
  typed: CellSet,
  leave_cursor: Bool,
  allow_blocks: Bool,
  unknown: read CellSet?,
) -> Bool {
  require before.columns == wanted.columns
  require before.cell_count() == wanted.cell_count() == typed.cell_count
  require if unknown is some(set) { set.cell_count == typed.cell_count }
  claim if result {
    promises.updates(stream, before, wanted, typed.list(), leave_cursor, allow_blocks)
      and promises.mends(stream, wanted, typed.list(), list_of(unknown))
  }

  if not updates(stream, before, wanted, typed, leave_cursor, allow_blocks) { return false }
  garbled = garble(before, unknown else return true)
  updates(stream, garbled, wanted, typed, leave_cursor, allow_blocks)
}

// Returns a screen like this one, but with another character in each unknown cell.
fn garble(shown: Screen, unknown: CellSet) -> Screen {
  require shown.cell_count() == unknown.cell_count
  claim result.columns == shown.columns and result.cell_count() == shown.cell_count()
  claim every cell in 0..shown.cell_count() {
    not unknown.list()[cell] or result.characters[cell] != shown.characters[cell]
  }

  unknown.paint(shown, cell => (~shown.characters[cell], 0))
}

fn updates(
  stream: [u8],
  before: Screen,
  wanted: Screen,
  typed: CellSet,
  leave_cursor: Bool,
  allow_blocks: Bool,
) -> Bool {
  require before.columns == wanted.columns
  require before.cell_count() == wanted.cell_count() == typed.cell_count
  claim if result {
    promises.updates(stream, before, wanted, typed.list(), leave_cursor, allow_blocks)
  }

  played = terminal.play(before, stream, typed) catch _ { return false }
  played.leaves_cursor == leave_cursor
    and (allow_blocks or not played.has_block)
    and (leave_cursor or played.shown.cursor_index == wanted.cursor_index)
    and agree(played.shown, wanted, typed)
}

// A cell that a stream doesn't paint keeps a character of the background. That can't pass for the
// wanted one if the screen has no such character, or on two different backgrounds.
fn repaints(stream: [u8], wanted: Screen, typed: CellSet, leave_cursor: Bool) -> Bool {
  require wanted.cell_count() == typed.cell_count
  claim if result {
    promises.repaints(stream, wanted, typed.list(), leave_cursor)
  }

  updates(stream, wanted.filled_with(0), wanted, typed, leave_cursor, allow_blocks: false)
    and (not wanted.characters.has(0)
      or updates(stream, wanted.filled_with(1), wanted, typed, leave_cursor, allow_blocks: false))
}

// Whether two screens have the same cells, apart from typed ones.
simd fn agree(a: Screen, b: Screen, typed: CellSet) -> Bool {
  require a.cell_count() == b.cell_count() == typed.cell_count
  claim if result {
    every cell in 0..a.cell_count() { agree_at(a, b, typed.list(), cell) }
  }

  whole_words = a.cell_count() / word_size
  for index in 0..whole_words {
    invariant every cell in 0..index * word_size { agree_at(a, b, typed.list(), cell) }

    differing = survey.differences(a.cells(), b.cells(), index * word_size)
    if differing & ~typed.words[index] != 0 { return false }
  }

  (start, count) = (whole_words * word_size, a.cell_count() % word_size)
  differing = survey.few_differences(a.cells(), b.cells(), start, count)
  differing & ~typed.words[whole_words] == 0
}

spec fn agree_at(a: Screen, b: Screen, typed: [Bool], cell: Int) -> Bool {
  typed.get(cell) == true
    or (a.characters.get(cell) == b.characters.get(cell)
      and a.attributes.get(cell) == b.attributes.get(cell))
}
