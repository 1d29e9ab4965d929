// Chooses the rows that are worth copying, whole or with a few repairs.
//
// The choice rests on an estimate. A poor one can't make a stream wrong, as the marks say what each
// copy leaves stale, or longer, as the encoder also tries going without copies.

import ./comparison { Mark }
import ./screen { Cells, Screen, space }
import ./wire

// Sources are looked for this many rows away, which covers any usual screen, and keeps the time
// for a very tall one in proportion to its size.
const search_reach = 64

// Repairing a copied row takes a jump back into it, and another out of it.
const repair_overhead = 4

// Rows are compared this many cells at a time, which is one vector.
const block_size = 16

// Each case says how far away the row is, as the copy orders do.
pub type Source = old_row(wire.RowOffset) | row_above(wire.Count)

pub data RowCopy { row: Size, source: Source }

type Match { source: Source, cells: Cells }

pub fn Source.order(self) -> wire.Order {
  match self {
    :old_row(rows_down) => :copy_old_row(rows_down)
    :row_above(rows_up) => :copy_row_above(rows_up)
  }
}

fn Source.order_size(self) -> Int {
  match self {
    :old_row(rows_down) => wire.header_size(wire.to_zigzag(rows_down) + 1)
    :row_above(rows_up) => wire.header_size(rows_up)
  }
}

// Returns the copies from top to bottom, and changes the marks of their rows to match. Old rows are
// only used if `before` is given.
pub simd fn choose(before: read Screen?, wanted: Screen, edit marks: [Mark]) -> List<RowCopy> {
  require marks.size == wanted.cell_count()

  // A row with a typed cell can't be copied over. Nor can it be copied, as its contents are
  // unknown.
  is_usable = marks.chunks(wanted.columns).map(row_marks => not row_marks.has(:typed))
  var chosen = List<RowCopy>(), marks_after_copy = List.filled(wanted.columns, Mark.correct)
  for row in 0..wanted.rows() {
    if not is_usable[row] { continue }
    (start, end) = (row * wanted.columns, (row + 1) * wanted.columns)
    stale_count = marks[start..end].count(mark => mark == :stale)
    if stale_count == 0 { continue }
    painting_size = estimate_size(wanted, start, marks[start..end])
    if painting_size <= 1 { continue }  // No copy is shorter.

    closest = closest_row(before, wanted, is_usable, row, stale_count) else continue
    comparison.compare(closest.cells, wanted.row(row), edit marks_after_copy)
    var copying_size = closest.source.order_size()
    if marks_after_copy.has(:stale) {
      copying_size += repair_overhead + estimate_size(wanted, start, marks_after_copy)
    }

    if copying_size < painting_size {
      chosen.push(RowCopy { row, source: closest.source })
      marks[start..end].copy_from(marks_after_copy)
    }
  }

  chosen
}

// Returns the source that differs least from a wanted row, if any differs by less than `to_beat`.
// Nearer rows are tried first, as their orders are shorter.
simd fn closest_row(
  before: read Screen?,
  wanted: Screen,
  is_usable: [Bool],
  row: Size,
  to_beat: Int,
) -> Match? {
  target = wanted.row(row)
  var closest: Match? = none, fewest = to_beat
  for distance in 1..=min(search_reach, max(row, is_usable.size - 1 - row)) {
    for source in [Source.old_row(distance), :old_row(-distance), :row_above(distance)] {
      cells = source_cells(before, wanted, is_usable, row, source) else continue
      count = count_differences(cells, target, fewest)
      if count < fewest { (closest, fewest) = (Match { source, cells }, count) }
      if count == 0 { return closest }
    }
  }

  closest
}

// Returns what a copy would put in a row. The rows above it have been painted by then.
inline fn source_cells(
  before: read Screen?,
  wanted: Screen,
  is_usable: [Bool],
  row: Size,
  source: Source,
) -> Cells? {
  match source {
    :old_row(rows_down) if is_usable.get(row + rows_down) == true =>
      (try before).row(row + rows_down)
    :row_above(rows_up) if is_usable.get(row - rows_up) == true => wanted.row(row - rows_up)
    else => none
  }
}

// Counts the cells that differ, but may stop once it has found `enough`.
inline fn count_differences(a: Cells, b: Cells, enough: Int) -> Int {
  require a.characters.size == b.characters.size

  var count = 0, start: Size = 0
  while start + block_size <= a.characters.size {
    var block_count: u8 = 0
    for k in 0..block_size { block_count += u8(comparison.differs(a, b, start + k)) }
    count += block_count
    if count >= enough { return count }
    start += block_size
  }

  for cell in start..a.characters.size { count += Int(comparison.differs(a, b, cell)) }
  count
}

// Guesses the bytes that it takes to paint the stale cells among those that begin at `start`. A
// cell counts if it needs a character or an attribute sent. It's charged for the two cells after it
// as well, which stand for rewriting a short gap, or for a jump and a new header.
fn estimate_size(wanted: Screen, start: Size, marks: [Mark]) -> Int {
  cells = wanted.cells().part(start, start + marks.size)
  var previous = (space, u8(0))
  if start > 0 {
    previous = (wanted.characters[start - 1], wanted.attributes[start - 1])
  }

  // last_three has a bit for each of those cells that counted.
  var size = 0, last_three = 0
  for column, mark in marks {
    (character, attribute) = (cells.characters[column], cells.attributes[column])
    is_new = ((character != space) & (character != previous.0)) | (attribute != previous.1)
    last_three = (last_three * 2 + Int(is_new & (mark == :stale))) & 0b111
    size += Int(last_three != 0)
    previous = (character, attribute)
  }

  size
}
