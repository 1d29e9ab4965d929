// Chooses the rows that are worth copying, whole or with a few repairs.
//
// The choice rests on an estimate. A poor one can't make a stream wrong, as the marks say what each
// copy leaves stale, or longer, as the encoder also tries going without copies.

import ./comparison { Mark }
import ./screen { Cells, Screen, space }
import ./wire

// Sources are looked for this many rows away, which covers any usual screen, and keeps the time
// for a very tall one in proportion to its size.
const search_reach = 64

// Repairing a copied row takes a jump back into it, and another out of it.
const repair_overhead = 4

// Each case says how far away the row is, as the copy orders do.
pub type Source = old_row(wire.RowOffset) | row_above(wire.Count)

pub data RowCopy { row: Size, source: Source }

type Match { source: Source, cells: Cells }

pub fn Source.order(self) -> wire.Order {
  match self {
    :old_row(rows_down) => :copy_old_row(rows_down)
    :row_above(rows_up) => :copy_row_above(rows_up)
  }
}

fn Source.order_size(self) -> Int {
  match self {
    :old_row(rows_down) => wire.header_size(wire.to_zigzag(rows_down) + 1)
    :row_above(rows_up) => wire.header_size(rows_up)
  }
}

// Returns the copies from top to bottom, and changes the marks of their rows to match. Old rows are
// only used if `before` is given.
pub fn choose(before: read Screen?, wanted: Screen, edit marks: [Mark]) -> List<RowCopy> {
  require marks.size == wanted.cell_count()

  // A row with a typed cell can't be copied over. Nor can it be copied, as its contents are
  // unknown.
  is_usable = marks.chunks(wanted.columns).map(row_marks => not row_marks.has(:typed))
  var chosen = List<RowCopy>(), marks_after_copy = List.filled(wanted.columns, Mark.correct)
  for row in 0..wanted.rows() {
    if not is_usable[row] { continue }
    (start, end) = (row * wanted.columns, (row + 1) * wanted.columns)
    painting_size = estimate_size(wanted, start, marks[start..end])
    if painting_size == 0 { continue }

    stale_count = marks[start..end].count(mark => mark == :stale)
    closest = closest_row(before, wanted, is_usable, row, stale_count) else continue
    comparison.compare(closest.cells, wanted.row(row), edit marks_after_copy)
    var copying_size = closest.source.order_size()
    if marks_after_copy.has(:stale) {
      copying_size += repair_overhead + estimate_size(wanted, start, marks_after_copy)
    }

    if copying_size < painting_size {
      chosen.push(RowCopy { row, source: closest.source })
      marks[start..end].copy_from(marks_after_copy)
    }
  }

  chosen
}

// Returns the source that differs least from a wanted row, if any differs by less than `to_beat`.
// Nearer rows are tried first, as their orders are shorter.
fn closest_row(
  before: read Screen?,
  wanted: Screen,
  is_usable: [Bool],
  row: Size,
  to_beat: Int,
) -> Match? {
  target = wanted.row(row)
  var closest: Match? = none, fewest = to_beat
  for distance in 1..=min(search_reach, max(row, is_usable.size - 1 - row)) {
    for source in [Source.old_row(distance), :old_row(-distance), :row_above(distance)] {
      cells = source_cells(before, wanted, is_usable, row, source) else continue
      count = count_differences(cells, target)
      if count < fewest { (closest, fewest) = (Match { source, cells }, count) }
      if count == 0 { return closest }
    }
  }

  closest
}

// Returns what a copy would put in a row. The rows above it have been painted by then.
inline fn source_cells(
  before: read Screen?,
  wanted: Screen,
  is_usable: [Bool],
  row: Size,
  source: Source,
) -> Cells? {
  match source {
    :old_row(rows_down) if is_usable.get(row + rows_down) == true =>
      (try before).row(row + rows_down)
    :row_above(rows_up) if is_usable.get(row - rows_up) == true => wanted.row(row - rows_up)
    else => none
  }
}

inline fn count_differences(a: Cells, b: Cells) -> Int {
  require a.characters.size == b.characters.size

  var count = 0
  for cell in 0..a.characters.size {
    count += Int(
      (a.characters[cell] != b.characters[cell]) | (a.attributes[cell] != b.attributes[cell])
    )
  }

  count
}

// Guesses the bytes that it takes to paint the stale cells among those that begin at `start`. A
// cell counts if it needs a character or an attribute sent. It costs a byte, and up to two more to
// get there from the last one, by rewriting the gap or by a jump and a new header.
fn estimate_size(wanted: Screen, start: Size, marks: [Mark]) -> Int {
  var size = 0, last_counted = -3
  for column, mark in marks {
    if mark != :stale { continue }
    cell = start + column
    character = wanted.characters[cell]
    if cell == 0
        or (character != space and character != wanted.characters[cell - 1])
        or wanted.attributes[cell] != wanted.attributes[cell - 1] {
      size += min(column - last_counted, 3)
      last_counted = column
    }
  }

  size
}
