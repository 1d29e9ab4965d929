// Chooses the rows that are worth copying, whole or with a few repairs.
//
// The choice rests on an estimate. A poor one can't make a stream wrong, as the stale cells are
// worked out again after each copy, or longer, as the encoder also tries going without copies.

import cpu/simd512
import ./bitmap { word_size }
import ./rows { Rank, Row, Rows, Score, Shape, one_difference }
import ./screen { Cells, Screen }
import ./survey { Block, Survey }
import ./wire

// With fewer differences than this to beat, it's quicker to sift the rows than to sweep them.
const close_match = 10 * one_difference

// Repairing a copied row takes a jump back into it, and another out of it.
const repair_overhead = 4

pub data RowCopy { row: Size, opcode: wire.Opcode, operand: wire.Operand }

// After a clear, no old row is used, and `old` is just another name for `new`.
data Sources { old: Rows, new: Rows, uses_old: Bool, has_typing: [Bool] }

// Returns the copies from top to bottom, and changes the stale cells of their rows to match. Old
// rows are only used if `before` is given.
pub fn choose(
  before: read Screen?,
  wanted: Screen,
  facts: Survey,
  edit stale: [u64],
) -> List<RowCopy> {
  (new, uses_old) = (wanted.cells(), before is not none)
  old_cells = if before is some(shown) { shown.cells() } else { new }
  with_margin(old_cells, wanted.columns, old_rows => with_margin(new, wanted.columns, new_rows => {
    sources = Sources { old: old_rows, new: new_rows, uses_old, has_typing: facts.row_has_typing }
    sources.choose(facts.blocks, edit stale)
  }))
}

inline fn with_margin<T: Owned>(cells: Cells, columns: Size, f: fn(Rows) -> T) -> T {
  if columns >= word_size { return f(Rows { cells, columns }) }
  margin = List.filled(rows.margin(columns), u8(0))
  (characters, attributes) =
    (concat([margin, cells.characters]), concat([margin, cells.attributes]))
  f(Rows { cells: Cells { characters, attributes }, columns })
}

simd fn Sources.choose(self, blocks: [Block], edit stale: [u64]) -> List<RowCopy> {
  simd512.enable()
  columns = @new.columns
  size = columns * @has_typing.size
  var chosen = List<RowCopy>(), next_stale = -1, last_score = rows.no_match
  rows.with_shape(columns, shape => {
    for row, has_typing in @has_typing {
      start = row * columns
      if next_stale < start { next_stale = bitmap.first_in(start, size, i => stale[i]) }

      // A row with a typed cell can't be copied over.
      if next_stale >= start + columns or has_typing { continue }
      (stale_count, painting_size) = estimate(
        blocks,
        start,
        shape,
        word => bitmap.window(start + word * word_size, i => stale[i]),
      )
      if painting_size <= 1 { continue }  // No copy is shorter.

      // In a scroll, each row's best source is as far away as the last one's was.
      target = @new.row(row)
      var to_beat = stale_count * one_difference
      if last_score < close_match {
        to_beat = min(to_beat, @score(last_score & 255, target, row, shape))
      }

      last_score = @closest(target, row, to_beat)
      if last_score >= stale_count * one_difference {
        last_score = rows.no_match
        continue
      }

      rank = last_score & 255
      (row_copy, copied) = (copy_of(rank, row), @row_of(rank, row))
      var copying_size = wire.header_size(row_copy.operand + 1)
      if last_score >= one_difference {
        copying_size += repair_overhead
          + estimate(blocks, start, shape, word => { shape.differences(copied, target, word) }).1
      }

      if copying_size >= painting_size { continue }
      chosen.push(row_copy)
      for word in 0..shape.words {
        left = shape.differences(copied, target, word)
        bitmap.set_window(edit stale, start + word * word_size, shape.cells_in(word), left)
      }
    }
  })

  chosen
}

inline fn copy_of(rank: Rank, row: Size) -> RowCopy {
  is_above = rank % 4 == 2
  opcode = if is_above { wire.Opcode.copy_row_above } else { wire.Opcode.copy_old_row }
  RowCopy {
    row,
    opcode,
    operand: if is_above { rank / 4 } else { wire.to_zigzag(source_row(rank, row) - row) },
  }
}

inline fn source_row(rank: Rank, row: Size) -> Int {
  distance = rank / 4 + 1
  if rank % 4 == 0 { row + distance } else { row - distance }
}

inline fn Sources.row_of(self, rank: Rank, row: Size) -> Row {
  (if rank % 4 == 2 { @new } else { @old }).row(source_row(rank, row))
}

inline fn Sources.score(self, rank: Rank, target: Row, row: Size, shape: Shape) -> Score {
  if @has_typing.get(source_row(rank, row)) != false { return rows.no_match }
  shape.count_differences(@row_of(rank, row), target, Int.max_value()) * one_difference + rank
}

// Returns the best score of any source, or else `to_beat`.
inline fn Sources.closest(self, target: Row, row: Size, to_beat: Score) -> Score {
  // Only a nearer row can beat an exact match.
  reach = if to_beat < one_difference { to_beat / 4 + 1 } else { rows.reach }
  (top, bottom) = (max(row - reach, 0), min(row + reach + 1, @has_typing.size))
  var best = to_beat
  if @uses_old { best = @closest_of(@old, top, bottom, target, row, best) }

  // A new row ranks just after the old one in the same place.
  @closest_of(@new, top, row, target, row, best - 1) + 1
}

inline fn Sources.closest_of(
  self,
  grid: Rows,
  top: Size,
  bottom: Size,
  target: Row,
  row: Size,
  to_beat: Score,
) -> Score {
  if to_beat >= close_match {
    best = grid.sweep(top, bottom, target, row)
    if best >= to_beat { return to_beat }
    if not @has_typing[source_row(best & 255, row)] { return best }
  }

  grid.sift(top, bottom, target, row, @has_typing, to_beat)
}

// Returns how many of a row's cells are stale, and a guess at the bytes that it takes to paint
// them. A cell counts if it needs a character or an attribute sent. It's charged for the two cells
// after it as well, which stand for rewriting a short gap, or for a jump and a new header.
inline fn estimate(
  blocks: [Block],
  start: Size,
  shape: Shape,
  stale_in: fn(Size) -> u64,
) -> (Int, Int) {
  var stale_count = 0, size = 0, previous: u64 = 0
  for word in 0..shape.words {
    in_row = bitmap.first_bits(shape.cells_in(word))
    stale = stale_in(word) & in_row
    counted = stale & bitmap.window(start + word * word_size, i => blocks[i].novel)
    charged = counted | (counted <<% 1) | (counted <<% 2) | (previous >> 63) | (previous >> 62)
    stale_count += stale.count_ones()
    size += (charged & in_row).count_ones()
    previous = counted
  }

  (stale_count, size)
}
