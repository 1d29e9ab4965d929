// Chooses the rows that are worth copying, whole or with a few repairs.
//
// The choice rests on an estimate. A poor one can't make a stream wrong, as the stale cells are
// worked out again after each copy, or longer, as the encoder also tries going without copies.

import cpu/simd512
import ./bitmap { word_size }
import ./rows { Rank, Row, Rows, Score, Shape, one_difference }
import ./screen { Cells, Screen }
import ./survey { Survey }
import ./wire

// With fewer differences than this to beat, it's quicker to sift the rows than to sweep them.
const close_match = 10 * one_difference

// Repairing a copied row takes a jump back into it, and another out of it.
const repair_overhead = 4

pub data RowCopy { row: Size, opcode: wire.Opcode, operand: wire.Operand }

// Chooses copies for one screen. It remembers each row's best score among the new rows above, since
// that's the same whether or not the screen is cleared.
pub type Chooser { scores_above: List<Score> }

const unknown = -1

// After a clear, no old row is used, and `old` is just another name for `new`.
data Sources { old: Rows, new: Rows, uses_old: Bool, has_typing: [Bool] }

// Of a row's cells, how many are stale, and how many of those are novel, which take at least a byte
// each. `size` is a guess at the bytes that it takes to paint them.
data Estimate { stale: Int = 0, novel: Int = 0, size: Int = 0 }

pub fn Chooser.new(facts: Survey) -> Chooser {
  Chooser { scores_above: List.filled(facts.row_has_typing.size, unknown) }
}

// Returns the copies from top to bottom, and changes the stale cells of their rows to match. Old
// rows are only used if `before` is given.
//
// It gives up once it's clear that the stale cells take `to_beat` bytes, with or without copies.
pub fn Chooser.choose(
  edit self,
  before: read Screen?,
  wanted: Screen,
  facts: Survey,
  edit stale: [u64],
  to_beat: Int,
) -> List<RowCopy>? {
  (new, uses_old) = (wanted.cells(), before is not none)
  old_cells = if before is some(shown) { shown.cells() } else { new }
  with_margin(old_cells, wanted.columns, old_rows => with_margin(new, wanted.columns, new_rows => {
    sources = Sources { old: old_rows, new: new_rows, uses_old, has_typing: facts.row_has_typing }
    sources.choose(facts, edit stale, edit @scores_above, to_beat)
  }))
}

inline fn with_margin<T: Owned>(cells: Cells, columns: Size, f: fn(Rows) -> T) -> T {
  if columns >= word_size { return f(Rows { cells, columns }) }
  margin = List.filled(rows.margin(columns), u8(0))
  (characters, attributes) =
    (concat([margin, cells.characters]), concat([margin, cells.attributes]))
  f(Rows { cells: Cells { characters, attributes }, columns })
}

simd fn Sources.choose(
  self,
  facts: Survey,
  edit stale: [u64],
  edit scores_above: [Score],
  to_beat: Int,
) -> List<RowCopy>? {
  simd512.enable()
  columns = @new.columns
  size = columns * @has_typing.size
  var chosen = List<RowCopy>(), least_size = 0, next_stale = -1, last_score = rows.no_match
  rows.with_shape(columns, shape => {
    for row, has_typing in @has_typing {
      if least_size >= to_beat { break }
      start = row * columns
      if next_stale < start { next_stale = bitmap.first_in(start, size, i => stale[i]) }

      // A row with a typed cell can't be copied over.
      if next_stale >= start + columns or has_typing { continue }
      painting =
        estimate(facts, start, shape, word => bitmap.window(stale, start + word * word_size))
      least_size += painting.novel
      if painting.size <= 1 { continue }  // No copy is shorter.

      // In a scroll, each row's best source is as far away as the last one's was.
      (target, own_score) = (@new.row(row), painting.stale * one_difference)
      guess = if last_score < close_match {
        @score(last_score & 255, target, row, shape)
      } else {
        own_score
      }

      last_score = @closest(target, row, min(guess, own_score), edit scores_above[row])
      if last_score >= own_score {
        last_score = rows.no_match
        continue
      }

      rank = last_score & 255
      (row_copy, copied) = (copy_of(rank, row), @row_of(rank, row))
      var copying_size = wire.header_size(row_copy.operand + 1), repair = Estimate {}
      if last_score >= one_difference {
        repair = estimate(facts, start, shape, word => shape.differences(copied, target, word))
        copying_size += repair_overhead + repair.size
      }

      if copying_size >= painting.size { continue }
      chosen.push(row_copy)
      least_size += min(1 + repair.novel - painting.novel, 0)
      for word in 0..shape.words {
        left = shape.differences(copied, target, word)
        bitmap.set_window(edit stale, start + word * word_size, shape.cells_in(word), left)
      }
    }
  })

  if least_size >= to_beat { none } else { chosen }
}

inline fn copy_of(rank: Rank, row: Size) -> RowCopy {
  is_above = rank % 4 == 2
  opcode = if is_above { wire.Opcode.copy_row_above } else { wire.Opcode.copy_old_row }
  RowCopy {
    row,
    opcode,
    operand: if is_above { rank / 4 } else { wire.to_zigzag(source_row(rank, row) - row) },
  }
}

inline fn source_row(rank: Rank, row: Size) -> Int {
  distance = rank / 4 + 1
  if rank % 4 == 0 { row + distance } else { row - distance }
}

inline fn Sources.row_of(self, rank: Rank, row: Size) -> Row {
  (if rank % 4 == 2 { @new } else { @old }).row(source_row(rank, row))
}

inline fn Sources.score(self, rank: Rank, target: Row, row: Size, shape: Shape) -> Score {
  if @has_typing.get(source_row(rank, row)) != false { return rows.no_match }
  shape.count_differences(@row_of(rank, row), target, Int.max_value()) * one_difference + rank
}

// Returns the best score of any source, or else `to_beat`.
inline fn Sources.closest(
  self,
  target: Row,
  row: Size,
  to_beat: Score,
  edit score_above: Score,
) -> Score {
  // Only a nearer row can beat an exact match.
  reach = if to_beat < one_difference { to_beat / 4 + 1 } else { rows.reach }
  (top, bottom) = (max(row - reach, 0), min(row + reach + 1, @has_typing.size))
  var best = to_beat
  if @uses_old {
    swept = if best >= close_match { @sweep(@old, top, bottom, target, row) } else { unknown }
    best = if swept != unknown {
      min(best, swept)
    } else {
      @old.sift(top, bottom, target, row, @has_typing, best)
    }
  }

  // A new row ranks just after the old one in the same place.
  if score_above == unknown and best >= close_match {
    score_above = @sweep(@new, top, row, target, row)
  }

  if score_above != unknown { return min(best - 1, score_above) + 1 }
  @new.sift(top, row, target, row, @has_typing, best - 1) + 1
}

// The result is unknown if the best row has a typed cell.
inline fn Sources.sweep(
  self,
  grid: Rows,
  top: Size,
  bottom: Size,
  target: Row,
  row: Size,
) -> Score {
  best = grid.sweep(top, bottom, target, row)
  if @has_typing.get(source_row(best & 255, row)) == true { unknown } else { best }
}

// A cell counts toward the size if it needs a character or an attribute sent. It's charged for the
// two cells after it as well, which stand for rewriting a short gap, or for a jump and a new
// header.
inline fn estimate(
  facts: Survey,
  start: Size,
  shape: Shape,
  stale_in: fn(Size) -> u64,
) -> Estimate {
  var total = Estimate {}, previous: u64 = 0
  for word in 0..shape.words {
    in_row = bitmap.first_bits(shape.cells_in(word))
    stale = stale_in(word) & in_row
    counted = stale & bitmap.window(facts.novel, start + word * word_size)
    charged = counted | (counted <<% 1) | (counted <<% 2) | (previous >> 63) | (previous >> 62)
    total.stale += stale.count_ones()
    total.novel += counted.count_ones()
    total.size += (charged & in_row).count_ones()
    previous = counted
  }

  total
}
