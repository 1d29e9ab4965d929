// Compares rows a vector at a time, and scores one as a source for copying to another.

import masks
import ./bitmap { word_size }
import ./screen { Cells, Extent, Screen }
import ./survey

// A screen's grids, in which each row can be read as whole vectors. A row's last vector is the 64
// cells that end where it does. So if it's narrower than that, the grids begin with a margin.
pub data Rows { cells: Cells, columns: Extent, count: Extent }
  where cells.characters.size == count * columns + max(word_size - columns, 0)

// A row, and any cells before it that fill out a vector.
pub type Row = Cells where it.characters.size >= word_size

// Where one of a row's vectors starts, and how many of its first cells aren't in its word.
pub data Word { start: Size, skipped: masks.Lane64 }

// Sources are looked for this many rows away, which covers any usual screen, and keeps the time
// for a very tall one in proportion to its size.
pub const reach = 64

// Of two sources that differ by as many cells, the one with the lower rank is used. That's the
// nearer, as its order is shorter, and then the old row below, the old row above and the new row.
pub type Rank = Int where 0 <= it < 4 * reach

// How many cells differ, and then the source's rank. They're packed so that `min` picks the better.
pub type Score = Int

pub const one_difference: Score = 4 * reach

// A row's own old contents have no rank, and are never a source.
pub fn rank_of(rows_down: Int, is_new: Bool) -> Int {
  require -reach <= rows_down <= reach

  max(rows_down.abs() - 1, 0) * 4 + Int(rows_down < 0) + Int(is_new)
}

pub inline fn rows_down(rank: Rank) -> Int {
  if rank % 4 == 0 { rank / 4 + 1 } else { -1 - rank / 4 }
}

pub inline fn is_new(rank: Rank) -> Bool { rank % 4 == 2 }

pub inline fn margin(columns: Extent) -> Size { max(word_size - columns, 0) }

pub inline fn with_rows<E>(shown: Screen, f: fn(Rows) fails E) fails E {
  (columns, count) = (shown.columns, shown.rows())
  if columns >= word_size { return f(Rows { cells: shown.cells(), columns, count }) }
  var characters = List.filled(margin(columns) + shown.cell_count(), u8(0))
  var attributes = List.filled(margin(columns) + shown.cell_count(), u8(0))
  characters[margin(columns)..].copy_from(shown.characters)
  attributes[margin(columns)..].copy_from(shown.attributes)
  f(Rows { cells: Cells { characters, attributes }, columns, count })
}

pub inline fn Rows.row(self, row: Int) -> Row {
  require 0 <= row < @count
  claim result.characters.size == max(@columns, word_size)

  start = row * @columns
  @cells.part(start, start + max(@columns, word_size))
}

// Returns the word that begins at a column.
pub inline fn word_at(column: Size, columns: Extent) -> Word {
  require column < columns

  Word {
    start: min(column, max(columns - word_size, 0)),
    skipped: max(column + word_size - columns, 0),
  }
}

// Returns a bit for each of a word's cells that differs.
pub inline fn differences(a: Row, b: Row, word: Word) -> u64 {
  require word.start + word_size <= min(a.characters.size, b.characters.size)

  survey.differences(a, b, word.start) >> word.skipped
}

// Returns the best score of the rows in top..bottom that have no typed cell, as sources for row
// number `row`, or else `to_beat`. If that's low, most are ruled out by their first characters.
pub simd fn Rows.sift(
  self,
  are_new: Bool,
  top: Size,
  bottom: Size,
  target: Row,
  row: Size,
  has_typing: [Bool],
  to_beat: Score,
) -> Score {
  require row - reach <= top <= bottom <= min(row + reach + 1, @count), has_typing.size == @count
  require target.characters.size == max(@columns, word_size)
  claim min(to_beat, 0) <= result <= to_beat

  var best = to_beat, start = top * @columns
  end = bottom * @columns
  while start < end {
    decreases end + @columns - start

    start = next_glance(
      @cells.characters[..end + margin(@columns)],
      @columns,
      start,
      target.characters,
      best / one_difference,
    )
    if start >= end { break }
    source = start / @columns
    if not has_typing[source] and source != row {
      var count = 0
      for column in 0..@columns by word_size {
        count += differences(@row(source), target, word_at(column, @columns)).count_ones()
      }

      best = min(best, count * one_difference + rank_of(source - row, are_new))
    }

    start += @columns
  }

  best
}

// Returns the start of the next row whose first vector has no more than `most` characters that
// differ, or else a place past the last row.
simd fn next_glance(characters: [u8], columns: Extent, from: Size, target: [u8], most: Int) -> Int {
  require target.size >= word_size
  claim result >= from

  (wanted, skipped) = (survey.load(target, 0), margin(columns))
  var start: Int = from
  while start + word_size <= characters.size {
    glance = masks.bitmask_x64(k => characters[start + k] != wanted[k]) >> skipped
    if glance.count_ones() <= most { break }
    start += columns
  }

  start
}
