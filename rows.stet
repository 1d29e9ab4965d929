// Compares rows a vector at a time, and finds the one that's most like another.

import arrays
import masks
import cpu/simd512
import ./bitmap { WordCells, word_size }
import ./screen { Cells, Extent }
import ./survey

// A screen's grids, in which each row can be read as whole vectors. A row's last vector is the
// cells that end where it does. So if it's narrower than a word, the grids begin with a margin.
pub data Rows { cells: Cells, columns: Extent }

// A row, and any cells before it that fill out a word.
pub type Row = Cells where it.characters.size >= word_size

// How a row divides into words. A short last word has no more cells than fit in a small vector.
pub data Shape { columns: Extent, words: Size, is_last_short: Bool }

const short_size = 16

// Of two sources that differ by as many cells, the one with the lower rank is used. That's the
// nearer, as its order is shorter, and then the old row below, the old row above and the new row.
pub type Rank = Int where 0 <= it < 256

// How many cells differ, and then the source's rank. They're packed so that `min` picks the better.
pub type Score = Int

pub const one_difference: Score = 256
pub const no_match: Score = Int.max_value()

// Sources are looked for this many rows away, which covers any usual screen, and keeps the time
// for a very tall one in proportion to its size.
pub const reach = 64

// The ranks of the rows from `reach` above to `reach` below. A row is no better than itself.
const ranks: [u8; 2 * reach + 1] = arrays.filled_by(i => {
  u8(if i < reach { (reach - 1 - i) * 4 + 1 } else { max(i - reach - 1, 0) * 4 })
})

pub fn margin(columns: Extent) -> Size { max(word_size - columns, 0) }

pub inline fn Rows.row(self, row: Int) -> Row {
  start = row * @columns
  @cells.part(start, start + max(@columns, word_size))
}

// Calls `f` with a row's shape. Those of the standard widths, 80 and 132, are literals, so that `f`
// gets a copy for each with its loops unrolled.
pub inline fn with_shape<T>(columns: Extent, f: fn(Shape) -> T) -> T {
  if word_size < columns <= word_size + short_size {
    f(Shape { columns, words: 2, is_last_short: true })
  } else if 2 * word_size < columns <= 2 * word_size + short_size {
    f(Shape { columns, words: 3, is_last_short: true })
  } else {
    f(Shape { columns, words: columns.ceil_div(word_size), is_last_short: false })
  }
}

pub inline fn Shape.cells_in(self, word: Size) -> WordCells {
  if word < @words - 1 { word_size } else { word_size - (-@columns & 63) }
}

// Returns a bit for each cell that differs, in one word of a row.
pub inline fn Shape.differences(self, a: Row, b: Row, word: Size) -> u64 {
  if word < @words - 1 { return survey.differences(a, b, word * word_size) }
  if not @is_last_short {
    return survey.differences(a, b, a.characters.size - word_size) >> (-@columns & 63)
  }

  start = a.characters.size - short_size
  last = masks.bitmask_x16(k => {
    (a.characters[start + k] != b.characters[start + k])
      | (a.attributes[start + k] != b.attributes[start + k])
  })

  u64(last) >> (-@columns & 15)
}

// May stop counting once it has found `enough`.
pub inline fn Shape.count_differences(self, a: Row, b: Row, enough: Int) -> Int {
  var count = 0
  for word in 0..@words {
    count += @differences(a, b, word).count_ones()
    if @words > 3 and count >= enough { break }
  }

  count
}

// Returns the best score of the rows in top..bottom, as sources for row number `row`. It scores
// them all with no branch to mispredict, and that includes any that can't be used.
pub simd fn Rows.sweep(self, top: Size, bottom: Size, target: Row, row: Size) -> Score {
  require row - reach <= top <= bottom <= row + reach + 1,
    target.characters.size == max(@columns, word_size)

  simd512.enable()
  with_shape(@columns, shape => {
    var best = no_match
    for source in top..bottom {
      count = shape.count_differences(@row(source), target, (best >> 8) + 1)
      best = min(best, count * one_difference + ranks[source - row + reach])
    }

    best
  })
}

// Returns the best score of the rows in top..bottom that have no typed cell, or else `to_beat`.
// It's quicker than a sweep if that's low, since most rows are then ruled out by their first word.
pub simd fn Rows.sift(
  self,
  top: Size,
  bottom: Size,
  target: Row,
  row: Size,
  has_typing: [Bool],
  to_beat: Score,
) -> Score {
  require row - reach <= top <= bottom <= row + reach + 1,
    target.characters.size == max(@columns, word_size)

  simd512.enable()
  with_shape(@columns, shape => {
    var best = to_beat, most = to_beat >> 8
    for source in top..bottom {
      cells = @row(source)
      glance = masks.bitmask_x64(k => cells.characters[k] != target.characters[k])
      if (glance >> margin(@columns)).count_ones() > most { continue }
      if has_typing[source] { continue }
      count = shape.count_differences(cells, target, most + 1)
      best = min(best, count * one_difference + ranks[source - row + reach])
      most = best >> 8
    }

    best
  })
}
