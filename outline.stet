// Finds the edges of a block that has moved, given one of its cells and where that came from.
//
// The block grows sideways from that cell, then up and down, and so on in turn. It may take in
// cells that it gets wrong, as painting a few is cheaper than a second block.

import ./bitmap { word_size }
import ./screen { Cells, Screen }
import ./survey { Survey }
import ./wire { Block, BlockExtent, BlockPlace, block_reach }

// A block doesn't grow past rows or columns that would spoil more than this many bytes' worth of
// cells that are already right. Another block can go on from the far side.
const max_harm = 10

// Each round grows a block both ways, until its rows or its columns stay the same. The first allows
// no harm sideways, as one row may bear what a whole column of them couldn't.
const max_rounds = 3

// A block of one row that's narrower than this matched by chance, and isn't worth a second round.
const min_width = 6

// The old and new screens. Each grid has a spare vector at its end, so one can begin at any cell.
pub type Outliner {
  pub readonly rows: BlockExtent,
  pub readonly columns: BlockExtent,
  pub readonly facts: read Survey,
  old: Cells,
  new: Cells,
}
  where facts.cell_count == rows * columns,
    old.characters.size == facts.cell_count + word_size,
    new.characters.size == facts.cell_count + word_size

// A cell of the new screen, and the cell of the old one that it may have come from.
pub data Seed { row: BlockPlace, column: BlockPlace, from_row: BlockPlace, from_column: BlockPlace }

// A block that's being grown. It counts the words of cells that it looks at, as a measure of its
// work.
type Growth { outliner: read Outliner, seed: Seed, stale: [u64], words_seen: u16 = 0 }
  where outliner.has_seed(seed), stale.size == outliner.facts.typed.size

// How many rows or columns a block has on each side of its seed's.
data Margins { before: BlockPlace, after: BlockPlace }

// What copying would do to 64 cells.
data Marks {
  mended: u64,
  wrong: u64,
  harmed: u64,  // It's right as it is, and would take a byte to paint again.
  lone: u64,    // It's harmed, and would take a jump and a header too.
  barred: u64,  // It's typed in, or its source is.
}

// What taking in a row or a column would do. The harm is in bytes.
data Tally { score: i16, harm: i16 }

// The tallies of 64 columns, from the one that's `start` to the right of a seed.
data ColumnTallies { start: i16, scores: [i16; word_size], harms: [i16; word_size] }

spec fn Tally.is_of_at_most(self, cells: Int) -> Bool {
  -5 * cells <= @score <= 2 * cells and 0 <= @harm <= (max_harm + 5) * cells
}

// Takes the number of cells that have each mark. A wrong one counts against a block even if it was
// stale anyway, or the block would spread over any text that's new.
inline fn Tally.new(mended: i16, wrong: i16, harmed: i16, lone: i16, barred: i16) -> Tally {
  Tally { score: 2 * mended - wrong - 4 * lone, harm: harmed + 3 * lone + (max_harm + 1) * barred }
}

pub inline fn with_outliner<T: Owned, E>(
  before: Screen,
  wanted: Screen,
  facts: Survey,
  f: fn(Outliner) -> T fails E,
) -> T fails E {
  require before.cell_count() == wanted.cell_count() == facts.cell_count
  require facts.row_has_typing.size <= block_reach, facts.columns <= block_reach

  spare = [u8(0); word_size]
  (old_characters, old_attributes) =
    (concat([before.characters, spare]), concat([before.attributes, spare]))
  (characters, attributes) =
    (concat([wanted.characters, spare]), concat([wanted.attributes, spare]))
  f(Outliner {
    rows: facts.row_has_typing.size,
    columns: facts.columns,
    facts,
    old: Cells { characters: old_characters, attributes: old_attributes },
    new: Cells { characters, attributes },
  })
}

pub fn Outliner.has_seed(self, seed: Seed) -> Bool {
  max(seed.row, seed.from_row) < @rows and max(seed.column, seed.from_column) < @columns
}

pub fn Outliner.has_block(self, block: Block) -> Bool {
  max(block.row, block.from_row) + block.height <= @rows
    and max(block.column, block.from_column) + block.width <= @columns
}

// Returns the block that grows from a seed, and how many words of cells were looked at. If
// neither of the seed's cells is typed in, nor is any of the block's or its source's.
pub simd fn Outliner.grow(self, seed: Seed, stale: [u64]) -> (Block, u16) {
  require @has_seed(seed), stale.size == @facts.typed.size
  claim @has_block(result.0)

  var growth = Growth { outliner: self, seed, stale }
  var rows = Margins { before: 0, after: 0 }, columns = Margins { before: 0, after: 0 }
  for round in 0..max_rounds {
    wider = growth.sideways(rows, most_harm: if round == 0 { 0 } else { max_harm })
    if round > 0 and wider == columns { break }
    columns = wider
    taller = growth.up_and_down(columns)
    if taller == rows and (round > 0 or columns.before + 1 + columns.after < min_width) { break }
    rows = taller
  }

  block = Block {
    row: seed.row - rows.before,
    column: seed.column - columns.before,
    height: rows.before + 1 + rows.after,
    width: columns.before + 1 + columns.after,
    from_row: seed.from_row - rows.before,
    from_column: seed.from_column - columns.before,
  }

  (block, growth.words_seen)
}

// Whether a block with these margins stays on the screen one way, as does its source.
fn Margins.fit(self, place: BlockPlace, from: BlockPlace, extent: BlockExtent) -> Bool {
  @before <= min(place, from) and max(place, from) + @after < extent
}

inline fn Margins.widest(place: BlockPlace, from: BlockPlace, extent: BlockExtent) -> Margins {
  require max(place, from) < extent

  Margins { before: min(place, from), after: extent - 1 - max(place, from) }
}

// Columns are only tallied as the block comes to them, so a narrow one is quick, however tall.
inline fn Growth.sideways(edit self, rows: Margins, most_harm: Int) -> Margins {
  require rows.fit(@seed.row, @seed.from_row, @outliner.rows)
  claim result.fit(@seed.column, @seed.from_column, @outliner.columns)

  room = Margins.widest(@seed.column, @seed.from_column, @outliner.columns)
  var tallies = @tally_columns(rows, max(-word_size / 2, -room.before))
  room.best(most_harm, right => {
    if not (0 <= right - tallies.start < word_size) {
      start = if right < 0 { max(right + 1 - word_size, -room.before) } else { right }
      tallies = @tally_columns(rows, start)
    }

    Tally {
      score: tallies.scores[right - tallies.start],
      harm: tallies.harms[right - tallies.start],
    }
  })
}

simd fn Growth.tally_columns(edit self, rows: Margins, start: Int) -> ColumnTallies {
  require rows.fit(@seed.row, @seed.from_row, @outliner.rows)
  require -min(@seed.column, @seed.from_column)
    <= start
    < @outliner.columns - max(@seed.column, @seed.from_column)
  claim result.start == start

  var mended = [u8(0); word_size], wrong = [u8(0); word_size], barred: u64 = 0
  var harmed = [u8(0); word_size], lone = [u8(0); word_size]
  for done in 0..rows.before + 1 + rows.after {
    invariant every k in 0..word_size {
      max(max(mended[k], wrong[k]), max(harmed[k], lone[k])) <= done
    }

    marks = @outliner.marks(@seed, done - rows.before, start, @stale)
    barred |= marks.barred

    // A byte can't count the last row of the very tallest block, which is close enough.
    if done >= 255 { break }
    for k in 0..word_size { mended[k] += bit(marks.mended, k) }
    for k in 0..word_size { wrong[k] += bit(marks.wrong, k) }
    for k in 0..word_size { harmed[k] += bit(marks.harmed, k) }
    for k in 0..word_size { lone[k] += bit(marks.lone, k) }
  }

  @words_seen = @words_seen.saturating_add(u16(rows.before + 1 + rows.after))
  var scores = [i16(0); word_size], harms = [i16(0); word_size]
  for k in 0..word_size {
    tally = Tally.new(mended[k], wrong[k], harmed[k], lone[k], bit(barred, k))
    (scores[k], harms[k]) = (tally.score, tally.harm)
  }

  ColumnTallies { start: i16(start), scores, harms }
}

inline fn Growth.up_and_down(edit self, columns: Margins) -> Margins {
  require columns.fit(@seed.column, @seed.from_column, @outliner.columns)
  claim result.fit(@seed.row, @seed.from_row, @outliner.rows)

  width = columns.before + 1 + columns.after
  Margins.widest(@seed.row, @seed.from_row, @outliner.rows).best(max_harm, down => {
    @words_seen = @words_seen.saturating_add(u16(width.ceil_div(word_size)))
    var score: i16 = 0, harm: i16 = 0
    for word in 0..width.ceil_div(word_size) {
      invariant Tally { score, harm }.is_of_at_most(word * word_size)

      marks = @outliner.marks(@seed, down, word * word_size - columns.before, @stale)
      inside = bitmap.first_bits(min(width - word * word_size, word_size))
      tally = Tally.new(
        count(marks.mended & inside),
        count(marks.wrong & inside),
        count(marks.harmed & inside),
        count(marks.lone & inside),
        count(marks.barred & inside),
      )
      score += tally.score
      harm += tally.harm
    }

    Tally { score, harm }
  })
}

inline fn bit(word: u64, k: Int) -> u8 {
  require 0 <= k < word_size

  if (word >> k) & 1 == 1 { 1 } else { 0 }
}

inline fn count(word: u64) -> i16 { i16(word.count_ones()) }

// Returns the margins within these that score best, given the tally at each distance from the seed.
inline fn Margins.best(self, most_harm: Int, tally_at: fn(Int) -> Tally) -> Margins {
  Margins {
    before: best_margin(@before, most_harm, distance => tally_at(-distance)),
    after: best_margin(@after, most_harm, distance => tally_at(distance)),
  }
}

inline fn best_margin(room: BlockPlace, most_harm: Int, tally_at: fn(Int) -> Tally) -> BlockPlace {
  claim result <= room

  // The sums are of what lies beyond the best margin so far.
  var best: BlockPlace = 0, score = 0, harm = 0
  for distance in 1..room + 1 {
    tally = tally_at(distance)
    score += tally.score
    harm += tally.harm
    if harm > most_harm { break }
    if score > 0 { (best, score, harm) = (distance, 0, 0) }
  }

  best
}

pub inline fn Outliner.cell_at(self, row: Int, column: Int) -> Size {
  require 0 <= row < @rows, 0 <= column < @columns
  claim result + (@columns - column) <= @facts.cell_count

  row * @columns + column
}

// Returns the marks of the cells that begin this far from a seed.
inline fn Outliner.marks(self, seed: Seed, down: Int, right: Int, stale_cells: [u64]) -> Marks {
  to = @cell_at(seed.row + down, seed.column + right)
  from = @cell_at(seed.from_row + down, seed.from_column + right)

  // What the host has in a typed cell mustn't affect the stream, so that always counts as wrong.
  barred = bitmap.window(@facts.typed, to) | bitmap.window(@facts.typed, from)
  (wrong, stale) = (@differences(from, to) | barred, bitmap.window(stale_cells, to))

  // A cell is free to paint if it goes on with a run, or is a hole in a write.
  written = stale & wrong
  is_free = (bitmap.window(@facts.repeats, to) & (wrong <<% 1)) | ((written <<% 1) & (written >> 1))
  harmed = wrong & ~stale & ~is_free
  Marks { mended: stale & ~wrong, wrong, harmed, lone: harmed & ~(wrong <<% 1), barred }
}

// Returns a bit for each of 64 cells that a copy would get wrong.
inline fn Outliner.differences(self, from: Size, to: Size) -> u64 {
  require max(from, to) < @facts.cell_count

  survey.differences(@old.part(from, from + word_size), @new.part(to, to + word_size), 0)
}

// Returns the smallest block that has the stale cells of some rows, and doesn't move.
pub fn Outliner.enclose(self, top: BlockPlace, bottom: BlockPlace, stale: [u64]) -> Block {
  require top <= bottom < @rows, stale.size == @facts.typed.size
  claim @has_block(result)

  var left: BlockPlace = @columns - 1, right: BlockExtent = 1
  for row in top..=bottom {
    invariant left < @columns and right <= @columns

    start = @cell_at(row, 0)
    left = bitmap.first_in(start, start + left, i => stale[i]) - start
    right = bitmap.after_last_in(start + right, start + @columns, i => stale[i]) - start
  }

  (height, width) = (bottom + 1 - top, max(right - left, 1))
  Block { row: top, column: left, height, width, from_row: top, from_column: left }
}

// Counts the cells of a block that would be right if they came from this far away, and the stale
// ones twice.
pub simd fn Outliner.count_right(self, block: Block, distance: i32, stale: [u64]) -> Int {
  require @has_block(block), stale.size == @facts.typed.size

  var found = 0
  for down in 0..block.height {
    for right in 0..block.width by word_size {
      to = @cell_at(block.row + down, block.column + right)
      from = to + distance
      if not (0 <= from < @facts.cell_count) { continue }
      barred = bitmap.window(@facts.typed, to) | bitmap.window(@facts.typed, from)
      inside = bitmap.first_bits(min(block.width - right, word_size))
      same = ~(@differences(from, to) | barred) & inside
      found += same.count_ones() + (same & bitmap.window(stale, to)).count_ones()
    }
  }

  found
}

// Changes the stale cells to those that are left once a block has been copied.
pub simd fn Outliner.copy_block(self, block: Block, edit stale: [u64]) {
  require @has_block(block), stale.size == @facts.typed.size

  for down in 0..block.height {
    for right in 0..block.width by word_size {
      to = @cell_at(block.row + down, block.column + right)
      from = @cell_at(block.from_row + down, block.from_column + right)
      inside = bitmap.first_bits(min(block.width - right, word_size))
      bitmap.flip(edit stale, to, (bitmap.window(stale, to) ^ @differences(from, to)) & inside)
    }
  }
}
