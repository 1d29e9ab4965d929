// Chooses the rows that are worth copying, whole or with a few repairs.
//
// The choice rests on an estimate. A poor one can't make a stream wrong, as the stale cells are
// worked out again after each copy, or longer, as the encoder also tries going without copies.

import masks
import ./bitmap { Band, band, band_size, word_size }
import ./doubt { GaveUp }
import ./planes { Matches }
import ./rows { Rank, Rows, Score, one_difference, reach }
import ./screen { Extent, max_cell_count }
import ./survey { Survey }
import ./wire

// Repairing a copied row takes a jump back into it. The estimate has the jump out of it.
const repair_overhead = 2

// With more stale cells than this for each row of the screen, it's quicker to match all the rows by
// their planes than to sift the sources for each.
const many_stale = 4

pub data RowCopy { row: Size, opcode: wire.Opcode, operand: wire.Operand }

// The old screen's rows, and from top to bottom, those that are to be weighed as partly unknown.
pub data OldRows { rows: Rows, partly_unknown: [Size] }

// The rows that a plan can copy from. One that clears the screen first has no old rows.
pub data Sources { old: OldRows?, new: Rows, has_typing: [Bool] }
  where new.count == has_typing.size,
    if old is some(earlier) {
      earlier.rows.count == new.count and earlier.rows.columns == new.columns
    }

// Rows are weighed up to eight at a time, each in a lane. This is one word of each.
data Lines { stale: Band, spaces: Band, repeats: Band, left: Band }

// How many of each row's cells are stale, and a guess at the bytes that it takes to paint them.
data Estimates { counts: Band, sizes: Band }

spec fn Estimates.are_within(self, words: Int) -> Bool {
  every k in 0..band_size {
    @counts[k] <= words * word_size and @sizes[k] <= 3 * words * word_size + 2
  }
}

type Lane = Int where 0 <= it < band_size

// Returns the copies from top to bottom, and changes the stale cells of their rows to match.
// `known` is scratch space for one pair of screens, which has to be used with old rows first.
pub simd fn Sources.choose(
  self,
  facts: Survey,
  edit stale: [u64],
  edit known: Matches,
) -> List<RowCopy> fails GaveUp {
  require facts.cell_count == @new.count * @new.columns, stale.size == facts.typed.size
  require @old is none or known.covers_old()
  claim if succeeds { result.all(row_copy => row_copy.row < @new.count) }

  (columns, row_count) = (@new.columns, @has_typing.size)
  uses_planes = bitmap.count(stale) > many_stale * row_count
  var chosen = List<RowCopy>(), lines = Lines.for_row(columns)
  var next_stale = bitmap.first_in(0, row_count * columns, i => stale[i])
  while next_stale < row_count * columns {
    invariant chosen.all(row_copy => row_copy.row < row_count)
    decreases row_count * columns - next_stale

    top = next_stale / columns
    bottom = min(top + band_size, row_count)
    count = rows_to_last_stale(stale, next_stale, top, bottom, columns)
    next_stale = bitmap.first_in(bottom * columns, row_count * columns, i => stale[i])
    gather(stale, facts.spaces, facts.repeats, top, count, columns, edit lines)
    painting = estimate(lines, columns, line => line.stale)

    // No copy is shorter than a byte, and a row with a typed cell can't be copied over.
    var scores = [0; band_size], matched: u64 = 0
    for lane in 0..count {
      invariant matched < 1 << lane and scores.all(score => score >= 0)

      (row, own_score) = (top + lane, Int(painting.counts[lane]) * one_difference)
      if painting.sizes[lane] <= 1 or @has_typing[row] { continue }
      if uses_planes and not known.has(row) { known = @match_rows(row) }
      scores[lane] = if known.has(row) {
        known.best(row, with_old: @old is not none)
      } else {
        @sift(row, own_score)
      }

      if scores[lane] >= own_score { continue }
      @compare(row, scores[lane] % one_difference, lane, edit lines)
      matched |= u64(1) << lane
    }

    var repair = estimate(lines, columns, line => line.left)
    while matched != 0 {
      invariant matched < 1 << count and chosen.all(row_copy => row_copy.row < row_count)
      invariant repair.are_within(lines.size)

      lane = masks.first_set_bit(matched)
      matched = masks.clear_first_set_bit(matched)
      var score = scores[lane]
      if Int(repair.counts[lane]) != score / one_difference {
        // Some digests were the same by chance.
        own_score = Int(painting.counts[lane]) * one_difference
        score = @sift(
          top + lane,
          min(own_score, Int(repair.counts[lane]) * one_difference + score % one_difference),
        )
        if score >= own_score { continue }
        @compare(top + lane, score % one_difference, lane, edit lines)
        repair = estimate(lines, columns, line => line.left)
      }

      row_copy = copy_of(score % one_difference, top + lane)
      if row_copy.size(repair, lane) >= Int(painting.sizes[lane]) { continue }
      if chosen.is_empty() { chosen.reserve(min(row_count, reach)) }
      chosen.push(row_copy)
      prove (top + lane + 1) * columns <= facts.cell_count
      leave_stale(edit lines, top + lane, lane, columns, edit stale)
    }
  }

  chosen
}

// Returns these copies, or better ones from old rows that are partly unknown, and changes the stale
// cells to match.
//
// Every unknown cell differs, though many may be mended by one erase. So such a row can be the
// cheapest source without being the closest, and has to be weighed by the estimate.
pub simd fn Sources.reconsider(
  self,
  facts: Survey,
  partly_unknown: [Size],
  chosen: [RowCopy],
  edit stale: [u64],
) -> List<RowCopy> fails GaveUp {
  require facts.cell_count == @new.count * @new.columns, stale.size == facts.typed.size
  proved require chosen.all(row_copy => row_copy.row < @new.count)
  claim if succeeds { result.all(row_copy => row_copy.row < @new.count) }

  (columns, row_count) = (@new.columns, @has_typing.size)
  var lines = Lines.for_row(columns), copies = List<RowCopy?>.filled(row_count, none)
  for row_copy in chosen { copies[row_copy.row] = row_copy }
  for top in 0..row_count by band_size {
    count = min(band_size, row_count - top)
    gather(stale, facts.spaces, facts.repeats, top, count, columns, edit lines)
    painting = estimate(lines, columns, line => line.stale)
    var sizes = [0; band_size]
    for lane in 0..count {
      if @has_typing[top + lane] { continue }
      sizes[lane] = copies[top + lane]?.size(painting, lane) else Int(painting.sizes[lane])
    }

    first_in_reach = partly_unknown.partition_point(source => source < top - reach)
    for source in partly_unknown[first_in_reach..] {
      if source >= min(top + count + reach, row_count) { break }
      if @has_typing[source] { continue }
      var ranks: [Rank?; band_size] = [none; band_size]
      for lane in 0..count {
        rows_down = source - top - lane
        if sizes[lane] <= 1 or rows_down == 0 or rows_down.abs() > reach { continue }
        rank = rows.rank_of(rows_down, is_new: false)
        @compare(top + lane, rank, lane, edit lines)
        ranks[lane] = rank
      }

      if ranks.all(rank => rank is none) { continue }
      repair = estimate(lines, columns, line => line.left)
      for lane in 0..count {
        row_copy = copy_of(ranks[lane] else continue, top + lane)
        if row_copy.size(repair, lane) >= sizes[lane] { continue }
        (copies[top + lane], sizes[lane]) = (row_copy, row_copy.size(repair, lane))
        leave_stale(edit lines, top + lane, lane, columns, edit stale)
      }
    }
  }

  var revised = List<RowCopy>()
  for row, choice in copies {
    invariant revised.all(row_copy => row_copy.row < row_count)

    if choice is some(RowCopy { opcode, operand, .. }) {
      revised.push(RowCopy { row, opcode, operand })
    }
  }

  revised
}

// Guesses at the bytes that it takes to copy a row and repair it.
inline fn RowCopy.size(self, repair: Estimates, lane: Lane) -> Int {
  wire.header_size(@operand + 1)
    + repair_overhead * Int(repair.counts[lane] > 0)
    + Int(repair.sizes[lane])
}

// Changes a row's stale cells to those that its copy leaves.
fn leave_stale(edit lines: [Lines], row: Size, lane: Lane, columns: Extent, edit stale: [u64]) {
  require lines.size == columns.ceil_div(word_size),
    (row + 1) * columns / word_size + 1 < stale.size

  for word, edit line in lines {
    bitmap.flip(edit stale, row * columns + word * word_size, line.stale[lane] ^ line.left[lane])
    line.stale[lane] = line.left[lane]
  }
}

inline fn Lines.for_row(columns: Extent) -> List<Lines> {
  empty = band(_ => 0)
  List.filled(columns.ceil_div(word_size), Lines {
    stale: empty,
    spaces: empty,
    repeats: empty,
    left: empty,
  })
}

// Returns how many of the rows in top..bottom it takes to reach their last stale cell.
inline fn rows_to_last_stale(
  stale: [u64],
  first: Size,
  top: Size,
  bottom: Size,
  columns: Extent,
) -> Size {
  require top * columns <= first < bottom * columns, bottom * columns / word_size < stale.size
  claim top + result <= bottom and (top + result) * columns <= bottom * columns

  (bitmap.after_last_in(first, bottom * columns, i => stale[i]) - 1) / columns + 1 - top
}

// Fills in the stale cells, the spaces and the repeats of `count` rows.
simd fn gather(
  stale: [u64],
  spaces: [u64],
  repeats: [u64],
  top: Size,
  count: Size,
  columns: Extent,
  edit lines: [Lines],
) {
  require count <= band_size,
    spaces.size == repeats.size == stale.size,
    lines.size == columns.ceil_div(word_size)
  require (top + count) * columns / word_size + 1 < stale.size, top * columns <= max_cell_count

  var column: Size = 0
  for edit line in lines {
    in_row = bitmap.first_bits((columns - column).clamp(0, word_size))
    var start: Size = top * columns + column
    for lane in 0..count {
      line.stale[lane] = bitmap.window(stale, start) & in_row
      line.spaces[lane] = bitmap.window(spaces, start)
      line.repeats[lane] = bitmap.window(repeats, start)
      start += columns
    }

    column += word_size
  }
}

// One order can paint a run of like cells, so only the first stale cell of each run counts toward
// the size. If it needs a character sent, it's charged for the two cells after it as well, which
// stand for rewriting a short gap, or for a jump and a new header. A space that isn't in such a gap
// is charged for an erase and a jump.
//
// A row that only goes on with a run from the row above is free, as one order paints many of those.
inline fn estimate(lines: [Lines], columns: Extent, stale_in: fn(Lines) -> Band) -> Estimates {
  require lines.size <= max_cell_count / word_size
  claim result.are_within(lines.size)

  var counts = band(_ => 0), sizes = band(_ => 0), previous = band(_ => 0)
  var carries = band(_ => 1), run_starts = band(_ => 0)
  for word, line in lines {
    invariant every k in 0..band_size {
      counts[k] <= word * word_size and sizes[k] <= 3 * word * word_size
    }

    (stale, in_row) =
      (stale_in(line), bitmap.first_bits((columns - word * word_size).clamp(0, word_size)))

    // Adding carries the bit of a run's first cell up to the next stale one.
    starts = band(k => ~line.repeats[k] | carries[k])
    sums = band(k => (starts[k] & ~stale[k]) +% ~stale[k])
    firsts = band(k => (starts[k] | sums[k]) & stale[k])
    sent = band(k => firsts[k] & ~line.spaces[k])
    charged = band(
      k => sent[k] | (sent[k] <<% 1) | (sent[k] <<% 2) | (previous[k] >> 63) | (previous[k] >> 62)
    )
    counts = band(k => counts[k] + u64(stale[k].count_ones()))
    sizes = band(
      k => sizes[k] + u64(charged[k].count_ones()) + 2 * u64((firsts[k] & ~charged[k]).count_ones())
    )
    run_starts = band(k => run_starts[k] | (~line.repeats[k] & in_row))
    (previous, carries) = (sent, band(k => u64(sums[k] < ~stale[k])))
  }

  // The two cells after a character are charged even if the row has ended.
  past_end = band(k => u64(((previous[k] >> 63) | (previous[k] >> 62)).count_ones()))
  Estimates {
    counts,
    sizes: band(k => if run_starts[k] == 0 { 0 } else { sizes[k] + past_end[k] }),
  }
}

// Fills in the cells of a row that a copy would leave stale.
simd fn Sources.compare(self, row: Size, rank: Rank, lane: Lane, edit lines: [Lines]) fails GaveUp {
  require row < @new.count

  source_row = row + rows.rows_down(rank)
  if not (0 <= source_row < @new.count) { fail GaveUp {} }
  source = if rows.is_new(rank) {
    @new.row(source_row)
  } else {
    (@old else fail GaveUp {}).rows.row(source_row)
  }

  target = @new.row(row)
  width = source.characters.size
  var start: Size = 0
  for edit line in lines {
    if start + word_size >= width {
      // The last vector ends where the row does.
      skipped = -@new.columns & (word_size - 1)
      line.left[lane] = survey.differences(source, target, width - word_size) >> skipped
      break
    }

    line.left[lane] = survey.differences(source, target, start)
    start += word_size
  }
}

// Matches the rows from one on, as many as can share their sources' planes.
fn Sources.match_rows(self, row: Size) -> Matches {
  require row < @new.count
  claim @old is none or result.covers_old()

  start = row / reach * reach
  Matches.new(@old?.rows, @new, @has_typing, start, min(start + reach, @has_typing.size))
}

// Returns the best score of any source, or else `to_beat`.
fn Sources.sift(self, row: Size, to_beat: Score) -> Score {
  require row < @new.count
  claim min(to_beat, 0) <= result <= to_beat

  (top, bottom) = (max(row - reach, 0), min(row + reach + 1, @has_typing.size))
  target = @new.row(row)
  best = if @old is some(earlier) {
    earlier.rows.sift(false, top, bottom, target, row, @has_typing, to_beat)
  } else {
    to_beat
  }

  @new.sift(true, top, row, target, row, @has_typing, best)
}

inline fn copy_of(rank: Rank, row: Size) -> RowCopy {
  opcode = if rows.is_new(rank) { wire.Opcode.copy_row_above } else { wire.Opcode.copy_old_row }
  RowCopy {
    row,
    opcode,
    operand: if rows.is_new(rank) { rank / 4 } else { wire.to_zigzag(rows.rows_down(rank)) },
  }
}
