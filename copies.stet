// Chooses the rows that are worth copying, whole or with a few repairs.
//
// The choice rests on an estimate. A poor one can't make a stream wrong, as the stale cells are
// worked out again after each copy, or longer, as the encoder also tries going without copies.

import masks
import ./bitmap { Band, band, band_size, word_size }
import ./doubt { GaveUp }
import ./planes { Matches }
import ./rows { Rank, Row, Rows, Score, one_difference, reach }
import ./screen { Extent, max_cell_count }
import ./survey { Survey }
import ./wire

// Repairing a copied row takes a jump back into it. The estimate has the jump out of it.
const repair_overhead = 2

// With more stale cells than this for each row of the screen, it's quicker to match all the rows by
// their planes than to sift the sources for each.
const max_stale_to_sift = 4

pub data CopyOrder { opcode: wire.Opcode, operand: wire.Operand }
pub data RowCopy { row: Size, order: CopyOrder }

// The old screen's rows, and from top to bottom, those that are to be weighed as partly unknown.
pub data OldRows { rows: Rows, partly_unknown: [Size] }

// The rows that a plan can copy from. One that clears the screen first has no old rows.
pub data Sources { old: OldRows?, new: Rows, has_typing: [Bool] }
  where new.count == has_typing.size,
    if old is some(earlier) {
      earlier.rows.count == new.count and earlier.rows.columns == new.columns
    }

// Rows are weighed up to eight at a time, each in a lane. A batch has `count` of them from `top`
// on, and the cheapest way that's been found to put each one right.
type Batch {
  columns: Extent,
  lines: List<Lines>,
  top: Size = 0,
  count: Size = 0,
  sizes: Band = [0; band_size],
  orders: [CopyOrder?; band_size] = [none; band_size],  // A row that has none is painted.
} where count <= band_size, columns <= max_cell_count, lines.size == columns.ceil_div(word_size)

// One word of each of a batch's rows. `left` is what the source that's being weighed would leave
// stale.
data Lines { stale: Band, spaces: Band, repeats: Band, left: Band }

// How many of each row's cells are stale, and a guess at the bytes that it takes to paint them.
data Estimates { counts: Band, sizes: Band }

spec fn Estimates.are_within(self, words: Int) -> Bool {
  every k in 0..band_size {
    @counts[k] <= words * word_size and @sizes[k] <= 3 * words * word_size + 2
  }
}

type Lane = Int where 0 <= it < band_size

// Returns the copies from top to bottom, and changes the stale cells of their rows to match.
// `known` is scratch space for one pair of screens, which has to be used with old rows first.
pub simd fn Sources.choose(
  self,
  facts: Survey,
  edit stale: [u64],
  edit known: Matches,
) -> List<RowCopy> fails GaveUp {
  require facts.cell_count == @new.count * @new.columns, stale.size == facts.typed.size
  require @old is none or known.covers_old()
  claim if succeeds { result.all(row_copy => row_copy.row < @new.count) }

  (columns, row_count) = (@new.columns, @has_typing.size)
  uses_planes = bitmap.count(stale) > max_stale_to_sift * row_count
  var chosen = List<RowCopy>(), batch = Batch { columns, lines: Lines.for_row(columns) }
  var next_stale = bitmap.first_in(0, row_count * columns, i => stale[i])
  while next_stale < row_count * columns {
    invariant chosen.all(row_copy => row_copy.row < row_count)
    decreases row_count * columns - next_stale

    top = next_stale / columns
    bottom = min(top + band_size, row_count)
    count = rows_to_last_stale(stale, next_stale, top, bottom, columns)
    next_stale = bitmap.first_in(bottom * columns, row_count * columns, i => stale[i])
    painting = batch.begin(facts, stale, top, count)
    @offer_closest(edit batch, painting, uses_planes, edit known, edit stale)
    if @old is some(earlier) and not earlier.partly_unknown.is_empty() {
      @offer_partly_unknown(edit batch, edit stale)
    }

    for lane in 0..count {
      invariant chosen.all(row_copy => row_copy.row < row_count)

      order = batch.orders[lane] else continue
      if chosen.is_empty() { chosen.reserve(min(row_count, reach)) }
      chosen.push(RowCopy { row: top + lane, order })
    }
  }

  chosen
}

// Whether a bitmap has all of a batch's rows.
spec fn Batch.is_in(self, cells: [u64]) -> Bool {
  (@top + @count) * @columns / word_size + 1 < cells.size
}

// Moves a batch on to other rows, each of which is to be painted so far. Returns the cost of that.
inline fn Batch.begin(edit self, facts: Survey, stale: [u64], top: Size, count: Size) -> Estimates {
  require count <= band_size, (top + count) * @columns <= facts.cell_count
  require stale.size == facts.typed.size
  claim result.are_within(@lines.size)

  gather(stale, facts.spaces, facts.repeats, top, count, @columns, edit @lines)
  painting = estimate(@lines, @columns, line => line.stale)
  (@top, @count, @sizes) = (top, count, painting.sizes)
  @orders = [none; band_size]
  painting
}

// Offers each row the source that differs from it least, if that's less than the row itself does.
inline fn Sources.offer_closest(
  self,
  edit batch: Batch,
  painting: Estimates,
  uses_planes: Bool,
  edit known: Matches,
  edit stale: [u64],
) fails GaveUp {
  require batch.top + batch.count <= @new.count, @old is none or known.covers_old()
  proved require batch.is_in(stale), painting.are_within(batch.lines.size)
  claim @old is none or known.covers_old()

  var scores = [0; band_size], matched: u64 = 0
  for lane in 0..batch.count {
    invariant matched < 1 << lane and scores.all(score => score >= 0)

    if not @may_improve(batch, lane) { continue }
    (row, own_score) = (batch.top + lane, Int(painting.counts[lane]) * one_difference)
    if uses_planes and not known.has(row) { known = @match_rows(row) }
    scores[lane] = if known.has(row) {
      known.best(row, with_old: @old is not none)
    } else {
      @sift(row, own_score)
    }

    if scores[lane] >= own_score { continue }
    @compare(edit batch, lane, scores[lane] % one_difference)
    matched |= u64(1) << lane
  }

  if matched == 0 { return }
  var repair = batch.estimate_repairs()
  while matched != 0 {
    invariant matched < 1 << batch.count and repair.are_within(batch.lines.size)

    lane = masks.first_set_bit(matched)
    matched = masks.clear_first_set_bit(matched)
    var score = Int(repair.counts[lane]) * one_difference + scores[lane] % one_difference
    if score != scores[lane] {
      // Some digests were the same by chance, so another source may be closer.
      (row, own_score) = (batch.top + lane, Int(painting.counts[lane]) * one_difference)
      score = @sift(row, min(own_score, score))
      if score >= own_score { continue }
      @compare(edit batch, lane, score % one_difference)
      repair = batch.estimate_repairs()
    }

    batch.offer(lane, score % one_difference, repair, edit stale)
  }
}

// Offers each row all the partly unknown old rows that are in its reach.
//
// Every unknown cell differs, though many may be mended by one erase. So such a row can be the
// cheapest source without being the closest.
simd fn Sources.offer_partly_unknown(self, edit batch: Batch, edit stale: [u64]) {
  require batch.top + batch.count <= @new.count
  proved require batch.is_in(stale)

  earlier = @old else return
  (top, count) = (batch.top, batch.count)
  first_in_reach = earlier.partly_unknown.partition_point(source => source < top - reach)
  for source in earlier.partly_unknown[first_in_reach..] {
    if source >= min(top + count + reach, @new.count) { break }
    if @has_typing[source] { continue }
    cells = earlier.rows.row(source)
    var ranks: [Rank?; band_size] = [none; band_size]
    for lane in 0..count {
      rows_down = source - top - lane
      if not @may_improve(batch, lane) or rows_down == 0 or rows_down.abs() > reach { continue }
      batch.compare(lane, cells, @new.row(top + lane))
      ranks[lane] = rows.rank_of(rows_down, is_new: false)
    }

    if ranks.all(rank => rank is none) { continue }
    repair = batch.estimate_repairs()
    for lane in 0..count {
      // Most repairs cost too much by themselves.
      if repair.sizes[lane] < batch.sizes[lane] and ranks[lane] is some(rank) {
        batch.offer(lane, rank, repair, edit stale)
      }
    }
  }
}

// No copy is shorter than a byte, and a row with a typed cell can't be copied over.
inline fn Sources.may_improve(self, batch: Batch, lane: Lane) -> Bool {
  require batch.top + lane < @new.count

  batch.sizes[lane] > 1 and not @has_typing[batch.top + lane]
}

inline fn Batch.estimate_repairs(self) -> Estimates {
  claim result.are_within(@lines.size)

  estimate(@lines, @columns, line => line.left)
}

// Takes the source that a row was last compared with, if copying and repairing is then cheapest.
// The row's stale cells become those that the copy leaves.
inline fn Batch.offer(edit self, lane: Lane, rank: Rank, repair: Estimates, edit stale: [u64]) {
  require lane < @count
  proved require @is_in(stale), repair.are_within(@lines.size)

  order = orders_by_rank[rank]
  size = wire.header_size(order.operand + 1)
    + repair_overhead * Int(repair.counts[lane] > 0)
    + Int(repair.sizes[lane])
  if u64(size) >= @sizes[lane] { return }
  (@sizes[lane], @orders[lane]) = (u64(size), order)
  leave_stale(edit @lines, @top + lane, lane, @columns, edit stale)
}

// Changes a row's stale cells to those that its copy leaves.
fn leave_stale(edit lines: [Lines], row: Size, lane: Lane, columns: Extent, edit stale: [u64]) {
  require lines.size == columns.ceil_div(word_size),
    (row + 1) * columns / word_size + 1 < stale.size

  for word, edit line in lines {
    bitmap.flip(edit stale, row * columns + word * word_size, line.stale[lane] ^ line.left[lane])
    line.stale[lane] = line.left[lane]
  }
}

inline fn Lines.for_row(columns: Extent) -> List<Lines> {
  empty = band(_ => 0)
  List.filled(columns.ceil_div(word_size), Lines {
    stale: empty,
    spaces: empty,
    repeats: empty,
    left: empty,
  })
}

// Returns how many of the rows in top..bottom it takes to reach their last stale cell.
inline fn rows_to_last_stale(
  stale: [u64],
  first: Size,
  top: Size,
  bottom: Size,
  columns: Extent,
) -> Size {
  require top * columns <= first < bottom * columns, bottom * columns / word_size < stale.size
  claim top + result <= bottom and (top + result) * columns <= bottom * columns

  (bitmap.after_last_in(first, bottom * columns, i => stale[i]) - 1) / columns + 1 - top
}

// Fills in the stale cells, the spaces and the repeats of `count` rows.
simd fn gather(
  stale: [u64],
  spaces: [u64],
  repeats: [u64],
  top: Size,
  count: Size,
  columns: Extent,
  edit lines: [Lines],
) {
  require count <= band_size,
    spaces.size == repeats.size == stale.size,
    lines.size == columns.ceil_div(word_size)
  require (top + count) * columns / word_size + 1 < stale.size, top * columns <= max_cell_count

  var column: Size = 0
  for edit line in lines {
    in_row = bitmap.first_bits((columns - column).clamp(0, word_size))
    var start: Size = top * columns + column
    for lane in 0..count {
      line.stale[lane] = bitmap.window(stale, start) & in_row
      line.spaces[lane] = bitmap.window(spaces, start)
      line.repeats[lane] = bitmap.window(repeats, start)
      start += columns
    }

    column += word_size
  }
}

// One order can paint a run of like cells, so only the first stale cell of each run counts toward
// the size. If it needs a character sent, it's charged for the two cells after it as well, which
// stand for rewriting a short gap, or for a jump and a new header. A space that isn't in such a gap
// is charged for an erase and a jump.
//
// A row that only goes on with a run from the row above is free, as one order paints many of those.
inline fn estimate(lines: [Lines], columns: Extent, stale_in: fn(Lines) -> Band) -> Estimates {
  require lines.size <= max_cell_count / word_size
  claim result.are_within(lines.size)

  var counts = band(_ => 0), sizes = band(_ => 0), previous = band(_ => 0)
  var carries = band(_ => 1), run_starts = band(_ => 0)
  for word, line in lines {
    invariant every k in 0..band_size {
      counts[k] <= word * word_size and sizes[k] <= 3 * word * word_size
    }

    (stale, in_row) =
      (stale_in(line), bitmap.first_bits((columns - word * word_size).clamp(0, word_size)))

    // Adding carries the bit of a run's first cell up to the next stale one.
    starts = band(k => ~line.repeats[k] | carries[k])
    sums = band(k => (starts[k] & ~stale[k]) +% ~stale[k])
    firsts = band(k => (starts[k] | sums[k]) & stale[k])
    sent = band(k => firsts[k] & ~line.spaces[k])
    charged = band(
      k => sent[k] | (sent[k] <<% 1) | (sent[k] <<% 2) | (previous[k] >> 63) | (previous[k] >> 62)
    )
    counts = band(k => counts[k] + u64(stale[k].count_ones()))
    sizes = band(
      k => sizes[k] + u64(charged[k].count_ones()) + 2 * u64((firsts[k] & ~charged[k]).count_ones())
    )
    run_starts = band(k => run_starts[k] | (~line.repeats[k] & in_row))
    (previous, carries) = (sent, band(k => u64(sums[k] < ~stale[k])))
  }

  // The two cells after a character are charged even if the row has ended.
  past_end = band(k => u64(((previous[k] >> 63) | (previous[k] >> 62)).count_ones()))
  Estimates {
    counts,
    sizes: band(k => if run_starts[k] == 0 { 0 } else { sizes[k] + past_end[k] }),
  }
}

// Fills in the cells of a batch's row that the source with this rank would leave stale.
inline fn Sources.compare(self, edit batch: Batch, lane: Lane, rank: Rank) fails GaveUp {
  require batch.top + lane < @new.count

  row = batch.top + lane
  source_row = row + rows.rows_down(rank)
  if not (0 <= source_row < @new.count) { fail GaveUp {} }
  grid = if rows.is_new(rank) { @new } else { (@old else fail GaveUp {}).rows }
  batch.compare(lane, grid.row(source_row), @new.row(row))
}

// The same, given the cells of the source and of the row.
inline fn Batch.compare(edit self, lane: Lane, source: Row, target: Row) {
  require source.characters.size == target.characters.size

  (width, columns) = (source.characters.size, @columns)
  var start: Size = 0
  for edit line in @lines {
    if start + word_size >= width {
      // The last vector ends where the row does.
      skipped = -columns & (word_size - 1)
      line.left[lane] = survey.differences(source, target, width - word_size) >> skipped
      break
    }

    line.left[lane] = survey.differences(source, target, start)
    start += word_size
  }
}

// Matches the rows from one on, as many as can share their sources' planes.
fn Sources.match_rows(self, row: Size) -> Matches {
  require row < @new.count
  claim @old is none or result.covers_old()

  start = row / reach * reach
  Matches.new(@old?.rows, @new, @has_typing, start, min(start + reach, @has_typing.size))
}

// Returns the best score of any source, or else `to_beat`.
fn Sources.sift(self, row: Size, to_beat: Score) -> Score {
  require row < @new.count
  claim min(to_beat, 0) <= result <= to_beat

  (top, bottom) = (max(row - reach, 0), min(row + reach + 1, @has_typing.size))
  target = @new.row(row)
  best = if @old is some(earlier) {
    earlier.rows.sift(false, top, bottom, target, row, @has_typing, to_beat)
  } else {
    to_beat
  }

  @new.sift(true, top, row, target, row, @has_typing, best)
}

// Every offer needs its order, and looking that up is quicker than working it out.
const orders_by_rank: List<CopyOrder> = List.filled_by(4 * reach, rank => order_for(rank))

fn order_for(rank: Rank) -> CopyOrder {
  if rows.is_new(rank) {
    CopyOrder { opcode: :copy_row_above, operand: rank / 4 }
  } else {
    CopyOrder { opcode: :copy_old_row, operand: wire.to_zigzag(rows.rows_down(rank)) }
  }
}
