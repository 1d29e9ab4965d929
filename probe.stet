// Finds where on the old screen a cell of the new one came from.
//
// One word can be in a hundred places. So the cell is taken together with a sample of the changed
// cells around it, and that pattern is tried at every place, a vector of places at a time. It
// needn't all match, as part of it may be new or belong to another block.

import masks
import ./bitmap { word_size }
import ./screen { Cells }
import ./survey { Survey, digest }
import ./wire { block_reach }

pub const sample_size = 16

// A sample reaches this many rows up and down, and so no more cells than the margin.
const sample_rows = 8
const margin = (sample_rows + 1) * block_reach

// How far a sample reaches to each side. A wide one suits a single row, and a narrow one a column.
pub table Shape | reach: Int {
  square        | 3
  wide          | 10
  narrow        | 1
  column        | 0
}

type Offset = Int where -margin <= it <= margin

// `count` cells, by their distance from the one that's sought. They're repeated to fill the arrays.
pub type Sample {
  pub readonly count: Int where 0 <= it <= sample_size = 0,
  pub readonly offsets: [Offset; sample_size] = [0; sample_size],
  digests: [u8; sample_size] = [0; sample_size],
}

pub spec fn Sample.surrounds(self, cell: Int, cell_count: Int) -> Bool {
  every offset in @offsets { 0 <= cell + offset < cell_count }
}

// `old` has a digest of each cell, between two margins. `scores` is scratch space.
pub type Prober { pub readonly facts: read Survey, new: Cells, old: List<u8>, scores: List<u8> }
  where facts.columns <= block_reach,
    new.characters.size == facts.cell_count,
    old.size == margin + facts.cell_count + word_size + margin,
    scores.size == facts.cell_count + word_size

pub simd fn Prober.new(before: Cells, wanted: Cells, facts: Survey) -> Prober {
  require before.characters.size == wanted.characters.size == facts.cell_count
  require facts.columns <= block_reach
  claim result.facts.cell_count == facts.cell_count

  size = facts.cell_count
  var digests = List.filled(margin + size + word_size + margin, u8(0))
  for start in 0..size by word_size {
    count = min(size - start, word_size)
    (characters, attributes) = (
      survey.load_some(before.characters, start, count),
      survey.load_some(before.attributes, start, count),
    )

    // What the host has in a typed cell mustn't affect the stream.
    typed = facts.typed[start / word_size]
    var vector = [u8(0); word_size]
    for k in 0..word_size {
      vector[k] = if (typed >> k) & 1 == 1 { 0 } else { digest(characters[k], attributes[k]) }
    }

    digests[margin + start..][..word_size].copy_from(vector)
  }

  Prober { facts, new: wanted, old: digests, scores: List.filled(size + word_size, u8(0)) }
}

inline fn Prober.wanted_at(self, cell: Size) -> u8 {
  require cell < @facts.cell_count

  digest(@new.characters[cell], @new.attributes[cell])
}

// Returns the clues around a cell, from the nearest rows first.
pub fn Prober.sample(self, cell: Size, shape: Shape, clues: [u64]) -> Sample {
  require cell < @facts.cell_count, clues.size == @facts.typed.size
  claim result.surrounds(cell, @facts.cell_count)

  columns = @facts.columns
  left = min(cell % columns, shape.reach)
  width = left + 1 + min(columns - 1 - cell % columns, shape.reach)
  var sample = Sample {}
  for step in 0..2 * sample_rows + 1 {
    down = if step % 2 == 1 { (step + 1) / 2 } else { -step / 2 }
    start = cell + down * columns - left
    if start < 0 or start + width > @facts.cell_count { continue }
    var found = bitmap.window(clues, start) & bitmap.first_bits(width)
    while found != 0 {
      invariant found < 1 << width

      if sample.count == sample_size { return sample }
      clue = start + masks.first_set_bit(found)
      found = masks.clear_first_set_bit(found)
      (sample.offsets[sample.count], sample.digests[sample.count]) = (clue - cell, @wanted_at(clue))
      sample.count += 1
    }
  }

  for i in sample.count..sample_size {
    (sample.offsets[i], sample.digests[i]) =
      (sample.offsets[i - sample.count], sample.digests[i - sample.count])
  }

  sample
}

// Returns clues from all over the changed rows around a cell, in order. They tell more than its
// neighbors do, if all of those rows have moved together.
pub simd fn Prober.spread_sample(self, cell: Size, clues: [u64]) -> Sample {
  require cell < @facts.cell_count, clues.size == @facts.typed.size
  claim result.surrounds(cell, @facts.cell_count)

  (start, end) = @rows_around(cell, clues)
  total = bitmap.count_in(clues, start, end)
  var sample = Sample { count: min(total, sample_size) }, taken: Size = 0, passed = 0
  for at in start..end by word_size {
    width = min(end - at, word_size)
    word = bitmap.window(clues, at) & bitmap.first_bits(width)
    while taken < sample_size {
      place = bitmap.nth_bit(word, total * (2 * taken + 1) / (2 * sample_size) - passed)
      if place >= width { break }
      (sample.offsets[taken], sample.digests[taken]) = (at + place - cell, @wanted_at(at + place))
      taken += 1
    }

    passed += word.count_ones()
  }

  sample
}

// Returns the cells of enough rows to have plenty of clues. It stops at a row with none, as that
// may be a block's edge, unless they wouldn't fill a sample.
inline fn Prober.rows_around(self, cell: Size, clues: [u64]) -> (Size, Size) {
  require cell < @facts.cell_count, clues.size == @facts.typed.size
  claim cell - margin <= result.0 <= cell < result.1 <= min(cell + margin, @facts.cell_count)

  columns = @facts.columns
  var start = cell - cell % columns, end = min(start + columns, @facts.cell_count)
  var total = bitmap.count_in(clues, start, end)
  for step in 0..2 * sample_rows {
    invariant cell - start < (1 + (step + 1) / 2) * block_reach,
      end - cell <= (1 + step / 2) * block_reach
    invariant 0 <= start <= cell < end <= @facts.cell_count

    if total >= 4 * sample_size { break }
    next = if step % 2 == 0 { start - columns } else { end }
    if next < 0 or next + columns > @facts.cell_count { continue }
    more = bitmap.count_in(clues, next, next + columns)
    if more == 0 and total >= sample_size { continue }
    (start, end, total) = (min(start, next), max(end, next + columns), total + more)
  }

  (start, end)
}

// Returns how much of a cell's sample matches around an old cell, or 0 if those two cells differ.
pub fn Prober.score(self, cell: Size, sample: Sample, from: Size) -> Int {
  require max(cell, from) < @facts.cell_count

  if @old[margin + from] != @wanted_at(cell) { return 0 }
  var score = 0
  for i in 0..sample_size {
    score += Int(@old[margin + from + sample.offsets[i]] == sample.digests[i])
  }

  score
}

// Returns the old cell that scores best, and the nearest such, unless less than half matches there.
pub simd fn Prober.best_source(edit self, cell: Size, sample: Sample) -> Size? {
  require cell < @facts.cell_count
  claim (result else 0) < @facts.cell_count

  (size, sought) = (@facts.cell_count, @wanted_at(cell))
  for start in 0..size by word_size {
    around = @old[start..start + margin + word_size + margin]
    var scores = [u8(0); word_size]
    for i in 0..sample_size {
      shifted = survey.load(around, margin + sample.offsets[i])
      for k in 0..word_size { scores[k] += u8(shifted[k] == sample.digests[i]) }
    }

    for k in 0..word_size {
      scores[k] = if around[margin + k] == sought { scores[k] } else { 0 }
    }

    @scores[start..start + word_size].copy_from(scores)
  }

  var best: u8 = 0
  for score in @scores[..size] { best = max(best, score) }
  if best < sample_size / 2 { return none }
  earlier = @scores[..cell].find_last(best)
  later = @scores[cell..size].find(best) else return earlier
  if earlier is some(from) and cell - from < later { from } else { cell + later }
}

// Returns up to `most` cells that scored as well as the last probe's best source, nearest first.
pub fn Prober.ties(self, cell: Size, source: Size, most: Size) -> List<Size> {
  require max(cell, source) < @facts.cell_count
  claim result.size <= most, result.all(from => from < @facts.cell_count)

  (size, best) = (@facts.cell_count, @scores[source])
  var found = List<Size>(), earlier = @scores[..cell].find_last(best)
  var later = cell + @scores[cell..size].find_or_end(best)
  for done in 0..most {
    invariant found.size <= done
    invariant found.all(from => from < size), (earlier else 0) <= cell <= later <= size

    if earlier is some(from) and (later == size or cell - from < later - cell) {
      found.push(from)
      earlier = @scores[..from].find_last(best)
    } else if later < size {
      found.push(later)
      later += 1 + @scores[later + 1..size].find_or_end(best)
    } else {
      break
    }
  }

  found
}
