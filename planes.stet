// Finds the best sources for eight rows at once, for a screen on which many rows have changed.
//
// Each cell is reduced to a byte, its digest, and each word of a row to eight planes, which have
// one bit of each digest. Two cells differ if any of their planes do. So a vector that has a plane
// from each of eight rows does the work of one that has characters and one that has attributes, and
// counts each row's differences in a lane of its own.
//
// Cells that differ in both ways can have the same digest. A score here is then too good, so the
// winner's has to be checked.

import masks
import ./bitmap { Band, band, band_at, band_size, word_size }
import ./rows { Rows, Score, one_difference, reach }
import ./screen { max_cell_count }
import ./survey

const plane_count = 8

// One word of a band of eight rows.
type Tile = [Band; plane_count]

// The best scores by digests, for some rows from `start` on. A score is huge if there's no source.
pub type Matches { start: Size = 0, old: List<Best> = [], new: List<Best> = [] }

type Best = u64 where it <= unusable

const unusable: u64 = 1 << 60

// A source's ranks for the rows from `overhang` above it on.
const overhang = reach + band_size
type Ranks = [u64; 2 * overhang + band_size]
const old_ranks: Ranks = list_ranks(false)
const new_ranks: Ranks = list_ranks(true)

fn list_ranks(are_new: Bool) -> Ranks {
  var ranks: Ranks = [unusable; 2 * overhang + band_size]
  for rows_down in -reach..=reach {
    if rows_down < 0 or (rows_down > 0 and not are_new) {
      ranks[overhang - rows_down] = u64(rows.rank_of(rows_down, are_new))
    }
  }

  ranks
}

pub fn Matches.empty() -> Matches { Matches {} }

// Scores the rows in start..end.
pub fn Matches.new(
  old_rows: read Rows?,
  new_rows: Rows,
  has_typing: [Bool],
  start: Size,
  end: Size,
) -> Matches {
  require start % band_size == 0, start < end <= has_typing.size, new_rows.count == has_typing.size
  require if old_rows is some(grid) {
    grid.count == new_rows.count and grid.columns == new_rows.columns
  }

  claim if old_rows is not none { result.covers_old() }

  top = max(start - reach, 0)
  (targets, bottom) = (Tiles.new(new_rows, top, end), min(end + reach, has_typing.size))
  penalties = List.filled_by((bottom - top).round_up(band_size), i => {
    if has_typing.get(top + i) == false { 0 } else { unusable }
  })

  first = (start - top) / band_size
  Matches {
    start,
    old: if old_rows is some(grid) {
      best_scores(targets, first, Tiles.new(grid, top, bottom), false, penalties)
    } else {
      []
    },
    new: best_scores(targets, first, targets, true, penalties),
  }
}

pub fn Matches.has(self, row: Size) -> Bool { @start <= row < @start + @new.size }

// Whether the old rows were among the sources.
pub fn Matches.covers_old(self) -> Bool { @old.size == @new.size }

pub inline fn Matches.best(self, row: Size, with_old: Bool) -> Score {
  require @has(row), not with_old or @covers_old()

  Int(min(@new[row - @start], if with_old { @old[row - @start] } else { unusable }))
}

// Each band has a tile for each word of a row.
type Tiles { band_count: Size, words: Size, tiles: List<Tile> }
  where tiles.size == band_count * words, 1 <= words <= max_cell_count / word_size

simd fn Tiles.new(grid: Rows, top: Size, bottom: Size) -> Tiles {
  require top < bottom <= grid.count
  claim result.band_count == (bottom - top).ceil_div(band_size)
  claim result.words == grid.columns.ceil_div(word_size)

  (columns, band_count) = (grid.columns, (bottom - top).ceil_div(band_size))
  words = columns.ceil_div(word_size)
  var tiles = List.filled(band_count * words, [[u64(0); band_size]; plane_count])
  for column in 0..columns by word_size {
    word = rows.word_at(column, columns)
    var in_word = [u8(0); word_size], start = top * columns + word.start
    for k in 0..word_size {
      in_word[k] = if u8(k) >= u8(word.skipped) { 255 } else { 0 }
    }

    for i in 0..bottom - top {
      invariant start == (top + i) * columns + word.start

      (characters, attributes) =
        (survey.load(grid.cells.characters, start), survey.load(grid.cells.attributes, start))

      var digests = [u8(0); word_size]
      for k in 0..word_size {
        digests[k] = survey.digest(characters[k], attributes[k]) & in_word[k]
      }

      edit tile = tiles[i / band_size * words + column / word_size]
      for plane in 0..plane_count {
        tile[plane][i % band_size] = masks.bitmask_x64(k => digests[k] & (u8(1) << plane) != 0)
      }

      start += columns
    }
  }

  Tiles { band_count, words, tiles }
}

// Returns the best score of each target from band number `first` on. Both sets of tiles begin with
// the same row, as do the penalties, which rule out some sources.
simd fn best_scores(
  targets: Tiles,
  first: Size,
  sources: Tiles,
  are_new: Bool,
  penalties: [u64],
) -> List<Best> {
  require first <= targets.band_count <= sources.band_count, sources.words == targets.words
  require penalties.size >= sources.band_count * band_size
  claim result.size == (targets.band_count - first) * band_size

  (ranks, words) = (if are_new { new_ranks[..] } else { old_ranks[..] }, targets.words)
  var scores = List.filled((targets.band_count - first) * band_size, Best(0))
  for number in first..targets.band_count {
    target = targets.tiles[number * words..][..words]
    top = max(number - reach / band_size, 0)
    bottom = if are_new {
      number + 1
    } else {
      min(number + reach / band_size + 1, sources.band_count)
    }

    var best = [Best(unusable); band_size]
    for other in top..bottom {
      differences = score_differences(target, sources.tiles[other * words..][..words])
      source_penalties = penalties[other * band_size..][..band_size]
      source_ranks = ranks[overhang + (number - other - 1) * band_size..][..2 * band_size]
      for lane in 0..band_size {
        (rank, penalty) = (band_at(source_ranks, band_size - lane), source_penalties[lane])
        score = differences[lane]
        for k in 0..band_size { best[k] = min(best[k], score[k] | rank[k] | penalty) }
      }
    }

    scores[(number - first) * band_size..][..band_size].copy_from(best)
  }

  scores
}

// For each row of a source band, scores the cells in which each row of a target band differs.
inline fn score_differences(targets: [Tile], sources: [Tile]) -> [Band; band_size] {
  require targets.size == sources.size <= max_cell_count / word_size

  var scores = [[u64(0); band_size]; band_size]
  for word, source in sources {
    var wanted = [[u64(0); band_size]; plane_count]
    for plane in 0..plane_count { wanted[plane] = targets[word][plane] }
    for lane in 0..band_size {
      invariant every i in 0..band_size {
        every k in 0..band_size {
          scores[i][k] <= (word + Int(i < lane)) * word_size * one_difference
        }
      }

      var differences = band(_ => 0)
      for plane in 0..plane_count {
        bits = source[plane][lane]
        for k in 0..band_size { differences[k] |= wanted[plane][k] ^ bits }
      }

      scores[lane] = add_differences(scores[lane], differences)
    }
  }

  scores
}

// The claim shows that the sum doesn't wrap. A guard on it would slow the encoder's busiest loop.
inline fn add_differences(score: Band, differences: Band) -> Band {
  proved require every k in 0..band_size { score[k] <= 1 << 56 }
  claim every k in 0..band_size {
    score[k] <= result[k] <= score[k] + word_size * one_difference
  }

  band(k => score[k] +% u64(differences[k].count_ones() * one_difference))
}
