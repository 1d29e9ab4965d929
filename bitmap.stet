// Sets of cells, with a bit for each. Cell n is bit n % 64 of word n / 64.
//
// Vectors work on a band of words at a time. A bitmap has whole bands, which cover the place just
// past the last cell, and then a spare word, so that a window can begin anywhere.

import masks

pub const word_size = 64
pub const band_size = 8

pub type Band = [u64; band_size]
pub type WordCells = Int where 0 <= it <= word_size

// Returns the number of words in a bitmap.
pub fn size_for(cell_count: Size) -> Size {
  (cell_count / (band_size * word_size) + 1) * band_size + 1
}

pub fn new(cell_count: Size) -> List<u64> {
  claim result.size == size_for(cell_count)

  List.filled(size_for(cell_count), u64(0))
}

// Returns a word whose first `size` bits are set.
pub inline fn first_bits(size: WordCells) -> u64 {
  claim every k in 0..word_size { has_bit(result, k) == (k < size) }

  if size == word_size { u64.max_value() } else { (u64(1) << size) - 1 }
}

pub inline fn has(words: [u64], cell: Size) -> Bool {
  require cell / word_size < words.size

  (words[cell / word_size] >> (cell % word_size)) & 1 == 1
}

pub inline fn remove(edit words: [u64], cell: Size) {
  require cell / word_size < words.size

  words[cell / word_size] &= ~(u64(1) << (cell % word_size))
}

// Whether a cell is in a set, given its word.
pub spec fn is_set(word: u64, cell: Int) -> Bool { has_bit(word, cell.floor_mod(word_size)) }

// Returns the bits of the 64 cells from `start` on. It always reads two words.
pub inline fn window(words: [u64], start: Size) -> u64 {
  require start / word_size + 1 < words.size
  claim every cell in start..start + word_size {
    has_bit(result, cell - start) == is_set(words[cell / word_size], cell)
  }

  (index, shift) = (start / word_size, start % word_size)
  (words[index] >> shift) | (words[index + 1] <<% 1 <<% (63 - shift))
}

// Flips some bits of the 64 cells from `start` on. It always writes two words.
pub inline fn flip(edit words: [u64], start: Size, bits: u64) {
  require start / word_size + 1 < words.size

  (index, shift) = (start / word_size, start % word_size)
  words[index] ^= bits <<% shift
  words[index + 1] ^= bits >> 1 >> (63 - shift)
}

pub inline fn count(words: [u64]) -> Int { words.sum(word => word.count_ones()) }

pub inline fn count_in(words: [u64], start: Size, end: Size) -> Size {
  require start <= end, end / word_size + 1 < words.size
  claim result <= end - start + word_size

  var found: Size = 0
  for at in start..end by word_size {
    invariant found <= at - start

    found += (window(words, at) & first_bits(min(end - at, word_size))).count_ones()
  }

  found
}

// Returns the number of the set bit that has `skipped` others below it, or else 64.
pub inline fn nth_bit(word: u64, skipped: Int) -> WordCells {
  if skipped >= word.count_ones() { return word_size }
  var rest = word
  for _ in 0..skipped { rest = masks.clear_first_set_bit(rest) }
  masks.first_set_bit(rest)
}

// Returns the first of the set's cells in start..end, or else `end`. The set is given a word
// at a time, so that it can be a bitmap's complement.
pub inline fn first_in(start: Size, end: Size, word: fn(Size) -> u64) -> Size {
  claim min(start, end) <= result <= end
  claim result == end or is_set(word(result / word_size), result)
  claim every cell in start..result { not is_set(word(cell / word_size), cell) }

  var index = start / word_size, base = start, bits = word(index) >> (start % word_size)
  while bits == 0 {
    invariant base == max(start, index * word_size) and index == base / word_size
    invariant bits == word(index) >> (base % word_size)
    invariant every cell in start..base { not is_set(word(cell / word_size), cell) }

    index += 1
    base = index * word_size
    if base >= end { return end }
    bits = word(index)
  }

  proof none_before_first(word(index), base % word_size)

  min(base + bits.trailing_zeros(), end)
}

proof fn none_before_first(word: u64, from: masks.Lane64) {
  require word >> from != 0

  spec first = from + (word >> from).trailing_zeros()
  claim has_bit(word, first)
  claim every k in 0..word_size {
    if from <= k < first { not has_bit(word, k) }
  }
}

// Returns the place just after the last of the set's cells in start..end, or else `start`.
pub inline fn after_last_in(start: Size, end: Size, word: fn(Size) -> u64) -> Size {
  claim start <= result <= max(start, end)
  claim result == start or is_set(word((result - 1) / word_size), result - 1)
  claim every cell in result..end { not is_set(word(cell / word_size), cell) }

  var index = end / word_size, bits = word(index) & first_bits(end % word_size)
  while bits == 0 {
    invariant 0 <= index <= end / word_size
    invariant every k in 0..word_size {
      has_bit(bits, k) == (index * word_size + k < end and has_bit(word(index), k))
    }

    invariant every cell in (index + 1) * word_size..end {
      not is_set(word(cell / word_size), cell)
    }

    if index * word_size <= start { return start }
    index -= 1
    bits = word(index)
  }

  max((index + 1) * word_size - bits.leading_zeros(), start)
}

pub inline fn band(word: fn(Int) -> u64) -> Band {
  var words: Band = [0; band_size]
  for k in 0..band_size { words[k] = word(k) }
  words
}

pub inline fn band_at(words: [u64], start: Size) -> Band {
  require start + band_size <= words.size

  var loaded: Band = [0; band_size]
  loaded.copy_from(words[start..start + band_size])
  loaded
}

// Returns the cells that come just after those of a set, given a band of it and the band before.
pub inline fn following(words: Band, previous: Band) -> Band {
  earlier = band(k => if k == 0 { previous[band_size - 1] } else { words[k - 1] })
  band(k => (words[k] <<% 1) | (earlier[k] >> 63))
}
