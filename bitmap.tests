type Cell = Int where 0 <= it <= 192

fn cells_of(words: [u64]) -> List<Bool> {
  List.filled_by(words.size * 64, cell => (words[cell / 64] >> (cell % 64)) & 1 == 1)
}

test "searches agree with a list of cells" (a: u64, b: u64, c: u64, x: Cell, y: Cell) {
  words = [a, b, c, 0, 0]
  (cells, start, end) = (cells_of(words), min(x, y), max(x, y))
  expect has(words, start) == cells[start]
  expect count_in(words, start, end) == cells[start..end].count(is_set => is_set)
  expect first_in(start, end, i => words[i])
    == start + (cells[start..end].find(true) else end - start)
  expect after_last_in(start, end, i => words[i])
    == start + 1 + (cells[start..end].find_last(true) else -1)
}

expect nth_bit(0b1101, 0) == 0 and nth_bit(0b1101, 2) == 3 and nth_bit(0b1101, 3) == 64

test "a window is read and flipped" (a: u64, b: u64, bits: u64, start: Cell) {
  var words = [a, b, ~a, ~b, a], cells = cells_of(words)
  expect cells_of([window(words, start)]) == cells[start..start + 64]
  flip(edit words, start, bits)
  for i, is_flipped in cells_of([bits]) { cells[start + i] = cells[start + i] != is_flipped }
  expect cells_of(words) == cells and count(words) == cells.count(is_set => is_set)
}

test "the cells that follow a set's are found across words and bands" (
  words: Band,
  previous: Band,
) {
  expect cells_of(following(words, previous)) == cells_of(concat_bands(previous, words))[511..1023]
}

fn concat_bands(a: Band, b: Band) -> List<u64> { a.list() + b.list() }
