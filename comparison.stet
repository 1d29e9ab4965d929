// Compares what a terminal shows with what's wanted.

import ./screen { Cells, space }

// A typed cell is neither right nor wrong, and can only be jumped over.
pub type Mark = correct | stale | typed

pub inline fn differs(a: Cells, b: Cells, cell: Size) -> Bool {
  (a.characters[cell] != b.characters[cell]) | (a.attributes[cell] != b.attributes[cell])
}

pub simd fn compare(shown: Cells, wanted: Cells, edit marks: [Mark]) {
  require shown.characters.size == marks.size, wanted.characters.size == marks.size

  for cell in 0..marks.size {
    marks[cell] = if differs(shown, wanted, cell) { :stale } else { :correct }
  }
}

// Returns a lower bound on the bytes that painting takes. A stale cell's character has to be sent,
// unless it's a space or the same as the one before.
pub simd fn least_size(marks: [Mark], characters: [u8]) -> Int {
  require characters.size == marks.size

  var count = 0
  for cell in 1..marks.size {
    is_new = (characters[cell] != space) & (characters[cell] != characters[cell - 1])
    count += Int(is_new & (marks[cell] == :stale))
  }

  count
}
