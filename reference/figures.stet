// Makes screens of figures, on which moves are hard to find, and moves parts of them.

import random
import ./moves { Moves, copy_block, put_cut }
import ./scenes { Scene }
import /screen { Field, Screen }
import /wire { Block }

// The number that a row has in a column.
pub fn figure(row: Int, column: Int) -> Int { (37 * (row + 1) + column).pow(3) % 10_007 }

// A table on 62 rows of 160. Each column ends with a blank, and has as many of a figure's last
// digits as fit before that.
pub data Ledger { count: Int, width: Int, is_colored: Bool = false, rows: Int = 62 }

fn Ledger.from_row(self, first: Int) -> Screen {
  var shown = Screen.new(62, 160)
  for row in 0..@rows {
    for k in 0..@count {
      digits = "{figure(first + row, k)}".pad_start(@width - 1).last_bytes(@width - 1)
      shown.put(row, k * @width, digits, if @is_colored { u8(1 + k % 3) } else { 0 })
    }
  }

  shown
}

// Scrolls up a row, while the last cell of each column is being typed in.
pub fn Ledger.scroll(self, first: Int = 0) -> Moves {
  typing = List.filled_by(@rows * @count, i => {
    Field { row: i / @count, column: (i % @count + 1) * @width - 1, length: 1 }
  })

  blocks = List.filled_by(@count, k => {
    Block { ..@column_move(k, k), height: @rows - 1, from_row: 1 }
  })

  (before, wanted) = (@from_row(first), @from_row(first + 1))
  Moves { scene: Scene { before, wanted, typing, leave_cursor: true }, blocks }
}

// Puts the columns in this order.
pub fn Ledger.reorder(self, order: [Int], first: Int = 0) -> Moves {
  moved(@from_row(first), List.filled_by(@count, k => @column_move(k, order[k])))
}

fn Ledger.column_move(self, to: Int, from: Int) -> Block {
  Block {
    row: 0,
    column: to * @width,
    height: @rows,
    width: @width - 1,
    from_row: 0,
    from_column: from * @width,
  }
}

// Scrolls or shuffles a table of any height that has up to 50 columns.
pub fn random_ledger(seed: u64) -> Moves {
  var rng = random.new(seed)
  (width, first) = ([3, 3, 4, 5, 6, 8, 16][rng.below(7)], rng.below(1000))
  ledger = Ledger {
    count: min(160 / width, 50),
    width,
    is_colored: rng.chance(0.5),
    rows: if rng.chance(0.5) { 62 } else { rng.between(8, 62) },
  }

  if rng.chance(0.3) { return ledger.scroll(first) }
  var order = List.filled_by(ledger.count, k => k)
  rng.shuffle(edit order)
  ledger.reorder(order, first)
}

// Returns a dump of binary digits.
pub fn dump(rows: Int, columns: Int, first: Int = 0) -> Screen {
  var shown = Screen.new(rows, columns)
  for row in 0..rows {
    bytes = List.filled_by(columns.ceil_div(9), k => (figure(first + row, k) % 256).to_radix(2, 8))
    put_cut(edit shown, row, 0, bytes.join(" "))
  }

  shown
}

// Returns a bar chart, with a label in each row that stays still as the bars scroll.
pub fn chart(first: Int) -> Screen {
  var shown = Screen.new(62, 160)
  for row in 0..62 {
    shown.put(row, 0, row.zero_pad(6))
    shown.put(row, 8, "#".repeat(1 + figure(first + row - 1, 0) % 150))
  }

  shown
}

// Copies blocks, and leaves the rest of a screen as it was.
pub fn moved(take before: Screen, take blocks: List<Block>) -> Moves {
  var wanted = copy before
  for block in blocks { copy_block(edit wanted, before, block) }
  Moves { scene: Scene { before, wanted, leave_cursor: true }, blocks }
}
