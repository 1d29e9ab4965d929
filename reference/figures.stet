// Makes screens of figures, on which moves are hard to find, and moves parts of them.

import random
import ./moves { Moves, copy_block, put_cut }
import ./scenes { Scene }
import /screen { Field, Screen }
import /wire { Block }

// The number that a row has in a column.
pub fn figure(row: Int, column: Int) -> Int { (37 * (row + 1) + column).pow(3) % 10_007 }

// A table on 62 rows of 160. Each column ends with a blank, and has as many of a figure's last
// digits as fit before that.
pub data Ledger { count: Int, width: Int, is_colored: Bool = false, rows: Int = 62 }

fn Ledger.from_row(self, first: Int) -> Screen {
  var shown = Screen.new(62, 160)
  for row in 0..@rows {
    for k in 0..@count {
      digits = "{figure(first + row, k)}".pad_start(@width - 1).last_bytes(@width - 1)
      shown.put(row, k * @width, digits, if @is_colored { u8(1 + k % 3) } else { 0 })
    }
  }

  shown
}

// Scrolls up a row, while the last cell of each column is being typed in.
pub fn Ledger.scroll(self, first: Int = 0) -> Moves {
  typing = List.filled_by(@rows * @count, i => {
    Field { row: i / @count, column: (i % @count + 1) * @width - 1, length: 1 }
  })

  blocks = List.filled_by(@count, k => {
    Block { ..@column_move(k, k), height: @rows - 1, from_row: 1 }
  })

  (before, wanted) = (@from_row(first), @from_row(first + 1))
  Moves { scene: Scene { before, wanted, typing, leave_cursor: true }, blocks }
}

// Puts the columns in this order.
pub fn Ledger.reorder(self, order: [Int], first: Int = 0) -> Moves {
  moved(@from_row(first), List.filled_by(@count, k => @column_move(k, order[k])))
}

fn Ledger.column_move(self, to: Int, from: Int) -> Block {
  Block {
    row: 0,
    column: to * @width,
    height: @rows,
    width: @width - 1,
    from_row: 0,
    from_column: from * @width,
  }
}

// Scrolls or shuffles a table of any height that has up to 50 columns.
pub fn random_ledger(seed: u64) -> Moves {
  var rng = random.new(seed)
  (width, first) = ([3, 3, 4, 5, 6, 8, 16][rng.below(7)], rng.below(1000))
  ledger = Ledger {
    count: min(160 / width, 50),
    width,
    is_colored: rng.chance(0.5),
    rows: if rng.chance(0.5) { 62 } else { rng.between(8, 62) },
  }

  if rng.chance(0.3) { return ledger.scroll(first) }
  var order = List.filled_by(ledger.count, k => k)
  rng.shuffle(edit order)
  ledger.reorder(order, first)
}

// Returns a dump of binary digits.
pub fn dump(rows: Int, columns: Int, first: Int = 0) -> Screen {
  var shown = Screen.new(rows, columns)
  for row in 0..rows {
    bytes = List.filled_by(columns.ceil_div(9), k => (figure(first + row, k) % 256).to_radix(2, 8))
    put_cut(edit shown, row, 0, bytes.join(" "))
  }

  shown
}

// Each row of these is made of the same few parts.
const repetitive_parts: List<List<Text>> = [
  ["0", "1"],
  ["TRUE  ", "FALSE "],
  ["00 ", "00 ", "40 ", "FF ", "C1 "],
  ["JOB101 ENDED ", "JOB102 ENDED ", "JOB101 BEGAN ", "RC=0000 ", "RC=0004 "],
]

// Copies a wide block of one or a few rows, in text that looks much the same everywhere.
pub fn random_repetitive_move(seed: u64, rows: Int, columns: Int) -> Moves {
  var rng = random.new(seed)
  var before = dump(rows, columns, first: rng.below(1000))
  if repetitive_parts.get(rng.below(repetitive_parts.size + 2)) is some(parts) {
    for row in 0..rows {
      text = List.filled_by(columns, _ => parts[rng.below(parts.size)]).join("")
      put_cut(edit before, row, 0, text)
    }
  }

  (height, width) = ([1, 1, 2, 3, 6][rng.below(5)], rng.between(30, columns))
  (row, from_row) = (rng.between(0, rows - height), rng.between(0, rows - height))
  (column, from_column) = (rng.between(0, columns - width), rng.between(0, columns - width))
  moved(before, [Block { row, column, height, width, from_row, from_column }])
}

// How a bar is drawn.
pub table Bar {
  solid
  colored
  dotted
  right_aligned
}

// A bar chart, with a label in each row that stays still as the bars scroll.
pub data Chart { rows: Int = 62, columns: Int = 160, longest: Int = 150, bar: Bar = :solid }

pub fn Chart.from_bar(self, first: Int) -> Screen {
  var shown = Screen.new(@rows, @columns)
  for row in 0..@rows {
    size = 1 + figure(first + row - 1, 0) % @longest
    shown.put(row, 0, row.zero_pad(6))
    match @bar {
      :solid => shown.put(row, 8, "#".repeat(size))
      :colored => shown.put(row, 8, " ".repeat(size), u8(1 + figure(first + row, 1) % 3))
      :dotted => shown.put(row, 8, "=".repeat(size).pad_end(@longest, '.'), attribute: 2)
      :right_aligned => shown.put(row, 8, "#".repeat(size).pad_start(@longest))
    }
  }

  shown
}

// Scrolls a chart a few rows, either way.
pub fn random_chart_step(seed: u64, rows: Int, columns: Int) -> Moves {
  var rng = random.new(seed)
  (longest, bar) = (rng.between(20, columns - 8), Bar.all[rng.below(Bar.all.size)])
  chart = Chart { rows, columns, longest, bar }
  (first, distance) = (rng.between(10, 1000), [1, 1, -1, 2, -3][rng.below(5)])
  block = Block {
    row: max(-distance, 0),
    column: 8,
    height: rows - distance.abs(),
    width: longest,
    from_row: max(distance, 0),
    from_column: 8,
  }

  (before, wanted) = (chart.from_bar(first), chart.from_bar(first + distance))
  Moves { scene: Scene { before, wanted, leave_cursor: true }, blocks: [block] }
}

// Copies blocks, and leaves the rest of a screen as it was.
fn moved(take before: Screen, take blocks: List<Block>) -> Moves {
  var wanted = copy before
  for block in blocks { copy_block(edit wanted, before, block) }
  Moves { scene: Scene { before, wanted, leave_cursor: true }, blocks }
}
