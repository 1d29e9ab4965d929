// Makes dumps and charts, on which moves are hard to find, and moves parts of them.

import random
import ./moves { Moves, moved, put_cut }
import ./scenes { Scene }
import /screen { Screen }
import /wire { Block }

// The number that a row has in a column.
pub fn figure(row: Int, column: Int) -> Int { (37 * (row + 1) + column).pow(3) % 10_007 }

// Returns a dump of binary digits.
pub fn dump(rows: Int, columns: Int, first: Int = 0) -> Screen {
  var shown = Screen.new(rows, columns)
  for row in 0..rows {
    bytes = List.filled_by(columns.ceil_div(9), k => (figure(first + row, k) % 256).to_radix(2, 8))
    put_cut(edit shown, row, 0, bytes.join(" "))
  }

  shown
}

// Each row of these is made of the same few parts.
const repetitive_parts: List<List<Text>> = [
  ["0", "1"],
  ["TRUE  ", "FALSE "],
  ["00 ", "00 ", "40 ", "FF ", "C1 "],
  ["JOB101 ENDED ", "JOB102 ENDED ", "JOB101 BEGAN ", "RC=0000 ", "RC=0004 "],
]

// Copies a wide block of one or a few rows, in text that looks much the same everywhere.
pub fn random_repetitive_move(seed: u64, rows: Int, columns: Int) -> Moves {
  var rng = random.new(seed)
  var before = dump(rows, columns, first: rng.below(1000))
  if repetitive_parts.get(rng.below(repetitive_parts.size + 2)) is some(parts) {
    for row in 0..rows {
      text = List.filled_by(columns, _ => parts[rng.below(parts.size)]).join("")
      put_cut(edit before, row, 0, text)
    }
  }

  (height, width) = ([1, 1, 2, 3, 6][rng.below(5)], rng.between(30, columns))
  (row, from_row) = (rng.between(0, rows - height), rng.between(0, rows - height))
  (column, from_column) = (rng.between(0, columns - width), rng.between(0, columns - width))
  moved(before, [Block { row, column, height, width, from_row, from_column }])
}

// How a bar is drawn.
pub table Bar {
  solid
  colored
  dotted
  right_aligned
}

// A bar chart, with a label in each row that stays still as the bars scroll.
pub data Chart { rows: Int = 62, columns: Int = 160, longest: Int = 150, bar: Bar = :solid }

pub fn Chart.from_bar(self, first: Int) -> Screen {
  var shown = Screen.new(@rows, @columns)
  for row in 0..@rows {
    size = 1 + figure(first + row - 1, 0) % @longest
    shown.put(row, 0, row.zero_pad(6))
    match @bar {
      :solid => shown.put(row, 8, "#".repeat(size))
      :colored => shown.put(row, 8, " ".repeat(size), u8(1 + figure(first + row, 1) % 3))
      :dotted => shown.put(row, 8, "=".repeat(size).pad_end(@longest, '.'), attribute: 2)
      :right_aligned => shown.put(row, 8, "#".repeat(size).pad_start(@longest))
    }
  }

  shown
}

// Scrolls a chart a few rows, either way.
pub fn random_chart_step(seed: u64, rows: Int, columns: Int) -> Moves {
  var rng = random.new(seed)
  (longest, bar) = (rng.between(20, columns - 8), Bar.all[rng.below(Bar.all.size)])
  chart = Chart { rows, columns, longest, bar }
  (first, distance) = (rng.between(10, 1000), [1, 1, -1, 2, -3][rng.below(5)])
  block = Block {
    row: max(-distance, 0),
    column: 8,
    height: rows - distance.abs(),
    width: longest,
    from_row: max(distance, 0),
    from_column: 8,
  }

  (before, wanted) = (chart.from_bar(first), chart.from_bar(first + distance))
  Moves { scene: Scene { before, wanted, leave_cursor: true }, blocks: [block] }
}
