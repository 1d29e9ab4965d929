// Generates tables and forms that are being emptied, and tables whose columns move.

import random { Rng }
import ./figures { figure }
import ./moves { Moves, moved }
import ./scenes { Scene }
import /screen { Field, Screen }
import /wire { Block }

// The rows of figures are `step` apart, with rules between them. Once they're emptied they're
// alike, apart from a number of `label_size` digits at the start of each.
pub data Table { scene: Scene, top: Int, count: Int, step: Int, label_size: Int, filler: u8 }

// Where a figure goes in each row.
data Slot { column: Int, width: Int, alignment: Alignment }

table Alignment {
  left
  right
  full
}

const dividers: List<Text> = ["|", "|", " | ", "$", " Qty: "]

pub fn random_table(seed: u64) -> Table {
  var rng = random.new(seed)
  (rows, columns) = [(24, 80), (24, 80), (12, 40), (16, 64), (20, 132)][rng.below(5)]
  (top, step, label_size) = (rng.between(1, 3), [1, 1, 2][rng.below(3)], [0, 0, 2][rng.below(3)])
  count = rng.between(2, (rows - 1 - top) / step)

  // An empty slot is blank, or is filled as on a form.
  (divider, filler) = (dividers[rng.below(dividers.size)], "   _.".bytes[rng.below(5)])
  (divider_attribute, slot_attribute) = ([u8(0), 0, 2][rng.below(3)], [u8(0), 0, 4][rng.below(3)])
  slots = random_slots(edit rng, columns, label_size, divider.size)
  var wanted = Screen.new(rows, columns)
  for row in [0, rows - 1] {
    wanted.write(row * columns, List.filled_by(columns, _ => u8(rng.between(65, 90))), 0)
  }

  for i in 0..count {
    start = (top + i * step) * columns
    if step > 1 {
      wanted.fill(start + columns, columns, '-', divider_attribute)
    }

    if label_size > 0 { wanted.write(start, (i + 1).zero_pad(label_size), 0) }
    for slot in slots {
      wanted.write(start + slot.column - divider.size, divider, divider_attribute)
      wanted.fill(start + slot.column, slot.width, filler, slot_attribute)
    }
  }

  var before = copy wanted
  for i in 0..count {
    for slot in slots {
      size = if slot.alignment == :full { slot.width } else { rng.between(1, slot.width) }
      column = slot.column + if slot.alignment == :right { slot.width - size } else { 0 }
      digits = List.filled_by(size, _ => u8(rng.between(48, 57)))
      before.write((top + i * step) * columns + column, digits, slot_attribute)
    }
  }

  scene = Scene { before, wanted, leave_cursor: rng.chance(0.5) }
  Table { scene, top, count, step, label_size, filler }
}

fn random_slots(edit rng: Rng, columns: Int, label_size: Int, divider_size: Int) -> List<Slot> {
  (most_slots, widest) = ([1, 2, 4, 60][rng.below(4)], [2, 4, 9, 24][rng.below(4)])
  var slots = List<Slot>(), column = label_size + [0, 0, 3, 20][rng.below(4)] + divider_size
  while column < columns and slots.size < most_slots {
    width = min(rng.between(1, widest), columns - column)
    slots.push(Slot { column, width, alignment: Alignment.all[rng.below(3)] })
    column += width + divider_size
  }

  slots
}

// Each figure is the number of the cell that has the "|" before it.
pub fn ruled_table(top: Int, bottom: Int, digits: Int, has_figures: Bool) -> Screen {
  var shown = Screen.new(24, 80)
  shown.put(0, 0, "ABCDEFGHIJ".repeat(8))
  shown.put(23, 0, "KLMNOPQRST".repeat(8))
  for row in top..=bottom {
    for column in 0..80 by digits + 1 {
      shown.put(
        row,
        column,
        if has_figures { "|{(80 * row + column).zero_pad(digits)}" } else { "|" },
      )
    }
  }

  shown
}

// A table on 62 rows of 160. Each column ends with a blank, and has as many of a figure's last
// digits as fit before that.
pub data Ledger { count: Int, width: Int, is_colored: Bool = false, rows: Int = 62 }

fn Ledger.from_row(self, first: Int) -> Screen {
  var shown = Screen.new(62, 160)
  for row in 0..@rows {
    for k in 0..@count {
      digits = "{figure(first + row, k)}".pad_start(@width - 1).last_bytes(@width - 1)
      shown.put(row, k * @width, digits, if @is_colored { u8(1 + k % 3) } else { 0 })
    }
  }

  shown
}

// Scrolls up a row, while the last cell of each column is being typed in.
pub fn Ledger.scroll(self, first: Int = 0) -> Moves {
  typing = List.filled_by(@rows * @count, i => {
    Field { row: i / @count, column: (i % @count + 1) * @width - 1, length: 1 }
  })

  blocks = List.filled_by(@count, k => {
    Block { ..@column_move(k, k), height: @rows - 1, from_row: 1 }
  })

  (before, wanted) = (@from_row(first), @from_row(first + 1))
  Moves { scene: Scene { before, wanted, typing, leave_cursor: true }, blocks }
}

// Puts the columns in this order.
pub fn Ledger.reorder(self, order: [Int], first: Int = 0) -> Moves {
  moved(@from_row(first), List.filled_by(@count, k => @column_move(k, order[k])))
}

fn Ledger.column_move(self, to: Int, from: Int) -> Block {
  Block {
    row: 0,
    column: to * @width,
    height: @rows,
    width: @width - 1,
    from_row: 0,
    from_column: from * @width,
  }
}

// Scrolls or shuffles a table of any height that has up to 50 columns.
pub fn random_ledger(seed: u64) -> Moves {
  var rng = random.new(seed)
  (width, first) = ([3, 3, 4, 5, 6, 8, 16][rng.below(7)], rng.below(1000))
  ledger = Ledger {
    count: min(160 / width, 50),
    width,
    is_colored: rng.chance(0.5),
    rows: if rng.chance(0.5) { 62 } else { rng.between(8, 62) },
  }

  if rng.chance(0.3) { return ledger.scroll(first) }
  var order = List.filled_by(ledger.count, k => k)
  rng.shuffle(edit order)
  ledger.reorder(order, first)
}
