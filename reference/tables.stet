// Generates tables and forms that are being emptied, for the tests.

import random { Rng }
import ./scenes { Scene }
import /screen { Screen }

// The rows of figures are `step` apart, with rules between them. Once they're emptied they're
// alike, apart from a number of `label_size` digits at the start of each.
pub data Table { scene: Scene, top: Int, count: Int, step: Int, label_size: Int, filler: u8 }

// Where a figure goes in each row.
data Slot { column: Int, width: Int, alignment: Alignment }

table Alignment {
  left
  right
  full
}

const dividers: List<Text> = ["|", "|", " | ", "$", " Qty: "]

pub fn random_table(seed: u64) -> Table {
  var rng = random.new(seed)
  (rows, columns) = [(24, 80), (24, 80), (12, 40), (16, 64), (20, 132)][rng.below(5)]
  (top, step, label_size) = (rng.between(1, 3), [1, 1, 2][rng.below(3)], [0, 0, 2][rng.below(3)])
  count = rng.between(2, (rows - 1 - top) / step)

  // An empty slot is blank, or is filled as on a form.
  (divider, filler) = (dividers[rng.below(dividers.size)], "   _.".bytes[rng.below(5)])
  (divider_attribute, slot_attribute) = ([u8(0), 0, 2][rng.below(3)], [u8(0), 0, 4][rng.below(3)])
  slots = random_slots(edit rng, columns, label_size, divider.size)
  var wanted = Screen.new(rows, columns)
  for row in [0, rows - 1] {
    wanted.write(row * columns, List.filled_by(columns, _ => u8(rng.between(65, 90))), 0)
  }

  for i in 0..count {
    start = (top + i * step) * columns
    if step > 1 {
      wanted.fill(start + columns, columns, '-', divider_attribute)
    }

    if label_size > 0 { wanted.write(start, (i + 1).zero_pad(label_size), 0) }
    for slot in slots {
      wanted.write(start + slot.column - divider.size, divider, divider_attribute)
      wanted.fill(start + slot.column, slot.width, filler, slot_attribute)
    }
  }

  var before = copy wanted
  for i in 0..count {
    for slot in slots {
      size = if slot.alignment == :full { slot.width } else { rng.between(1, slot.width) }
      column = slot.column + if slot.alignment == :right { slot.width - size } else { 0 }
      figure = List.filled_by(size, _ => u8(rng.between(48, 57)))
      before.write((top + i * step) * columns + column, figure, slot_attribute)
    }
  }

  scene = Scene { before, wanted, leave_cursor: rng.chance(0.5) }
  Table { scene, top, count, step, label_size, filler }
}

fn random_slots(edit rng: Rng, columns: Int, label_size: Int, divider_size: Int) -> List<Slot> {
  (most_slots, widest) = ([1, 2, 4, 60][rng.below(4)], [2, 4, 9, 24][rng.below(4)])
  var slots = List<Slot>(), column = label_size + [0, 0, 3, 20][rng.below(4)] + divider_size
  while column < columns and slots.size < most_slots {
    width = min(rng.between(1, widest), columns - column)
    slots.push(Slot { column, width, alignment: Alignment.all[rng.below(3)] })
    column += width + divider_size
  }

  slots
}
