// Makes screens of ordinary text, which is full of repeated words and blanks, and moves parts of
// it.

import random { Rng }
import ./scenes { Scene }
import /screen { Field, Screen }
import /wire { Block }

const words: List<Text> = [
  "MOVE", "ADD", "PERFORM", "IF", "TO", "FROM", "GIVING", "TOTAL", "COUNT", "NAME", "READ", "WRITE",
  "RATE", "HOURS", "ZERO", "END",
]

pub fn line(n: Int) -> Text {
  List.filled_by(6 + n % 7, k => words[(37 * n + k).pow(3) % 10_007 % 16]).join(" ")
}

// Puts text in a row, and cuts it off at the end.
pub fn put_cut(edit shown: Screen, row: Int, column: Int, text: Str, attribute: u8 = 0) {
  shown.put(row, column, text.first_bytes(shown.columns - column), attribute)
}

// Returns a screen with a line in each row.
pub fn listing(first_line: Int = 1, rows: Int = 24, columns: Int = 80) -> Screen {
  var shown = Screen.new(rows, columns)
  for row in 0..rows { put_cut(edit shown, row, 0, line(first_line + row)) }
  shown
}

// A scene, and the blocks that were moved to make it.
pub data Moves { scene: Scene, blocks: List<Block> }

// What the screen has where a block was.
table Uncovered {
  same
  blank
  new_text
}

// Lines may be short, fill their rows, be indented or be missing.
fn random_page(edit rng: Rng, rows: Int, columns: Int) -> Screen {
  var shown = Screen.new(rows, columns)
  (lines_per_row, blank_chance) = (rng.between(1, 4), [0.0, 0.0, 0.2][rng.below(3)])
  (most_indent, bright_chance) = ([0, 0, 12][rng.below(3)], [0.0, 0.2][rng.below(2)])
  for row in 0..rows {
    if rng.chance(blank_chance) { continue }
    text = List.filled_by(lines_per_row, _ => line(rng.below(10_000))).join(" ")
    put_cut(
      edit shown,
      row,
      rng.between(0, min(most_indent, columns - 1)),
      text,
      u8(rng.chance(bright_chance)),
    )
  }

  shown
}

// Returns a start, a length and another start, within start..end. Short lengths and distances are
// common.
fn random_span(edit rng: Rng, start: Int, end: Int) -> (Int, Int, Int) {
  length = rng.between(1, if rng.chance(0.25) { min(6, end - start) } else { end - start })
  from = rng.between(start, end - length)
  near = (from + rng.between(-3, 3)).clamp(start, end - length)
  (if rng.chance(0.5) { near } else { rng.between(start, end - length) }, length, from)
}

pub fn copy_block(edit shown: Screen, source: Screen, block: Block) {
  for i in 0..block.height {
    from = (block.from_row + i) * shown.columns + block.from_column
    shown.copy_cells_of(source, from, (block.row + i) * shown.columns + block.column, block.width)
  }
}

// Copies blocks, and leaves the rest of a screen as it was.
pub fn moved(take before: Screen, take blocks: List<Block>) -> Moves {
  var wanted = copy before
  for block in blocks { copy_block(edit wanted, before, block) }
  Moves { scene: Scene { before, wanted, leave_cursor: true }, blocks }
}

// Cuts a page into panes, and moves a block of any size by any distance in each.
pub fn random_moves(
  seed: u64,
  rows: Int,
  columns: Int,
  panes_down: Int,
  panes_across: Int,
) -> Moves {
  var rng = random.new(seed), blocks = List<Block>()
  before = random_page(edit rng, rows, columns)
  var wanted = copy before
  uncovered = match Uncovered.all[rng.below(3)] {
    :same => before
    :blank => Screen.new(rows, columns)
    :new_text => random_page(edit rng, rows, columns)
  }

  for down in 0..panes_down {
    for across in 0..panes_across {
      (row, height, from_row) =
        random_span(edit rng, rows * down / panes_down, rows * (down + 1) / panes_down)
      (column, width, from_column) = random_span(
        edit rng,
        columns * across / panes_across,
        columns * (across + 1) / panes_across,
      )
      block = Block { row, column, height, width, from_row, from_column }
      copy_block(edit wanted, uncovered, Block { ..block, row: from_row, column: from_column })
      copy_block(edit wanted, before, block)
      blocks.push(block)
    }
  }

  Moves { scene: Scene { before, wanted, leave_cursor: rng.chance(0.5) }, blocks }
}

// Returns what's left to do once the blocks have been copied.
pub fn Moves.rest(self) -> Scene {
  var scene = copy @scene
  for block in @blocks { copy_block(edit scene.before, @scene.before, block) }
  scene
}

// Scrolls a page by a few rows, past fields that are anywhere.
pub fn random_scroll(seed: u64, rows: Int, columns: Int, field_count: Int) -> Scene {
  var rng = random.new(seed)
  distance = rng.between(1, 3)
  page = random_page(edit rng, rows + distance, columns)
  var top = Screen.new(rows, columns), bottom = Screen.new(rows, columns)
  top.copy_cells_of(page, 0, 0, rows * columns)
  bottom.copy_cells_of(page, distance * columns, 0, rows * columns)
  typing = List.filled_by(field_count, _ => {
    Field { row: rng.below(rows), column: rng.below(columns - 10), length: rng.between(1, 10) }
  })

  (before, wanted) = if rng.chance(0.5) { (top, bottom) } else { (bottom, top) }
  Scene { before, wanted, typing, leave_cursor: true }
}
