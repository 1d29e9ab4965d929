// Generates pairs of screens, for the tests and for reference/compare.stet.

import random
import ./fields { field_at }
import /cell_set { CellSet }
import /encoder
import /request { Change, Goal }
import /screen { Field, Screen }
import /stand_in

pub data Scene {
  before: Screen,
  wanted: Screen,
  typing: List<Field> = [],
  leave_cursor: Bool = false,
  unknown: List<Field> = [],
}

pub fn Scene.typed(self) -> CellSet { CellSet.new(@typing, @wanted) }

pub fn Scene.goal(self) -> Goal {
  Goal { wanted: @wanted, typed: @typed(), leave_cursor: @leave_cursor }
}

pub fn Scene.change(self) -> Change {
  Change { before: @before, goal: @goal(), unknown: CellSet.unless_empty(@unknown, @wanted) }
}

// Returns the old screen that the encoder's searches are given.
pub fn Scene.assumed(self) -> Screen {
  stand_in.put_in(@before, @wanted, @typed(), @change().unknown else return @before)
}

// Returns the encoder's stream with blocks, unchecked and however long it is.
pub fn Scene.stream_with_blocks(self) -> List<u8>? {
  assumed = @assumed()
  encoder.encode_with_blocks(Change { ..@change(), before: assumed }, limit: 1 << 40)
}

// Adds unknown stretches, which are in no order, and may overlap each other or a field, be empty or
// reach the last cell.
pub fn Scene.with_unknown(take self, seed: u64) -> Scene {
  var rng = random.new(~seed)
  (size, columns) = (@wanted.cell_count(), @wanted.columns)
  unknown = List.filled_by([1, 3, 12][rng.below(3)], _ => {
    start = if rng.chance(0.1) { size - 1 } else { rng.below(size) }
    length = min(rng.between(0, [2, 12, 12, 70, size / 2][rng.below(5)]), size - start)
    field_at(start, length, columns)
  })

  Scene { ..self, unknown }
}

// Makes two screens that have much in common. Few characters and attributes are used, so that runs
// and chance matches are common, and rows are moved, repeated and then edited.
pub fn random_scene(seed: u64, max_rows: Int, max_columns: Int) -> Scene {
  var rng = random.new(seed)
  (rows, columns) = (rng.between(1, max_rows), rng.between(1, max_columns))
  var before = Screen.new(rows, columns)
  for _ in 0..rng.below(6 * rows) { scribble(edit rng, edit before) }

  var wanted = copy before
  shift = rng.between(-rows, rows)
  for row in 0..rows {
    match rng.below(6) {
      0 | 1 => wanted.copy_row_of(before, (row + shift).floor_mod(rows) * columns, row * columns)
      2 => wanted.copy_row(rng.below(row + 1) * columns, row * columns)
      3 => scribble(edit rng, edit wanted)
      else => {}
    }
  }

  for _ in 0..rng.below(6) { scribble(edit rng, edit wanted) }
  before.move_cursor(rng.below(rows), rng.below(columns))
  wanted.move_cursor(rng.below(rows), rng.below(columns))
  typing = List.filled_by(max(rng.between(-2, 3), 0), _ => {
    start = rng.below(rows * columns)
    length = min(rng.below(6), rows * columns - start)
    field_at(start, length, columns)
  })

  Scene { before, wanted, typing, leave_cursor: rng.chance(0.5) }
}

fn scribble(edit rng: random.Rng, edit shown: Screen) {
  characters: [u8; 6] = [' ', ' ', 'a', 'b', 0, 255]
  attributes: [u8; 6] = [0, 0, 0, 15, 16, 255]
  start = rng.below(shown.cell_count())
  length = min(rng.between(1, if rng.chance(0.5) { 4 } else { 40 }), shown.cell_count() - start)
  attribute = attributes[rng.below(6)]
  if rng.chance(0.4) {
    shown.fill(start, length, characters[rng.below(6)], attribute)
  } else {
    shown.write(start, List.filled_by(length, _ => characters[rng.below(6)]), attribute)
  }
}

// Makes two screens that are more like text. They have words, runs and unchanged parts, whose
// lengths are often near those at which an order needs a longer header or a second order.
pub fn text_scene(seed: u64, rows: Int, columns: Int) -> Scene {
  var rng = random.new(seed)
  size = rows * columns
  style = random_style(edit rng)
  var before = Screen.new(rows, columns)
  for cut in random_cuts(edit rng, style, size) { put_text(edit rng, style, edit before, cut) }

  var wanted = copy before
  (shift, moved_share) = (rng.between(-3, 3), rng.float() * F64(rng.below(2)))
  for row in 0..rows {
    if not rng.chance(moved_share) { continue }
    if rng.chance(0.7) {
      wanted.copy_row_of(before, (row + shift).floor_mod(rows) * columns, row * columns)
    } else {
      wanted.copy_row(rng.below(row + 1) * columns, row * columns)
    }
  }

  (changed_share, marred_share) = (min(1.5 * rng.float().powi(2), 1.0), rng.float().powi(3))
  for cut in random_cuts(edit rng, style, size) {
    if rng.chance(changed_share) { put_text(edit rng, style, edit wanted, cut) }
  }

  // Some cells of the old screen differ, whatever the new one has there.
  for _ in 0..rng.below(size / 8 + 1) * rng.below(2) {
    cell = rng.below(size)
    if rng.chance(marred_share) { before.write(cell, "~", 0) }
  }

  wanted.cursor_index = rng.below(size)
  typing = List.filled_by(max(rng.between(-4, 4), 0), _ => {
    start = rng.below(size)
    length = min(rng.below(if rng.chance(0.5) { 4 } else { 100 }), size - start)
    field_at(start, length, columns)
  })

  Scene { before, wanted, typing, leave_cursor: rng.chance(0.5) }
}

data Style { letters: Int, attribute_chance: F64, long_chance: F64 }

fn random_style(edit rng: random.Rng) -> Style {
  Style {
    letters: [2, 4, 12, 200][rng.below(4)],
    attribute_chance: [0.0, 0.1, 0.6][rng.below(3)],
    long_chance: [0.0, 0.02, 0.3][rng.below(3)],
  }
}

// Returns the starts and ends of stretches that cover a screen.
fn random_cuts(edit rng: random.Rng, style: Style, size: Int) -> List<(Int, Int)> {
  var cuts = List<(Int, Int)>(), start = 0
  while start < size {
    near = [2, 2, 2, 6, 16, 16, 32, 70][rng.below(8)]
    is_long = size > 4000 and rng.chance(style.long_chance)
    length = if is_long { 4096 + 16 * rng.between(-1, 2) } else { near }
    end = min(start + max(length + rng.between(-2, 2), 1), size)
    cuts.push((start, end))
    start = end
  }

  cuts
}

fn put_text(edit rng: random.Rng, style: Style, edit shown: Screen, stretch: (Int, Int)) {
  (start, end) = stretch
  attribute = if rng.chance(style.attribute_chance) { [u8(1), 2, 16][rng.below(3)] } else { 0 }
  match rng.below(5) {
    0 | 1 => shown.fill(start, end - start, ' ', attribute)
    2 => shown.fill(start, end - start, u8(33 + rng.below(2)), attribute)
    else => {
      text = List.filled_by(end - start, _ => u8(32 + rng.below(style.letters)))
      shown.write(start, text, attribute)
    }
  }
}
