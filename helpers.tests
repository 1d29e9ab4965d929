// Helpers that the tests of several modules share.

import random
import ./screen { Field, Screen }
import ./wire { Order }

// Returns a screen with these rows, all in attribute 0.
pub fn screen_of(rows: [Str]) -> Screen {
  var made = Screen.new(rows.size, rows[0].size)
  for row, text in rows { made.put(row, 0, text) }
  made
}

pub fn stream_of(orders: [Order]) -> List<u8> {
  var stream = List<u8>()
  for order in orders { wire.put(edit stream, order) }
  stream
}

pub data Scene { before: Screen, wanted: Screen, typing: List<Field> = [] }

// Makes two screens that have much in common. Few characters and attributes are used, so that runs
// and chance matches are common, and rows are moved, repeated and then edited.
pub fn random_scene(seed: u64, max_rows: Int, max_columns: Int) -> Scene {
  var rng = random.new(seed)
  (rows, columns) = (rng.between(1, max_rows), rng.between(1, max_columns))
  var before = Screen.new(rows, columns)
  for _ in 0..rng.below(6 * rows) { scribble(edit rng, edit before) }

  var wanted = copy before
  shift = rng.between(-rows, rows)
  for row in 0..rows {
    match rng.below(6) {
      0 | 1 => wanted.copy_row_of(before, (row + shift).floor_mod(rows) * columns, row * columns)
      2 => wanted.copy_row(rng.below(row + 1) * columns, row * columns)
      3 => scribble(edit rng, edit wanted)
      else => {}
    }
  }

  for _ in 0..rng.below(6) { scribble(edit rng, edit wanted) }
  before.move_cursor(rng.below(rows), rng.below(columns))
  wanted.move_cursor(rng.below(rows), rng.below(columns))
  typing = List.filled_by(max(rng.between(-2, 3), 0), _ => {
    start = rng.below(rows * columns)
    length = min(rng.below(6), rows * columns - start)
    Field { row: start / columns, column: start % columns, length }
  })

  Scene { before, wanted, typing }
}

fn scribble(edit rng: random.Rng, edit shown: Screen) {
  characters: [u8; 6] = [' ', ' ', 'a', 'b', 0, 255]
  attributes: [u8; 6] = [0, 0, 0, 15, 16, 255]
  start = rng.below(shown.cell_count())
  length = min(rng.between(1, if rng.chance(0.5) { 4 } else { 40 }), shown.cell_count() - start)
  attribute = attributes[rng.below(6)]
  if rng.chance(0.4) {
    shown.fill(start, length, characters[rng.below(6)], attribute)
  } else {
    shown.write(start, List.filled_by(length, _ => characters[rng.below(6)]), attribute)
  }
}
