// Typical and hostile updates, for timing.

import random
import repainter { Field, Screen }
import /generators/fields { field_at, rectangle }

pub data Update {
  name: Text,
  before: Screen,
  wanted: Screen,
  typing: List<Field> = [],
  unknown: List<Field> = [],
}

const words: List<Text> = [
  "JOB", "step", "ended", "dataset", "allocated", "RC=0000", "SYS1.LINKLIB", "on",
]

// Shows a job log from one of its lines on. Every fifth line is highlighted.
fn job_log(rows: Size, columns: Size, first_line: Int) -> Screen {
  var shown = Screen.new(rows, columns)
  for row in 0..rows {
    line = first_line + row
    var rng = random.new(u64(line)), text = "{line.zero_pad(5)} "
    length = rng.between(columns / 3, columns)
    while text.size < length { text.add("{words[rng.below(words.size)]} ") }
    shown.put(row, 0, text.first_bytes(length), attribute: if line % 5 == 0 { 8 } else { 0 })
  }

  shown
}

// Shows an empty table, in which most rows are alike.
fn ruled_form(rows: Size, columns: Size) -> Screen {
  var shown = Screen.new(rows, columns)
  for row in 0..rows {
    pattern = if row % 4 == 0 { "+-----------" } else { "|           " }
    shown.put(row, 0, pattern.repeat(columns).first_bytes(columns), attribute: 3)
    if row % 4 == 1 { shown.put(row, 2, "Seat {row}", attribute: 7) }
  }

  shown
}

// With few kinds of character and attribute, every branch is hard to predict and every plan is
// tried.
fn noise(rows: Size, columns: Size, kinds: Int, seed: u64) -> Screen {
  var rng = random.new(seed)
  characters = List.filled_by(rows * columns, _ => u8(32 + rng.below(kinds)))
  attributes = List.filled_by(rows * columns, _ => u8(rng.below(8) / 7))
  var shown = Screen.from_grids(columns, characters, attributes)
  shown.put(1, 0, characters[..columns])
  shown.put(2, 0, characters[..columns])
  shown
}

pub fn typical(rows: Size, columns: Size, variant: Size) -> List<Update> {
  top = 100 * (variant + 1)
  log = job_log(rows, columns, top)
  var ticked = copy log
  ticked.put(0, columns - 8, "12:00:01")
  ticked.move_cursor(rows - 1, 5)
  [
    Update { name: "clock tick", before: log, wanted: ticked },
    Update { name: "scroll up", before: log, wanted: job_log(rows, columns, top + 1) },
    Update { name: "scroll down", before: log, wanted: job_log(rows, columns, top - 3) },
    Update { name: "next page", before: log, wanted: job_log(rows, columns, top + rows) },
    Update { name: "new form", before: log, wanted: ruled_form(rows, columns) },
  ]
}

pub fn hostile(rows: Size, columns: Size, variant: Size) -> List<Update> {
  seed = 100 * (variant + 1)
  (noisy, noisier) = (noise(rows, columns, 3, u64(seed)), noise(rows, columns, 3, u64(seed + 1)))
  fields = rectangle(corner: (3, 20), size: (rows - 3, 10))
  every_other = List.filled_by(rows * columns / 2, i => field_at(2 * i, 1, columns))

  var rng = random.new(u64(seed))
  garbage = Screen.from_grids(columns, rng.bytes(rows * columns), rng.bytes(rows * columns))
  [
    Update { name: "noise", before: noisy, wanted: noisier },
    Update { name: "noise, typing", before: noisy, wanted: noisier, typing: fields },
    Update { name: "many fields", before: noisy, wanted: noisier, typing: every_other },
    Update { name: "random bytes", before: noisy, wanted: garbage },
  ]
}

// Fields may overlap, and one of over 4,096 cells takes more than one order to jump across.
pub fn long_fields(rows: Size, columns: Size) -> List<Update> {
  size = rows * columns
  (before, wanted) = (noise(rows, columns, 3, 1), noise(rows, columns, 3, 2))
  overlapping = List.filled_by(2 * size, i => {
    Field { row: 1, column: i % columns, length: size - 2 * columns }
  })

  lower_half = [Field { row: rows / 2, column: 0, length: size / 2 - columns }]
  [
    Update { name: "overlapping fields", before, wanted, typing: overlapping },
    Update { name: "a long field", before, wanted, typing: lower_half },
  ]
}

// Returns lists of unknown stretches, with their names.
pub fn unknown_cells(rows: Size, columns: Size) -> List<(Text, List<Field>)> {
  var rng = random.new(1)
  size = rows * columns
  scattered = List.filled_by(size / 2, _ => {
    Field { row: rng.below(rows), column: rng.below(columns), length: 1 }
  })

  [
    ("ten cells", [Field { row: rows / 2, column: 20, length: 10 }]),
    ("scattered cells", scattered),
    ("half", [Field { row: 0, column: 0, length: size / 2 }]),
    ("every cell", [Field { row: 0, column: 0, length: size }]),
  ]
}

// Returns a screen with some rows of another put over it, shifted sideways. Each strip of those
// rows is shifted by its own distance.
fn with_shifted(
  take shown: Screen,
  source: Screen,
  top: Size,
  bottom: Size,
  strip_rows: Size,
) -> Screen {
  var shifted = shown
  for row in top..bottom {
    distance = 1 + (row - top) / strip_rows % 17
    for column in distance..source.columns {
      from = row * source.columns + column - distance
      shifted.put(row, column, [source.characters[from]], source.attributes[from])
    }
  }

  shifted
}

// These make the most work if block copies are allowed. The search for blocks never runs out of
// cells to try, and finds enough that the rest has to be coded a second time.
pub fn moved(rows: Size, columns: Size) -> List<Update> {
  var rng = random.new(1), updates = List<Update>()
  (noisy, noisier) = (noise(rows, columns, 3, 1), noise(rows, columns, 3, 2))
  garbage = Screen.from_grids(columns, rng.bytes(rows * columns), rng.bytes(rows * columns))
  (log, half) = (job_log(rows, columns, 100), rows / 2)
  long_field = [Field { row: half / 2, column: 0, length: half * columns - 4 * columns }]
  scattered = List.filled_by(4 * rows, _ => Field {
    row: rng.below(rows),
    column: rng.below(columns),
    length: 1,
  })

  for (name, before, wanted) in [
    ("noise", noisy, noisier),
    ("coin flips", noise(rows, columns, 2, 1), noise(rows, columns, 2, 2)),
    ("random bytes", noisy, garbage),
    ("text", log, job_log(rows, columns, 100 + rows)),
  ] {
    few = with_shifted(wanted, before, 3, 6, rows)
    middle = with_shifted(wanted, before, half / 2, half / 2 + half - 4, rows)
    updates.append([
      Update { name: "{name}, a few rows moved", before, wanted: few },
      Update {
        name: "{name}, a few rows moved, a long field",
        before,
        wanted: few,
        typing: long_field,
      },
      Update { name: "{name}, the middle moved", before, wanted: middle },
      Update {
        name: "{name}, the middle moved, typing",
        before,
        wanted: middle,
        typing: scattered,
      },
      Update {
        name: "{name}, each row moved",
        before,
        wanted: with_shifted(wanted, before, 0, rows, 1),
      },
    ])
  }

  updates
}

// The search for blocks goes on for longest if it keeps finding them. So half of each screen is
// tiles from anywhere on the old one, and the rest is new. Each row also has an unknown cell.
pub fn tiled(old: Update, new: Update) -> List<Update> {
  (rows, columns) = (old.wanted.rows(), old.wanted.columns)
  unknown = List.filled_by(rows, row => Field { row, column: row % columns, length: 1 })
  [(rows, 3), (rows, 9), (12, 16), (1, 80)].map(((height, width)) => {
    var rng = random.new(1), wanted = copy new.wanted
    for top in 0..=rows - height by height {
      for left in 0..=columns - width by 2 * width {
        from = rng.between(0, rows - height) * columns + rng.between(0, columns - width)
        for i in 0..height {
          copy_cells(edit wanted, old.wanted, from + i * columns, (top + i) * columns + left, width)
        }
      }
    }

    Update { name: "{old.name}, in tiles {width} wide", before: old.wanted, wanted, unknown }
  })
}

fn cube(n: Int) -> Int { n.pow(3) % 10_007 }

// One write is best for all of this text, though it's nearly all runs. It's on 62 rows of 160.
pub fn doubled_letters() -> List<Update> {
  (columns, size) = (160, 62 * 160)
  var text = List<u8>(), letter = 0
  for k in 0..size {
    letter = (letter + 1 + cube(k) % 25) % 26
    text.grow_by(if k % 3 == 2 { 1 } else { 2 }, u8('a' + letter))
  }

  var before = Screen.new(62, columns), wanted = Screen.new(62, columns)
  wanted.put(0, 0, text[..size])
  before.put(30, 0, text[30 * columns + 3..31 * columns])
  var shifted = copy before
  for row in 31..62 {
    shifted.put(row, 0, text[row * columns + 1..(row + 1) * columns])
  }

  even_cells = List.filled_by(size / 4, i => field_at(size / 2 + 2 * i, 1, columns))
  overlapping = List.filled_by(2 * size, i => {
    start = size / 2 + 37 * i % (size / 2)
    field_at(start, cube(i) % (size - start), columns)
  })

  [
    Update { name: "doubled letters", before, wanted },
    Update { name: "doubled letters, even cells", before: shifted, wanted, unknown: even_cells },
    Update { name: "doubled letters, many stretches", before, wanted, unknown: overlapping },
  ]
}

// A run of like cells. It has a bit for each one that the old screen has already.
data Token { length: Int, is_space: Bool, changes_attribute: Bool, correct: Int }

// The encoder's work depends on which kinds of piece follow each other, on how many of its plans
// are in the running, and on its lists. So this fills a screen from a few kinds of run, in turn or
// at random, and then makes copies of every kind worth trying.
pub fn patterned(rows: Size, columns: Size, seed: u64) -> Update {
  var rng = random.new(seed), cell = 0, letter = 0, attribute = 0, turn = 0
  (size, letters, is_periodic) = (rows * columns, [2, 26, 200][rng.below(3)], rng.chance(0.5))
  tokens = List.filled_by(rng.between(1, 5), _ => Token {
    length: [1, 1, 2, 2, 2, 3, 4][rng.below(7)],
    is_space: rng.chance(0.15),
    changes_attribute: rng.chance(0.1),
    correct: if rng.chance(0.3) { rng.below(16) } else { 0 },
  })

  var wanted = Screen.new(rows, columns)
  var before = if rng.chance(0.5) { copy wanted } else { noise(rows, columns, 3, seed) }
  while cell < size {
    turn = if is_periodic { (turn + 1) % tokens.size } else { rng.below(tokens.size) }
    Token { length, is_space, changes_attribute, correct } = tokens[turn]
    letter = (letter + rng.between(1, letters - 1)) % letters
    if changes_attribute { attribute = (attribute + rng.between(1, 19)) % 20 }
    run = List.filled(min(length, size - cell), if is_space { ' ' } else { u8(33 + letter) })
    wanted.put(cell / columns, cell % columns, run, u8(attribute))
    for i in 0..run.size {
      if (correct >> i) & 1 == 1 { copy_cells(edit before, wanted, cell + i, cell + i, 1) }
    }

    cell += run.size
  }

  // The old screen has a new row or two, the new one repeats a row, and some rows have shifted.
  if rng.chance(0.5) { copy_cells(edit before, wanted, 0, columns, columns) }
  if rng.chance(0.5) {
    copy_cells(edit wanted, copy wanted, size - 2 * columns, size - columns, columns)
  }

  top = rng.below(rows)
  for row in top..min(top + [1, 1, 4, rows][rng.below(4)], rows) {
    distance = rng.between(1, 9)
    copy_cells(edit before, wanted, row * columns + distance, row * columns, columns - distance)
  }

  typing = if rng.chance(0.3) { random_stretches(edit rng, rows, columns) } else { [] }
  unknown = if rng.chance(0.5) { random_stretches(edit rng, rows, columns) } else { [] }
  Update { name: "pattern {seed}", before, wanted, typing, unknown }
}

fn copy_cells(edit shown: Screen, source: Screen, from: Int, to: Int, count: Int) {
  for i in 0..count {
    (row, column) = ((to + i) / shown.columns, (to + i) % shown.columns)
    shown.put(row, column, [source.characters[from + i]], source.attributes[from + i])
  }
}

// There are up to three for each cell, in one part of the screen.
fn random_stretches(edit rng: random.Rng, rows: Int, columns: Int) -> List<Field> {
  size = rows * columns
  room = [size / 50, size / 2, size][rng.below(3)]
  (first, longest) = (rng.between(0, size - room), [1, 10, room][rng.below(3)])
  List.filled_by([1, 3 * rows, size / 2, 3 * size][rng.below(4)], _ => {
    start = rng.below(room)
    field_at(first + start, rng.between(0, min(longest, room - start)), columns)
  })
}
