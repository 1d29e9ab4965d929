// Tests of updates that name unknown cells.

import random
import ./generators/fields { field_at, rectangle }
import ./generators/moves { line, listing, random_scroll }
import ./generators/scenes { Scene, random_scene, text_scene }
import ./helpers { any_scene, expect_correct, expect_every_rule, screen_of, send }
import ./reference/model
import ./repainter { apply, encode, repaint }
import ./screen { Field, OffScreen, Position, Screen }

fn mending(take unknown: List<Field>) -> Scene {
  Scene { before: listing(), wanted: listing(), leave_cursor: true, unknown }
}

// Returns what a terminal shows after an update, if it had this character in each unknown cell.
fn mended(scene: Scene, allow_blocks: Bool, most: Int, character: Str = "#") -> Screen {
  var shown = copy scene.before
  for Field { row, column, length } in scene.unknown {
    shown.put(row, column, character.repeat(length), attribute: 9)
  }

  stream = send(scene, allow_blocks)
  expect stream.size <= most
  apply(shown, stream)
}

const ten_cells = Field { row: 10, column: 20, length: 10 }

test "ten unknown cells are painted, with the cursor left alone or placed" {
  var scene = mending([ten_cells])
  allow_blocks = each(false, true)
  after = mended(scene, allow_blocks, most: 15)
  expect after == listing() and after.characters[820..830] == "TOTAL TO R".bytes

  scene.leave_cursor = false
  scene.wanted.move_cursor(10, 30)
  expect mended(scene, allow_blocks, most: 13) == scene.wanted
}

test "unknown cells that should be blank are erased, and may run on into the next row" {
  (length, most) = each((10, 5), (14, 10))
  scene = mending([Field { row: 3, column: 70, length }])
  expect mended(scene, allow_blocks: each(false, true), most, each("#", " ")) == listing()
}

test "a listing scrolls, and what comes from unknown cells is painted" {
  scene = Scene { ..mending([ten_cells]), wanted: listing(2) }
  (allow_blocks, most) = each((false, 145), (true, 100))
  after = mended(scene, allow_blocks, most)
  expect after == listing(2) and not after.characters.has('#')
  expect after.characters[720..].starts_with(line(11))
}

test "without blocks, a listing's rows are copied past wide unknown stretches" {
  set_time_limit(120s)
  ((rows, columns), corner, size, most) = each(
    ((24, 80), (9, 44), (1, 35), 95),
    ((24, 80), (6, 20), (12, 40), 460),
    ((24, 80), (5, 40), (10, 40), 225),
    ((24, 80), (0, 40), (24, 40), 410),
    ((62, 160), (0, 120), (62, 40), 470),
  )

  (before, wanted) = (listing(1, rows, columns), listing(2, rows, columns))
  scene = Scene { before, wanted, leave_cursor: true, unknown: rectangle(corner, size) }
  expect mended(scene, allow_blocks: false, most) == wanted
}

test "a screen that's all unknown takes no more than a repaint" {
  expect repaint(listing(), leave_cursor: true).size == 1158
  scene = mending([Field { row: 0, column: 0, length: 1920 }])
  expect mended(scene, allow_blocks: each(false, true), most: 1158) == listing()
}

test "it doesn't matter how unknown cells are listed, or what the old screen has in them" {
  allow_blocks = each(false, true)
  expected = send(mending([ten_cells]), allow_blocks)
  var scene = mending([
    Field { row: 10, column: 24, length: 6 },
    Field { row: 0, column: 0, length: 0 },
    Field { row: 10, column: 20, length: 7 },
  ])

  expect send(scene, allow_blocks) == expected
  scene.before.put(10, 20, "XXXXXXXXXX", attribute: 5)
  expect send(scene, allow_blocks) == expected
}

test "unknown cells may reach the end of the screen" {
  scene = mending([Field { row: 23, column: 70, length: 10 }])
  expect mended(scene, allow_blocks: each(false, true), most: 5) == listing()
}

test "a stretch that leaves the screen is refused by name, even if it's empty" {
  (row, column, length) = each(
    (23, 70, 11),
    (24, 0, 10),
    (0, 80, 10),
    (24, 0, 0),
    (-1, 0, 1),
    (0, 1, -1),
    (0, 1, Int.max_value()),
  )

  scene = mending([ten_cells, Field { row, column, length }])
  expect send(scene, allow_blocks: each(false, true)) fails OffScreen {
    start: Position { row, column },
  }
}

test "a field that leaves the screen is named before a stretch that does" {
  var scene = mending([Field { row: 24, column: 0, length: 1 }])
  scene.typing = [Field { row: 25, column: 0, length: 1 }]
  expect send(scene, allow_blocks: false) fails OffScreen { start: Position { row: 25, column: 0 } }
}

test "an unknown cell that's being typed in is left alone" {
  scene = Scene { ..mending([ten_cells]), typing: [Field { row: 10, column: 23, length: 4 }] }
  var expected = listing()
  expected.put(10, 23, "####", attribute: 9)
  expect mended(scene, allow_blocks: each(false, true), most: 13) == expected
}

test "if every cell is both unknown and typed in, only the cursor's order is sent" {
  var wanted = screen_of(["wx", "yz"])
  wanted.move_cursor(1, 1)
  everything = [Field { row: 0, column: 0, length: 4 }]
  (leave_cursor, expected): (Bool, List<u8>) = each((false, [0x02]), (true, [0xbf, 0xff]))
  allow_blocks = each(false, true)
  expect encode(screen_of(["ab", "cd"]), wanted, everything, leave_cursor, allow_blocks, everything)
    == expected
  expect repaint(wanted, everything, leave_cursor) == expected
}

test "generated screens are mended, with the plain encoder's bytes or fewer" (seed: u64) {
  set_time_limit(120s)
  expect_every_rule(any_scene(seed, field_count: 2).with_unknown(seed))
}

test "mending takes no more than the shortest stream from left to right" (seed: u64) {
  scene = random_scene(seed, 4, 40).with_unknown(seed)
  expect send(scene, allow_blocks: false).size <= model.shortest_size(scene)
}

test "a stream depends only on which cells are unknown, and on no typed cell" (seed: u64) {
  set_time_limit(120s)
  var rng = random.new(seed), scene = any_scene(seed, field_count: 2).with_unknown(seed)
  allow_blocks = rng.chance(0.7)
  expected = send(scene, allow_blocks)
  (is_unknown, columns) = (model.unknown_cells(scene), scene.wanted.columns)
  scene.unknown.clear()
  for cell, is_typed in model.typed_cells(scene) {
    if is_typed { scene.wanted.fill(cell, 1, u8(rng.below(3)), 0) }
    if not is_unknown[cell] { continue }
    scene.before.copy_cells_of(scene.wanted, rng.below(is_unknown.size), cell, 1)
    scene.unknown.push(field_at(cell, 1, columns))
  }

  rng.shuffle(edit scene.unknown)
  expect send(scene, allow_blocks) == expected
}

test "stretches that are all empty change nothing" (seed: u64) {
  scene = random_scene(seed, 10, 90)
  unknown = scene.with_unknown(seed).unknown.map(stretch => Field { ..stretch, length: 0 })
  allow_blocks = each(false, true)
  expect send(Scene { ..scene, unknown }, allow_blocks) == send(scene, allow_blocks)
}

// The host keeps its screen as README.md says, and names a message's cells until they're painted.
test "a terminal stays right through a session of updates, messages and typing" (seed: u64) {
  (rows, columns) = (4, 30)
  var rng = random.new(seed), unknown = List<Field>()
  var sent = Screen.new(rows, columns), shown = Screen.new(rows, columns)
  for _ in 0..8 {
    message = Field { row: rng.below(rows - 1), column: rng.below(columns), length: rng.below(20) }
    shown.put(message.row, message.column, rng.bytes(message.length), attribute: 9)
    unknown.push(message)

    typing = List.filled(rng.below(2), Field { row: rng.below(rows), column: 5, length: 20 })
    wanted = if rng.chance(0.5) { sent } else { text_scene(rng.next(), rows, columns).wanted }
    stream = encode(sent, wanted, typing, allow_blocks: rng.chance(0.5), unknown: unknown)
    expect_correct(Scene { before: shown, wanted, typing }, stream)
    (sent, shown) = (apply(sent, stream), apply(shown, stream))
    if typing.is_empty() { unknown.clear() }
  }
}

// Each cell has the next pair of a character and an attribute, until they come round again.
fn every_look(rows: Int, columns: Int, first: Int) -> Screen {
  numbers = List.filled_by(rows * columns, cell => (first + cell) % 65_536)
  Screen.from_grids(columns, numbers.map(n => u8(n % 256)), numbers.map(n => u8(n / 256)))
}

// The first unknown cell is copied to the top left corner, which wants character 0 in attribute 0.
test "rows are still copied on a screen that has every character in every attribute" {
  set_time_limit(120s)
  (rows, columns, distance) = each((256, 256, 1), (256, 256, 64), (257, 257, 1))
  unknown = [Field { row: distance, column: 0, length: 5 }, Field { row: 0, column: 0, length: 2 }]
  (before, wanted) =
    (every_look(rows, columns, 65_536 - distance * columns), every_look(rows, columns, 0))
  scene = Scene { before, wanted, unknown }
  allow_blocks = each(false, true)
  stream = send(scene, allow_blocks)
  expect_correct(scene, stream)

  // The screen is rotated, so the top row's unknown cells are copied to a row near the bottom.
  var marred = copy wanted
  marred.put(0, 0, "#####", attribute: 9)
  marred.put(rows - distance, 0, "##", attribute: 9)
  expect stream.size
    <= send(Scene { before, wanted }, allow_blocks).size + encode(marred, wanted).size
}

test "a block that brings a stand-in to the one cell that wants it isn't sent" {
  set_time_limit(120s)
  unknown = [Field { row: 0, column: 1, length: 1 }]
  scene = Scene { before: every_look(256, 256, 65_535), wanted: every_look(256, 256, 0), unknown }
  expect scene.assumed().characters[1] == scene.wanted.characters[0]
  expect_correct(scene, send(scene, allow_blocks: true))
}

// Copies are chosen by estimates, so this counts the misses in a fixed set of scenes.
test "a scroll past a message nearly always costs about as much as scrolling and then mending" {
  set_time_limit(120s)
  (height, width, slack) = each((1, 10, 10), (1, 80, 10), (5, 30, 50))
  allow_blocks = each(false, true)
  var misses = 0
  for seed in 0..50 {
    var rng = random.new(u64(seed)), scene = random_scroll(u64(seed), 24, 80, field_count: seed % 2)
    scroll = send(scene, allow_blocks)
    (top, column) = (rng.between(0, 24 - height), rng.between(0, 80 - width))
    scene.unknown = rectangle((top, column), (height, width))
    repair = encode(apply(scene.assumed(), scroll), scene.wanted, scene.typing, leave_cursor: true)
    misses += Int(send(scene, allow_blocks).size > scroll.size + repair.size + slack)
  }

  expect misses <= 1
}

// Returns a rectangle's stretches, or ones that are each anywhere in their row.
fn random_stretches(edit rng: random.Rng, rows: Int, columns: Int) -> List<Field> {
  (height, width) = (rng.between(1, rows), rng.between(1, columns))
  corner = (rng.between(0, rows - height), rng.between(0, columns - width))
  if rng.chance(0.7) { return rectangle(corner, (height, width)) }
  List.filled_by(height, i => {
    length = rng.between(1, columns)
    Field { row: corner.0 + i, column: rng.between(0, columns - length), length }
  })
}

test "a scroll past stretches of any width costs what two updates do, and 2 bytes a repaired row" {
  set_time_limit(120s)
  seed = u64(each(0..60))
  (rows, columns) = if seed % 10 == 0 { (62, 160) } else { (24, 80) }
  var rng = random.new(~seed), scene = random_scroll(seed, rows, columns, field_count: 0)
  scroll = send(scene, allow_blocks: false)
  scene.unknown = random_stretches(edit rng, rows, columns)
  scrolled = apply(scene.assumed(), scroll)
  repair = encode(scrolled, scene.wanted, leave_cursor: true)

  // A stand-in is the only character 0 on these screens.
  repaired_rows = scrolled.characters.chunks(columns).filter(row => row.has(0)).size
  stream = send(scene, allow_blocks: false)
  expect_correct(scene, stream)
  expect stream.size <= scroll.size + repair.size + 2 * repaired_rows
}
