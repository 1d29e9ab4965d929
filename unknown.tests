import ./reference/moves { line, put_cut }
import ./reference/scenes { Scene }
import ./repainter { apply, encode, repaint }

fn send(scene: Scene, allow_blocks: Bool) -> List<u8> {
  Scene { before, wanted, typing, leave_cursor, unknown } = scene
  encode(before, wanted, typing, leave_cursor, allow_blocks, unknown)
}

fn listing(first_line: Int = 1) -> Screen {
  var shown = Screen.new(24, 80)
  for row in 0..24 { put_cut(edit shown, row, 0, line(first_line + row)) }
  shown
}

fn mending(take unknown: List<Field>) -> Scene {
  Scene { before: listing(), wanted: listing(), leave_cursor: true, unknown }
}

// Returns what a terminal shows after an update, if it had this character in each unknown cell.
fn mended(scene: Scene, allow_blocks: Bool, most: Int, character: Str = "#") -> Screen {
  var shown = copy scene.before
  for Field { row, column, length } in scene.unknown {
    shown.put(row, column, character.repeat(length), attribute: 9)
  }

  stream = send(scene, allow_blocks)
  expect stream.size <= most
  apply(shown, stream)
}

const ten_cells = Field { row: 10, column: 20, length: 10 }

test "ten unknown cells are painted, with the cursor left alone or placed" {
  var scene = mending([ten_cells])
  allow_blocks = each(false, true)
  after = mended(scene, allow_blocks, most: 15)
  expect after == listing() and after.characters[820..830] == "TOTAL TO R".bytes

  scene.leave_cursor = false
  scene.wanted.move_cursor(10, 30)
  expect mended(scene, allow_blocks, most: 13) == scene.wanted
}

test "unknown cells that should be blank are erased, and may run on into the next row" {
  (length, most) = each((10, 5), (14, 10))
  scene = mending([Field { row: 3, column: 70, length }])
  expect mended(scene, allow_blocks: each(false, true), most, each("#", " ")) == listing()
}

test "a listing scrolls, and what comes from unknown cells is painted" {
  scene = Scene { ..mending([ten_cells]), wanted: listing(2) }
  (allow_blocks, most) = each((false, 145), (true, 100))
  after = mended(scene, allow_blocks, most)
  expect after == listing(2) and not after.characters.has('#')
  expect after.characters[720..].starts_with(line(11))
}

test "a screen that's all unknown takes no more than a repaint" {
  expect repaint(listing(), leave_cursor: true).size == 1158
  scene = mending([Field { row: 0, column: 0, length: 1920 }])
  expect mended(scene, allow_blocks: each(false, true), most: 1158) == listing()
}

test "it doesn't matter how unknown cells are listed, or what the old screen has in them" {
  allow_blocks = each(false, true)
  expected = send(mending([ten_cells]), allow_blocks)
  var scene = mending([
    Field { row: 10, column: 24, length: 6 },
    Field { row: 0, column: 0, length: 0 },
    Field { row: 10, column: 20, length: 7 },
  ])

  expect send(scene, allow_blocks) == expected
  scene.before.put(10, 20, "XXXXXXXXXX", attribute: 5)
  expect send(scene, allow_blocks) == expected
}

test "unknown cells may reach the end of the screen" {
  scene = mending([Field { row: 23, column: 70, length: 10 }])
  expect mended(scene, allow_blocks: each(false, true), most: 5) == listing()
}

test "a stretch that leaves the screen is refused by name, even if it's empty" {
  (row, column, length) = each(
    (23, 70, 11),
    (24, 0, 10),
    (0, 80, 10),
    (24, 0, 0),
    (-1, 0, 1),
    (0, 1, -1),
    (0, 1, Int.max_value()),
  )

  scene = mending([ten_cells, Field { row, column, length }])
  expect send(scene, allow_blocks: each(false, true)) fails OffScreen {
    start: screen.Position { row, column },
  }
}

test "a field that leaves the screen is named before a stretch that does" {
  var scene = mending([Field { row: 24, column: 0, length: 1 }])
  scene.typing = [Field { row: 25, column: 0, length: 1 }]
  expect send(scene, allow_blocks: false) fails OffScreen {
    start: screen.Position { row: 25, column: 0 },
  }
}

test "an unknown cell that's being typed in is left alone" {
  scene = Scene { ..mending([ten_cells]), typing: [Field { row: 10, column: 23, length: 4 }] }
  var expected = listing()
  expected.put(10, 23, "####", attribute: 9)
  expect mended(scene, allow_blocks: each(false, true), most: 13) == expected
}
