import random
import ./generators/fields { field_at }
import ./generators/scenes { Scene, random_scene, text_scene }
import ./generators/tables { random_table, ruled_table }
import ./helpers { expect_correct, refusal, screen_of, send, stream_of }
import ./reference/model
import ./reference/plain

test "a few unchanged cells are rewritten, and more are jumped over" {
  before = screen_of(["abcdefgh"])
  expect encode(before, screen_of(["XbXdefgh"])) == stream_of([:write("XbX".bytes), :jump_back(3)])
  expect encode(before, screen_of(["XbcdXfgh"]))
    == stream_of([:write("X".bytes), :jump_forward(3), :write("X".bytes), :jump_back(5)])
}

test "runs are repeated or erased, in their own attribute" {
  var wanted = screen_of(["======....."])
  wanted.put(0, 6, "    ", attribute: 2)
  wanted.move_cursor(0, 10)
  expect encode(screen_of(["..........."]), wanted)
    == stream_of([:repeat(6, '='), :set_attribute(2), :erase(4)])
}

test "an unchanged screen only needs its cursor placed" {
  var shown = screen_of(["ab", "cd"])
  expect encode(shown, shown) == []
  shown.move_cursor(1, 1)
  expect encode(shown, shown) == stream_of([:jump_forward(3)])
}

test "screens of different shapes are refused" {
  wanted = each(Screen.new(3, 2), Screen.new(3, 3), Screen.new(2, 4))
  expect encode(Screen.new(2, 3), wanted, leave_cursor: each(false, true)) fails DifferentSizes {}
}

test "a typed cell is jumped over, though rewriting it would be shorter" {
  typing = [Field { row: 0, column: 1, length: 1 }]
  expect encode(screen_of(["abc"]), screen_of(["XbX"]), typing)
    == stream_of([:write("X".bytes), :jump_forward(1), :write("X".bytes), :jump_back(3)])
}

test "the typist wins over the new screen" {
  everything = [Field { row: 0, column: 0, length: 4 }]
  expect encode(screen_of(["ab", "cd"]), screen_of(["wx", "yz"]), everything) == []
}

test "the first field that isn't on the screen is refused by name" {
  (row, column, length) =
    each((2, 0, 1), (0, 3, 1), (-1, 0, 1), (1, 2, 2), (0, 1, -1), (0, 1, Int.max_value()))
  blank = Screen.new(2, 3)
  typing = [
    Field { row: 1, column: 0, length: 3 },
    Field { row, column, length },
    Field { row: 9, column: 9, length: 1 },
  ]

  leave_cursor = each(false, true)
  expect encode(blank, blank, typing, leave_cursor) fails OffScreen {
    start: Position { row, column },
  }

  expect repaint(blank, typing, leave_cursor) fails OffScreen { start: Position { row, column } }
}

test "a refusal says in words what's wrong, and names the screens' shapes before a field" {
  (wanted, typing) = (Screen.new(2, 2), [Field { row: 2, column: 0, length: 1 }])
  allow_blocks = each(false, true)
  expect refusal(() => encode(Screen.new(2, 2), wanted, typing, allow_blocks: allow_blocks))
    == "the cells from row 2, column 0 don't fit on the screen"
  expect refusal(() => encode(Screen.new(3, 2), wanted, typing, allow_blocks: allow_blocks))
    == "the old and new screens must have the same rows and columns"
}

test "the screen is cleared first when that saves changes of attribute" {
  var wanted = Screen.new(1, 14)
  for column in 0..14 by 3 { wanted.put(0, column, "x", attribute: 200) }
  stream = encode(screen_of(["abcdefghijklmn"]), wanted)
  expect stream.starts_with(stream_of([:erase(14), :jump_back(14), :set_attribute(200)]))
  expect stream == repaint(wanted)
}

const command_field = Field { row: 23, column: 5, length: 60 }

fn clock_screen(time: Str) -> Screen {
  var shown = Screen.new(24, 80)
  shown.put(0, 0, "Time {time}", attribute: 8)
  shown.move_cursor(23, 5)
  shown
}

fn with_typing(take shown: Screen, cursor: Position) -> Screen {
  var typed_on = shown
  typed_on.put(23, 5, "submit payro")
  typed_on.move_cursor(cursor.row, cursor.column)
  typed_on
}

test "a clock ticks, and a typing student keeps their place" {
  (before, wanted) = (clock_screen("09:00"), clock_screen("09:01"))
  stream = encode(before, wanted, [command_field], leave_cursor: true)
  expect stream == [0x08, 0xa8, 0x40, 0x31, 0xbf, 0xff]
  (row, column) = each((23, 17), (0, 0), (23, 79))
  cursor = Position { row, column }
  expect apply(with_typing(before, cursor), stream) == with_typing(wanted, cursor)
}

test "a host that doesn't ask still gets the new screen's cursor" {
  (before, wanted) = (clock_screen("09:00"), clock_screen("09:01"))
  stream = encode(before, wanted, [command_field])
  expect stream == [0x08, 0xa8, 0x40, 0x31, 0x17, 0x2a]
  expect apply(with_typing(before, Position { row: 23, column: 17 }), stream)
    == with_typing(wanted, Position { row: 23, column: 5 })
}

test "a repaint clears garbage, and a typing student keeps their place" {
  (wanted, cursor) = (clock_screen("09:01"), Position { row: 23, column: 17 })
  var garbage = noise(24, 80)
  garbage.put(23, 5, " ".repeat(command_field.length))
  stream = repaint(wanted, [command_field], leave_cursor: true)
  expect stream.size <= 21
  expect apply(with_typing(garbage, cursor), stream) == with_typing(wanted, cursor)
}

test "if nothing changes, leaving the cursor alone is the whole stream" {
  (rows, columns) = each((24, 80), (1, 1), (100, 100))
  var shown = Screen.new(rows, columns)
  stream = encode(shown, shown, leave_cursor: true)
  expect stream == [0xbf, 0xff]
  shown.move_cursor(rows - 1, columns / 2)
  expect apply(shown, stream) == shown
  expect apply(shown, []) == Screen.new(rows, columns)
}

fn send_repaint(scene: Scene) -> List<u8> {
  repaint(scene.wanted, scene.typing, scene.leave_cursor)
}

// Holds an update and a repaint to the model's shortest streams, which only suits a small screen.
fn expect_right_and_short(scene: Scene) {
  stream = send(scene)
  repainted = send_repaint(scene)
  expect_correct(scene, stream)
  expect_correct(scene, repainted)
  expect stream.size <= repainted.size <= model.clear_and_paint_size(scene)
  expect stream.size <= model.paint_all_size(scene)
  expect stream.size <= model.shortest_size(scene)
}

test "every rule holds on generated screens" (seed: u64) {
  expect_right_and_short(random_scene(seed, 8, 24))
}

fn expect_cursor_is_left_alone(
  seed: u64,
  stream_for: fn(Scene) -> List<u8> fails DifferentSizes | OffScreen,
) {
  var rng = random.new(seed), scene = each(random_scene(seed, 8, 24), text_scene(seed, 3, 80))
  scene.leave_cursor = true
  size = scene.wanted.cell_count()
  left = stream_for(scene)
  for cursor in [0, rng.below(size), size - 1] {
    (scene.before.cursor_index, scene.wanted.cursor_index) = (rng.below(size), cursor)
    placed = stream_for(Scene { ..scene, leave_cursor: false })
    var expected = apply(scene.before, placed)
    expected.cursor_index = scene.before.cursor_index
    expect apply(scene.before, left) == expected
    expect stream_for(scene) == left
    expect left.size <= placed.size + 2
  }
}

test "a cursor that's left alone ends where it was, wherever any screen had it" (seed: u64) {
  is_repaint = each(false, true)
  expect_cursor_is_left_alone(seed, scene => if is_repaint {
    send_repaint(scene)
  } else {
    send(scene)
  })
}

// Each of four cells is blank or a letter in either attribute, before and after.
test "every rule holds on every tiny screen" {
  set_time_limit(120s)
  screens = List.filled_by(81, n => {
    kinds = [n % 3, n / 3 % 3, n / 9 % 3, n / 27]
    Screen.from_grids(2, kinds.map(kind => " aa".bytes[kind]), kinds.map(kind => u8(kind / 2)))
  })

  (row, column, length) = each((0, 0, 0), (0, 0, 1), (0, 1, 2), (1, 0, 1), (1, 1, 1))
  (typing, leave_cursor) = ([Field { row, column, length }], each(false, true))
  for index, before in screens {
    for wanted in screens {
      var scene = Scene { before, wanted, typing, leave_cursor }
      scene.wanted.cursor_index = index % 4
      expect_right_and_short(scene)
    }
  }
}

const one = "one potato, two potato"
const two = "THREE POTATO AND FOUR!"
const three = "5 spuds 6 spuds 7 more"
const empty = "                      "

test "scrolling either way takes a byte for each row" {
  before = screen_of([one, two, three])
  expect encode(before, screen_of([two, three, three]))
    == stream_of([:copy_old_row(1), :copy_old_row(1), :jump_back(44)])
  expect encode(before, screen_of([one, one, two]))
    == stream_of([:jump_forward(22), :copy_old_row(-1), :copy_old_row(-1), :jump_back(66)])
}

test "rows can trade places" {
  expect encode(screen_of([one, two, three]), screen_of([three, one, two]))
    == stream_of([:copy_old_row(2), :copy_old_row(-1), :copy_old_row(-1), :jump_back(66)])
}

test "a row that has just been painted is copied" {
  expect encode(screen_of([empty, empty]), screen_of([one, one]))
    == stream_of([:write(one.bytes), :copy_row_above(1), :jump_back(44)])
}

test "a row that's nearly right is copied and then repaired" {
  expect encode(screen_of([one, two]), screen_of(["THREE POTATO AND FOUR?", two]))
    == stream_of([:copy_old_row(1), :jump_back(1), :write("?".bytes), :jump_back(22)])
}

test "a table's figures are blanked by emptying one row and copying it down" {
  (top, bottom, digits, most) = each((4, 15, 9, 30), (2, 21, 4, 54))
  before = ruled_table(top, bottom, digits, has_figures: true)
  wanted = ruled_table(top, bottom, digits, has_figures: false)
  stream = encode(before, wanted)
  expect_correct(Scene { before, wanted }, stream)
  expect stream.size <= most
}

test "tables and forms are emptied as cheaply as by copying their first row down" (seed: u64) {
  emptied = random_table(seed)
  scene = emptied.scene
  stream = encode(scene.before, scene.wanted, leave_cursor: scene.leave_cursor)
  expect_correct(scene, stream)

  // Copying a row and then repairing it is chosen by an estimate, which can miss a close call. That
  // comes up in each numbered row, and in a form's first row if another has fewer cells to refill.
  close_calls = 2 * Int(emptied.label_size > 0) * emptied.count + 4 * Int(emptied.filler != ' ')
  expect stream.size <= model.copy_down_size(emptied) + close_calls
}

test "a row with a typed cell is neither copied nor copied over" {
  typing = [Field { row: each(0, 1), column: 5, length: 1 }]
  before = screen_of([one, two])
  wanted = each(screen_of([two, one]), screen_of([three, three]))
  expect_right_and_short(Scene { before, wanted, typing })
}

fn noise(rows: Int, columns: Int) -> Screen {
  var rng = random.new(7)
  Screen.from_grids(columns, rng.bytes(rows * columns), rng.bytes(rows * columns))
}

test "rows are copied from as far as 64 away, and painted if they're further" {
  set_time_limit(120s)
  (before, distance) = (noise(140, 10), each(8, 17, 64, 65))
  var wanted = copy before
  (from, to) = each((0, distance), (distance, 0))
  wanted.copy_row_of(before, from * 10, to * 10)
  stream = encode(before, wanted)
  expect_correct(Scene { before, wanted }, stream)

  // That's a copy, and a jump each way.
  expect (stream.size <= 6) == (distance <= 64)
}

test "screens that are very wide, very tall or a single cell" {
  set_time_limit(120s)
  (rows, columns) = each((3, 5000), (5000, 1), (1, 1))
  before = noise(rows, columns)
  var wanted = copy before
  for row in 1..rows {
    wanted.copy_row_of(before, row * columns, (row - 1) * columns)
  }

  wanted.put(0, 0, "x")
  wanted.move_cursor(rows - 1, columns - 1)
  typing = [Field { row: rows - 1, column: 0, length: each(0, columns) }]
  scene = Scene { before, wanted, typing }
  expect_correct(scene, encode(before, wanted, typing))
  expect_correct(scene, repaint(wanted, typing))
}

test "text that's too long for one write takes two" {
  var wanted = Screen.new(50, 100)
  wanted.put(0, 0, noise(1, 4999).characters.map(character => character | 0x80))
  wanted.move_cursor(49, 99)
  scene = Scene { before: Screen.new(50, 100), wanted }
  stream = encode(scene.before, wanted)
  expect_correct(scene, stream)
  expect stream.size <= 4999 + 2 * 2
}

// The proofs would hold if every stream were the fallback's. Some of these sizes end just before,
// at or after the end of a bitmap's word or band.
test "the encoder never gives up or fails the check, however the fields fall" (seed: u64) {
  set_time_limit(120s)
  (rows, columns) = each((1, 63), (1, 64), (5, 13), (7, 73), (8, 64), (19, 27), (24, 80))
  var rng = random.new(seed), scene = text_scene(seed, rows, columns)

  // They're in no order, and may overlap, be empty or reach the last cell.
  size = rows * columns
  scene.typing = List.filled_by([1, 3, 40][rng.below(3)], _ => {
    start = if rng.chance(0.2) { size - 1 } else { rng.below(size) }
    length = min([0, 1, 2, 63, 64, 65][rng.below(6)], size - start)
    field_at(start, length, columns)
  })

  expect send(scene) == plain.encode(scene)
  expect send_repaint(scene) == plain.repaint(scene)
}

// The host keeps its screen as README.md says. It changes the field too, while it's being typed in.
test "a terminal stays right through a session of updates and typing" (seed: u64) {
  (rows, columns) = (4, 30)
  var rng = random.new(seed), typing = List<Field>(), keys = List<u8>()
  var sent = Screen.new(rows, columns), shown = Screen.new(rows, columns)
  for _ in 0..12 {
    if typing.is_empty() {
      field = Field { row: rng.below(rows - 1), column: rng.below(columns), length: 20 }
      (typing, keys) = ([field], rng.bytes(rng.below(field.length)))
      shown.put(field.row, field.column, keys, attribute: 1)
      shown.cursor_index = field.row * columns + field.column + keys.size
    } else if rng.chance(0.5) {
      sent.put(typing[0].row, typing[0].column, keys, attribute: 1)
      typing.clear()
    }

    wanted = text_scene(rng.next(), rows, columns).wanted
    leave_cursor = not typing.is_empty() and rng.chance(0.8)
    scene = Scene { before: sent, wanted, typing, leave_cursor }
    stream = if rng.chance(0.1) { send_repaint(scene) } else { send(scene) }
    expect_correct(Scene { ..scene, before: shown }, stream)
    (sent, shown) = (apply(sent, stream), apply(shown, stream))
  }
}
