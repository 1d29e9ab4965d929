import random
import ./generators/fields { rectangle }
import ./generators/figures { Chart, dump, random_chart_step, random_repetitive_move }
import ./generators/moves { Moves, line, listing, put_cut, random_moves }
import ./generators/scenes { Scene }
import ./generators/tables { Ledger, random_ledger }
import ./helpers { any_scene, block_copy, expect_correct, expect_every_rule, send, stream_of }
import ./reference/model
import ./repainter { DifferentSizes, OffScreen, apply, encode }
import ./screen { Field }

fn update(take before: Screen, take wanted: Screen, take typing: List<Field> = []) -> Scene {
  Scene { before, wanted, typing, leave_cursor: true }
}

// `most` is for the stream with blocks, and `without` is the exact size of the one that has none.
fn expect_at_most(scene: Scene, most: Int, without: Int? = none) {
  stream = send(scene, allow_blocks: true)
  expect_correct(scene, stream)
  expect stream.size <= most
  if without is some(size) { expect send(scene, allow_blocks: false).size == size }
}

fn editor(text_of: fn(Int) -> Text) -> Screen {
  var shown = Screen.new(24, 80)
  for row in 2..=21 {
    shown.put(row, 0, row.zero_pad(6), attribute: 3)
    put_cut(edit shown, row, 7, text_of(row))
  }

  shown
}

expect line(1) == "READ FROM TO GIVING END TOTAL PERFORM"

test "an editor scrolls past a field in every row, and the typing stays where it is" {
  typing = rectangle(corner: (2, 0), size: (20, 6))
  scene = update(editor(line), editor(row => line(row + 1)), typing)
  expect_at_most(scene, most: 64, without: 988)

  var shown = copy scene.before, expected = copy scene.wanted
  for row in 2..=21 {
    shown.put(row, 0, "key{row}", attribute: 9)
    expected.put(row, 0, "key{row}", attribute: 9)
  }

  shown.move_cursor(7, 4)
  expected.move_cursor(7, 4)
  expect apply(shown, send(scene, allow_blocks: true)) == expected
}

test "an editor shifts sideways, with its cursor left alone or placed" {
  var scene = update(editor(line), editor(row => line(row)[8..]))
  expect_at_most(scene, most: 24, without: 848)

  scene.leave_cursor = false
  scene.wanted.move_cursor(1, 13)
  stream = send(scene, allow_blocks: true)
  expect stream.size <= 24
  expect apply(scene.before, stream) == scene.wanted
}

test "some lines are indented" {
  indented = editor(row => if 5 <= row <= 14 { "    {line(row)}" } else { line(row) })
  expect_at_most(update(editor(line), indented), most: 56, without: 516)
}

test "a character is inserted in a line" {
  var before = Screen.new(24, 80), wanted = Screen.new(24, 80)
  before.put(5, 0, line(6))
  wanted.put(5, 0, "{line(6)[..3]}X{line(6)[3..]}")
  expect_at_most(update(before, wanted), most: 18, without: 61)
}

fn panes(rows: Int, columns: Int, left: Int, right: Int) -> Screen {
  var shown = Screen.new(rows, columns)
  for row in 0..rows {
    shown.put(row, 0, line(row + left).first_bytes(columns / 2), attribute: 4)
    put_cut(edit shown, row, columns / 2, "|{line(row + right)}", attribute: 1)
  }

  shown
}

test "two panes scroll opposite ways" {
  expect_at_most(update(panes(24, 80, 1, 50), panes(24, 80, 2, 48)), most: 160, without: 1022)
  expect_at_most(update(panes(62, 160, 1, 70), panes(62, 160, 2, 68)), most: 220, without: 3137)
}

fn window_at(row: Int, column: Int) -> Screen {
  var shown = Screen.new(24, 80)
  shown.put(0, 0, ".".repeat(24 * 80))
  for i in 0..8 {
    shown.put(row + i, column, line(i + 1).first_bytes(30).pad_end(30), attribute: 7)
  }

  shown
}

test "a window moves diagonally" {
  expect_at_most(update(window_at(4, 10), window_at(6, 15)), most: 48, without: 283)
}

test "a page scrolls around a field, and text that comes out from under it is painted" {
  scene = update(listing(1), listing(2), [Field { row: 10, column: 20, length: 10 }])
  expect_at_most(scene, most: 125, without: 166)

  var shown = listing(1), expected = listing(2)
  shown.put(10, 20, "##########")
  expected.put(10, 20, "##########")
  expect apply(shown, send(scene, allow_blocks: true)) == expected
}

test "a block that's tall, wide or neither takes one order, wherever it goes" {
  set_time_limit(120s)
  (height, width) = each((1, 30), (2, 12), (5, 5), (20, 1), (20, 2), (12, 40))
  (to, from) = each(((0, 1), (0, 0)), ((4, 0), (1, 2)), ((24 - height, 80 - width), (0, 3)))
  block = block_copy(to, size: (height, width), from)
  scene = update(listing(1), apply(listing(1), stream_of([block])))
  expect_at_most(scene, block_order_size + 2)
}

test "each line is shifted by its own distance" {
  scene = update(editor(line), editor(row => line(row)[1 + row * row % 9..]))
  expect_at_most(scene, 20 * block_order_size + 2)
}

test "a wide table scrolls past a field in each of its columns" {
  set_time_limit(120s)
  scene = Ledger { count: 26, width: 6 }.scroll().scene
  expect scene.before.characters.starts_with("  618  4837  9284")
  expect_at_most(scene, 420)
}

test "a wide table's columns are reversed, with or without colors" {
  set_time_limit(120s)
  (count, width, is_colored, most) =
    each((20, 8, false, 202), (20, 8, true, 202), (26, 6, true, 262))
  order = List.filled_by(count, k => count - 1 - k)
  expect_at_most(Ledger { count, width, is_colored }.reorder(order).scene, most)
}

// Allows ten bytes for each block, plus painting what's new.
fn expect_thrifty(moved: Moves) {
  expect_at_most(moved.scene, 10 * moved.blocks.size + send(moved.rest(), allow_blocks: false).size)
}

test "up to 50 blocks cost ten bytes each, whatever their height and colors" {
  set_time_limit(120s)
  expect_thrifty(random_ledger(u64(each(0..40))))
}

test "most of a row of binary digits is copied to another" {
  set_time_limit(120s)
  (rows, columns, block) = each(
    (24, 80, block_copy(to: (19, 1), size: (1, 73), from: (3, 6))),
    (62, 160, block_copy(to: (0, 0), size: (1, 157), from: (22, 3))),
  )

  before = dump(rows, columns)
  expect before.characters.starts_with("01101010 11100101")
  expect_at_most(update(before, apply(before, stream_of([block]))), 12)
}

test "a bar chart scrolls beside its labels" {
  set_time_limit(120s)
  n = each(1..=40)
  expect_at_most(update(Chart {}.from_bar(n), Chart {}.from_bar(n + 1)), 25)
}

test "a lone block costs ten bytes, though a few of its cells look like any others" {
  set_time_limit(120s)
  (rows, columns) = each((24, 80), (62, 160))
  for seed in 0..60 {
    expect_thrifty(random_repetitive_move(u64(seed), rows, columns))
    expect_thrifty(random_chart_step(u64(seed), rows, columns))
  }
}

// The search can miss a move, so this counts the misses in a fixed set of scenes.
test "generated moves nearly always cost ten bytes each, plus painting what's new" {
  set_time_limit(120s)
  (panes_down, panes_across) = each((1, 1), (2, 2))
  var misses = 0
  for seed in 0..50 {
    moved = random_moves(u64(seed), 24, 80, panes_down, panes_across)
    stream = send(moved.scene, allow_blocks: true)
    expect_correct(moved.scene, stream)
    painting = send(moved.rest(), allow_blocks: false)
    misses += Int(stream.size > 10 * moved.blocks.size + painting.size)
  }

  expect misses <= 1
}

test "blocks are sent if they save bytes, and the screen comes out right" (seed: u64) {
  set_time_limit(120s)
  expect_every_rule(any_scene(seed, field_count: 6))
}

test "a stream with blocks depends on no typed cell, nor on a cursor that's left alone" (
  seed: u64,
) {
  set_time_limit(120s)
  var rng = random.new(seed), scene = any_scene(seed, field_count: 6)
  scene.leave_cursor = true
  left = send(scene, allow_blocks: true)
  size = scene.wanted.cell_count()
  for cell, is_typed in model.typed_cells(scene) {
    if not is_typed { continue }
    scene.before.copy_cells_of(scene.wanted, rng.below(size), cell, 1)
    scene.wanted.copy_cells_of(scene.before, rng.below(size), cell, 1)
  }

  (scene.before.cursor_index, scene.wanted.cursor_index) = (rng.below(size), rng.below(size))
  expect send(scene, allow_blocks: true) == left
  scene.leave_cursor = false
  expect left.size <= send(scene, allow_blocks: true).size + 2
}

test "the same calls are refused if blocks are allowed" {
  expect encode(listing(1), Screen.new(24, 79), allow_blocks: true) fails DifferentSizes {}
  typing = [Field { row: 23, column: 79, length: 2 }]
  expect encode(listing(1), listing(2), typing, allow_blocks: true) fails OffScreen { .. }
}

test "blocks are found on up to 256 rows of 256, and larger screens come out right without" {
  set_time_limit(120s)
  (rows, columns) = each((256, 256), (256, 20), (2, 256), (257, 20), (2, 257))
  var before = Screen.new(rows, columns), wanted = Screen.new(rows, columns)
  for row in 0..2 {
    before.put(row, 0, line(row)[..18])
    wanted.put(rows - 2 + row, columns - 18, line(row)[..18])
  }

  scene = update(before, wanted)
  expect_every_rule(scene)
  expect (send(scene, allow_blocks: true)[0] == 0xb8) == (max(rows, columns) <= 256)
}
