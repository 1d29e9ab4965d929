import random
import ./bench/samples { Update, patterned }
import ./generators/scenes { Scene, random_scene, text_scene }
import ./generators/tables { random_table }
import ./helpers { expect_correct, screen_of }
import ./reference/model
import ./reference/plain

// Returns the streams of the plans with and without copies, after checking what's predicted of
// each.
fn streams_of(scene: Scene, clears: Bool) -> List<List<u8>> {
  (wanted, facts) = (scene.wanted, Survey.new(scene.before, scene.goal()))
  var known = Matches.empty(), streams = List<List<u8>>()
  with_rows(scene.before, rows => with_rows(wanted, new => {
    if clears {
      each_clearing_plan(
        new,
        facts,
        edit known,
        plan => streams.push(stream_for(plan, wanted, facts)),
      )
      for stream in streams { expect not bound.repaint_takes(stream.size + 1, new, facts) }
    } else {
      each_plan(
        Opening {},
        facts.changed,
        sources_of(rows, new, facts),
        facts,
        edit known,
        plan => { streams.push(stream_for(plan, wanted, facts)) },
      )
    }
  }))

  [streams[0], streams[streams.size - 1]]
}

fn sources_of(rows: Rows, new: Rows, facts: Survey) -> Sources {
  Sources { old: OldRows { rows, partly_unknown: [] }, new, has_typing: facts.row_has_typing }
}

fn stream_for(plan: Plan, wanted: Screen, facts: Survey) -> List<u8> {
  draft = plan.draft(wanted, facts, limit: none) else panic("there was no limit")
  size = draft.size()
  expect plan.draft(wanted, facts, size) is none
  expect plan.draft(wanted, facts, size + 1) is not none
  expect bound.least_size(plan, facts) <= size
  stream = draft.stream(wanted)
  expect stream.size == size
  stream
}

fn expect_shortest(scene: Scene) {
  update = streams_of(scene, clears: false)[1]
  expect_correct(scene, update)
  expect update.size == model.shortest_size(scene)

  repainted = streams_of(scene, clears: true)[1]
  expect_correct(scene, repainted)
  expect repainted.size == model.clear_and_paint_size(scene)
}

test "the painter finds the shortest stream that goes from left to right" (seed: u64) {
  expect_shortest(random_scene(seed, 4, 40))
}

// Generated screens are too small to need a second order for one stretch.
test "stretches at and just past the longest count" {
  set_time_limit(120s)
  length = each(4096, 4097, 4113, 8193)
  var rng = random.new(1)
  noise = List.filled_by(length, _ => u8(rng.between(33, 255)))
  blank = Screen.new(1, length)
  var dashes = copy blank, text = copy blank, far = copy blank
  dashes.fill(0, length, '-', 0)
  text.write(0, noise, 0)
  far.put(0, length - 1, "x")

  leave_cursor = each(false, true)
  expect_shortest(Scene { before: blank, wanted: text, leave_cursor })
  expect_shortest(Scene { before: blank, wanted: dashes, leave_cursor })
  expect_shortest(Scene { before: dashes, wanted: blank, leave_cursor })
  expect_shortest(Scene { before: blank, wanted: far, leave_cursor })
}

test "every plan works, and its lower bound holds, even if it isn't the one sent" (seed: u64) {
  scene = random_scene(seed, 20, 40)
  for stream in streams_of(scene, clears: false) + streams_of(scene, clears: true) {
    expect_correct(scene, stream)
  }
}

// The runs move the best start of a write, and each is too short to be sure of a repeat.
test "a long write is split at the best places" {
  set_time_limit(120s)
  var rng = random.new(u64(each(0..3))), wanted = Screen.new(1, 9000)
  wanted.write(0, List.filled_by(9000, _ => u8(rng.between(33, 255))), 0)
  for _ in 0..6 {
    wanted.fill(rng.below(8990), rng.between(1, 5), " -".bytes[rng.below(2)], 0)
  }

  expect_shortest(Scene { before: Screen.new(1, 9000), wanted })
}

// Each plan's stream is compared, since a slip in one that usually loses would seldom show.
fn expect_same_as_plain(scene: Scene) {
  expect encode(scene.change()) == plain.encode(scene)
  expect repaint(scene.goal()) == plain.repaint(scene)
  expect streams_of(scene, clears: false) + streams_of(scene, clears: true) == plain.streams(scene)
}

test "the plain encoder's bytes are sent for scribbles" (seed: u64) {
  expect_same_as_plain(random_scene(seed, 10, 90))
}

test "the plain encoder's bytes are sent for text" (seed: u64, rows: u8, columns: u8) {
  expect_same_as_plain(text_scene(seed, 1 + rows % 8, 1 + Int(columns)))
}

test "the plain encoder's bytes are sent for tables that are being emptied" (seed: u64) {
  expect_same_as_plain(random_table(seed).scene)
}

test "the plain encoder's bytes are sent when one write covers many runs" (seed: u64) {
  set_time_limit(120s)
  (rows, columns) = each((4, 100), (3, 1500))
  Update { before, wanted, typing, .. } = patterned(rows, columns, seed)
  expect_same_as_plain(Scene { before, wanted, typing })
}

test "the plain encoder's bytes are sent for real sizes of screen, and odd ones" {
  set_time_limit(120s)
  (rows, columns) =
    each((24, 80), (43, 132), (1, 9000), (3, 4200), (150, 5), (100, 160), (1, 16_001))
  for seed in 0..8 { expect_same_as_plain(text_scene(u64(seed), rows, columns)) }
}

test "the plain encoder's bytes are sent when orders reach the longest count" (seed: u64) {
  set_time_limit(120s)
  expect_same_as_plain(text_scene(seed, 2, 6400))
}

// Flipping a character's top bit and an attribute's bottom one leaves the cell's digest as it was.
test "the plain encoder's bytes are sent when rows differ, but their digests don't" (seed: u64) {
  var rng = random.new(seed)
  (rows, columns) = (rng.between(2, 12), rng.between(8, 100))
  line = List.filled_by(columns, _ => u8(rng.between(33, 127)))
  var before = Screen.new(rows, columns), wanted = Screen.new(rows, columns)
  for cell in 0..rows * columns {
    character = line[cell % columns]
    (was_flipped, is_flipped) = (u8(rng.below(8) == 0), u8(rng.below(8) == 0))
    before.fill(cell, 1, character ^ (was_flipped << 7), was_flipped)
    wanted.fill(cell, 1, character ^ (is_flipped << 7), is_flipped)
  }

  expect_same_as_plain(Scene { before, wanted })
}

test "the plain encoder's bytes are sent when rows move about as far as they're sought" {
  set_time_limit(120s)
  (rows, columns, distance) = (200, 10, each(-65, -64, -63, -1, 1, 63, 64, 65))
  var rng = random.new(1)
  text = List.filled_by(3 * rows * columns, _ => u8(rng.between(33, 127)))
  var before = Screen.new(rows, columns), wanted = Screen.new(rows, columns)
  before.write(0, text[rows * columns..][..rows * columns], 0)
  wanted.write(0, text[(rows + distance) * columns..][..rows * columns], 0)
  expect_same_as_plain(Scene { before, wanted })

  // The same rows come round again, and so can be copied from above.
  period = distance.abs() * columns
  wanted.write(0, List.filled_by(rows * columns, cell => text[cell % period]), 0)
  expect_same_as_plain(Scene { before, wanted })
}

// The runs are long enough for whole words to have one cut or none.
test "the plain encoder's bytes are sent for a few changes among long runs" (seed: u64) {
  var rng = random.new(seed), before = Screen.new(1, 900), cell = 0
  while cell < 900 {
    count = min(rng.between(1, [3, 40, 200][rng.below(3)]), 900 - cell)
    before.fill(cell, count, " -x".bytes[rng.below(3)], 0)
    cell += count
  }

  wanted = copy before
  for _ in 0..rng.between(1, 6) {
    // Half of the changes end where a word does.
    end = if rng.chance(0.5) { 64 * rng.between(1, 14) } else { rng.between(3, 900) }
    count = rng.between(1, 3)
    before.fill(end - count, count, '?', 0)
  }

  expect_same_as_plain(Scene { before, wanted })
}

// Only a block can leave a row further from what's wanted than it was. This one has few stale
// cells, so its sources are sifted.
test "a row isn't copied from its own old contents" {
  before = screen_of(["abcdefgh", "ABCDEFGH"])
  scene = Scene { before, wanted: before }
  facts = Survey.new(before, scene.goal())
  var stale = copy facts.changed, known = Matches.empty()
  bitmap.flip(edit stale, 8, 0b1111)
  with_rows(before, same => {
    each_plan(Opening {}, stale, sources_of(same, same, facts), facts, edit known, plan => {
      expect plan.copies.is_empty()
    })
  })
}
