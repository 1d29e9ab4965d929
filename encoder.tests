import random
import ./helpers { Scene, random_scene, text_scene }
import ./model
import ./plain

fn expect_shortest(scene: Scene) {
  facts = Survey.new(scene.wanted, scene.typing)
  update = plan_update(scene.before, scene.wanted, facts).stream(scene.wanted, facts)
  model.expect_correct(scene, update)
  expect update.size == model.shortest_size(scene)

  repainted = plan_repaint(scene.wanted, facts).stream(scene.wanted, facts)
  model.expect_correct(scene, repainted)
  expect repainted.size == model.clear_and_paint_size(scene)
}

test "the painter finds the shortest stream that goes from left to right" (seed: u64) {
  expect_shortest(random_scene(seed, 4, 40))
}

// Generated screens are too small to need a second order for one stretch.
test "stretches at and just past the longest count" {
  set_time_limit(120s)
  length = each(4096, 4097, 4113, 8193)
  var rng = random.new(1)
  noise = List.filled_by(length, _ => u8(rng.between(33, 255)))
  blank = Screen.new(1, length)
  var dashes = copy blank, text = copy blank, far = copy blank
  dashes.fill(0, length, '-', 0)
  text.write(0, noise, 0)
  far.put(0, length - 1, "x")

  expect_shortest(Scene { before: blank, wanted: text })
  expect_shortest(Scene { before: blank, wanted: dashes })
  expect_shortest(Scene { before: dashes, wanted: blank })
  expect_shortest(Scene { before: blank, wanted: far })
}

test "every plan works, and its lower bound holds, even if it isn't the one sent" (seed: u64) {
  scene = random_scene(seed, 20, 40)
  Scene { before, wanted, typing } = scene
  facts = Survey.new(wanted, typing)
  updates = with_and_without_copies(plan_update(before, wanted, facts), before, wanted, facts)
  for plan in updates + repaint_plans(wanted, facts) {
    stream = plan.stream(wanted, facts)
    model.expect_correct(scene, stream)
    expect least_size(plan, facts) <= stream.size
  }
}

// The runs move the best start of a write, and each is too short to be sure of a repeat.
test "a long write is split at the best places" {
  set_time_limit(120s)
  var rng = random.new(u64(each(0..3))), wanted = Screen.new(1, 9000)
  wanted.write(0, List.filled_by(9000, _ => u8(rng.between(33, 255))), 0)
  for _ in 0..6 {
    wanted.fill(rng.below(8990), rng.between(1, 5), " -".bytes[rng.below(2)], 0)
  }

  expect_shortest(Scene { before: Screen.new(1, 9000), wanted })
}

// Each plan's stream is compared, since a slip in one that usually loses would seldom show.
fn expect_same_as_plain(scene: Scene) {
  Scene { before, wanted, typing } = scene
  expect encode(before, wanted, typing) == plain.encode(scene)
  expect repaint(wanted, typing) == plain.repaint(scene)

  var streams = List<List<u8>>()
  facts = Survey.new(wanted, typing)
  updates = with_and_without_copies(plan_update(before, wanted, facts), before, wanted, facts)
  for plans in [updates, repaint_plans(wanted, facts)] {
    for plan in [plans[0], plans[plans.size - 1]] {
      stream = plan.stream(wanted, facts)
      if plan.size(wanted, facts) is some(size) { expect size == stream.size }
      expect least_size(plan, facts) <= stream.size
      streams.push(stream)
    }
  }

  expect streams == plain.streams(scene)
}

test "the plain encoder's bytes are sent for scribbles" (seed: u64) {
  expect_same_as_plain(random_scene(seed, 10, 90))
}

test "the plain encoder's bytes are sent for text" (seed: u64, rows: u8, columns: u8) {
  expect_same_as_plain(text_scene(seed, 1 + rows % 8, 1 + Int(columns)))
}

test "the plain encoder's bytes are sent for real sizes of screen, and odd ones" {
  set_time_limit(120s)
  (rows, columns) = each((24, 80), (43, 132), (1, 9000), (3, 4200), (150, 5))
  for seed in 0..8 { expect_same_as_plain(text_scene(u64(seed), rows, columns)) }
}

test "the plain encoder's bytes are sent when orders reach the longest count" (seed: u64) {
  set_time_limit(120s)
  expect_same_as_plain(text_scene(seed, 2, 6400))
}
