import random
import ./helpers { random_scene }
import ./model
import ./terminal

fn expect_shortest(before: Screen, wanted: Screen) {
  stream = encode(before, wanted)
  expect terminal.apply(before, stream) == wanted
  expect stream.size == model.shortest_size(before, wanted)
}

test "the painter finds the shortest stream that goes from left to right" (seed: u64) {
  scene = random_scene(seed, 4, 40)
  expect_shortest(scene.before, scene.wanted)
}

// Generated screens are too small to need a second order for one stretch.
test "stretches at and just past the longest count" {
  set_time_limit(120s)
  length = each(4096, 4097, 4113, 8193)
  var rng = random.new(1)
  noise = List.filled_by(length, _ => u8(rng.between(33, 255)))
  blank = Screen.new(1, length)
  var dashes = copy blank, text = copy blank, far = copy blank
  dashes.fill(0, length, '-', 0)
  text.write(0, noise, 0)
  far.put(0, length - 1, "x")

  expect_shortest(blank, text)
  expect_shortest(blank, dashes)
  expect_shortest(dashes, blank)
  expect_shortest(blank, far)
}
