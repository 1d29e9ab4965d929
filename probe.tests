import random
import ./generators/scenes { Scene, random_scene }
import ./helpers { screen_of }
import ./screen { Field, Screen }

fn source_of(scene: Scene, cell: Size, shape: Shape) -> Size? {
  facts = Survey.new(scene.before, scene.goal())
  var prober = Prober.new(scene.before.cells(), scene.wanted.cells(), facts)
  sample = prober.sample(cell, shape, facts.changed)
  prober.best_source(cell, sample)
}

test "a word that's in several places is told apart by the row below" {
  before = screen_of(["ADD ADD ADD ", "one two six ", "            ", "            "])
  wanted = screen_of(["ADD ADD ADD ", "one two six ", "ADD         ", "two         "])
  expect source_of(Scene { before, wanted }, 24, each(Shape.all)) == 4
}

test "a spread sample reaches the ends of a row, and stops at one that hasn't changed" {
  (blank, digits) = (" ".repeat(40), "0123456789".repeat(4))
  scene = Scene {
    before: screen_of([blank, blank, blank]),
    wanted: screen_of([digits, blank, digits]),
  }

  facts = Survey.new(scene.before, scene.goal())
  sample =
    Prober.new(scene.before.cells(), scene.wanted.cells(), facts).spread_sample(0, facts.changed)
  expect sample.offsets == [1, 3, 6, 8, 11, 13, 16, 18, 21, 23, 26, 28, 31, 33, 36, 38]
}

test "of sources that match as well as each other, the nearest is taken" {
  before = screen_of(["xyz...xyz......xyz"])
  wanted = screen_of(["xyz...xyzxyz...xyz"])
  expect source_of(Scene { before, wanted }, 9, :wide) == 6
}

test "sources that tie are listed from the nearest" {
  before = screen_of(["xyz...xyz......xyz"])
  scene = Scene { before, wanted: screen_of(["xyz...xyzxyz...xyz"]) }
  facts = Survey.new(before, scene.goal())
  var prober = Prober.new(before.cells(), scene.wanted.cells(), facts)
  expect prober.best_source(9, prober.sample(9, :wide, facts.changed)) == 6
  expect prober.ties(9, 6, most: 5) == [6, 15, 0] and prober.ties(9, 6, most: 2) == [6, 15]
}

test "text that's new, or was in a typed cell, has no source" {
  before = screen_of(["abcdef......"])
  expect source_of(Scene { before, wanted: screen_of(["abcdefaVWXYZ"]) }, 6, :wide) is none

  scene = Scene { before, wanted: screen_of(["abcdefabcdef"]) }
  typing = [Field { row: 0, column: 0, length: 6 }]
  expect source_of(scene, 6, :wide) == 0
  expect source_of(Scene { ..scene, typing }, 6, :wide) is none
}

// The margins are zeros, and would match better.
test "a source is never past the last cell" {
  before = Screen.from_grids(6, [1, 1, 1, 1, 0, 0], List.filled(6, u8(0)))
  wanted = Screen.from_grids(6, List.filled(6, u8(0)), List.filled(6, u8(0)))
  expect source_of(Scene { before, wanted }, 3, :wide) == 5
}

test "the vectors find the source that scoring each cell in turn does" (seed: u64) {
  var rng = random.new(seed)
  scene = random_scene(seed, 12, 90)
  facts = Survey.new(scene.before, scene.goal())
  cell = bitmap.first_in(rng.below(facts.cell_count), facts.cell_count, i => facts.changed[i])
  if cell == facts.cell_count { return }

  var prober = Prober.new(scene.before.cells(), scene.wanted.cells(), facts)
  sample = prober.sample(cell, each(Shape.all), facts.changed)
  scores = List.filled_by(facts.cell_count, from => prober.score(cell, sample, from))
  best = scores.max() else 0
  expect prober.best_source(cell, sample).map(from => scores[from])
    == (if best < 8 { none } else { best })
}
