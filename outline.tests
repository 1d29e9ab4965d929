import random
import ./generators/scenes { Scene, random_scene }
import ./helpers { screen_of, stream_of }
import ./reference/model
import ./screen { Field }
import ./terminal

// Returns the block that grows from a seed, and the stale cells that it leaves.
fn grown(scene: Scene, seed: Seed) -> (Block, List<u64>) {
  facts = Survey.new(scene.before, scene.goal())
  with_outliner(scene.before, scene.wanted, facts, outliner => {
    (block, _) = outliner.grow(seed, facts.changed)
    var stale = copy facts.changed
    outliner.copy_block(block, edit stale)
    (block, stale)
  })
}

const scrolled_seed = Seed { row: 1, column: 2, from_row: 2, from_column: 2 }

fn scrolled(height: Int, width: Int) -> Block {
  Block { row: 0, column: 0, height, width, from_row: 1, from_column: 0 }
}

test "a block grows to the edges of what moved, and takes in a cell that's new" {
  before = screen_of(["abcdef|1", "ghijkl|2", "mnopqr|3", "stuvwx|4"])
  wanted = screen_of(["ghijkl|1", "mno?qr|2", "stuvwx|3", "      |4"])
  expect grown(Scene { before, wanted }, scrolled_seed).0 == scrolled(height: 3, width: 6)
}

test "a block stops at a column that stays still, though the text beyond it moved too" {
  before = screen_of(["abcd1ABCD", "efgh2EFGH", "ijkl3IJKL", "mnop4MNOP"])
  wanted = screen_of(["efgh1EFGH", "ijkl2IJKL", "mnop3MNOP", "mnop4MNOP"])
  expect grown(Scene { before, wanted }, scrolled_seed).0 == scrolled(height: 3, width: 4)
}

// The seed's row alone would go on past the middle, and then no other row could.
test "a block grows as tall as it can, before it takes in cells that it spoils" {
  before = screen_of(["abcd1-1-1efghij", "klmn2-2-2opqrst", "ABCD3=3=3EFGHIJ", "KLMN4=4=4OPQRST"])
  wanted = screen_of(["klmn1-1-1opqrst", "ABCD2-2-2EFGHIJ", "KLMN3=3=3OPQRST", "KLMN4=4=4OPQRST"])
  expect grown(Scene { before, wanted }, scrolled_seed).0 == scrolled(height: 3, width: 4)
}

test "a block stops short of a typed cell, whether it would cover it or copy it" {
  before = screen_of(["abcdef", "ghijkl", "mnopqr", "stuvwx"])
  wanted = screen_of(["ghijkl", "mnopqr", "stuvwx", "stuvwx"])
  typing = [Field { row: each(1, 2), column: 4, length: 1 }]
  expect grown(Scene { before, wanted, typing }, scrolled_seed).0 == scrolled(height: 3, width: 4)
}

test "any seed's block spares the typed cells, and leaves stale just those that are wrong" (
  number: u64,
) {
  var rng = random.new(number)
  scene = random_scene(number, 12, 200)
  (columns, is_typed) = (scene.wanted.columns, model.typed_cells(scene))
  (to, from) = (rng.below(is_typed.size), rng.below(is_typed.size))
  if is_typed[to] or is_typed[from] { return }
  (block, stale) = grown(scene, Seed {
    row: to / columns,
    column: to % columns,
    from_row: from / columns,
    from_column: from % columns,
  })

  stream = stream_of([:copy_block(block)])
  after = terminal.play(scene.before, stream, scene.typed()).shown
  (got, wanted) = (model.cells_of(after), model.cells_of(scene.wanted))
  for cell, typed in is_typed {
    expect bitmap.has(stale, cell) == (not typed and got[cell] != wanted[cell])
  }
}
