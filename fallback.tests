import ./generators/scenes { Scene, random_scene, text_scene }
import ./helpers { expect_correct, screen_of, stream_of }
import ./screen { Field }

// This pins down the size that the claims measure streams against.
test "a full repaint, worked by hand" {
  var wanted = screen_of(["abc", "def"])
  wanted.put(1, 1, "ef", attribute: 7)
  wanted.move_cursor(0, 1)
  typed = CellSet.new([Field { row: 0, column: 2, length: 1 }], wanted)
  (leave_cursor, last): (Bool, Order) = each((false, :jump_back(5)), (true, :leave_cursor))
  expect repaint(Goal { wanted, typed, leave_cursor }) == stream_of([
    :erase(2),
    :jump_forward(1),
    :erase(3),
    :jump_back(6),
    :write("ab".bytes),
    :jump_forward(1),
    :write("d".bytes),
    :set_attribute(7),
    :write("ef".bytes),
    last,
  ])
}

test "a full repaint works on the plain decoder" (seed: u64) {
  scene = each(random_scene(seed, 8, 24), text_scene(seed, 2, 4500))
  expect_correct(scene, repaint(scene.goal()))
}
