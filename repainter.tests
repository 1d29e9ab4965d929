import ./helpers { screen_of, stream_of }

test "a few unchanged cells are rewritten, and more are jumped over" {
  before = screen_of(["abcdefgh"])
  expect encode(before, screen_of(["XbXdefgh"])) == stream_of([:write("XbX".bytes), :jump_back(3)])
  expect encode(before, screen_of(["XbcdXfgh"]))
    == stream_of([:write("X".bytes), :jump_forward(3), :write("X".bytes), :jump_back(5)])
}

test "runs are repeated or erased, in their own attribute" {
  var wanted = screen_of(["======....."])
  wanted.put(0, 6, "    ", attribute: 2)
  wanted.move_cursor(0, 10)
  expect encode(screen_of(["..........."]), wanted)
    == stream_of([:repeat(6, '='), :set_attribute(2), :erase(4)])
}

test "an unchanged screen only needs its cursor placed" {
  var shown = screen_of(["ab", "cd"])
  expect encode(shown, shown) == []
  shown.move_cursor(1, 1)
  expect encode(shown, shown) == stream_of([:jump_forward(3)])
}

test "screens of different shapes are refused" {
  wanted = each(Screen.new(3, 2), Screen.new(3, 3), Screen.new(2, 4))
  expect encode(Screen.new(2, 3), wanted) fails DifferentSizes {}
}

test "a typed cell is jumped over, though rewriting it would be shorter" {
  typing = [Field { row: 0, column: 1, length: 1 }]
  expect encode(screen_of(["abc"]), screen_of(["XbX"]), typing)
    == stream_of([:write("X".bytes), :jump_forward(1), :write("X".bytes), :jump_back(3)])
}

test "the typist wins over the new screen" {
  everything = [Field { row: 0, column: 0, length: 4 }]
  expect encode(screen_of(["ab", "cd"]), screen_of(["wx", "yz"]), everything) == []
}

test "a field that isn't on the screen is refused" {
  (row, column, length) =
    each((2, 0, 1), (0, 3, 1), (-1, 0, 1), (1, 2, 2), (0, 1, -1), (0, 1, Int.max_value()))
  blank = Screen.new(2, 3)
  expect encode(blank, blank, [Field { row, column, length }]) fails OffScreen { .. }
}
