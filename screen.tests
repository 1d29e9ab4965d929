import ./helpers { refusal }

test "a new screen is blank" {
  blank = Screen.new(2, 3)
  expect blank.rows() == 2 and blank.columns == 3
  expect blank.characters == "      ".bytes and blank.attributes == [0, 0, 0, 0, 0, 0]
  expect blank.cursor() == Position { row: 0, column: 0 }
}

test "text runs on into the next row" {
  var screen = Screen.new(2, 3)
  screen.put(0, 2, "abc", attribute: 7)
  screen.move_cursor(1, 2)
  expect screen.characters == "  abc ".bytes and screen.attributes == [0, 0, 7, 7, 7, 0]
  expect screen.cursor() == Position { row: 1, column: 2 }
}

test "a place that's off the screen is refused, and nothing changes" {
  var screen = Screen.new(2, 3)
  (row, column) = each((-1, 0), (0, -1), (2, 0), (0, 3), (Int.max_value(), Int.max_value()))
  expect screen.put(row, column, "a") fails OffScreen { start: Position { row, column } }
  expect screen.move_cursor(row, column) fails OffScreen { .. }
  expect screen.put(1, 1, "abc") fails OffScreen { .. }
  expect screen == Screen.new(2, 3)
}

test "grids must match, and have whole rows" {
  expect Screen.from_grids(2, [1, 2, 3, 4], [5, 6, 7, 8]).rows() == 2
  expect Screen.from_grids(2, [1, 2, 3, 4], [5, 6]) fails NotAGrid {}
  expect Screen.from_grids(2, [1, 2, 3], [5, 6, 7]) fails NotAGrid {}
  expect Screen.from_grids(2, [], []) fails NotAGrid {}
}

test "a refusal of grids says in words what's wrong" {
  expect refusal(() => Screen.from_grids(2, [1, 2, 3], [0, 0, 0]))
    == "the grids must be the same size, and have one or more whole rows"
}
