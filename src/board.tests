import ./diagrams { board_of, square }

test "every square is listed once" (any_square: Square) {
  expect squares.count(listed => listed == any_square) == 1
  expect squares[any_square.index()] == any_square
}

test "a square faces the one with the same letter and shelf" {
  expect square("B3") == Square { half: :door, shelf: 2, slot: 1 }
  expect square("B3").facing() == square("b3")
  expect square("e1").facing() == square("E1")
}

test "the dishes are at the far ends of the second shelf" {
  expect squares.filter(listed => listed.is_dish()) == [square("E2"), square("e2")]
  expect Army.condiments.dish() == square("E2")
}

test "the armies start as mirror images, with seven pieces each" {
  expect Board.start() == board_of(["..MS.|.sm..", "T..S.|.s..t", "...S.|.s...", "..MS.|.sm.."])
  expect Board.start().count(each(Army.all)) == 7
}
