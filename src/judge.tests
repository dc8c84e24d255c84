import ./diagrams { board_of }

test "the start is even" { expect advantage(Board.start(), each(Army.all)) == 0 }

test "one side's gain is the other's loss" (pieces: Board) {
  expect advantage(pieces, :condiments) == -advantage(pieces, :leftovers)
}

test "it's better to have more pieces, taller ones, and ones nearer the dish" {
  better = each(["...SS|s...."], ["....T|s...."], ["..S..|s...."], [".....|sS..."])
  expect advantage(board_of(better), :condiments) > 0
}

test "it's better to guard the dish than to stand beside it" {
  expect advantage(board_of([".....|.....", "T....|...t."]), :condiments) > 0
}
