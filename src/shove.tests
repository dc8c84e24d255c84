import ./diagrams { board_of, square }

fn shuts_as(before: Str, after: Str) -> Bool {
  after_shutting(board_of([before])) == board_of([after])
}

test "a piece is shoved by the difference in height" {
  expect shuts_as("...M.|.s...", "...M.|..s..")
  expect shuts_as("...M.|.t...", "..M..|.t...")
  expect shuts_as("...T.|.s...", "...T.|...s.")
}

test "equals, and pieces that meet nothing, stay put" {
  expect shuts_as("T.SM.|sm..t", "T.SM.|sm..t")
  expect after_shutting(Board.start()) == Board.start()
}

test "friends shove each other too" { expect shuts_as("...T.|.S...", "...T.|...S.") }

test "a piece is captured only past the end of its shelf" {
  expect shuts_as("..T..|..s..", "..T..|....s")
  expect shuts_as(".T...|...s.", ".T...|.....")
  expect shuts_as("M....|....s", "M....|.....")
}

test "a shoved piece pushes those behind it, however tall" {
  expect shuts_as(".M...|...st", ".M...|....s")
  expect shuts_as("....T|s.m.t", "....T|..smt")
  expect shuts_as("..T..|..smt", "..T..|....s")
}

test "a piece that's pushed away still shoves the one that it met" {
  expect shuts_as("..SM.|.st..", "S..M.|..st.")
}

test "a piece isn't shoved again by one that it lands opposite" {
  expect shuts_as("..TM.|.s...", "..TM.|..s..")
}

test "the shoves that are shown are the ones that happen" (before: Board) {
  var after = copy before
  for shove in shoves(before) { after.put(shove.from, none) }
  for shove in shoves(before) {
    if shove.to is some(to) { after.put(to, shove.piece) }
  }

  expect after == after_shutting(before)
}

test "a fall is shown with no square to land on" {
  expect shoves(board_of([".M...|...st"])).map(shove => (shove.from, shove.to))
    == [(square("d1"), square("e1")), (square("e1"), none)]
}
