import ./diagrams { board_of, square }
import ./games { step }

fn targets(position: Position, from: Str) -> List<Text> {
  position.moves()
    .filter_map(move => if move is :step(start, to) and start == square(from) {
      to.name()
    } else {
      none
    })
    .sorted()
}

fn alone_on_b2(line: Str) -> Position { Position { board: board_of([".....|.....", line]) } }

test "each rank has its pattern" {
  expect targets(alone_on_b2("...T.|....."), "B2") == ["A2", "B1", "B3", "C2"]
  expect targets(alone_on_b2("...M.|....."), "B2") == ["A1", "A3", "C1", "C3"]
  expect targets(alone_on_b2("...S.|....."), "B2")
    == ["A1", "A2", "A3", "B1", "B3", "C1", "C2", "C3"]
}

test "nobody walks over the hinge" {
  position = Position { board: board_of(["....S|....."]) }
  expect targets(position, "A1") == ["A2", "B1", "B2"]
  expect position.refusal(step("A1", "a1")) == :door_open
  expect Position { ..position, is_shut: true }.refusal(step("A1", "a2")) == :out_of_reach
}

test "while the door is shut, a piece can cross to an empty square and back" {
  position = Position { board: board_of([".MT..|...s."]), is_shut: true }
  expect position.after(step("C1", "c1")).board == board_of([".M...|..Ts."])
  expect position.refusal(step("D1", "d1")) == :occupied
  expect Position { ..position, board: board_of([".....|..T.."]) }.allows(step("c1", "C1"))
}

test "nobody crosses onto a dish" {
  expect Position { ..alone_on_b2("T....|....."), is_shut: true }.refusal(step("E2", "e2"))
    == :dish_covered
}

test "only the side whose turn it is can move" {
  expect Position {}.refusal(step(each("b1", "A1"), "a1")) == :not_yours
}

test "the door rests for one turn" {
  shut = Position {}.after(:swing)
  expect shut.is_shut and shut.refusal(:swing) == :door_just_moved
  opened = shut.after(step("b1", "a1")).after(:swing)
  expect not opened.is_shut and opened.refusal(:swing) == :door_just_moved
}

test "shutting shoves, and opening doesn't" {
  position = Position { board: board_of(["....T|s...."]) }
  expect position.after(:swing).board == board_of(["....T|..s.."])
  expect Position { ..position, is_shut: true }.after(:swing).board == position.board
}

test "every move that's allowed is listed, once" (position: Position) {
  listed = position.moves()
  expect listed.has(:swing) == position.allows(:swing)
  for from in squares.filter(start => position.board.holds(start, position.turn)) {
    for to in squares {
      expect listed.count(move => move == :step(from, to)) == Int(position.allows(:step(from, to)))
    }
  }
}

test "reaching the other dish wins, by a step or by a shove" {
  position = Position { board: board_of([".....|s....", ".M...|...S."]) }
  expect position.outcome() is none
  expect position.after(each(step("d2", "e2"), :swing)).outcome() == :won(:condiments, :butter)
}

test "standing on your own dish wins nothing" { expect Position {}.outcome() is none }

test "if one slam takes both dishes, it's a draw" {
  position = Position { board: board_of([".....|.....", ".mS..|..mS."]) }
  expect position.after(:swing).outcome() == :drawn(:both_dishes)
}

test "a side with no pieces loses, whoever shut the door" {
  position = Position { board: board_of(["T....|....s"]), turn: each(Army.all) }
  expect position.after(:swing).outcome() == :won(:condiments, :last_standing)
}

test "a side with no move loses" {
  position = Position { board: board_of([".....|m....", ".....|.S..."]), turn: :leftovers }
  expect position.outcome() is none
  expect Position { ..position, door_just_moved: true }.outcome() == :won(:condiments, :boxed_in)
}

test "a slam is no threat if the door has to be opened first, or if it wouldn't win for them" {
  position = each(
    Position { board: board_of(["....S|.....", "..s..|..t.."]), is_shut: true },
    Position { board: board_of([".....|.....", "..T..|..S.s"]) },
    Position { board: board_of([".....|.....", ".Ms..|..tS."]) },
  )
  expect not position.is_threatened()
}
