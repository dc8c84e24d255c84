import random
import ./board { Army, Board, Piece, Square, squares }
import ./diagrams { board_of, square }
import ./games { step }

test "neither player can move the door straight after the other" {
  var game = Game.new()
  expect game.play(:swing)
  expect not game.play(:swing)
  expect game.turns.size == 1 and game.position.turn == :leftovers
}

test "nothing is played after a win" {
  var game = Game.new(Position { board: board_of([".....|s....", ".....|...S."]) })
  expect game.play(step("d2", "e2"))
  expect not game.play(each(:swing, step("a1", "b1")))
}

test "the third time that a position comes up is a draw" {
  var game = Game.new()
  for _ in 0..2 {
    for move in [step("B1", "A1"), step("b1", "a1"), step("A1", "B1"), step("a1", "b1")] {
      expect game.play(move)
    }
  }

  expect game.outcome() == :drawn(:repetition)
  expect not game.play(:swing)
}

test "a board that comes back with the other side to move is a new position" {
  // The sachet takes three steps to get home, and the dumpling takes two.
  var game = Game.new(Position { board: board_of(["....S|s...."]) })
  for move in [
    step("A1", "B1"),
    step("a1", "b1"),
    step("B1", "A2"),
    step("b1", "a1"),
    step("A2", "A1"),
    step("a1", "b1"),
    step("A1", "B1"),
    step("b1", "a1"),
    step("B1", "A1"),
  ] {
    expect game.play(move)
  }

  expect game.turns.count(turn => turn.before.board == game.position.board) == 2
  expect game.times_seen(game.position) == 1 and game.outcome() is none
}

test "a board that comes back with the door in another state is a new position" {
  var game = Game.new()
  expect game.play(step("B1", "A1"))
  expect game.times_seen(Position {}) == 1
  expect game.times_seen(each(Position { is_shut: true }, Position { door_just_moved: true })) == 0
}

test "undo goes back one turn, and stops at the start" {
  var game = Game.new()
  expect game.play(:swing)
  for _ in 0..2 {
    game.undo()
    expect game.position == Position {} and game.turns.is_empty()
  }
}

test "a step's trail is the square that it left and the one that it went to" {
  before = Position { board: board_of(["....T|....."]), is_shut: true }
  expect Turn { before, move: step("A1", "B1") }.trail() == [square("A1"), square("B1")]
}

test "a slam's trail is where pieces landed or fell from, and opening leaves none" {
  slam = Turn { before: Position { board: board_of(["....T|s....", "M....|....s"]) }, move: :swing }
  expect slam.trail() == [square("c1"), square("e2")]
  expect Turn { ..slam, before: Position { ..slam.before, is_shut: true } }.trail().is_empty()
}

// A model of the slam that shares nothing with src/shove.stet. It notes how far each piece has to
// go, and then nudges the pieces one slot at a time, with whatever they touch.
data Sliding { piece: Piece, square: Square, slot: Int, goal: Int }

fn model_slam(before: Board) -> Board {
  var pieces = List<Sliding>()
  for start in squares {
    piece = before.at(start) else continue
    met = before.at(Square { ..start, half: if start.half is :door { :fridge } else { :door } })
    goal = start.slot + if met is some(other) { Int(other.rank) - Int(piece.rank) } else { 0 }
    pieces.push(Sliding { piece, square: start, slot: start.slot, goal })
  }

  while pieces.find_where(sliding => sliding.slot < sliding.goal) is some(first) {
    nudge(edit pieces, first)
  }

  var after = Board {}
  for sliding in pieces {
    if 0 <= sliding.slot <= 4 {
      after.put(Square { ..sliding.square, slot: sliding.slot }, sliding.piece)
    }
  }

  after
}

fn nudge(edit pieces: List<Sliding>, index: Int) {
  moving = copy pieces[index]
  in_the_way = pieces.find_where(
    other => other.square.half == moving.square.half
      and other.square.shelf == moving.square.shelf
      and other.slot == moving.slot + 1
  )
  if in_the_way is some(next) { nudge(edit pieces, next) }
  pieces[index].slot += 1
}

test "a slam on any board agrees with the model" (before: Board) {
  expect Position { board: before }.after(:swing).board == model_slam(before)
}

test "in a random game, slams agree with the model and nothing else captures" (seed: u32) {
  var game = Game.new(), rng = random.new(seed)
  while game.outcome() is none and game.turns.size < 60 {
    before = copy game.position
    move = if before.allows(:swing) and rng.chance(0.3) {
      Move.swing
    } else {
      rng.choice(before.moves()) else panic("an unfinished game has a move")
    }

    expect game.play(move)
    if move is :swing and not before.is_shut {
      expect game.position.board == model_slam(before.board)
    } else {
      expect Army.all.all(army => game.position.board.count(army) == before.board.count(army))
    }
  }
}
