import random
import ./diagrams { board_of }
import ./games { lost_siege, played, stalled_siege, step }
import ./plain_coach { endgame, plainly_wins }
import ./position { Position }

fn least_turns(game: Game, army: Army) -> Int? {
  [0, 1, 2, 3].first_where(turns => can_win(game, army, turns))
}

test "a win comes a turn nearer with each of the winner's moves" {
  (turns_played, turns_left) = each((7, 3), (8, 2), (9, 2), (10, 1), (11, 1), (12, 0))
  expect least_turns(lost_siege(turns_played), :leftovers) == turns_left
  expect least_turns(lost_siege(turns_played), :condiments) is none
}

test "nobody can force a win from the start" { expect not can_win(Game.new(), each(Army.all), 3) }

test "a slam has to wait for the door to rest" {
  start = Position { board: board_of(["....S|s....", "..T..|..S.."]) }
  expect least_turns(Game.new(start), :condiments) == 1
  expect not can_win(Game.new(Position { ..start, door_just_moved: true }), :condiments, 1)
}

test "a slam that takes both dishes isn't a win" {
  game = Game.new(Position { board: board_of([".....|.....", ".ts..|..tM."]) })
  expect played(game, :swing).outcome() == :drawn(:both_dishes)
  expect not can_win(game, :condiments, 1)
}

test "a win isn't forced if the other side can draw by repetition" {
  expect not can_win(stalled_siege(), :leftovers, 3)
  expect can_win(Game.new(stalled_siege().position), :leftovers, 3)
}

test "leaving them only a slam that loses is a win, without another turn" {
  // On d2, the mustard blocks the rice tub's only step. The ketchup would shove the tub off.
  pieces = board_of(["T....|..M.m"])
  game = Game.new(Position { board: pieces, door_just_moved: true })
  cornered = played(game, step("c1", "d2"))
  expect cornered.outcome() is none and cornered.position.moves() == [:swing]
  expect least_turns(cornered, :condiments) == 0 and least_turns(game, :condiments) == 1
}

test "if they already have no step, a step anywhere else leaves them that slam" {
  game =
    Game.new(Position { board: board_of(["T....|....m", "....S|...M."]), door_just_moved: true })
  expect played(game, step("A2", "A3")).position.moves() == [:swing]
  expect least_turns(game, :condiments) == 1
}

test "a win in 1 is found on any board, as by a plain search" (start: Position, army: Army) {
  expect can_win(Game.new(start), army, 1) == plainly_wins(Game.new(start), army, 1)
}

test "a win in up to 3 is found in an endgame, as by a plain search" (seed: u64) {
  var rng = random.new(seed)
  game = endgame(edit rng)
  (army, turns) = (each(Army.all), each(0..=3))
  expect can_win(game, army, turns) == plainly_wins(game, army, turns)
}

test "a win in up to 2 is found among many pieces, as by a plain search" {
  (game, army, turns) = (lost_siege(each(6..12)), each(Army.all), each(1..=2))
  expect can_win(game, army, turns) == plainly_wins(game, army, turns)
}
