// Games that several modules' tests share.
import random { Rng }
import ./board { Board }
import ./diagrams { square }
import ./game { Game }
import ./position { Move, Position }

pub fn step(from: Str, to: Str) -> Move { :step(square(from), square(to)) }

pub fn played(take game: Game, move: Move) -> Game {
  expect game.play(move)
  game
}

// Plays turns such as "B2-A3" and "swing".
pub fn continued(take game: Game, turns: [Str]) -> Game {
  for turn in turns {
    (from, to) = turn.cut('-')
    expect game.play(if to is some(target) { step(from, target) } else { :swing })
  }

  game
}

// The first turns of a game that the leftovers win on turn 12. The condiments slip on turn 7.
pub fn lost_siege(turns: Size = 12) -> Game {
  all = "B2-A3 b3-c3 swing c3-C3 E2-E3 swing B1-A2 C3-D2 E3-E2 c1-d2 C1-B2 swing".words().list()
  continued(Game.new(), all[..turns])
}

// The same game, but from turn 8 both sides go back and forth, until E4 to E3 would draw.
pub fn stalled_siege() -> Game {
  continued(lost_siege(7), "b1-a1 E3-E4 a1-b1 E4-E3 b1-a1 E3-E4 a1-b1".words().list())
}

// An unfinished game in which each side often takes its last step back.
pub fn after_shuffling(board: Board, edit rng: Rng) -> Game {
  var game = Game.new(Position { board })
  for _ in 0..rng.between(4, 16) {
    var move = rng.choice(game.position.moves()) else panic("an unfinished game has a move")
    if game.turns.get(game.turns.size - 2)?.move is some(:step(from, to)) and rng.chance(0.8) {
      move = :step(to, from)
    }

    if game.play(move) and game.outcome() is not none { game.undo() }
  }

  game
}
