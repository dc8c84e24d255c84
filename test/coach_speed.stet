// Times the coach on games of 100 turns, against the limits in NOTES.md. Nobody errs in them, so
// Tab has to look at every one of the player's turns.
import random
import /src/board { Army }
import /src/coach
import /src/forecast
import /src/game { Game }
import /src/look_back { LookBack }
import /src/position { Move }

const turn_count = 100

// A script isn't optimized, so it's about this much slower than the program.
const slowdown = 6

// Both sides play at random, but only safe moves that don't end the game. If there's
// none, a few turns are taken back.
fn sound_game(seed: Int) -> Game {
  var game = Game.new(), rng = random.new(seed)
  while game.turns.size < turn_count {
    var moves = game.position.moves()
    rng.shuffle(edit moves)
    if moves.first_where(move => is_sound(game, move)) is some(move) {
      _ = game.play(move)
    } else {
      for _ in 0..4 { game.undo() }
    }
  }

  game
}

fn is_sound(game: Game, move: Move) -> Bool {
  game.outcome() is none
    and game.position.allows(move)
    and game.after(move).outcome() is none
    and not forecast.can_win(game.after(move), game.position.turn.other(), 3)
}

fn check_time(job: Str, limit: Duration, work: fn()) {
  start = Clock.monotonic()
  work()
  taken = Clock.monotonic() - start
  Console.print("{job} took {taken}")
  if taken > limit * slowdown {
    panic("{job} should take at most {limit} when it's optimized")
  }
}

fn main() {
  for seed, player in Army.all {
    game = sound_game(seed)
    var look_back = LookBack.new(game, player)
    check_time("Tab", 5s, () => look_back.go_to_earlier_remark())
    if not look_back.found_nothing { panic("a sound game has no remark") }
    check_time("a step", 1s, () => look_back.step_back())
    check_time("a hint", 1s, () => {
      if game.outcome() is none { Console.print("{coach.advice(game)}") }
    })
  }
}
