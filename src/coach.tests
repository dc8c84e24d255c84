import random
import ./board { Army }
import ./diagrams { board_of }
import ./games { lost_siege, played, stalled_siege, step }
import ./plain_coach { endgame, plain_turns_to_win, plainly_wins }
import ./position { Position }

test "it gives the quickest win" {
  expect advice(lost_siege(7)) == :win(Win { turns: 3, move: step("C3", "D2") })
  expect advice(lost_siege(9)) == :win(Win { turns: 2, move: step("c1", "d2") })
  expect advice(lost_siege(11)) == :win(Win { turns: 1, move: :swing })
}

test "it finds the only two safe moves of 18, and suggests one" {
  game = lost_siege(6)
  safe = game.position.moves().filter(move => turns_to_lose(game, move) is none)
  expect game.position.moves().size == 18 and safe == [step("C1", "D2"), step("E3", "E2")]
  expect advice(game) is :safe(move) and safe.has(move)
}

test "with no safe move, it holds out longest" {
  expect advice(lost_siege(8)) == :hold_out(step("E3", "E2"))
}

test "a move that draws by repetition is safe, but not the first time round" {
  expect advice(stalled_siege()) == :safe(step("E4", "E3"))
  expect advice(Game.new(stalled_siege().position)) is :hold_out(_)
}

test "losing next turn holds out longer than a slam that loses at once" {
  game = Game.new(Position { board: board_of([".s...|.....", "S....|....t", ".....|....."]) })
  expect turns_to_lose(game, :swing) == 0
  expect advice(game) is :hold_out(move) and move != :swing
}

test "the advice is the first that applies, by a plain search" (seed: u64) {
  var rng = random.new(seed)
  game = endgame(edit rng)
  us = game.position.turn
  delays = game.position.moves().map(move => plain_turns_to_win(played(game, move), us.other()))
  given = advice(game)
  next = played(game, given.move())
  if plain_turns_to_win(game, us) is some(turns) {
    expect given is :win(win) and win.turns == turns and plainly_wins(next, us, turns - 1)
  } else if delays.has(none) {
    expect given is :safe(_) and plain_turns_to_win(next, us.other()) is none
  } else {
    expect given is :hold_out(_)
    expect plain_turns_to_win(next, us.other()) == delays.filter_map(delay => delay).max()
  }
}

test "following the advice beats Mild, with either army" {
  set_time_limit(120s)
  var rng = random.new(each(0..2)), game = Game.new()
  army = each(Army.all)
  while game.outcome() is none and game.turns.size < 100 {
    move = if game.position.turn == army {
      advice(game).move()
    } else {
      opponent.choose(game, :mild, edit rng) else panic("an unfinished game has a move")
    }

    expect game.play(move)
  }

  expect game.outcome() is some(:won(winner, _)) and winner == army
}
