import random
import ./board { Army }
import ./diagrams { board_of }
import ./games { lost_siege, played, stalled_siege, step }
import ./plain_coach { endgame, plain_turns_to_win, plainly_wins }
import ./position { Position }

test "it gives the quickest win" {
  expect advice(lost_siege(7)) == :win(Win { turns: 3, move: step("C3", "D2") })
  expect advice(lost_siege(9)) == :win(Win { turns: 2, move: step("c1", "d2") })
  expect advice(lost_siege(11)) == :win(Win { turns: 1, move: :swing })
}

test "a move that leaves them nothing but a losing slam is a win in 1" {
  game = Game.new(Position { board: board_of(["T....|..M.m"]), door_just_moved: true })
  expect played(game, step("c1", "d2")).position.moves() == [:swing]
  expect advice(game) == :win(Win { turns: 1, move: step("c1", "d2") })
}

test "it finds the only two safe moves of 18, and suggests one" {
  game = lost_siege(6)
  safe = game.position.moves().filter(move => turns_to_lose(game, move) is none)
  expect game.position.moves().size == 18 and safe == [step("C1", "D2"), step("E3", "E2")]
  expect advice(game) is :safe(move) and safe.has(move)
}

test "with no safe move, it holds out longest" {
  expect advice(lost_siege(8)) == :hold_out(step("E3", "E2"))
}

test "a move that draws by repetition is safe, but not the first time round" {
  expect advice(stalled_siege()) == :safe(step("E4", "E3"))
  expect advice(Game.new(stalled_siege().position)) is :hold_out(_)
}

test "losing next turn holds out longer than a slam that loses at once" {
  game = Game.new(Position { board: board_of([".s...|.....", "S....|....t", ".....|....."]) })
  expect turns_to_lose(game, :swing) == 0
  expect advice(game) is :hold_out(move) and move != :swing
}

test "the advice is the first that applies, by a plain search" (seed: u64) {
  var rng = random.new(seed)
  game = endgame(edit rng)
  us = game.position.turn
  delays = game.position.moves().map(move => plain_turns_to_win(played(game, move), us.other()))
  given = advice(game)
  next = played(game, given.move())
  if plain_turns_to_win(game, us) is some(turns) {
    expect given is :win(win) and win.turns == turns and plainly_wins(next, us, turns - 1)
  } else if delays.has(none) {
    expect given is :safe(_) and plain_turns_to_win(next, us.other()) is none
  } else {
    expect given is :hold_out(_)
    expect plain_turns_to_win(next, us.other()) == delays.filter_map(delay => delay).max()
  }
}

fn remark_on(turn_number: Size, player: Army) -> Remark? {
  remark(lost_siege(turn_number - 1), lost_siege().turns[turn_number - 1].move, player)
}

test "the loser hears of the slip, and of each turn after it" {
  expect remark_on(each(1..=6), :condiments) is none
  expect remark_on(7, :condiments) == :slip(3, advice(lost_siege(6)).move())
  expect remark_on(8, :condiments) == :their_win(Win { turns: 3, move: step("C3", "D2") })
  expect remark_on(9, :condiments) == :nothing_safe and remark_on(11, :condiments) == :nothing_safe
}

test "a win is missed only by a move that forces none within three turns" {
  expect remark_on(each(8, 10, 12), :leftovers) is none
  expect remark(lost_siege(7), step("b1", "a1"), :leftovers)
    == :missed_win(Win { turns: 3, move: step("C3", "D2") })

  // The sachet could step onto the dish now, and still can next turn.
  game = Game.new(Position { board: board_of([".....|...S.", ".....|.....", "....m|....."]) })
  expect remark(game, step("d1", "e1"), :condiments) is none
}

test "a slam that loses at once is a slip, or a missed win if there was one" {
  lone = board_of([".....|.....", ".....|.....", "S....|....t"])
  expect remark(Game.new(Position { board: lone }), :swing, :condiments) is some(:slip(0, _))

  winning = board_of([".....|...S.", "..s..|..t.."])
  game = Game.new(Position { board: winning })
  expect played(game, :swing).outcome() == :won(:leftovers, :butter)
  expect remark(game, :swing, :condiments) == :missed_win(Win { turns: 1, move: step("d1", "e2") })
}

test "a turn gets the first remark that applies, by a plain search" (seed: u64) {
  var rng = random.new(seed)
  game = endgame(edit rng)
  (us, them) = (game.position.turn, game.position.turn.other())
  move = rng.choice(game.position.moves()) else panic("an unfinished game has a move")
  advised = advice(game).move()
  win = plain_turns_to_win(game, us).map(turns => Win { turns, move: advised })
  expect remark(game, move, them) == win.map(found => Remark.their_win(found))

  given = remark(game, move, us)
  loses_in = plain_turns_to_win(played(game, move), them)
  if win is some(missed) and not plainly_wins(played(game, move), us, 2) {
    expect given == :missed_win(missed)
  } else if loses_in is not some(turns) {
    expect given is none
  } else if game.position.moves().all(other => plainly_wins(played(game, other), them, 3)) {
    expect given == :nothing_safe
  } else {
    expect given == :slip(turns, advised)
  }
}

test "following the advice beats Mild, with either army" {
  set_time_limit(120s)
  var rng = random.new(each(0..2)), game = Game.new()
  army = each(Army.all)
  while game.outcome() is none and game.turns.size < 100 {
    move = if game.position.turn == army {
      advice(game).move()
    } else {
      opponent.choose(game, :mild, edit rng) else panic("an unfinished game has a move")
    }

    expect game.play(move)
  }

  expect game.outcome() is some(:won(winner, _)) and winner == army
}
