import ./board { Board }
import ./diagrams { board_of, square }

// Tests aren't optimized, so they look at fewer positions than the program does.
const small_budget = 20_000

fn step(from: Str, to: Str) -> Move { :step(square(from), square(to)) }

fn choice(position: Position, level: Level, seed: Int = 0) -> Move? {
  var rng = random.new(seed)
  choose(Game.new(position), level, edit rng, small_budget)
}

test "every level takes a win at once" {
  position = Position { board: board_of(["S....|s....", "...T.|...S."]) }
  expect choice(position, each(Level.all), each(0..3)) == step("d2", "e2")
}

test "every level guards its dish" {
  position = Position { board: board_of(["T....|.....", ".s...|.....", "....S|....."]) }
  expect choice(position, each(Level.all), each(0..3)) == step("E1", "E2")
}

test "it shuts the door to capture" {
  position = Position { board: board_of([".T...|...s.", "S....|....s", "M....|....s"]) }
  expect choice(position, each(Level.all)) == :swing
}

test "it crosses to win in two" {
  position = Position { board: board_of([".S...|s....", "T....|....."]), is_shut: true }
  expect choice(position, each(Level.all)) == step("D1", "d1")
}

test "it has no move once the game is over" {
  expect choice(Position { board: board_of(["s....|.....", ".....|....S"]) }, :mild) is none
}

test "it still moves if it has no time to look" {
  var rng = random.new(0)
  expect choose(Game.new(), :fiery, edit rng, budget: 0) is not none
}

fn plain_score(position: Position, depth: Int) -> Int {
  if position.outcome() is some(outcome) { return final_score(outcome, position.turn, depth) }
  if depth == 0 { return judge.advantage(position.board, position.turn) }
  position.moves().map(move => -plain_score(position.after(move), depth - 1)).max()
    else panic("an unfinished game has a move")
}

fn after_random_turns(count: Int, edit rng: Rng) -> Game {
  var game = Game.new()
  for _ in 0..count {
    move = rng.choice(game.position.moves()) else break
    _ = game.play(move)
  }

  game
}

test "pruning doesn't change a score" {
  var rng = random.new(each(0..4)), search = Search { positions_left: max_positions }
  position = after_random_turns(40, edit rng).position
  expect search.score(position, 3, -unbounded, unbounded) == plain_score(position, 3)
}

test "the mildest level beats random moves, with either army" {
  var rng = random.new(each(0..2)), game = Game.new()
  army = each(Army.all)
  while game.outcome() is none {
    move = if game.position.turn == army {
      choose(game, :mild, edit rng)
    } else {
      rng.choice(game.position.moves())
    }

    expect game.play(move else panic("an unfinished game has a move"))
  }

  expect game.outcome() is some(:won(winner, _)) and winner == army
}
