import ./board { Board }
import ./diagrams { board_of }
import ./games { after_shuffling, played, step }

// Tests aren't optimized, so they look at fewer positions than the program does.
const small_budget = 20_000

fn choice(position: Position, level: Level, seed: Int = 0) -> Move? {
  var rng = random.new(seed)
  choose(Game.new(position), level, edit rng, small_budget)
}

test "every level takes a win at once" {
  position = Position { board: board_of(["S....|s....", "...T.|...S."]) }
  expect choice(position, each(Level.all), each(0..3)) == step("d2", "e2")
}

test "every level guards its dish" {
  position = Position { board: board_of(["T....|.....", ".s...|.....", "....S|....."]) }
  expect choice(position, each(Level.all), each(0..3)) == step("E1", "E2")
}

test "it shuts the door to capture" {
  position = Position { board: board_of([".T...|...s.", "S....|....s", "M....|....s"]) }
  expect choice(position, each(Level.all)) == :swing
}

test "it crosses to win in two" {
  position = Position { board: board_of([".S...|s....", "T....|....."]), is_shut: true }
  expect choice(position, each(Level.all)) == step("D1", "d1")
}

test "it has no move once the game is over" {
  expect choice(Position { board: board_of(["s....|.....", ".....|....S"]) }, :mild) is none
}

test "it still moves if it has no time to look" {
  var rng = random.new(0)
  expect choose(Game.new(), :fiery, edit rng, budget: 0) is not none
}

// The game in which these four moves go around until the last of them would draw by repetition.
fn one_move_from_a_draw(start: Position, lap: [Move; 4]) -> Game {
  var game = Game.new(start)
  for turn in 0..7 {
    if not game.play(lap[turn % 4]) { panic("the lap's moves are allowed") }
  }

  game
}

test "it takes a draw by repetition when it's behind" {
  lap = [step("B1", "A1"), step("b4", "a4"), step("A1", "B1"), step("a4", "b4")]
  board = board_of(["..MS.|.....", "T..S.|.....", "...S.|.....", "..M..|.s..."])
  var game = one_move_from_a_draw(Position { board }, lap), rng = random.new(each(0..3))
  expect choose(game, each(Level.all), edit rng, small_budget) == lap[3]
  expect game.play(lap[3]) and game.outcome() == :drawn(:repetition)
}

test "it avoids a draw by repetition when it's ahead, even by the move that would otherwise win" {
  lap = [step("a4", "b4"), step("d2", "c2"), step("b4", "a4"), step("c2", "d2")]
  board = board_of([".....|.....", ".....|...T.", ".....|.....", ".....|s...."])
  game = one_move_from_a_draw(Position { board, turn: :leftovers }, lap)
  level = each(Level.all)
  expect choice(game.position, level) == lap[3]

  var rng = random.new(each(0..3))
  expect choose(game, level, edit rng, small_budget) is some(move) and move != lap[3]
}

test "when it's ahead, it doesn't let the player's reply draw by repetition" {
  lap = [step("d2", "c2"), step("a4", "b4"), step("c2", "d2"), step("b4", "a4")]
  board = board_of([".....|.....", ".....|...T.", ".....|.....", ".....|s...."])
  var game = one_move_from_a_draw(Position { board }, lap), rng = random.new(each(0..3))
  game.undo()
  level = each(Level.all)
  expect choice(game.position, level) == lap[2]
  expect choose(game, level, edit rng, small_budget) is some(move) and move != lap[2]
}

test "of two moves that are as good, it prefers the one that doesn't repeat a position" {
  var game = Game.new(Position { board: board_of(["....S|s...."]) })
  for move in [step("A1", "B1"), step("a1", "a2"), step("B1", "A1")] { expect game.play(move) }

  var search = Search.new(game, small_budget)
  var candidates = [step("a2", "a1"), step("a2", "a3")].map(move => Candidate { move, luck: 0 })
  search.promote_best(game, edit candidates, 1)
  expect candidates[0].move == step("a2", "a3")
}

test "it doesn't slam to take both dishes, if it can win" {
  position = Position { board: board_of([".....|.....", ".ts..|..tM.", ".....|...S."]) }
  expect position.after(:swing).outcome() == :drawn(:both_dishes)
  expect choice(position, each(Level.all), each(0..3)) == step("d3", "e2")
  expect final_score(:drawn(:both_dishes), each(Army.all), 3) == 0
}

test "it slams to take both dishes, if it would otherwise lose" {
  // The mustard can't step onto the dish, but the dumpling on D3 can.
  position = Position { board: board_of([".....|.....", ".ts..|..tM.", ".s...|....."]) }
  expect position.after(:swing).outcome() == :drawn(:both_dishes)
  expect choice(position, each(Level.all)) == :swing
}

test "with no budget, it can't even see a win" {
  game = Game.new(Position { board: board_of(["S....|s....", "...T.|...S."]) })
  var rng = random.new(0)
  expect List
    .filled_by(8, _ => choose(game, :fiery, edit rng, budget: 0))
    .any(move => move != step("d2", "e2"))
}

test "it doesn't always open the same way" {
  expect Set.of(List.filled_by(8, seed => choice(Position {}, :mild, seed))).size > 1
}

test "a search looks at no more positions than its budget" {
  var search = Search.new(Game.new(), 1 + Position {}.moves().size)
  _ = search.score(Position {}, 1, -unbounded, unbounded)
  expect search.positions_left == 0
  expect search.score(Position {}, 0, -unbounded, unbounded) fails OutOfPositions {}
}

// This plays each line out in a Game, so it ends wherever a real game would.
fn plain_score(game: Game, depth: Int) -> Int {
  if game.outcome() is some(outcome) { return final_score(outcome, game.position.turn, depth) }
  if depth == 0 {
    return judge.advantage(game.position.board, game.position.turn)
  }

  game.position.moves().map(move => -plain_score(played(game, move), depth - 1)).max()
    else panic("an unfinished game has a move")
}

fn after_random_turns(count: Int, edit rng: Rng) -> Game {
  var game = Game.new()
  for _ in 0..count {
    move = rng.choice(game.position.moves()) else break
    _ = game.play(move)
  }

  game
}

test "pruning doesn't change a score" {
  var rng = random.new(each(0..4)), search = Search.new(Game.new(), max_positions)
  position = after_random_turns(40, edit rng).position
  expect search.score(position, 3, -unbounded, unbounded) == plain_score(Game.new(position), 3)
}

test "the move that's promoted is the best by a plain search, with its luck" {
  var rng = random.new(each(0..4))
  game = after_random_turns(20, edit rng)
  var search = Search.new(game, max_positions)
  var candidates = game.position.moves().map(move => Candidate { move, luck: rng.between(0, 60) })
  search.promote_best(game, edit candidates, 2)

  scores = candidates.map(candidate => {
    next = played(game, candidate.move)
    candidate.luck - cost_of_repeating * game.times_seen(next.position) - plain_score(next, 1)
  })

  expect scores.first() == scores.max()
}

// A move and four more are enough for a line to repeat a position of its own.
test "the search sees every draw by repetition that a game would, at any depth" {
  var rng = random.new(each(0..60))
  apart = board_of(["T...M|.....", ".....|.....", ".....|.....", ".....|t...."])
  at_the_dish = board_of([".....|.....", ".t...|.....", "T....|....."])
  game = after_shuffling(each(apart, at_the_dish), edit rng)
  depth = each(2, 4)
  var search = Search.new(game, max_positions)
  for move in game.position.moves() {
    next = played(game, move)
    expect search.score(next.position, depth, -unbounded, unbounded) == plain_score(next, depth)
  }
}

test "the mildest level beats random moves, with either army" {
  var rng = random.new(each(0..2)), game = Game.new()
  army = each(Army.all)
  while game.outcome() is none {
    move = if game.position.turn == army {
      choose(game, :mild, edit rng)
    } else {
      rng.choice(game.position.moves())
    }

    expect game.play(move else panic("an unfinished game has a move"))
  }

  expect game.outcome() is some(:won(winner, _)) and winner == army
}
