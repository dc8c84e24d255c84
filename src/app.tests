import ./diagrams { board_of, square }
import ./position { Position }

fn started(player: Army = :condiments) -> App { App.new(player, :mild, 1) }

fn App.select_at(edit self, name: Str) {
  @point_at(square(name))
  @select()
}

test "the cursor passes over the hinge, and stops at the edges" {
  var app = started()
  for _ in 0..2 { app.move_cursor(0, 1) }
  expect app.cursor == square("a2")
  for _ in 0..9 {
    app.move_cursor(1, 0)
    app.move_cursor(0, 1)
  }

  expect app.cursor == square("e4")
  for _ in 0..12 {
    app.move_cursor(-1, 0)
    app.move_cursor(0, -1)
  }

  expect app.cursor == square("E1")
}

test "a piece is picked up and put down, and the opponent replies" {
  var app = started()
  app.select_at("C1")
  expect app.targets() == [square("D2")]
  app.select_at("D2")
  expect app.game.position.board.holds(square("D2"), :condiments) and app.held is none
  app.let_opponent_move()
  expect app.game.turns.size == 2 and app.is_players_turn()
}

test "the opponent plays at the level that was chosen" {
  (level, seed) = (each(Level.mild, :tangy), u64(each(0..3)))
  game = Game.new(Position { board: board_of(["..M..|..m..", "T..S.|.s..t"]) })
  var app = App.new(:leftovers, level, seed, game), rng = random.new(seed)
  app.let_opponent_move()
  expect app.game.turns.last()?.move == opponent.choose(game, level, edit rng)
}

test "a move that's refused says why, and the piece stays in hand" {
  var app = started()
  app.select_at("c1")
  expect app.notice == "You have no piece there."
  app.select_at("C1")
  app.select_at("D1")
  expect app.notice == "That piece doesn't move that way." and app.held == square("C1")
  expect app.game.turns.is_empty()
}

test "a refusal lasts only until the next command" {
  var app = started()
  app.select_at("c1")
  expect not app.notice.is_empty()
  match each("point", "put back", "swing") {
    "point" => app.move_cursor(1, 0)
    "put back" => app.put_back()
    else => app.swing_door()
  }

  expect app.notice.is_empty()
}

test "picking up a piece clears a notice too" {
  var app = started()
  app.undo()
  expect not app.notice.is_empty()
  app.select()
  expect app.notice.is_empty() and app.held == square("B2")
}

test "the cursor starts on one of the player's pieces" {
  app = started(each(Army.all))
  expect app.game.position.board.holds(app.cursor, app.player)
}

test "choosing another piece swaps it, and choosing the same one puts it back" {
  var app = started()
  app.select_at("C1")
  app.select_at("B1")
  expect app.held == square("B1")
  app.select()
  expect app.held is none
}

test "the player can't move during the opponent's turn" {
  var app = started(:leftovers)
  app.select_at(each("b1", "B1"))
  app.swing_door()
  expect app.held is none and app.game.turns.is_empty()
}

test "next goes around the player's pieces, or the held piece's targets" {
  var app = started(), visited = Set<Text>()
  for _ in 0..7 {
    app.point_at_next()
    visited.add(app.cursor.name())
  }

  expect visited == Set.of(["B1", "C1", "B2", "E2", "B3", "B4", "C4"].map(name => Text(name)))
  app.select_at("C1")
  app.point_at_next()
  expect app.cursor == square("D2")
}

test "undo goes back to the player's last turn, with or without a reply" {
  var app = started()
  app.swing_door()
  if each(true, false) { app.let_opponent_move() }
  app.undo()
  expect app.game.position == Position {} and app.game.turns.is_empty()
}

test "undo doesn't take back the opponent's opening" {
  var app = started(:leftovers)
  app.let_opponent_move()
  app.undo()
  expect app.game.turns.size == 1 and app.notice == "You have no move to take back."
}

test "a lost game can be taken back" {
  board = board_of(["....S|.....", ".s...|....."])
  var app = App.new(:condiments, :mild, 1, Game.new(Position { board }))
  app.swing_door()
  app.let_opponent_move()
  expect app.game.outcome() == :won(:leftovers, :butter)
  app.undo()
  expect app.is_players_turn() and app.game.position.board == board
}
