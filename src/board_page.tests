import random
import ./board { Army, Board, Piece, Square }
import ./coach
import ./diagrams { board_of, square }
import ./game { Game }
import ./games { continued, lost_siege, stalled_siege, step }
import ./keys { down, enter, escape, left, move_this_piece, right, space, spare_key, tab, up }
import ./opponent { Level }
import ./pages { frame_time, pause_before_reply }
import ./players { player_at, player_in }
import ./screens { below_title, flat_board, folded_board, squares_marked, status }
import ./type_ahead { Backlog, TypeAhead }

with TypeAhead = Backlog.new()

test "arrows and hjkl move the cursor, and f jumps to the facing square" {
  var player = player_in(Game.new())
  _ = player.press(each("{down}{down}{left}{left}{up}{right}f", "jjhhklf"))
  expect player.app().cursor == square("c3")
}

test "a move is played by keys, and answered after a pause" {
  var player = player_in(Game.new())
  expect player.press(enter).count("●") == 5
  _ = player.press(each("l{space}", "{tab}{enter}"))
  expect player.game().turns.size == 1
  _ = player.wait(pause_before_reply)
  expect player.game().turns.size == 2
  _ = player.press("u")
  expect player.game().turns.is_empty()
}

test "Escape puts a piece back" {
  var player = player_in(Game.new())
  expect not player.press("{enter}{escape}").contains("●")
}

test "d shuts the door, and a second d doesn't open it" {
  var player = player_in(Game.new())
  expect player.press("dd").contains("╪═╪") and player.game().turns.size == 1
}

test "the screen says what happened, and whose turn it is" {
  var player = player_in(Game.new())
  expect player.press("").contains("Condiments (you) 7 : 7 Leftovers (Mild)")
  _ = player.press("d")
  expect player.press(spare_key)
    .contains(each("You slammed the door.", "The Leftovers are thinking"))
}

test "a slam is played out before the opponent replies" {
  var player = player_in(Game.new()), screens = Set<Text>()
  screens.add(player.press("d"))
  for _ in 0..picture.slam_frames { screens.add(player.wait(frame_time)) }
  expect screens.any(screen => screen.contains("S L A M !"))
  expect screens.any(screen => screen.contains("▟1▙▜1▛"))
  expect player.app().slam_frame is none and player.game().turns.size == 1
  _ = player.wait(pause_before_reply)
  expect player.game().turns.size == 2
}

test "the screen follows a slam by either side, from the board before it to the one after" {
  // The slam shoves the sachet onto the dish, so the opponent plays it too.
  before = board_of(["....T|s....", "..T..|..S.."])
  after = board_of(["....T|..s..", "..T..|....S"])
  army = each(Army.all)
  var player = player_in(Game.new(Position { board: before }), army)
  expect flat_board(below_title(player.press(""))) == before

  var screen = if army is :condiments { player.press("d") } else { player.wait(pause_before_reply) }
  var folded = List<Board>()
  while player.app().slam_frame is not none {
    folded.push_unique(folded_board(below_title(screen)))
    screen = player.wait(frame_time)
  }

  expect folded.last_items(2) == [before, after]
  expect flat_board(below_title(screen)) == after
}

test "a slam later in the game is shown from the board that it began on" {
  var player = player_in(continued(Game.new(), ["B1-A1", "b1-a1"]))
  _ = player.press("d")
  expect player.app().slam_frame == 0
  for _ in 0..picture.slam_frames - 2 { _ = player.wait(frame_time) }
  expect folded_board(below_title(player.wait(frame_time))) == player.game().position.board
}

test "the cursor, the held piece and its targets are marked on their own squares" {
  var player = player_in(Game.new())
  _ = player.pick_up("C1")
  screen = player.point_at("C3")
  expect squares_marked(below_title(screen), '┏') == [square("C3")]
  expect squares_marked(below_title(screen), '▲') == [square("C1")]
  expect squares_marked(below_title(screen), '●') == [square("D2")]
}

test "the lines below the board are about the latest move, from the player's side" {
  var player = player_in(continued(Game.new(), ["B1-A1", "swing"]), :leftovers)
  expect status(player.press(""))[..4] == [
    "The Condiments are thinking…",
    "You slammed the door. Nothing budged.",
    "The door is shut (drawn unfolded). Pieces can cross. It can't open this turn.",
    "b2: Your dumpling, height 1. It moves one step in any direction.",
  ]
  expect scene(player.app()).trail.is_empty()
}

test "a finished game shows no cursor, and no warning of shoves" {
  board = board_of(["M....|....s", ".....|...S."])
  var player = player_in(Game.new(Position { board }))
  expect player.press("").contains(each("┏", "✗"))
  screen = player.play(step("d2", "e2"))
  expect screen.contains("You win!") and not screen.contains("┏") and not screen.contains("✗")
}

test "a key during a slam skips it, and still counts" {
  var player = player_in(Game.new())
  expect player.press("dj").contains("B3: Your soy sachet")
}

test "a good player wins a whole game by keys, with either army" {
  set_time_limit(120s)
  var player = player_in(Game.new(), each(Army.all)), rng = random.new(1)
  _ = player.press("")
  while player.game().outcome() is none {
    if player.app().is_players_turn() {
      move = opponent.choose(player.game(), :tangy, edit rng) else panic("it has a move")
      _ = player.play(move)
      expect not player.app().is_players_turn()
    } else {
      _ = player.press(spare_key)  // This skips a slam.
      _ = player.wait(pause_before_reply)
      expect not player.app().is_opponents_turn()
    }
  }

  expect player.press(spare_key).contains("You win!")
}

const threat = "Careful! They threaten to win on their next turn."

test "a refusal and the warning are on the screen together" {
  board = board_of([".s...|.....", ".....|.....", ".....|.....", "...S.|....."])
  var player = player_in(Game.new(Position { board, is_shut: true }))
  expect player.play(step("B4", "e4"))
    .contains(each("That piece doesn't move that way.", threat, "q quit"))
}

test "a refusal brings no warning if there's no threat" {
  var player = player_in(Game.new(Position {}))
  screen = player.play(step("B4", "e4"))
  expect screen.contains("That piece doesn't move that way.") and not screen.contains("Careful!")
  expect screen.contains("e4: Empty")
}

type Command = point(Square) | select | put_back | swing | undo | ask | follow

test "whatever the player tries, a threat and any refusal are both on the screen" (
  start: Position,
  commands: List<Command>,
) {
  // Their short piece is next to the player's empty dish.
  dish = start.turn.dish()
  var position = start
  position.board.put(start.turn.other().dish(), none)
  position.board.put(dish, none)
  position.board.put(Square { ..dish, shelf: 0 }, Piece { army: start.turn.other(), rank: :short })

  var app = App.new(position.turn, :mild, 1, Game.new(position))
  for command in commands {
    match command {
      :point(at) => app.point_at(at)
      :select => app.select()
      :put_back => app.put_back()
      :swing => app.swing_door()
      :undo => app.undo()
      :ask => app.ask_coach()
      :follow => app.follow_coach()
    }

    var player = player_at(app)
    screen = player.press("")
    expect screen.contains(app.notice)
    expect screen.contains(threat) == app.is_players_turn()
    if app.hint is some(advice) { expect screen.contains(commentary.hint(advice, app.game)) }
  }
}

test "c suggests a safe move, puts back a held piece, and points at the one that it names" {
  var player = player_in(lost_siege(6))
  if each(false, true) { _ = player.pick_up("B4") }
  screen = player.press("c")
  expect screen.contains("Try C1 to D2.") and player.app().cursor == square("C1")
    or screen.contains("Try E3 to E2.") and player.app().cursor == square("E3")
  expect player.app().held is none and player.game() == lost_siege(6)
  expect player.press("c") == screen
}

test "a hint, a refusal and the warning are on the screen together" {
  var player = player_in(lost_siege(8))
  hint = "No move is safe. E3 to E2 holds out longest."
  expect player.press("c").contains(hint)
  screen = player.play(step("B4", "e4"))
  expect player.app().held == square("B4") and player.app().cursor == square("e4")
  expect screen.contains(each(hint, "That piece doesn't move that way.", threat, "q quit"))
}

test "c says how to win, and leaves the cursor alone if that's by the door" {
  (turns, hint, cursor) = each(
    (7, "You can win in 3: C3 to D2.", "C3"),
    (9, "You can win in 2: c1 to d2.", "c1"),
    (11, "You can win in 1: shut the door.", "b2"),
  )
  var player = player_in(lost_siege(turns), :leftovers)
  expect player.press("c").contains(hint) and player.app().cursor == square(cursor)
}

test "c suggests a draw by repetition if nothing else is safe, and says that it draws" {
  var player = player_in(stalled_siege())
  expect player.press("c").contains("Try E4 to E3. It draws the game. Press p to play it.")
  expect player.press("p").contains("A draw. This position has come up three times.")
}

test "c suggests a slam that takes both dishes if nothing else is safe, and says that it draws" {
  board = board_of([".....|.....", ".ts..|..tM.", ".s...|....."])
  var player = player_in(Game.new(Position { board }))
  expect player.press("c").contains("Try shutting the door. It draws the game. Press p to play it.")
  expect player.press("p{spare_key}").contains("A draw. That slam took both dishes.")
}

test "a hint that doesn't draw says nothing of it" {
  var player = player_in(lost_siege(6))
  expect player.press("c").contains("Try E3 to E2. Press p to play it.")
}

test "the advice is the same at every level, whatever the opponent's luck" {
  var player = player_at(App.new(:condiments, each(Level.all), u64(each(1, 2)), lost_siege(2)))
  _ = player.press("c")
  expect player.app().hint == coach.advice(lost_siege(2))
}

test "a hint stays until the game changes" {
  var player = player_in(lost_siege(6))
  _ = player.press("c")
  expect player.press(each("hjf", tab, enter, "{enter}{escape}", "d")).contains("Try ")
  expect not player.press(each("c{move_this_piece}", "u")).contains("Try ")
  expect player.game() != lost_siege(6)
}

test "an undo with nothing to take back leaves the hint" {
  var player = player_in(Game.new())
  expect player.press("cu").contains(each("Try ", "You have no move to take back."))
}

test "c does nothing on the opponent's turn, or after the end" {
  var player = player_in(lost_siege(each(7, 12)))
  before = player.press("")
  expect player.press("c") == before and player.app().cursor == square("B2")
}

test "p plays a win with no hint showing, and u takes it back" {
  var player = player_in(lost_siege(7), :leftovers)
  expect player.press("p").contains("You moved the dumpling from C3 to D2.")
  expect player.game() == lost_siege(8) and player.app().cursor == square("D2")
  _ = player.press("u")
  expect player.game() == lost_siege(7)
  expect player.press("c").contains("You can win in 3: C3 to D2. Press p to play it.")
}

test "p puts a held piece back, and ends the hint and the refusal" {
  var player = player_in(lost_siege(8))
  mark = each("holds out longest", "That piece doesn't move that way.", "▲")
  _ = player.press("c")
  expect player.play(step("B4", "e4")).contains(mark)
  expect player.app().held == square("B4") and player.app().cursor == square("e4")

  expect not player.press("p").contains(mark)
  expect player.game() == continued(lost_siege(8), ["E3-E2"])
  expect player.app().held is none and player.app().cursor == square("E2")
  expect player.game().position.board.holds(square("B4"), :condiments)
}

test "p shows a winning slam, and another p does nothing" {
  var player = player_in(lost_siege(11), :leftovers)
  expect player.press("c").contains("You can win in 1: shut the door. Press p to play it.")
  _ = player.press("p")
  var screens = List<Text>()
  for _ in 0..picture.slam_frames { screens.push(player.wait(frame_time)) }
  expect screens.any(screen => screen.contains("S L A M !"))

  won = player.press("")
  expect won.contains("You win! The butter is yours.")
  expect player.press("p") == won and player.game() == lost_siege()
}

test "p holds out by a swing, and leaves the cursor where it was" {
  game = continued(lost_siege(4), ["swing", "C3-D2"])
  var player = player_in(game)
  expect player.press("jjhc")
    .contains("No move is safe. Shutting the door holds out longest. Press p to play it.")
  _ = player.press("p")
  expect player.game() == continued(game, ["swing"]) and player.app().cursor == square("C4")
}

test "p takes the cursor across with a crossing" {
  game = Game.new(Position {
    board: board_of([".S...|.....", ".....|.....", ".....|m...."]),
    is_shut: true,
  })

  var player = player_in(game)
  expect player.press("p").contains("You crossed with the soy sachet from D1 to d1.")
  expect player.app().cursor == square("d1")
}

test "p does nothing on the opponent's turn, or after the end" {
  game = lost_siege(each(7, 12))
  var player = player_in(game)
  before = player.press("")
  expect player.press("p") == before
  expect player.game() == game and player.app().cursor == square("B2")
}

test "a game with p goes just as one in which each hint is played by hand" {
  set_time_limit(120s)
  army = each(Army.all)
  var by_p = player_in(Game.new(), army), by_hand = player_in(Game.new(), army)
  while by_hand.game().outcome() is none {
    if by_hand.app().is_players_turn() {
      // By turns, p comes alone, after a hint and with a piece in hand.
      keys = ["p", "cp", "{tab}{enter}p"][by_hand.game().turns.size % 3]
      _ = by_hand.press("{keys.trim_suffix("p")}c")
      move = by_hand.app().hint?.move() else panic("c gives a hint")
      expect by_p.press(keys) == by_hand.play(move)
    } else {
      expect by_p.press(spare_key) == by_hand.press(spare_key)  // This skips a slam.
      expect by_p.wait(pause_before_reply) == by_hand.wait(pause_before_reply)
    }

    expect by_p.game() == by_hand.game()
  }
}
