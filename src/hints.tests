// Asking the coach for a hint with c, and playing its move with p.
import ./app { App }
import ./board { Army }
import ./coach
import ./diagrams { board_of, square }
import ./game { Game }
import ./games { continued, lost_siege, stalled_siege, step }
import ./keys { enter, escape, look_back_one_turn, move_this_piece, spare_key, tab }
import ./opponent { Level }
import ./pages { frame_time, pause_before_reply }
import ./picture
import ./players { player_at, player_in }
import ./position { Position }
import ./screens { status }
import ./type_ahead { Backlog, TypeAhead }

with TypeAhead = Backlog.new()

// Asking for a hint

test "c suggests a safe move, puts back a held piece, and points at the one that it names" {
  var player = player_in(lost_siege(6))
  if each(false, true) { _ = player.pick_up("B4") }
  screen = player.press("c")
  expect screen.contains("Try C1 to D2.") and player.app().cursor == square("C1")
    or screen.contains("Try E3 to E2.") and player.app().cursor == square("E3")
  expect player.app().held is none and player.game() == lost_siege(6)
  expect player.press("c") == screen
}

test "c says how to win, and leaves the cursor alone if that's by the door" {
  (turns, hint, cursor) = each(
    (7, "You can win in 3: C3 to D2.", "C3"),
    (9, "You can win in 2: c1 to d2.", "c1"),
    (11, "You can win in 1: shut the door.", "b2"),
  )
  var player = player_in(lost_siege(turns), :leftovers)
  expect player.press("c").contains(hint) and player.app().cursor == square(cursor)
}

test "the advice is the same at every level, whatever the opponent's luck" {
  var player = player_at(App.new(:condiments, each(Level.all), u64(each(1, 2)), lost_siege(2)))
  _ = player.press("c")
  expect player.app().hint == coach.advice(lost_siege(2))
}

test "c does nothing on the opponent's turn, or after the end" {
  var player = player_in(lost_siege(each(7, 12)))
  before = player.press("")
  expect player.press("c") == before and player.app().cursor == square("B2")
}

test "a hint stays until the game changes" {
  var player = player_in(lost_siege(6))
  _ = player.press("c")
  expect player.press(each("hjf", tab, enter, "{enter}{escape}", "d")).contains("Try ")
  expect not player.press(each("c{move_this_piece}", "u")).contains("Try ")
  expect player.game() != lost_siege(6)
}

test "an undo with nothing to take back leaves the hint" {
  var player = player_in(Game.new())
  expect player.press("cu").contains(each("Try ", "You have no move to take back."))
}

test "a hint, a refusal and the warning are on the screen together" {
  var player = player_in(lost_siege(8))
  threat = "Careful! They threaten to win on their next turn."
  hint = "No move is safe. E3 to E2 holds out longest."
  expect player.press("c").contains(hint)
  screen = player.play(step("B4", "e4"))
  expect player.app().held == square("B4") and player.app().cursor == square("e4")
  expect screen.contains(each(hint, "That piece doesn't move that way.", threat, "q quit"))
}

test "a hint mentions p, and the remark on ignoring it doesn't" {
  game = continued(lost_siege(4), ["C4-D3", "C3-D2", "swing", "e2-e3"])
  var player = player_in(game)
  expect status(player.press("c"))[1] == "Try shutting the door. Press p to play it."
  _ = player.play(step("E2", "E1"))
  expect status(player.press(look_back_one_turn))[..2] == [
    "Turn 9 of 9   You played: E2 to E1.",
    "A slip. They can then win in 1. Safe was shutting the door.",
  ]
  expect not player.press("").contains("Press p")
}

// A hint whose move draws

test "c suggests a draw by repetition if nothing else is safe, and says that it draws" {
  var player = player_in(stalled_siege())
  expect player.press("c").contains("Try E4 to E3. It draws the game. Press p to play it.")
  expect player.press("p").contains("A draw. This position has come up three times.")
}

test "c suggests a slam that takes both dishes if nothing else is safe, and says that it draws" {
  board = board_of([".....|.....", ".ts..|..tM.", ".s...|....."])
  var player = player_in(Game.new(Position { board }))
  expect player.press("c").contains("Try shutting the door. It draws the game. Press p to play it.")
  expect player.press("p{spare_key}").contains("A draw. That slam took both dishes.")
}

test "a hint that doesn't draw says nothing of it" {
  var player = player_in(lost_siege(6))
  expect player.press("c").contains("Try E3 to E2. Press p to play it.")
}

// Playing the coach's move

test "p plays a win with no hint showing, and u takes it back" {
  var player = player_in(lost_siege(7), :leftovers)
  expect player.press("p").contains("You moved the dumpling from C3 to D2.")
  expect player.game() == lost_siege(8) and player.app().cursor == square("D2")
  _ = player.press("u")
  expect player.game() == lost_siege(7)
  expect player.press("c").contains("You can win in 3: C3 to D2. Press p to play it.")
}

test "p puts a held piece back, and ends the hint and the refusal" {
  var player = player_in(lost_siege(8))
  mark = each("holds out longest", "That piece doesn't move that way.", "▲")
  _ = player.press("c")
  expect player.play(step("B4", "e4")).contains(mark)
  expect player.app().held == square("B4") and player.app().cursor == square("e4")

  expect not player.press("p").contains(mark)
  expect player.game() == continued(lost_siege(8), ["E3-E2"])
  expect player.app().held is none and player.app().cursor == square("E2")
  expect player.game().position.board.holds(square("B4"), :condiments)
}

test "p shows a winning slam, and another p does nothing" {
  var player = player_in(lost_siege(11), :leftovers)
  expect player.press("c").contains("You can win in 1: shut the door. Press p to play it.")
  _ = player.press("p")
  var screens = List<Text>()
  for _ in 0..picture.slam_frames { screens.push(player.wait(frame_time)) }
  expect screens.any(screen => screen.contains("S L A M !"))

  won = player.press("")
  expect won.contains("You win! The butter is yours.")
  expect player.press("p") == won and player.game() == lost_siege()
}

test "p holds out by a swing, and leaves the cursor where it was" {
  game = continued(lost_siege(4), ["swing", "C3-D2"])
  var player = player_in(game)
  expect player.press("jjhc")
    .contains("No move is safe. Shutting the door holds out longest. Press p to play it.")
  _ = player.press("p")
  expect player.game() == continued(game, ["swing"]) and player.app().cursor == square("C4")
}

test "p takes the cursor across with a crossing" {
  game = Game.new(Position {
    board: board_of([".S...|.....", ".....|.....", ".....|m...."]),
    is_shut: true,
  })

  var player = player_in(game)
  expect player.press("p").contains("You crossed with the soy sachet from D1 to d1.")
  expect player.app().cursor == square("d1")
}

test "p does nothing on the opponent's turn, or after the end" {
  game = lost_siege(each(7, 12))
  var player = player_in(game)
  before = player.press("")
  expect player.press("p") == before
  expect player.game() == game and player.app().cursor == square("B2")
}

test "p does nothing in a look-back, the menu or the rules, and plays a safe move on the board" {
  var player = player_in(lost_siege(6))
  for page_key in ["r", look_back_one_turn, "n", "?"] {
    page = player.press(page_key)
    expect player.press("p") == page and player.game() == lost_siege(6)
    _ = player.press(escape)
  }

  hint = player.press("c")
  _ = player.press("p")
  expect hint.contains("Try C1 to D2.") and player.game() == continued(lost_siege(6), ["C1-D2"])
    or hint.contains("Try E3 to E2.") and player.game() == continued(lost_siege(6), ["E3-E2"])
}

test "a game with p goes just as one in which each hint is played by hand" {
  set_time_limit(120s)
  army = each(Army.all)
  var by_p = player_in(Game.new(), army), by_hand = player_in(Game.new(), army)
  while by_hand.game().outcome() is none {
    if by_hand.app().is_players_turn() {
      // By turns, p comes alone, after a hint and with a piece in hand.
      keys = ["p", "cp", "{tab}{enter}p"][by_hand.game().turns.size % 3]
      _ = by_hand.press("{keys.trim_suffix("p")}c")
      move = by_hand.app().hint?.move() else panic("c gives a hint")
      expect by_p.press(keys) == by_hand.play(move)
    } else {
      expect by_p.press(spare_key) == by_hand.press(spare_key)  // This skips a slam.
      expect by_p.wait(pause_before_reply) == by_hand.wait(pause_before_reply)
    }

    expect by_p.game() == by_hand.game()
  }
}
