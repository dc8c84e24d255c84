// Playing on the board. The coach's keys are in src/hints.tests.
import random
import ./board { Army, Board, Piece, Square }
import ./diagrams { board_of, square }
import ./game { Game }
import ./games { continued, lost_siege, step }
import ./keys {
  down, enter, escape, keys_between, left, look_back_one_turn, right, space, spare_key,
  start_as_condiments, tab, up,
}
import ./opponent
import ./pages { frame_time, pause_before_reply }
import ./players { Player, player_at, player_in }
import ./screens { below_title, flat_board, folded_board, squares_marked, status }
import ./type_ahead { Backlog, TypeAhead }

with TypeAhead = Backlog.new()

// The cursor, and moving a piece

test "arrows and hjkl move the cursor, and f jumps to the facing square" {
  var player = player_in(Game.new())
  _ = player.press(each("{down}{down}{left}{left}{up}{right}f", "jjhhklf"))
  expect player.app().cursor == square("c3")
}

test "the cursor, the held piece and its targets are marked on their own squares" {
  var player = player_in(Game.new())
  _ = player.pick_up("C1")
  screen = player.point_at("C3")
  expect squares_marked(below_title(screen), '┏') == [square("C3")]
  expect squares_marked(below_title(screen), '▲') == [square("C1")]
  expect squares_marked(below_title(screen), '●') == [square("D2")]
}

test "Escape puts a piece back" {
  var player = player_in(Game.new())
  expect not player.press("{enter}{escape}").contains("●")
}

test "a held piece with nowhere to go has no dots, and Enter puts it back" {
  var player = player_in(Game.new())
  _ = player.play(step("E2", "D2"))
  _ = player.wait(1s)
  screen = player.pick_up("C1")
  expect squares_marked(below_title(screen), '▲') == [square("C1")]
  expect not screen.contains("●") and player.press(tab) == screen
  expect not player.press(enter).contains("▲") and player.app().held is none
}

test "a move is played by keys, and answered after a pause" {
  var player = player_in(Game.new())
  expect player.press(enter).count("●") == 5
  _ = player.press(each("l{space}", "{tab}{enter}"))
  expect player.game().turns.size == 1
  _ = player.wait(pause_before_reply)
  expect player.game().turns.size == 2
  _ = player.press("u")
  expect player.game().turns.is_empty()
}

test "the first move in README.md goes as it says" {
  var player = Player {}
  expect status(player.press("{start_as_condiments}{enter}{left}{enter}"))[..4] == [
    "The Leftovers are thinking…",
    "You moved the soy sachet from B2 to C2.",
    "The door is open. Shutting it makes facing pieces shove.",
    "C2: Your soy sachet, height 1. It moves one step in any direction.",
  ]
}

test "a good player wins a whole game by keys, with either army" {
  set_time_limit(120s)
  var player = player_in(Game.new(), each(Army.all)), rng = random.new(1)
  _ = player.press("")
  while player.game().outcome() is none {
    if player.app().is_players_turn() {
      move = opponent.choose(player.game(), :tangy, edit rng) else panic("it has a move")
      _ = player.play(move)
      expect not player.app().is_players_turn()
    } else {
      _ = player.press(spare_key)  // This skips a slam.
      _ = player.wait(pause_before_reply)
      expect not player.app().is_opponents_turn()
    }
  }

  expect player.press(spare_key).contains("You win!")
}

test "a finished game shows no cursor, and no shove marks" {
  board = board_of(["M....|....s", ".....|...S."])
  var player = player_in(Game.new(Position { board }))
  expect player.press("").contains(each("┏", "✗"))
  screen = player.play(step("d2", "e2"))
  expect screen.contains("You win!") and not screen.contains("┏") and not screen.contains("✗")
}

// The door, and its slam

test "d shuts the door, and a second d doesn't open it" {
  var player = player_in(Game.new())
  expect player.press("dd").contains("╪═╪") and player.game().turns.size == 1
}

test "a slam is played out before the opponent replies" {
  var player = player_in(Game.new()), screens = Set<Text>()
  screens.add(player.press("d"))
  for _ in 0..picture.slam_frames { screens.add(player.wait(frame_time)) }
  expect screens.any(screen => screen.contains("S L A M !"))
  expect screens.any(screen => screen.contains("▟1▙▜1▛"))
  expect player.app().slam_frame is none and player.game().turns.size == 1
  _ = player.wait(pause_before_reply)
  expect player.game().turns.size == 2
}

test "the screen follows a slam by either side, from the board before it to the one after" {
  // The slam shoves the sachet onto the dish, so the opponent plays it too.
  before = board_of(["....T|s....", "..T..|..S.."])
  after = board_of(["....T|..s..", "..T..|....S"])
  army = each(Army.all)
  var player = player_in(Game.new(Position { board: before }), army)
  expect flat_board(below_title(player.press(""))) == before

  var screen = if army is :condiments { player.press("d") } else { player.wait(pause_before_reply) }
  var folded = List<Board>()
  while player.app().slam_frame is not none {
    folded.push_unique(folded_board(below_title(screen)))
    screen = player.wait(frame_time)
  }

  expect folded.last_items(2) == [before, after]
  expect flat_board(below_title(screen)) == after
}

test "a slam later in the game is shown from the board that it began on" {
  var player = player_in(continued(Game.new(), ["B1-A1", "b1-a1"]))
  _ = player.press("d")
  expect player.app().slam_frame == 0
  for _ in 0..picture.slam_frames - 2 { _ = player.wait(frame_time) }
  expect folded_board(below_title(player.wait(frame_time))) == player.game().position.board
}

test "a key during a slam skips it, and still counts" {
  var player = player_in(Game.new())
  expect player.press("dj").contains("B3: Your soy sachet")
}

test "a key that leaves the game cuts a slam short too" {
  var player = Player {}
  _ = player.press(start_as_condiments + "d")
  expect player.app().slam_frame is not none
  expect player.press(each("n", "?")).contains("Esc")
  expect player.press(escape).contains("You slammed the door.")
}

// The last move's marks

// A Session's text has no colors.
fn last_move_marks(screen: Str) -> List<Text> {
  squares_marked(below_title(screen), '*').map(at => at.name())
}

test "the last move's squares are marked, with a hint up, under the cursor and in a look-back" {
  var player = player_in(lost_siege(4))
  point_at_c3 = keys_between(square("B2"), square("C3"))
  expect last_move_marks(player.press(each("", "c", point_at_c3, enter, "r"))) == ["C3", "c3"]
}

test "a slam's marks are where pieces landed, and there are none if nothing has moved" {
  (turns, typed, marks) =
    each((0, "", ""), (4, look_back_one_turn, ""), (12, "", "E2 c2"), (12, "r", "E2 c2"))
  var player = player_in(lost_siege(turns))
  expect last_move_marks(player.press(typed)).join(" ") == marks
}

// The lines around the board

test "the screen says what happened, and whose turn it is" {
  var player = player_in(Game.new())
  expect player.press("").contains("Condiments (you) 7 : 7 Leftovers (Mild)")
  _ = player.press("d")
  expect player.press(spare_key)
    .contains(each("You slammed the door.", "The Leftovers are thinking"))
}

test "the lines below the board are about the latest move, from the player's side" {
  var player = player_in(continued(Game.new(), ["B1-A1", "swing"]), :leftovers)
  expect status(player.press(""))[..4] == [
    "The Condiments are thinking…",
    "You slammed the door. Nothing budged.",
    "The door is shut (drawn unfolded). Pieces can cross. It can't open this turn.",
    "b2: Your dumpling, height 1. It moves one step in any direction.",
  ]
  expect scene(player.app()).trail.is_empty()
}

// Refusals, and the warning of a threat

const threat = "Careful! They threaten to win on their next turn."

test "crossing onto a dish or a piece is refused in words, and the piece stays in hand" {
  (from, to, refusal) = each(
    ("E2", "e2", "Nobody can cross straight onto a butter dish."),
    ("B1", "b1", "That square is taken. Pieces are captured only by shoves."),
  )
  var player = player_in(continued(Game.new(), ["swing", "b3-c3"]))
  expect player.play(step(from, to)).contains(refusal) and player.app().held == square(from)
}

test "a refusal and the warning are on the screen together" {
  board = board_of([".s...|.....", ".....|.....", ".....|.....", "...S.|....."])
  var player = player_in(Game.new(Position { board, is_shut: true }))
  expect player.play(step("B4", "e4"))
    .contains(each("That piece doesn't move that way.", threat, "q quit"))
}

test "a refusal brings no warning if there's no threat" {
  var player = player_in(Game.new(Position {}))
  screen = player.play(step("B4", "e4"))
  expect screen.contains("That piece doesn't move that way.") and not screen.contains("Careful!")
  expect screen.contains("e4: Empty")
}

type Command = point(Square) | select | put_back | swing | undo | ask | follow

test "whatever the player tries, a threat and any refusal are both on the screen" (
  start: Position,
  commands: List<Command>,
) {
  // Their short piece is next to the player's empty dish.
  dish = start.turn.dish()
  var position = start
  position.board.put(start.turn.other().dish(), none)
  position.board.put(dish, none)
  position.board.put(Square { ..dish, shelf: 0 }, Piece { army: start.turn.other(), rank: :short })

  var app = App.new(position.turn, :mild, 1, Game.new(position))
  for command in commands {
    match command {
      :point(at) => app.point_at(at)
      :select => app.select()
      :put_back => app.put_back()
      :swing => app.swing_door()
      :undo => app.undo()
      :ask => app.ask_coach()
      :follow => app.follow_coach()
    }

    var player = player_at(app)
    screen = player.press("")
    expect screen.contains(app.notice)
    expect screen.contains(threat) == app.is_players_turn()
    if app.hint is some(advice) { expect screen.contains(commentary.hint(advice, app.game)) }
  }
}
