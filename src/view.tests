// A Session runs the view with no terminal.
import random
import ./board { Army, Board, Piece, Square }
import ./coach
import ./diagrams { board_of, square }
import ./game { Game }
import ./games { continued, lost_siege, stalled_siege }
import ./opponent { Level }
import ./position { Move }
import ./screens { flat_board, folded_board, squares_marked }
import ./type_ahead { Backlog }

with TypeAhead = Backlog.new()

const up = "\x1b[A"
const down = "\x1b[B"
const right = "\x1b[C"
const left = "\x1b[D"

type Table {
  state: App = App.new(:condiments, :mild, 1),
  session: ui.Session = ui.Session.new((80, 24)),
}

// Returns the text on the screen after these keys are typed.
fn Table.press(edit self, keys: Str) -> Text {
  @session.send_keys(keys, uses_alt: false)
  frame = @session.render((edit provider) => with ui.View = edit provider { show(edit @state) })
  if TypeAhead.awaited_frame() is some(drawn) { TypeAhead.note_taken(drawn) }
  frame.text()
}

fn Table.wait(edit self, time: Duration) -> Text {
  @session.advance(time)
  @press("")
}

test "arrows and hjkl move the cursor, and f jumps to the facing square" {
  var table = Table {}
  _ = table.press(each("{down}{down}{left}{left}{up}{right}f", "jjhhklf"))
  expect table.state.cursor == square("c3")
}

test "a move is played by keys, and answered after a pause" {
  var table = Table {}
  expect table.press("\r").count("●") == 5
  _ = table.press(each("l ", "\t\r"))
  expect table.state.game.turns.size == 1
  _ = table.wait(pause_before_reply)
  expect table.state.game.turns.size == 2
  _ = table.press("u")
  expect table.state.game.turns.is_empty()
}

test "Escape puts a piece back" {
  var table = Table {}
  expect not table.press("\r\x1b").contains("●")
}

test "d shuts the door, and a second d doesn't open it" {
  var table = Table {}
  expect table.press("dd").contains("╪═╪") and table.state.game.turns.size == 1
}

test "the screen says what happened, and whose turn it is" {
  var table = Table {}
  expect table.press("").contains("Condiments (you) 7 : 7 Leftovers (Mild)")
  _ = table.press("d")
  expect table.press("x").contains(each("You slammed the door.", "The Leftovers are thinking"))
}

test "a slam is played out before the opponent replies" {
  var table = Table {}, screens = Set<Text>()
  screens.add(table.press("d"))
  for _ in 0..picture.slam_frames { screens.add(table.wait(frame_time)) }
  expect screens.any(screen => screen.contains("S L A M !"))
  expect screens.any(screen => screen.contains("▟1▙▜1▛"))
  expect table.state.slam_frame is none and table.state.game.turns.size == 1
  _ = table.wait(pause_before_reply)
  expect table.state.game.turns.size == 2
}

fn below_title(screen: Str) -> Str { screen.cut('\n').1 else panic("a screen has several lines") }

test "the screen follows a slam by either side, from the board before it to the one after" {
  // The slam shoves the sachet onto the dish, so the opponent plays it too.
  before = board_of(["....T|s....", "..T..|..S.."])
  after = board_of(["....T|..s..", "..T..|....S"])
  player = each(Army.all)
  var table = Table { state: App.new(player, :mild, 1, Game.new(Position { board: before })) }
  expect flat_board(below_title(table.press(""))) == before

  var screen = if player is :condiments { table.press("d") } else { table.wait(pause_before_reply) }
  var folded = List<Board>()
  while table.state.slam_frame is not none {
    folded.push_unique(folded_board(below_title(screen)))
    screen = table.wait(frame_time)
  }

  expect folded.last_items(2) == [before, after]
  expect flat_board(below_title(screen)) == after
}

test "a slam later in the game is shown from the board that it began on" {
  var game = Game.new()
  for (from, to) in [("B1", "A1"), ("b1", "a1")] {
    expect game.play(:step(square(from), square(to)))
  }

  var table = Table { state: App.new(:condiments, :mild, 1, game) }
  _ = table.press("d")
  expect table.state.slam_frame == 0
  for _ in 0..picture.slam_frames - 2 { _ = table.wait(frame_time) }
  expect folded_board(below_title(table.wait(frame_time))) == table.state.game.position.board
}

test "the cursor, the held piece and its targets are marked on their own squares" {
  var table = Table {}
  screen = table.press("kh\rjj")
  expect squares_marked(below_title(screen), '┏') == [square("C3")]
  expect squares_marked(below_title(screen), '▲') == [square("C1")]
  expect squares_marked(below_title(screen), '●') == [square("D2")]
}

test "the lines below the board are about the latest move, from the player's side" {
  var game = Game.new()
  for move in [:step(square("B1"), square("A1")), Move.swing] { expect game.play(move) }
  var table = Table { state: App.new(:leftovers, :mild, 1, game) }
  expect table.press("").lines().last_items(5).map(line => Text(line.trim()))[..4] == [
    "The Condiments are thinking…",
    "You slammed the door. Nothing budged.",
    "The door is shut (drawn unfolded). Pieces can cross. It can't open this turn.",
    "b2: Your dumpling, height 1. It moves one step in any direction.",
  ]
  expect scene(table.state).trail.is_empty()
}

test "a finished game shows no cursor, and no warning of shoves" {
  board = board_of(["M....|....s", ".....|...S."])
  var table = Table { state: App.new(:condiments, :mild, 1, Game.new(Position { board })) }
  expect table.press("").contains(each("┏", "✗"))
  screen = table.press("fll\rl\r")
  expect screen.contains("You win!") and not screen.contains("┏") and not screen.contains("✗")
}

test "a key during a slam skips it, and still counts" {
  var table = Table {}
  expect table.press("dj").contains("B3: Your soy sachet")
}

fn screen_column(at: Square) -> Int {
  if at.half is :door { -1 - at.slot } else { at.slot }
}

fn keys_between(from: Square, to: Square) -> Text {
  across = screen_column(to) - screen_column(from)
  shelves = to.shelf - from.shelf
  "l".repeat(max(across, 0))
    + "h".repeat(max(-across, 0))
    + "j".repeat(max(shelves, 0))
    + "k".repeat(max(-shelves, 0))
}

fn keys_to_play(move: Move, cursor: Square) -> Text {
  match move {
    :swing => "d"
    :step(from, to) => "{keys_between(cursor, from)}\r{keys_between(from, to)}\r"
  }
}

test "a good player wins a whole game by keys, with either army" {
  set_time_limit(120s)
  var table = Table { state: App.new(each(Army.all), :mild, 1) }, rng = random.new(1)
  _ = table.press("")
  while table.state.game.outcome() is none {
    if table.state.is_players_turn() {
      move = opponent.choose(table.state.game, :tangy, edit rng) else panic("it has a move")
      _ = table.press(keys_to_play(move, table.state.cursor))
      expect not table.state.is_players_turn()
    } else {
      _ = table.press("x")  // This skips a slam.
      _ = table.wait(pause_before_reply)
      expect not table.state.is_opponents_turn()
    }
  }

  expect table.press("x").contains("You win!")
}

test "the opponent replies to a move that was typed ahead, after an undo" {
  var table = Table {}
  _ = table.press("\rl\r")
  table.session.advance(pause_before_reply - 1ms)
  _ = table.press("uh\rl\r")
  _ = table.wait(pause_before_reply)
  expect table.state.game.turns.size == 2
}

test "a move typed during the search isn't played, even after an undo" {
  var table = Table {}
  _ = table.press("\rl\r")
  table.session.advance(pause_before_reply)
  _ = table.press("uh\rl\r")
  expect table.state.game.turns.is_empty() and table.state.held is none
}

test "a key that's dropped doesn't cut the opponent's slam short" {
  game = Game.new(Position { board: board_of(["....T|s....", "..T..|..S.."]) })
  var table = Table { state: App.new(:leftovers, :mild, 1, game) }
  _ = table.press("")
  table.session.advance(pause_before_reply)
  _ = table.press(each("\r", " ", "d", "p"))
  expect table.state.slam_frame == 0
}

const threat = "Careful! They threaten to win on their next turn."

// These keys pick up the piece on B4, and try to put it on e4.
const too_far = "jj\rllllll\r"

fn smallest_table(start: Position) -> Table {
  Table { state: App.new(start.turn, :mild, 1, Game.new(start)), session: ui.Session.new((79, 24)) }
}

test "a refusal and the warning are on the screen together" {
  board = board_of([".s...|.....", ".....|.....", ".....|.....", "...S.|....."])
  var table = smallest_table(Position { board, is_shut: true })
  expect table.press(too_far).contains(each("That piece doesn't move that way.", threat, "q quit"))
}

test "a refusal brings no warning if there's no threat" {
  var table = smallest_table(Position {})
  screen = table.press(too_far)
  expect screen.contains("That piece doesn't move that way.") and not screen.contains("Careful!")
  expect screen.contains("e4: Empty")
}

type Command = point(Square) | select | put_back | swing | undo | ask | follow

test "whatever the player tries, a threat and any refusal are both on the screen" (
  start: Position,
  commands: List<Command>,
) {
  // Their short piece is next to the player's empty dish.
  dish = start.turn.dish()
  var position = start
  position.board.put(start.turn.other().dish(), none)
  position.board.put(dish, none)
  position.board.put(Square { ..dish, shelf: 0 }, Piece { army: start.turn.other(), rank: :short })

  var table = smallest_table(position)
  for command in commands {
    match command {
      :point(at) => table.state.point_at(at)
      :select => table.state.select()
      :put_back => table.state.put_back()
      :swing => table.state.swing_door()
      :undo => table.state.undo()
      :ask => table.state.ask_coach()
      :follow => table.state.follow_coach()
    }

    screen = table.press("")
    expect screen.contains(table.state.notice)
    expect screen.contains(threat) == table.state.is_players_turn()
    if table.state.hint is some(advice) {
      expect screen.contains(commentary.hint(advice, table.state.game))
    }
  }
}

fn table_at(game: Game, player: Army, level: Level = :mild, seed: u64 = 1) -> Table {
  Table { state: App.new(player, level, seed, game), session: ui.Session.new((79, 24)) }
}

test "c suggests a safe move, puts back a held piece, and points at the one that it names" {
  var table = table_at(lost_siege(6), :condiments)
  _ = table.press(each("", "jj\r"))
  screen = table.press("c")
  expect screen.contains("Try C1 to D2.") and table.state.cursor == square("C1")
    or screen.contains("Try E3 to E2.") and table.state.cursor == square("E3")
  expect table.state.held is none and table.state.game == lost_siege(6)
  expect table.press("c") == screen
}

test "a hint, a refusal and the warning are on the screen together" {
  var table = table_at(lost_siege(8), :condiments)
  hint = "No move is safe. E3 to E2 holds out longest."
  expect table.press("c").contains(hint)
  screen = table.press("lllj\rllllll\r")
  expect table.state.held == square("B4") and table.state.cursor == square("e4")
  expect screen.contains(each(hint, "That piece doesn't move that way.", threat, "q quit"))
}

test "c says how to win, and leaves the cursor alone if that's by the door" {
  (turns, hint, cursor) = each(
    (7, "You can win in 3: C3 to D2.", "C3"),
    (9, "You can win in 2: c1 to d2.", "c1"),
    (11, "You can win in 1: shut the door.", "b2"),
  )
  var table = table_at(lost_siege(turns), :leftovers)
  expect table.press("c").contains(hint) and table.state.cursor == square(cursor)
}

test "c suggests a draw by repetition if nothing else is safe, and says that it draws" {
  var table = table_at(stalled_siege(), :condiments)
  expect table.press("c").contains("Try E4 to E3. It draws the game. Press p to play it.")
  expect table.press("p").contains("A draw. This position has come up three times.")
}

test "c suggests a slam that takes both dishes if nothing else is safe, and says that it draws" {
  board = board_of([".....|.....", ".ts..|..tM.", ".s...|....."])
  var table = table_at(Game.new(Position { board }), :condiments)
  expect table.press("c").contains("Try shutting the door. It draws the game. Press p to play it.")
  expect table.press("px").contains("A draw. That slam took both dishes.")
}

test "a hint that doesn't draw says nothing of it" {
  var table = table_at(lost_siege(6), :condiments)
  expect table.press("c").contains("Try E3 to E2. Press p to play it.")
}

test "the advice is the same at every level, whatever the opponent's luck" {
  var table = table_at(lost_siege(2), :condiments, each(Level.all), u64(each(1, 2)))
  _ = table.press("c")
  expect table.state.hint == coach.advice(lost_siege(2))
}

test "a hint stays until the game changes" {
  var table = table_at(lost_siege(6), :condiments)
  _ = table.press("c")
  expect table.press(each("hjf", "\t", "\r", "\r\x1b", "d")).contains("Try ")
  expect not table.press(each("c\r\t\r", "u")).contains("Try ")
  expect table.state.game != lost_siege(6)
}

test "an undo with nothing to take back leaves the hint" {
  var table = Table {}
  expect table.press("cu").contains(each("Try ", "You have no move to take back."))
}

test "c does nothing on the opponent's turn, or after the end" {
  var table = table_at(lost_siege(each(7, 12)), :condiments)
  before = table.press("")
  expect table.press("c") == before and table.state.cursor == square("B2")
}

test "p plays a win with no hint showing, and u takes it back" {
  var table = table_at(lost_siege(7), :leftovers)
  expect table.press("p").contains("You moved the dumpling from C3 to D2.")
  expect table.state.game == lost_siege(8) and table.state.cursor == square("D2")
  _ = table.press("u")
  expect table.state.game == lost_siege(7)
  expect table.press("c").contains("You can win in 3: C3 to D2. Press p to play it.")
}

test "p puts a held piece back, and ends the hint and the refusal" {
  var table = table_at(lost_siege(8), :condiments)
  mark = each("holds out longest", "That piece doesn't move that way.", "▲")
  expect table.press("clllj\rllllll\r").contains(mark)
  expect table.state.held == square("B4") and table.state.cursor == square("e4")

  expect not table.press("p").contains(mark)
  expect table.state.game == continued(lost_siege(8), ["E3-E2"])
  expect table.state.held is none and table.state.cursor == square("E2")
  expect table.state.game.position.board.holds(square("B4"), :condiments)
}

test "p shows a winning slam, and another p does nothing" {
  var table = table_at(lost_siege(11), :leftovers)
  expect table.press("c").contains("You can win in 1: shut the door. Press p to play it.")
  _ = table.press("p")
  var screens = List<Text>()
  for _ in 0..picture.slam_frames { screens.push(table.wait(frame_time)) }
  expect screens.any(screen => screen.contains("S L A M !"))

  won = table.press("")
  expect won.contains("You win! The butter is yours.")
  expect table.press("p") == won and table.state.game == lost_siege()
}

test "p holds out by a swing, and leaves the cursor where it was" {
  game = continued(lost_siege(4), ["swing", "C3-D2"])
  var table = table_at(game, :condiments)
  expect table.press("jjhc")
    .contains("No move is safe. Shutting the door holds out longest. Press p to play it.")
  _ = table.press("p")
  expect table.state.game == continued(game, ["swing"]) and table.state.cursor == square("C4")
}

test "p takes the cursor across with a crossing" {
  game = Game.new(Position {
    board: board_of([".S...|.....", ".....|.....", ".....|m...."]),
    is_shut: true,
  })

  var table = table_at(game, :condiments)
  expect table.press("p").contains("You crossed with the soy sachet from D1 to d1.")
  expect table.state.cursor == square("d1")
}

test "p does nothing on the opponent's turn, or after the end" {
  game = lost_siege(each(7, 12))
  var table = table_at(game, :condiments)
  before = table.press("")
  expect table.press("p") == before
  expect table.state.game == game and table.state.cursor == square("B2")
}

test "a game with p goes just as one in which each hint is played by hand" {
  set_time_limit(120s)
  army = each(Army.all)
  var by_p = table_at(Game.new(), army), by_hand = table_at(Game.new(), army)
  while by_hand.state.game.outcome() is none {
    if by_hand.state.is_players_turn() {
      // By turns, p comes alone, after a hint and with a piece in hand.
      keys = ["p", "cp", "\t\rp"][by_hand.state.game.turns.size % 3]
      _ = by_hand.press("{keys.trim_suffix("p")}c")
      move = by_hand.state.hint?.move() else panic("c gives a hint")
      expect by_p.press(keys) == by_hand.press(keys_to_play(move, by_hand.state.cursor))
    } else {
      expect by_p.press("x") == by_hand.press("x")  // This skips a slam.
      expect by_p.wait(pause_before_reply) == by_hand.wait(pause_before_reply)
    }

    expect by_p.state.game == by_hand.state.game
  }
}
