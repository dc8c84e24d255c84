// Keys that are typed ahead: which are dropped, and that the rest wait and then do their jobs. Most
// of these run the pages on a fake terminal, whose output can be held up. Time is simulated.
import sockets { FakeSignals }
import system { FakeEnv, FakeLog, FakeStdin, FakeStdout }
import unix { FakeTerminal }
import extra/tui
import ./board { Board }
import ./diagrams { board_of }
import ./game { Game }
import ./games { step }
import ./keys {
  KeyNumber, ctrl_c, ctrl_l, enter, escape, game_keys, keys_numbered, keys_to_move,
  look_back_to_start, move_next_piece, space, spare_key, start_and_move, start_as_condiments,
  start_as_leftovers,
}
import ./main { run_on_screen }
import ./pages { Pages, pause_before_reply }
import ./players { player_in }
import ./position { Position }
import ./screens { below_title, flat_board }

with Env = FakeEnv.new(),
  Log = FakeLog.new(),
  Signals = FakeSignals.new(),
  Stdin = FakeStdin { input: [], stays_open: true },
  Stdout, Console = FakeStdout.new(),
  Terminal = FakeTerminal.new(),
  TypeAhead = Backlog.new()

// A time in which the terminal takes no output.
data Stall { from: Duration, until: Duration }

data StallingOutput { start: MonotonicTime, stalls: List<Stall> }

StallingOutput is Stdout {
  forward write, flush

  fn write_unbuffered(self, data: [u8], more_ms: Int) -> Stdout.write_unbuffered {
    for stall in @stalls {
      now = Clock.monotonic() - @start
      if stall.from <= now < stall.until { _ = tasks.sleep(stall.until - now) }
    }

    Stdout.write_unbuffered(data, more_ms)
  }
}

// Types each text at its time and then Ctrl-C. The opponent has the same luck whenever it has the
// same seed.
fn pages_after(typed: [(Duration, Text)], seed: u64, stalls: [Stall]) -> Pages {
  for (time, text) in typed { Stdin.after(time, text) }
  (last_time, _) = typed.last() else panic("something is typed")
  Stdin.after(last_time + 100ms, ctrl_c)
  var pages = Pages.new(seed)
  with Stdout = StallingOutput { start: Clock.monotonic(), stalls } {
    expect run_on_screen(edit pages) == :interrupted
  }

  pages
}

// What the terminal showed last.
fn screen_after(typed: [(Duration, Text)], seed: u64 = 1, stalls: [Stall] = []) -> Text {
  Stdout.out.clear()
  _ = pages_after(typed, seed, stalls)
  var screen = tui.Pane.new(80, 24, 0)
  (while_running, _) = Stdout.out.cut_bytes("\x1b[?1049l")
  _ = screen.push(while_running)
  screen.frame(0).text()
}

// The keys that are left without Enter, Space, d and p on the board, where they start, or in a
// look-back.
fn without_moves(typed: [Text]) -> Text {
  var kept = "", in_menu = false, in_rules = false
  for key in typed {
    if in_menu or in_rules or not [enter, space, "d", "p"].has(key) { kept.add(key) }
    if key == "?" {
      in_rules = not in_rules
    } else if in_rules {
      in_rules = key != escape
    } else {
      in_menu = if in_menu { not [enter, space, escape].has(key) } else { key == "n" }
    }
  }

  kept
}

// Keys that arrive together, as they do if they're typed quickly or while the opponent searches

const start_and_pick_up = start_as_condiments + enter

test "Esc and a key that arrives with it both count" {
  run_as_written()
  screen = screen_after([(1s, start_and_pick_up), (2s, "{escape}j")])
  expect screen.contains(each("Your turn.", "B3: Your soy sachet"))
}

test "two keys do the same whether they arrive together or apart" {
  run_as_written()
  (first, second) = (each(game_keys), each(game_keys))
  expect screen_after([(1s, start_and_pick_up), (2s, "{first}{second}")])
    == screen_after([(1s, start_and_pick_up), (1.9s, first), (2s, second)])
}

// Keys that are typed before the search

test "before the search, a move key cuts the player's own slam short, and plays nothing" {
  run_as_written()
  start = start_as_condiments + "d"
  typed: List<(Duration, Text)> = [(1s, start), (1.2s, each(enter, space, "d", "p"))]
  screen = screen_after(typed)
  expect screen.contains("The Leftovers are thinking…")
  expect screen.contains("You slammed the door. Nothing budged.")
  app = pages_after(typed + [(5s, "")], 1, []).current?.app else panic("a game was started")
  expect app.game.turns.size == 2 and app.held is none
}

test "before the search, a move key or Ctrl-L removes a question, and plays nothing" {
  run_as_written()
  asking: List<(Duration, Text)> = [(1s, start_and_move), (1.1s, "q")]
  expect screen_after(asking).contains("Quit and lose this game?")
  typed = asking + [(1.2s, each(enter, space, "d", "p", ctrl_l))]
  screen = screen_after(typed)
  expect screen.contains("The Leftovers are thinking…") and not screen.contains("Quit and lose")
  expect pages_after(typed + [(5s, "")], 1, []).current?.app.game.turns.size == 2
}

test "before the search, an undo makes it the player's turn, so a p behind it plays" {
  run_as_written()
  typed = [(1s, start_and_move), (1.2s, "up"), (5s, "")]
  app = pages_after(typed, 1, []).current?.app else panic("a game was started")
  expect app.game.turns.size == 2 and app.game.turns[0].move == :swing
}

test "the opponent replies to a move that was typed ahead, after an undo" {
  var player = player_in(Game.new())
  _ = player.play(step("B2", "A2"))
  player.session.advance(pause_before_reply - 1ms)
  _ = player.press("u" + keys_to_move("B2", "A2", cursor: "A2"))
  _ = player.wait(pause_before_reply)
  expect player.game().turns.size == 2
}

// Keys that are typed during the search

// These keys, typed at 1s, start a game as the condiments against Fiery, and move B2 to C2.
const opening = "oo{start_and_move}"

// The search begins after a pause, and takes no simulated time. So keys that arrive as it begins
// are waiting when it ends, like those that a person types during it.
const in_search = 1.45s
const after_reply = in_search + 20ms

test "d typed during the search swings nothing, and a fresh d does at once" {
  run_as_written()
  replied = screen_after([(1s, opening), (in_search, "")])
  expect replied.contains("Your turn.") and replied.contains("They moved")
  expect screen_after([(1s, opening), (in_search, "d")]) == replied
  expect screen_after([(1s, opening), (in_search, "d"), (after_reply, "d{spare_key}")])
    .contains("You slammed the door.")
}

test "p typed during the opponent's turn plays nothing, and a fresh p does at once" {
  run_as_written()
  start = start_as_condiments + "p"
  replied = screen_after([(1s, start), (3s, "")])
  expect replied.contains("Your turn.") and replied.contains("They ")
  expect screen_after([(1s, start), (each(1s, 1.2s, in_search), "p"), (3s, "")]) == replied
  expect screen_after([(1s, start), (in_search, "p"), (after_reply, "p{spare_key}")])
    .contains("thinking")
}

test "a whole move typed during the search only moves the cursor" {
  run_as_written()
  screen = screen_after([(1s, opening), (in_search, keys_to_move("B3", "C3", cursor: "C2"))])
  expect screen.contains("Your turn.") and screen.contains("They moved")
  expect screen.contains("C3: Empty") and not screen.contains("▲")
}

test "a move typed during the search isn't played, even after an undo" {
  var player = player_in(Game.new())
  _ = player.play(step("B2", "A2"))
  player.session.advance(pause_before_reply)
  _ = player.press("u" + keys_to_move("B2", "A2", cursor: "A2"))
  expect player.game().turns.is_empty() and player.app().held is none
}

test "a key that's dropped doesn't cut the opponent's slam short" {
  game = Game.new(Position { board: board_of(["....T|s....", "..T..|..S.."]) })
  var player = player_in(game, :leftovers)
  _ = player.press("")
  player.session.advance(pause_before_reply)
  _ = player.press(each(enter, space, "d", "p"))
  expect player.app().slam_frame == 0
}

test "an undo or a new game during the search leaves no reply, and no move after it counts" {
  run_as_written()
  typed = each("u", "n{enter}", "ud", "n{enter}d", "up", "n{enter}p")
  screen = screen_after([(1s, opening), (in_search, typed), (5s, "")])
  expect flat_board(below_title(screen)) == Board.start()
  expect screen.contains("Your turn.") and screen.contains("The door is open. Shutting it")
  expect not screen.contains("They ")
}

test "a look-back that's opened during the search doesn't play on until a fresh key says so" {
  run_as_written()
  key = each(enter, space)
  expect screen_after([(1s, opening), (in_search, "{look_back_to_start}{key}y"), (3s, "")])
    .contains("Turn 1 of 2")
  screen = screen_after([
    (1s, opening),
    (in_search, "{look_back_to_start}{key}"),
    (after_reply, "{key}y"),
    (3s, ""),
  ])
  expect screen.contains("Your turn.") and not screen.contains("They ")
}

test "keys typed during the search make no move, and otherwise do what they would after it" (
  numbers: List<KeyNumber>,
  seed: u64,
) {
  run_as_written()
  set_time_limit(120s)

  // The opponent either answers a move, or opens.
  start = each(start_and_move, start_as_leftovers)
  typed = keys_numbered(numbers)

  // They come either in the read before the search, or after that and before the reply is drawn.
  arrival = each(in_search, in_search + 3ms)
  expect screen_after([(1s, start), (arrival, typed.join("")), (after_reply, "")], seed)
    == screen_after([(1s, start), (after_reply, without_moves(typed))], seed)
}

test "no move is played from behind more input than one read returns" {
  run_as_written()
  set_time_limit(120s)
  junk = each(spare_key, "\x1b[<64;5;5M").repeat(5000)  // The second is the mouse's wheel.
  expect screen_after([(1s, start_as_leftovers), (in_search, "{junk}dj"), (3s, "")])
    == screen_after([(1s, start_as_leftovers), (3s, "j")])
}

// Keys that are typed while the reply is held up

// The output stops 0.1 s after a move that's typed at 1s, and goes again 2.5 s later.
const long_stall = Stall { from: 1.1s, until: 3.6s }
const in_stall = 3.1s
const after_stall = long_stall.until + 20ms

fn screen_after_stall(typed: [(Duration, Text)]) -> Text {
  screen_after(typed, stalls: [long_stall])
}

// These keys start a game as the condiments at each level, and move B2 to C2.
fn each_opening() -> Text { "{each("", "o", "oo")}{start_and_move}" }

test "d or p typed while the reply is held up plays nothing, and a fresh p does at once" {
  run_as_written()
  (start, key) = (each_opening(), each("d", "p"))
  expect screen_after_stall([(1s, start), (in_stall, key), (6s, look_back_to_start)])
    .contains("Turn 1 of 2")
  expect screen_after_stall([(1s, start), (in_stall, key), (after_stall, "p{look_back_to_start}")])
    .contains("Turn 1 of 3")
}

test "a whole move typed while the reply is held up only moves the cursor" {
  run_as_written()
  start = each_opening()
  screen =
    screen_after_stall([(1s, start), (in_stall, keys_to_move("C2", "B2", cursor: "C2")), (6s, "")])
  expect screen.contains("Your turn.") and screen.contains("B2: Empty") and not screen.contains("▲")
  expect screen == screen_after([(1s, start), (6s, "l")])
}

test "a key that's dropped doesn't answer a question, and any other does" {
  run_as_written()
  (typed, is_asking) =
    each(("qd", true), ("qp{enter}{space}", true), ("qd{spare_key}", false), ("qdq", false))
  screen = screen_after_stall([(1s, opening), (each(in_search, in_stall), typed), (6s, "")])
  expect screen.contains("Your turn.") and screen.contains("Quit and lose this game?") == is_asking
}

test "an undo while the reply is held up goes back to the start, and no reply follows" {
  run_as_written()
  screen = screen_after_stall([(1s, each_opening()), (in_stall, "u"), (9s, "")])
  expect flat_board(below_title(screen)) == Board.start()
  expect screen.contains("Your turn.") and not screen.contains("They ")
}

test "keys typed while the reply is held up make no move, and otherwise do what they would after it" (
  numbers: List<KeyNumber>,
  seed: u64,
) {
  run_as_written()
  set_time_limit(120s)
  start = each(start_and_move, start_as_leftovers)
  typed = keys_numbered(numbers)

  // The frame that's stuck is either the reply's, or one from before it.
  early = each("", "j")
  expect screen_after([(1s, start), (1.2s, early), (in_stall, typed.join("")), (9s, "")], seed, [
    long_stall,
  ]) == screen_after([(1s, start), (1.2s, early), (in_stall, without_moves(typed)), (9s, "")], seed)
}

// The ways in which the terminal can be left without the reply. Each has keys and the time that
// they're typed, and how long the output goes for between two stalls.
table Holdup    | typed: Str         | time: Duration | gap: Duration {
  reply_stuck   | ""                 | 1.2s           | 0s
  earlier_frame | "j"                | 1.2s           | 1ms
  second_game   | "no{enter}"        | in_search      | 1ms
  rules         | "?"                | in_search      | 100ms
  menu          | "n"                | in_search      | 100ms
  look_back     | look_back_to_start | in_search      | 100ms
  too_small     | "j"                | 1.2s           | 100ms
}

test "whatever keeps the reply from the terminal, no keys play a move until it has been taken" (
  before: List<KeyNumber>,
  later: List<KeyNumber>,
  seed: u64,
) {
  run_as_written()
  set_time_limit(120s)
  holdup = each(Holdup.all)
  if holdup is :too_small {
    Terminal.after(2.2s, 78, 24)
    Terminal.after(2.8s, 80, 24)
  }

  // The opponent opens, and all the keys from 3s on are typed during the second stall.
  stalls = [Stall { from: 1.1s, until: 2.5s }, Stall { from: 2.5s + holdup.gap, until: 6s }]
  to_board_and_move = "{escape}{each("d", "p", move_next_piece)}"
  first = keys_numbered(before).join("") + to_board_and_move
  second = keys_numbered(later).join("")
  typed: List<(Duration, Text)> = [
    (1s, start_as_leftovers),
    (holdup.time, holdup.typed),
    (3s, first),
    (4s, second),
    (7s, ""),
  ]
  app = pages_after(typed, seed, stalls).current?.app else panic("a game was started")
  expect app.game.turns.all(turn => turn.before.turn != app.player)
}
