import ./diagrams { square }
import ./game { Game }
import ./games { continued, lost_siege, stalled_siege }
import ./keys { KeyNumber, down, game_keys, left, right, up }
import ./players { Player, player_in }
import ./screens { below_title, flat_board, squares_marked, status }
import ./type_ahead { Backlog, TypeAhead }

with TypeAhead = Backlog.new()

pub fn pages_showing(app: App) -> Pages {
  var pages = Pages.new(1)
  pages.start_game(app)
  pages
}

test "the menu chooses the army and the opponent" {
  var player = Player {}
  expect player.press("").contains(each("[Condiments]", "[Mild]", "ketchup"))
  expect player.press("aoo").contains(each("[Leftovers]", "[Fiery]", "soup flask"))
  expect player.press("\x1b[A\r").contains("Leftovers (you) 7 : 7 Condiments (Tangy)")
}

test "the opponent opens if the player has the leftovers" {
  var player = Player {}
  _ = player.press("a\r")
  _ = player.wait(1s)
  expect player.game().turns.size == 1
}

test "the rules fit the screen, and lead back to where they were opened" {
  var player = Player {}
  before = player.press(each("", "\r"))
  shown = player.press("?")
  expect rules_page.rules.lines().all(line => shown.contains(line))
  expect player.press(each("?", "\x1b")) == before
}

test "a game can be resumed from the menu, or replaced" {
  var player = Player {}
  during = player.press("\r\rl\r")
  expect player.press("n").contains("Esc back to your game")
  expect player.press("\x1b") == during
  _ = player.press("n\r")
  expect player.game().turns.size == 0
}

test "a small terminal pauses the game, and can still quit" {
  var player = Player {}
  _ = player.press("\r")
  player.session.resize(each((78, 24), (80, 23)))
  expect player.press("").contains("at least 79 by 24")
  _ = player.press("dq")
  expect player.game().turns.size == 0 and player.session.has_quit()
}

test "the opponent waits while the terminal is too small, or the menu or the rules are open" {
  var player = Player {}
  _ = player.press("a\r")
  page_key = each("", "n", "?")
  if page_key.is_empty() { player.session.resize((78, 24)) }
  _ = player.press(page_key)
  for _ in 0..3 { _ = player.wait(1s) }
  expect player.game().turns.size == 0

  player.session.resize((80, 24))
  _ = player.press("\x1b")
  _ = player.wait(1s)
  expect player.game().turns.size == 1
}

test "the smallest terminal that's promised shows the whole game" {
  var player = Player { session: ui.Session.new((79, 24)) }
  expect player.press("\r").contains(each("THE FRIDGE DOOR SIEGE", "│ 4", "q quit"))
}

test "a key that leaves the game cuts a slam short too" {
  var player = Player {}
  _ = player.press("\rd")
  expect player.app().slam_frame is not none
  expect player.press(each("n", "?")).contains("Esc")
  expect player.press("\x1b").contains("You slammed the door.")
}

test "new games don't all begin the same way" {
  var player = Player {}, openings = Set<Text>()
  _ = player.press("a\r")
  for _ in 0..6 {
    openings.add(player.wait(1s))
    _ = player.press("n\r")
  }

  expect openings.size > 1
}

test "no keys cut a line short or crash the screen" (seed: u32) {
  set_time_limit(120s)
  var player = Player {}, rng = random.new(seed)
  _ = player.press("\r")
  for _ in 0..40 {
    keys = rng.choice([
      "\t\r\t\r", "\t\r\t\r", "d", "h", "j", "k", "l", "f", "\r", "u", "?\x1b", "na\r", "\x1b",
      "c", "p", "rh", "r\t", "rh\r", "rh\ry",
    ]) else panic("there are keys")
    _ = player.press(keys)
    expect not player.wait(500ms).replace("thinking…", "").contains("…")
  }
}

fn shows_board_of(screen: Str, game: Game) -> Bool {
  flat_board(below_title(screen)) == game.position.board
}

test "the board's help line and the rules give c and r, and a finished game points to r" {
  var player = player_in(lost_siege())
  expect player.press("").contains(each("c hint", "r look back", "Press r to look back"))
  expect player.press("?").contains(each("c  hint", "r  look back"))
}

test "the rules give p, and the board's help line has no room for it" {
  var player = player_in(Game.new())
  expect status(player.press(""))[4]
    == "arrows Enter Tab  d door  u undo  c hint  r look back  n new  ? rules  q quit"
  expect player.press("?").contains(each("p  play the hint", "Press ? or Esc to go back."))
}

test "Tab goes back through a lost game to the slip, and Esc shows the game again" {
  var player = player_in(lost_siege())
  lost = player.press("")
  expect status(player.press("r"))[..2] == ["Now", "You lose. They have your butter."]
  expect status(player.press("\t"))[..2]
    == ["Turn 11 of 12   You played: C1 to B2.", "No move was safe."]
  expect status(player.press("\t"))[..2]
    == ["Turn 9 of 12   You played: E3 to E2.", "No move was safe."]

  slip = player.press("\t")
  expect shows_board_of(slip, lost_siege(6))
  expect status(slip)[0] == "Turn 7 of 12   You played: B1 to A2."
  expect ["C1 to D2", "E3 to E2"].any(
    safe => status(slip)[1] == "A slip. They can then win in 3. Safe was {safe}."
  )
  expect status(slip)[2..4] == ["The door is open, and can't be shut this turn.", ""]
  expect status(player.press("\t"))[..4] == status(slip)[..3] + ["Nothing earlier to point out."]

  theirs = status(player.press(right))
  expect theirs[..2] == ["Turn 8 of 12   They played: C3 to D2.", "They can win in 3: C3 to D2."]
  expect theirs[3] == ""
  expect player.press("\x1b") == lost and player.game() == lost_siege()
}

test "arrows and hjkl step and jump, and each position is drawn as it stood" {
  (back, forward, start, now) = each((left, right, up, down), ("h", "l", "k", "j"))
  var player = player_in(lost_siege())
  _ = player.press("r{start}")
  for played in 0..12 {
    screen = player.press("")
    expect screen.contains("Turn {played + 1} of 12") and shows_board_of(screen, lost_siege(played))
    expect screen.contains("╪═╪") == lost_siege(played).position.is_shut
    expect not screen.contains("…") and not screen.contains("┏")
    _ = player.press(forward)
  }

  expect status(player.press(back))[0] == "Turn 12 of 12   They played: shut the door."
  expect status(player.press("{start}{now}"))[0] == "Now"
}

test "the opponent waits during a look-back, which shows a missed win" {
  var player = player_in(lost_siege(7), :leftovers)
  _ = player.press("k\rh\r")
  expect player.game() == continued(lost_siege(7), ["b1-a1"])
  _ = player.press("r{left}")
  for _ in 0..5 { _ = player.wait(1s) }
  expect status(player.press(""))[..2]
    == ["Turn 8 of 8   You played: b1 to a1.", "A missed win. You could win in 3: C3 to D2."]
  _ = player.press("\x1b")
  expect player.game().turns.size == 8
  _ = player.wait(1s)
  expect player.game().turns.size == 9
}

test "the same position had no safe move before it could draw" {
  var player = player_in(stalled_siege())
  screen = player.press("rhhhh")
  expect shows_board_of(screen, stalled_siege())
  expect status(screen)[..2] == ["Turn 11 of 14   You played: E4 to E3.", "No move was safe."]
}

// A Session's text has no colors.
fn last_move_marks(screen: Str) -> List<Text> {
  squares_marked(below_title(screen), '*').map(at => at.name())
}

test "the last move's squares are marked, with a hint up, under the cursor and in a look-back" {
  var player = player_in(lost_siege(4))
  expect last_move_marks(player.press(each("", "c", "hj", "\r", "r"))) == ["C3", "c3"]
}

test "a slam's marks are where pieces landed, and there are none if nothing has moved" {
  (turns, typed, marks) = each((0, "", ""), (4, "rh", ""), (12, "", "E2 c2"), (12, "r", "E2 c2"))
  var player = player_in(lost_siege(turns))
  expect last_move_marks(player.press(typed)).join(" ") == marks
}

test "a new game has only now to look at" {
  var player = player_in(Game.new())
  board = player.press("")
  now = player.press("r")
  expect status(now)[0] == "Now" and now.contains("Esc back")
  for key in [left, right, up, down, "d", "u"] { expect player.press(key) == now }
  expect player.press("\t").contains("Nothing earlier to point out.")
  expect player.press("\x1b") == board and player.game() == Game.new()
}

test "a look-back warns of a threat now, and returns to the game as it was left" {
  var player = player_in(lost_siege(8))
  before = player.press("clllj\rllllll\r")
  expect before.contains(each("holds out longest", "doesn't move that way", "▲"))
  expect status(player.press("r"))[..2]
    == ["Now", "Careful! They threaten to win on their next turn."]
  earlier = player.press("h")
  expect player.press("cdfu") == earlier
  expect player.press(each("\x1b", "r")) == before
}

test "the rules, the menu and q work from a look-back, and a new game closes it" {
  var player = player_in(lost_siege())
  earlier = player.press("rh")
  expect player.press("?").contains("HOW TO PLAY") and player.press("\x1b") == earlier
  expect player.press("n").contains("Esc back to your game") and player.press("\x1b") == earlier
  expect player.press("n\r").contains("Your turn.") and player.game() == Game.new()
  _ = player.press("rq")
  expect player.session.has_quit()
}

const quit_question = "Quit and lose this game? Press y to quit, or any other key to stay."

// The screen with this in place of its last line, and without any indentation.
fn with_bottom_line(screen: Str, line: Str) -> List<Text> {
  var lines = unindented(screen)
  lines[lines.size - 1] = line
  lines
}

fn unindented(screen: Str) -> List<Text> {
  screen.trim_end().lines().map(line => Text(line.trim()))
}

test "q quits at once if the game has no move of the player's" {
  var player = Player {}
  _ = player.press(each("", "?", "\r", "\r\rh", "a\r", "\rdu", "\rdn\r", "\rr"))
  _ = player.wait(1s)
  _ = player.press("q")
  expect player.session.has_quit()
}

test "q asks on the bottom line of every page, finished or not, and y quits" {
  var player = player_in(lost_siege(each(1, 8, 12)))
  page = player.press(each("", "r", "rh", "n", "?", "n?"))
  expect unindented(player.press("q")) == with_bottom_line(page, quit_question)
  expect not player.session.has_quit()
  _ = player.press("y")
  expect player.session.has_quit()
}

test "any key but y only removes the question, and a threat is shown beside it" {
  var player = player_in(lost_siege(8))
  before = player.press("jj\r")
  expect player.app().held == square("B4")
  expect status(player.press("q"))[0] == "Careful! They threaten to win on their next turn."
  key = each("d", "q", "\r", " ", "\x1b", "n", "?", "u", "p", "Y", "\x19", "\x1a", up)
  expect player.press(key) == before and player.game() == lost_siege(8)
  expect player.press("y") == before and not player.session.has_quit()
}

test "y does nothing without a question" {
  var player = player_in(lost_siege(8))
  page = player.press(each("", "rh", "n", "?"))
  expect player.press("y") == page and not player.session.has_quit()
}

test "q cuts a slam short, and asks" {
  var player = player_in(Game.new())
  expect player.press("dq").contains(each("You slammed the door.", quit_question))
}

test "the opponent waits for the answer, and then replies as it would have" {
  var asked = player_in(Game.new()), plain = player_in(Game.new())
  _ = asked.press("\rh\rq")
  for _ in 0..5 { expect asked.wait(1s).contains(quit_question) }
  expect asked.game().turns.size == 1
  expect asked.press(each("\x1b", "\r", "d")) == plain.press("\rh\r")
  expect asked.wait(1s) == plain.wait(1s) and asked.game().turns.size == 2
}

test "a terminal that's too small hides the question, and there q doesn't ask" {
  var player = player_in(lost_siege(8))
  before = player.press(each("", "q"))
  player.session.resize((78, 24))
  _ = player.press("yx")
  player.session.resize((79, 24))
  expect player.press("") == before and not player.session.has_quit()
  player.session.resize((78, 24))
  _ = player.press("q")
  expect player.session.has_quit()
}

test "Enter or Space plays on from the player's turn" {
  var player = player_in(lost_siege())
  screen = player.press("r\t\t\t{each("\r", " ")}y")
  expect player.game() == lost_siege(6) and not screen.contains("▲")
  expect screen.contains(each("Your turn.", "The door is open, and can't be shut this turn."))
}

test "playing on from an earlier turn asks first, and counts both sides' turns" {
  (keys, turns) = each(("k", "12 turns"), ("h", "1 turn"), ("\t\t\t\t", "6 turns"))
  var player = player_in(lost_siege())
  page = player.press("r{keys}")
  expect unindented(player.press(each("\r", " ")))
    == with_bottom_line(page, "Take back {turns}? Press y to play on, or any other key to stay.")
  expect player.press(each("\r", "\x1b", "q", "l")) == page and player.game() == lost_siege()
}

test "after playing on, Enter returns from now with no question" {
  var player = player_in(lost_siege())
  board = player.press("rkllllll\ry")
  expect board.contains("Your turn.") and player.game() == lost_siege(6)
  expect player.press("r\r") == board
}

test "playing on from their turn gets a fresh reply" {
  var player = player_in(lost_siege())
  expect player.press("r\t\t\tl\ry").contains("thinking") and player.game() == lost_siege(7)
  _ = player.wait(1s)
  expect player.game().turns.size == 8 and player.game().before_turn(7) == lost_siege(7)
}

test "playing on from earlier drops the hint and the held piece, and from now changes nothing" {
  var player = player_in(lost_siege(6))
  before = player.press("c\r")
  expect before.contains(each("Try ", "▲")) and player.press("r\r") == before
  expect not player.press("rhh\ry").contains(each("Try ", "▲")) and player.game() == lost_siege(4)
}

test "turns that are played over don't count as repeats" {
  var player = player_in(stalled_siege())
  expect player.press("rhhhh\ryc").contains("No move is safe.")
}

test "p does nothing in a look-back, the menu or the rules, and plays a safe move on the board" {
  var player = player_in(lost_siege(6))
  for page_key in ["r", "rh", "n", "?"] {
    page = player.press(page_key)
    expect player.press("p") == page and player.game() == lost_siege(6)
    _ = player.press("\x1b")
  }

  hint = player.press("c")
  _ = player.press("p")
  expect hint.contains("Try C1 to D2.") and player.game() == continued(lost_siege(6), ["C1-D2"])
    or hint.contains("Try E3 to E2.") and player.game() == continued(lost_siege(6), ["E3-E2"])
}

test "a hint mentions p, and the remark on ignoring it doesn't" {
  game = continued(lost_siege(4), ["C4-D3", "C3-D2", "swing", "e2-e3"])
  var player = player_in(game)
  expect status(player.press("c"))[1] == "Try shutting the door. Press p to play it."
  _ = player.press("hhh\rk\r")
  expect status(player.press("rh"))[..2] == [
    "Turn 9 of 9   You played: E2 to E1.",
    "A slip. They can then win in 1. Safe was shutting the door.",
  ]
  expect not player.press("").contains("Press p")
}

type Glance = ask | look | back | forward | start | now | find

table glance_key(glance: Glance) -> Str {
  :ask     => "c"
  :look    => "r"
  :back    => "h"
  :forward => "l"
  :start   => "k"
  :now     => "j"
  :find    => "\t"
}

test "asking and looking change neither the game nor the opponent's replies" (
  glances: [Glance; 6],
) {
  set_time_limit(120s)
  var curious = player_in(lost_siege(2)), plain = player_in(lost_siege(2))
  for _ in 0..2 {
    for glance in glances { _ = curious.press(glance_key(glance)) }
    _ = curious.press("\x1b")
    expect curious.game() == plain.game()
    play_a_round(edit curious)
    play_a_round(edit plain)
  }

  expect curious.game() == plain.game() and plain.game().turns.size == 6
}

// Moves from the top left corner, so that it doesn't matter where the cursor was.
fn play_a_round(edit player: Player) {
  _ = player.press("hhhhhhhhhkkk\t\r\t\r")
  _ = player.wait(1s)
}

type Refusal = KeyNumber where game_keys[it] != "y"

// After the question is turned down with `refusal`, both players press `key`, and may wait.
data Step { refusal: Refusal, key: KeyNumber, waits: Bool }

test "a question that's turned down leaves everything as it was, including the replies" (
  steps: [Step; 6],
) {
  set_time_limit(120s)
  var asked = player_in(lost_siege(3)), plain = player_in(lost_siege(3))
  start = each("", "rh")
  expect asked.press(start) == plain.press(start)
  for step in steps {
    screen = plain.press("x")  // This skips a slam, or removes a question that both were asked.
    expect asked.press("x") == screen
    has_moved = plain.app().has_moved()
    for (asking, would_ask) in [("q", has_moved), ("\r", screen.contains(" played: "))] {
      if not would_ask { continue }
      expect asked.press(asking).contains("or any other key to stay.")
      _ = asked.wait(1s)
      expect asked.press(game_keys[step.refusal]) == screen and asked.game() == plain.game()
    }

    expect asked.press(game_keys[step.key]) == plain.press(game_keys[step.key])
    if step.waits { expect asked.wait(1s) == plain.wait(1s) }
  }
}

test "the menu's arrows go around, Space starts, and later choices wait for the next game" {
  var player = Player {}
  expect player.press(left).contains("[Leftovers]")
  expect player.press(right).contains("[Condiments]")
  expect player.press(up).contains("[Fiery]")
  expect player.press(down).contains("[Mild]")

  title = "Condiments (you) 7 : 7 Leftovers (Mild)"
  expect player.press(" ").contains(title)
  expect player.press("nao\x1b").contains(title)
  expect player.press("n").contains(each("[Leftovers]", "[Tangy]"))
}

test "a held piece with nowhere to go has no dots, and Enter puts it back" {
  var player = player_in(Game.new())
  _ = player.press("hhh\rl\r")
  _ = player.wait(1s)
  screen = player.press("lk\r")
  expect squares_marked(below_title(screen), '▲') == [square("C1")]
  expect not screen.contains("●") and player.press("\t") == screen
  expect not player.press("\r").contains("▲") and player.app().held is none
}

test "crossing onto a dish or a piece is refused in words, and the piece stays in hand" {
  (keys, from, refusal) = each(
    ("hhh", "E2", "Nobody can cross straight onto a butter dish."),
    ("k", "B1", "That square is taken. Pieces are captured only by shoves."),
  )
  var player = player_in(continued(Game.new(), ["swing", "b3-c3"]))
  expect player.press("{keys}\rf\r").contains(refusal) and player.app().held == square(from)
}
