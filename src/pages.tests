import ./diagrams { square }
import ./game { Game }
import ./games { continued, lost_siege, played, stalled_siege, step }
import ./keys {
  KeyNumber, ctrl_y, ctrl_z, down, enter, escape, game_keys, keys_between, keys_to_move, left,
  letters, look_back_one_turn, look_back_to_start, move_next_piece, play_on, right, space,
  spare_key, start_as_condiments, start_as_leftovers, tab, up,
}
import ./players { Player, player_in }
import ./screens { below_title, flat_board, squares_marked, status }
import ./type_ahead { Backlog, TypeAhead }

with TypeAhead = Backlog.new()

pub fn pages_showing(app: App) -> Pages {
  var pages = Pages.new(1)
  pages.start_game(app)
  pages
}

test "the menu chooses the army and the opponent" {
  var player = Player {}
  expect player.press("").contains(each("[Condiments]", "[Mild]", "ketchup"))
  expect player.press("aoo").contains(each("[Leftovers]", "[Fiery]", "soup flask"))
  expect player.press("{up}{enter}").contains("Leftovers (you) 7 : 7 Condiments (Tangy)")
}

test "the opponent opens if the player has the leftovers" {
  var player = Player {}
  _ = player.press(start_as_leftovers)
  _ = player.wait(1s)
  expect player.game().turns.size == 1
}

test "the rules fit the screen, and lead back to where they were opened" {
  var player = Player {}
  before = player.press(each("", start_as_condiments))
  shown = player.press("?")
  expect rules_page.rules.lines().all(line => shown.contains(line))
  expect player.press(each("?", escape)) == before
}

test "a game can be resumed from the menu, or replaced" {
  var player = Player {}
  during = player.press(start_as_condiments + keys_to_move("B2", "A2"))
  expect player.press("n").contains("Esc back to your game")
  expect player.press(escape) == during
  _ = player.press("n{enter}")
  expect player.game().turns.size == 0
}

test "a small terminal pauses the game, and can still quit" {
  var player = Player {}
  _ = player.press(start_as_condiments)
  player.session.resize(each((78, 24), (80, 23)))
  expect player.press("").contains("at least 79 by 24")
  _ = player.press("dq")
  expect player.game().turns.size == 0 and player.session.has_quit()
}

test "the opponent waits while the terminal is too small, or the menu or the rules are open" {
  var player = Player {}
  _ = player.press(start_as_leftovers)
  page_key = each("", "n", "?")
  if page_key.is_empty() { player.session.resize((78, 24)) }
  _ = player.press(page_key)
  for _ in 0..3 { _ = player.wait(1s) }
  expect player.game().turns.size == 0

  player.session.resize((80, 24))
  _ = player.press(escape)
  _ = player.wait(1s)
  expect player.game().turns.size == 1
}

test "the smallest terminal that's promised shows the whole game" {
  var player = Player { session: ui.Session.new((79, 24)) }
  expect player.press(start_as_condiments).contains(each("THE FRIDGE DOOR SIEGE", "│ 4", "q quit"))
}

test "a key that leaves the game cuts a slam short too" {
  var player = Player {}
  _ = player.press(start_as_condiments + "d")
  expect player.app().slam_frame is not none
  expect player.press(each("n", "?")).contains("Esc")
  expect player.press(escape).contains("You slammed the door.")
}

test "new games don't all begin the same way" {
  var player = Player {}, openings = Set<Text>()
  _ = player.press(start_as_leftovers)
  for _ in 0..6 {
    openings.add(player.wait(1s))
    _ = player.press("n{enter}")
  }

  expect openings.size > 1
}

test "no keys cut a line short or crash the screen" (seed: u32) {
  set_time_limit(120s)
  var player = Player {}, rng = random.new(seed)
  _ = player.press(start_as_condiments)
  on_the_board: List<Text> =
    [move_next_piece, move_next_piece, enter, escape] + letters("dhjklfucp")
  elsewhere: List<Text> = [
    "?{escape}",
    "na{enter}",
    "r{tab}",
    look_back_one_turn,
    look_back_one_turn + enter,
    look_back_one_turn + play_on,
  ]
  for _ in 0..40 {
    keys = rng.choice(on_the_board + elsewhere) else panic("there are keys")
    _ = player.press(keys)
    expect not player.wait(500ms).replace("thinking…", "").contains("…")
  }
}

fn shows_board_of(screen: Str, game: Game) -> Bool {
  flat_board(below_title(screen)) == game.position.board
}

test "the board's help line and the rules give c and r, and a finished game points to r" {
  var player = player_in(lost_siege())
  expect player.press("").contains(each("c hint", "r look back", "Press r to look back"))
  expect player.press("?").contains(each("c  hint", "r  look back"))
}

test "the rules give p, and the board's help line has no room for it" {
  var player = player_in(Game.new())
  expect status(player.press(""))[4]
    == "arrows Enter Tab  d door  u undo  c hint  r look back  n new  ? rules  q quit"
  expect player.press("?").contains(each("p  play the hint", "Press ? or Esc to go back."))
}

test "Tab goes back through a lost game to the slip, and Esc shows the game again" {
  var player = player_in(lost_siege())
  lost = player.press("")
  expect status(player.press("r"))[..2] == ["Now", "You lose. They have your butter."]
  expect status(player.press(tab))[..2]
    == ["Turn 11 of 12   You played: C1 to B2.", "No move was safe."]
  expect status(player.press(tab))[..2]
    == ["Turn 9 of 12   You played: E3 to E2.", "No move was safe."]

  slip = player.press(tab)
  expect shows_board_of(slip, lost_siege(6))
  expect status(slip)[0] == "Turn 7 of 12   You played: B1 to A2."
  expect ["C1 to D2", "E3 to E2"].any(
    safe => status(slip)[1] == "A slip. They can then win in 3. Safe was {safe}."
  )
  expect status(slip)[2..4] == ["The door is open, and can't be shut this turn.", ""]
  expect status(player.press(tab))[..4] == status(slip)[..3] + ["Nothing earlier to point out."]

  theirs = status(player.press(right))
  expect theirs[..2] == ["Turn 8 of 12   They played: C3 to D2.", "They can win in 3: C3 to D2."]
  expect theirs[3] == ""
  expect player.press(escape) == lost and player.game() == lost_siege()
}

test "arrows and hjkl step and jump, and each position is drawn as it stood" {
  (back, forward, start, now) = each((left, right, up, down), ("h", "l", "k", "j"))
  var player = player_in(lost_siege())
  _ = player.press("r{start}")
  for played in 0..12 {
    screen = player.press("")
    expect screen.contains("Turn {played + 1} of 12") and shows_board_of(screen, lost_siege(played))
    expect screen.contains("╪═╪") == lost_siege(played).position.is_shut
    expect not screen.contains("…") and not screen.contains("┏")
    _ = player.press(forward)
  }

  expect status(player.press(back))[0] == "Turn 12 of 12   They played: shut the door."
  expect status(player.press("{start}{now}"))[0] == "Now"
}

test "the opponent waits during a look-back, which shows a missed win" {
  var player = player_in(lost_siege(7), :leftovers)
  _ = player.play(step("b1", "a1"))
  expect player.game() == continued(lost_siege(7), ["b1-a1"])
  _ = player.press("r{left}")
  for _ in 0..5 { _ = player.wait(1s) }
  expect status(player.press(""))[..2]
    == ["Turn 8 of 8   You played: b1 to a1.", "A missed win. You could win in 3: C3 to D2."]
  _ = player.press(escape)
  expect player.game().turns.size == 8
  _ = player.wait(1s)
  expect player.game().turns.size == 9
}

test "the same position had no safe move before it could draw" {
  var player = player_in(stalled_siege())
  screen = player.press("r" + left.repeat(4))
  expect shows_board_of(screen, stalled_siege())
  expect status(screen)[..2] == ["Turn 11 of 14   You played: E4 to E3.", "No move was safe."]
}

// A Session's text has no colors.
fn last_move_marks(screen: Str) -> List<Text> {
  squares_marked(below_title(screen), '*').map(at => at.name())
}

test "the last move's squares are marked, with a hint up, under the cursor and in a look-back" {
  var player = player_in(lost_siege(4))
  point_at_c3 = keys_between(square("B2"), square("C3"))
  expect last_move_marks(player.press(each("", "c", point_at_c3, enter, "r"))) == ["C3", "c3"]
}

test "a slam's marks are where pieces landed, and there are none if nothing has moved" {
  (turns, typed, marks) =
    each((0, "", ""), (4, look_back_one_turn, ""), (12, "", "E2 c2"), (12, "r", "E2 c2"))
  var player = player_in(lost_siege(turns))
  expect last_move_marks(player.press(typed)).join(" ") == marks
}

test "a new game has only now to look at" {
  var player = player_in(Game.new())
  board = player.press("")
  now = player.press("r")
  expect status(now)[0] == "Now" and now.contains("Esc back")
  for key in [left, right, up, down, "d", "u"] { expect player.press(key) == now }
  expect player.press(tab).contains("Nothing earlier to point out.")
  expect player.press(escape) == board and player.game() == Game.new()
}

test "a look-back warns of a threat now, and returns to the game as it was left" {
  var player = player_in(lost_siege(8))
  _ = player.press("c")
  before = player.play(step("B4", "e4"))
  expect before.contains(each("holds out longest", "doesn't move that way", "▲"))
  expect status(player.press("r"))[..2]
    == ["Now", "Careful! They threaten to win on their next turn."]
  earlier = player.press("h")
  expect player.press("cdfu") == earlier
  expect player.press(each(escape, "r")) == before
}

test "the rules, the menu and q work from a look-back, and a new game closes it" {
  var player = player_in(lost_siege())
  earlier = player.press(look_back_one_turn)
  expect player.press("?").contains("HOW TO PLAY") and player.press(escape) == earlier
  expect player.press("n").contains("Esc back to your game") and player.press(escape) == earlier
  expect player.press("n{enter}").contains("Your turn.") and player.game() == Game.new()
  _ = player.press("rq")
  expect player.session.has_quit()
}

const quit_question = "Quit and lose this game? Press y to quit, or any other key to stay."

// The screen with this in place of its last line, and without any indentation.
fn with_bottom_line(screen: Str, line: Str) -> List<Text> {
  var lines = unindented(screen)
  lines[lines.size - 1] = line
  lines
}

fn unindented(screen: Str) -> List<Text> {
  screen.trim_end().lines().map(line => Text(line.trim()))
}

test "q quits at once if the game has no move of the player's" {
  var player = Player {}
  start = start_as_condiments
  (holding, undone, replaced) = ("{start}{enter}h", "{start}du", "{start}dn{enter}")
  _ = player.press(each("", "?", start, holding, start_as_leftovers, undone, replaced, "{start}r"))
  _ = player.wait(1s)
  _ = player.press("q")
  expect player.session.has_quit()
}

test "q asks on the bottom line of every page, finished or not, and y quits" {
  var player = player_in(lost_siege(each(1, 8, 12)))
  page = player.press(each("", "r", look_back_one_turn, "n", "?", "n?"))
  expect unindented(player.press("q")) == with_bottom_line(page, quit_question)
  expect not player.session.has_quit()
  _ = player.press("y")
  expect player.session.has_quit()
}

test "any key but y only removes the question, and a threat is shown beside it" {
  var player = player_in(lost_siege(8))
  before = player.pick_up("B4")
  expect player.app().held == square("B4")
  expect status(player.press("q"))[0] == "Careful! They threaten to win on their next turn."
  key = each("d", "q", enter, space, escape, "n", "?", "u", "p", "Y", ctrl_y, ctrl_z, up)
  expect player.press(key) == before and player.game() == lost_siege(8)
  expect player.press("y") == before and not player.session.has_quit()
}

test "y does nothing without a question" {
  var player = player_in(lost_siege(8))
  page = player.press(each("", look_back_one_turn, "n", "?"))
  expect player.press("y") == page and not player.session.has_quit()
}

test "q cuts a slam short, and asks" {
  var player = player_in(Game.new())
  expect player.press("dq").contains(each("You slammed the door.", quit_question))
}

test "the opponent waits for the answer, and then replies as it would have" {
  var asked = player_in(Game.new()), plain = player_in(Game.new())
  _ = asked.press(keys_to_move("B2", "C2") + "q")
  for _ in 0..5 { expect asked.wait(1s).contains(quit_question) }
  expect asked.game().turns.size == 1
  expect asked.press(each(escape, enter, "d")) == plain.play(step("B2", "C2"))
  expect asked.wait(1s) == plain.wait(1s) and asked.game().turns.size == 2
}

test "a terminal that's too small hides the question, and there q doesn't ask" {
  var player = player_in(lost_siege(8))
  before = player.press(each("", "q"))
  player.session.resize((78, 24))
  _ = player.press("yx")
  player.session.resize((79, 24))
  expect player.press("") == before and not player.session.has_quit()
  player.session.resize((78, 24))
  _ = player.press("q")
  expect player.session.has_quit()
}

// In `lost_siege()`, that's turn 7.
const look_back_to_the_slip = "r" + tab.repeat(3)

test "Enter or Space plays on from the player's turn" {
  var player = player_in(lost_siege())
  screen = player.press(look_back_to_the_slip + each(enter, space) + "y")
  expect player.game() == lost_siege(6) and not screen.contains("▲")
  expect screen.contains(each("Your turn.", "The door is open, and can't be shut this turn."))
}

test "playing on from an earlier turn asks first, and counts both sides' turns" {
  (keys, turns) = each((up, "12 turns"), (left, "1 turn"), (tab.repeat(4), "6 turns"))
  var player = player_in(lost_siege())
  page = player.press("r{keys}")
  expect unindented(player.press(each(enter, space)))
    == with_bottom_line(page, "Take back {turns}? Press y to play on, or any other key to stay.")
  expect player.press(each(enter, escape, "q", "l")) == page and player.game() == lost_siege()
}

test "after playing on, Enter returns from now with no question" {
  var player = player_in(lost_siege())
  board = player.press(look_back_to_start + right.repeat(6) + play_on)
  expect board.contains("Your turn.") and player.game() == lost_siege(6)
  expect player.press("r{enter}") == board
}

test "playing on from their turn gets a fresh reply" {
  var player = player_in(lost_siege())
  expect player.press(look_back_to_the_slip + right + play_on).contains("thinking")
    and player.game() == lost_siege(7)
  _ = player.wait(1s)
  expect player.game().turns.size == 8 and player.game().before_turn(7) == lost_siege(7)
}

test "playing on from earlier drops the hint and the held piece, and from now changes nothing" {
  var player = player_in(lost_siege(6))
  before = player.press("c{enter}")
  expect before.contains(each("Try ", "▲")) and player.press("r{enter}") == before
  expect not player.press("r" + left.repeat(2) + play_on).contains(each("Try ", "▲"))
    and player.game() == lost_siege(4)
}

test "turns that are played over don't count as repeats" {
  var player = player_in(stalled_siege())
  expect player.press("r" + left.repeat(4) + play_on + "c").contains("No move is safe.")
}

test "p does nothing in a look-back, the menu or the rules, and plays a safe move on the board" {
  var player = player_in(lost_siege(6))
  for page_key in ["r", look_back_one_turn, "n", "?"] {
    page = player.press(page_key)
    expect player.press("p") == page and player.game() == lost_siege(6)
    _ = player.press(escape)
  }

  hint = player.press("c")
  _ = player.press("p")
  expect hint.contains("Try C1 to D2.") and player.game() == continued(lost_siege(6), ["C1-D2"])
    or hint.contains("Try E3 to E2.") and player.game() == continued(lost_siege(6), ["E3-E2"])
}

test "a hint mentions p, and the remark on ignoring it doesn't" {
  game = continued(lost_siege(4), ["C4-D3", "C3-D2", "swing", "e2-e3"])
  var player = player_in(game)
  expect status(player.press("c"))[1] == "Try shutting the door. Press p to play it."
  _ = player.play(step("E2", "E1"))
  expect status(player.press(look_back_one_turn))[..2] == [
    "Turn 9 of 9   You played: E2 to E1.",
    "A slip. They can then win in 1. Safe was shutting the door.",
  ]
  expect not player.press("").contains("Press p")
}

type Glance = ask | look | back | forward | start | now | find

table glance_key(glance: Glance) -> Str {
  :ask     => "c"
  :look    => "r"
  :back    => "h"
  :forward => "l"
  :start   => "k"
  :now     => "j"
  :find    => tab
}

test "asking and looking change neither the game nor the opponent's replies" (
  glances: [Glance; 6],
) {
  set_time_limit(120s)
  var curious = player_in(lost_siege(2)), plain = player_in(lost_siege(2))
  for _ in 0..2 {
    for glance in glances { _ = curious.press(glance_key(glance)) }
    _ = curious.press(escape)
    expect curious.game() == plain.game()
    play_a_round(edit curious)
    play_a_round(edit plain)
  }

  expect curious.game() == plain.game() and plain.game().turns.size == 6
}

// Moves from the top left corner, so that it doesn't matter where the cursor was.
fn play_a_round(edit player: Player) {
  _ = player.point_at("E1")
  _ = player.press(move_next_piece)
  _ = player.wait(1s)
}

type Refusal = KeyNumber where game_keys[it] != "y"

// After the question is turned down with `refusal`, both players press `key`, and may wait.
data Step { refusal: Refusal, key: KeyNumber, waits: Bool }

test "a question that's turned down leaves everything as it was, including the replies" (
  steps: [Step; 6],
) {
  set_time_limit(120s)
  var asked = player_in(lost_siege(3)), plain = player_in(lost_siege(3))
  start = each("", look_back_one_turn)
  expect asked.press(start) == plain.press(start)
  for step in steps {
    // This skips a slam, or removes a question that both were asked.
    screen = plain.press(spare_key)
    expect asked.press(spare_key) == screen
    has_moved = plain.app().has_moved()
    for (asking, would_ask) in [("q", has_moved), (enter, screen.contains(" played: "))] {
      if not would_ask { continue }
      expect asked.press(asking).contains("or any other key to stay.")
      _ = asked.wait(1s)
      expect asked.press(game_keys[step.refusal]) == screen and asked.game() == plain.game()
    }

    expect asked.press(game_keys[step.key]) == plain.press(game_keys[step.key])
    if step.waits { expect asked.wait(1s) == plain.wait(1s) }
  }
}

test "the menu's arrows go around, Space starts, and later choices wait for the next game" {
  var player = Player {}
  expect player.press(left).contains("[Leftovers]")
  expect player.press(right).contains("[Condiments]")
  expect player.press(up).contains("[Fiery]")
  expect player.press(down).contains("[Mild]")

  title = "Condiments (you) 7 : 7 Leftovers (Mild)"
  expect player.press(" ").contains(title)
  expect player.press("nao{escape}").contains(title)
  expect player.press("n").contains(each("[Leftovers]", "[Tangy]"))
}

test "a held piece with nowhere to go has no dots, and Enter puts it back" {
  var player = player_in(Game.new())
  _ = player.play(step("E2", "D2"))
  _ = player.wait(1s)
  screen = player.pick_up("C1")
  expect squares_marked(below_title(screen), '▲') == [square("C1")]
  expect not screen.contains("●") and player.press(tab) == screen
  expect not player.press(enter).contains("▲") and player.app().held is none
}

test "crossing onto a dish or a piece is refused in words, and the piece stays in hand" {
  (from, to, refusal) = each(
    ("E2", "e2", "Nobody can cross straight onto a butter dish."),
    ("B1", "b1", "That square is taken. Pieces are captured only by shoves."),
  )
  var player = player_in(continued(Game.new(), ["swing", "b3-c3"]))
  expect player.play(step(from, to)).contains(refusal) and player.app().held == square(from)
}
