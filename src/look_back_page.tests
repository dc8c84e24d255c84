// Looking back over a game, and playing on from there. src/question.tests has the question about
// that.
import ./games { continued, lost_siege, stalled_siege, step }
import ./keys {
  down, enter, escape, left, look_back_one_turn, move_next_piece, play_on, right, space, tab, up,
}
import ./players { Player, player_in }
import ./screens { below_title, flat_board, status }
import ./type_ahead { Backlog, TypeAhead }

with TypeAhead = Backlog.new()

fn shows_board_of(screen: Str, game: Game) -> Bool {
  flat_board(below_title(screen)) == game.position.board
}

// Looking

test "a new game has only now to look at" {
  var player = player_in(Game.new())
  board = player.press("")
  now = player.press("r")
  expect status(now)[0] == "Now" and now.contains("Esc back")
  for key in [left, right, up, down, "d", "u"] { expect player.press(key) == now }
  expect player.press(tab).contains("Nothing earlier to point out.")
  expect player.press(escape) == board and player.game() == Game.new()
}

test "arrows and hjkl step and jump, and each position is drawn as it stood" {
  (back, forward, start, now) = each((left, right, up, down), ("h", "l", "k", "j"))
  var player = player_in(lost_siege())
  _ = player.press("r{start}")
  for played in 0..12 {
    screen = player.press("")
    expect screen.contains("Turn {played + 1} of 12") and shows_board_of(screen, lost_siege(played))
    expect screen.contains("╪═╪") == lost_siege(played).position.is_shut
    expect not screen.contains("…") and not screen.contains("┏")
    _ = player.press(forward)
  }

  expect status(player.press(back))[0] == "Turn 12 of 12   They played: shut the door."
  expect status(player.press("{start}{now}"))[0] == "Now"
}

test "Tab goes back through a lost game to the slip, and Esc shows the game again" {
  var player = player_in(lost_siege())
  lost = player.press("")
  expect status(player.press("r"))[..2] == ["Now", "You lose. They have your butter."]
  expect status(player.press(tab))[..2]
    == ["Turn 11 of 12   You played: C1 to B2.", "No move was safe."]
  expect status(player.press(tab))[..2]
    == ["Turn 9 of 12   You played: E3 to E2.", "No move was safe."]

  slip = player.press(tab)
  expect shows_board_of(slip, lost_siege(6))
  expect status(slip)[0] == "Turn 7 of 12   You played: B1 to A2."
  expect ["C1 to D2", "E3 to E2"].any(
    safe => status(slip)[1] == "A slip. They can then win in 3. Safe was {safe}."
  )
  expect status(slip)[2..4] == ["The door is open, and can't be shut this turn.", ""]
  expect status(player.press(tab))[..4] == status(slip)[..3] + ["Nothing earlier to point out."]

  theirs = status(player.press(right))
  expect theirs[..2] == ["Turn 8 of 12   They played: C3 to D2.", "They can win in 3: C3 to D2."]
  expect theirs[3] == ""
  expect player.press(escape) == lost and player.game() == lost_siege()
}

test "the same position had no safe move before it could draw" {
  var player = player_in(stalled_siege())
  screen = player.press("r" + left.repeat(4))
  expect shows_board_of(screen, stalled_siege())
  expect status(screen)[..2] == ["Turn 11 of 14   You played: E4 to E3.", "No move was safe."]
}

test "the opponent waits during a look-back, which shows a missed win" {
  var player = player_in(lost_siege(7), :leftovers)
  _ = player.play(step("b1", "a1"))
  expect player.game() == continued(lost_siege(7), ["b1-a1"])
  _ = player.press("r{left}")
  for _ in 0..5 { _ = player.wait(1s) }
  expect status(player.press(""))[..2]
    == ["Turn 8 of 8   You played: b1 to a1.", "A missed win. You could win in 3: C3 to D2."]
  _ = player.press(escape)
  expect player.game().turns.size == 8
  _ = player.wait(1s)
  expect player.game().turns.size == 9
}

test "a look-back warns of a threat now, and returns to the game as it was left" {
  var player = player_in(lost_siege(8))
  _ = player.press("c")
  before = player.play(step("B4", "e4"))
  expect before.contains(each("holds out longest", "doesn't move that way", "▲"))
  expect status(player.press("r"))[..2]
    == ["Now", "Careful! They threaten to win on their next turn."]
  earlier = player.press("h")
  expect player.press("cdfu") == earlier
  expect player.press(each(escape, "r")) == before
}

test "the rules, the menu and q work from a look-back, and a new game closes it" {
  var player = player_in(lost_siege())
  earlier = player.press(look_back_one_turn)
  expect player.press("?").contains("HOW TO PLAY") and player.press(escape) == earlier
  expect player.press("n").contains("Esc back to your game") and player.press(escape) == earlier
  expect player.press("n{enter}").contains("Your turn.") and player.game() == Game.new()
  _ = player.press("rq")
  expect player.session.has_quit()
}

type Glance = ask | look | back | forward | start | now | find

table glance_key(glance: Glance) -> Str {
  :ask     => "c"
  :look    => "r"
  :back    => "h"
  :forward => "l"
  :start   => "k"
  :now     => "j"
  :find    => tab
}

// Moves from the top left corner, so that it doesn't matter where the cursor was.
fn play_a_round(edit player: Player) {
  _ = player.point_at("E1")
  _ = player.press(move_next_piece)
  _ = player.wait(1s)
}

test "asking and looking change neither the game nor the opponent's replies" (
  glances: [Glance; 6],
) {
  set_time_limit(120s)
  var curious = player_in(lost_siege(2)), plain = player_in(lost_siege(2))
  for _ in 0..2 {
    for glance in glances { _ = curious.press(glance_key(glance)) }
    _ = curious.press(escape)
    expect curious.game() == plain.game()
    play_a_round(edit curious)
    play_a_round(edit plain)
  }

  expect curious.game() == plain.game() and plain.game().turns.size == 6
}

// Playing on

// In `lost_siege()`, that's turn 7.
const look_back_to_the_slip = "r" + tab.repeat(3)

test "Enter or Space plays on from the player's turn" {
  var player = player_in(lost_siege())
  screen = player.press(look_back_to_the_slip + each(enter, space) + "y")
  expect player.game() == lost_siege(6) and not screen.contains("▲")
  expect screen.contains(each("Your turn.", "The door is open, and can't be shut this turn."))
}

test "playing on from their turn gets a fresh reply" {
  var player = player_in(lost_siege())
  expect player.press(look_back_to_the_slip + right + play_on).contains("thinking")
    and player.game() == lost_siege(7)
  _ = player.wait(1s)
  expect player.game().turns.size == 8 and player.game().before_turn(7) == lost_siege(7)
}

test "playing on from earlier drops the hint and the held piece, and from now changes nothing" {
  var player = player_in(lost_siege(6))
  before = player.press("c{enter}")
  expect before.contains(each("Try ", "▲")) and player.press("r{enter}") == before
  expect not player.press("r" + left.repeat(2) + play_on).contains(each("Try ", "▲"))
    and player.game() == lost_siege(4)
}

test "turns that are played over don't count as repeats" {
  var player = player_in(stalled_siege())
  expect player.press("r" + left.repeat(4) + play_on + "c").contains("No move is safe.")
}
