// The two questions: when each is asked, and what its answer does.
import ./diagrams { square }
import ./game { Game }
import ./games { lost_siege, step }
import ./keys {
  KeyNumber, ctrl_y, ctrl_z, enter, escape, game_keys, keys_to_move, left, look_back_one_turn,
  look_back_to_start, play_on, right, space, spare_key, start_as_condiments, start_as_leftovers,
  tab, up,
}
import ./players { Player, player_in }
import ./screens { status }
import ./type_ahead { Backlog, TypeAhead }

with TypeAhead = Backlog.new()

const quit_question = "Quit and lose this game? Press y to quit, or any other key to stay."

// The screen with this in place of its last line, and without any indentation.
fn with_bottom_line(screen: Str, line: Str) -> List<Text> {
  var lines = unindented(screen)
  lines[lines.size - 1] = line
  lines
}

fn unindented(screen: Str) -> List<Text> {
  screen.trim_end().lines().map(line => Text(line.trim()))
}

// Before quitting

test "q quits at once if the game has no move of the player's" {
  var player = Player {}
  start = start_as_condiments
  (holding, undone, replaced) = ("{start}{enter}h", "{start}du", "{start}dn{enter}")
  _ = player.press(each("", "?", start, holding, start_as_leftovers, undone, replaced, "{start}r"))
  _ = player.wait(1s)
  _ = player.press("q")
  expect player.session.has_quit()
}

test "q asks on the bottom line of every page, finished or not, and y quits" {
  var player = player_in(lost_siege(each(1, 8, 12)))
  page = player.press(each("", "r", look_back_one_turn, "n", "?", "n?"))
  expect unindented(player.press("q")) == with_bottom_line(page, quit_question)
  expect not player.session.has_quit()
  _ = player.press("y")
  expect player.session.has_quit()
}

test "q cuts a slam short, and asks" {
  var player = player_in(Game.new())
  expect player.press("dq").contains(each("You slammed the door.", quit_question))
}

// Before playing on

test "playing on from an earlier turn asks first, and counts both sides' turns" {
  (keys, turns) = each((up, "12 turns"), (left, "1 turn"), (tab.repeat(4), "6 turns"))
  var player = player_in(lost_siege())
  page = player.press("r{keys}")
  expect unindented(player.press(each(enter, space)))
    == with_bottom_line(page, "Take back {turns}? Press y to play on, or any other key to stay.")
  expect player.press(each(enter, escape, "q", "l")) == page and player.game() == lost_siege()
}

test "after playing on, Enter returns from now with no question" {
  var player = player_in(lost_siege())
  board = player.press(look_back_to_start + right.repeat(6) + play_on)
  expect board.contains("Your turn.") and player.game() == lost_siege(6)
  expect player.press("r{enter}") == board
}

// Answering

test "any key but y only removes the question, and a threat is shown beside it" {
  var player = player_in(lost_siege(8))
  before = player.pick_up("B4")
  expect player.app().held == square("B4")
  expect status(player.press("q"))[0] == "Careful! They threaten to win on their next turn."
  key = each("d", "q", enter, space, escape, "n", "?", "u", "p", "Y", ctrl_y, ctrl_z, up)
  expect player.press(key) == before and player.game() == lost_siege(8)
  expect player.press("y") == before and not player.session.has_quit()
}

test "y does nothing without a question" {
  var player = player_in(lost_siege(8))
  page = player.press(each("", look_back_one_turn, "n", "?"))
  expect player.press("y") == page and not player.session.has_quit()
}

test "the opponent waits for the answer, and then replies as it would have" {
  var asked = player_in(Game.new()), plain = player_in(Game.new())
  _ = asked.press(keys_to_move("B2", "C2") + "q")
  for _ in 0..5 { expect asked.wait(1s).contains(quit_question) }
  expect asked.game().turns.size == 1
  expect asked.press(each(escape, enter, "d")) == plain.play(step("B2", "C2"))
  expect asked.wait(1s) == plain.wait(1s) and asked.game().turns.size == 2
}

test "a terminal that's too small hides the question, and there q doesn't ask" {
  var player = player_in(lost_siege(8))
  before = player.press(each("", "q"))
  player.session.resize((78, 24))
  _ = player.press("yx")
  player.session.resize((79, 24))
  expect player.press("") == before and not player.session.has_quit()
  player.session.resize((78, 24))
  _ = player.press("q")
  expect player.session.has_quit()
}

type Refusal = KeyNumber where game_keys[it] != "y"

// After the question is turned down with `refusal`, both players press `key`, and may wait.
data Step { refusal: Refusal, key: KeyNumber, waits: Bool }

test "a question that's turned down leaves everything as it was, including the replies" (
  steps: [Step; 6],
) {
  set_time_limit(120s)
  var asked = player_in(lost_siege(3)), plain = player_in(lost_siege(3))
  start = each("", look_back_one_turn)
  expect asked.press(start) == plain.press(start)
  for step in steps {
    // This skips a slam, or removes a question that both were asked.
    screen = plain.press(spare_key)
    expect asked.press(spare_key) == screen
    has_moved = plain.app().has_moved()
    for (asking, would_ask) in [("q", has_moved), (enter, screen.contains(" played: "))] {
      if not would_ask { continue }
      expect asked.press(asking).contains("or any other key to stay.")
      _ = asked.wait(1s)
      expect asked.press(game_keys[step.refusal]) == screen and asked.game() == plain.game()
    }

    expect asked.press(game_keys[step.key]) == plain.press(game_keys[step.key])
    if step.waits { expect asked.wait(1s) == plain.wait(1s) }
  }
}
