// What holds of every page: how large a terminal it needs, and that no keys break it.
import ./keys {
  enter, escape, letters, look_back_one_turn, move_next_piece, play_on, start_as_condiments,
  start_as_leftovers, tab,
}
import ./players { Player }
import ./type_ahead { Backlog, TypeAhead }

with TypeAhead = Backlog.new()

test "a small terminal pauses the game, and can still quit" {
  var player = Player {}
  _ = player.press(start_as_condiments)
  player.session.resize(each((78, 24), (80, 23)))
  expect player.press("").contains("at least 79 by 24")
  _ = player.press("dq")
  expect player.game().turns.size == 0 and player.session.has_quit()
}

test "the opponent waits while the terminal is too small, or the menu or the rules are open" {
  var player = Player {}
  _ = player.press(start_as_leftovers)
  page_key = each("", "n", "?")
  if page_key.is_empty() { player.session.resize((78, 24)) }
  _ = player.press(page_key)
  for _ in 0..3 { _ = player.wait(1s) }
  expect player.game().turns.size == 0

  player.session.resize((80, 24))
  _ = player.press(escape)
  _ = player.wait(1s)
  expect player.game().turns.size == 1
}

test "the smallest terminal that's promised shows the whole game" {
  var player = Player { session: ui.Session.new((79, 24)) }
  expect player.press(start_as_condiments).contains(each("THE FRIDGE DOOR SIEGE", "│ 4", "q quit"))
}

test "no keys cut a line short or crash the screen" (seed: u32) {
  set_time_limit(120s)
  var player = Player {}, rng = random.new(seed)
  _ = player.press(start_as_condiments)
  on_the_board: List<Text> =
    [move_next_piece, move_next_piece, enter, escape] + letters("dhjklfucp")
  elsewhere: List<Text> = [
    "?{escape}",
    "na{enter}",
    "r{tab}",
    look_back_one_turn,
    look_back_one_turn + enter,
    look_back_one_turn + play_on,
  ]
  for _ in 0..40 {
    keys = rng.choice(on_the_board + elsewhere) else panic("there are keys")
    _ = player.press(keys)
    expect not player.wait(500ms).replace("thinking…", "").contains("…")
  }
}
