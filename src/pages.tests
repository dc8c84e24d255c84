import ./game { Game }
import ./games { lost_siege }
import ./keys {
  down, enter, escape, keys_to_move, left, letters, look_back_one_turn, move_next_piece, play_on,
  right, start_as_condiments, start_as_leftovers, tab, up,
}
import ./players { Player, player_in }
import ./screens { status }
import ./type_ahead { Backlog, TypeAhead }

with TypeAhead = Backlog.new()

pub fn pages_showing(app: App) -> Pages {
  var pages = Pages.new(1)
  pages.start_game(app)
  pages
}

test "the menu chooses the army and the opponent" {
  var player = Player {}
  expect player.press("").contains(each("[Condiments]", "[Mild]", "ketchup"))
  expect player.press("aoo").contains(each("[Leftovers]", "[Fiery]", "soup flask"))
  expect player.press("{up}{enter}").contains("Leftovers (you) 7 : 7 Condiments (Tangy)")
}

test "the opponent opens if the player has the leftovers" {
  var player = Player {}
  _ = player.press(start_as_leftovers)
  _ = player.wait(1s)
  expect player.game().turns.size == 1
}

test "the rules fit the screen, and lead back to where they were opened" {
  var player = Player {}
  before = player.press(each("", start_as_condiments))
  shown = player.press("?")
  expect rules_page.rules.lines().all(line => shown.contains(line))
  expect player.press(each("?", escape)) == before
}

test "a game can be resumed from the menu, or replaced" {
  var player = Player {}
  during = player.press(start_as_condiments + keys_to_move("B2", "A2"))
  expect player.press("n").contains("Esc back to your game")
  expect player.press(escape) == during
  _ = player.press("n{enter}")
  expect player.game().turns.size == 0
}

test "a small terminal pauses the game, and can still quit" {
  var player = Player {}
  _ = player.press(start_as_condiments)
  player.session.resize(each((78, 24), (80, 23)))
  expect player.press("").contains("at least 79 by 24")
  _ = player.press("dq")
  expect player.game().turns.size == 0 and player.session.has_quit()
}

test "the opponent waits while the terminal is too small, or the menu or the rules are open" {
  var player = Player {}
  _ = player.press(start_as_leftovers)
  page_key = each("", "n", "?")
  if page_key.is_empty() { player.session.resize((78, 24)) }
  _ = player.press(page_key)
  for _ in 0..3 { _ = player.wait(1s) }
  expect player.game().turns.size == 0

  player.session.resize((80, 24))
  _ = player.press(escape)
  _ = player.wait(1s)
  expect player.game().turns.size == 1
}

test "the smallest terminal that's promised shows the whole game" {
  var player = Player { session: ui.Session.new((79, 24)) }
  expect player.press(start_as_condiments).contains(each("THE FRIDGE DOOR SIEGE", "│ 4", "q quit"))
}

test "new games don't all begin the same way" {
  var player = Player {}, openings = Set<Text>()
  _ = player.press(start_as_leftovers)
  for _ in 0..6 {
    openings.add(player.wait(1s))
    _ = player.press("n{enter}")
  }

  expect openings.size > 1
}

test "no keys cut a line short or crash the screen" (seed: u32) {
  set_time_limit(120s)
  var player = Player {}, rng = random.new(seed)
  _ = player.press(start_as_condiments)
  on_the_board: List<Text> =
    [move_next_piece, move_next_piece, enter, escape] + letters("dhjklfucp")
  elsewhere: List<Text> = [
    "?{escape}",
    "na{enter}",
    "r{tab}",
    look_back_one_turn,
    look_back_one_turn + enter,
    look_back_one_turn + play_on,
  ]
  for _ in 0..40 {
    keys = rng.choice(on_the_board + elsewhere) else panic("there are keys")
    _ = player.press(keys)
    expect not player.wait(500ms).replace("thinking…", "").contains("…")
  }
}

test "the board's help line and the rules give c and r, and a finished game points to r" {
  var player = player_in(lost_siege())
  expect player.press("").contains(each("c hint", "r look back", "Press r to look back"))
  expect player.press("?").contains(each("c  hint", "r  look back"))
}

test "the rules give p, and the board's help line has no room for it" {
  var player = player_in(Game.new())
  expect status(player.press(""))[4]
    == "arrows Enter Tab  d door  u undo  c hint  r look back  n new  ? rules  q quit"
  expect player.press("?").contains(each("p  play the hint", "Press ? or Esc to go back."))
}

test "the menu's arrows go around, Space starts, and later choices wait for the next game" {
  var player = Player {}
  expect player.press(left).contains("[Leftovers]")
  expect player.press(right).contains("[Condiments]")
  expect player.press(up).contains("[Fiery]")
  expect player.press(down).contains("[Mild]")

  title = "Condiments (you) 7 : 7 Leftovers (Mild)"
  expect player.press(" ").contains(title)
  expect player.press("nao{escape}").contains(title)
  expect player.press("n").contains(each("[Leftovers]", "[Tangy]"))
}
