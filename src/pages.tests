import ./type_ahead { Backlog, TypeAhead }

with TypeAhead = Backlog.new()

type Player { pages: Pages = Pages.new(1), session: ui.Session = ui.Session.new((80, 24)) }

// Returns the text on the screen after these keys are typed.
fn Player.press(edit self, keys: Str) -> Text {
  @session.send_keys(keys, uses_alt: false)
  frame = @session.render((edit provider) => with ui.View = edit provider { show(edit @pages) })
  TypeAhead.thaw([])  // The frame has been drawn, and no keys were waiting.
  frame.text()
}

fn Player.wait(edit self, time: Duration) -> Text {
  @session.advance(time)
  @press("")
}

test "the menu chooses the army and the opponent" {
  var player = Player {}
  expect player.press("").contains(each("[Condiments]", "[Mild]", "ketchup"))
  expect player.press("aoo").contains(each("[Leftovers]", "[Fiery]", "soup flask"))
  expect player.press("\x1b[A\r").contains("Leftovers (you) 7 : 7 Condiments (Tangy)")
}

test "the opponent opens if the player has the leftovers" {
  var player = Player {}
  _ = player.press("a\r")
  _ = player.wait(1s)
  expect player.pages.current?.game.turns.size == 1
}

test "the rules fit the screen, and lead back to where they were opened" {
  var player = Player {}
  before = player.press(each("", "\r"))
  shown = player.press("?")
  expect rules.lines().all(line => shown.contains(line))
  expect player.press(each("?", "\x1b")) == before
}

test "a game can be resumed from the menu, or replaced" {
  var player = Player {}
  during = player.press("\r\rl\r")
  expect player.press("n").contains("Esc back to your game")
  expect player.press("\x1b") == during
  _ = player.press("n\r")
  expect player.pages.current?.game.turns.size == 0
}

test "a small terminal pauses the game, and can still quit" {
  var player = Player {}
  _ = player.press("\r")
  player.session.resize(each((78, 24), (80, 23)))
  expect player.press("").contains("at least 79 by 24")
  _ = player.press("dq")
  expect player.pages.current?.game.turns.size == 0 and player.session.has_quit()
}

test "the opponent waits while the terminal is too small, or the menu or the rules are open" {
  var player = Player {}
  _ = player.press("a\r")
  page_key = each("", "n", "?")
  if page_key.is_empty() { player.session.resize((78, 24)) }
  _ = player.press(page_key)
  for _ in 0..3 { _ = player.wait(1s) }
  expect player.pages.current?.game.turns.size == 0

  player.session.resize((80, 24))
  _ = player.press("\x1b")
  _ = player.wait(1s)
  expect player.pages.current?.game.turns.size == 1
}

test "the smallest terminal that's promised shows the whole game" {
  var player = Player { session: ui.Session.new((79, 24)) }
  expect player.press("\r").contains(each("THE FRIDGE DOOR SIEGE", "│ 4", "q quit"))
}

test "a key that leaves the game cuts a slam short too" {
  var player = Player {}
  _ = player.press("\rd")
  expect player.pages.current?.slam_frame is not none
  expect player.press(each("n", "?")).contains("Esc")
  expect player.press("\x1b").contains("You slammed the door.")
}

test "new games don't all begin the same way" {
  var player = Player {}, openings = Set<Text>()
  _ = player.press("a\r")
  for _ in 0..6 {
    openings.add(player.wait(1s))
    _ = player.press("n\r")
  }

  expect openings.size > 1
}

test "no keys cut a line short or crash the screen" (seed: u32) {
  var player = Player {}, rng = random.new(seed)
  _ = player.press("\r")
  for _ in 0..40 {
    keys = rng.choice([
      "\t\r\t\r", "\t\r\t\r", "d", "h", "j", "k", "l", "f", "\r", "u", "?\x1b", "na\r", "\x1b",
    ]) else panic("there are keys")
    _ = player.press(keys)
    expect not player.wait(500ms).replace("thinking…", "").contains("…")
  }
}
