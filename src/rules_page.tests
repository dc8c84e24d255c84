// The rules page, and which keys it and the board list.
import ./game { Game }
import ./games { lost_siege }
import ./keys { escape, start_as_condiments }
import ./players { Player, player_in }
import ./screens { status }
import ./type_ahead { Backlog, TypeAhead }

with TypeAhead = Backlog.new()

test "the rules fit the screen, and lead back to where they were opened" {
  var player = Player {}
  before = player.press(each("", start_as_condiments))
  shown = player.press("?")
  expect rules.lines().all(line => shown.contains(line))
  expect player.press(each("?", escape)) == before
}

test "the board's help line and the rules give c and r, and a finished game points to r" {
  var player = player_in(lost_siege())
  expect player.press("").contains(each("c hint", "r look back", "Press r to look back"))
  expect player.press("?").contains(each("c  hint", "r  look back"))
}

test "the rules give p, and the board's help line has no room for it" {
  var player = player_in(Game.new())
  expect status(player.press(""))[4]
    == "arrows Enter Tab  d door  u undo  c hint  r look back  n new  ? rules  q quit"
  expect player.press("?").contains(each("p  play the hint", "Press ? or Esc to go back."))
}
