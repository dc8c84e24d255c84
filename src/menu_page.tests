// Choosing in the menu, and starting or resuming a game from it.
import ./keys {
  down, enter, escape, keys_to_move, left, right, start_as_condiments, start_as_leftovers, up,
}
import ./players { Player }
import ./type_ahead { Backlog, TypeAhead }

with TypeAhead = Backlog.new()

test "the menu chooses the army and the opponent" {
  var player = Player {}
  expect player.press("").contains(each("[Condiments]", "[Mild]", "ketchup"))
  expect player.press("aoo").contains(each("[Leftovers]", "[Fiery]", "soup flask"))
  expect player.press("{up}{enter}").contains("Leftovers (you) 7 : 7 Condiments (Tangy)")
}

test "the menu's arrows go around, Space starts, and later choices wait for the next game" {
  var player = Player {}
  expect player.press(left).contains("[Leftovers]")
  expect player.press(right).contains("[Condiments]")
  expect player.press(up).contains("[Fiery]")
  expect player.press(down).contains("[Mild]")

  title = "Condiments (you) 7 : 7 Leftovers (Mild)"
  expect player.press(" ").contains(title)
  expect player.press("nao{escape}").contains(title)
  expect player.press("n").contains(each("[Leftovers]", "[Tangy]"))
}

test "the opponent opens if the player has the leftovers" {
  var player = Player {}
  _ = player.press(start_as_leftovers)
  _ = player.wait(1s)
  expect player.game().turns.size == 1
}

test "new games don't all begin the same way" {
  var player = Player {}, openings = Set<Text>()
  _ = player.press(start_as_leftovers)
  for _ in 0..6 {
    openings.add(player.wait(1s))
    _ = player.press("n{enter}")
  }

  expect openings.size > 1
}

test "a game can be resumed from the menu, or replaced" {
  var player = Player {}
  during = player.press(start_as_condiments + keys_to_move("B2", "A2"))
  expect player.press("n").contains("Esc back to your game")
  expect player.press(escape) == during
  _ = player.press("n{enter}")
  expect player.game().turns.size == 0
}
