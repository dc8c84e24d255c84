import random
import ./diagrams { board_of, square }
import ./games { after_shuffling, played, step }
import ./position { Victory }

fn slam_of(lines: [Str]) -> Turn {
  Turn { before: Position { board: board_of(lines) }, move: :swing }
}

fn app_at(lines: [Str], player: Army = :condiments) -> App {
  App.new(player, :mild, 1, Game.new(Position { board: board_of(lines) }))
}

test "the score gives each army's pieces, with the player's first" {
  lines = ["...SS|s...."]
  expect score(app_at(lines)) == "Condiments (you) 2 : 1 Leftovers (Mild)"
  expect score(app_at(lines, :leftovers)) == "Leftovers (you) 1 : 2 Condiments (Mild)"
}

test "the door's line says whether it's shut, and whether it can move" {
  position = Position { is_shut: each(true, false), door_just_moved: each(true, false) }
  expect door(position)
    .starts_with(if position.is_shut { "The door is shut" } else { "The door is open" })
  expect door(position).contains("can't") == not position.allows(:swing)
}

test "a slam is reported with what it did" {
  expect last_move(slam_of(["....S|s...."]), :condiments) == "You slammed the door. Nothing budged."
  expect last_move(slam_of(["....M|ss..."]), :leftovers)
    == "They slammed the door. It shoved 2 pieces."
  expect last_move(slam_of(["M....|....s"]), :leftovers)
    == "They slammed the door. Your dumpling fell off its shelf!"
  expect last_move(slam_of(["M....|....s", ".S...|...t.", "T....|....m"]), :condiments)
    == "You slammed the door. Off the shelves: 1 of yours and 2 of theirs!"
}

test "a step and a crossing are reported by their squares" {
  before = Position { board: board_of(["....T|....."]), is_shut: true }
  walk = Turn { before, move: step("A1", "B1") }
  expect last_move(walk, :condiments) == "You moved the ketchup from A1 to B1."
  expect last_move(Turn { before, move: step("A1", "a1") }, :leftovers)
    == "They crossed with the ketchup from A1 to a1."
  expect last_move(Turn { before, move: :swing }, :leftovers) == "They opened the door."
}

test "the prompt names the goal, then what to do with a piece, then why that was refused" {
  var app = App.new(:leftovers, :mild, 1, Game.new(Position { turn: :leftovers }))
  expect prompt(app) == Prompt { text: "Your turn. Get a piece to the butter on E2." }
  app.select()
  expect prompt(app) == Prompt { text: "Choose a dot, or press Esc to put it back." }
  app.point_at(square("B2"))
  app.select()
  expect prompt(app)
    == Prompt { text: "Pieces can cross only while the door is shut.", tone: :notice }
}

test "the player is warned of a step or a slam that would win" {
  expect prompt(app_at(["....S|.....", each(".s...|.....", ".m...|...t.")])).text
    .starts_with("Careful!")
  expect prompt(app_at(["....S|.....", "..s..|....."])).text
    == "Your turn. Get a piece to the butter on e2."
}

test "the player is warned of a slam just after the opponent has opened the door" {
  // The soup flask would shove the dumpling onto the dish, and nothing else wins.
  board = board_of(["....S|.....", "..s..|..t.."])
  var game = Game.new(Position { board, turn: :leftovers, is_shut: true })
  expect game.play(:swing)
  expect prompt(App.new(:condiments, :mild, 1, game))
    == Prompt { text: "Careful! They threaten to win on their next turn.", tone: :threat }
}

test "the verdict is from the player's side" {
  lines = ["....s|.....", ".....|....S"]
  expect prompt(app_at(lines)) == Prompt { text: "You win! The butter is yours.", tone: :good }
  expect prompt(app_at(lines, :leftovers))
    == Prompt { text: "You lose. They have your butter.", tone: :bad }
}

test "each ending is explained to the winner and to the loser" {
  (victory, to_winner, to_loser) = each(
    (Victory.butter, "The butter is yours.", "They have your butter."),
    (:last_standing, "Their last piece is on the floor.", "Your last piece is on the floor."),
    (:boxed_in, "They have no move left.", "You have no move left."),
  )
  winner = each(Army.all)
  outcome: Outcome = :won(winner, victory)
  expect verdict(outcome, winner) == Prompt { text: "You win! {to_winner}", tone: :good }
  expect verdict(outcome, winner.other()) == Prompt { text: "You lose. {to_loser}", tone: :bad }
}

test "each draw is explained" {
  player = each(Army.all)
  expect verdict(:drawn(:both_dishes), player)
    == Prompt { text: "A draw. That slam took both dishes." }
  expect verdict(:drawn(:repetition), player)
    == Prompt { text: "A draw. This position has come up three times." }
}

test "the square under the cursor is described" {
  var app = app_at([".....|s....", "...M.|....."])
  expect under_cursor(app) == "B2: Your mustard, height 2. It moves one step diagonally."
  app.point_at(square("e2"))
  expect under_cursor(app) == "e2: Their butter dish."
  app.point_at(square("e3"))
  expect under_cursor(app) == "e3: Empty, facing E3."
}

test "the square under the cursor is described from the leftovers' side too" {
  var app = app_at([".....|...t.", "...M.|.s..."], :leftovers)
  (name, description) = each(
    ("b2", "Your dumpling, height 1. It moves one step in any direction."),
    ("d1", "Your soup flask, height 3. It moves one step up, down or sideways."),
    ("B2", "Their mustard, height 2. It moves one step diagonally."),
    ("e2", "Your butter dish."),
    ("E2", "Their butter dish."),
  )
  app.point_at(square(name))
  expect under_cursor(app) == "{name}: {description}"
}

test "a hint names a swing by what it would do" {
  (open, shut) = (Position {}, Position { is_shut: true })
  win = Advice.win(Win { turns: 2, move: :swing })
  (advice, position, words) = each(
    (win, open, "You can win in 2: shut the door."),
    (win, shut, "You can win in 2: open the door."),
    (Advice.safe(:swing), open, "Try shutting the door."),
    (Advice.safe(:swing), shut, "Try opening the door."),
    (Advice.hold_out(:swing), open, "No move is safe. Shutting the door holds out longest."),
    (Advice.hold_out(:swing), shut, "No move is safe. Opening the door holds out longest."),
  )
  expect hint(advice, Game.new(position)) == "{words} Press p to play it."
}

test "a fridge square stays in lowercase at the start of a sentence" {
  expect hint(:hold_out(step("b1", "a1")), Game.new(Position { turn: :leftovers }))
    == "No move is safe. b1 to a1 holds out longest. Press p to play it."
}

test "a hint says that a slam draws if it takes both dishes, and not if it takes one" {
  (shelf, words) = each((".Ms..|..tS.", " It draws the game."), (".M...|..tS.", ""))
  game = Game.new(Position { board: board_of(["....S|s....", shelf]) })
  expect hint(:safe(:swing), game) == "Try shutting the door.{words} Press p to play it."
}

test "whatever move a hint names, it says that it draws just if playing it is then called a draw" (
  seed: u64,
) {
  var rng = random.new(seed)
  game = after_shuffling(board_of(["....S|s....", ".Ms..|..tS."]), edit rng)
  for move in game.position.moves() {
    app = App.new(game.position.turn, :mild, 1, played(game, move))
    expect hint(:safe(move), game).contains("draw") == prompt(app).text.starts_with("A draw.")
  }
}

test "a slip names a safe swing by what it would have done" {
  expect remark(:slip(1, :swing), Position {})
    == "A slip. They can then win in 1. Safe was shutting the door."
  expect remark(:slip(3, :swing), Position { is_shut: true })
    == "A slip. They can then win in 3. Safe was opening the door."
}

test "each remark has its words" {
  (start, move) = (Position {}, step("B2", "C3"))
  expect remark(:missed_win(Win { turns: 2, move }), start)
    == "A missed win. You could win in 2: B2 to C3."
  expect remark(:slip(2, move), start) == "A slip. They can then win in 2. Safe was B2 to C3."
  expect remark(:slip(0, move), start) == "A slip. It loses at once. Safe was B2 to C3."
  expect remark(:nothing_safe, start) == "No move was safe."
  expect remark(:their_win(Win { turns: 1, move: :swing }), start)
    == "They can win in 1: shut the door."
}
