// The lines of text around the board. Each fits in a row as wide as the board.
import ./app { App }
import ./board { Army, Piece, Rank }
import ./coach { Advice, Remark, Win }
import ./game { Game, Turn, is_repeat }
import ./look_back { LookBack }
import ./position { Move, Outcome, Position }
import ./shove

pub table pattern_name(rank: Rank) -> Str {
  :short  => "one step in any direction"
  :medium => "one step diagonally"
  :tall   => "one step up, down or sideways"
}

pub fn score(app: App) -> Text {
  ours = app.game.position.board.count(app.player)
  theirs = app.game.position.board.count(app.player.other())
  "{app.player.title} (you) {ours} : {theirs} {app.player.other().title} ({app.level.title})"
}

table door_state(is_shut: Bool, just_moved: Bool) -> Str {
  false | false => "The door is open. Shutting it makes facing pieces shove."
  false | true  => "The door is open, and can't be shut this turn."
  true  | false => "The door is shut (drawn unfolded). Pieces can cross, or it can be opened."
  true  | true  => "The door is shut (drawn unfolded). Pieces can cross. It can't open this turn."
}

pub fn door(position: Position) -> Str { door_state(position.is_shut, position.door_just_moved) }

pub fn last_move(turn: Turn, player: Army) -> Text {
  who = if turn.before.turn == player { "You" } else { "They" }
  match turn.move {
    :swing if turn.before.is_shut => "{who} opened the door."
    :swing => "{who} slammed the door. {damage(turn.before, player)}"
    :step(from, to) => {
      piece = turn.before.board.at(from) else panic("a step has a piece")
      verb = if from.half == to.half { "moved" } else { "crossed with" }
      "{who} {verb} the {piece.name()} from {from.name()} to {to.name()}."
    }
  }
}

fn damage(before: Position, player: Army) -> Text {
  shoves = shove.shoves(before.board)
  if shoves.is_empty() { return "Nothing budged." }
  fallen = shoves.filter(each_shove => each_shove.to is none).map(each_shove => each_shove.piece)
  ours = fallen.count(piece => piece.army == player)
  match fallen {
    [] => "It shoved {shoves.size.with_noun("piece", "pieces")}."
    [piece] => "{owned_name(piece, player)} fell off its shelf!"
    else => "Off the shelves: {ours} of yours and {fallen.size - ours} of theirs!"
  }
}

fn owned_name(piece: Piece, player: Army) -> Text {
  "{if piece.army == player { "Your" } else { "Their" }} {piece.name()}"
}

// Where a move's name comes in its sentence.
type Place = after_colon | middle | start

table swing_name(place: Place, is_shut: Bool) -> Str {
  :after_colon | false => "shut the door"
  :after_colon | true  => "open the door"
  :middle      | false => "shutting the door"
  :middle      | true  => "opening the door"
  :start       | false => "Shutting the door"
  :start       | true  => "Opening the door"
}

// A square keeps its case even at the start of a sentence, since b1 isn't B1.
fn move_name(move: Move, before: Position, place: Place) -> Text {
  match move {
    :swing => swing_name(place, before.is_shut)
    :step(from, to) => "{from.name()} to {to.name()}"
  }
}

fn how_to_win(win: Win, position: Position) -> Text {
  "win in {win.turns}: {move_name(win.move, position, :after_colon)}."
}

pub fn hint(advice: Advice, game: Game) -> Text {
  proved require game.outcome() is none and game.position.allows(advice.move())
  claim result.ends_with(" It draws the game. Press p to play it.") == draws(game, advice.move())

  position = game.position
  suggestion = match advice {
    :win(win) => "You can {how_to_win(win, position)}"
    :safe(move) => "Try {move_name(move, position, :middle)}."
    :hold_out(move) => "No move is safe. {move_name(move, position, :start)} holds out longest."
  }

  // The claim needs to know that a suggestion never ends with "It draws the game." by itself. Its
  // last word is enough to show that, and is much quicker to prove than the whole sentence.
  prove not suggestion.ends_with("game.")

  if game.after(advice.move()).outcome() is some(:drawn(_)) {
    "{suggestion} It draws the game. Press p to play it."
  } else {
    "{suggestion} Press p to play it."
  }
}

// Whether the move takes both dishes, or else ends nothing but brings a position up a third time.
spec fn draws(game: Game, move: Move) -> Bool {
  next = game.position.after(move)
  next.has_butter(:condiments) and next.has_butter(:leftovers)
    or next.outcome() is none and game.turns.count(turn => is_repeat(turn.before, next)) >= 2
}

fn remark(noted: Remark, position: Position) -> Text {
  match noted {
    :missed_win(win) => "A missed win. You could {how_to_win(win, position)}"
    :slip(turns, safe) => {
      cost = if turns == 0 { Text("It loses at once.") } else { "They can then win in {turns}." }
      "A slip. {cost} Safe was {move_name(safe, position, :middle)}."
    }
    :nothing_safe => "No move was safe."
    :their_win(win) => "They can {how_to_win(win, position)}"
  }
}

// A `notice` answers a command, as a refusal does, and `threat` is the warning of a threat.
pub type Tone = calm | notice | threat | good | bad
pub data Prompt { text: Text, tone: Tone = :calm }

// What the player most needs to know now.
pub fn prompt(app: App) -> Prompt {
  // Unless a command has just been refused, the player is told the result.
  claim if app.notice.is_empty() and app.game.outcome() is some(outcome) {
    result == verdict(outcome, app.player)
  }

  // Nothing hides a threat, and there are no false alarms.
  claim if app.is_players_turn() and app.game.position.is_threatened() {
    result.text.starts_with("Careful! They threaten to win")
  }

  claim if app.notice.is_empty() and app.is_players_turn() {
    result.text.starts_with("Careful!") == app.game.position.is_threatened()
  }

  // Nobody is told that a game is over while it's still going on.
  claim if app.notice.is_empty() and app.game.outcome() is none {
    not result.text.starts_with("You win")
      and not result.text.starts_with("You lose")
      and not result.text.starts_with("A draw")
  }

  if app.is_players_turn() and app.game.position.is_threatened() { return threat_warning() }
  if not app.notice.is_empty() { return Prompt { text: app.notice, tone: :notice } }
  if app.game.outcome() is some(outcome) { return verdict(outcome, app.player) }
  if app.is_opponents_turn() {
    return Prompt { text: "The {app.player.other().title} are thinking…" }
  }

  if app.held is not none {
    return Prompt { text: "Choose a dot, or press Esc to put it back." }
  }

  Prompt { text: "Your turn. Get a piece to the butter on {app.player.other().dish().name()}." }
}

fn threat_warning() -> Prompt {
  Prompt { text: "Careful! They threaten to win on their next turn.", tone: :threat }
}

fn verdict(outcome: Outcome, player: Army) -> Prompt {
  claim match outcome {
    :won(winner, _) if winner == player => result.text.starts_with("You win!")
    :won(_, _) => result.text.starts_with("You lose.")
    :drawn(_) => result.text.starts_with("A draw.")
  }

  match outcome {
    :won(winner, victory) if winner == player => Prompt {
      text: match victory {
        :butter => "You win! The butter is yours."
        :last_standing => "You win! Their last piece is on the floor."
        :boxed_in => "You win! They have no move left."
      },
      tone: :good,
    }
    :won(_, :butter) => Prompt { text: "You lose. They have your butter.", tone: :bad }
    :won(_, :last_standing) => Prompt {
      text: "You lose. Your last piece is on the floor.",
      tone: :bad,
    }
    :won(_, :boxed_in) => Prompt { text: "You lose. You have no move left.", tone: :bad }
    :drawn(:both_dishes) => Prompt { text: "A draw. That slam took both dishes." }
    :drawn(:repetition) => Prompt { text: "A draw. This position has come up three times." }
  }
}

pub fn under_cursor(app: App) -> Text {
  at = app.cursor
  piece = app.game.position.board.at(at) else {
    if not at.is_dish() { return "{at.name()}: Empty, facing {at.facing().name()}." }
    return "{at.name()}: {if at == app.player.dish() { "Your" } else { "Their" }} butter dish."
  }

  name = owned_name(piece, app.player)
  "{at.name()}: {name}, height {piece.rank.height}. It moves {pattern_name(piece.rank)}."
}

// Where a look-back is, and the move that was played from there.
pub fn heading(look_back: LookBack) -> Text {
  turn = look_back.next_turn() else return "Now"
  who = if turn.before.turn == look_back.player { "You" } else { "They" }
  move = move_name(turn.move, turn.before, :after_colon)
  "Turn {look_back.played + 1} of {look_back.game.turns.size}   {who} played: {move}."
}

// The coach's remark on an earlier turn, or else the present's result or warning.
pub fn comment(look_back: LookBack) -> Prompt {
  if look_back.next_turn() is some(turn) {
    return Prompt { text: look_back.remark.map(noted => remark(noted, turn.before)) else "" }
  }

  if look_back.game.outcome() is some(outcome) { return verdict(outcome, look_back.player) }
  now = look_back.game.position
  if now.turn == look_back.player and now.is_threatened() {
    threat_warning()
  } else {
    Prompt { text: "" }
  }
}
