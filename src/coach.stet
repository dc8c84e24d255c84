// What the coach advises, and what it says of a turn that has been played. It goes only by the game
// so far, and not by the level or by luck.
import ./board { Army }
import ./forecast { Turns, can_win, horizon }
import ./game { Game }
import ./opponent
import ./position { Move }

// The opponent's search chooses among the safe moves, this deep and in about a quarter of a second.
const depth_of_choice = 5
const positions_for_choice = 250_000

// `turns` counts the move itself.
pub data Win { turns: Turns, move: Move }

pub type Advice = win(Win) | safe(Move) | hold_out(Move)

pub fn Advice.move(self) -> Move {
  match self {
    :win(win) => win.move
    :safe(move) | :hold_out(move) => move
  }
}

// For the side to move.
pub fn advice(game: Game) -> Advice {
  proved require game.outcome() is none

  if quickest_win(game) is some(win) { return :win(win) }
  var safe = List<Move>(), longest: (Turns, Move)? = none
  for move in game.position.moves() {
    if turns_to_lose(game, move) is some(turns) {
      if longest is not some((most, _)) or turns > most { longest = (turns, move) }
    } else {
      safe.push(move)
    }
  }

  if opponent.best_of(game, safe, depth_of_choice, positions_for_choice) is some(move) {
    return :safe(move)
  }

  (_, move) = longest else panic("an unfinished game has a move")
  :hold_out(move)
}

// A slip that `loses_in` 0 loses at once.
pub type Remark =
  | missed_win(Win)
  | slip(loses_in: Turns, safe: Move)
  | nothing_safe
  | their_win(Win)

// What there is to tell `player` about playing this move next, on either side's turn. The advice is
// only worked out for an unsafe move, so that passing over many sound turns is quick.
pub fn remark(game: Game, move: Move, player: Army) -> Remark? {
  proved require game.outcome() is none and game.position.allows(move)

  if game.position.turn != player { return :their_win(try quickest_win(game)) }
  if quickest_win(game) is some(win) and not can_win(game.after(move), player, horizon - 1) {
    return :missed_win(win)
  }

  loses_in = try turns_to_lose(game, move)
  better = advice(game)
  if better is :hold_out(_) { :nothing_safe } else { :slip(loses_in, better.move()) }
}

// For the side to move.
fn quickest_win(game: Game) -> Win? {
  proved require game.outcome() is none

  for turns in 1..=horizon {
    for move in game.position.moves() {
      if can_win(game.after(move), game.position.turn, turns - 1) { return Win { turns, move } }
    }
  }

  none
}

// How many turns the other side needs to win after this move, which is 0 if the move loses at once.
// Returns none for a safe move.
fn turns_to_lose(game: Game, move: Move) -> Turns? {
  proved require game.outcome() is none and game.position.allows(move)

  next = game.after(move)
  for turns in 0..=horizon {
    if can_win(next, next.position.turn, turns) { return turns }
  }

  none
}
