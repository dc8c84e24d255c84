// What the coach advises, and what it says of a turn that has been played. It goes only by the game
// so far, and not by the level or by luck.
import ./board { Army }
import ./forecast { Turns, can_win, horizon, is_forced, is_forced_after }
import ./game { Game, Turn }
import ./opponent
import ./position { Move }

// The opponent's search chooses among the safe moves, this deep and in about a quarter of a second.
const depth_of_choice = 5
const positions_for_choice = 250_000

// `turns` counts the move itself.
pub data Win { turns: Turns, move: Move }

pub type Advice = win(Win) | safe(Move) | hold_out(Move)

pub fn Advice.move(self) -> Move {
  match self {
    :win(win) => win.move
    :safe(move) | :hold_out(move) => move
  }
}

// The claims below say 3 and not `horizon`, since that's the rule that the horizon has to meet.
spec fn has_a_win(game: Game, within: Int) -> Bool {
  any turns in 1..=within {
    is_forced(game.turns, game.position, game.position.turn, turns)
  }
}

spec fn is_quickest(game: Game, win: Win) -> Bool {
  1 <= win.turns <= 3
    and is_forced_after(game, win.move, game.position.turn, win.turns - 1)
    and not has_a_win(game, win.turns - 1)
}

// Whether the other side needs at least this many turns to win after the move.
spec fn holds_out(game: Game, move: Move, turns: Int) -> Bool {
  game.position.allows(move) and every fewer in 0..turns {
    not is_forced_after(game, move, game.position.turn.other(), fewer)
  }
}

spec fn is_safe(game: Game, move: Move) -> Bool { holds_out(game, move, 3 + 1) }

spec fn has_a_safe_move(game: Game) -> Bool {
  any move: Move { is_safe(game, move) }
}

spec fn loses_in(game: Game, move: Move, turns: Int) -> Bool {
  holds_out(game, move, turns) and is_forced_after(game, move, game.position.turn.other(), turns)
}

// For the side to move.
pub fn advice(game: Game) -> Advice {
  proved require game.outcome() is none
  claim match result {
    :win(win) => is_quickest(game, win)
    :safe(move) => not has_a_win(game, 3) and is_safe(game, move)
    :hold_out(move) => not has_a_win(game, 3) and not has_a_safe_move(game) and every other: Move {
      every turns in 0..=3 {
        if holds_out(game, other, turns) { holds_out(game, move, turns) }
      }
    }
  }

  claim if quickest_win(game) is some(win) { result == :win(win) }

  // Whoever follows the advice is never refused, and never walks into a loss that could be avoided.
  claim game.position.allows(result.move())
  claim is_safe(game, result.move()) == (result is not :hold_out(_))

  if quickest_win(game) is some(win) {
    proof a_winning_move_is_safe(game, win)
    return :win(win)
  }

  var safe = List<Move>(), longest: (Turns, Move)? = none
  moves = game.position.moves()
  for at, move in moves {
    invariant if longest is some((most, best)) { loses_in(game, best, most) }
    invariant every tried in moves[..at] {
      safe.has(tried) or longest is some((most, _)) and not holds_out(game, tried, most + 1)
    }

    if turns_to_lose(game, move) is some(turns) {
      if longest is not some((most, _)) or turns > most { longest = (turns, move) }
    } else {
      safe.push(move)
    }
  }

  if opponent.best_of(game, safe, depth_of_choice, positions_for_choice) is some(move) {
    return :safe(move)
  }

  (_, move) = longest else panic("an unfinished game has a move")
  :hold_out(move)
}

proof fn a_winning_move_is_safe(game: Game, win: Win) {
  require is_quickest(game, win)
  claim is_safe(game, win.move)

  past = game.turns + [Turn { before: game.position, move: win.move }]
  prove every turns in 0..=3 {
    not is_forced_after(game, win.move, game.position.turn.other(), turns)
  } by {
    forecast.only_one_side_can_win(past, game.position.after(win.move), turns, win.turns - 1)
  }
}

// A slip that `loses_in` 0 loses at once.
pub type Remark =
  | missed_win(Win)
  | slip(loses_in: Turns, safe: Move)
  | nothing_safe
  | their_win(Win)

// What there is to tell `player` about playing this move next, on either side's turn. The advice is
// only worked out for an unsafe move, so that passing over many sound turns is quick.
pub fn remark(game: Game, move: Move, player: Army) -> Remark? {
  proved require game.outcome() is none and game.position.allows(move)
  spec is_missed = has_a_win(game, 3) and not is_forced_after(game, move, player, 3 - 1)
  claim if game.position.turn == player {
    match result {
      some(:missed_win(win)) => is_missed and is_quickest(game, win) and quickest_win(game) == win
      some(:slip(turns, safe)) => not is_missed
        and loses_in(game, move, turns)
        and is_safe(game, safe)
        and safe == advice(game).move()
      some(:nothing_safe) => not is_missed and not has_a_safe_move(game)
      some(:their_win(_)) => false
      none => not is_missed and is_safe(game, move)
    }
  } else if has_a_win(game, 3) {
    result is some(:their_win(win)) and is_quickest(game, win)
  } else {
    result is none
  }

  if game.position.turn != player { return :their_win(try quickest_win(game)) }
  if quickest_win(game) is some(win) and not can_win(game.after(move), player, horizon - 1) {
    return :missed_win(win)
  }

  turns_left = try turns_to_lose(game, move)
  better = advice(game)
  if better is :hold_out(_) { :nothing_safe } else { :slip(turns_left, better.move()) }
}

// For the side to move.
fn quickest_win(game: Game) -> Win? {
  proved require game.outcome() is none
  claim if result is some(win) { is_quickest(game, win) } else { not has_a_win(game, 3) }
  claim (result is none) == not has_a_win(game, 3)

  moves = game.position.moves()
  for turns in 1..horizon + 1 {
    invariant not has_a_win(game, turns - 1)

    for at, move in moves {
      invariant every tried in moves[..at] {
        not is_forced_after(game, tried, game.position.turn, turns - 1)
      }

      if can_win(game.after(move), game.position.turn, turns - 1) { return Win { turns, move } }
    }
  }

  none
}

// How many turns the other side needs to win after this move, which is 0 if the move loses at once.
// Returns none for a safe move.
fn turns_to_lose(game: Game, move: Move) -> Turns? {
  proved require game.outcome() is none and game.position.allows(move)
  claim if result is some(turns) { loses_in(game, move, turns) } else { is_safe(game, move) }

  next = game.after(move)
  for turns in 0..horizon + 1 {
    invariant holds_out(game, move, turns)

    if can_win(next, next.position.turn, turns) { return turns }
  }

  none
}
