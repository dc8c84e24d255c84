// Whether a side can force a win. Each line is played out in a Game, so it ends where a real game
// would. Unlike the opponent's search, this has no budget and makes no guesses.
import ./board { Army, Square }
import ./game { Game, Turn, is_repeat }
import ./position { Move, Position }

// How many of the winner's turns the coach looks ahead.
pub const horizon = 3

pub type Turns = Int where 0 <= it <= horizon

// Whether `army` can force a win, taking at most this many more turns, whoever is to move.
pub spec fn is_forced(past: [Turn], now: Position, army: Army, turns: Int) -> Bool {
  decreases (max(turns, 0), if now.turn == army { 0 } else { 1 })

  if now.outcome() is some(outcome) { return outcome is :won(winner, _) and winner == army }
  if past.count(turn => is_repeat(turn.before, now)) >= 2 { return false }
  if now.turn == army {
    turns > 0 and any move: Move {
      now.allows(move)
        and is_forced(past + [Turn { before: now, move }], now.after(move), army, turns - 1)
    }
  } else {
    every move: Move {
      if now.allows(move) {
        is_forced(past + [Turn { before: now, move }], now.after(move), army, turns)
      }
    }
  }
}

// Whether the move is allowed, and `army` can force a win in this many turns after it.
pub spec fn is_forced_after(game: Game, move: Move, army: Army, turns: Int) -> Bool {
  now = game.position
  now.allows(move)
    and is_forced(game.turns + [Turn { before: now, move }], now.after(move), army, turns)
}

pub proof fn only_one_side_can_win(past: [Turn], now: Position, ours: Size, theirs: Size) {
  claim not (is_forced(past, now, now.turn, ours)
    and is_forced(past, now, now.turn.other(), theirs))
  decreases ours + theirs

  if ours == 0 { return }
  prove every move: Move {
    if now.allows(move) {
      later = past + [Turn { before: now, move }]
      not (is_forced(later, now.after(move), now.turn, ours - 1)
        and is_forced(later, now.after(move), now.turn.other(), theirs))
    }
  } by {
    only_one_side_can_win(past + [Turn { before: now, move }], now.after(move), theirs, ours - 1)
  }
}

pub fn can_win(game: Game, army: Army, turns: Turns) -> Bool {
  claim result == is_forced(game.turns, game.position, army, turns)
  claim terminates

  var search = Search { line: game }
  search.can_win(army, turns)
}

type Search {
  line: Game,

  // By the turns left and the side to move, the move that last settled a position. It's tried
  // first, since it usually settles the next one too.
  favorites: [[Move; 2]; horizon + 1] = [[Move.swing; 2]; horizon + 1],
}

fn Search.can_win(edit self, army: Army, turns: Turns) -> Bool {
  claim terminates
  claim identical(@line, old @line)
  claim result == is_forced(@line.turns, @line.position, army, turns)
  decreases (turns, if @line.position.turn == army { 0 } else { 1 })

  if @line.outcome() is some(outcome) { return outcome is :won(winner, _) and winner == army }
  is_ours = @line.position.turn == army
  if is_ours and turns == 0 { return false }

  turns_left = if is_ours { turns - 1 } else { turns }
  var moves = if is_ours and turns == 1 { last_tries(@line) } else { @line.position.moves() }
  if moves.find(@favorites[turns][Int(is_ours)]) is some(favorite) { moves.swap(0, favorite) }

  // One move settles it: a move of ours that wins, or one of theirs that escapes.
  for at, move in moves {
    invariant identical(@line, old @line)
    invariant every tried in moves[..at] {
      is_forced_after(old @line, tried, army, turns_left) != is_ours
    }

    _ = @line.play(move)
    wins = @can_win(army, turns_left)
    @line.undo()
    if wins == is_ours {
      @favorites[turns][Int(is_ours)] = move
      return wins
    }
  }

  not is_ours
}

// The moves that might win with no further turn. A step has to reach the dish, or else leave the
// other side only a slam that loses. It can't do that unless it blocks their first step.
fn last_tries(game: Game) -> List<Move> {
  proved require not game.position.has_butter(game.position.turn)
  claim every move in result { game.position.allows(move) }
  claim every move: Move {
    if is_forced_after(game, move, game.position.turn, 0) { result.has(move) }
  }

  now = game.position
  theirs = Position { ..now, turn: now.turn.other(), door_just_moved: true }
  some(:step(cornered, way_out)) = theirs.moves().first() else return now.moves()
  prove every move: Move {
    if is_forced_after(game, move, now.turn, 0) { is_worth_a_try(move, theirs.turn, way_out) }
  } by {
    only_those_win(game, move, cornered, way_out)
  }

  now.moves().filter(move => is_worth_a_try(move, theirs.turn, way_out))
}

fn is_worth_a_try(move: Move, defender: Army, way_out: Square) -> Bool {
  match move {
    :swing => true
    :step(_, to) => to == defender.dish() or to == way_out
  }
}

// After any other move, they can step to `way_out`, and a step never loses at once.
proof fn only_those_win(game: Game, move: Move, cornered: Square, way_out: Square) {
  spec now = game.position

  require not now.has_butter(now.turn)
  require Position { ..now, turn: now.turn.other() }.allows_step(cornered, way_out)

  claim if is_forced_after(game, move, now.turn, 0) {
    is_worth_a_try(move, now.turn.other(), way_out)
  }

  if not now.allows(move) or is_worth_a_try(move, now.turn.other(), way_out) { return }
  next = now.after(move)
  reply = Move.step(cornered, way_out)
  prove not next.has_butter(now.turn)
  last = next.after(reply)
  prove last.board.has_pieces(next.turn)
}
