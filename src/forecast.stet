// Whether a side can force a win. Each line is played out in a Game, so it ends where a real game
// would. Unlike the opponent's search, this has no budget and makes no guesses.
import ./board { Army }
import ./game { Game }
import ./position { Move, Position }

// How many of the winner's turns the coach looks ahead.
pub const horizon = 3

pub type Turns = Int where 0 <= it <= horizon

// Whether `army` can force a win, taking at most this many more turns, whoever is to move.
pub fn can_win(game: Game, army: Army, turns: Turns) -> Bool {
  var search = Search { line: game }
  search.can_win(army, turns)
}

type Search {
  line: Game,

  // By the turns left and the side to move, the move that last settled a position. It's tried
  // first, since it usually settles the next one too.
  favorites: [[Move; 2]; horizon + 1] = [[Move.swing; 2]; horizon + 1],
}

fn Search.can_win(edit self, army: Army, turns: Turns) -> Bool {
  if @line.outcome() is some(outcome) { return outcome is :won(winner, _) and winner == army }
  is_ours = @line.position.turn == army
  if is_ours and turns == 0 { return false }

  var moves = if is_ours and turns == 1 {
    last_tries(@line.position)
  } else {
    @line.position.moves()
  }

  if moves.find(@favorites[turns][Int(is_ours)]) is some(at) { moves.swap(0, at) }

  // One move settles it: a move of ours that wins, or one of theirs that escapes.
  for move in moves {
    _ = @line.play(move)
    wins = @can_win(army, if is_ours { turns - 1 } else { turns })
    @line.undo()
    if wins == is_ours {
      @favorites[turns][Int(is_ours)] = move
      return wins
    }
  }

  not is_ours
}

// The moves that might win with no further turn. A step has to reach the dish, or else leave the
// other side only a slam that loses. It can't do that unless it blocks their first step.
fn last_tries(position: Position) -> List<Move> {
  theirs = Position { ..position, turn: position.turn.other(), door_just_moved: true }
  some(:step(_, way_out)) = theirs.moves().first() else return position.moves()
  position.moves().filter(move => match move {
    :swing => true
    :step(_, to) => to == theirs.turn.dish() or to == way_out
  })
}
