// Whether a side can force a win. Each line is played out in a Game, so it ends where a real game
// would. Unlike the opponent's search, this has no budget and makes no guesses.
import ./board { Army }
import ./game { Game }

// Whether `army` can force a win, taking at most this many more turns, whoever is to move.
pub fn can_win(game: Game, army: Army, turns: Size) -> Bool {
  var search = Search { line: game }
  search.can_win(army, turns)
}

type Search { line: Game }

fn Search.can_win(edit self, army: Army, turns: Size) -> Bool {
  if @line.outcome() is some(outcome) { return outcome is :won(winner, _) and winner == army }
  is_ours = @line.position.turn == army
  if is_ours and turns == 0 { return false }

  // One move settles it: a move of ours that wins, or one of theirs that escapes.
  for move in @line.position.moves() {
    _ = @line.play(move)
    wins = @can_win(army, if is_ours { turns - 1 } else { turns })
    @line.undo()
    if wins == is_ours { return wins }
  }

  not is_ours
}
