// What the coach knows, worked out the slow and obvious way, for tests to compare it with.
import random { Rng }
import ./board { Army, Board, Piece, Rank, squares }
import ./game { Game }
import ./games { after_shuffling, played }
import ./position { Position }

pub fn plainly_wins(game: Game, army: Army, turns: Int) -> Bool {
  match game.outcome() {
    some(:won(winner, _)) => winner == army
    some(:drawn(_)) => false
    none if game.position.turn == army => turns > 0
      and game.position.moves().any(move => plainly_wins(played(game, move), army, turns - 1))
    none => game.position.moves().all(move => plainly_wins(played(game, move), army, turns))
  }
}

// An unfinished game that's small enough to search plainly. Its few pieces are near the dishes, and
// its positions often repeat.
pub fn endgame(edit rng: Rng) -> Game {
  loop {
    var pieces = Board {}, free = squares.filter(square => square.slot >= 2)
    rng.shuffle(edit free)
    for square in free[..rng.between(2, 4)] {
      pieces.put(square, Piece { army: Army.all[rng.below(2)], rank: Rank.all[rng.below(3)] })
    }

    if Position { board: pieces }.outcome() is none { return after_shuffling(pieces, edit rng) }
  }
}

// The least number of turns in which `army` can win, if that's at most 3.
pub fn plain_turns_to_win(game: Game, army: Army) -> Int? {
  [0, 1, 2, 3].first_where(turns => plainly_wins(game, army, turns))
}
