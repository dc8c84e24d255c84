// A guess at who is ahead, for the positions at which the search stops.
import ./board { Army, Board, Piece, Rank, Square, squares }
import ./position { is_in_pattern }

const piece_value = 60
const value_per_height = 30
const keeper_value_per_height = 10

// What each turn between a piece and the enemy's dish costs, and again for the army's nearest
// piece.
const cost_per_turn = 3
const leader_cost_per_turn = 6

// A crossing needs the door shut, so it's counted as two turns.
const turns_to_cross = 2

// A diagonal mover can't reach the dish from half of the squares.
const far = 8

// By army, rank and square: the turns that a piece needs to reach the dish on an empty board.
const turns_to_dish: List<List<List<Int>>> =
  Army.all.map(army => Rank.all.map(rank => distances(Piece { army, rank })))

fn distances(piece: Piece) -> List<Int> {
  var turns = squares.map(square => if square == piece.army.other().dish() { 0 } else { far })
  for _ in 0..far {
    for from in squares {
      for to in squares {
        cost = turns_between(piece.rank, from, to) else continue
        turns[from.index()] = min(turns[from.index()], turns[to.index()] + cost)
      }
    }
  }

  turns
}

fn turns_between(rank: Rank, from: Square, to: Square) -> Int? {
  if to == from.facing() and not to.is_dish() { return turns_to_cross }
  if to.half == from.half and is_in_pattern(rank, to.shelf - from.shelf, to.slot - from.slot) {
    return 1
  }

  none
}

// Positive if `army` seems to be ahead.
pub fn advantage(pieces: Board, army: Army) -> Int {
  var worth = [0; 2], nearest = [far; 2]
  for square in squares {
    piece = pieces.at(square) else continue
    side = Int(piece.army)
    turns = turns_to_dish[side][Int(piece.rank)][square.index()]
    nearest[side] = min(nearest[side], turns)
    worth[side] += piece_value + value_per_height * piece.rank.height - cost_per_turn * turns
    if square == piece.army.dish() { worth[side] += keeper_value_per_height * piece.rank.height }
  }

  ours = Int(army)
  theirs = Int(army.other())
  worth[ours] - worth[theirs] + leader_cost_per_turn * (nearest[theirs] - nearest[ours])
}
