// A position, the moves that it allows, and what they do.
import ./board { Army, Board, Half, Rank, Square, squares }
import ./shove

pub type Move = swing | step(from: Square, to: Square)

pub data Position {
  board: Board = Board.start(),
  turn: Army = :condiments,
  is_shut: Bool = false,
  door_just_moved: Bool = false,
}

// Why a move isn't allowed.
pub table Refusal | message: Str {
  door_just_moved | "The door can't move on two turns in a row."
  not_yours       | "You have no piece there."
  occupied        | "That square is taken. Pieces are captured only by shoves."
  out_of_reach    | "That piece doesn't move that way."
  door_open       | "Pieces can cross only while the door is shut."
  dish_covered    | "Nobody can cross straight onto a butter dish."
}

// Whether a piece of this rank can move by this many shelves and slots.
pub fn is_in_pattern(rank: Rank, shelves: Int, slots: Int) -> Bool {
  is_straight = shelves == 0 and slots is -1 | 1 or slots == 0 and shelves is -1 | 1
  is_diagonal = shelves is -1 | 1 and slots is -1 | 1
  match rank {
    :short => is_straight or is_diagonal
    :medium => is_diagonal
    :tall => is_straight
  }
}

pub fn Position.refusal(self, move: Move) -> Refusal? {
  :step(from, to) = move else return if @door_just_moved { :door_just_moved } else { none }
  piece = @board.at(from) else return :not_yours
  if piece.army != @turn { return :not_yours }
  if to == from.facing() {
    if not @is_shut { return :door_open }
    if to.is_dish() { return :dish_covered }
  } else if to.half != from.half
      or not is_in_pattern(piece.rank, to.shelf - from.shelf, to.slot - from.slot) {
    return :out_of_reach
  }

  if @board.at(to) is none { none } else { :occupied }
}

pub spec fn Position.allows_step(self, from: Square, to: Square) -> Bool {
  piece = @board.at(from) else return false
  shelves = (to.shelf - from.shelf).abs()
  slots = (to.slot - from.slot).abs()
  can_reach = if to.half != from.half {
    @is_shut and shelves + slots == 0 and not (to.shelf == 1 and to.slot == 4)
  } else {
    match piece.rank {
      :short => max(shelves, slots) == 1
      :medium => shelves == 1 and slots == 1
      :tall => shelves + slots == 1
    }
  }

  piece.army == @turn and can_reach and @board.at(to) is none
}

pub fn Position.allows(self, move: Move) -> Bool {
  claim if move is :swing { result == not @door_just_moved }
  claim if move is :step(from, to) { result == @allows_step(from, to) }

  @refusal(move) is none
}

// Every move that's allowed, with the door's first.
pub fn Position.moves(self) -> List<Move> {
  claim every move in result { @allows(move) }
  claim result.has(:swing) == not @door_just_moved
  claim every move: Move {
    if @allows(move) { result.has(move) }
  }

  var found = List<Move>()
  if @allows(:swing) { found.push(:swing) }
  for at, from in squares {
    invariant every done in squares[..at] { @lists_steps_from(done, found) }

    if @board.holds(from, @turn) { @add_steps_from(from, edit found) }
  }

  found
}

spec fn Position.lists_steps_from(self, from: Square, moves: [Move]) -> Bool {
  every to: Square {
    if @allows_step(from, to) { moves.has(:step(from, to)) }
  }
}

inline fn Position.add_steps_from(self, from: Square, edit found: List<Move>) {
  claim @lists_steps_from(from, found)
  claim every move in old found { found.has(move) }
  claim every move in found {
    (old found).has(move) or move is :step(_, _) and @allows(move)
  }

  if @allows(:step(from, from.facing())) { found.push(:step(from, from.facing())) }
  for shelves in -1..=1 {
    for slots in -1..=1 {
      to = from.offset(shelves, slots) else continue
      if @allows(:step(from, to)) { found.push(:step(from, to)) }
    }
  }
}

pub fn Position.after(self, move: Move) -> Position {
  proved require @allows(move)
  claim result.turn != @turn
  claim result.door_just_moved == (move is :swing)
  claim (result.is_shut != @is_shut) == (move is :swing)

  // Only shutting the door shoves.
  claim if move is :swing {
    result.board == if @is_shut { @board } else { shove.after_shutting(@board) }
  }

  // A step carries one piece to an empty square, and leaves the rest alone.
  claim if move is :step(from, to) {
    @board.at(to) is none
      and result.board.at(to) == @board.at(from)
      and result.board.at(from) is none
      and every other: Square {
        other == from or other == to or result.board.at(other) == @board.at(other)
      }
  }

  var next = Position { ..self, turn: @turn.other(), door_just_moved: move is :swing }
  match move {
    :swing => {
      if not @is_shut { next.board = shove.after_shutting(@board) }
      next.is_shut = not @is_shut
    }
    :step(from, to) => {
      next.board.put(to, @board.at(from))
      next.board.put(from, none)
    }
  }

  next
}

pub type Outcome = won(Army, Victory) | drawn(Draw)
pub type Victory = butter | last_standing | boxed_in
pub type Draw = both_dishes | repetition

pub fn Position.has_butter(self, army: Army) -> Bool {
  // The condiments are after the fridge's dish, and the leftovers are after the door's.
  spec goal = Square { half: if army is :condiments { :fridge } else { :door }, shelf: 1, slot: 4 }
  claim result == (@board.at(goal) is some(piece) and piece.army == army)

  @board.holds(army.other().dish(), army)
}

pub spec fn Position.has_move(self) -> Bool {
  any move: Move { @allows(move) }
}

// How the game has ended, if it has. Only a Game can see a repetition.
pub fn Position.outcome(self) -> Outcome? {
  claim every army: Army {
    (result == :won(army, :butter)) == (@has_butter(army) and not @has_butter(army.other()))
  }

  claim if @has_butter(:condiments) and @has_butter(:leftovers) { result == :drawn(:both_dishes) }
  claim if result is some(:drawn(draw)) {
    draw is :both_dishes and @has_butter(:condiments) and @has_butter(:leftovers)
  }

  // A side with no pieces loses, and then a side with no move. No slam empties the whole board, so
  // it doesn't matter who would win on an empty one.
  spec dishes_are_safe = not @has_butter(:condiments) and not @has_butter(:leftovers)
  spec both_have_pieces = @board.has_pieces(:condiments) and @board.has_pieces(:leftovers)
  claim every army: Army {
    if @board.has_pieces(army) or @board.has_pieces(army.other()) {
      (result == :won(army, :last_standing))
        == (dishes_are_safe and not @board.has_pieces(army.other()))
    }
  }

  claim every army: Army {
    (result == :won(army, :boxed_in))
      == (dishes_are_safe and both_have_pieces and army != @turn and not @has_move())
  }

  // Otherwise the game goes on, so nobody is left with a turn that they can't take.
  claim (result is none) == (dishes_are_safe and both_have_pieces and @has_move())

  // Looking through `squares` misses no piece.
  prove every army: Army {
    squares.any(square => @board.holds(square, army)) == @board.has_pieces(army)
  } by {
    board.every_square_is_listed()
  }

  if Army.all.all(army => @has_butter(army)) { return :drawn(:both_dishes) }
  if Army.all.first_where(army => @has_butter(army)) is some(army) { return :won(army, :butter) }
  for army in Army.all {
    if not squares.any(square => @board.holds(square, army)) {
      return :won(army.other(), :last_standing)
    }
  }

  // Whoever may swing the door has a move, so the slow search for one is seldom needed.
  prove if not @door_just_moved { @allows(:swing) and @has_move() }
  prove if @moves().first() is some(move) { @allows(move) and @has_move() }

  if @door_just_moved and @moves().is_empty() { :won(@turn.other(), :boxed_in) } else { none }
}

// Whether the other side could win at once, if the side to move left the board and the door alone.
pub fn Position.is_threatened(self) -> Bool {
  // By their turn the door has rested, even if it has just moved.
  claim result == any move: Move { would_win(@board, @is_shut, @turn.other(), move) }

  theirs = Position { ..self, turn: @turn.other(), door_just_moved: false }
  for move in theirs.moves() {
    if theirs.after(move).outcome() is some(:won(winner, _)) and winner == theirs.turn {
      return true
    }
  }

  false
}

spec fn would_win(pieces: Board, is_shut: Bool, army: Army, move: Move) -> Bool {
  before = Position { board: pieces, turn: army, is_shut, door_just_moved: false }
  before.allows(move) and before.after(move).outcome() is some(:won(winner, _)) and winner == army
}
