// A whole game: the turns so far, and the position that they've led to. Both players move through
// `Game.play`.
import ./board { Square }
import ./position { Move, Outcome, Position }
import ./shove

const repetitions_for_draw = 3

pub data Turn { before: Position, move: Move }

pub type Game { pub readonly position: Position, pub readonly turns: List<Turn> }
  // The door never moves on two turns in a row.
  claim every i in 1..@turns.size {
    not (@turns[i - 1].move is :swing and @turns[i].move is :swing)
  }

  // Every move was allowed, and none was played after the end.
  claim every turn in @turns {
    turn.before.allows(turn.move) and turn.before.outcome() is none
  }

  // Nor was any played after a draw by repetition.
  claim every position: Position { @turns.count(turn => turn.before == position) <= 2 }

  // Each position comes from the move before it.
  claim every i in 1..@turns.size { @turns[i - 1].leads_to(@turns[i].before) }
  claim if @turns.last() is some(turn) { turn.leads_to(@position) }

fn Turn.leads_to(self, next: Position) -> Bool {
  @before.allows(@move) and next == @before.after(@move)
}

// The squares that are lit to show this turn. A step has the one that its piece left and the one
// that it went to. A slam has one for each piece that it shoved: where that landed, or else where
// it fell from.
pub fn Turn.trail(self) -> List<Square> {
  match @move {
    :swing if @before.is_shut => []
    :swing => shove.shoves(@before.board).map(each_shove => each_shove.to else each_shove.from)
    :step(from, to) => [from, to]
  }
}

pub fn Game.new(start: Position = Position {}) -> Game {
  claim result.position == start and result.turns.is_empty()

  Game { position: start, turns: [] }
}

// What has to match for a position to count as repeated. It's spelled out, so that a field that's
// added to Position can't change the rule unnoticed.
pub spec fn is_repeat(a: Position, b: Position) -> Bool {
  a.board == b.board
    and a.turn == b.turn
    and a.is_shut == b.is_shut
    and a.door_just_moved == b.door_just_moved
}

// How many earlier turns began from this position.
pub fn Game.times_seen(self, position: Position) -> Int {
  claim result == @turns.count(turn => is_repeat(turn.before, position))

  @turns.count(turn => turn.before == position)
}

pub fn Game.would_draw_by_repeating(self, position: Position) -> Bool {
  @times_seen(position) + 1 >= repetitions_for_draw
}

pub fn Game.outcome(self) -> Outcome? {
  claim if @position.outcome() is not none { result == @position.outcome() }

  // Otherwise it's a draw the third time that a position comes up, and until then the game goes on.
  claim if @position.outcome() is none {
    earlier = @turns.count(turn => is_repeat(turn.before, @position))
    result == if earlier >= 2 { :drawn(:repetition) } else { none }
  }

  if @position.outcome() is some(ending) { return ending }
  if @would_draw_by_repeating(@position) { :drawn(:repetition) } else { none }
}

// Returns false, and changes nothing, if the move isn't allowed or the game is over.
pub fn Game.play(edit self, move: Move) -> Bool {
  claim never panics
  claim terminates
  claim result == ((old self).outcome() is none and (old @position).allows(move))
  claim if result {
    @turns == old @turns + [Turn { before: old @position, move }]
  } else {
    identical(self, old self)
  }

  if @outcome() is not none or not @position.allows(move) { return false }
  @turns.push(Turn { before: @position, move })
  @position = @position.after(move)
  true
}

// The game as it would be after this move.
pub fn Game.after(self, move: Move) -> Game {
  proved require @outcome() is none and @position.allows(move)

  var next = self
  _ = next.play(move)
  next
}

// Takes back the last turn, if there is one.
pub fn Game.undo(edit self) {
  claim never panics
  claim if (old @turns).last() is some(turn) {
    @turns == (old @turns)[..(old @turns).size - 1] and @position == turn.before
  } else {
    identical(self, old self)
  }

  if @turns.pop() is some(turn) { @position = turn.before }
}

// The game as it stood when the turn at this index was about to be played.
pub fn Game.before_turn(self, index: Size) -> Game {
  proved require index < @turns.size
  claim never panics
  claim result.turns == @turns[..index] and result.position == @turns[index].before
  claim result.outcome() is none

  // The game hadn't been drawn when that move was made, since its position had come up at most
  // once.
  prove @turns[..index].count(turn => turn.before == @turns[index].before) <= 1

  var earlier = copy self
  while earlier.turns.size > index {
    invariant index <= earlier.turns.size <= @turns.size
      and earlier.turns == @turns[..earlier.turns.size]

    // Each undo lands on the position that its turn began from.
    invariant earlier.turns.size == @turns.size
      or earlier.position == @turns[earlier.turns.size].before

    earlier.undo()
  }

  earlier
}

// Nothing calls this. It's a function because a claim can't make calls that edit a game.
pub fn undo_gives_back_the_game(earlier: Game, move: Move) -> Bool {
  claim result

  var game = earlier
  if game.play(move) { game.undo() }
  game == earlier
}
