// Looking back over a game: which position is shown, and what the coach says of it. A look-back has
// its own copy of the game, so it can't change the one that's being played.
import ./board { Army }
import ./coach { Remark }
import ./game { Game, Turn }

pub type LookBack {
  pub readonly game: Game,
  pub readonly player: Army,

  // How many turns had been played in the position that's shown.
  pub readonly played: Size,
  pub readonly remark: Remark? = none,

  // Whether the last command looked for an earlier remark, and there was none.
  pub readonly found_nothing: Bool = false,
}
  claim @played <= @game.turns.size

  // The remark is always about the turn that's shown.
  claim @remark == remark_at(@game, @played, @player)
  claim every method { identical(@game, old @game) and @player == old @player }

// It opens at the present position.
pub fn LookBack.new(game: Game, player: Army) -> LookBack {
  LookBack { game, player, played: game.turns.size }
}

// The game as it stood in the position that's shown.
pub fn LookBack.shown(self) -> Game {
  claim result.turns == @game.turns[..@played]

  if @played < @game.turns.size { @game.before_turn(@played) } else { @game }
}

// The turn that was played from there, unless that's the present.
pub fn LookBack.next_turn(self) -> Turn? { @game.turns.get(@played) }

pub fn LookBack.step_back(edit self) { @go_to(max(@played - 1, 0)) }

pub fn LookBack.step_forward(edit self) { @go_to(min(@played + 1, @game.turns.size)) }

pub fn LookBack.go_to_start(edit self) { @go_to(0) }

pub fn LookBack.go_to_now(edit self) { @go_to(@game.turns.size) }

fn LookBack.go_to(edit self, played: Size) {
  proved require played <= @game.turns.size

  @played = played
  @remark = remark_at(@game, played, @player)
  @found_nothing = false
}

// Goes to the player's nearest earlier turn that has a remark, or else stays.
pub fn LookBack.go_to_earlier_remark(edit self) {
  claim if @found_nothing {
    @played == old @played
  } else {
    @played < old @played and @game.turns[@played].before.turn == @player and @remark is not none
  }

  // It passes over none of them.
  claim every index in (if @found_nothing { 0 } else { @played + 1 })..old @played {
    @game.turns[index].before.turn != @player or remark_at(@game, index, @player) is none
  }

  for index in reverse 0..@played {
    if @game.turns[index].before.turn != @player { continue }
    remark = remark_at(@game, index, @player) else continue
    (@played, @remark, @found_nothing) = (index, remark, false)
    return
  }

  @found_nothing = true
}

fn remark_at(game: Game, index: Size, player: Army) -> Remark? {
  claim if index < game.turns.size {
    result == coach.remark(game.before_turn(index), game.turns[index].move, player)
  } else {
    result is none
  }

  turn = try game.turns.get(index)
  coach.remark(game.before_turn(index), turn.move, player)
}
