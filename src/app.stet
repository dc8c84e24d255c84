// A person's game against the computer: the cursor, the piece in hand, and what each command does.
// This module knows nothing about the screen.
import random { Rng }
import ./board { Army, Square, slot_count, squares }
import ./coach { Advice }
import ./game { Game, Turn }
import ./opponent { Level }
import ./position { Move }

pub type App {
  pub readonly player: Army,
  pub readonly level: Level,
  pub readonly game: Game,
  pub readonly cursor: Square,
  pub readonly held: Square? = none,

  // The answer to the last command, such as why it was refused.
  pub readonly notice: Text = "",

  // The coach's advice, from when it's asked for until the game changes.
  pub readonly hint: Advice? = none,

  // How many frames of the last move's slam have been shown, while it's being shown.
  pub readonly slam_frame: Size? = none,
  rng: Rng,
}
  // The player holds only a piece of their own, and only on their turn.
  claim if @held is some(square) {
    @game.position.turn == @player and @game.position.board.holds(square, @player)
  }

  // A slam is shown only if the last move shut the door.
  claim if @slam_frame is not none {
    @game.turns.last() is some(turn) and turn.move is :swing and not turn.before.is_shut
  }

  // A hint is always the advice for the game as it is now, and stays until that changes.
  claim if @hint is some(advice) {
    @game.outcome() is none and @game.position.turn == @player and advice == coach.advice(@game)
  }

  // Its move can be played, as the hint's words need in order to say how that ends.
  claim if @hint is some(advice) { @game.position.allows(advice.move()) }

  claim every method {
    if old @hint is not none and identical(@game, old @game) { @hint is not none }
  }

  // Nobody changes sides, or opponents, in the middle of a game.
  claim every method { @player == old @player and @level == old @level }

  // A notice never outlasts a move or an undo, so it can't hide what the next one brings.
  claim every method { identical(@game, old @game) or @notice.is_empty() }

// Whether `after` is `before` with just this move added.
spec fn is_one_move_on(before: Game, move: Move, after: Game) -> Bool {
  after.turns == before.turns + [Turn { before: before.position, move }]
}

// Whether the move was played if it was the player's to make, and otherwise nothing was.
spec fn obeys(player: Army, move: Move, before: Game, after: Game) -> Bool {
  if before.outcome() is none and before.position.turn == player and before.position.allows(move) {
    is_one_move_on(before, move, after)
  } else {
    identical(after, before)
  }
}

pub fn App.new(player: Army, level: Level, seed: u64, take game: Game = Game.new()) -> App {
  cursor = Square { half: player.home, shelf: 1, slot: 1 }
  App { player, level, game, cursor, rng: random.new(seed) }
}

pub fn App.is_players_turn(self) -> Bool {
  @game.outcome() is none and @game.position.turn == @player
}

pub fn App.is_opponents_turn(self) -> Bool {
  claim result == (@game.outcome() is none and not @is_players_turn())

  @game.outcome() is none and @game.position.turn != @player
}

// Whether the game has a move of the player's.
pub fn App.has_moved(self) -> Bool { @game.turns.any(turn => turn.before.turn == @player) }

// The cursor moves as the board is drawn, so it passes over the hinge, and stops at the edges.
pub fn App.move_cursor(edit self, down: Int, right: Int) {
  claim identical(@game, old @game)

  outward = if @cursor.half is :door { -right } else { right }
  if @cursor.slot + outward < 0 {
    @point_at(@cursor.facing())
  } else if @cursor.offset(down, outward) is some(next) {
    @point_at(next)
  }
}

pub fn App.point_at(edit self, square: Square) {
  claim identical(@game, old @game)

  @cursor = square
  @notice.clear()
}

// Jumps to the held piece's next target, or else to the player's next piece.
pub fn App.point_at_next(edit self) {
  claim identical(@game, old @game)

  stops = if @held is none {
    squares.filter(square => @game.position.board.holds(square, @player))
  } else {
    @targets()
  }

  next = stops.first_where(stop => stop.index() > @cursor.index()) else stops.first()
  if next is some(square) { @point_at(square) }
}

// Where the held piece can go.
pub fn App.targets(self) -> List<Square> {
  from = @held else return []
  squares.filter(to => @game.position.allows(:step(from, to)))
}

// Picks up the piece under the cursor, or puts the held one down there.
pub fn App.select(edit self) {
  claim never panics
  claim if old @held is some(from) {
    obeys(@player, :step(from, old @cursor), old @game, @game)
  } else {
    identical(@game, old @game)
  }

  if not @is_players_turn() { return }
  if @held == @cursor {
    @put_back()
  } else if @game.position.board.holds(@cursor, @player) {
    @held = @cursor
    @notice.clear()
  } else {
    @attempt(:step(@held else @cursor, @cursor))
  }
}

pub fn App.put_back(edit self) {
  claim identical(@game, old @game)

  @held = none
  @notice.clear()
}

pub fn App.swing_door(edit self) {
  claim never panics
  claim obeys(@player, :swing, old @game, @game)

  @attempt(:swing)
}

fn App.attempt(edit self, move: Move) {
  // The player never moves for the opponent.
  claim if (old @game).position.turn != @player { identical(@game, old @game) }
  claim obeys(@player, move, old @game, @game)

  if not @is_players_turn() { return }
  if @game.position.refusal(move) is some(refusal) {
    @notice = refusal.message
  } else {
    @play(move)
  }
}

// Shows the coach's advice, and points at the piece that it names.
pub fn App.ask_coach(edit self) {
  // The opponent's luck is left alone too, so asking doesn't change its replies.
  claim identical(@game, old @game) and identical(@rng, old @rng)
  claim if @is_players_turn() {
    @hint is not none and @held is none
  } else {
    identical(self, old self)
  }

  if not @is_players_turn() { return }
  advice = @hint else coach.advice(@game)
  @hint = advice
  @put_back()
  if advice.move() is :step(from, _) { @point_at(from) }
}

// Plays the coach's advice, and points at the square that the piece went to.
pub fn App.follow_coach(edit self) {
  // It plays just the move that a hint names, and leaves the opponent's luck alone.
  claim identical(@rng, old @rng)
  claim if (old self).is_players_turn() {
    if coach.advice(old @game) returns advice { is_one_move_on(old @game, advice.move(), @game) }
  } else {
    identical(self, old self)
  }

  @ask_coach()
  move = @hint?.move() else return
  @attempt(move)
  if move is :step(_, to) { @point_at(to) }
}

pub fn App.let_opponent_move(edit self) {
  // The opponent never moves for the player.
  claim if (old @game).position.turn == @player { identical(@game, old @game) }

  // On its own turn, it makes one move, and neither passes nor moves twice.
  claim if (old self).is_opponents_turn() {
    @game.turns.last() is some(turn) and is_one_move_on(old @game, turn.move, @game)
  } else {
    identical(@game, old @game)
  }

  if not @is_opponents_turn() { return }
  @play(opponent.choose(@game, @level, edit @rng) else panic("an unfinished game has a move"))
}

fn App.play(edit self, move: Move) {
  proved require @game.outcome() is none and @game.position.allows(move)

  @put_back()
  @hint = none
  @slam_frame = if move is :swing and not @game.position.is_shut { 0 } else { none }
  _ = @game.play(move)
}

pub fn App.advance_slam(edit self, frame_count: Int) {
  claim identical(@game, old @game)

  shown = @slam_frame else return
  @slam_frame = if shown + 1 < frame_count { shown + 1 } else { none }
}

pub fn App.skip_slam(edit self) {
  claim identical(@game, old @game)

  @slam_frame = none
}

// Takes back the player's last move, and the reply to it.
pub fn App.undo(edit self) {
  claim never panics
  spec turns = old @game.turns
  claim if turns.find_last_where(turn => turn.before.turn == @player) is some(kept) {
    @game.turns == turns[..kept] and @game.position == turns[kept].before
  } else {
    identical(@game, old @game)
  }

  // However the game stood, a player who has ever moved gets to move again.
  claim if turns.any(turn => turn.before.turn == @player) { @is_players_turn() }

  @put_back()
  @skip_slam()
  last = @game.turns.find_last_where(turn => turn.before.turn == @player) else {
    @notice = "You have no move to take back."
    return
  }

  @take_back_to(last)
}

// Keeps this many turns, and takes back any later ones.
pub fn App.take_back_to(edit self, kept: Size) {
  claim never panics
  claim if kept < (old @game.turns).size {
    @game.turns == (old @game.turns)[..kept]
      and @game.position == (old @game.turns)[kept].before
      and @game.outcome() is none
  } else {
    identical(self, old self)
  }

  if kept >= @game.turns.size { return }
  @put_back()
  @skip_slam()
  @hint = none
  @game = @game.before_turn(kept)
}

// Nothing calls this. It's a function because a claim can't make calls that edit an App.
pub fn following_is_like_moving_by_hand(start: App) -> ProofOnly<Bool> {
  require start.is_players_turn()
  claim result

  var followed = start, by_hand = start
  followed.follow_coach()
  by_hand.put_back()
  match coach.advice(start.game).move() {
    :swing => by_hand.swing_door()
    :step(from, to) => {
      by_hand.point_at(from)
      by_hand.select()
      prove by_hand.held == from
      by_hand.point_at(to)
      by_hand.select()
    }
  }

  prove followed.game.turns == by_hand.game.turns
  prove followed.game.position == by_hand.game.position

  // At any one level, the opponent's replies depend only on the game and its luck.
  proof_only(
    identical(followed.game, by_hand.game)
      and identical(followed.rng, by_hand.rng)
      and followed.cursor == by_hand.cursor
  )
}
