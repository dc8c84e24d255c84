// The computer's player: an alpha-beta search that deepens until it reaches its level's depth, or
// runs out of positions to look at.
import random { Rng }
import ./board { Army, square_count }
import ./game { Game }
import ./judge
import ./position { Move, Outcome, Position }

// `depth` counts both sides' turns. `whim` is the most that luck adds to a move's score, so that
// games differ.
pub table Level | title: Str | depth: Int | whim: Int {
  mild          | "Mild"     | 3          | 60
  tangy         | "Tangy"    | 5          | 6
  fiery         | "Fiery"    | 9          | 3
}

// The screen waits for the search. This counts positions and not time, so that a level is as strong
// on a slow machine.
const max_positions = 1_000_000

// A win is worth more than any position, and a turn's delay costs more than any whim.
const win = 1_000_000
const draw = 0
const cost_of_delay = 1_000
const unbounded = 2 * win

// This keeps the opponent from shuffling back and forth when it sees nothing better.
const cost_of_repeating = 25

// A position takes at least this many turns to come back, since each side has to undo its own move.
const shortest_lap = 4

type OutOfPositions {}

type Search {
  positions_left: Int,

  // The positions that have come up, in the game and then in the line that's being searched, and
  // those of them that would draw if they came up again. The second are few, and scanning them at
  // the end of each line is much quicker than hashing a position.
  seen: Set<Position> = Set(),
  seen_twice: List<Position> = [],

  // For each move, how often it has refuted another. Those that did are tried first.
  refutations: List<Int> = List.filled(square_count * square_count + 1, 0),
}

// A search of the positions that follow the game's.
fn Search.new(game: Game, budget: Int) -> Search {
  var search = Search { positions_left: budget }
  for turn in game.turns { search.enter(turn.before) }
  search.enter(game.position)
  search
}

fn Search.enter(edit self, position: Position) {
  if not @seen.add(position) { @seen_twice.push(position) }
}

// Undoes the latest `enter`.
fn Search.leave(edit self, position: Position) {
  if @seen_twice.last() == position { _ = @seen_twice.pop() } else { @seen.swap_remove(position) }
}

data Candidate { move: Move, luck: Int }

// Returns none if the game is over.
pub fn choose(game: Game, level: Level, edit rng: Rng, budget: Int = max_positions) -> Move? {
  claim terminates
  claim (result is none) == (game.outcome() is not none)
  claim if result is some(move) { game.position.allows(move) }

  if game.outcome() is not none { return none }
  var candidates =
    game.position.moves().map(move => Candidate { move, luck: rng.between(0, level.whim) })
  rng.shuffle(edit candidates)
  best_candidate(game, candidates, level.depth, budget)
}

// The best of these moves, with no luck, so the same game always gets the same answer.
pub fn best_of(game: Game, moves: [Move], last_depth: Int, budget: Int) -> Move? {
  proved require every move in moves { game.position.allows(move) }
  claim (result is none) == moves.is_empty()
  claim if result is some(move) { moves.has(move) }

  best_candidate(game, moves.map(move => Candidate { move, luck: 0 }), last_depth, budget)
}

fn best_candidate(
  game: Game,
  take candidates: List<Candidate>,
  last_depth: Int,
  budget: Int,
) -> Move? {
  proved require every candidate in candidates { game.position.allows(candidate.move) }
  claim (result is none) == (old candidates).is_empty()
  claim if result is some(move) {
    any candidate in old candidates { candidate.move == move }
  }

  // A search that ends on the other side's turn plays timidly, so only odd depths are used.
  var search = Search.new(game, budget)
  for depth in 1..=last_depth by 2 {
    search.promote_best(game, edit candidates, depth) catch OutOfPositions(_) { break }
  }

  candidates.first()?.move
}

// Moves the best candidate to the front. The last depth's best is tried first, so the front is the
// best that's known even if this fails partway.
fn Search.promote_best(edit self, game: Game, edit candidates: List<Candidate>, depth: Int) {
  proved require every candidate in candidates { game.position.allows(candidate.move) }
  claim is_permutation(candidates, old candidates)

  var best = -unbounded
  for i in 0..candidates.size {
    next = game.position.after(candidates[i].move)
    bonus = candidates[i].luck - cost_of_repeating * game.times_seen(next)
    score = if game.would_draw_by_repeating(next) {
      draw
    } else {
      bonus - @score(next, depth - 1, -unbounded, bonus - best)
    }

    if score > best {
      best = score
      candidates.swap(0, i)
    }
  }
}

// The position's worth to the side whose turn it is, if that's between `floor` and `ceiling`.
// Otherwise it returns a value at or beyond the bound that was passed.
fn Search.score(edit self, position: Position, depth: Int, floor: Int, ceiling: Int) -> Int {
  if @positions_left <= 0 { fail OutOfPositions {} }
  @positions_left -= 1
  if position.outcome() is some(outcome) { return final_score(outcome, position.turn, depth) }
  if @seen_twice.has(position) { return draw }
  if depth <= 0 { return judge.advantage(position.board, position.turn) }

  can_come_back = depth >= shortest_lap
  if can_come_back { @enter(position) }
  var moves = position.moves(), best = floor
  moves.sort_by(move => -@refutations[move_index(move)])
  for move in moves {
    best = max(best, -@score(position.after(move), depth - 1, -ceiling, -best))
    if best >= ceiling {
      @refutations[move_index(move)] += depth * depth
      break
    }
  }

  if can_come_back { @leave(position) }
  best
}

// More depth is left at an earlier ending, so a win is hurried and a loss is put off.
fn final_score(outcome: Outcome, army: Army, depth_left: Int) -> Int {
  :won(winner, _) = outcome else return draw
  score = win + cost_of_delay * depth_left
  if winner == army { score } else { -score }
}

fn move_index(move: Move) -> Int {
  match move {
    :swing => 0
    :step(from, to) => 1 + from.index() * square_count + to.index()
  }
}
