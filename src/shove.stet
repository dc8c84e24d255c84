// What happens to the pieces when the door shuts.
//
// A shelf is shoved by reading it and the shelf that it faces, and writing a new one. So no shove
// can see the result of another.
import ./board { Board, Half, Piece, Shelf, Slot, Square, empty_shelf, shelf_count, slot_count }

// How many slots a piece is shoved by the one that it meets.
pub fn force(piece: Piece?, facing: Piece?) -> Int {
  claim if piece is some(short) and facing is some(tall) and tall.rank.height > short.rank.height {
    result == tall.rank.height - short.rank.height
  } else {
    result == 0
  }

  target = piece else return 0
  shover = facing else return 0
  max(shover.rank.height - target.rank.height, 0)
}

// The rule in other words: a piece goes as far as it's shoved, or else just far enough to stay
// behind every piece that was in front of it.
pub spec fn resting_slot(shelf: Shelf, facing: Shelf, slot: Slot) -> Int {
  max(slot + force(shelf[slot], facing[slot]), first_free_slot(shelf, facing, slot))
}

spec fn first_free_slot(shelf: Shelf, facing: Shelf, slot: Int) -> Int {
  if not 0 < slot <= slot_count { return 0 }
  free = first_free_slot(shelf, facing, slot - 1)
  if shelf[slot - 1] is none { return free }
  max(slot - 1 + force(shelf[slot - 1], facing[slot - 1]), free) + 1
}

// Where the piece in each slot ends up. From `slot_count` on, that's off the shelf.
pub fn landings(shelf: Shelf, facing: Shelf) -> [Int; slot_count] {
  claim every slot in 0..slot_count { result[slot] == resting_slot(shelf, facing, slot) }

  // No piece moves toward the hinge, or passes or lands on another.
  claim every slot in 0..slot_count { result[slot] >= slot }
  claim every back in 0..slot_count {
    every front in 0..back {
      if shelf[front] is not none { result[front] < result[back] }
    }
  }

  // There are shove marks for one slot and for two, and none for more.
  claim every slot in 0..slot_count { result[slot] <= slot + 2 }

  // A piece stays put unless a taller one meets it, or one from in front runs into it.
  claim every slot in 0..slot_count {
    result[slot] == slot
      or force(shelf[slot], facing[slot]) > 0
      or any front in 0..slot { shelf[front] is not none and result[front] >= slot }
  }

  var landing = [0; slot_count], free = 0
  for slot in 0..slot_count {
    landing[slot] = max(slot + force(shelf[slot], facing[slot]), free)
    if shelf[slot] is not none { free = landing[slot] + 1 }
  }

  landing
}

pub fn shoved(shelf: Shelf, facing: Shelf) -> Shelf {
  // A piece is lost only if it's pushed past the end.
  claim every slot in 0..slot_count {
    rest = resting_slot(shelf, facing, slot)
    if shelf[slot] is not none and rest < slot_count { result[rest] == shelf[slot] }
  }

  // No piece comes from nowhere.
  claim every rest in 0..slot_count {
    result[rest] is none or any slot in 0..slot_count {
      shelf[slot] is not none and resting_slot(shelf, facing, slot) == rest
    }
  }

  // Whatever the rule is, a slam mustn't breed pieces, or harm a shelf on which nobody is
  // outmatched.
  claim every kind: Piece {
    result.count(piece => piece == kind) <= shelf.count(piece => piece == kind)
  }

  claim if every slot in 0..slot_count { force(shelf[slot], facing[slot]) == 0 } { result == shelf }

  landing = landings(shelf, facing)
  var after = empty_shelf
  for slot in 0..slot_count {
    if shelf[slot] is not none and landing[slot] < slot_count { after[landing[slot]] = shelf[slot] }
  }

  after
}

// Of two shelves that meet, the piece that's nearest the hinge stays, or the taller of two does. So
// no slam leaves both armies with nothing.
pub proof fn a_slam_spares_somebody(door: Shelf, fridge: Shelf) {
  require door != empty_shelf or fridge != empty_shelf
  claim shoved(door, fridge) != empty_shelf or shoved(fridge, door) != empty_shelf
}

pub fn after_shutting(before: Board) -> Board {
  claim every half: Half {
    every shelf in 0..shelf_count {
      result.shelf(half, shelf)
        == shoved(before.shelf(half, shelf), before.shelf(half.other(), shelf))
    }
  }

  [door, fridge] = before.halves
  var after = Board {}
  for shelf in 0..shelf_count {
    after.halves[0][shelf] = shoved(door[shelf], fridge[shelf])
    after.halves[1][shelf] = shoved(fridge[shelf], door[shelf])
  }

  after
}

// `to` is none for a piece that falls off its shelf.
pub data Shove { piece: Piece, from: Square, to: Square? }

// The pieces that shutting the door would move, to show to the player.
pub fn shoves(before: Board) -> List<Shove> {
  var found = List<Shove>()
  for from in board.squares {
    piece = before.at(from) else continue
    facing = before.shelf(from.half.other(), from.shelf)
    landing = landings(before.shelf(from.half, from.shelf), facing)[from.slot]
    if landing == from.slot { continue }
    found.push(Shove { piece, from, to: Slot.of(landing).map(slot => Square { ..from, slot }) })
  }

  found
}
