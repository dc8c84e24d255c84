// The two halves of the board, their squares, and the pieces that stand on them.

pub const shelf_count = 4
pub const slot_count = 5
pub const square_count = 2 * shelf_count * slot_count

// Shelves are counted from the top, and the slots of a shelf from the hinge.
pub type ShelfNumber = Int where 0 <= it < shelf_count
pub type Slot = Int where 0 <= it < slot_count

pub type Half = door | fridge

pub fn Half.other(self) -> Half {
  if self is :door { :fridge } else { :door }
}

pub table Army | title: Str   | home: Half {
  condiments   | "Condiments" | :door
  leftovers    | "Leftovers"  | :fridge
}

pub fn Army.other(self) -> Army {
  claim result != self

  if self is :condiments { :leftovers } else { :condiments }
}

// The dish that this army defends. The two dishes face each other.
pub fn Army.dish(self) -> Square { Square { half: @home, shelf: 1, slot: slot_count - 1 } }

pub table Rank | height: Int {
  short        | 1
  medium       | 2
  tall         | 3
}

pub data Piece { army: Army, rank: Rank }

pub table piece_name(army: Army, rank: Rank) -> Str {
  :condiments | :short  => "soy sachet"
  :condiments | :medium => "mustard"
  :condiments | :tall   => "ketchup"
  :leftovers  | :short  => "dumpling"
  :leftovers  | :medium => "rice tub"
  :leftovers  | :tall   => "soup flask"
}

pub fn Piece.name(self) -> Str { piece_name(@army, @rank) }

pub data Square { half: Half, shelf: ShelfNumber, slot: Slot }

pub const squares: List<Square> = list_squares()

fn list_squares() -> List<Square> {
  var found = List<Square>()
  for half in Half.all {
    for shelf in 0..shelf_count {
      for slot in 0..slot_count { found.push(Square { half, shelf, slot }) }
    }
  }

  found
}

pub proof fn every_square_is_listed() {
  claim every square: Square { squares.has(square) }
}

// The square's place in `squares`.
pub fn Square.index(self) -> Int { (Int(@half) * shelf_count + @shelf) * slot_count + @slot }

// The square that this one meets when the door is shut.
pub fn Square.facing(self) -> Square {
  claim result.half != @half and result.shelf == @shelf and result.slot == @slot

  Square { ..self, half: @half.other() }
}

pub proof fn squares_meet_in_pairs(a: Square, b: Square) {
  claim a.facing().facing() == a
  claim if a.facing() == b.facing() { a == b }
}

// The square that's this far away on the same half, if there is one.
pub fn Square.offset(self, shelves: Int, slots: Int) -> Square? {
  Square { ..self, shelf: try ShelfNumber.of(@shelf + shelves), slot: try Slot.of(@slot + slots) }
}

pub fn Square.is_dish(self) -> Bool { Army.all.any(army => army.dish() == self) }

// The slot's letter is a capital in the door, so B2 faces b2.
pub fn Square.column_name(self) -> Str {
  letters = if @half is :door { ["A", "B", "C", "D", "E"] } else { ["a", "b", "c", "d", "e"] }
  letters[@slot]
}

pub fn Square.name(self) -> Text { "{@column_name()}{@shelf + 1}" }

pub type Shelf = [Piece?; slot_count]

pub const empty_shelf: Shelf = [none; slot_count]

pub data Board { halves: [[Shelf; shelf_count]; 2] = [[empty_shelf; shelf_count]; 2] }

// Each army starts like this on its own half, with the hinge on the left.
const formation: [[Rank?; slot_count]; shelf_count] = [
  [none, :short, :medium, none, none],
  [none, :short, none, none, :tall],
  [none, :short, none, none, none],
  [none, :short, :medium, none, none],
]

pub fn Board.start() -> Board {
  var board = Board {}
  for square in squares {
    army: Army = if square.half is :door { :condiments } else { :leftovers }
    board.put(square, formation[square.shelf][square.slot].map(rank => Piece { army, rank }))
  }

  board
}

pub fn Board.shelf(self, half: Half, shelf: ShelfNumber) -> Shelf { @halves[Int(half)][shelf] }

pub fn Board.at(self, square: Square) -> Piece? {
  claim result == @shelf(square.half, square.shelf)[square.slot]

  @halves[Int(square.half)][square.shelf][square.slot]
}

pub fn Board.put(edit self, square: Square, piece: Piece?) {
  @halves[Int(square.half)][square.shelf][square.slot] = piece
}

pub fn Board.holds(self, square: Square, army: Army) -> Bool {
  claim result == any rank: Rank { @at(square) == Piece { army, rank } }

  @at(square) is some(piece) and piece.army == army
}

pub spec fn Board.has_pieces(self, army: Army) -> Bool {
  any square: Square { @at(square) is some(piece) and piece.army == army }
}

pub fn Board.count(self, army: Army) -> Int { squares.count(square => @holds(square, army)) }
