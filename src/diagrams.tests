// Boards as text, for tests. A diagram has a line for each shelf, laid out as on the screen: the
// door, the hinge and then the fridge. S, M and T are the short, medium and tall condiments, and s,
// m and t are the leftovers.
import ./board { Board, Piece, Square, squares, slot_count }

table piece_for(letter: u8) -> Piece? {
  'S'  => Piece { army: :condiments, rank: :short }
  'M'  => Piece { army: :condiments, rank: :medium }
  'T'  => Piece { army: :condiments, rank: :tall }
  's'  => Piece { army: :leftovers, rank: :short }
  'm'  => Piece { army: :leftovers, rank: :medium }
  't'  => Piece { army: :leftovers, rank: :tall }
  else => none
}

// Shelves that are left out at the bottom are empty.
pub fn board_of(lines: [Str]) -> Board {
  var drawn = Board {}
  for each_square in squares {
    line = lines.get(each_square.shelf) else continue
    offset = each_square.slot + 1
    column = if each_square.half is :door { slot_count - offset } else { slot_count + offset }
    drawn.put(each_square, piece_for(line[column]))
  }

  drawn
}

pub fn square(name: Str) -> Square {
  squares.first_where(each_square => each_square.name() == name) else panic("no square {name}")
}
