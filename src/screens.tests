// Reads a board back from the text of a screen, for tests. The rows and columns are worked out
// afresh here, so that a slip in src/picture.stet doesn't move them too.
import ./board { Board, Piece, Square, squares }

// The picture of the board, and whatever follows it.
pub fn below_title(screen: Str) -> Str { screen.cut('\n').1 else panic("a screen has a title") }

// The five lines below the board.
pub fn status(screen: Str) -> List<Text> { screen.lines()[19..24].map(line => Text(line.trim())) }

// A piece is known by its bottom row.
table piece_shown(base: Str) -> Piece? {
  "▟1▙" => Piece { army: :condiments, rank: :short }
  "█2█" => Piece { army: :condiments, rank: :medium }
  "█3█" => Piece { army: :condiments, rank: :tall }
  "▜1▛" => Piece { army: :leftovers, rank: :short }
  "▜2▛" => Piece { army: :leftovers, rank: :medium }
  "▜3▛" => Piece { army: :leftovers, rank: :tall }
  else  => none
}

// The three characters from this column on, just above the square's shelf.
fn base_at(picture: Str, square: Square, column: Int) -> Text {
  var base = ""
  for at, char in picture.lines()[3 + 4 * square.shelf].char_list() {
    if column <= at < column + 3 { base.push_char(char) }
  }

  base
}

fn read_board(picture: Str, column_of: fn(Square) -> Int) -> Board {
  var shown = Board {}
  for square in squares {
    shown.put(square, piece_shown(base_at(picture, square, column_of(square))))
  }

  shown
}

fn flat_column(square: Square) -> Int {
  if square.half is :door { 33 - 7 * square.slot } else { 43 + 7 * square.slot }
}

// The board as it's drawn between moves, with the door on the left.
pub fn flat_board(picture: Str) -> Board { read_board(picture, flat_column) }

// The board as it's drawn in a slam, with both halves' pieces on the fridge's shelves.
pub fn folded_board(picture: Str) -> Board {
  read_board(picture, square => (if square.half is :door { 41 } else { 44 }) + 7 * square.slot)
}

// The shove mark behind the piece on this square, if it has one.
pub fn shove_mark_at(picture: Str, square: Square) -> Char? {
  column = flat_column(square) + if square.half is :door { -1 } else { 3 }
  base_at(picture, square, column)
    .char_list()
    .first_items(1)
    .first_where(char => char is '‹' | '«' | '›' | '»' | '✗')
}

// The squares that have this character anywhere in their seven columns and four rows.
pub fn squares_marked(picture: Str, mark: Char) -> List<Square> {
  lines = picture.lines()
  squares.filter(square => {
    top = 1 + 4 * square.shelf
    left = flat_column(square) - 2
    lines[top..top + 4].any(line => has_between(line, mark, left, left + 7))
  })
}

fn has_between(line: Str, mark: Char, from: Int, to: Int) -> Bool {
  for column, char in line.char_list() {
    if char == mark and from <= column < to { return true }
  }

  false
}
