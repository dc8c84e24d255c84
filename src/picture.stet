// Draws the board, laid flat with the door on the left and the hinge in the middle.
//
// Every mark has its own shape as well as its own color, so the game can be played with NO_COLOR.
// A terminal with 16 colors gets the nearest of those. With 16 or 256, a piece, a dot or a shove's
// mark needs a contrast of 3 to 1 with its square. With 16, that leaves red, blue and black while
// the light is on, and rules them out on a lit square while it's off.
import extra/tui { Color, Frame, Style }
import ./board { Army, Board, Half, Piece, Rank, Square, shelf_count, slot_count, squares }
import ./position { Position }
import ./shove { Shove }

// A square has three rows for its piece, and then the shelf.
const square_width = 7
const square_height = 4
const piece_rows = square_height - 1

// Where each mark goes, as a column and a row from its square's top left. The last move's * is
// beside the piece, a target's ● is in the middle, and the held piece's ▲ is on the shelf below it.
const last_move_spot = (1, piece_rows / 2)
const target_spot = (square_width / 2, piece_rows / 2)
const held_spot = (square_width / 2, piece_rows)

const half_width = slot_count * square_width
const bottom = shelf_count * square_height + 1
const hinge = half_width + 4

pub const width = 2 * hinge + 1
pub const height = bottom + 1

pub data Scene {
  position: Position,
  is_over: Bool = false,
  cursor: Square? = none,
  held: Square? = none,
  targets: List<Square> = [],

  // The squares that are lit for the last move.
  trail: List<Square> = [],
}

// The light goes out while the door is shut. Squares are `plain` and `checked` by turns, unless
// they're `lit` for the last move or the held piece.
table Light | plain: u8 | checked: u8 | lit: u8 | shelf: u8 | dish: u8 | ink: u8 | faint: u8 {
  on        | 231       | 195         | 229     | 110       | 136      | 16      | 246
  off       | 234       | 236         | 60      | 68        | 220      | 231     | 244
}

table piece_color(light: Light, army: Army, rank: Rank) -> u8 {
  :on  | :condiments | :short  => 88
  :on  | :condiments | :medium => 166
  :on  | :condiments | :tall   => 160
  :on  | :leftovers  | :short  => 27
  :on  | :leftovers  | :medium => 61
  :on  | :leftovers  | :tall   => 19
  :off | :condiments | :short  => 222
  :off | :condiments | :medium => 226
  :off | :condiments | :tall   => 214
  :off | :leftovers  | :short  => 79
  :off | :leftovers  | :medium => 81
  :off | :leftovers  | :tall   => 152
}

table dot_color(light: Light) -> Color {
  :on  => :numbered(16)
  :off => :numbered(47)
}

// A piece is as many rows tall as its height, which is printed in the middle of its last row.
table sprite(army: Army, rank: Rank) -> [Str; piece_rows] {
  :condiments | :short  => ["", "", "▟ ▙"]
  :condiments | :medium => ["", "▗█▖", "█ █"]
  :condiments | :tall   => ["▗█▖", "▟█▙", "█ █"]
  :leftovers  | :short  => ["", "", "▜ ▛"]
  :leftovers  | :medium => ["", "▄▄▄", "▜ ▛"]
  :leftovers  | :tall   => ["▄▄▄", "███", "▜ ▛"]
}

const butter = Style { color: :numbered(16), background: :numbered(220), bold: true }
const alarm: Color = :numbered(197)
const casing = Style { color: :numbered(67) }

fn Scene.light(self) -> Light {
  if @position.is_shut { :off } else { :on }
}

fn Scene.background(self, square: Square) -> Color {
  if @held == square or @trail.has(square) { return :numbered(@light().lit) }
  :numbered(if (square.shelf + square.slot) % 2 == 0 { @light().plain } else { @light().checked })
}

fn left_of(square: Square) -> Int {
  match square.half {
    :door => hinge - 1 - (square.slot + 1) * square_width
    :fridge => hinge + 2 + square.slot * square_width
  }
}

fn top_of(square: Square) -> Int { 1 + square.shelf * square_height }

pub fn draw(edit frame: Frame, scene: Scene) {
  for half in Half.all { draw_half(edit frame, scene, half) }
  draw_hinge(edit frame, scene.position.is_shut)
  for square in squares { draw_piece(edit frame, scene, square, left_of(square) + 2) }

  if not scene.position.is_shut and not scene.is_over {
    for coming in shove.shoves(scene.position.board) { draw_shove_mark(edit frame, scene, coming) }
  }

  ink: Color = :numbered(scene.light().ink)
  for square in scene.trail {
    write_on_square(edit frame, scene, square, last_move_spot, "*", ink)
  }

  dot = dot_color(scene.light())
  for target in scene.targets {
    write_on_square(edit frame, scene, target, target_spot, "●", dot)
  }

  if scene.held is some(held) {
    write_on_square(edit frame, scene, held, held_spot, "▲", dot)
  }

  if scene.cursor is some(cursor) {
    draw_corners(edit frame, scene, cursor, ["┏", "┓", "┗", "┛"], scene.light().ink)
    draw_corners(edit frame, scene, cursor.facing(), ["╭", "╮", "╰", "╯"], scene.light().faint)
  }
}

// A slam is shown in frames. The door folds over the fridge, the pieces stand face to face in the
// dark, and then they're shoved. These are the door's widths as it folds, in percent.
const folding_widths = [90, 70, 40, 15, -15, -45, -75, -100, -100, -100]
const frames_face_to_face = 12
const frames_after_shoves = 12

pub const slam_frames = folding_widths.size + frames_face_to_face + frames_after_shoves

pub fn draw_slam(edit frame: Frame, before: Position, frame_number: Int) {
  if folding_widths.get(frame_number) is some(percent) {
    draw_folding(edit frame, Scene { position: before }, percent)
  } else if frame_number < folding_widths.size + frames_face_to_face {
    draw_face_to_face(edit frame, before.board)
  } else {
    draw_face_to_face(edit frame, shove.after_shutting(before.board))
  }
}

fn draw_folding(edit frame: Frame, scene: Scene, percent: Int) {
  draw_half(edit frame, scene, :fridge)
  for square in squares.filter(each_square => each_square.half is :fridge) {
    draw_piece(edit frame, scene, square, left_of(square) + 2)
  }

  reach = half_width * percent.abs() / 100
  left = if percent > 0 { hinge - 2 - reach } else { hinge + 1 }
  draw_box(edit frame, left, left + reach + 1)
  enamel = Style { color: :numbered(scene.light().shelf), background: :numbered(255), bold: true }
  for row in 1..bottom {
    shows_shelf = percent > 0 and row % square_height == 0
    frame.put(left + 1, row, (if shows_shelf { "▀" } else { " " }).repeat(reach), enamel)
  }

  if percent == -100 {
    frame.put(left + reach / 2 - 3, bottom / 2, "S L A M !", Style { ..enamel, color: alarm })
  }

  // From the side, there's no room for the door's pieces, and from outside they can't be seen.
  if percent < 40 { return }
  for square in squares.filter(each_square => each_square.half is :door) {
    from_hinge = (hinge - 1 - left_of(square) - square_width / 2) * percent / 100
    draw_piece(edit frame, scene, square, hinge - 2 - from_hinge)
  }
}

// Each square of the fridge shows its own piece, and the door's to the left of that.
fn draw_face_to_face(edit frame: Frame, pieces: Board) {
  scene = Scene { position: Position { board: pieces, is_shut: true } }
  draw_half(edit frame, scene, :fridge)
  for square in squares {
    column = if square.half is :door { left_of(square.facing()) } else { left_of(square) + 3 }
    draw_piece(edit frame, scene, square, column)
  }
}

pub const lineup_size = (Rank.all.size * square_width, square_height)

// One piece of each rank, on a shelf by themselves.
pub fn draw_lineup(edit frame: Frame, army: Army) {
  shelf = Style { color: :numbered(Light.on.shelf), background: :numbered(Light.on.plain) }
  for row in 0..square_height {
    frame.put(0, row, (if row == piece_rows { "▀" } else { " " }).repeat(frame.columns), shelf)
  }

  for slot, rank in Rank.all {
    draw_sprite(
      edit frame,
      Piece { army, rank },
      (slot * square_width + 2, 0),
      :on,
      shelf.background,
    )
  }
}

fn draw_half(edit frame: Frame, scene: Scene, half: Half) {
  left = if half is :door { hinge - half_width - 2 } else { hinge + 1 }
  draw_box(edit frame, left, left + half_width + 1)
  frame.put(left + 2, 0, " {half.name.upper_ascii()} ", Style { bold: true })
  for square in squares.filter(each_square => each_square.half == half) {
    draw_square(edit frame, scene, square)
    frame.put(left_of(square) + 2, bottom, " {square.column_name()} ", Style {})
    label_column = if half is :door { 0 } else { width - 1 }
    frame.put(label_column, top_of(square) + 1, "{square.shelf + 1}", Style {})
  }
}

fn draw_box(edit frame: Frame, left: Int, right: Int) {
  line = "─".repeat(right - left - 1)
  frame.put(left, 0, "╭{line}╮", casing)
  frame.put(left, bottom, "╰{line}╯", casing)
  for row in 1..bottom {
    for column in [left, right] { frame.put(column, row, "│", casing) }
  }
}

// While the door is shut, each shelf is bridged to the one that it meets.
fn draw_hinge(edit frame: Frame, is_shut: Bool) {
  for shelf in 1..=shelf_count {
    row = shelf * square_height
    if is_shut {
      frame.put(hinge - 1, row, "╪═╪", Style { color: :numbered(172), bold: true })
    } else if shelf is 1 | 3 {
      frame.put(hinge - 1, row, "├o┤", casing)
    }
  }
}

fn draw_square(edit frame: Frame, scene: Scene, square: Square) {
  shelf_color: Color = :numbered(scene.light().shelf)
  for row in 0..piece_rows {
    write_on_square(edit frame, scene, square, (0, row), " ".repeat(square_width), shelf_color)
  }

  if square.is_dish() {
    dish_color: Color = :numbered(scene.light().dish)
    write_on_square(edit frame, scene, square, (1, piece_rows - 1), "▁▄▄▄▁", dish_color)
    frame.put(
      left_of(square),
      top_of(square) + piece_rows,
      "BUTTER".pad_start(square_width),
      butter,
    )
  } else {
    write_on_square(
      edit frame,
      scene,
      square,
      (0, piece_rows),
      "▀".repeat(square_width),
      shelf_color,
    )
  }
}

fn draw_piece(edit frame: Frame, scene: Scene, square: Square, column: Int) {
  piece = scene.position.board.at(square) else return
  draw_sprite(edit frame, piece, (column, top_of(square)), scene.light(), scene.background(square))
}

fn draw_sprite(
  edit frame: Frame,
  piece: Piece,
  corner: (Int, Int),
  light: Light,
  background: Color,
) {
  (left, top) = corner
  style = Style { color: :numbered(piece_color(light, piece.army, piece.rank)), background }
  for row, line in sprite(piece.army, piece.rank) { frame.put(left, top + row, line, style) }
  label = Style { ..style, reverse: true, bold: true }
  frame.put(left + 1, top + piece_rows - 1, "{piece.rank.height}", label)
}

// Shows, behind a piece, what shutting the door now would do to it.
fn draw_shove_mark(edit frame: Frame, scene: Scene, coming: Shove) {
  in_door = coming.from.half is :door
  sign = match coming.to {
    none => "✗"
    some(to) if to.slot == coming.from.slot + 1 => if in_door { "‹" } else { "›" }
    else => if in_door { "«" } else { "»" }
  }

  behind = (if in_door { 1 } else { square_width - 2 }, piece_rows - 1)
  write_on_square(edit frame, scene, coming.from, behind, sign, alarm)
}

fn draw_corners(edit frame: Frame, scene: Scene, square: Square, corners: [Str; 4], color: u8) {
  for i, corner in corners {
    spot = (i % 2 * (square_width - 1), i / 2 * (piece_rows - 1))
    write_on_square(edit frame, scene, square, spot, corner, :numbered(color))
  }
}

// Writes on a square's background. The spot's column and row count from the square's top left.
fn write_on_square(
  edit frame: Frame,
  scene: Scene,
  square: Square,
  spot: (Int, Int),
  text: Str,
  color: Color,
) {
  (column, row) = spot
  style = Style { color, background: scene.background(square), bold: true }
  frame.put(left_of(square) + column, top_of(square) + row, text, style)
}
