import colors { ColorSupport }
import extra/tui { Run }
import ./contrast { contrast, inks, runs_shown }
import ./diagrams { board_of, square }
import ./games { step }
import ./screens { flat_board, folded_board, squares_marked, shove_mark_at }

fn drawn(scene: Scene) -> Text {
  var frame = Frame.new((width, height))
  draw(edit frame, scene)
  frame.text()
}

// The board and its pieces

test "the start is drawn as a mirror image, with the cursor and the square that it faces" {
  lines =
    drawn(Scene { position: Position {}, cursor: square("B2") }).lines().map(line => Text(line))
  expect lines[5..9] == [
    "  │  ▗█▖                ┏     ┓       │ │       ╭     ╮                ▄▄▄  │",
    "2 │  ▟█▙                              │ │                              ███  │ 2",
    "  │ ▁█3█▁               ┗ ▟1▙ ┛       │ │       ╰ ▜1▛ ╯               ▁▜3▛▁ │",
    "  │ BUTTER▀▀▀▀▀▀▀▀▀▀▀▀▀▀▀▀▀▀▀▀▀▀▀▀▀▀▀▀│ │▀▀▀▀▀▀▀▀▀▀▀▀▀▀▀▀▀▀▀▀▀▀▀▀▀▀▀▀ BUTTER│",
  ]
  expect lines[bottom]
    == "  ╰── E ──── D ──── C ──── B ──── A ──╯ ╰── a ──── b ──── c ──── d ──── e ──╯"
}

test "every piece of any board is drawn" (position: Position) {
  text = drawn(Scene { position })
  expect text.count("▜") == position.board.count(:leftovers)
  expect text.count("▟1▙") + text.count("█2█") + text.count("█3█")
    == position.board.count(:condiments)
}

test "every piece is drawn on its own square" (position: Position, cursor: Square) {
  expect flat_board(drawn(Scene { position, cursor })) == position.board
}

// The marks

test "an open door marks each shove, and a shut one is bridged" {
  position = Position { board: board_of(["....T|s....", "...M.|.t...", "M....|....s"]) }
  open = drawn(Scene { position })
  expect open.contains(each("▜1▛»", "‹█2█", "▜1▛✗")) and not open.contains("═")
  expect not drawn(Scene { position, is_over: true }).contains("✗")
  shut = drawn(Scene { position: Position { ..position, is_shut: true } })
  expect shut.count("╪═╪") == shelf_count and not shut.contains("✗")
}

test "each piece's shove mark says what a slam would do to it" (pieces: Board) {
  text = drawn(Scene { position: Position { board: pieces } })
  for at in squares {
    facing = pieces.shelf(at.half.other(), at.shelf)
    landing = shove.landings(pieces.shelf(at.half, at.shelf), facing)[at.slot]
    slides = if at.half is :door { ['‹', '«'] } else { ['›', '»'] }
    expect shove_mark_at(text, at)
      == if pieces.at(at) is none or landing == at.slot {
        none
      } else if landing >= slot_count {
        '✗'
      } else {
        slides[landing - at.slot - 1]
      }
  }
}

test "a held piece's targets are marked" {
  text = drawn(Scene { position: Position {}, held: square("C1"), targets: [square("D2")] })
  expect text.count("●") == 1 and text.count("▲") == 1
}

test "the last move's squares are lit, and no others" {
  plain = Scene { position: Position {} }
  lit = Scene { ..plain, trail: [square("B1"), square("c3")] }
  expect squares.filter(at => lit.background(at) != plain.background(at)) == lit.trail
}

test "just the last move's squares have its mark, which hides nothing" (scene: Scene) {
  marked = Scene { ..scene, trail: each(scene.trail, squares) }
  expect squares_marked(drawn(marked), '*') == squares.filter(at => marked.trail.has(at))
  expect drawn(marked).replace("*", " ") == drawn(Scene { ..scene, trail: [] })
}

// A slam

fn drawn_slam(before: Board, frame_number: Int) -> Text {
  var frame = Frame.new((width, height))
  draw_slam(edit frame, Position { board: before }, frame_number)
  frame.text()
}

test "the fridge's pieces stay where they were as the door starts to fold" {
  before = board_of(["....T|s....", "...M.|.t..."])
  shown = flat_board(drawn_slam(before, 0))
  expect squares.all(at => at.half is :door or shown.at(at) == before.at(at))
}

test "once the door has folded, a slam shows the pieces as they met, and then as they landed" {
  before = board_of(["....T|s....", "...M.|.t...", "M....|....s", ".S.m.|.S.T."])
  after = board_of(["....T|..s..", "..M..|.t...", "M....|.....", "...m.|..ST."])
  shown = List.filled_by(slam_frames, number => folded_board(drawn_slam(before, number)))
  expect shown[folding_widths.size..]
    == List.filled(frames_face_to_face, before) + List.filled(frames_after_shoves, after)
}

test "a slam of any board ends on the board that play goes on from" (before: Board) {
  expect folded_board(drawn_slam(before, slam_frames - 1))
    == Position { board: before }.after(:swing).board
}

// The colors

fn runs_of(scene: Scene, palette: ColorSupport) -> List<Run> {
  var frame = Frame.new((width, height))
  draw(edit frame, scene)
  runs_shown(frame, palette)
}

// The text that a terminal with these colors would show in the color of its own background.
fn invisible_text(scene: Scene, palette: ColorSupport) -> Text {
  runs_of(scene, palette)
    .filter(run => run.style.color is not :usual and run.style.color == run.style.background)
    .map(run => run.text.trim())
    .join("")
}

test "a mustard that's picked up can be seen on a terminal with 16 colors" {
  expect invisible_text(Scene { position: Position {}, held: square("C1") }, :ansi16) == ""
}

test "nothing in any scene has the color of its background, with 16 colors or 256" (scene: Scene) {
  lit = Scene { ..scene, trail: each(scene.trail, squares) }
  expect invisible_text(lit, each(:ansi16, :ansi256)) == ""
}

fn has_any(text: Str, chars: Str) -> Bool { text.chars.any(char => chars.char_list().has(char)) }

// A piece's height is printed in reverse. A dish has some of the same blocks as a piece.
fn is_part_of_piece(run: Run) -> Bool {
  run.style.reverse or has_any(run.text.replace("▁▄▄▄▁", ""), "▟▙▗▖█▄▜▛")
}

fn must_be_legible(run: Run) -> Bool { is_part_of_piece(run) or has_any(run.text, "*●▲‹›«»✗") }

fn too_faint(runs: [Run]) -> List<Text> {
  runs
    .filter(run => must_be_legible(run) and contrast(run.style) < 3.0)
    .map(run => "{run.text.trim()} at {contrast(run.style).to_fixed(1)}")
}

test "the pieces and dots can be read when the sachet on B2 is picked up" {
  targets = ["A1", "A2", "A3", "C2", "C3"].map(square)
  runs =
    runs_of(Scene { position: Position {}, held: square("B2"), targets }, each(:ansi16, :ansi256))
  expect runs.count(run => run.style.reverse) == 14 and runs.sum(run => run.text.count("●")) == 5
  expect too_faint(runs) == []
}

test "a ketchup that has just moved can be read with the door shut" {
  position = Position { is_shut: true }.after(step("E2", "D2"))
  scene = Scene { position, trail: [square("E2"), square("D2")] }
  expect too_faint(runs_of(scene, each(:ansi16, :ansi256))) == []
}

fn board_full_of(door: Piece, fridge: Piece) -> Board {
  var full = Board {}
  for at in squares {
    full.put(at, if at.half is :door { door } else { fridge })
  }

  full
}

fn each_piece() -> Piece { Piece { army: each(Army.all), rank: each(Rank.all) } }

// Where the heights differ, every piece on one half has a shove's mark.
test "every piece, dot and shove mark is 3 to 1 on every square, lit or not, in either light" {
  pieces = board_full_of(each_piece(), Piece { army: :leftovers, rank: :medium })
  scene = Scene {
    position: Position { board: pieces, is_shut: each(false, true) },
    targets: each([], squares),
    trail: each([], squares),
  }

  expect too_faint(runs_of(scene, each(:ansi16, :ansi256))) == []
}

test "the pieces, dots and shove marks of any scene are 3 to 1" (scene: Scene) {
  expect too_faint(runs_of(scene, each(:ansi16, :ansi256))) == []
}

test "the pieces are 3 to 1 in the menu's lineup" {
  var frame = Frame.new(lineup_size)
  draw_lineup(edit frame, each(Army.all))
  runs = runs_shown(frame, each(:ansi16, :ansi256))
  expect runs.count(run => run.style.reverse) == Rank.all.size and too_faint(runs) == []
}

test "the pieces are 3 to 1 throughout a slam" {
  var frame = Frame.new((width, height))
  draw_slam(edit frame, Position {}, each(0..slam_frames))
  expect too_faint(runs_shown(frame, each(:ansi16, :ansi256))) == []
}

fn army_inks(army: Army, is_shut: Bool, palette: ColorSupport) -> Set<Int> {
  var found = Set<Int>()
  for rank in Rank.all {
    position = Position {
      board: board_full_of(Piece { army, rank }, Piece { army, rank }),
      is_shut,
    }

    for run in runs_of(Scene { position, trail: [square("B2")] }, palette) {
      if is_part_of_piece(run) { found.extend(inks(run.style)) }
    }
  }

  found
}

test "the armies never share a color on one board" {
  (is_shut, palette) = (each(false, true), each(ColorSupport.ansi16, :ansi256))
  expect not army_inks(:condiments, is_shut, palette)
    .has_any(army_inks(:leftovers, is_shut, palette))
}

fn backgrounds(scene: Scene, palette: ColorSupport) -> List<Color> {
  runs_of(scene, palette).filter(must_be_legible).map(run => run.style.background)
}

test "a lit square has a color that no unlit one has" {
  plain = Scene { position: Position { is_shut: each(false, true) }, targets: squares }
  palette = each(ColorSupport.ansi16, :ansi256)
  unlit = backgrounds(plain, palette)
  expect not backgrounds(Scene { ..plain, trail: squares }, palette).any(lit => unlit.has(lit))
}
