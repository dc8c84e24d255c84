import ./diagrams { board_of, square }

fn drawn(scene: Scene) -> Text {
  var frame = Frame.new((width, height))
  draw(edit frame, scene)
  frame.text()
}

test "the start is drawn as a mirror image, with the cursor and the square that it faces" {
  lines =
    drawn(Scene { position: Position {}, cursor: square("B2") }).lines().map(line => Text(line))
  expect lines[5..9] == [
    "  │  ▗█▖                ┏     ┓       │ │       ╭     ╮                ▄▄▄  │",
    "2 │  ▟█▙                              │ │                              ███  │ 2",
    "  │ ▁█3█▁               ┗ ▟1▙ ┛       │ │       ╰ ▜1▛ ╯               ▁▜3▛▁ │",
    "  │ BUTTER▀▀▀▀▀▀▀▀▀▀▀▀▀▀▀▀▀▀▀▀▀▀▀▀▀▀▀▀│ │▀▀▀▀▀▀▀▀▀▀▀▀▀▀▀▀▀▀▀▀▀▀▀▀▀▀▀▀ BUTTER│",
  ]
  expect lines[bottom]
    == "  ╰── E ──── D ──── C ──── B ──── A ──╯ ╰── a ──── b ──── c ──── d ──── e ──╯"
}

test "an open door warns of each shove, and a shut one is bridged" {
  position = Position { board: board_of(["....T|s....", "...M.|.t...", "M....|....s"]) }
  open = drawn(Scene { position })
  expect open.contains(each("▜1▛»", "‹█2█", "▜1▛✗")) and not open.contains("═")
  expect not drawn(Scene { position, is_over: true }).contains("✗")
  shut = drawn(Scene { position: Position { ..position, is_shut: true } })
  expect shut.count("╪═╪") == shelf_count and not shut.contains("✗")
}

test "a held piece's targets are marked" {
  text = drawn(Scene { position: Position {}, held: square("C1"), targets: [square("D2")] })
  expect text.count("●") == 1 and text.count("▲") == 1
}

test "every piece of any board is drawn" (position: Position) {
  text = drawn(Scene { position })
  expect text.count("▜") == position.board.count(:leftovers)
  expect text.count("▟1▙") + text.count("█2█") + text.count("█3█")
    == position.board.count(:condiments)
}
