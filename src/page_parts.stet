// What several pages share.
import extra/term_ui as ui
import extra/tui { Key, Style }
import ./commentary { Tone }
import ./game { Game }
import ./picture { Scene }

// The title, the board and the status lines.
pub const height = 1 + picture.height + 5

pub fn draw_title_bar(score: Str) {
  ui.row(padding: (2, 0), () => {
    ui.label("THE FRIDGE DOOR SIEGE", style: Style { bold: true })
    ui.spacer()
    ui.label(score)
  })
}

pub fn draw_board(scene: Scene) {
  ui.canvas(height: :fixed(picture.height), (edit frame) => picture.draw(edit frame, scene))
}

// The game's position and last move, with no cursor and nothing in hand.
pub fn bare_scene(game: Game) -> Scene {
  Scene {
    position: game.position,
    is_over: game.outcome() is not none,
    trail: game.turns.last().map(turn => turn.trail()) else [],
  }
}

pub table tone_style(tone: Tone) -> Style {
  :calm           => Style { bold: true }
  :notice         => Style { bold: true, color: :numbered(172) }
  :good           => Style { bold: true, color: :green }
  :threat or :bad => Style { bold: true, color: :red }
}

pub fn is_either_pressed(key: Key, letter: Char) -> Bool {
  ui.is_pressed(key) or ui.is_pressed(:char(letter))
}
