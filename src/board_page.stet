// The page on which a game is played: what it shows, and what each of its keys does.
import extra/term_ui as ui
import extra/tui { Key, Style }
import ./app { App }
import ./commentary
import ./page_parts { bare_scene, draw_board, draw_title_bar, is_either_pressed, tone_style }
import ./picture { Scene }
import ./position { Position }
import ./question { Question }

pub fn draw(app: App, asked: Question?) {
  if app.slam_frame is some(frame_number) and app.game.turns.last() is some(turn) {
    draw_slam(turn.before, frame_number)
  } else {
    draw_title_bar(commentary.score(app))
    draw_board(scene(app))
    ui.column(padding: (1, 0), () => draw_status_lines(app, asked))
  }
}

fn draw_slam(before: Position, frame_number: Int) {
  draw_title_bar("")
  ui.canvas(
    height: :fixed(picture.height),
    (edit frame) => picture.draw_slam(edit frame, before, frame_number),
  )
}

const coach_style = Style { bold: true }

fn draw_status_lines(app: App, asked: Question?) {
  prompt = commentary.prompt(app)
  ui.label(prompt.text, style: tone_style(prompt.tone))
  if app.hint is some(advice) {
    ui.label(commentary.hint(advice, app.game), style: coach_style)
  } else {
    ui.label(app.game.turns.last().map(turn => commentary.last_move(turn, app.player)) else "")
  }

  is_over = app.game.outcome() is not none
  ui.label(
    if is_over { "Press r to look back over the game." } else { commentary.door(app.game.position) }
  )

  // A notice that the warning has kept out of the prompt takes the place of the cursor's line.
  if prompt.tone is :threat and not app.notice.is_empty() {
    ui.label(app.notice, style: tone_style(:notice))
  } else {
    ui.label(if is_over { "" } else { commentary.under_cursor(app) })
  }

  question.bottom_line(
    asked,
    "arrows Enter Tab  d door  u undo  c hint  r look back  n new  ? rules  q quit",
    style: Style { dim: true },
  )
}

fn scene(app: App) -> Scene {
  bare = bare_scene(app.game)
  Scene {
    ..bare,
    cursor: if bare.is_over { none } else { app.cursor },
    held: app.held,
    targets: app.targets(),
  }
}

pub type Request = | look_back

pub fn handle_keys(edit app: App) -> Request? {
  // A key cuts a slam short, and then does what it always does.
  if app.slam_frame is not none {
    ui.intercept_keys(_ => {
      app.skip_slam()
      false
    })
  }

  handle_move_keys(edit app)
  if is_either_pressed(:up, 'k') { app.move_cursor(-1, 0) }
  if is_either_pressed(:down, 'j') { app.move_cursor(1, 0) }
  if is_either_pressed(:left, 'h') { app.move_cursor(0, -1) }
  if is_either_pressed(:right, 'l') { app.move_cursor(0, 1) }
  if ui.is_pressed(:escape) { app.put_back() }
  if ui.is_pressed(:tab) { app.point_at_next() }
  if ui.is_pressed(:char('f')) { app.point_at(app.cursor.facing()) }
  if ui.is_pressed(:char('u')) { app.undo() }
  if ui.is_pressed(:char('c')) { app.ask_coach() }
  if ui.is_pressed(:char('r')) { return :look_back }
  none
}

// Every key that can play a move has to be listed here, so that it's dropped if it's typed blind.
pub const move_keys: List<Key> = [:enter, :char(' '), :char('d'), :char('p')]

fn handle_move_keys(edit app: App) {
  if is_either_pressed(:enter, ' ') { app.select() }
  if ui.is_pressed(:char('d')) { app.swing_door() }
  if ui.is_pressed(:char('p')) { app.follow_coach() }
}
