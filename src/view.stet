// What the screen shows during a game, and what each key does.
import extra/term_ui as ui
import extra/tui { Key, Style }
import ./app { App }
import ./commentary { Tone }
import ./game { Game }
import ./look_back { LookBack }
import ./picture { Scene }
import ./position { Position }
import ./question { Question }
import ./type_ahead { TypeAhead }

// The title, the board and the status lines.
pub const height = 1 + picture.height + 5

// The opponent waits this long, so that its move is seen apart from the player's.
const pause_before_reply = 450ms
const frame_time = 45ms

// This runs again after every key or timer, so change the app only inside a handler, such as
// `if ui.is_pressed(…)` or `if ui.every(…)`.
pub fn show(edit app: App, asked: Question? = none) {
  TypeAhead.set_shows_board(true)

  // This comes first, so that a key that's dropped doesn't cut the reply's slam short.
  drop_stale_keys()

  if app.slam_frame is some(frame_number) and app.game.turns.last() is some(turn) {
    show_slam(turn.before, frame_number)
    if ui.every("slam", frame_time) { app.advance_slam(picture.slam_frames) }

    // A key cuts the slam short, and then does what it always does.
    ui.intercept_keys(_ => {
      app.skip_slam()
      false
    })
  } else {
    show_position(edit app, asked)
  }

  handle_keys(edit app)
}

// A key that could change the game is dropped if it was typed before the terminal had taken the
// opponent's reply.
fn drop_stale_keys() {
  if TypeAhead.is_stale() {
    ui.intercept_keys(event => event is :key(:enter | :char(' ' | 'd' | 'p'), _))
  }
}

fn show_slam(before: Position, frame_number: Int) {
  title_bar("")
  ui.canvas(
    height: :fixed(picture.height),
    (edit frame) => picture.draw_slam(edit frame, before, frame_number),
  )
}

fn show_position(edit app: App, asked: Question?) {
  title_bar(commentary.score(app))
  ui.canvas(height: :fixed(picture.height), (edit frame) => picture.draw(edit frame, scene(app)))
  ui.column(padding: (1, 0), () => status_lines(app, asked))
  if app.is_opponents_turn() and asked is none and ui.every("reply", pause_before_reply) {
    TypeAhead.count_reply()
    app.let_opponent_move()
  }
}

fn title_bar(score: Str) {
  ui.row(padding: (2, 0), () => {
    ui.label("THE FRIDGE DOOR SIEGE", style: Style { bold: true })
    ui.spacer()
    ui.label(score)
  })
}

table tone_style(tone: Tone) -> Style {
  :calm    => Style { bold: true }
  :warning => Style { bold: true, color: :numbered(172) }
  :good    => Style { bold: true, color: :green }
  :bad     => Style { bold: true, color: :red }
}

const coach_style = Style { bold: true }

fn status_lines(app: App, asked: Question?) {
  prompt = commentary.prompt(app)
  ui.label(prompt.text, style: tone_style(prompt.tone))
  if app.hint is some(advice) {
    ui.label(commentary.hint(advice, app.game), style: coach_style)
  } else {
    ui.label(app.game.turns.last().map(turn => commentary.last_move(turn, app.player)) else " ")
  }

  is_over = app.game.outcome() is not none
  ui.label(
    if is_over { "Press r to look back over the game." } else { commentary.door(app.game.position) }
  )

  // A notice that the warning has kept out of the prompt takes the place of the cursor's line.
  if not app.notice.is_empty() and prompt.text != app.notice {
    ui.label(app.notice, style: tone_style(:warning))
  } else {
    ui.label(if is_over { " " } else { commentary.under_cursor(app) })
  }

  question.bottom_line(
    asked,
    "arrows Enter Tab  d door  u undo  c hint  r look back  n new  ? rules  q quit",
    style: Style { dim: true },
  )
}

fn scene(app: App) -> Scene {
  bare = bare_scene(app.game)
  Scene {
    ..bare,
    cursor: if bare.is_over { none } else { app.cursor },
    held: app.held,
    targets: app.targets(),
  }
}

fn bare_scene(game: Game) -> Scene {
  Scene {
    position: game.position,
    is_over: game.outcome() is not none,
    trail: game.turns.last().map(turn => commentary.trail(turn)) else [],
  }
}

fn is_either_pressed(key: Key, letter: Char) -> Bool {
  ui.is_pressed(key) or ui.is_pressed(:char(letter))
}

fn handle_keys(edit app: App) {
  if is_either_pressed(:up, 'k') { app.move_cursor(-1, 0) }
  if is_either_pressed(:down, 'j') { app.move_cursor(1, 0) }
  if is_either_pressed(:left, 'h') { app.move_cursor(0, -1) }
  if is_either_pressed(:right, 'l') { app.move_cursor(0, 1) }
  if is_either_pressed(:enter, ' ') { app.select() }
  if ui.is_pressed(:escape) { app.put_back() }
  if ui.is_pressed(:tab) { app.point_at_next() }
  if ui.is_pressed(:char('f')) { app.point_at(app.cursor.facing()) }
  if ui.is_pressed(:char('d')) { app.swing_door() }
  if ui.is_pressed(:char('u')) { app.undo() }
  if ui.is_pressed(:char('c')) { app.ask_coach() }
  if ui.is_pressed(:char('p')) { app.follow_coach() }
}

pub fn show_look_back(edit look_back: LookBack, asked: Question?) {
  drop_stale_keys()
  shown = look_back.shown()
  title_bar("Looking back")
  ui.canvas(
    height: :fixed(picture.height),
    (edit frame) => picture.draw(edit frame, bare_scene(shown)),
  )
  ui.column(padding: (1, 0), () => look_back_lines(look_back, shown, asked))

  if is_either_pressed(:left, 'h') { look_back.step_back() }
  if is_either_pressed(:right, 'l') { look_back.step_forward() }
  if is_either_pressed(:up, 'k') { look_back.go_to_start() }
  if is_either_pressed(:down, 'j') { look_back.go_to_now() }
  if ui.is_pressed(:tab) { look_back.go_to_earlier_remark() }
}

fn look_back_lines(look_back: LookBack, shown: Game, asked: Question?) {
  ui.label(commentary.heading(look_back), style: tone_style(:calm))
  comment = commentary.comment(look_back)
  ui.label(comment.text, style: tone_style(comment.tone))
  ui.label(if shown.outcome() is none { commentary.door(shown.position) } else { " " })
  ui.label(
    if look_back.found_nothing { "Nothing earlier to point out." } else { " " },
    style: tone_style(:warning),
  )
  question.bottom_line(
    asked,
    "Left/Right step  Up start  Down now  Tab find remark  Enter play on  Esc back",
    style: Style { dim: true },
  )
}
