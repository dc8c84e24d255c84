// What the screen shows during a game, and what each key does.
import extra/term_ui as ui
import extra/tui { Key, Style }
import ./app { App }
import ./commentary { Tone }
import ./game { Game }
import ./look_back { LookBack }
import ./picture { Scene }
import ./position { Position }
import ./question { Question }
import ./type_ahead { TypeAhead }

// The title, the board and the status lines.
pub const height = 1 + picture.height + 5

// The opponent waits this long, so that its move is seen apart from the player's.
const pause_before_reply = 450ms
const frame_time = 45ms

// This runs again after every key or timer, so change the state only inside a handler, such as
// `if ui.is_pressed(…)` or `if ui.every(…)`.
pub fn show(edit state: App, asked: Question? = none) {
  TypeAhead.set_shows_board(true)

  // This comes first, so that a key that's dropped doesn't cut the reply's slam short.
  drop_stale_keys()

  if state.slam_frame is some(frame_number) and state.game.turns.last() is some(turn) {
    show_slam(turn.before, frame_number)
    if ui.every("slam", frame_time) { state.advance_slam(picture.slam_frames) }

    // A key cuts the slam short, and then does what it always does.
    ui.intercept_keys(_ => {
      state.skip_slam()
      false
    })
  } else {
    show_position(edit state, asked)
  }

  handle_keys(edit state)
}

// A key that could change the game is dropped if it was typed before the terminal had taken the
// opponent's reply.
fn drop_stale_keys() {
  if TypeAhead.is_stale() {
    ui.intercept_keys(event => event is :key(:enter | :char(' ' | 'd' | 'p'), _))
  }
}

fn show_slam(before: Position, frame_number: Int) {
  title_bar("")
  ui.canvas(
    height: :fixed(picture.height),
    (edit frame) => picture.draw_slam(edit frame, before, frame_number),
  )
}

fn show_position(edit state: App, asked: Question?) {
  title_bar(commentary.score(state))
  ui.canvas(height: :fixed(picture.height), (edit frame) => picture.draw(edit frame, scene(state)))
  ui.column(padding: (1, 0), () => status_lines(state, asked))
  if state.is_opponents_turn() and asked is none and ui.every("reply", pause_before_reply) {
    TypeAhead.count_reply()
    state.let_opponent_move()
  }
}

fn title_bar(score: Str) {
  ui.row(padding: (2, 0), () => {
    ui.label("THE FRIDGE DOOR SIEGE", style: Style { bold: true })
    ui.spacer()
    ui.label(score)
  })
}

table tone_style(tone: Tone) -> Style {
  :calm    => Style { bold: true }
  :warning => Style { bold: true, color: :numbered(172) }
  :good    => Style { bold: true, color: :green }
  :bad     => Style { bold: true, color: :red }
}

const coach_style = Style { bold: true }

fn status_lines(state: App, asked: Question?) {
  prompt = commentary.prompt(state)
  ui.label(prompt.text, style: tone_style(prompt.tone))
  if state.hint is some(advice) {
    ui.label(commentary.hint(advice, state.game), style: coach_style)
  } else {
    ui.label(state.game.turns.last().map(turn => commentary.last_move(turn, state.player)) else " ")
  }

  is_over = state.game.outcome() is not none
  ui.label(
    if is_over {
      "Press r to look back over the game."
    } else {
      commentary.door(state.game.position)
    }
  )

  // A notice that the warning has kept out of the prompt takes the place of the cursor's line.
  if not state.notice.is_empty() and prompt.text != state.notice {
    ui.label(state.notice, style: tone_style(:warning))
  } else {
    ui.label(if is_over { " " } else { commentary.under_cursor(state) })
  }

  question.bottom_line(
    asked,
    "arrows Enter Tab  d door  u undo  c hint  r look back  n new  ? rules  q quit",
    style: Style { dim: true },
  )
}

fn scene(state: App) -> Scene {
  bare = bare_scene(state.game)
  Scene {
    ..bare,
    cursor: if bare.is_over { none } else { state.cursor },
    held: state.held,
    targets: state.targets(),
  }
}

fn bare_scene(game: Game) -> Scene {
  Scene {
    position: game.position,
    is_over: game.outcome() is not none,
    trail: game.turns.last().map(turn => commentary.trail(turn)) else [],
  }
}

fn is_either_pressed(key: Key, letter: Char) -> Bool {
  ui.is_pressed(key) or ui.is_pressed(:char(letter))
}

fn handle_keys(edit state: App) {
  if is_either_pressed(:up, 'k') { state.move_cursor(-1, 0) }
  if is_either_pressed(:down, 'j') { state.move_cursor(1, 0) }
  if is_either_pressed(:left, 'h') { state.move_cursor(0, -1) }
  if is_either_pressed(:right, 'l') { state.move_cursor(0, 1) }
  if is_either_pressed(:enter, ' ') { state.select() }
  if ui.is_pressed(:escape) { state.put_back() }
  if ui.is_pressed(:tab) { state.point_at_next() }
  if ui.is_pressed(:char('f')) { state.point_at(state.cursor.facing()) }
  if ui.is_pressed(:char('d')) { state.swing_door() }
  if ui.is_pressed(:char('u')) { state.undo() }
  if ui.is_pressed(:char('c')) { state.ask_coach() }
  if ui.is_pressed(:char('p')) { state.follow_coach() }
}

pub fn show_look_back(edit review: LookBack, asked: Question?) {
  drop_stale_keys()
  shown = review.shown()
  title_bar("Looking back")
  ui.canvas(
    height: :fixed(picture.height),
    (edit frame) => picture.draw(edit frame, bare_scene(shown)),
  )
  ui.column(padding: (1, 0), () => look_back_lines(review, shown, asked))

  if is_either_pressed(:left, 'h') { review.step_back() }
  if is_either_pressed(:right, 'l') { review.step_forward() }
  if is_either_pressed(:up, 'k') { review.go_to_start() }
  if is_either_pressed(:down, 'j') { review.go_to_now() }
  if ui.is_pressed(:tab) { review.go_to_earlier_remark() }
}

fn look_back_lines(review: LookBack, shown: Game, asked: Question?) {
  ui.label(commentary.heading(review), style: tone_style(:calm))
  comment = commentary.comment(review)
  ui.label(comment.text, style: tone_style(comment.tone))
  ui.label(if shown.outcome() is none { commentary.door(shown.position) } else { " " })
  ui.label(
    if review.found_nothing { "Nothing earlier to point out." } else { " " },
    style: tone_style(:warning),
  )
  question.bottom_line(
    asked,
    "Left/Right step  Up start  Down now  Tab find remark  Enter play on  Esc back",
    style: Style { dim: true },
  )
}
