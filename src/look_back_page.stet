// The page that looks back over a game: what it shows, and what each of its keys does.
import extra/term_ui as ui
import extra/tui { Style }
import ./commentary
import ./game { Game }
import ./look_back { LookBack }
import ./page_parts { bare_scene, draw_board, draw_title_bar, is_either_pressed, tone_style }
import ./question { Question }

pub fn draw(look_back: LookBack, asked: Question?) {
  shown = look_back.shown()
  draw_title_bar("Looking back")
  draw_board(bare_scene(shown))
  ui.column(padding: (1, 0), () => draw_status_lines(look_back, shown, asked))
}

fn draw_status_lines(look_back: LookBack, shown: Game, asked: Question?) {
  ui.label(commentary.heading(look_back), style: tone_style(:calm))
  comment = commentary.comment(look_back)
  ui.label(comment.text, style: tone_style(comment.tone))
  ui.label(if shown.outcome() is none { commentary.door(shown.position) } else { "" })
  ui.label(
    if look_back.found_nothing { "Nothing earlier to point out." } else { "" },
    style: tone_style(:notice),
  )
  question.bottom_line(
    asked,
    "Left/Right step  Up start  Down now  Tab find remark  Enter play on  Esc back",
    style: Style { dim: true },
  )
}

pub type Request = close | ask(Question)

pub fn handle_keys(edit look_back: LookBack) -> Request? {
  if is_either_pressed(:left, 'h') { look_back.step_back() }
  if is_either_pressed(:right, 'l') { look_back.step_forward() }
  if is_either_pressed(:up, 'k') { look_back.go_to_start() }
  if is_either_pressed(:down, 'j') { look_back.go_to_now() }
  if ui.is_pressed(:tab) { look_back.go_to_earlier_remark() }
  if is_either_pressed(:escape, 'r') { return :close }

  // These two are among `board_page.move_keys`, so they're dropped here too if they're typed blind.
  if is_either_pressed(:enter, ' ') { return request_to_play_on(look_back) }
  none
}

// From "Now" there's nothing to take back, so there's nothing to ask.
fn request_to_play_on(look_back: LookBack) -> Request {
  later_turns = look_back.game.turns.size - look_back.played
  if later_turns > 0 { :ask(:play_on(look_back.played, later_turns)) } else { :close }
}
