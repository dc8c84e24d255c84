// What the screen shows during a game, and what each key does.
import extra/term_ui as ui
import extra/tui { Key, Style }
import ./app { App }
import ./picture { Scene }

// The opponent waits this long, so that its move is seen apart from the player's.
const pause_before_reply = 450ms

// This runs again after every key or timer, so change the state only inside a handler, such as
// `if ui.is_pressed(…)` or `if ui.every(…)`.
pub fn show(edit state: App) {
  ui.canvas(height: :fixed(picture.height), (edit frame) => picture.draw(edit frame, scene(state)))
  ui.label(state.notice, style: Style { bold: true })
  ui.spacer()
  ui.label("arrows move  Enter pick/put  Tab next  f facing  d door  u undo  q quit")
  handle_keys(edit state)
  if state.is_opponents_turn() and ui.after("reply {state.game.turns.size}", pause_before_reply) {
    state.let_opponent_move()
  }
}

fn scene(state: App) -> Scene {
  Scene {
    position: state.game.position,
    cursor: if state.game.outcome() is none { state.cursor } else { none },
    held: state.held,
    targets: state.targets(),
  }
}

fn is_either_pressed(key: Key, letter: Char) -> Bool {
  ui.is_pressed(key) or ui.is_pressed(:char(letter))
}

fn handle_keys(edit state: App) {
  if is_either_pressed(:up, 'k') { state.move_cursor(-1, 0) }
  if is_either_pressed(:down, 'j') { state.move_cursor(1, 0) }
  if is_either_pressed(:left, 'h') { state.move_cursor(0, -1) }
  if is_either_pressed(:right, 'l') { state.move_cursor(0, 1) }
  if is_either_pressed(:enter, ' ') { state.select() }
  if ui.is_pressed(:escape) { state.put_back() }
  if ui.is_pressed(:tab) { state.point_at_next() }
  if ui.is_pressed(:char('f')) { state.point_at(state.cursor.facing()) }
  if ui.is_pressed(:char('d')) { state.swing_door() }
  if ui.is_pressed(:char('u')) { state.undo() }
  if ui.is_pressed(:char('q')) { ui.quit() }
}
