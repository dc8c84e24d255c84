// Someone who types at the pages and reads the screen, for tests. A Session runs the pages with no
// terminal. A file that uses this needs `with TypeAhead = Backlog.new()`.
import extra/term_ui as ui
import ./app { App }
import ./board { Army }
import ./diagrams { square }
import ./game { Game }
import ./keys { enter, keys_between, keys_to_play }
import ./pages { Pages }
import ./position { Move }
import ./type_ahead { TypeAhead }

// By default, the player is in the first menu.
pub data Player { pages: Pages = Pages.new(1), session: ui.Session = ui.Session.new((80, 24)) }

// A player who is at the board, on the smallest terminal that's promised.
pub fn player_at(app: App) -> Player {
  var player = Player { session: ui.Session.new((79, 24)) }
  player.pages.start_game(app)
  player
}

pub fn player_in(game: Game, army: Army = :condiments) -> Player {
  player_at(App.new(army, :mild, 1, game))
}

// Returns the text on the screen after these keys are typed. The terminal takes it at once.
pub fn Player.press(edit self, keys: Str) -> Text {
  @session.send_keys(keys, uses_alt: false)
  frame = @session.render((edit provider) => with ui.View = edit provider { @pages.show() })
  if TypeAhead.awaited_frame() is some(drawn) { TypeAhead.note_taken(drawn) }
  frame.text()
}

pub fn Player.point_at(edit self, name: Str) -> Text {
  @press(keys_between(@app().cursor, square(name)))
}

pub fn Player.pick_up(edit self, name: Str) -> Text {
  _ = @point_at(name)
  @press(enter)
}

// Types the move's keys, whether or not it's allowed.
pub fn Player.play(edit self, move: Move) -> Text { @press(keys_to_play(move, @app().cursor)) }

pub fn Player.wait(edit self, time: Duration) -> Text {
  @session.advance(time)
  @press("")
}

pub fn Player.app(self) -> App { @pages.current?.app else panic("a game has been started") }

pub fn Player.game(self) -> Game { @app().game }
