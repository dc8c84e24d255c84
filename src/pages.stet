// Which page is on the screen, and how one leads to another. Each page has a module of its own,
// with a `draw` and a `handle_keys`. A key that reaches beyond its page comes back here as a
// `Request`.
import random { Rng }
import extra/term_ui as ui
import ./app { App }
import ./board_page
import ./look_back { LookBack }
import ./look_back_page
import ./menu_page { Choices }
import ./page_parts
import ./picture
import ./question { Question }
import ./rules_page
import ./type_ahead { PageKind }

// The opponent waits this long, so that its move is seen apart from the player's.
pub const pause_before_reply = 450ms
pub const frame_time = 45ms

pub type Pages {
  choices: Choices = Choices {},

  // The game is kept while the menu is open, so that a stray n doesn't lose it.
  pub readonly current: CurrentGame? = none,
  is_menu_open: Bool = true,
  are_rules_open: Bool = false,
  rng: Rng,
}

// A game, and what ends with it.
pub type CurrentGame {
  pub readonly app: App,

  // While this is open, it's shown in place of the board, and the opponent waits.
  look_back: LookBack? = none,

  // While this is asked, the page that it's on stays as it is, and the opponent waits.
  asked: Question? = none,
}

pub fn Pages.new(seed: u64) -> Pages { Pages { rng: random.new(seed) } }

// This runs again after every key or timer, so a page may change things only inside a handler, such
// as `if ui.is_pressed(…)` or `if ui.every(…)`.
pub fn Pages.show(edit self) {
  ui.with_size((columns, rows) => {
    fits = columns >= picture.width and rows >= page_parts.height
    type_ahead.drop_blind_moves(if fits { @page_kind() } else { :other }, board_page.move_keys)
    if not fits { return show_too_small() }
    centered(() => @show_page())
    @handle_shared_keys()
    if edit @current is some(current) { current.handle_answer() }
  })
}

fn show_too_small() {
  ui.text("Make the terminal at least {picture.width} by {page_parts.height}, or press q to quit.")
  if ui.is_pressed(:char('q')) { ui.quit() }
}

fn centered(page: fn()) {
  ui.row(() => {
    ui.spacer()
    ui.column(width: :fixed(picture.width), page)
    ui.spacer()
  })
}

// Whether the page is the board or a look-back. The menu covers those, and the rules cover
// anything.
fn Pages.shows_game(self) -> Bool { not @is_menu_open and not @are_rules_open }

fn Pages.page_kind(self) -> PageKind {
  if @shows_game() and @current is some(current) {
    if current.look_back is none { :board } else { :look_back }
  } else {
    :other
  }
}

fn Pages.show_page(edit self) {
  if @shows_game() and edit @current is some(current) {
    current.show()
  } else if @are_rules_open {
    @show_rules()
  } else {
    @show_menu()
  }
}

fn Pages.show_rules(edit self) {
  rules_page.draw(@current?.asked)
  if rules_page.handle_keys() is some(:close) { @are_rules_open = false }
}

fn Pages.show_menu(edit self) {
  can_resume = @current is not none
  menu_page.draw(@choices, can_resume, @current?.asked)
  request = menu_page.handle_keys(edit @choices, can_resume) else return
  match request {
    :start_game => @start_game(App.new(@choices.army, @choices.level, @rng.next()))
    :resume => @is_menu_open = false
  }
}

pub fn Pages.start_game(edit self, take app: App) {
  @current = CurrentGame { app }
  @is_menu_open = false
}

fn CurrentGame.show(edit self) {
  edit look_back = @look_back else return @show_board()
  look_back_page.draw(look_back, @asked)
  request = look_back_page.handle_keys(edit look_back) else return
  match request {
    :close => @look_back = none
    :ask(question) => @asked = question
  }
}

fn CurrentGame.show_board(edit self) {
  board_page.draw(@app, @asked)
  @handle_timers()
  if board_page.handle_keys(edit @app) is some(:look_back) {
    @look_back = LookBack.new(@app.game, @app.player)
  }
}

// Plays a slam out, and then has the opponent reply.
fn CurrentGame.handle_timers(edit self) {
  if @app.slam_frame is not none {
    if ui.every("slam", frame_time) { @app.advance_slam(picture.slam_frames) }
  } else if @app.is_opponents_turn() and @asked is none {
    if ui.every("reply", pause_before_reply) { type_ahead.let_opponent_reply(edit @app) }
  }
}

fn Pages.handle_shared_keys(edit self) {
  if @shows_game() and ui.is_pressed(:char('n')) { @is_menu_open = true }
  if ui.is_pressed(:char('?')) { @are_rules_open = not @are_rules_open }
  if ui.is_pressed(:char('q')) { @quit_or_ask() }
}

fn Pages.quit_or_ask(edit self) {
  if edit @current is some(current) and current.app.has_moved() {
    current.asked = :quit
  } else {
    ui.quit()
  }
}

fn CurrentGame.handle_answer(edit self) {
  asked = @asked else return
  is_yes = question.answer() else return
  @asked = none
  if not is_yes { return }
  match asked {
    :quit => ui.quit()
    :play_on(kept, _) => {
      @app.take_back_to(kept)
      @look_back = none
    }
  }
}
