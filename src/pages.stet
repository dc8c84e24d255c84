// Which page is on the screen, and how one leads to another. Each page has a module of its own,
// with a `draw` and a `handle_keys`. A key that reaches beyond its page comes back here as a
// `Request`.
import random { Rng }
import extra/term_ui as ui
import ./app { App }
import ./board_page
import ./look_back { LookBack }
import ./look_back_page
import ./menu_page { Choices }
import ./page_parts
import ./picture
import ./question { Question }
import ./rules_page
import ./type_ahead { TypeAhead }

pub type Pages {
  choices: Choices = Choices {},

  // The game is kept while the menu is open, so that a stray n doesn't lose it.
  pub readonly current: App? = none,

  // While this is open, it's shown in place of the game, which waits.
  look_back: LookBack? = none,
  shows_menu: Bool = true,
  shows_rules: Bool = false,

  // While this is asked, the page that it's on stays as it is, and the opponent waits.
  asked: Question? = none,
  rng: Rng,
}

pub fn Pages.new(seed: u64) -> Pages { Pages { rng: random.new(seed) } }

// This runs again after every key or timer, so a page may change things only inside a handler, such
// as `if ui.is_pressed(…)` or `if ui.every(…)`.
pub fn Pages.show(edit self) {
  TypeAhead.set_shows_board(false)  // until `show_game` says otherwise
  ui.with_size((columns, rows) => {
    if columns < picture.width or rows < page_parts.height {
      ui.text(
        "Make the terminal at least {picture.width} by {page_parts.height}, or press q to quit."
      )
      if ui.is_pressed(:char('q')) { ui.quit() }
      return
    }

    ui.row(() => {
      ui.spacer()
      ui.column(width: :fixed(picture.width), () => @show_page())
      ui.spacer()
    })
  })
}

fn Pages.show_page(edit self) {
  if @shows_rules {
    rules_page.draw(@asked)
    if rules_page.handle_keys() is some(:close) { @shows_rules = false }
  } else if not @shows_menu and edit @current is some(app) {
    show_game(edit app, edit @look_back, edit @asked)
    if ui.is_pressed(:char('n')) { @shows_menu = true }
  } else {
    can_resume = @current is not none
    menu_page.draw(@choices, can_resume, @asked)
    match menu_page.handle_keys(edit @choices, can_resume) {
      some(:start_game) => @start_game()
      some(:resume) => @shows_menu = false
      none => {}
    }
  }

  if ui.is_pressed(:char('?')) { @shows_rules = not @shows_rules }
  if ui.is_pressed(:char('q')) {
    if @current is some(app) and app.has_moved() { @asked = :quit } else { ui.quit() }
  }

  // This comes after the page, so that a key that's dropped there isn't an answer.
  if @asked is some(asked) and question.answer() is some(is_yes) {
    @asked = none
    if is_yes {
      match asked {
        :quit => ui.quit()
        :take_back(_) => @play_on()
      }
    }
  }
}

fn show_game(edit app: App, edit open_look_back: LookBack?, edit asked: Question?) {
  if edit open_look_back is some(look_back) {
    board_page.drop_stale_keys()
    look_back_page.draw(look_back, asked)
    match look_back_page.handle_keys(edit look_back) {
      some(:close) => open_look_back = none
      some(:ask(question)) => asked = question
      none => {}
    }
  } else {
    TypeAhead.set_shows_board(true)

    // This comes first, so that a key that's dropped doesn't cut the reply's slam short.
    board_page.drop_stale_keys()
    board_page.draw(app, asked)
    board_page.handle_timers(edit app, asked)
    if board_page.handle_keys(edit app) is some(:look_back) {
      open_look_back = LookBack.new(app.game, app.player)
    }
  }
}

// Closes the look-back, and takes back the turns from the one that it showed.
fn Pages.play_on(edit self) {
  look_back = @look_back.take() else panic("only a look-back asks this")
  edit app = @current else panic("a look-back is of a game")
  app.take_back_to(look_back.played)
}

fn Pages.start_game(edit self) {
  @current = App.new(@choices.army, @choices.level, @rng.next())
  @look_back = none
  @shows_menu = false
}
