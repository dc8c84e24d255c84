// Which page is on the screen, and the keys that lead from one to another.
import random { Rng }
import extra/term_ui as ui
import ./app { App }
import ./look_back { LookBack }
import ./menu { Choices }
import ./picture
import ./question { Question }
import ./type_ahead { TypeAhead }
import ./view

const rules: Str = embed "rules.txt"

pub type Pages {
  choices: Choices = Choices {},

  // The game is kept while the menu is open, so that a stray n doesn't lose it.
  pub readonly current: App? = none,

  // While this is open, it's shown in place of the game, which waits.
  look_back: LookBack? = none,
  shows_menu: Bool = true,
  shows_rules: Bool = false,

  // While this is asked, the page that it's on stays as it is, and the opponent waits.
  asked: Question? = none,
  rng: Rng,
}

pub fn Pages.new(seed: u64) -> Pages { Pages { rng: random.new(seed) } }

pub fn Pages.show(edit self) {
  TypeAhead.set_shows_board(false)  // until `view.show` says otherwise
  ui.with_size((columns, rows) => {
    if columns < picture.width or rows < view.height {
      ui.text("Make the terminal at least {picture.width} by {view.height}, or press q to quit.")
      if ui.is_pressed(:char('q')) { ui.quit() }
      return
    }

    ui.row(() => {
      ui.spacer()
      ui.column(width: :fixed(picture.width), () => @show_page())
      ui.spacer()
    })
  })
}

fn Pages.show_page(edit self) {
  if @shows_rules {
    ui.column(gap: 1, () => {
      ui.text(rules.trim_end())
      question.bottom_line(@asked, "Press ? or Esc to go back.")
    })

    if ui.is_pressed(:escape) { @shows_rules = false }
  } else if not @shows_menu and edit @current is some(app) {
    show_game(edit app, edit @look_back, edit @asked)
    if ui.is_pressed(:char('n')) { @shows_menu = true }
  } else {
    menu.show(edit @choices, can_resume: @current is not none, @asked)
    if ui.is_pressed(:enter) or ui.is_pressed(:char(' ')) { @start_game() }
    if @current is not none and ui.is_pressed(:escape) { @shows_menu = false }
  }

  if ui.is_pressed(:char('?')) { @shows_rules = not @shows_rules }
  if ui.is_pressed(:char('q')) {
    if @current is some(app) and app.has_moved() { @asked = :quit } else { ui.quit() }
  }

  // This comes after the page, so that a key that's dropped there isn't an answer.
  if @asked is some(asked) and question.answer() is some(is_yes) {
    @asked = none
    if is_yes {
      match asked {
        :quit => ui.quit()
        :take_back(_) => @play_on()
      }
    }
  }
}

fn show_game(edit app: App, edit open_look_back: LookBack?, edit asked: Question?) {
  if edit open_look_back is some(look_back) {
    view.show_look_back(edit look_back, asked)
    later_turns = look_back.game.turns.size - look_back.played
    if ui.is_pressed(:enter) or ui.is_pressed(:char(' ')) {
      if later_turns > 0 { asked = :take_back(later_turns) } else { open_look_back = none }
    }

    if ui.is_pressed(:escape) or ui.is_pressed(:char('r')) { open_look_back = none }
  } else {
    view.show(edit app, asked)
    if ui.is_pressed(:char('r')) { open_look_back = LookBack.new(app.game, app.player) }
  }
}

// Closes the look-back, and takes back the turns from the one that it showed.
fn Pages.play_on(edit self) {
  look_back = @look_back.take() else panic("only a look-back asks this")
  edit app = @current else panic("a look-back is of a game")
  app.take_back_to(look_back.played)
}

fn Pages.start_game(edit self) {
  @current = App.new(@choices.army, @choices.level, @rng.next())
  @look_back = none
  @shows_menu = false
}
