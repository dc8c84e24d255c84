// Which page is on the screen, and the keys that lead from one to another.
import random { Rng }
import extra/term_ui as ui
import ./app { App }
import ./look_back { LookBack }
import ./menu { Choices }
import ./picture
import ./question { Question }
import ./type_ahead { TypeAhead }
import ./view

const rules: Str = embed "rules.txt"

pub type Pages {
  choices: Choices = Choices {},

  // The game is kept while the menu is open, so that a stray n doesn't lose it.
  pub readonly current: App? = none,

  // While this is open, it's shown in place of the game, which waits.
  review: LookBack? = none,
  shows_menu: Bool = true,
  shows_rules: Bool = false,

  // While this is asked, the page that it's on stays as it is, and the opponent waits.
  asked: Question? = none,
  rng: Rng,
}

pub fn Pages.new(seed: u64) -> Pages { Pages { rng: random.new(seed) } }

pub fn show(edit pages: Pages) {
  TypeAhead.set_shows_board(false)  // until `view.show` says otherwise
  ui.with_size((columns, rows) => {
    if columns < picture.width or rows < view.height {
      ui.text("Make the terminal at least {picture.width} by {view.height}, or press q to quit.")
      if ui.is_pressed(:char('q')) { ui.quit() }
      return
    }

    ui.row(() => {
      ui.spacer()
      ui.column(width: :fixed(picture.width), () => show_page(edit pages))
      ui.spacer()
    })
  })
}

fn show_page(edit pages: Pages) {
  if pages.shows_rules {
    ui.column(gap: 1, () => {
      ui.text(rules.trim_end())
      question.bottom_line(pages.asked, "Press ? or Esc to go back.")
    })

    if ui.is_pressed(:escape) { pages.shows_rules = false }
  } else if not pages.shows_menu and edit pages.current is some(state) {
    show_game(edit state, edit pages.review, edit pages.asked)
    if ui.is_pressed(:char('n')) { pages.shows_menu = true }
  } else {
    menu.show(edit pages.choices, can_resume: pages.current is not none, pages.asked)
    if ui.is_pressed(:enter) or ui.is_pressed(:char(' ')) { pages.start_game() }
    if pages.current is not none and ui.is_pressed(:escape) { pages.shows_menu = false }
  }

  if ui.is_pressed(:char('?')) { pages.shows_rules = not pages.shows_rules }
  if ui.is_pressed(:char('q')) {
    if pages.current is some(state) and state.has_moved() { pages.asked = :quit } else { ui.quit() }
  }

  // This comes after the page, so that a key that's dropped there isn't an answer.
  if pages.asked is some(asked) and question.answer() is some(is_yes) {
    pages.asked = none
    if is_yes {
      match asked {
        :quit => ui.quit()
        :take_back(_) => pages.play_on()
      }
    }
  }
}

fn show_game(edit state: App, edit review: LookBack?, edit asked: Question?) {
  if edit review is some(opened) {
    view.show_look_back(edit opened, asked)
    later_turns = opened.game.turns.size - opened.played
    if ui.is_pressed(:enter) or ui.is_pressed(:char(' ')) {
      if later_turns > 0 { asked = :take_back(later_turns) } else { review = none }
    }

    if ui.is_pressed(:escape) or ui.is_pressed(:char('r')) { review = none }
  } else {
    view.show(edit state, asked)
    if ui.is_pressed(:char('r')) { review = LookBack.new(state.game, state.player) }
  }
}

// Closes the look-back, and takes back the turns from the one that it showed.
fn Pages.play_on(edit self) {
  opened = @review.take() else panic("only a look-back asks this")
  edit state = @current else panic("a look-back is of a game")
  state.take_back_to(opened.played)
}

fn Pages.start_game(edit self) {
  @current = App.new(@choices.army, @choices.level, @rng.next())
  @review = none
  @shows_menu = false
}
