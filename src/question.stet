// What the player is asked before a key throws turns away.
import extra/term_ui as ui
import extra/tui { Style }

// Playing on from an earlier turn keeps some turns, and takes back the rest.
pub type Question = quit | play_on(kept: Size, taken_back: Size)

fn Question.text(self) -> Text {
  match self {
    :quit => "Quit and lose this game? Press y to quit, or any other key to stay."
    :play_on(_, taken_back) =>
      "Take back {taken_back.with_noun("turn")}? Press y to play on, or any other key to stay."
  }
}

const question_style = Style { bold: true, reverse: true }

// A page's last line, which lists its keys unless there's a question.
pub fn bottom_line(asked: Question?, keys: Str, style: Style = Style {}) {
  if asked is some(question) {
    ui.label(question.text(), style: question_style)
  } else {
    ui.label(keys, style: style)
  }
}

// Takes the next key, unless it's Ctrl-C, and says whether it was y. Until then, this is none.
pub fn answer() -> Bool? {
  var is_yes: Bool? = none
  ui.intercept_keys(event => {
    if event is :key(:char('c'), :ctrl) { return false }
    is_yes = event is :key(:char('y'), :plain)
    true
  })

  is_yes
}
