// The page that gives the rules.
import extra/term_ui as ui
import ./question { Question }

const rules: Str = embed "rules.txt"

pub fn draw(asked: Question?) {
  ui.column(gap: 1, () => {
    ui.text(rules.trim_end())
    question.bottom_line(asked, "Press ? or Esc to go back.")
  })
}

pub type Request = | close

pub fn handle_keys() -> Request? {
  if ui.is_pressed(:escape) { :close } else { none }
}
