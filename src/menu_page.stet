// The title page, on which the player chooses an army and an opponent.
import extra/term_ui as ui
import extra/tui { Style }
import ./board { Army, Rank }
import ./commentary
import ./opponent { Level }
import ./page_parts { is_either_pressed }
import ./picture
import ./question { Question }

pub data Choices { army: Army = :condiments, level: Level = :mild }

table motto(army: Army) -> Str {
  :condiments => "You besiege the shelves from the door, and move first."
  :leftovers  => "You hold the shelves and raid the door, and move second."
}

table boast(level: Level) -> Str {
  :mild  => "It looks three turns ahead, and is easily distracted."
  :tangy => "It looks five turns ahead."
  :fiery => "It looks as far ahead as it can in about a second."
}

pub fn draw(choices: Choices, can_resume: Bool, asked: Question?) {
  ui.column(gap: 1, padding: (2, 1), () => {
    ui.label(
      "T H E   F R I D G E   D O O R   S I E G E",
      style: Style { bold: true },
      align: :center,
    )
    ui.label("Slam the door. Shove the short. Steal the butter.", align: :center)
    roster(choices.army)
    choice_row(
      "a  Army    ",
      Army.all.map(army => army.title),
      Int(choices.army),
      motto(choices.army),
    )
    choice_row(
      "o  Opponent",
      Level.all.map(level => level.title),
      Int(choices.level),
      boast(choices.level),
    )
    question.bottom_line(
      asked,
      "Enter start   ? rules   {if can_resume { "Esc back to your game   " } else { "" }}q quit",
    )
  })
}

pub type Request = start_game | resume

pub fn handle_keys(edit choices: Choices, can_resume: Bool) -> Request? {
  if ui.is_pressed(:char('a')) or ui.is_pressed(:left) or ui.is_pressed(:right) {
    choices.army = choices.army.other()
  }

  if is_either_pressed(:down, 'o') { choices.level = rotated(choices.level, 1) }
  if ui.is_pressed(:up) { choices.level = rotated(choices.level, -1) }
  if is_either_pressed(:enter, ' ') { return :start_game }
  if can_resume and ui.is_pressed(:escape) { return :resume }
  none
}

fn rotated(level: Level, steps: Int) -> Level {
  Level.all[(Int(level) + steps).floor_mod(Level.all.size)]
}

fn roster(army: Army) {
  ui.row(gap: 3, padding: (2, 0), () => {
    ui.canvas(
      width: :fixed(picture.lineup_size.0),
      height: :fixed(picture.lineup_size.1),
      (edit frame) => { picture.draw_lineup(edit frame, army) },
    )
    ui.column(
      padding: (0, 1),
      () => for rank in Rank.all {
        name = board.piece_name(army, rank)
        ui.label("{rank.height}  {name.pad_end(12)}{commentary.pattern_name(rank)}")
      },
    )
  })
}

fn choice_row(title: Str, options: [Str], chosen: Int, about: Str) {
  ui.column(() => {
    ui.row(gap: 2, () => {
      ui.label(title, style: Style { bold: true })
      for i, option in options {
        ui.label(if i == chosen { "[{option}]" } else { " {option} " }, style: Style {
          reverse: i == chosen,
        })
      }
    })

    ui.label("{" ".repeat(title.size + 2)}{about}", style: Style { dim: true })
  })
}
