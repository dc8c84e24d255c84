// What a terminal sends for the game's keys, for tests.
import ./board { Square }
import ./diagrams { square }
import ./games { step }
import ./position { Move }

pub const enter = "\r"
pub const space = " "
pub const tab = "\t"
pub const escape = "\x1b"
pub const up = "\x1b[A"
pub const down = "\x1b[B"
pub const right = "\x1b[C"
pub const left = "\x1b[D"
pub const ctrl_c = "\x03"
pub const ctrl_l = "\x0c"
pub const ctrl_y = "\x19"
pub const ctrl_z = "\x1a"

// This has no job of its own, so it only cuts a slam short or removes a question.
pub const spare_key = "x"

pub fn letters(text: Str) -> List<Text> { text.chars.map(letter => "{letter}") }

// Every key that does something, apart from q, after which there may be no screen to look at.
pub const game_keys: List<Text> =
  [escape, enter, space, tab, up, down, left, right] + letters("hjklfdun?aocrpy")

pub type KeyNumber = Int where 0 <= it < game_keys.size

pub fn keys_numbered(numbers: [KeyNumber]) -> List<Text> {
  numbers.map(number => game_keys[number])
}

// These are for the first menu. Each starts a game against Mild.
pub const start_as_condiments = enter
pub const start_as_leftovers = "a{enter}"
pub const start_and_move = start_as_condiments + keys_to_move("B2", "C2")

// Each of these moves a piece to one of its targets.
pub const move_this_piece = "{enter}{tab}{enter}"
pub const move_next_piece = "{tab}{move_this_piece}"

pub const look_back_one_turn = "rh"
pub const look_back_to_start = "rk"
pub const play_on = "{enter}y"

fn screen_column(at: Square) -> Int {
  if at.half is :door { -1 - at.slot } else { at.slot }
}

pub fn keys_between(from: Square, to: Square) -> Text {
  across = screen_column(to) - screen_column(from)
  shelves = to.shelf - from.shelf
  "l".repeat(max(across, 0))
    + "h".repeat(max(-across, 0))
    + "j".repeat(max(shelves, 0))
    + "k".repeat(max(-shelves, 0))
}

pub fn keys_to_play(move: Move, cursor: Square) -> Text {
  match move {
    :swing => "d"
    :step(from, to) => "{keys_between(cursor, from)}{enter}{keys_between(from, to)}{enter}"
  }
}

// The condiments' cursor starts on B2.
pub fn keys_to_move(from: Str, to: Str, cursor: Str = "B2") -> Text {
  keys_to_play(step(from, to), square(cursor))
}
