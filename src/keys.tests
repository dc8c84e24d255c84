// What a terminal sends for the game's keys, for tests.

pub const up = "\x1b[A"
pub const down = "\x1b[B"
pub const right = "\x1b[C"
pub const left = "\x1b[D"

// Every key that does something, apart from q, after which there may be no screen to look at.
pub const game_keys: List<Text> = ["\x1b", "\r", " ", "\t", up, down, left, right]
  + "hjklfdun?aocrpy".chars.map(letter => "{letter}")

pub type KeyNumber = Int where 0 <= it < game_keys.size

pub fn keys_numbered(numbers: [KeyNumber]) -> List<Text> {
  numbers.map(number => game_keys[number])
}
