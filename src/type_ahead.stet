// Tells the keys that were typed before the terminal had taken the opponent's reply from those that
// are typed afterwards. The terminal holds on to the first kind during a search or a stall, and by
// the time they're read they look like any others. So they're set aside while the reply is drawn.
import screen_io { ScreenIo }
import tasks

pub shared port TypeAhead = Backlog {
  count_reply,
  set_shows_board,
  awaited_frame,
  note_taken,
  set_aside,
  replay,
  is_stale,
}

// How many replies had been made when a frame was laid out, and whether it's of the game's board.
pub data Frame { replies: Size = 0, shows_board: Bool = false }

pub type Backlog {
  latest: Frame = Frame {},

  // How many replies came before the last frame that the terminal took, and the last of the board.
  taken: Size = 0,
  taken_on_board: Size = 0,
  typed: List<u8> = [],
  is_replaying: Bool = false,
}

pub fn Backlog.new() -> Backlog { Backlog {} }

fn Backlog.count_reply(edit self) { @latest.replies += 1 }

fn Backlog.set_shows_board(edit self, shows_board: Bool) { @latest.shows_board = shows_board }

// The latest frame, if keys are stale until the terminal has taken it. Another page can get there
// ahead of the reply, and then the board has to wait for a frame of its own.
fn Backlog.awaited_frame(self) -> Frame? {
  taken = if @latest.shows_board { @taken_on_board } else { @taken }
  if taken < @latest.replies { @latest } else { none }
}

// This needn't be the latest frame any more, since the opponent goes on playing during a stall.
fn Backlog.note_taken(edit self, frame: Frame) {
  @taken = frame.replies
  if frame.shows_board { @taken_on_board = frame.replies }
}

fn Backlog.set_aside(edit self, typed: [u8]) { @typed.extend(typed) }

// The next of the keys that were set aside, or none once they've all been read.
fn Backlog.replay(edit self, max_bytes: Size) -> List<u8>? {
  @is_replaying = not @typed.is_empty()
  if not @is_replaying { return none }
  rest = @typed.split_off(min(max_bytes, @typed.size))
  replace(edit @typed, rest)
}

// Whether the key that's being handled was typed before the terminal had taken the reply. This
// relies on `ui.run` to handle all the keys of one read before it makes the next, and to make none
// during a draw.
fn Backlog.is_stale(self) -> Bool { @awaited_frame() is not none or @is_replaying }

// This goes between `ui.run` and the terminal. It passes on every key, in order.
pub data Keyboard {}

pub Keyboard is ScreenIo {
  forward size, palette, is_full_screen, hold, release, write, wait_for_resize, suspend

  fn draw(self, text: Str) -> ScreenIo.draw {
    frame = TypeAhead.awaited_frame() else return ScreenIo.draw(text)
    drawn = tasks.cancel_when(() => {
      _ = tasks.sleep(time_to_read)
      ScreenIo.draw(text)
    }, set_keys_aside)

    // A key that came just as the draw ended hasn't been read yet.
    tasks.cancel_when(set_keys_aside, () => { _ = tasks.sleep(time_to_look) })
    if drawn is :done { TypeAhead.note_taken(frame) }
    drawn
  }

  fn read(self, max_bytes: Size) -> ScreenIo.read {
    if TypeAhead.replay(max_bytes) is some(typed) {
      :bytes(typed)
    } else {
      ScreenIo.read(max_bytes)
    }
  }
}

// This is long enough to empty the terminal's buffer, and too short to notice.
const time_to_read = 5ms

// A key that comes this soon after the reply is stale too, but nobody can answer that quickly.
const time_to_look = 20us
const bytes_per_read = 64 << 10

// Runs until it's canceled. With a deadline instead, a busy machine could time a read out before it
// looked.
fn set_keys_aside() {
  loop {
    match ScreenIo.read(bytes_per_read) {
      :bytes(typed) => TypeAhead.set_aside(typed)

      // If the input has ended, `ui.run` finds that out from its own read.
      :canceled | :timed_out | :malformed | :closed => return
    }
  }
}
