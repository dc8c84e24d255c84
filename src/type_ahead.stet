// Keeps a move from being played blind, which is from a key that was typed before the terminal had
// taken the opponent's reply. The terminal holds on to such keys during a search or a stall, and by
// the time they're read they look like any others. It takes three steps to tell them apart:
//
// 1. `let_opponent_reply` counts each reply. Keys are blind from then until the terminal has taken
//    a frame that was laid out after it.
// 2. While that frame is being drawn, `Keyboard` sets aside whatever has been typed. It passes
//    those keys on afterwards, and they're still blind.
// 3. `drop_blind_moves` drops a blind key if it could play a move. The others do their usual jobs.
import screen_io { ScreenIo }
import tasks
import extra/term_ui as ui
import extra/tui { Key }
import ./app { App }

pub fn let_opponent_reply(edit app: App) {
  TypeAhead.count_reply()
  app.let_opponent_move()
}

// A look-back needs guarding as well as the board, since Enter or Space there plays on from the
// turn that's shown. The other pages are the menu, the rules and "too small".
pub table PageKind | is_guarded: Bool {
  board            | true
  look_back        | true
  other            | false
}

// Call this whenever a page is laid out, and before anything else that handles keys. That way a key
// that's dropped can't cut a slam short or answer a question.
pub fn drop_blind_moves(page: PageKind, move_keys: [Key]) {
  TypeAhead.note_page(page)
  if page.is_guarded and TypeAhead.is_blind() {
    ui.intercept_keys(event => event is :key(key, _) and move_keys.has(key))
  }
}

pub shared port TypeAhead = Backlog {
  count_reply,
  note_page,
  awaited_frame,
  note_taken,
  set_aside,
  replay,
  is_blind,
}

// Which page a frame is of, and how many replies had been made when it was laid out.
pub data FrameStamp { page: PageKind = :other, replies: Size = 0 }

pub type Backlog {
  latest: FrameStamp = FrameStamp {},

  // How many replies came before the last frame that the terminal took, and the last of the board.
  taken: Size = 0,
  taken_on_board: Size = 0,
  typed: List<u8> = [],
  is_replaying: Bool = false,
}

pub fn Backlog.new() -> Backlog { Backlog {} }

fn Backlog.count_reply(edit self) { @latest.replies += 1 }

fn Backlog.note_page(edit self, page: PageKind) { @latest.page = page }

// The latest frame's stamp, if keys are blind until the terminal has taken it. Another page can get
// there ahead of the reply, and then the board has to wait for a frame of its own.
fn Backlog.awaited_frame(self) -> FrameStamp? {
  taken = if @latest.page is :board { @taken_on_board } else { @taken }
  if taken < @latest.replies { @latest } else { none }
}

// This needn't be the latest frame any more, since the opponent goes on playing during a stall.
fn Backlog.note_taken(edit self, stamp: FrameStamp) {
  @taken = stamp.replies
  if stamp.page is :board { @taken_on_board = stamp.replies }
}

fn Backlog.set_aside(edit self, typed: [u8]) { @typed.extend(typed) }

// The next of the keys that were set aside, or none once they've all been read.
fn Backlog.replay(edit self, max_bytes: Size) -> List<u8>? {
  @is_replaying = not @typed.is_empty()
  if not @is_replaying { return none }
  rest = @typed.split_off(min(max_bytes, @typed.size))
  replace(edit @typed, rest)
}

// Whether the key that's being handled was typed before the terminal had taken the reply. This
// relies on `ui.run` to handle all the keys of one read before it makes the next, and to make none
// during a draw.
fn Backlog.is_blind(self) -> Bool { @awaited_frame() is not none or @is_replaying }

// This goes between `ui.run` and the terminal. It passes on every key, in order.
pub data Keyboard {}

pub Keyboard is ScreenIo {
  forward size, palette, is_full_screen, hold, release, write, wait_for_resize, suspend

  fn draw(self, text: Str) -> ScreenIo.draw {
    stamp = TypeAhead.awaited_frame() else return ScreenIo.draw(text)
    drawn = tasks.cancel_when(() => {
      _ = tasks.sleep(reading_time_before_draw)
      ScreenIo.draw(text)
    }, set_keys_aside)

    // A key that came just as the draw ended hasn't been read yet.
    tasks.cancel_when(set_keys_aside, () => { _ = tasks.sleep(reading_time_after_draw) })
    if drawn is :done { TypeAhead.note_taken(stamp) }
    drawn
  }

  fn read(self, max_bytes: Size) -> ScreenIo.read {
    if TypeAhead.replay(max_bytes) is some(typed) {
      :bytes(typed)
    } else {
      ScreenIo.read(max_bytes)
    }
  }
}

// This is long enough to empty the terminal's buffer, and too short to notice.
const reading_time_before_draw = 5ms

// A key that comes this soon after the reply is blind too, but nobody can answer that quickly.
const reading_time_after_draw = 20us
const bytes_per_read = 64 << 10

// Runs until it's canceled. With a deadline instead, a busy machine could time a read out before it
// looked.
fn set_keys_aside() {
  loop {
    match ScreenIo.read(bytes_per_read) {
      :bytes(typed) => TypeAhead.set_aside(typed)

      // If the input has ended, `ui.run` finds that out from its own read.
      :canceled | :timed_out | :malformed | :closed => return
    }
  }
}
