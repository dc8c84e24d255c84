// Tells the keys that were typed while the screen was frozen from those that are typed afterwards.
// The terminal holds on to the first kind, and by the time they're read they look like any others.
// So they're set aside just before the next frame is drawn.
import screen_io { ScreenIo }
import tasks

pub shared port TypeAhead = Backlog { freeze, is_frozen, thaw, replay, is_stale }

pub type Backlog { is_frozen: Bool = false, typed: List<u8> = [], is_replaying: Bool = false }

pub fn Backlog.new() -> Backlog { Backlog {} }

// Says that the screen is out of date until its next frame.
fn Backlog.freeze(edit self) { @is_frozen = true }

fn Backlog.is_frozen(self) -> Bool { @is_frozen }

// Says that the next frame is being drawn, and what was typed before it that hasn't been read.
fn Backlog.thaw(edit self, typed: [u8]) {
  @typed.extend(typed)
  @is_frozen = false
}

// The next of the keys that were set aside, or none once they've all been read.
fn Backlog.replay(edit self, max_bytes: Size) -> List<u8>? {
  @is_replaying = not @typed.is_empty()
  if not @is_replaying { return none }
  rest = @typed.split_off(min(max_bytes, @typed.size))
  replace(edit @typed, rest)
}

// Whether the key that's being handled was typed on a frozen screen. This relies on `ui.run` to
// handle all the keys of one read before it makes the next.
fn Backlog.is_stale(self) -> Bool { @is_frozen or @is_replaying }

// This goes between `ui.run` and the terminal. It passes on every key, in order.
pub data Keyboard {}

pub Keyboard is ScreenIo {
  forward size, palette, is_full_screen, hold, release, write, wait_for_resize, suspend

  fn draw(self, text: Str) -> ScreenIo.draw {
    if TypeAhead.is_frozen() { TypeAhead.thaw(read_waiting_keys()) }
    ScreenIo.draw(text)
  }

  fn read(self, max_bytes: Size) -> ScreenIo.read {
    if TypeAhead.replay(max_bytes) is some(typed) {
      :bytes(typed)
    } else {
      ScreenIo.read(max_bytes)
    }
  }
}

// This is long enough to empty the terminal's buffer, and too short to notice.
const time_to_read = 5ms
const bytes_per_read = 64 << 10

// With a deadline in place of the sleep, a busy machine could time a read out before it looked.
fn read_waiting_keys() -> List<u8> {
  tasks.cancel_when(read_until_canceled, () => { _ = tasks.sleep(time_to_read) })
}

fn read_until_canceled() -> List<u8> {
  var typed = List<u8>()
  loop {
    match ScreenIo.read(bytes_per_read) {
      :bytes(more) => typed.extend(more)

      // If the input has ended, `ui.run` finds that out from its own read.
      :canceled | :timed_out | :malformed | :closed => return typed
    }
  }
}
