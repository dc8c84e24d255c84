// Types into the built program, PROGRAM, on a terminal of its own, and checks what it draws.
//
// Whole screens and whole games are tested with a ui.Session, in src/.
import exec
import net
import settings
import tasks
import extra/tui

// Plays the program's output on `screen`, which is a terminal emulator, until that shows `text`.
fn wait_for(terminal: net.Conn, edit screen: tui.Pane, text: Str) {
  while not screen.frame(0).text().contains(text) {
    output = tasks.limit_waits(10s, () => terminal.next()) catch _ { none }
    _ = screen.push(output else panic("it didn't show {text}, but {screen.frame(0).text()}"))
  }
}

// Types Enter and j just after the opponent's pause, with the cursor on the dumpling on b2.
fn check_typing_in_search(terminal: net.Conn, edit screen: tui.Pane) {
  _ = tasks.sleep(500ms)
  terminal.add("\rj".bytes)

  while (tasks.limit_waits(20ms, () => terminal.next()) catch _ { none }) is some(output) {
    _ = screen.push(output)
  }

  // If this script was held up until the reply was drawn, Enter rightly counts.
  was_in_time = screen.frame(0).text().contains("thinking")
  wait_for(terminal, edit screen, "b3: Your dumpling")
  if was_in_time and screen.frame(0).text().contains("▲") {
    panic("Enter picked up a piece during the search")
  }
}

fn main() {
  program = settings.program("PROGRAM") else panic("PROGRAM isn't set")
  options = exec.Start {
    input: :terminal,
    output: :terminal,
    rows: 24,
    columns: 80,
    input_permit: exec.any_input(),
  }

  :started(child) = exec.start(program, options) else panic("it didn't start")
  terminal = Exec.stream(child, :input) else panic("it has no terminal")
  var screen = tui.Pane.new(80, 24, 0)
  wait_for(terminal, edit screen, "[Condiments]")
  terminal.add("\r".bytes)
  wait_for(terminal, edit screen, "BUTTER")
  terminal.add("c".bytes)
  wait_for(terminal, edit screen, "Try ")
  terminal.add("d".bytes)
  wait_for(terminal, edit screen, "╪═╪")
  terminal.add("rk\t".bytes)
  wait_for(terminal, edit screen, "Turn 1 of")
  wait_for(terminal, edit screen, "Nothing earlier to point out.")
  terminal.add("n\r".bytes)
  wait_for(terminal, edit screen, "Your turn.")
  terminal.add("prk".bytes)
  wait_for(terminal, edit screen, "You played: ")

  // The slowest thing that the program does is the strongest level's search.
  terminal.add("naoo\r".bytes)
  wait_for(terminal, edit screen, "Condiments (Fiery)")
  check_typing_in_search(terminal, edit screen)
  wait_for(terminal, edit screen, "They ")
  terminal.add("pq".bytes)
  wait_for(terminal, edit screen, "Quit and lose this game?")
  terminal.add("y".bytes)

  // Read to the end, since it can't end while the terminal's buffer is full.
  while tasks.limit_waits(10s, () => terminal.next()) is not none {}
  if not exec.wait_for_end(child) is :exited(0) { panic("it didn't end cleanly") }
}
