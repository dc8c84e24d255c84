// fridge-siege
//
// Plays The Fridge Door Siege on the terminal until the user quits.
import cli
import io
import screen_io { ScreenIo }
import terminal
import extra/term_ui as ui
import ./pages { Pages }
import ./type_ahead { Backlog, Keyboard, TypeAhead }

// The Fridge Door Siege, a game against the computer.
data Options is cli.Cli {}

// How long the program has to finish after a signal such as SIGTERM.
const time_to_stop = 5s

// No key needs Alt, and a terminal sends it as Esc. With Alt on, an Esc and the next key would both
// be lost whenever they were read together, as they are after a search.
const screen_options = ui.Options { uses_alt: false }

// Takes over the terminal, runs the view until it ends, and then puts the terminal back.
pub fn run_on_screen(edit pages: Pages) -> ui.Ending {
  (ending, received) = terminal.full_screen(time_to_stop, screen => with ScreenIo = screen.io() {
    with TypeAhead = Backlog.new(), ScreenIo = Keyboard {} {
      ui.run(
        edit pages,
        screen_options,
        (edit draft, edit provider) => with ui.View = edit provider { draft.show() },
      )
    }
  })

  // If a signal stopped the program, it exits by that signal once main has returned.
  if received is some(signal) { Signals.exit_with_signal(signal) }
  ending
}

fn main() -> u8 {
  _ = cli.read<Options>("fridge-siege") catch e { return cli.report(e) }
  var pages = Pages.new(Random.bytes(8).load_le64(0))
  ending = run_on_screen(edit pages) catch e {
    return io.report(1, "fridge-siege: can't use the terminal: {e}")
  }

  match ending {
    :quit => 0
    :interrupted => 130  // as a shell reports Ctrl-C
  }
}
