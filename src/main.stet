// odometer [cottage|villa|manor|folly [NUMBER]]
//
// The Odometer House, a puzzle that fills the terminal.
import cli
import io
import screen_io { ScreenIo }
import terminal
import extra/term_ui as ui
import ./app { App }
import ./builder { Plan }
import ./view

// Explore a house whose rooms turn as you leave them.
data Options {
  size: Plan = :cottage,  // cottage (the default), villa, manor or folly
  house: Int?,            // build the house with this number, and not a random one
}

Options is cli.Cli { size as "SIZE", house as "NUMBER" }

// How long the program has to finish after a signal such as SIGTERM.
const time_to_stop = 5s

// Takes over the terminal, runs the view until it ends, and then puts the terminal back.
fn run_on_screen(edit state: App) -> ui.Ending {
  (ending, received) = terminal.full_screen(time_to_stop, screen => with ScreenIo = screen.io() {
    options = ui.Options { uses_mouse: false, uses_alt: false }
    ui.run(edit state, options, (edit draft, edit provider) => with ui.View = edit provider {
      view.show(edit draft)
    })
  })

  // If a signal stopped the program, it exits by that signal once main has returned.
  if received is some(signal) { Signals.exit_with_signal(signal) }
  ending
}

fn main() -> u8 {
  options = cli.read<Options>("odometer") catch e { return cli.report(e) }
  var state = App(options.size, options.house else app.random_house_number())
  state.sheet = :help
  ending = run_on_screen(edit state) catch e {
    return io.report(1, "odometer: can't use the terminal: {e}")
  }

  match ending {
    :quit => 0
    :interrupted => 130  // as a shell reports Ctrl-C
  }
}
