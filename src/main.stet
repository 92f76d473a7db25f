// odometer [cottage|villa|manor|folly [NUMBER]]
//
// The Odometer House, a puzzle that fills the terminal.
import cli
import io
import screen_io { ScreenIo }
import terminal
import extra/term_ui as ui
import ./builder { Plan }
import ./keeper
import ./locks
import ./shelf
import ./view

// Explore a house whose rooms turn as you leave them.
// Each house is kept from your first step. Give no arguments to come back to the latest.
data Options {
  size: Plan?,  // cottage, villa, manor or folly; alone, it gives a new house of that size
  house: Int?,  // the house with this number, as you left it if it's kept
}

Options is cli.Cli { size as "SIZE", house as "NUMBER" }

// Only four calls can change a kept file, and only where the shelf claims which one that is.
claim never uses files except [
  files.read,
  shelf.save,
  shelf.save_again,
  shelf.open,
  shelf.forget,
  io.Folder.open_to_edit,
]

claim never uses files except [
  files.read,
  io.make_private_folders,
  io.Folder.open_to_edit,
  locks.lock,
  io.Folder.save,
  io.Folder.rename_new,
  io.Folder.remove,
  // Only locks.lock can open a file for these two, and it claims to open just a lock file.
  io.File.write_at,
  io.File.resize,
]

// How long the program has to finish after a signal such as SIGTERM.
const time_to_stop = 5s

// Takes over the terminal, runs the view until it ends, and then puts the terminal back.
fn run_on_screen(asked: Options) -> ui.Ending {
  (ending, received) = terminal.full_screen(time_to_stop, screen => with ScreenIo = screen.io() {
    var state = keeper.start(asked.size, asked.house)
    options = ui.Options { uses_mouse: false, uses_alt: false }
    ui.run(edit state, options, (edit draft, edit provider) => with ui.View = edit provider {
      view.show(edit draft)
      keeper.attend(edit draft)
    })
  })

  // If a signal stopped the program, it exits by that signal once main has returned.
  if received is some(signal) { Signals.exit_with_signal(signal) }
  ending
}

fn main() -> u8 {
  options = cli.read<Options>("odometer") catch e { return cli.report(e) }
  ending = run_on_screen(options) catch e {
    return io.report(1, "odometer: can't use the terminal: {e}")
  }

  match ending {
    :quit => 0
    :interrupted => 130  // as a shell reports Ctrl-C
  }
}
