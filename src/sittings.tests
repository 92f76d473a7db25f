// Helpers that play the real keeper and view, on whatever disk the test provides.
import clock
import file_details
import io
import system { FakeEnv }
import tasks
import extra/term_ui as ui
import ./app { App }
import ./builder { Plan, Puzzle }
import ./game { Game }
import ./keeper
import ./shelf
import ./stamp { Stamp }
import ./stay { Stay }
import ./view

pub const home: Path = "/home/ada/.local/state/odometer-house"

pub fn at_home() -> FakeEnv { FakeEnv { vars: Map.of_pairs([("HOME", "/home/ada")]) } }

// The clocks of a machine. Each reading takes a millisecond, so no two keys come at the same time.
pub shared type Machine {
  pub wall: Moment = Moment.from_seconds(1_800_000_000),
  pub up_ms: Int = 60_000,
}

pub Machine is Clock {
  fn now(edit self) -> Moment {
    @wait(1ms)
    @wall
  }

  fn monotonic(edit self) -> MonotonicTime { clock.any_tick(@monotonic_micros() / 1000) }

  fn monotonic_micros(edit self) -> Int {
    @wait(1ms)
    @up_ms * 1000
  }
}

pub fn Machine.wait(edit self, time: Duration) {
  @wall += time
  @up_ms += time.ms()
}

// Every window has to be closed first.
pub fn Machine.restart(edit self) {
  @wall += 1m
  @up_ms = 60_000
}

const away: Path = "/home/ada/away"

// What's left in the place of a folder that's out of reach.
pub type StandIn = plain_file | dangling_link | nothing

pub fn block(stand_in: StandIn = :plain_file) {
  io.make_private_folders(home)
  io.rename(home, away)
  match stand_in {
    :plain_file => io.save(home, "a plain file")
    :dangling_link => file_details.make_symlink("/mnt/odometer-house", home)
    :nothing => {}
  }
}

pub fn mend() {
  io.remove_tree(home)
  io.rename(away, home)
}

// Saves a game as a window does that has been open since before anything was kept.
pub fn keep(puzzle: Puzzle, take played: Game) {
  _ = tasks.sleep(1ms)  // A simulated machine may only just have started.
  var saved = take played, stay = Stay { synced_at: Stamp { ..Stamp.now(), uptime: 0s } }
  saving = shelf.save(puzzle, edit saved, edit stay, Clock.now())
  if saving.failure is some(failure) { fail failure }
}

// One run of the program. Dropping it is like killing it.
pub type Window {
  pub state: App,
  pub session: ui.Session,
  pub screen: Text = "",
  pub highlighted: Text = "",
}

// Starts the program, and leaves any help open.
pub fn launch(
  size: Plan? = none,
  number: Int? = none,
  screen_size: (Int, Int) = (80, 24),
) -> Window {
  var window = Window { state: keeper.start(size, number), session: ui.Session.new(screen_size) }
  window.press("")
  window
}

// Starts the program and types these keys.
pub fn sitting(
  plan: Plan,
  number: Int,
  keys: Str = "",
  screen_size: (Int, Int) = (80, 24),
) -> Window {
  var window = launch(plan, number, screen_size)
  if window.state.sheet is :help { window.press("\r") }
  window.play(keys)
  window
}

pub fn Window.press(edit self, keys: Str) {
  edit state = @state
  @session.send_keys(keys)
  frame = @session.render((edit provider) => with ui.View = edit provider {
    view.show(edit state)
    keeper.attend(edit state)
  })

  (@screen, @highlighted) = (frame.text(), ui.highlighted_text(frame))
}

// Closes each page that falls open.
pub fn Window.play(edit self, keys: Str) {
  for key in keys.chars {
    @press("{key}")
    if @state.sheet is :notebooks(_) { @press("\r") }
  }
}

pub fn Window.shows(self, text: Str) -> Bool { @screen.lines().join(" ").contains(text) }

pub fn Window.house_name(self) -> Text { "{@state.puzzle.plan.name} {@state.puzzle.number}" }
